// Finds the locks and cuts that pass to a namesake's link when she uses a new list.
//
// A name with no prefix is an article until something is filed under it. So when other lines come
// or go, the same line may name the other page, and its lock or its cut has to follow. A lock also
// follows a line that she has rewritten to name the other page.
import ./graph { Graph, Pair, pair_of }
import ./reading/paste { Reading }

// The links from which a lock would move, and those from which a cut would. A lock leaves any link
// that the new list swaps, but a cut only one whose name it now reads as the other page.
pub data Moves { of_locks: Set<Pair>, of_cuts: Set<Pair> }

pub spec fn has_link(graph: Graph, link: Pair) -> Bool {
  any id in 0..graph.links.size { pair_of(graph, id) == link }
}

// The new list drops the link, and newly has the same link from the page's namesake.
pub spec fn is_swapped(before: Graph, after: Graph, link: Pair) -> Bool {
  has_link(before, link)
    and not has_link(after, link)
    and has_link(after, link.for_namesake())
    and not has_link(before, link.for_namesake())
}

pub fn find_moves(before: Reading, after: Reading) -> Moves {
  claim every link: Pair {
    result.of_locks.has(link) == is_swapped(before.graph, after.graph, link)
  }

  claim every link in result.of_cuts { is_swapped(before.graph, after.graph, link) }

  (old_links, new_links) = (links_of(before.graph), links_of(after.graph))
  turned = Set.of(before.graph.pages)
    .filter(page => before.is_meant_by_name(page) and not after.is_meant_by_name(page))

  swapped = old_links.filter(
    link => not new_links.has(link)
      and new_links.has(link.for_namesake())
      and not old_links.has(link.for_namesake())
  )

  Moves { of_locks: swapped, of_cuts: swapped.filter(link => turned.has(link.page)) }
}

// A lock stays if the namesake's link is `locked` already, or one of the two would be lost.
pub fn Moves.place_of_lock(self, link: Pair, locked: Set<Pair>) -> Pair {
  if @of_locks.has(link) and not locked.has(link.for_namesake()) {
    link.for_namesake()
  } else {
    link
  }
}

pub fn Moves.place_of_cut(self, link: Pair) -> Pair {
  if @of_cuts.has(link) { link.for_namesake() } else { link }
}

fn links_of(graph: Graph) -> Set<Pair> {
  claim every link: Pair { result.has(link) == has_link(graph, link) }

  Set.of(List.filled_by(graph.links.size, id => pair_of(graph, id)))
}
