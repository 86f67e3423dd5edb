// A name with no prefix is an article until something is filed under it. So when other lines come
// or go, the same line may name the other page, and its lock or its cut has to follow. A lock also
// follows a line that she has rewritten to name the other page.
import ./graph { Graph, Pair, pair_of }
import ./reading/paste { Reading }

// `swapped` are the links that the new list drops, while it newly has the same link from the page's
// namesake. `links` are just those that it reads as their namesakes' from the same name.
pub data Moves { swapped: Set<Pair>, links: Set<Pair> }

pub spec fn has_link(graph: Graph, link: Pair) -> Bool {
  any id in 0..graph.links.size { pair_of(graph, id) == link }
}

pub spec fn is_swapped(before: Graph, after: Graph, link: Pair) -> Bool {
  has_link(before, link)
    and not has_link(after, link)
    and has_link(after, link.for_namesake())
    and not has_link(before, link.for_namesake())
}

pub fn reread(before: Reading, after: Reading) -> Moves {
  claim every link: Pair {
    result.swapped.has(link) == is_swapped(before.graph, after.graph, link)
  }

  claim every link in result.links { is_swapped(before.graph, after.graph, link) }

  (old_links, new_links) = (links_of(before.graph), links_of(after.graph))
  turned = Set.of(before.graph.pages)
    .filter(page => before.is_meant_by_name(page) and not after.is_meant_by_name(page))

  swapped = old_links.filter(
    link => not new_links.has(link)
      and new_links.has(link.for_namesake())
      and not old_links.has(link.for_namesake())
  )

  Moves { swapped, links: swapped.filter(link => turned.has(link.page)) }
}

// A lock stays if the namesake's link is `locked` already, or one of the two would be lost.
pub fn Moves.lock(self, link: Pair, locked: Set<Pair>) -> Pair {
  if @swapped.has(link) and not locked.has(link.for_namesake()) {
    link.for_namesake()
  } else {
    link
  }
}

pub fn Moves.cut(self, link: Pair) -> Pair {
  if @links.has(link) { link.for_namesake() } else { link }
}

fn links_of(graph: Graph) -> Set<Pair> {
  claim every link: Pair { result.has(link) == has_link(graph, link) }

  Set.of(List.filled_by(graph.links.size, id => pair_of(graph, id)))
}
