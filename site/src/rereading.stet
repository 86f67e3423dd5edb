// A name with no prefix is an article until something is filed under it. So when other lines come
// or go, the same line may name the other page, and what she decided about it has to follow.
import ./graph { Graph, Title }
import ./paste { Reading }
import ./workbook { Pair, pair_of }

// The links and the pages of the old list that the new one reads as their namesakes'.
pub data Moves { links: Set<Pair>, pages: Set<Title> }

pub spec fn has_link(graph: Graph, link: Pair) -> Bool {
  any id in 0..graph.links.size { pair_of(graph, id) == link }
}

pub fn reread(before: Reading, after: Reading) -> Moves {
  claim every link in result.links {
    not has_link(after.graph, link) and has_link(after.graph, link.for_namesake())
  }

  claim every page in result.pages { not after.graph.pages.has(page) }

  (old_links, new_links) = (links_of(before.graph), links_of(after.graph))
  new_pages = Set.of(after.graph.pages)
  turned = Set.of(before.graph.pages)
    .filter(page => before.is_meant_by_name(page) and not after.is_meant_by_name(page))

  Moves {
    links: old_links.filter(
      link => turned.has(link.page)
        and not new_links.has(link)
        and new_links.has(link.for_namesake())
        and not old_links.has(link.for_namesake())
    ),
    pages: turned.filter(page => not new_pages.has(page) and new_pages.has(page.namesake())),
  }
}

pub fn Moves.link(self, link: Pair) -> Pair {
  if @links.has(link) { link.for_namesake() } else { link }
}

pub fn Moves.membership(self, membership: Pair) -> Pair {
  if @pages.has(membership.page) { membership.for_namesake() } else { membership }
}

fn links_of(graph: Graph) -> Set<Pair> {
  claim every link: Pair { result.has(link) == has_link(graph, link) }

  Set.of(List.filled_by(graph.links.size, id => pair_of(graph, id)))
}
