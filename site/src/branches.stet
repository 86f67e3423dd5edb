// Unfolds the graph into a tree, in which each row is one trail from the root. A page that several
// routes reach has a row for each, so only the open branches are ever built.
import extra/viewers/trees { Item }
import ./graph { Graph }
import ./trail { Trail }

pub fn row_id(links: [Int]) -> Text { links.map(id => "{id}").join(" ") }

pub fn links_of(row: Str) -> List<Int> { row.words().list().filter_map(word => word.to_int()) }

// The rows that have to be open for the end of a trail to show.
pub fn rows_above(trail: Trail) -> List<Text> {
  List.filled_by(max(trail.links.size - 1, 0), last => row_id(trail.links[..last + 1]))
}

// Whether the trail has come back to a page that it passed before.
pub fn is_loop(graph: Graph, trail: Trail) -> Bool {
  pages = trail.pages(graph)
  Set.of(pages).size < pages.size
}

// The rows one step on from a trail, with categories first. A cut link or a loop leads no further.
pub fn branches(graph: Graph, trail: Trail, open: [Text]) -> List<Item> {
  here = trail.pages(graph)[trail.links.size]
  onward = graph.links_from(here, trail.direction).sorted_by(id => {
    title = graph.pages[graph.links[id].end(trail.direction)]
    (not title.is_category, title.name)
  })

  onward.map(link => {
    next = Trail { ..trail, links: copy trail.links + [link] }
    (id, page) = (row_id(next.links), graph.links[link].end(trail.direction))
    is_branch = graph.allows(:standing, link)
      and not is_loop(graph, next)
      and not graph.links_from(page, trail.direction).is_empty()
    children = if is_branch and open.has(id) { branches(graph, next, open) } else { [] }
    Item { id, label: graph.pages[page].name, is_branch, children }
  })
}
