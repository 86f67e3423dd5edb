// Chooses which of the pages between a page and a category there's room to draw.
import ./graph { Direction, Graph }
import ./search { Found, links_to, search }
import ./trail { Membership }

// `left_out` counts the categories on further routes, which didn't fit.
pub data Between { pages: List<Int>, links: List<Int>, left_out: Int }

// Has all the `needed` links, and then the shortest other routes that keep it within `room` pages.
// Links that have been cut are included.
pub fn between(graph: Graph, ends: Membership, needed: [Int], room: Int = 30) -> Between {
  above = walk_until(graph, ends.page, :up, ends.category)
  below = walk_until(graph, ends.category, :down, ends.page)
  on_the_way = above.keys().filter(page => below.has(page))

  var chosen = Set.of([ends.page, ends.category] + pages_on(graph, needed))
  for page in on_the_way.sorted_by(it => above[it].steps + below[it].steps) {
    if chosen.has(page) or chosen.size >= room { continue }
    route = links_to(graph, above, page) + links_to(graph, below, page)
    extra = Set.of(pages_on(graph, route).filter(it => not chosen.has(it)))
    if chosen.size + extra.size > room { continue }
    for other in extra { chosen.add(other) }
  }

  pages = on_the_way.filter(page => chosen.has(page))
  links = pages.flat_map(page => graph.links_from(page, :up)).filter(id => {
    link = graph.links[id]
    chosen.has(link.parent) and link.child != ends.category and link.parent != ends.page
  })

  Between { pages, links, left_out: on_the_way.size - pages.size }
}

fn walk_until(graph: Graph, start: Int, way: Direction, stop: Int) -> Found {
  search(graph, start, (id, direction) => direction == way and graph.links[id].start(way) != stop)
}

fn pages_on(graph: Graph, links: [Int]) -> List<Int> {
  links.flat_map(id => [graph.links[id].child, graph.links[id].parent])
}
