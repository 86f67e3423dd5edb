// Packs as many routes as will fit between a page and a category, where an open link has room for
// one route and a locked link has room for any number. That's a maximum flow, and the links that
// hold it back are a smallest cut.
import ./graph { Direction, Graph }
import ./search { Found, links_to, search }

// Returns how many routes each link carries. Locked links alone mustn't join the two pages, or
// there would always be room for another route.
pub fn fill(graph: Graph, page: Int, category: Int) -> List<Int> {
  claim not spread(graph, result, page).has(category)

  var loads = List.filled(graph.links.size, 0)
  loop {
    found = spread(graph, loads, page)
    if not found.has(category) { return loads }

    // A step down a link takes an earlier route off it, and that route goes round another way.
    var at = page
    for id in links_to(graph, found, category) {
      link = graph.links[id]
      loads[id] += if link.child == at { 1 } else { -1 }
      at = link.other_end(at)
    }
  }
}

// The pages that one more route could get to from `start`.
pub fn spread(graph: Graph, loads: [Int], start: Int) -> Found {
  claim result.has(start)
  claim every link in graph.links {
    if link.state == :locked and result.has(link.child) { result.has(link.parent) }
  }

  search(graph, start, (id, direction) => has_room(direction, graph.links[id].state, loads[id]))
}

table has_room(direction: Direction, state: graph.State, load: Int) -> Bool {
  :up   | :locked | _ => true
  :up   | :open   | 0 => true
  :up   | _       | _ => false
  :down | _       | 0 => false
  :down | _       | _ => true
}

// Takes the loads apart into the routes that make them up.
pub fn unpack(graph: Graph, take loads: List<Int>, page: Int, category: Int) -> List<List<Int>> {
  var routes = List<List<Int>>()
  loop {
    found = search(graph, page, (id, direction) => direction == :up and loads[id] > 0)
    if not found.has(category) { return routes }

    route = links_to(graph, found, category)
    for id in route { loads[id] -= 1 }
    routes.push(route)
  }
}
