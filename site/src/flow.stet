// Packs as many routes as will fit between a page and a category, where an open link has room for
// one route and a locked link has room for any number. That's a maximum flow, and the links that
// hold it back are a smallest cut.
import ./graph { Direction, Graph }
import ./routes { AnyRoute, is_route, is_under, link_extends, route_extends, route_shows_under }
import ./search { Found, is_accounted_for, is_tree, links_to, search, way_to }
import ./ways { Ways, no_ways }

part proofs/flow

// No link carries more routes than it has room for.
pub spec fn fits(graph: Graph, loads: [Int]) -> Bool {
  loads.size == graph.links.size and every id, link in graph.links {
    match link.state {
      :open => 0 <= loads[id] <= 1
      :locked => 0 <= loads[id]
      :cut => loads[id] == 0
    }
  }
}

// The load on the links that leave these pages, less the load on those that enter them.
pub spec fn outflow(graph: Graph, loads: [Int], pages: [Int]) -> Int {
  range_list(0, graph.links.size).sum(id => outflow_at(graph, loads, pages, id))
}

// However the page is fenced off from the category, the same number of routes cross the fence.
pub spec fn is_flow(graph: Graph, loads: [Int], page: Int, category: Int) -> Bool {
  0 <= page < graph.pages.size
    and page != category
    and fits(graph, loads)
    and carries(graph, loads, page, category, outflow(graph, loads, [page]), category)
}

// No link has room for another route to leave these pages.
pub spec fn is_sealed(graph: Graph, loads: [Int], pages: [Int]) -> Bool {
  fits(graph, loads) and every id, link in graph.links {
    (if pages.has(link.child) and has_room(:up, link.state, loads[id]) { pages.has(link.parent) })
      and (if pages.has(link.parent) and has_room(:down, link.state, loads[id]) {
        pages.has(link.child)
      })
  }
}

// These are all routes, and no two of them share an open link.
pub spec fn is_packing(graph: Graph, routes: [List<Int>], page: Int, category: Int) -> Bool {
  (every route in routes { is_route(graph, :standing, route, page, category) })
    and share_no_open_link(graph, routes)
}

pub spec fn share_no_open_link(graph: Graph, routes: [List<Int>]) -> Bool {
  every later in 0..routes.size {
    every earlier in 0..later {
      every id in routes[later] {
        if routes[earlier].has(id) { graph.links.get(id)?.state != some(:open) }
      }
    }
  }
}

// Returns how many routes each link carries. Locked links alone mustn't join the two pages, or
// there would always be room for another route.
pub fn fill(graph: Graph, page: Int, category: Int) -> List<Int> {
  proved require 0 <= page < graph.pages.size and not is_under(graph, :locked, page, category)
  claim is_flow(graph, result, page, category)
  claim not spread(graph, result, page).has(category)
  claim never panics
  claim terminates

  var loads = List.filled(graph.links.size, 0), ways = no_ways
  loop {
    // Each round adds a route, and there can't be more routes than links.
    decreases graph.links.size - outflow(graph, loads, [page])

    // The loads are whole routes again after each round.
    invariant is_flow(graph, loads, page, category)
    invariant every load in loads { load <= outflow(graph, loads, [page]) }

    proof flow_is_limited(graph, loads, page, category)
    way = ways.next(graph, page, category, (id, direction) => {
      has_room(direction, graph.links[id].state, loads[id])
    })

    if way is some(found) {
      add_route(graph, edit loads, found, page, category)
    } else {
      found = spread(graph, loads, page)
      if not found.has(category) { return loads }
      add_route(graph, edit loads, found, page, category)
      ways = Ways(graph, found)
    }
  }
}

// Follows the search back from the category. Where it stepped down a link, that takes an earlier
// route off the link, and that route goes round another way.
fn add_route(graph: Graph, edit loads: List<Int>, found: Found, page: Int, category: Int) {
  proved require is_flow(graph, loads, page, category) and found.has(category)
  proved require is_spread(graph, loads, page, found)
  proved require every load in loads { load <= graph.links.size }
  claim is_flow(graph, loads, page, category)
  claim outflow(graph, loads, [page]) == outflow(graph, old loads, [page]) + 1
  claim every id, load in loads { load <= (old loads)[id] + 1 }
  claim never panics
  claim terminates

  spec count = outflow(graph, loads, [page])
  var at = category
  while found[at].link is some(id) {
    decreases found[at].steps
    invariant found.has(at) and fits(graph, loads)

    // So far, the new route runs from `at` to the category.
    invariant carries(graph, loads, page, category, count, at)

    // The links that are still to come haven't been touched.
    invariant every other, link in graph.links {
      if is_within(found, link, found[at].steps) { loads[other] == (old loads)[other] }
    }

    link = graph.links[id]
    spec before = loads
    prove is_within(found, link, found[at].steps)
    loads[id] += if link.parent == at { 1 } else { -1 }
    proof loose_end_moves(graph, before, loads, page, category, count, id, at)
    at = link.other_end(at)
  }

  proof loose_end_arrives(graph, loads, page, category, count)
}

// The pages that one more route could get to from `start`.
pub fn spread(graph: Graph, loads: [Int], start: Int) -> Found {
  require 0 <= start < graph.pages.size
  proved require fits(graph, loads)
  claim never panics
  claim result.has(start) and is_sealed(graph, loads, result.keys())
  claim is_spread(graph, loads, start, result)

  search(graph, start, (id, direction) => has_room(direction, graph.links[id].state, loads[id]))
}

// The pages from which one more route could get to `goal`.
pub fn spread_back(graph: Graph, loads: [Int], goal: Int) -> Found {
  require 0 <= goal < graph.pages.size
  proved require fits(graph, loads)
  claim never panics
  claim result.has(goal) and has_no_way_in(graph, loads, result)

  search(graph, goal, (id, direction) => {
    has_room(if direction == :up { :down } else { :up }, graph.links[id].state, loads[id])
  })
}

table has_room(direction: Direction, state: graph.State, load: Int) -> Bool {
  :up   | :locked | _ => true
  :up   | :open   | 0 => true
  :up   | _       | _ => false
  :down | _       | 0 => false
  :down | _       | _ => true
}

// Takes the loads apart into the routes that make them up.
pub fn unpack(graph: Graph, take loads: List<Int>, page: Int, category: Int) -> List<List<Int>> {
  proved require is_flow(graph, loads, page, category)
  claim is_packing(graph, result, page, category)
  claim result.size >= outflow(graph, old loads, [page])
  claim never panics
  claim terminates

  var routes = List<List<Int>>(), ways = no_ways
  loop {
    decreases loads.sum()

    // What's left is still whole routes, so one can be found until they've all been taken.
    invariant is_flow(graph, loads, page, category)
    invariant outflow(graph, loads, [page]) + routes.size == outflow(graph, old loads, [page])
    invariant every route in routes {
      every id in route {
        if graph.links.get(id)?.state == some(:open) { loads[id] == 0 }
      }
    }

    route = loaded_route(graph, loads, edit ways, page, category) else return routes
    remove_route(graph, edit loads, route, page, category)
    routes.push(route)
  }
}

fn loaded_route(
  graph: Graph,
  loads: [Int],
  edit ways: Ways,
  page: Int,
  category: Int,
) -> List<Int>? {
  proved require is_flow(graph, loads, page, category)
  claim never panics
  claim if result is some(route) {
    is_loaded_route(graph, loads, route, page, category)
  } else {
    outflow(graph, loads, [page]) <= 0
  }

  way = ways.next(graph, page, category, (id, direction) => direction == :up and loads[id] > 0)
  if way is some(found) {
    proof way_is_loaded(graph, loads, found, page, category)
    return links_to(graph, found, category)
  }

  found = search(graph, page, (id, direction) => direction == :up and loads[id] > 0)
  if not found.has(category) {
    proof dead_end_has_no_flow(graph, loads, found.keys(), page, category)
    return none
  }

  ways = Ways(graph, found)
  proof way_is_loaded(graph, loads, found, page, category)
  links_to(graph, found, category)
}

fn remove_route(graph: Graph, edit loads: List<Int>, route: [Int], page: Int, category: Int) {
  proved require is_flow(graph, loads, page, category)
  proved require is_loaded_route(graph, loads, route, page, category)
  claim is_flow(graph, loads, page, category)
  claim outflow(graph, loads, [page]) == outflow(graph, old loads, [page]) - 1
  claim every id, load in loads { load == (old loads)[id] - Int(route.has(id)) }
  claim 0 <= loads.sum() < (old loads).sum()
  claim never panics

  spec count = outflow(graph, loads, [page]) - 1
  spec var at = page
  for done, id in route {
    invariant fits(graph, loads) and carries(graph, loads, page, category, count, at)
    invariant is_route(graph, :standing, route[done..], at, category)
    invariant every other, load in loads {
      load == (old loads)[other] - Int(route[..done].has(other))
    }

    invariant loads.sum() == (old loads).sum() - done

    spec before = loads
    loads[id] -= 1
    proof loose_end_moves(graph, before, loads, page, category, count, id, at)
    spec at = graph.links[id].parent
  }

  proof count_is_outflow(graph, loads, page, category, count)
}
