// What it means for a page to be filed under a category, and the walks that find out.
import ./graph { Direction, Graph, Using }
import ./search { Arrival, Found, is_accounted_for, is_beside, is_tree, links_to, search, way_to }

part proofs/routes

// A route is a list of links that climbs from a page to a category, each from where the last ended.
pub spec fn is_route(graph: Graph, using: Using, route: [Int], page: Int, category: Int) -> Bool {
  id = route.first() else return page == category
  if not 0 <= id < graph.links.size { return false }
  link = graph.links[id]
  link.child == page
    and graph.allows(using, id)
    and is_route(graph, using, route[1..], link.parent, category)
}

// This lets a claim speak of routes of any length.
pub spec data AnyRoute { links: [Int] }

pub spec fn is_under(graph: Graph, using: Using, page: Int, category: Int) -> Bool {
  any route: AnyRoute { is_route(graph, using, route.links, page, category) }
}

pub spec fn is_shortest(
  graph: Graph,
  using: Using,
  route: [Int],
  page: Int,
  category: Int,
) -> Bool {
  is_route(graph, using, route, page, category) and every other: AnyRoute {
    if is_route(graph, using, other.links, page, category) { route.size <= other.links.size }
  }
}

// What a search finds when it goes one way along the links that `using` allows.
pub spec fn is_walk(graph: Graph, using: Using, start: Int, way: Direction, found: Found) -> Bool {
  found.get(start)?.steps == some(0)
    and is_tree(graph, found)
    and (every id, link in graph.links {
      if found.has(link.start(way)) and graph.allows(using, id) {
        is_beside(found, link.start(way), link.end(way))
      }
    })
    and (every page, _ in found {
      is_accounted_for(
        graph,
        start,
        (id, direction) => direction == way and graph.allows(using, id),
        found,
        page,
      )
    })
}

// The page itself, and every category that it's under.
pub fn climb(graph: Graph, using: Using, page: Int) -> Found {
  require 0 <= page < graph.pages.size
  claim never panics
  claim is_walk(graph, using, page, :up, result)
  claim every category: Int {
    result.has(category) == is_under(graph, using, page, category)
  }

  found = search(graph, page, (id, direction) => direction == :up and graph.allows(using, id))
  prove every category: Int {
    found.has(category) == is_under(graph, using, page, category)
  } by {
    climb_is_exact(graph, using, page, found, category)
  }

  found
}

// The category itself, and every page that's under it.
pub fn descend(graph: Graph, using: Using, category: Int) -> Found {
  claim is_walk(graph, using, category, :down, result)
  claim every page: Int { result.has(page) == is_under(graph, using, page, category) }

  // A plan's cut can be too long to look through at every link.
  left_out = if using is :standing_but(cut) { Set.of(cut) } else { Set<Int>() }
  found = search(graph, category, (id, direction) => {
    direction == :down
      and if using is :standing_but(_) {
        graph.allows(:standing, id) and not left_out.has(id)
      } else {
        graph.allows(using, id)
      }
  })

  prove every page: Int { found.has(page) == is_under(graph, using, page, category) } by {
    descent_is_exact(graph, using, category, found, page)
  }

  found
}

pub fn shortest_route(graph: Graph, using: Using, page: Int, category: Int) -> List<Int>? {
  require 0 <= page < graph.pages.size
  claim never panics
  claim (result is not none) == is_under(graph, using, page, category)
  claim if result is some(route) { is_route(graph, using, route, page, category) }
  claim result is none or 0 <= category < graph.pages.size
  claim if result is some(route) {
    every other: AnyRoute {
      if is_route(graph, using, other.links, page, category) { route.size <= other.links.size }
    }
  }

  above = climb(graph, using, page)
  if not above.has(category) { return none }

  proof way_is_route(graph, using, page, above, category)
  prove every other: AnyRoute {
    if is_route(graph, using, other.links, page, category) {
      above[category].steps <= other.links.size
    }
  } by {
    no_short_cut(graph, using, page, above, other.links, page, category)
  }

  links_to(graph, above, category)
}

// The route that `shortest_route` would give each of these pages, from one search for them all. A
// page that has no route gets no links.
pub fn shortest_routes(graph: Graph, using: Using, pages: [Int], category: Int) -> List<List<Int>> {
  claim result.size == pages.size
  claim every at, page in pages {
    if is_under(graph, using, page, category) {
      is_shortest(graph, using, result[at], page, category)
    } else {
      result[at].is_empty()
    }
  }

  // Of the links that bring a page a step nearer, a climb would take the first.
  var below = descend(graph, using, category)
  for id, link in reverse graph.links {
    invariant is_walk(graph, using, category, :down, below)
    invariant every page: Int { below.has(page) == is_under(graph, using, page, category) }

    steps = (below.get(link.parent) else continue).steps + 1
    if graph.allows(using, id) and below[link.child].steps == steps {
      below[link.child] = Arrival { steps, link: id }
    }
  }

  var routes = List<List<Int>>()
  for page in pages { routes.push(route_up(graph, using, below, page, category)) }
  routes
}

fn route_up(graph: Graph, using: Using, below: Found, page: Int, category: Int) -> List<Int> {
  proved require is_walk(graph, using, category, :down, below)
  claim if below.has(page) {
    is_shortest(graph, using, result, page, category)
  } else {
    result.is_empty()
  }

  if not below.has(page) { return [] }
  var route = List<Int>(), at = page
  while below[at].link is some(id) {
    invariant below.has(at) and is_route(graph, using, route, page, at)
    invariant route.size + below[at].steps == below[page].steps

    proof route_extends(graph, using, route, page, id)
    route.push(id)
    at = graph.links[id].parent
  }

  prove every other: AnyRoute {
    if is_route(graph, using, other.links, page, category) { route.size <= other.links.size }
  } by {
    no_short_cut_down(graph, using, below, other.links, page, category)
  }

  route
}

// The articles under a category. Each is listed once, however many routes lead from it.
pub fn articles_under(graph: Graph, using: Using, category: Int) -> List<Int> {
  claim result.all_distinct(page => page)
  claim every page in result { 0 <= page < graph.pages.size }
  claim every page, title in graph.pages {
    result.has(page) == (not title.is_category and is_under(graph, using, page, category))
  }

  descend(graph, using, category).keys().filter(page => not graph.pages[page].is_category)
}
