part of routes

// A route that starts inside a set of pages and ends outside it has a link that leaves the set.
pub proof fn route_leaves(
  graph: Graph,
  using: Using,
  route: [Int],
  page: Int,
  category: Int,
  is_inside: fn(Int) -> Bool,
) {
  require is_route(graph, using, route, page, category), is_inside(page), not is_inside(category)
  claim any id in route {
    0 <= id < graph.links.size
      and graph.allows(using, id)
      and is_inside(graph.links[id].child)
      and not is_inside(graph.links[id].parent)
  }

  parent = graph.links[route[0]].parent
  if is_inside(parent) {
    route_leaves(graph, using, route[1..], parent, category, is_inside)
  }
}

pub proof fn route_shows_under(
  graph: Graph,
  using: Using,
  route: AnyRoute,
  page: Int,
  category: Int,
) {
  require is_route(graph, using, route.links, page, category)
  claim is_under(graph, using, page, category)
}

pub proof fn route_extends(graph: Graph, using: Using, route: [Int], page: Int, id: Int) {
  require 0 <= id < graph.links.size, graph.allows(using, id)
  require is_route(graph, using, route, page, graph.links[id].child)
  claim is_route(graph, using, route + [id], page, graph.links[id].parent)

  if route.size > 0 {
    route_extends(graph, using, route[1..], graph.links[route[0]].parent, id)
  }
}

pub proof fn link_extends(graph: Graph, using: Using, page: Int, id: Int) {
  require 0 <= id < graph.links.size

  link = graph.links[id]
  claim if graph.allows(using, id) and is_under(graph, using, page, link.child) {
    is_under(graph, using, page, link.parent)
  }

  prove every route: AnyRoute {
    if graph.allows(using, id) and is_route(graph, using, route.links, page, link.child) {
      is_under(graph, using, page, link.parent)
    }
  } by {
    route_extends(graph, using, route.links, page, id)
  }
}

pub proof fn route_has_only_allowed_links(
  graph: Graph,
  using: Using,
  route: [Int],
  page: Int,
  category: Int,
) {
  require is_route(graph, using, route, page, category)
  claim every id in route { 0 <= id < graph.links.size and graph.allows(using, id) }

  if route.size > 0 {
    route_has_only_allowed_links(graph, using, route[1..], graph.links[route[0]].parent, category)
  }
}

proof fn way_is_route(graph: Graph, using: Using, page: Int, found: Found, category: Int) {
  require is_walk(graph, using, page, :up, found), found.has(category)
  claim is_route(graph, using, way_to(graph, found, category), page, category)
  decreases found[category].steps

  if found[category].link is some(id) {
    child = graph.links[id].child
    way_is_route(graph, using, page, found, child)
    route_extends(graph, using, way_to(graph, found, child), page, id)
  }
}

// Each link of a route gets at most one step further from where the climb began.
proof fn no_short_cut(
  graph: Graph,
  using: Using,
  start: Int,
  found: Found,
  route: [Int],
  page: Int,
  category: Int,
) {
  require is_walk(graph, using, start, :up, found), found.has(page)
  require is_route(graph, using, route, page, category)
  claim found.has(category) and found[category].steps <= found[page].steps + route.size

  if route.size > 0 {
    no_short_cut(graph, using, start, found, route[1..], graph.links[route[0]].parent, category)
  }
}

proof fn no_short_cut_down(
  graph: Graph,
  using: Using,
  found: Found,
  route: [Int],
  page: Int,
  category: Int,
) {
  require is_walk(graph, using, category, :down, found),
    is_route(graph, using, route, page, category)
  claim found.has(page) and found[page].steps <= route.size

  if route.size > 0 {
    no_short_cut_down(graph, using, found, route[1..], graph.links[route[0]].parent, category)
  }
}

proof fn climb_is_exact(graph: Graph, using: Using, page: Int, found: Found, category: Int) {
  require is_walk(graph, using, page, :up, found)
  claim found.has(category) == is_under(graph, using, page, category)

  if found.has(category) {
    way_is_route(graph, using, page, found, category)
  } else {
    prove every route: AnyRoute {
      if is_route(graph, using, route.links, page, category) { false }
    } by {
      no_short_cut(graph, using, page, found, route.links, page, category)
    }
  }
}

proof fn descent_is_exact(graph: Graph, using: Using, category: Int, found: Found, page: Int) {
  require is_walk(graph, using, category, :down, found)
  claim found.has(page) == is_under(graph, using, page, category)
  decreases found.get(page)?.steps else 0

  if not found.has(page) {
    prove every route: AnyRoute {
      if is_route(graph, using, route.links, page, category) { false }
    } by {
      route_leaves(graph, using, route.links, page, category, other => not found.has(other))
    }
  } else if found[page].link is some(id) {
    parent = graph.links[id].parent
    descent_is_exact(graph, using, category, found, parent)
    prove every route: AnyRoute {
      if is_route(graph, using, route.links, parent, category) {
        is_under(graph, using, page, category)
      }
    } by {
      prove ([id] + route.links)[1..] == route.links
      route_shows_under(graph, using, AnyRoute { links: [id] + route.links }, page, category)
    }
  } else {
    route_shows_under(graph, using, AnyRoute { links: [] }, page, category)
  }
}
