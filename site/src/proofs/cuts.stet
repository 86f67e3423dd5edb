part of cuts

// A region has the page and not the category, and no locked link leaves it.
spec fn is_region(graph: Graph, region: Set<Int>, page: Int, category: Int) -> Bool {
  region.has(page) and not region.has(category) and every link in graph.links {
    if link.state == :locked and region.has(link.child) { region.has(link.parent) }
  }
}

spec fn is_border(graph: Graph, region: Set<Int>, links: [Int]) -> Bool {
  (every id in links { 0 <= id < graph.links.size }) and every id, link in graph.links {
    links.has(id) == (link.state != :cut and region.has(link.child) and not region.has(link.parent))
  }
}

proof fn border_is_cut(graph: Graph, region: Set<Int>, cut: List<Int>, page: Int, category: Int) {
  require is_region(graph, region, page, category), is_border(graph, region, cut)
  claim is_cut(graph, cut, page, category)

  prove every route: AnyRoute {
    if is_route(graph, :standing_but(cut), route.links, page, category) { false }
  } by {
    route_leaves(graph, :standing_but(cut), route.links, page, category, it => region.has(it))
  }
}

spec fn spares_locks(graph: Graph, using: Using) -> Bool {
  every id, link in graph.links {
    if link.state == :locked { graph.allows(using, id) }
  }
}

proof fn locked_route_stands(graph: Graph, using: Using, route: [Int], page: Int, category: Int) {
  require spares_locks(graph, using), is_route(graph, :locked, route, page, category)
  claim is_route(graph, using, route, page, category)

  if route.size > 0 {
    locked_route_stands(graph, using, route[1..], graph.links[route[0]].parent, category)
  }
}

proof fn locked_routes_stand(graph: Graph, using: Using, page: Int, category: Int) {
  require spares_locks(graph, using)
  claim if is_under(graph, :locked, page, category) { is_under(graph, using, page, category) }

  prove every route: AnyRoute {
    if is_route(graph, :locked, route.links, page, category) {
      is_under(graph, using, page, category)
    }
  } by {
    locked_route_stands(graph, using, route.links, page, category)
  }
}

proof fn untouched_route_stands(
  graph: Graph,
  route: [Int],
  cut: List<Int>,
  page: Int,
  category: Int,
) {
  require is_route(graph, :standing, route, page, category), every id in route { not cut.has(id) }
  claim is_route(graph, :standing_but(cut), route, page, category)

  if route.size > 0 {
    untouched_route_stands(graph, route[1..], cut, graph.links[route[0]].parent, category)
  }
}

proof fn cut_meets_route(graph: Graph, route: [Int], cut: List<Int>, page: Int, category: Int) {
  require is_route(graph, :standing, route, page, category), is_cut(graph, cut, page, category)
  claim any id in route { cut.has(id) }

  if every id in route { not cut.has(id) } {
    untouched_route_stands(graph, route, cut, page, category)
  }
}

spec fn link_lost(route: List<Int>, cut: List<Int>) -> Int {
  claim if any id in route { cut.has(id) } { route.has(result) and cut.has(result) }

  route.first_where(id => cut.has(id)) else -1
}

// Each route loses an open link to the cut, and no two of them can lose the same one.
proof fn each_route_needs_a_link(
  graph: Graph,
  routes: [List<Int>],
  cut: List<Int>,
  page: Int,
  category: Int,
) {
  require is_packing(graph, routes, page, category), is_cut(graph, cut, page, category)
  claim routes.size <= cut.size

  prove every route in routes {
    route.has(link_lost(route, cut)) and cut.has(link_lost(route, cut))
  } by {
    cut_meets_route(graph, route, cut, page, category)
  }

  pigeonhole(routes, route => link_lost(route, cut), cut)
}
