part of cuts

// A region has the page and not the category, and no locked link leaves it.
spec fn is_region(graph: Graph, region: Set<Int>, page: Int, category: Int) -> Bool {
  region.has(page) and not region.has(category) and every link in graph.links {
    if link.state == :locked and region.has(link.child) { region.has(link.parent) }
  }
}

spec fn is_border(graph: Graph, region: Set<Int>, links: [Int]) -> Bool {
  (every id in links { 0 <= id < graph.links.size }) and every id, link in graph.links {
    links.has(id) == (link.state != :cut and region.has(link.child) and not region.has(link.parent))
  }
}

proof fn border_is_cut(graph: Graph, region: Set<Int>, cut: List<Int>, page: Int, category: Int) {
  require is_region(graph, region, page, category), is_border(graph, region, cut)
  claim is_cut(graph, cut, page, category)

  prove every route: AnyRoute {
    if is_route(graph, :standing_but(cut), route.links, page, category) { false }
  } by {
    route_leaves(graph, :standing_but(cut), route.links, page, category, it => region.has(it))
  }
}

pub spec fn allows_locks(graph: Graph, using: Using) -> Bool {
  every id, link in graph.links {
    if link.state == :locked { graph.allows(using, id) }
  }
}

proof fn locked_route_stands(graph: Graph, using: Using, route: [Int], page: Int, category: Int) {
  require allows_locks(graph, using), is_route(graph, :locked, route, page, category)
  claim is_route(graph, using, route, page, category)

  if route.size > 0 {
    locked_route_stands(graph, using, route[1..], graph.links[route[0]].parent, category)
  }
}

pub proof fn locked_routes_stand(graph: Graph, using: Using, page: Int, category: Int) {
  require allows_locks(graph, using)
  claim if is_under(graph, :locked, page, category) { is_under(graph, using, page, category) }

  prove every route: AnyRoute {
    if is_route(graph, :locked, route.links, page, category) {
      is_under(graph, using, page, category)
    }
  } by {
    locked_route_stands(graph, using, route.links, page, category)
  }
}

proof fn untouched_route_stands(
  graph: Graph,
  route: [Int],
  cut: List<Int>,
  page: Int,
  category: Int,
) {
  require is_route(graph, :standing, route, page, category), every id in route { not cut.has(id) }
  claim is_route(graph, :standing_but(cut), route, page, category)

  if route.size > 0 {
    untouched_route_stands(graph, route[1..], cut, graph.links[route[0]].parent, category)
  }
}

proof fn cut_meets_route(graph: Graph, route: [Int], cut: List<Int>, page: Int, category: Int) {
  require is_route(graph, :standing, route, page, category), is_cut(graph, cut, page, category)
  claim any id in route { cut.has(id) }

  if every id in route { not cut.has(id) } {
    untouched_route_stands(graph, route, cut, page, category)
  }
}

spec fn link_cut(route: List<Int>, cut: List<Int>) -> Int {
  claim if any id in route { cut.has(id) } { route.has(result) and cut.has(result) }

  route.first_where(id => cut.has(id)) else -1
}

// The cut has an open link of each route, and no two routes can share that link.
proof fn each_route_needs_a_link(
  graph: Graph,
  routes: [List<Int>],
  cut: List<Int>,
  page: Int,
  category: Int,
) {
  require is_packing(graph, routes, page, category), is_cut(graph, cut, page, category)
  claim routes.size <= cut.size

  prove every route in routes {
    route.has(link_cut(route, cut)) and cut.has(link_cut(route, cut))
  } by {
    cut_meets_route(graph, route, cut, page, category)
  }

  pigeonhole(routes, route => link_cut(route, cut), cut)
}

// The border of the preferred region is a smallest cut that comes before any other.
proof fn border_is_preferred(
  graph: Graph,
  loads: [Int],
  suspects: Set<Int>,
  region: Set<Int>,
  cut: List<Int>,
  page: Int,
  category: Int,
) {
  require is_flow(graph, loads, page, category),
    is_near_side(graph, loads, region.keys(), page, category)
  require every other: Fence {
    if is_near_side(graph, loads, other.pages, page, category) {
      is_preferred(graph, suspects, region.keys(), other.pages)
    }
  }

  require is_border(graph, region, cut), cut.size == border_size(graph, region.keys())
  claim is_cut(graph, cut, page, category) and cut.size == outflow(graph, loads, [page])
  claim every other: List<Int> {
    if is_cut(graph, other, page, category) and other.size <= cut.size {
      comes_first(graph, suspects, page, cut, other)
    }
  }

  border_is_cut(graph, region, cut, page, category)
  border_matches_flow(graph, loads, region.keys(), page, category)
  suspects_on_border(graph, suspects, region.keys(), cut)
  prove every above: Int {
    if is_under(graph, :standing_but(cut), page, above) { region.has(above) }
  } by {
    if not region.has(above) { border_is_cut(graph, region, cut, page, above) }
  }

  prove every other: List<Int> {
    if is_cut(graph, other, page, category) and other.size <= cut.size {
      comes_first(graph, suspects, page, cut, other)
    }
  } by {
    pages = side_of(graph, other, page)
    side_is_near(graph, loads, suspects, other, page, category)
    prove is_preferred(graph, suspects, region.keys(), Fence { pages }.pages)
  }
}

// The pages that are still above `page` after a cut.
spec fn side_of(graph: Graph, cut: List<Int>, page: Int) -> [Int] {
  range_list(0, graph.pages.size).filter(above => is_under(graph, :standing_but(cut), page, above))
}

// Every smallest cut is the border of a sealed region, so none is overlooked.
proof fn side_is_near(
  graph: Graph,
  loads: [Int],
  suspects: Set<Int>,
  cut: List<Int>,
  page: Int,
  category: Int,
) {
  require is_flow(graph, loads, page, category), is_cut(graph, cut, page, category)
  require cut.size <= outflow(graph, loads, [page])

  pages = side_of(graph, cut, page)
  claim is_near_side(graph, loads, pages, page, category)
  claim cut.count(id => suspects.has(id)) == suspects_leaving(graph, pages, suspects)
  claim every above in pages { is_under(graph, :standing_but(cut), page, above) }

  prove every above in 0..graph.pages.size {
    range_list(0, graph.pages.size)[above] == above
      and pages.has(above) == is_under(graph, :standing_but(cut), page, above)
  }

  prove every id in 0..graph.links.size {
    if leaves(graph, pages, id) { cut.has(id) }
  } by {
    link_extends(graph, :standing_but(cut), page, id)
  }

  suspects_on_border(graph, suspects, pages, cut)
  short_border_is_sealed(graph, loads, pages, page, category)
  border_matches_flow(graph, loads, pages, page, category)
}

// A list that has all of a border is at least as long. If it's no longer, it has the same suspects.
proof fn suspects_on_border(graph: Graph, suspects: Set<Int>, pages: [Int], cut: List<Int>) {
  require every id in 0..graph.links.size {
    if leaves(graph, pages, id) { cut.has(id) }
  }

  claim border_size(graph, pages) <= cut.size
  claim if cut.size == border_size(graph, pages) {
    cut.count(id => suspects.has(id)) == suspects_leaving(graph, pages, suspects)
  }

  border = range_list(0, graph.links.size).filter(id => leaves(graph, pages, id))
  prove border.count(id => suspects.has(id)) == suspects_leaving(graph, pages, suspects)
  pigeonhole(border, id => id, cut)
  pigeonhole(border.filter(id => suspects.has(id)), id => id, cut.filter(id => suspects.has(id)))
  pigeonhole(
    border.filter(id => not suspects.has(id)),
    id => id,
    cut.filter(id => not suspects.has(id)),
  )
}
