part of outcome

proof fn route_carries_over(
  from: Graph,
  from_using: Using,
  to: Graph,
  to_using: Using,
  route: [Int],
  page: Int,
  category: Int,
) {
  require has_same_ends(from, to), is_route(from, from_using, route, page, category)
  require every id in route {
    if 0 <= id < from.links.size and from.allows(from_using, id) { to.allows(to_using, id) }
  }

  claim is_route(to, to_using, route, page, category) and is_under(to, to_using, page, category)

  if route.size > 0 {
    route_carries_over(
      from,
      from_using,
      to,
      to_using,
      route[1..],
      from.links[route[0]].parent,
      category,
    )
  }
}

proof fn routes_carry_over(
  from: Graph,
  from_using: Using,
  to: Graph,
  to_using: Using,
  routes: [List<Int>],
  pages: [Int],
  category: Int,
) {
  require has_same_ends(from, to), routes.size == pages.size
  require every route in routes {
    every id in route { 0 <= id < from.links.size and to.allows(to_using, id) }
  }

  claim every at, page in pages {
    if is_route(from, from_using, routes[at], page, category) {
      is_under(to, to_using, page, category)
    }
  }

  prove every at, page in pages {
    if is_route(from, from_using, routes[at], page, category) {
      is_under(to, to_using, page, category)
    }
  } by {
    route_carries_over(from, from_using, to, to_using, routes[at], page, category)
  }
}

proof fn membership_carries_over(
  from: Graph,
  from_using: Using,
  to: Graph,
  to_using: Using,
  page: Int,
  category: Int,
) {
  require has_same_ends(from, to)
  require every id in 0..from.links.size {
    if from.allows(from_using, id) { to.allows(to_using, id) }
  }

  claim if is_under(from, from_using, page, category) { is_under(to, to_using, page, category) }

  prove every route: AnyRoute {
    if is_route(from, from_using, route.links, page, category) {
      is_under(to, to_using, page, category)
    }
  } by {
    route_carries_over(from, from_using, to, to_using, route.links, page, category)
  }
}

proof fn memberships_carry_over(from: Graph, from_using: Using, to: Graph, to_using: Using) {
  require has_same_ends(from, to)
  require every id in 0..from.links.size {
    if from.allows(from_using, id) { to.allows(to_using, id) }
  }

  claim every page: Int {
    every category: Int {
      if is_under(from, from_using, page, category) { is_under(to, to_using, page, category) }
    }
  }

  prove every page: Int {
    every category: Int {
      if is_under(from, from_using, page, category) { is_under(to, to_using, page, category) }
    }
  } by {
    membership_carries_over(from, from_using, to, to_using, page, category)
  }
}
