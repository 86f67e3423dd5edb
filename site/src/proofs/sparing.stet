part of sparing

spec fn locks_the_spared(graph: Graph, category: Int, spared: Graph) -> Bool {
  spared.pages == graph.pages
    and spared.links.size == graph.links.size
    and every id, link in graph.links {
      spared.links[id]
        == Link { ..link, state: if is_spared(graph, id, category) { :locked } else { link.state } }
    }
}

// The new locks change no route. Nor do they make a locked one to the category, since none of them
// leads to a page that has one.
proof fn route_is_same(
  graph: Graph,
  category: Int,
  spared: Graph,
  using: Using,
  route: [Int],
  page: Int,
  top: Int,
) {
  require locks_the_spared(graph, category, spared), using is not :locked or top == category
  claim is_route(spared, using, route, page, top) == is_route(graph, using, route, page, top)

  if route.size > 0 and 0 <= route[0] < graph.links.size {
    parent = graph.links[route[0]].parent
    route_is_same(graph, category, spared, using, route[1..], parent, top)
  }
}

proof fn memberships_are_same(graph: Graph, category: Int, spared: Graph, using: Using, top: Int) {
  require locks_the_spared(graph, category, spared), using is not :locked or top == category
  claim every page: Int {
    is_under(spared, using, page, top) == is_under(graph, using, page, top)
  }

  // A membership is a route, and the two graphs have the same ones.
  prove every page: Int {
    every route: AnyRoute {
      is_route(spared, using, route.links, page, top)
        == is_route(graph, using, route.links, page, top)
    }
  } by {
    route_is_same(graph, category, spared, using, route.links, page, top)
  }
}

proof fn cuts_are_sparing(graph: Graph, category: Int, spared: Graph, pages: [Int]) {
  require locks_the_spared(graph, category, spared)
  claim every links: List<Int> {
    is_joint_cut(spared, links, pages, category) == is_sparing_cut(graph, links, pages, category)
  }

  prove every links: List<Int> {
    is_joint_cut(spared, links, pages, category) == is_sparing_cut(graph, links, pages, category)
  } by {
    memberships_are_same(graph, category, spared, :standing_but(links), category)
  }
}

proof fn order_is_same(
  graph: Graph,
  category: Int,
  spared: Graph,
  suspects: Set<Int>,
  pages: [Int],
  cut: List<Int>,
  other: List<Int>,
) {
  require locks_the_spared(graph, category, spared),
    comes_first(spared, suspects, pages, cut, other)
  claim comes_first(graph, suspects, pages, cut, other)

  prove every above in 0..graph.pages.size {
    is_any_under(graph, cut, pages, above) == is_any_under(spared, cut, pages, above)
      and is_any_under(graph, other, pages, above) == is_any_under(spared, other, pages, above)
  } by {
    memberships_are_same(graph, category, spared, :standing_but(cut), above)
    memberships_are_same(graph, category, spared, :standing_but(other), above)
  }
}

// What's proved of any proposal, in the graph that has the new locks, makes it a sparing one.
proof fn proposal_is_sparing(
  graph: Graph,
  category: Int,
  spared: Graph,
  suspects: Set<Int>,
  pages: [Int],
  proposal: Proposal,
) {
  require locks_the_spared(graph, category, spared)
  require every cut in proposal.cuts {
    is_joint_cut(spared, cut, pages, category) and cut.size == proposal.routes.size
  }

  require every other: List<Int> {
    if is_joint_cut(spared, other, pages, category) {
      (every cut in proposal.cuts { cut.size <= other.size })
        and if other.size <= proposal.preferred.size {
          comes_first(spared, suspects, pages, proposal.preferred, other)
        }
    }
  }

  require share_no_open_link(spared, proposal.routes),
    every route in proposal.routes {
      any page in pages { is_route(spared, :standing, route, page, category) }
    }

  claim is_sparing_proposal(graph, suspects, pages, category, proposal)

  cuts_are_sparing(graph, category, spared, pages)
  prove every other: List<Int> {
    if is_sparing_cut(graph, other, pages, category) and other.size <= proposal.preferred.size {
      comes_first(graph, suspects, pages, proposal.preferred, other)
    }
  } by {
    order_is_same(graph, category, spared, suspects, pages, proposal.preferred, other)
  }

  prove every route in proposal.routes {
    every page in pages {
      is_route(spared, :standing, route, page, category)
        == is_route(graph, :standing, route, page, category)
    }
  } by {
    route_is_same(graph, category, spared, :standing, route, page, category)
  }
}

// Above an own link that isn't spared there's a route of locks, so nothing else on it can be cut.
proof fn unspared_link_is_needed(
  graph: Graph,
  cut: List<Int>,
  pages: [Int],
  category: Int,
  id: Int,
) {
  require is_joint_cut(graph, cut, pages, category), graph.links.get(id)?.state == some(:open)
  require pages.has(graph.links[id].child),
    is_under(graph, :locked, graph.links[id].parent, category)
  claim cut.has(id)

  link = graph.links[id]
  locked_routes_stand(graph, :standing_but(cut), link.parent, category)
  prove every route: AnyRoute {
    if is_route(graph, :standing_but(cut), route.links, link.parent, category) { cut.has(id) }
  } by {
    if not cut.has(id) {
      prove ([id] + route.links)[1..] == route.links
      route_shows_under(
        graph,
        :standing_but(cut),
        AnyRoute { links: [id] + route.links },
        link.child,
        category,
      )
    }
  }
}

// No link leads to an article, so its own links are on no other page's route.
proof fn route_avoids_link(
  graph: Graph,
  cut: List<Int>,
  rest: List<Int>,
  id: Int,
  route: [Int],
  page: Int,
  category: Int,
) {
  require every link in graph.links { graph.pages[link.parent].is_category }
  require 0 <= id < graph.links.size, is_own_link(graph, id), graph.links[id].child != page
  require every it in cut { it == id or rest.has(it) }
  require is_route(graph, :standing_but(rest), route, page, category)
  claim is_route(graph, :standing_but(cut), route, page, category)

  if route.size > 0 {
    route_avoids_link(graph, cut, rest, id, route[1..], graph.links[route[0]].parent, category)
  }
}

proof fn bystanders_link_is_not_needed(
  graph: Graph,
  cut: List<Int>,
  rest: List<Int>,
  pages: [Int],
  category: Int,
  id: Int,
) {
  require every link in graph.links { graph.pages[link.parent].is_category }
  require 0 <= id < graph.links.size, is_own_link(graph, id), not pages.has(graph.links[id].child)
  require is_sparing_cut(graph, cut, pages, category),
    cut.has(id),
    rest == cut.filter(it => it != id)
  claim is_sparing_cut(graph, rest, pages, category) and rest.size < cut.size

  prove every page in pages {
    every route: AnyRoute {
      if is_route(graph, :standing_but(rest), route.links, page, category) { false }
    }
  } by {
    route_avoids_link(graph, cut, rest, id, route.links, page, category)
  }
}
