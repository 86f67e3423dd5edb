part of plans

spec fn is_rooted(graph: Graph, pages: [Int], rooted: Graph) -> Bool {
  rooted.pages.size == graph.pages.size + 1
    and rooted.links.size == graph.links.size + pages.size
    and (every page in pages { 0 <= page < graph.pages.size })
    and (every id, link in graph.links { rooted.links[id] == link })
    and every id in graph.links.size..rooted.links.size {
      rooted.links[id]
        == Link { child: graph.pages.size, parent: pages[id - graph.links.size], state: :locked }
    }
}

// No link leads to the root, so a route from any other page is as it was.
proof fn route_is_same(
  graph: Graph,
  pages: [Int],
  rooted: Graph,
  using: Using,
  route: [Int],
  page: Int,
  category: Int,
) {
  require is_rooted(graph, pages, rooted), page != graph.pages.size
  claim is_route(rooted, using, route, page, category)
    == is_route(graph, using, route, page, category)

  if route.size > 0 and 0 <= route[0] < graph.links.size {
    route_is_same(graph, pages, rooted, using, route[1..], graph.links[route[0]].parent, category)
  }
}

proof fn route_from_root(
  graph: Graph,
  pages: [Int],
  rooted: Graph,
  using: Using,
  route: [Int],
  category: Int,
) {
  require is_rooted(graph, pages, rooted), category != graph.pages.size
  require is_route(rooted, using, route, graph.pages.size, category)
  claim route.size > 0 and any page in pages {
    is_route(graph, using, route[1..], page, category) and is_under(graph, using, page, category)
  }

  page = pages[route[0] - graph.links.size]
  route_is_same(graph, pages, rooted, using, route[1..], page, category)
}

// The root is under just what any of the pages is under.
proof fn root_is_under(graph: Graph, pages: [Int], rooted: Graph, using: Using, category: Int) {
  require is_rooted(graph, pages, rooted), category != graph.pages.size
  require every id in graph.links.size..rooted.links.size { rooted.allows(using, id) }

  root = graph.pages.size
  claim is_under(rooted, using, root, category)
    == any page in pages { is_under(graph, using, page, category) }

  prove every route: AnyRoute {
    if is_route(rooted, using, route.links, root, category) {
      any page in pages { is_under(graph, using, page, category) }
    }
  } by {
    route_from_root(graph, pages, rooted, using, route.links, category)
  }

  prove every at, page in pages {
    if is_under(graph, using, page, category) { is_under(rooted, using, root, category) }
  } by {
    id = graph.links.size + at
    prove every route: AnyRoute {
      if is_route(graph, using, route.links, page, category) {
        is_under(rooted, using, root, category)
      }
    } by {
      route_is_same(graph, pages, rooted, using, route.links, page, category)
      prove ([id] + route.links)[1..] == route.links
      route_shows_under(rooted, using, AnyRoute { links: [id] + route.links }, root, category)
    }
  }
}

proof fn cuts_are_same(graph: Graph, pages: [Int], rooted: Graph, links: List<Int>, category: Int) {
  require is_rooted(graph, pages, rooted), category != graph.pages.size
  claim is_cut(rooted, links, graph.pages.size, category)
    == is_joint_cut(graph, links, pages, category)

  if every id in links { graph.links.get(id)?.state == some(:open) } {
    root_is_under(graph, pages, rooted, :standing_but(links), category)
  }
}

proof fn order_is_same(
  graph: Graph,
  pages: [Int],
  rooted: Graph,
  suspects: Set<Int>,
  cut: List<Int>,
  other: List<Int>,
  category: Int,
) {
  require is_rooted(graph, pages, rooted)
  require is_joint_cut(graph, cut, pages, category), is_joint_cut(graph, other, pages, category)
  require cuts.comes_first(rooted, suspects, graph.pages.size, cut, other)
  claim comes_first(graph, suspects, pages, cut, other)

  prove every above in 0..graph.pages.size {
    is_any_under(graph, cut, pages, above)
        == is_under(rooted, :standing_but(cut), graph.pages.size, above)
      and is_any_under(graph, other, pages, above)
        == is_under(rooted, :standing_but(other), graph.pages.size, above)
  } by {
    root_is_under(graph, pages, rooted, :standing_but(cut), above)
  }
}
