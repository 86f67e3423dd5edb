// What it means for a page to be filed under a category, and the walks that find out.
import ./graph { Direction, Graph, Using }
import ./search { Found, is_accounted_for, links_to, search }

part proofs/routes

// A route is a list of links that climbs from a page to a category, each from where the last ended.
pub spec fn is_route(graph: Graph, using: Using, route: [Int], page: Int, category: Int) -> Bool {
  id = route.first() else return page == category
  if not 0 <= id < graph.links.size { return false }
  link = graph.links[id]
  link.child == page
    and graph.allows(using, id)
    and is_route(graph, using, route[1..], link.parent, category)
}

// This lets a claim speak of routes of any length.
pub spec data AnyRoute { links: [Int] }

pub spec fn is_under(graph: Graph, using: Using, page: Int, category: Int) -> Bool {
  any route: AnyRoute { is_route(graph, using, route.links, page, category) }
}

// The page itself, and every category that it's under.
pub fn climb(graph: Graph, using: Using, page: Int) -> Found {
  claim every category: Int {
    result.has(category) == is_under(graph, using, page, category)
  }

  found = search(graph, page, (id, direction) => direction == :up and graph.allows(using, id))
  prove every category: Int {
    found.has(category) == is_under(graph, using, page, category)
  } by {
    climb_is_exact(graph, using, page, found, category)
  }

  found
}

// The category itself, and every page that's under it.
pub fn descend(graph: Graph, using: Using, category: Int) -> Found {
  claim every page: Int { result.has(page) == is_under(graph, using, page, category) }

  found = search(graph, category, (id, direction) => direction == :down and graph.allows(using, id))
  prove every page: Int { found.has(page) == is_under(graph, using, page, category) } by {
    descent_is_exact(graph, using, category, found, page)
  }

  found
}

pub fn shortest_route(graph: Graph, using: Using, page: Int, category: Int) -> List<Int>? {
  claim (result is not none) == is_under(graph, using, page, category)

  above = climb(graph, using, page)
  if above.has(category) { links_to(graph, above, category) } else { none }
}

// The articles under a category. Each is listed once, however many routes lead from it.
pub fn articles_under(graph: Graph, using: Using, category: Int) -> List<Int> {
  claim result.all_distinct(page => page)
  claim every page in result { 0 <= page < graph.pages.size }
  claim every page, title in graph.pages {
    result.has(page) == (not title.is_category and is_under(graph, using, page, category))
  }

  descend(graph, using, category).keys().filter(page => not graph.pages[page].is_category)
}
