part of losses

// These are the parents by just the wanted links, less any that are cut.
spec fn are_parents(graph: Graph, parents: [List<Int>], is_wanted: fn(Int) -> Bool) -> Bool {
  parents.size == graph.pages.size
    and (every id, link in graph.links {
      if link.state != :cut and is_wanted(id) { parents[link.child].has(link.parent) }
    })
    and every page, list in parents {
      every parent in list {
        any id, link in graph.links {
          link.state != :cut and is_wanted(id) and link.child == page and link.parent == parent
        }
      }
    }
}

// Each page that the article's climb has reached is in `found`, once.
spec fn is_noted(found: [Int], reached_from: [Int], article: Int) -> Bool {
  found.all_distinct(page => page)
    and (every page in found { 0 <= page < reached_from.size })
    and every page, start in reached_from {
      start <= article and (start == article) == found.has(page)
    }
}

spec fn has_parents_in(parents: [List<Int>], page: Int, pages: [Int]) -> Bool {
  if 0 <= page < parents.size {
    every parent in parents[page] { pages.has(parent) }
  }
}

spec fn is_closed(parents: [List<Int>], pages: [Int]) -> Bool {
  every page in pages { has_parents_in(parents, page, pages) }
}

// Nothing has been found that isn't above one of `starts`.
spec fn is_least(parents: [List<Int>], starts: [Int], found: [Int]) -> Bool {
  every fence: Fence {
    if is_closed(parents, fence.pages) and (every page in starts { fence.pages.has(page) }) {
      every page in found { fence.pages.has(page) }
    }
  }
}

spec fn all_above(graph: Graph, using: Using, page: Int) -> Fence {
  Fence { pages: range_list(0, graph.pages.size).filter(it => is_under(graph, using, page, it)) }
}

proof fn above_is_closed(
  graph: Graph,
  using: Using,
  parents: [List<Int>],
  is_wanted: fn(Int) -> Bool,
  page: Int,
) {
  require 0 <= page < graph.pages.size, are_parents(graph, parents, is_wanted)
  require every id, link in graph.links {
    if link.state != :cut and is_wanted(id) { graph.allows(using, id) }
  }

  pages = all_above(graph, using, page).pages
  claim pages.has(page) and is_closed(parents, pages)
  claim every other in pages { is_under(graph, using, page, other) }

  prove every other in 0..graph.pages.size {
    range_list(0, graph.pages.size)[other] == other
      and pages.has(other) == is_under(graph, using, page, other)
  }

  prove every id, link in graph.links {
    if graph.allows(using, id) and pages.has(link.child) { pages.has(link.parent) }
  } by {
    link_extends(graph, using, page, id)
  }
}

proof fn closed_is_above(graph: Graph, using: Using, pages: [Int], page: Int) {
  require pages.has(page),
    every id, link in graph.links {
      if graph.allows(using, id) and pages.has(link.child) { pages.has(link.parent) }
    }

  claim every category in 0..graph.pages.size {
    if is_under(graph, using, page, category) { pages.has(category) }
  }

  prove every category in 0..graph.pages.size {
    if not pages.has(category) { not is_under(graph, using, page, category) }
  } by {
    prove every route: AnyRoute {
      if is_route(graph, using, route.links, page, category) { false }
    } by {
      route_leaves(graph, using, route.links, page, category, it => pages.has(it))
    }
  }
}
