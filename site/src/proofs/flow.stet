part of flow

// This lets a claim speak of any set of pages.
pub spec data Fence { pages: [Int] }

spec fn outflow_at(graph: Graph, loads: [Int], pages: [Int], id: Int) -> Int {
  link = graph.links.get(id) else return 0
  load = loads.get(id) else 0
  (if pages.has(link.child) { load } else { 0 }) - (if pages.has(link.parent) { load } else { 0 })
}

// The loads amount to `count` whole routes, and part of another from `loose_end` to the category.
spec fn carries(
  graph: Graph,
  loads: [Int],
  page: Int,
  category: Int,
  count: Int,
  loose_end: Int,
) -> Bool {
  every fence: Fence {
    if fence.pages.has(page) and not fence.pages.has(category) {
      outflow(graph, loads, fence.pages) == count + Int(fence.pages.has(loose_end))
    }
  }
}

pub spec fn is_spread(graph: Graph, loads: [Int], start: Int, found: Found) -> Bool {
  is_tree(graph, found) and every page, _ in found {
    is_accounted_for(
      graph,
      start,
      (id, direction) => graph.links.get(id) is some(link)
        and loads.get(id) is some(load)
        and has_room(direction, link.state, load),
      found,
      page,
    )
  }
}

spec fn is_within(found: Found, link: graph.Link, steps: Int) -> Bool {
  found.has(link.child)
    and found[link.child].steps <= steps
    and found.has(link.parent)
    and found[link.parent].steps <= steps
}

spec fn is_loaded_route(
  graph: Graph,
  loads: [Int],
  route: [Int],
  page: Int,
  category: Int,
) -> Bool {
  is_route(graph, :standing, route, page, category)
    and route.all_distinct(id => id)
    and every id in route { 0 <= id < loads.size and loads[id] > 0 }
}

proof fn count_is_outflow(graph: Graph, loads: [Int], page: Int, category: Int, count: Int) {
  require page != category, carries(graph, loads, page, category, count, category)
  claim outflow(graph, loads, [page]) == count
}

// The loose end moves down a link that gains a route, or up one that loses a route.
proof fn loose_end_moves(
  graph: Graph,
  before: [Int],
  after: [Int],
  page: Int,
  category: Int,
  count: Int,
  id: Int,
  at: Int,
) {
  require 0 <= id < graph.links.size, before.size == graph.links.size
  require carries(graph, before, page, category, count, at)

  link = graph.links[id]

  require (link.parent == at and after == before.with_item_at(id, before[id] + 1))
    or (link.child == at and after == before.with_item_at(id, before[id] - 1))

  claim carries(graph, after, page, category, count, link.other_end(at))
}

proof fn loose_end_arrives(graph: Graph, loads: [Int], page: Int, category: Int, count: Int) {
  require 0 <= page < graph.pages.size,
    page != category,
    fits(graph, loads),
    carries(graph, loads, page, category, count, page)
  claim is_flow(graph, loads, page, category) and outflow(graph, loads, [page]) == count + 1
}

// Only open links leave the pages that locked links reach, and each carries at most one route.
proof fn flow_is_limited(graph: Graph, loads: [Int], page: Int, category: Int) {
  require is_flow(graph, loads, page, category), not is_under(graph, :locked, page, category)
  claim outflow(graph, loads, [page]) <= graph.links.size

  held = range_list(0, graph.pages.size).filter(other => is_under(graph, :locked, page, other))
  route_shows_under(graph, :locked, AnyRoute { links: [] }, page, page)
  prove every other in 0..graph.pages.size {
    range_list(0, graph.pages.size)[other] == other
      and held.has(other) == is_under(graph, :locked, page, other)
  }

  prove every id in 0..graph.links.size { outflow_at(graph, loads, held, id) <= 1 } by {
    link_extends(graph, :locked, page, id)
  }

  sum_le(range_list(0, graph.links.size), id => outflow_at(graph, loads, held, id), _ => 1)
}

proof fn dead_end_has_no_flow(graph: Graph, loads: [Int], pages: [Int], page: Int, category: Int) {
  require is_flow(graph, loads, page, category), pages.has(page), not pages.has(category)
  require every id, link in graph.links {
    if pages.has(link.child) and loads[id] > 0 { pages.has(link.parent) }
  }

  claim outflow(graph, loads, [page]) <= 0

  sum_le(range_list(0, graph.links.size), id => outflow_at(graph, loads, pages, id), _ => 0)
}

proof fn way_is_loaded(graph: Graph, loads: [Int], found: Found, page: Int, at: Int) {
  require fits(graph, loads), is_tree(graph, found), found.has(at)
  require every other, _ in found {
    is_accounted_for(
      graph,
      page,
      (id, direction) => direction == :up and (loads.get(id) else 0) > 0,
      found,
      other,
    )
  }

  decreases found[at].steps
  claim is_loaded_route(graph, loads, way_to(graph, found, at), page, at)
  claim every id in way_to(graph, found, at) { is_within(found, graph.links[id], found[at].steps) }

  if found[at].link is some(id) {
    child = graph.links[id].child
    way_is_loaded(graph, loads, found, page, child)
    route_extends(graph, :standing, way_to(graph, found, child), page, id)
    distinct_push(way_to(graph, found, child), id, it => it)
  }
}

// Each link that leaves a sealed region is full, and each that enters it is empty. So there's a
// link on its border for each route.
pub proof fn border_matches_flow(
  graph: Graph,
  loads: [Int],
  pages: [Int],
  page: Int,
  category: Int,
) {
  require is_flow(graph, loads, page, category), is_sealed(graph, loads, pages)
  require pages.has(page), not pages.has(category)
  claim border_size(graph, pages) == outflow(graph, loads, [page])

  sum_same(
    range_list(0, graph.links.size),
    id => Int(leaves(graph, pages, id)),
    id => outflow_at(graph, loads, pages, id),
  )
}

// Any other border that has no locked link is longer.
pub proof fn short_border_is_sealed(
  graph: Graph,
  loads: [Int],
  pages: [Int],
  page: Int,
  category: Int,
) {
  require is_flow(graph, loads, page, category), no_lock_leaves(graph, pages)
  require pages.has(page), not pages.has(category)
  require border_size(graph, pages) <= outflow(graph, loads, [page])
  claim is_sealed(graph, loads, pages)

  terms_are_equal(
    graph.links.size,
    id => outflow_at(graph, loads, pages, id),
    id => Int(leaves(graph, pages, id)),
  )
}

proof fn terms_are_equal(count: Int, low: fn(Int) -> Int, high: fn(Int) -> Int) {
  require count >= 0, every id in 0..count { low(id) <= high(id) }
  require range_list(0, count).sum(high) <= range_list(0, count).sum(low)
  claim every id in 0..count { low(id) == high(id) }
  decreases count

  if count > 0 { terms_are_equal(count - 1, low, high) }
}

// A spread stays inside any sealed region that it starts in.
pub proof fn spread_is_least(
  graph: Graph,
  loads: [Int],
  start: Int,
  found: Found,
  pages: [Int],
  at: Int,
) {
  require is_spread(graph, loads, start, found), found.has(at)
  require is_sealed(graph, loads, pages), pages.has(start)
  claim pages.has(at)
  decreases found[at].steps

  if found[at].link is some(id) {
    spread_is_least(graph, loads, start, found, pages, graph.links[id].other_end(at))
  }
}

// No link has room for another route to enter these pages.
pub spec fn has_no_way_in(graph: Graph, loads: [Int], pages: Found) -> Bool {
  fits(graph, loads) and every id, link in graph.links {
    (if pages.has(link.parent) and has_room(:up, link.state, loads[id]) { pages.has(link.child) })
      and (if pages.has(link.child) and has_room(:down, link.state, loads[id]) {
        pages.has(link.parent)
      })
  }
}

// So a spread that starts outside them stays outside.
pub proof fn spread_stays_out(
  graph: Graph,
  loads: [Int],
  start: Int,
  found: Found,
  pages: Found,
  at: Int,
) {
  require is_spread(graph, loads, start, found)
  require has_no_way_in(graph, loads, pages), not pages.has(start)
  claim not (found.has(at) and pages.has(at))
  decreases found.get(at)?.steps else 0

  if found.get(at)?.link is some(id) {
    spread_stays_out(graph, loads, start, found, pages, graph.links[id].other_end(at))
  }
}

// No locked link leaves these pages.
pub spec fn no_lock_leaves(graph: Graph, pages: [Int]) -> Bool {
  every link in graph.links {
    if link.state == :locked and pages.has(link.child) { pages.has(link.parent) }
  }
}

pub spec fn border_size(graph: Graph, pages: [Int]) -> Int {
  range_list(0, graph.links.size).sum(id => Int(leaves(graph, pages, id)))
}

pub spec fn leaves(graph: Graph, pages: [Int], id: Int) -> Bool {
  graph.links.get(id) is some(link)
    and link.state != :cut
    and pages.has(link.child)
    and not pages.has(link.parent)
}

pub proof fn union_is_sealed(graph: Graph, loads: [Int], first: [Int], second: [Int], both: [Int]) {
  require is_sealed(graph, loads, first), is_sealed(graph, loads, second)
  require every page in 0..graph.pages.size {
    both.has(page) == (first.has(page) or second.has(page))
  }

  claim is_sealed(graph, loads, both)
}
