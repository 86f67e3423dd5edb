part of preference

// It has each link under the same number, and then a locked link down each one that's loaded.
spec fn is_second_graph(graph: Graph, loads: [Int], suspects: Set<Int>, second: Graph) -> Bool {
  fits(graph, loads)
    and second.pages.size == graph.pages.size
    and second.links.size >= graph.links.size
    and (every id, link in graph.links {
      second.links[id]
          == Link { ..link, state: second_state(link.state, loads[id], suspects.has(id)) }
        and if loads[id] > 0 { second.links.has(way_down(link)) }
    })
    and every at in graph.links.size..second.links.size {
      any id, link in graph.links { loads[id] > 0 and second.links[at] == way_down(link) }
    }
}

// So the cuts of the second graph are just the smallest cuts of the first.
proof fn locks_seal(graph: Graph, loads: [Int], suspects: Set<Int>, second: Graph, pages: [Int]) {
  require is_second_graph(graph, loads, suspects, second)
  claim no_lock_leaves(second, pages) == is_sealed(graph, loads, pages)
}

proof fn second_can_be_cut(
  graph: Graph,
  loads: [Int],
  suspects: Set<Int>,
  second: Graph,
  pages: [Int],
  page: Int,
  category: Int,
) {
  require is_second_graph(graph, loads, suspects, second)
  require is_near_side(graph, loads, pages, page, category)
  claim not is_under(second, :locked, page, category)

  prove every route: AnyRoute {
    if is_route(second, :locked, route.links, page, category) { false }
  } by {
    route_leaves(second, :locked, route.links, page, category, it => pages.has(it))
  }
}

// A smallest cut costs one in the second graph for each of its links that isn't a suspect.
proof fn second_border(
  graph: Graph,
  loads: [Int],
  suspects: Set<Int>,
  second: Graph,
  pages: [Int],
  page: Int,
  category: Int,
) {
  require is_second_graph(graph, loads, suspects, second), is_flow(graph, loads, page, category)
  require is_near_side(graph, loads, pages, page, category)
  claim border_size(second, pages) + suspects_leaving(graph, pages, suspects)
    == outflow(graph, loads, [page])

  border_matches_flow(graph, loads, pages, page, category)
  sum_bounds(
    range_list(graph.links.size, second.links.size),
    id => Int(leaves(second, pages, id)),
    0,
    0,
  )
  sums_add(
    graph.links.size,
    id => Int(leaves(second, pages, id)),
    id => Int(leaves(graph, pages, id) and suspects.has(id)),
    id => Int(leaves(graph, pages, id)),
  )
}

proof fn sums_add(count: Int, first: fn(Int) -> Int, second: fn(Int) -> Int, both: fn(Int) -> Int) {
  require count >= 0, every id in 0..count { first(id) + second(id) == both(id) }
  claim range_list(0, count).sum(first) + range_list(0, count).sum(second)
    == range_list(0, count).sum(both)
  decreases count

  if count > 0 { sums_add(count - 1, first, second, both) }
}

proof fn second_cut_is_preferred(
  graph: Graph,
  loads: [Int],
  suspects: Set<Int>,
  second: Graph,
  second_loads: [Int],
  region: Found,
  others: [Int],
  page: Int,
  category: Int,
) {
  require is_second_graph(graph, loads, suspects, second), is_flow(graph, loads, page, category)
  require is_flow(second, second_loads, page, category),
    is_spread(second, second_loads, page, region)
  require is_near_side(second, second_loads, region.keys(), page, category)
  require is_near_side(graph, loads, others, page, category)
  claim is_preferred(graph, suspects, region.keys(), others)

  second_border(graph, loads, suspects, second, region.keys(), page, category)
  second_border(graph, loads, suspects, second, others, page, category)
  border_matches_flow(second, second_loads, region.keys(), page, category)
  if border_size(second, others) <= border_size(second, region.keys()) {
    short_border_is_sealed(second, second_loads, others, page, category)
    border_matches_flow(second, second_loads, others, page, category)
    prove every at in region.keys() { others.has(at) } by {
      spread_is_least(second, second_loads, page, region, others, at)
    }
  }
}

// If no suspect is full, no smallest cut has one.
proof fn nearest_is_preferred(
  graph: Graph,
  loads: [Int],
  suspects: Set<Int>,
  nearest: Found,
  others: [Int],
  page: Int,
  category: Int,
) {
  require every id in suspects { loads.get(id) != some(1) }
  require is_spread(graph, loads, page, nearest), is_sealed(graph, loads, nearest.keys())
  require is_near_side(graph, loads, others, page, category)
  claim is_preferred(graph, suspects, nearest.keys(), others)

  // Neither border has a suspect, so the nearer comes first.
  ids = range_list(0, graph.links.size)
  sum_bounds(ids, id => Int(leaves(graph, nearest.keys(), id) and suspects.has(id)), 0, 0)
  sum_bounds(ids, id => Int(leaves(graph, others, id) and suspects.has(id)), 0, 0)
  prove every at in nearest.keys() { others.has(at) } by {
    spread_is_least(graph, loads, page, nearest, others, at)
  }
}
