// Of all the smallest cuts, finds the one that has the most suspects and is nearest the page.
//
// Once a flow is full, the smallest cuts are the borders of the regions that it seals. They all
// have as many links, so the one with the most suspects has the fewest others. That's a smallest
// cut again, in a second graph where only those others count.
import ./flow {
  Fence, border_matches_flow, border_size, fill, fits, no_lock_leaves, is_flow, is_sealed,
  is_spread, leaves, outflow, short_border_is_sealed, spread, spread_is_least,
}
import ./graph { Graph, Link, State }
import ./routes { AnyRoute, is_route, is_under, route_leaves }
import ./search { Found }

part proofs/preference

// The links that leave these pages are a smallest cut.
pub spec fn is_near_side(
  graph: Graph,
  loads: [Int],
  pages: [Int],
  page: Int,
  category: Int,
) -> Bool {
  is_sealed(graph, loads, pages) and pages.has(page) and not pages.has(category)
}

pub spec fn suspects_leaving(graph: Graph, pages: [Int], suspects: Set<Int>) -> Int {
  range_list(0, graph.links.size).sum(id => Int(leaves(graph, pages, id) and suspects.has(id)))
}

// More suspects leave `pages` than `others`, or else as many do and it's inside `others`.
pub spec fn is_preferred(graph: Graph, suspects: Set<Int>, pages: [Int], others: [Int]) -> Bool {
  lead = suspects_leaving(graph, pages, suspects) - suspects_leaving(graph, others, suspects)
  lead > 0 or (lead == 0 and every page in pages { others.has(page) })
}

// The pages on the near side of that cut.
pub fn preferred_region(
  graph: Graph,
  loads: [Int],
  page: Int,
  category: Int,
  suspects: Set<Int>,
) -> Set<Int> {
  proved require is_flow(graph, loads, page, category)
  proved require not spread(graph, loads, page).has(category)
  claim is_near_side(graph, loads, result.keys(), page, category)
  claim every other: Fence {
    if is_near_side(graph, loads, other.pages, page, category) {
      is_preferred(graph, suspects, result.keys(), other.pages)
    }
  }

  claim never panics
  claim terminates

  nearest = spread(graph, loads, page)
  if not suspects.any(id => loads.get(id) == some(1)) {
    prove every other: Fence {
      if is_near_side(graph, loads, other.pages, page, category) {
        is_preferred(graph, suspects, nearest.keys(), other.pages)
      }
    } by {
      nearest_is_preferred(graph, loads, suspects, nearest, other.pages, page, category)
    }

    return pages_in(nearest)
  }

  second = second_graph(graph, loads, suspects)
  proof second_can_be_cut(graph, loads, suspects, second, nearest.keys(), page, category)
  second_loads = fill(second, page, category)
  region = spread(second, second_loads, page)
  proof locks_seal(graph, loads, suspects, second, region.keys())
  prove every other: Fence {
    if is_near_side(graph, loads, other.pages, page, category) {
      is_preferred(graph, suspects, region.keys(), other.pages)
    }
  } by {
    second_cut_is_preferred(
      graph, loads, suspects, second, second_loads, region, other.pages, page, category,
    )
  }

  pages_in(region)
}

fn pages_in(found: Found) -> Set<Int> {
  claim result.keys() == found.keys()

  Set.of(found.keys())
}

// Each way that has room for another route is locked, so that only a sealed region can be cut off.
// A full link costs one to cut, unless it's a suspect.
fn second_graph(graph: Graph, loads: [Int], suspects: Set<Int>) -> Graph {
  proved require fits(graph, loads)
  claim is_second_graph(graph, loads, suspects, result)
  claim never panics

  ids = List.filled_by(graph.links.size, id => id)
  up = ids.map(id => Link {
    ..graph.links[id],
    state: second_state(graph.links[id].state, loads[id], suspects.has(id)),
  })

  down = ids.filter(id => loads[id] > 0).map(id => way_down(graph.links[id]))
  Graph(graph.pages, up + down)
}

fn way_down(link: Link) -> Link {
  Link { child: link.parent, parent: link.child, state: :locked }
}

table second_state(state: State, load: Int, is_suspect: Bool) -> State {
  :locked | _ | _     => :locked
  :open   | 0 | _     => :locked
  :open   | _ | false => :open
  _       | _ | _     => :cut
}
