// Of all the smallest cuts, finds the one that has the most suspects and is nearest the page.
//
// Once a flow is full, the smallest cuts are the borders of the regions that it seals. They all
// have as many links, so the one with the most suspects has the fewest others. That's a smallest
// cut again, in a second graph where only those others count.
import ./flow { fill, fits, is_flow, is_sealed, spread }
import ./graph { Graph, Link, State }
import ./search { Found }

// The pages on the near side of that cut.
pub fn preferred_region(
  graph: Graph,
  loads: [Int],
  page: Int,
  category: Int,
  suspects: Set<Int>,
) -> Found {
  proved require is_flow(graph, loads, page, category)
  proved require not spread(graph, loads, page).has(category)

  if not suspects.any(id => loads.get(id) == some(1)) { return spread(graph, loads, page) }

  second = second_graph(graph, loads, suspects)
  spread(second, fill(second, page, category), page)
}

// Each way that has room for another route is locked, so that only a sealed region can be cut off.
// A full link costs one to cut, unless it's a suspect.
fn second_graph(graph: Graph, loads: [Int], suspects: Set<Int>) -> Graph {
  proved require fits(graph, loads)

  ids = List.filled_by(graph.links.size, id => id)
  up = ids.map(id => Link {
    ..graph.links[id],
    state: second_state(graph.links[id].state, loads[id], suspects.has(id)),
  })

  down = ids.filter(id => loads[id] > 0).map(id => Link {
    child: graph.links[id].parent,
    parent: graph.links[id].child,
    state: :locked,
  })

  Graph(graph.pages, up + down)
}

table second_state(state: State, load: Int, is_suspect: Bool) -> State {
  :locked | _ | _     => :locked
  :open   | 0 | _     => :locked
  :open   | _ | false => :open
  _       | _ | _     => :cut
}
