// Finds many ways for the price of one search. A plan may have thousands of routes, and a search
// for each would take minutes.
import ./graph { Direction, Graph }
import ./search { Arrival, Found, is_accounted_for, is_tree }

// For each page, how many steps a search took to reach it, or -1 if it didn't, and how many of its
// links may still lead back toward the start.
pub type Ways { steps: List<Int>, untried: List<Int> }
  claim @steps.size == @untried.size and every count in @untried { count >= 0 }

// Before any search, there's nothing to go on.
pub const no_ways = Ways { steps: [], untried: [] }

pub fn Ways.new(graph: Graph, found: Found) -> Ways {
  Ways {
    steps: List.filled_by(graph.pages.size, page => found.get(page)?.steps else -1),
    untried: graph.touching.map(ids => ids.size),
  }
}

// Another way from `start` to `goal` that's as short as the search's, given as a search would give
// it. A link is only tried until `may_cross` first refuses it, so none doesn't mean there's no way.
pub fn Ways.next(
  edit self,
  graph: Graph,
  start: Int,
  goal: Int,
  may_cross: pure fn(Int, Direction) -> Bool,
) -> Found? {
  claim if result is some(way) {
    way.has(goal)
      and is_tree(graph, way)
      and every page, _ in way { is_accounted_for(graph, start, may_cross, way, page) }
  }

  links = try @walk_back(graph, goal, may_cross)
  way = follow(graph, start, links.reversed(), may_cross)
  if way.has(goal) { way } else { none }
}

// Takes one step nearer the start at a time, and backs out of each dead end for good.
fn Ways.walk_back(
  edit self,
  graph: Graph,
  goal: Int,
  may_cross: pure fn(Int, Direction) -> Bool,
) -> List<Int>? {
  claim if result is some(links) {
    every id in links { 0 <= id < graph.links.size }
  }

  claim terminates

  if @steps.size != graph.pages.size { return none }
  var links = List<Int>(), at = goal
  while (try @steps.get(at)) > 0 {
    decreases (@untried.sum(), @steps.get(at) else 0)
    invariant every id in links { 0 <= id < graph.links.size }

    ids = graph.touching[at]
    id = try ids.get(ids.size - @untried[at])
    link = graph.links[id]
    direction = if link.parent == at { Direction.up } else { Direction.down }
    nearer = link.start(direction)
    if @steps[nearer] == @steps[at] - 1 and @untried[nearer] > 0 and may_cross(id, direction) {
      links.push(id)
      at = nearer
    } else {
      @untried[at] -= 1
      if @untried[at] == 0 { at = graph.links[try links.pop()].other_end(at) }
    }
  }

  links
}

// Goes along these links from `start`, for as long as each may be crossed to a new page.
fn follow(
  graph: Graph,
  start: Int,
  links: [Int],
  may_cross: pure fn(Int, Direction) -> Bool,
) -> Found {
  proved require every id in links { 0 <= id < graph.links.size }
  claim is_tree(graph, result)
  claim every page, _ in result { is_accounted_for(graph, start, may_cross, result, page) }

  var way = Found(), at = start
  way[start] = Arrival { steps: 0, link: none }
  for done, id in links {
    invariant way.get(at)?.steps == some(done) and is_tree(graph, way)
    invariant every page, _ in way { is_accounted_for(graph, start, may_cross, way, page) }

    link = graph.links[id]
    direction = if link.child == at { Direction.up } else { Direction.down }
    beyond = link.end(direction)
    if link.start(direction) != at or way.has(beyond) or not may_cross(id, direction) { break }
    way[beyond] = Arrival { steps: done + 1, link: id }
    at = beyond
  }

  way
}
