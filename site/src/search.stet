// The one breadth-first search that all the other rules are built on.
import ./graph { Direction, Graph }

// How a search first got to a page. Only the page that it started from has no link.
pub data Arrival { steps: Int, link: Int? }
pub type Found = Map<Int, Arrival>

// Finds each page that can be reached from `start`, nearest first. `may_cross` says whether a link
// can be followed in a direction.
pub fn search(graph: Graph, start: Int, may_cross: pure fn(Int, Direction) -> Bool) -> Found {
  require 0 <= start < graph.pages.size

  // Nothing is missed, since no link that may be crossed leads out of what was found.
  claim result.has(start)
  claim every id, link in graph.links {
    if result.has(link.child) and may_cross(id, :up) { result.has(link.parent) }
  }

  claim every id, link in graph.links {
    if result.has(link.parent) and may_cross(id, :down) { result.has(link.child) }
  }

  // Nothing is made up, since each page was reached from one that's a step nearer.
  claim every page, _ in result { is_accounted_for(graph, start, may_cross, result, page) }

  var found = Found(), queue: List<Int> = [start], next = 0
  found[start] = Arrival { steps: 0, link: none }
  while next < queue.size {
    invariant every seen, _ in found { is_accounted_for(graph, start, may_cross, found, seen) }
    invariant every seen, _ in found { queue.has(seen) }
    invariant every done in 0..next {
      every id in 0..graph.links.size { is_followed(graph, may_cross, found, queue[done], id) }
    }

    page = queue[next]
    steps = found[page].steps + 1
    for at, id in graph.touching[page] {
      invariant next < queue.size and queue[next] == page
      invariant found.has(page) and steps == found[page].steps + 1
      invariant every seen, _ in found { is_accounted_for(graph, start, may_cross, found, seen) }
      invariant every seen, _ in found { queue.has(seen) }
      invariant every done in 0..next {
        every other in 0..graph.links.size {
          is_followed(graph, may_cross, found, queue[done], other)
        }
      }

      invariant every other in graph.touching[page][..at] {
        is_followed(graph, may_cross, found, page, other)
      }

      link = graph.links[id]
      direction = if link.child == page { Direction.up } else { Direction.down }
      beyond = link.end(direction)
      if not found.has(beyond) and may_cross(id, direction) {
        found[beyond] = Arrival { steps, link: id }
        queue.push(beyond)
      }
    }

    next += 1
  }

  found
}

// The links that a search followed from its start to a page that it found.
pub fn links_to(graph: Graph, found: Found, page: Int) -> List<Int> {
  var links = List<Int>(), at = page
  while found[at].link is some(id) {
    links.push(id)
    at = graph.links[id].other_end(at)
  }

  links.reversed()
}

pub spec fn is_accounted_for(
  graph: Graph,
  start: Int,
  may_cross: fn(Int, Direction) -> Bool,
  found: Found,
  page: Int,
) -> Bool {
  arrival = found.get(page) else return false
  id = arrival.link else return page == start and arrival.steps == 0
  link = graph.links.get(id) else return false
  direction = if link.parent == page { Direction.up } else { Direction.down }
  earlier = found.get(link.start(direction)) else return false
  link.end(direction) == page
    and may_cross(id, direction)
    and arrival.steps == earlier.steps + 1
    and arrival.steps > 0
}

spec fn is_followed(
  graph: Graph,
  may_cross: fn(Int, Direction) -> Bool,
  found: Found,
  page: Int,
  id: Int,
) -> Bool {
  link = graph.links.get(id) else return true
  (if link.child == page and may_cross(id, :up) { found.has(link.parent) })
    and (if link.parent == page and may_cross(id, :down) { found.has(link.child) })
}
