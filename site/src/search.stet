// The one breadth-first search that all the other rules are built on.
import ./graph { Direction, Graph }

// How a search first got to a page. Only the page that it started from has no link.
pub data Arrival { steps: Int, link: Int? }
pub type Found = Map<Int, Arrival>

// Finds each page that can be reached from `start`, nearest first. `may_cross` says whether a link
// can be followed in a direction.
pub fn search(graph: Graph, start: Int, may_cross: pure fn(Int, Direction) -> Bool) -> Found {
  require 0 <= start < graph.pages.size

  // Nothing is missed, since no link that may be crossed leads out of what was found. Nor is any
  // such link a short cut.
  claim result.get(start)?.steps == some(0)
  claim every id, link in graph.links {
    if result.has(link.child) and may_cross(id, :up) { is_beside(result, link.child, link.parent) }
  }

  claim every id, link in graph.links {
    if result.has(link.parent) and may_cross(id, :down) {
      is_beside(result, link.parent, link.child)
    }
  }

  // Nothing is made up, since each page was reached from one that's a step nearer.
  claim every page, _ in result { is_accounted_for(graph, start, may_cross, result, page) }
  claim is_tree(graph, result)
  claim terminates

  var found = Found(), queue: List<Int> = [start], next = 0
  found[start] = Arrival { steps: 0, link: none }
  while next < queue.size {
    decreases graph.pages.size - next
    invariant found.get(start)?.steps == some(0)
    invariant every seen, _ in found { is_accounted_for(graph, start, may_cross, found, seen) }
    invariant is_queue(graph, found, queue)
    invariant if next < queue.size {
      every seen, _ in found { is_beside(found, queue[next], seen) }
    }

    invariant every done in 0..next {
      every id in 0..graph.links.size { is_followed(graph, may_cross, found, queue[done], id) }
    }

    proof pigeonhole_in_range(queue, it => it, 0, graph.pages.size)
    page = queue[next]
    steps = found[page].steps + 1
    for at, id in graph.touching[page] {
      invariant next < queue.size and queue[next] == page
      invariant found.has(page) and steps == found[page].steps + 1
      invariant found.get(start)?.steps == some(0)
      invariant every seen, _ in found { is_accounted_for(graph, start, may_cross, found, seen) }
      invariant is_queue(graph, found, queue)
      invariant every _, arrival in found { arrival.steps <= steps }
      invariant every done in 0..next {
        every other in 0..graph.links.size {
          is_followed(graph, may_cross, found, queue[done], other)
        }
      }

      invariant every other in graph.touching[page][..at] {
        is_followed(graph, may_cross, found, page, other)
      }

      link = graph.links[id]
      direction = if link.child == page { Direction.up } else { Direction.down }
      beyond = link.end(direction)
      if not found.has(beyond) and may_cross(id, direction) {
        found[beyond] = Arrival { steps, link: id }
        queue.push(beyond)
      }
    }

    next += 1
  }

  found
}

// The links that a search followed from its start to a page that it found.
pub fn links_to(graph: Graph, found: Found, page: Int) -> List<Int> {
  require found.has(page)
  proved require is_tree(graph, found)
  claim result == way_to(graph, found, page)
  claim never panics
  claim terminates

  var links = List<Int>(), at = page
  while found[at].link is some(id) {
    decreases found[at].steps
    invariant found.has(at)
    invariant way_to(graph, found, page) == way_to(graph, found, at) + links.reversed()

    links.push(id)
    at = graph.links[id].other_end(at)
  }

  links.reversed()
}

pub spec fn way_to(graph: Graph, found: Found, page: Int) -> [Int] {
  require is_tree(graph, found), found.has(page)
  decreases found[page].steps
  claim result.size == found[page].steps

  id = found[page].link else return []
  way_to(graph, found, graph.links[id].other_end(page)) + [id]
}

// Following each page's link back leads to the start, a step at a time.
pub spec fn is_tree(graph: Graph, found: Found) -> Bool {
  every page, arrival in found {
    match arrival.link {
      none => arrival.steps == 0
      some(id) => graph.links.get(id) is some(link)
        and (link.child == page or link.parent == page)
        and arrival.steps > 0
        and found.get(link.other_end(page))?.steps == some(arrival.steps - 1)
    }
  }
}

// Both pages were found, and `beyond` is at most one step further from the start.
pub spec fn is_beside(found: Found, page: Int, beyond: Int) -> Bool {
  found.has(page) and found.has(beyond) and found[beyond].steps <= found[page].steps + 1
}

pub spec fn is_accounted_for(
  graph: Graph,
  start: Int,
  may_cross: fn(Int, Direction) -> Bool,
  found: Found,
  page: Int,
) -> Bool {
  arrival = found.get(page) else return false
  id = arrival.link else return page == start and arrival.steps == 0
  link = graph.links.get(id) else return false
  direction = if link.parent == page { Direction.up } else { Direction.down }
  earlier = found.get(link.start(direction)) else return false
  link.end(direction) == page
    and may_cross(id, direction)
    and arrival.steps == earlier.steps + 1
    and arrival.steps > 0
}

// The queue has each page that was found once, nearest first.
spec fn is_queue(graph: Graph, found: Found, queue: [Int]) -> Bool {
  (every page, _ in found { queue.has(page) })
    and queue.all_distinct(it => it)
    and (every at, page in queue {
      0 <= page < graph.pages.size and found.has(page) and found[page].steps <= at
    })
    and every at in 1..queue.size { found[queue[at - 1]].steps <= found[queue[at]].steps }
}

spec fn is_followed(
  graph: Graph,
  may_cross: fn(Int, Direction) -> Bool,
  found: Found,
  page: Int,
  id: Int,
) -> Bool {
  link = graph.links.get(id) else return true
  (if link.child == page and may_cross(id, :up) { is_beside(found, page, link.parent) })
    and (if link.parent == page and may_cross(id, :down) { is_beside(found, page, link.child) })
}
