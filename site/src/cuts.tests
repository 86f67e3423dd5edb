import random
import ./graph { Link, State, Title }
import ./helpers { SmallLink, fewest_steps, link, small_graph }

fn cuts_of(links: [SmallLink], suspects: [Int] = []) -> List<List<Int>> {
  :cuttable(proposal) = remedy(small_graph(links), 0, 6, Set.of(suspects)) else return []
  proposal.cuts
}

test "any link of a single chain will do, unless it's locked" {
  expect cuts_of([link(0, 3), link(3, 4), link(4, 6)]) == [[0], [1], [2]]
  expect cuts_of([link(0, 3), link(3, 4, state: :locked), link(4, 6)]) == [[0], [2]]
}

test "a link that every route shares is cut alone" {
  links = [link(0, 3), link(0, 4), link(3, 5), link(4, 5), link(5, 6)]
  expect cuts_of(links) == [[4]]
}

test "locking the shared link makes the cut larger" {
  links = [link(0, 3), link(0, 4), link(3, 5), link(4, 5), link(5, 6, state: :locked)]
  expect cuts_of(links) == [[0, 1], [1, 2], [2, 3]]
}

test "some cut gathers the suspects of both routes" {
  links = [link(0, 3), link(0, 4), link(3, 6), link(4, 6)]
  expect cuts_of(links, suspects: [0, 3]).has([0, 3])
  expect cuts_of(links, suspects: [1, 2]).has([1, 2])
}

test "a route with no suspect is cut next to the page" {
  links = [link(0, 3), link(0, 4), link(3, 6), link(4, 6)]
  expect cuts_of(links, suspects: [3]) == [[0, 1], [0, 3], [2, 3]]
}

test "the shortest route is given up when it blocks two others" {
  ends = [(0, 1), (1, 2), (2, 7), (1, 3), (3, 4), (4, 7), (0, 5), (5, 6), (6, 2)]
  pages = List.filled_by(8, page => Title { name: "{page}", is_category: page > 0 })
  graph = Graph(pages, ends.map(((child, parent)) => Link { child, parent }))
  :cuttable(proposal) = remedy(graph, 0, 7, Set()) else panic("nothing is locked")
  expect proposal.routes == [[0, 3, 4, 5], [6, 7, 8, 2]]
}

test "a route of locked links holds the page, even beside a shorter open one" {
  graph = small_graph([link(0, 6), link(0, 3, state: :locked), link(3, 6, state: :locked)])
  expect remedy(graph, 0, 6, Set()) == :held([1, 2])
}

test "there's nothing to cut when no route stands" {
  expect remedy(small_graph([link(0, 6, state: :cut), link(6, 0)]), 0, 6, Set()) == :ended
  expect remedy(small_graph([]), 0, 6, Set()) == :ended
}

fn is_joined(links: [SmallLink]) -> Bool {
  fewest_steps(links.filter(it => it.state != :cut), 0, 6) is not none
}

// A slow model, which tries every way to cut up to `budget` open links from `from` on.
fn can_part(edit links: List<SmallLink>, from: Int, budget: Int) -> Bool {
  if not is_joined(links) { return true }
  for id in from..links.size {
    if budget == 0 or links[id].state != :open { continue }
    links[id].state = :cut
    is_parted = can_part(edit links, id + 1, budget - 1)
    links[id].state = :open
    if is_parted { return true }
  }

  false
}

test "each cut works, and trying every smaller set finds none" (seed: Int) {
  var dice = random.new(seed), links = List<SmallLink>()
  states = [State.open, :open, :open, :open, :locked, :cut]
  for _ in 0..18 {
    links.push(link(dice.below(6), 1 + dice.below(6), state: states[dice.below(6)]))
  }

  cuts = cuts_of(links)
  expect cuts.is_empty()
    == (not is_joined(links) or is_joined(links.filter(it => it.state == :locked)))
  for cut in cuts {
    var after = copy links
    for id in cut { after[id].state = :cut }
    expect not is_joined(after) and cut.all(id => links[id].state == :open)
    expect cut.size == cuts[0].size and cuts.count(other => other == cut) == 1
  }

  if cuts.first() is some(cut) { expect not can_part(edit links, 0, cut.size - 1) }
}

// Thirty categories in six layers lie between page 0 and page 31. A few links run downward.
fn layered_links(seed: Int) -> List<Link> {
  var dice = random.new(seed), ends = List<(Int, Int)>()
  for page in 1..=5 { ends.extend([(0, page), (25 + page, 31)]) }
  for _ in 0..80 {
    layer = dice.below(5)
    (lower, upper) = (1 + 5 * layer + dice.below(5), 6 + 5 * layer + dice.below(5))
    ends.push(if dice.below(8) == 0 { (upper, lower) } else { (lower, upper) })
  }

  states = List.filled(6, State.open)
    + List.filled(dice.below(5), State.locked)
    + List.filled(dice.below(5), State.cut)
  ends.map(((child, parent)) => Link { child, parent, state: states[dice.below(states.size)] })
}

// The pages that can still be reached from page 0 once these links are cut.
fn reached_without(links: [Link], cut: [Int]) -> Set<Int> {
  var reached = Set.of([0])
  loop {
    before = reached.size
    for id, it in links {
      if it.state != :cut and not cut.has(id) and reached.has(it.child) { reached.add(it.parent) }
    }

    if reached.size == before { return reached }
  }
}

// Routes often have to be rerouted here, which seven pages leave little room for.
test "in a larger graph, each cut works and has one link for each separate route" (seed: Int) {
  links = layered_links(seed)
  graph = Graph(List.filled_by(32, page => Title { name: "{page}", is_category: page > 0 }), links)
  match remedy(graph, 0, 31, Set.of(List.filled_by(12, at => at * 7))) {
    :ended => expect not reached_without(links, []).has(31)
    :held(route) => {
      locked = route.map(id => links[id]).filter(it => it.state == :locked)
      expect reached_without(locked, []).has(31)
    }
    :cuttable(proposal) => {
      expect proposal.routes.all(route => reached_without(route.map(id => links[id]), []).has(31))
      open = proposal.routes.flat_map(route => route).filter(id => links[id].state == :open)
      expect Set.of(open).size == open.size
      for cut in proposal.cuts {
        expect not reached_without(links, cut).has(31) and cut.all(id => links[id].state == :open)
        expect cut.size == proposal.routes.size
      }
    }
  }
}

// A slow model. Every smallest cut takes one link from each of the separate routes, so it tries
// each way to do that.
fn smallest_cuts(links: [Link], routes: [List<Int>], top: Int) -> List<List<Int>> {
  var tries: List<List<Int>> = [[]]
  for route in routes {
    open = route.filter(id => links[id].state == :open)
    tries = tries.flat_map(ids => open.map(id => ids + [id]))
  }

  tries.filter(cut => not reached_without(links, cut).has(top))
}

// Three chains of four categories lie between page 0 and page 13, with a few links across or back.
fn braided_links(seed: Int) -> List<Link> {
  var dice = random.new(seed), ends = List<(Int, Int)>()
  for first in [1, 5, 9] {
    ends.extend([
      (0, first),
      (first, first + 1),
      (first + 1, first + 2),
      (first + 2, first + 3),
      (first + 3, 13),
    ])
  }

  for _ in 0..dice.below(6) { ends.push((1 + dice.below(12), 1 + dice.below(12))) }
  dice.shuffle(edit ends)
  states = List.filled(12, State.open) + [:locked, :locked, :cut]
  ends.map(((child, parent)) => Link { child, parent, state: states[dice.below(states.size)] })
}

test "the first cut has the most suspects, and is the nearest such, however few are offered" (
  seed: Int,
) {
  links = braided_links(seed)
  var dice = random.new(~seed)
  suspects = Set.of(List.filled_by(dice.below(12), _ => dice.below(links.size)))
  graph = Graph(List.filled_by(14, page => Title { name: "{page}", is_category: page > 0 }), links)
  for choices in [most_choices, 3, 1] {
    :cuttable(proposal) = remedy(graph, 0, 13, suspects, choices: choices) else return
    first = proposal.choose(none)
    best = smallest_cuts(links, proposal.routes, 13)
      .min_by(cut => (-cut.count(id => suspects.has(id)), reached_without(links, cut).size))
    expect best?.sorted() == some(first)
    expect proposal.cuts.has(first) and proposal.cuts.size <= choices

    // Each choice is further from the page than the one before.
    for at in 1..proposal.cuts.size {
      (nearer, further) =
        (reached_without(links, proposal.cuts[at - 1]), reached_without(links, proposal.cuts[at]))
      expect further.has_all(nearer) and further.size > nearer.size
    }
  }
}
