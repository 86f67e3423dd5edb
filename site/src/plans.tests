import random
import ./graph { State }
import ./helpers { SmallLink, link, reached, small_graph }

fn plan_of(links: [SmallLink], marked: [Int], suspects: [Int] = []) -> Plan {
  plan_for(small_graph(links), marked, 6, Set.of(suspects))
}

test "one shared link ends two marks that would each take a cut of its own" {
  plan = plan_of([link(0, 3), link(1, 3), link(3, 6)], [0, 1])
  expect plan.proposal.cuts == [[2]] and plan.proposal.routes == [[0, 2]]
}

test "a marked page may be under another" {
  plan = plan_of([link(0, 3), link(3, 4), link(4, 6), link(0, 6)], [0, 3])
  expect plan.proposal.cuts == [[1, 3], [2, 3]]
  expect plan.proposal.routes.sorted() == [[1, 2], [3]]
}

test "marks that are held, have ended or were never there are left out of the cut" {
  links = [link(0, 6), link(1, 6, state: :locked), link(2, 6, state: :cut)]
  plan = plan_of(links, [0, 1, 2, 3])
  expect (plan.covered, plan.held, plan.ended) == ([0], [1], [2])
  expect plan.proposal.cuts == [[0]]
  expect plan_of(links, [1, 2, 3]).proposal == no_proposal
  expect plan_of(links, []).proposal == no_proposal
}

// The page offers no way to make such a mark, but work that an earlier version saved may have one.
test "a category that's marked under itself is held, as its own verdict says" {
  plan = plan_of([link(0, 6), link(6, 3), link(3, 6)], [6, 0])
  expect (plan.covered, plan.held, plan.proposal.cuts) == ([0], [6], [[0]])
}

// A slow model, which tries every set of open links, the smaller ones first.
fn smallest_cuts(links: [SmallLink], pages: [Int]) -> List<List<Int>> {
  open = List.filled_by(links.size, id => id).filter(id => links[id].state == :open)
  var tries: List<List<Int>> = [[]]
  loop {
    working = tries.filter(cut => not reached(links, cut, pages).has(6))
    if not working.is_empty() { return working }
    tries = tries.flat_map(cut => open.filter(id => cut.all(it => it < id)).map(id => cut + [id]))
  }
}

test "a plan agrees with trying every set of links" (seed: Int) {
  var dice = random.new(seed), links = List<SmallLink>()
  states = [State.open, :open, :open, :open, :open, :locked, :cut]
  for _ in 0..11 {
    links.push(link(dice.below(7), 3 + dice.below(4), state: states[dice.below(states.size)]))
  }

  marked = [0, 1, 2, 3, 4].filter(_ => dice.below(2) == 0)
  suspects = List.filled_by(4, _ => dice.below(links.size))
  plan = plan_of(links, marked, suspects: suspects)

  all_open = List.filled_by(links.size, id => id).filter(id => links[id].state == :open)
  expect plan.held == marked.filter(page => reached(links, all_open, [page]).has(6))
  expect plan.covered
    == marked.filter(page => reached(links, [], [page]).has(6) and not plan.held.has(page))
  if plan.covered.is_empty() {
    expect plan.proposal.cuts.is_empty()
    return
  }

  smallest = smallest_cuts(links, plan.covered)
  expect plan.proposal.cuts.all(cut => smallest.has(cut))
  expect some(plan.proposal.preferred) == smallest.min_by(cut => {
    (-cut.count(id => suspects.has(id)), reached(links, cut, plan.covered).size)
  })

  routes = plan.proposal.routes
  expect routes.size == smallest[0].size
  expect all_open.all(id => routes.count(route => route.has(id)) <= 1)
  for route in routes {
    starts = route.map(id => Int(links[id].child))
    expect plan.covered.has(starts[0]) and route.all(id => links[id].state != :cut)
    expect route.map(id => Int(links[id].parent)) == starts[1..] + [6]
  }
}
