import random
import ./graph { State }
import ./helpers { SmallLink, link, reached, small_graph }

// As in every small graph, pages 0 to 2 are articles. Page 6 is the category that they're to leave.
fn verdict(links: [SmallLink], page: Int, is_sparing: Bool = true) -> Remedy {
  remedy_with(small_graph(links), is_sparing, page, 6, Set())
}

fn proposal_for(links: [SmallLink], is_sparing: Bool = true) -> Proposal {
  :cuttable(proposal) = verdict(links, 0, is_sparing: is_sparing) else panic("it can be cut")
  proposal
}

test "sparing takes two links between categories where one own link would do" {
  links = [link(0, 3), link(3, 4), link(4, 6), link(3, 6)]
  expect proposal_for(links, is_sparing: false).cuts == [[0]]
  expect proposal_for(links).cuts == [[1, 3], [2, 3]]
  expect proposal_for(links).routes.sorted() == [[0, 1, 2], [0, 3]]
}

test "an article that's filed straight in the category has that link cut, and no other of its own" {
  expect proposal_for([link(0, 6), link(0, 3), link(3, 6)]).cuts == [[0, 2]]
}

test "so does one whose own category is held there by locks" {
  links = [link(0, 3), link(3, 6, state: :locked), link(0, 4), link(4, 6)]
  expect proposal_for(links).cuts == [[0, 3]]
}

test "a spared link never counts as a lock, and one that's been cut stays cut" {
  links = [
    link(0, 3), link(3, 6, state: :locked), link(0, 4, state: :locked), link(4, 3, state: :locked),
    link(1, 3, state: :cut), link(2, 5, state: :cut), link(5, 6),
  ]
  expect verdict(links, 0) == :held([2, 3, 1])
  expect verdict(links, 1) == :ended and verdict(links, 2) == :ended
}

test "one mark that can't be spared doesn't cost the others their own categories" {
  links = [link(0, 6), link(1, 3), link(3, 4), link(3, 6), link(4, 6), link(2, 6)]
  plan = plan_with(small_graph(links), true, [0, 1], 6, Set())
  expect plan.covered == [0, 1] and plan.proposal.cuts == [[0, 2, 3], [0, 3, 4]]
}

// A slow model, which tries every set of open links. Of those that work, it keeps the ones with the
// fewest own links, and then with the fewest links in all.
fn best_cuts(links: [SmallLink], pages: [Int]) -> List<List<Int>> {
  var tries: List<List<Int>> = [[]]
  for id, it in links {
    if it.state == :open { tries.append(tries.map(cut => cut + [id])) }
  }

  working = tries.filter(cut => not reached(links, cut, pages).has(6))
  costs = working.map(cut => (cut.count(id => links[id].child <= 2), cut.size))
  least = costs.min() else return []
  List.filled_by(working.size, at => at).filter(at => costs[at] == least).map(at => working[at])
}

fn check_proposal(links: [SmallLink], pages: [Int], suspects: Set<Int>, proposal: Proposal) {
  best = best_cuts(links, pages)
  expect proposal.cuts.all(cut => best.has(cut))
  expect some(proposal.preferred)
    == best.min_by(cut => (-cut.count(id => suspects.has(id)), reached(links, cut, pages).size))
  expect proposal.routes.size == best[0].size
  for id, it in links {
    may_be_shared = it.state == :locked or (it.child <= 2 and not best[0].has(id))
    expect may_be_shared or proposal.routes.count(route => route.has(id)) <= 1
  }
}

test "sparing verdicts and plans agree with trying every set of links" (seed: Int) {
  set_time_limit(2m)
  var dice = random.new(seed), links = List<SmallLink>()
  states = [State.open, :open, :open, :open, :locked, :cut]
  for _ in 0..11 {
    links.push(link(dice.below(6), 3 + dice.below(4), state: states[dice.below(states.size)]))
  }

  marked = [0, 1, 2, 3].filter(_ => dice.below(2) == 0)
  suspects = Set.of(List.filled_by(4, _ => dice.below(links.size)))
  graph = small_graph(links)
  (plan, plain) =
    (plan_with(graph, true, marked, 6, suspects), plan_for(graph, marked, 6, suspects))
  expect plan_with(graph, false, marked, 6, suspects) == plain
  expect Plan { ..plan, proposal: plain.proposal } == plain
  if not plan.covered.is_empty() { check_proposal(links, plan.covered, suspects, plan.proposal) }

  for page in marked {
    (found, usual) = (remedy_with(graph, true, page, 6, suspects), remedy(graph, page, 6, suspects))
    expect remedy_with(graph, false, page, 6, suspects) == usual
    if found is :cuttable(proposal) and usual is :cuttable(_) {
      check_proposal(links, [page], suspects, proposal)
    } else {
      expect found == usual
    }
  }
}
