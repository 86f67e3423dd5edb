// Finds cuts that spare articles' own categories. They're the usual cuts, of a graph in which the
// links to be spared are locked. That graph never leaves this file, so no such lock is shown.
import ./cuts { Proposal, Remedy, is_cut, locked_routes_stand, most_choices, remedy }
import ./flow { share_no_open_link }
import ./graph { Graph, Link, Using }
import ./plans { Plan, comes_first, is_any_under, is_joint_cut, plan_for }
import ./routes { AnyRoute, descend, is_route, is_under, route_shows_under }

part proofs/sparing

// The link files an article in one of its own categories. Any other is between categories.
pub fn is_own_link(graph: Graph, id: Int) -> Bool {
  not graph.pages[graph.links[id].child].is_category
}

// An own link is spared, unless it leads straight to the category, or to one that locks hold there.
// Then no other link on that route could be cut.
spec fn is_spared(graph: Graph, id: Int, category: Int) -> Bool {
  graph.links.get(id) is some(link)
    and link.state == :open
    and not graph.pages[link.child].is_category
    and not is_under(graph, :locked, link.parent, category)
}

spec fn is_sparing_cut(graph: Graph, links: List<Int>, pages: [Int], category: Int) -> Bool {
  is_joint_cut(graph, links, pages, category)
    and every id in links { not is_spared(graph, id, category) }
}

// What holds of the cuts that are offered for some pages while she's sparing.
spec fn is_sparing_proposal(
  graph: Graph,
  suspects: Set<Int>,
  pages: [Int],
  category: Int,
  proposal: Proposal,
) -> Bool {
  (every cut in proposal.cuts { is_sparing_cut(graph, cut, pages, category) })
    // No sparing cut is smaller, and the preferred one comes before any that's as small.
    and (every other: List<Int> {
      if is_sparing_cut(graph, other, pages, category) {
        (every cut in proposal.cuts { cut.size <= other.size })
          and if other.size <= proposal.preferred.size {
            comes_first(graph, suspects, pages, proposal.preferred, other)
          }
      }
    })
    // What "Why not fewer?" says is true.
    and (every cut in proposal.cuts { cut.size == proposal.routes.size })
    and (every route in proposal.routes {
      any page in pages { is_route(graph, :standing, route, page, category) }
    })
    and share_only_spared_links(graph, proposal.routes, category)
}

spec fn share_only_spared_links(graph: Graph, routes: [List<Int>], category: Int) -> Bool {
  every later in 0..routes.size {
    every earlier in 0..later {
      every id in routes[later] {
        if routes[earlier].has(id) and graph.links.get(id)?.state == some(:open) {
          is_spared(graph, id, category)
        }
      }
    }
  }
}

// One page's remedy, with the checkbox on or off.
pub fn remedy_with(
  graph: Graph,
  is_sparing: Bool,
  page: Int,
  category: Int,
  suspects: Set<Int>,
  choices: Int = most_choices,
) -> Remedy {
  require 0 <= page < graph.pages.size and 0 <= category < graph.pages.size and choices > 0
  claim never panics
  claim terminates
  claim if not is_sparing {
    result == remedy(graph, page, category, suspects, choices: choices)
  }

  // Sparing never decides whether a membership can be ended, nor passes for a lock.
  claim (result is :ended) == not is_under(graph, :standing, page, category)
  claim (result is :held(_)) == is_under(graph, :locked, page, category)
  claim if result is :held(route) { is_route(graph, :locked, route, page, category) }
  claim if result is :cuttable(proposal) {
    0 < proposal.cuts.size <= choices
      and every cut in proposal.cuts { is_cut(graph, cut, page, category) }
  }

  claim if is_sparing and result is :cuttable(proposal) {
    is_sparing_proposal(graph, suspects, [page], category, proposal)
  }

  if not is_sparing {
    return remedy(graph, page, category, suspects, choices: choices)
  }

  spared = with_spared_locked(graph, category)
  found = remedy(spared, page, category, suspects, choices: choices)
  if found is :cuttable(proposal) {
    proof proposal_is_sparing(graph, category, spared, suspects, [page], proposal)
  }

  found
}

// A category's plan, with the checkbox on or off.
pub fn plan_with(
  graph: Graph,
  is_sparing: Bool,
  marked: [Int],
  category: Int,
  suspects: Set<Int>,
) -> Plan {
  require 0 <= category < graph.pages.size
  spec proposal = result.proposal
  claim never panics
  claim terminates
  claim if not is_sparing { result == plan_for(graph, marked, category, suspects) }

  // Sparing never decides which marks are covered, held or ended.
  claim every page: Int {
    (is_in, is_held) =
      (is_under(graph, :standing, page, category), is_under(graph, :locked, page, category))
    was_in = is_under(graph, :pasted, page, category)
    result.covered.has(page) == (marked.has(page) and is_in and not is_held)
      and result.held.has(page) == (marked.has(page) and is_held)
      and result.ended.has(page) == (marked.has(page) and was_in and not is_in)
  }

  claim if marked.all_distinct(page => page) {
    result.covered.all_distinct(page => page)
      and result.held.all_distinct(page => page)
      and result.ended.all_distinct(page => page)
  }

  claim proposal.cuts.is_empty() == result.covered.is_empty() and proposal.cuts.size <= most_choices
  claim every cut in proposal.cuts { is_joint_cut(graph, cut, result.covered, category) }
  claim if is_sparing {
    is_sparing_proposal(graph, suspects, result.covered, category, proposal)
  }

  if not is_sparing { return plan_for(graph, marked, category, suspects) }
  spared = with_spared_locked(graph, category)
  plan = plan_for(spared, marked, category, suspects)
  proof memberships_are_same(graph, category, spared, :pasted, category)
  proof memberships_are_same(graph, category, spared, :locked, category)
  proof proposal_is_sparing(graph, category, spared, suspects, plan.covered, plan.proposal)
  plan
}

// No fewer links between categories could do what an offered cut does. And an article only leaves
// one of its own categories if every cut, however large, would take it out of that one.
pub proof fn sparing_does_no_needless_harm(
  graph: Graph,
  suspects: Set<Int>,
  pages: [Int],
  category: Int,
  proposal: Proposal,
  cut: List<Int>,
  other: List<Int>,
) {
  require is_sparing_proposal(graph, suspects, pages, category, proposal), proposal.cuts.has(cut)
  require is_joint_cut(graph, other, pages, category)
  require every link in graph.links { graph.pages[link.parent].is_category }  // As pasted links do.
  claim if every id in other { not is_own_link(graph, id) } { cut.size <= other.size }
  claim every id in cut {
    if is_own_link(graph, id) { other.has(id) }
  }

  prove every id in cut {
    if is_own_link(graph, id) { other.has(id) }
  } by {
    if pages.has(graph.links[id].child) {
      unspared_link_is_needed(graph, other, pages, category, id)
    } else {
      rest = cut.filter(it => it != id)
      bystanders_link_is_not_needed(graph, cut, rest, pages, category, id)
    }
  }
}

fn with_spared_locked(graph: Graph, category: Int) -> Graph {
  require 0 <= category < graph.pages.size
  claim locks_the_spared(graph, category, result)

  locked_in = descend(graph, :locked, category)
  links = List.filled_by(graph.links.size, id => {
    link = graph.links[id]
    is_to_spare = link.state == :open and is_own_link(graph, id) and not locked_in.has(link.parent)
    Link { ..link, state: if is_to_spare { :locked } else { link.state } }
  })

  Graph(graph.pages, links)
}
