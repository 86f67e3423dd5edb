// Finds cuts that spare articles' own categories. They're the usual cuts, of a graph in which the
// links to be spared are locked. That graph never leaves this file, so no such lock is shown.
import ./cuts { Proposal, Remedy, is_cut, most_choices, remedy }
import ./graph { Graph, Link }
import ./joint { Plan, comes_first, is_joint_cut, plan_for }
import ./routes { descend, is_route, is_under }

// The link files an article in one of its own categories. Any other is between categories.
pub fn is_own_link(graph: Graph, id: Int) -> Bool {
  not graph.pages[graph.links[id].child].is_category
}

// An own link is spared, unless it leads straight to the category, or to one that locks hold there.
// Then no other link on that route could be cut.
spec fn is_spared(graph: Graph, id: Int, category: Int) -> Bool {
  graph.links.get(id) is some(link)
    and link.state == :open
    and not graph.pages[link.child].is_category
    and not is_under(graph, :locked, link.parent, category)
}

spec fn is_sparing_cut(graph: Graph, links: List<Int>, pages: [Int], category: Int) -> Bool {
  is_joint_cut(graph, links, pages, category)
    and every id in links { not is_spared(graph, id, category) }
}

// What holds of the cuts that are offered for some pages while she's sparing.
spec fn is_sparing_proposal(
  graph: Graph,
  suspects: Set<Int>,
  pages: [Int],
  category: Int,
  proposal: Proposal,
) -> Bool {
  (every cut in proposal.cuts { is_sparing_cut(graph, cut, pages, category) })
    // No sparing cut is smaller, and the preferred one comes before any that's as small.
    and (every other: List<Int> {
      if is_sparing_cut(graph, other, pages, category) {
        (every cut in proposal.cuts { cut.size <= other.size })
          and if other.size <= proposal.preferred.size {
            comes_first(graph, suspects, pages, proposal.preferred, other)
          }
      }
    })
    // What "Why not fewer?" says is true.
    and (every cut in proposal.cuts { cut.size == proposal.routes.size })
    and (every route in proposal.routes {
      any page in pages { is_route(graph, :standing, route, page, category) }
    })
    and share_only_spared_links(graph, proposal.routes, category)
}

spec fn share_only_spared_links(graph: Graph, routes: [List<Int>], category: Int) -> Bool {
  every later in 0..routes.size {
    every earlier in 0..later {
      every id in routes[later] {
        if routes[earlier].has(id) and graph.links.get(id)?.state == some(:open) {
          is_spared(graph, id, category)
        }
      }
    }
  }
}

// One page's remedy, with the checkbox on or off.
pub fn remedy_with(
  graph: Graph,
  is_sparing: Bool,
  page: Int,
  category: Int,
  suspects: Set<Int>,
  choices: Int = most_choices,
) -> Remedy {
  require 0 <= page < graph.pages.size and 0 <= category < graph.pages.size and choices > 0
  claim if not is_sparing {
    result == remedy(graph, page, category, suspects, choices: choices)
  }

  // Sparing never decides whether a membership can be ended, nor passes for a lock.
  claim (result is :ended) == not is_under(graph, :standing, page, category)
  claim (result is :held(_)) == is_under(graph, :locked, page, category)
  claim if result is :held(route) { is_route(graph, :locked, route, page, category) }
  claim if result is :cuttable(proposal) {
    0 < proposal.cuts.size <= choices
      and every cut in proposal.cuts { is_cut(graph, cut, page, category) }
  }

  claim if is_sparing and result is :cuttable(proposal) {
    is_sparing_proposal(graph, suspects, [page], category, proposal)
  }

  if not is_sparing {
    return remedy(graph, page, category, suspects, choices: choices)
  }

  remedy(with_spared_locked(graph, category), page, category, suspects, choices: choices)
}

// A category's plan, with the checkbox on or off.
pub fn plan_with(
  graph: Graph,
  is_sparing: Bool,
  marked: [Int],
  category: Int,
  suspects: Set<Int>,
) -> Plan {
  require 0 <= category < graph.pages.size
  spec plain = plan_for(graph, marked, category, suspects)
  spec proposal = result.proposal
  claim if not is_sparing { result == plain }

  // Sparing never decides which marks are covered, held or ended.
  claim (result.covered, result.held, result.ended) == (plain.covered, plain.held, plain.ended)
  claim proposal.cuts.is_empty() == result.covered.is_empty() and proposal.cuts.size <= most_choices
  claim every cut in proposal.cuts { is_joint_cut(graph, cut, result.covered, category) }
  claim if is_sparing {
    is_sparing_proposal(graph, suspects, result.covered, category, proposal)
  }

  if not is_sparing { return plan_for(graph, marked, category, suspects) }
  plan_for(with_spared_locked(graph, category), marked, category, suspects)
}

fn with_spared_locked(graph: Graph, category: Int) -> Graph {
  locked_in = descend(graph, :locked, category)
  links = List.filled_by(graph.links.size, id => {
    link = graph.links[id]
    is_kept = link.state == :open and is_own_link(graph, id) and not locked_in.has(link.parent)
    Link { ..link, state: if is_kept { :locked } else { link.state } }
  })

  Graph(graph.pages, links)
}
