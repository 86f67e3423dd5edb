// Finds the fewest links to cut so that none of a category's marked pages is under it any more.
import ./cuts { Proposal, is_cut, locked_routes_stand, most_choices, no_proposal, remedy }
import ./flow { share_no_open_link }
import ./graph { Graph, Link, Title, Using }
import ./routes { AnyRoute, descend, is_route, is_under, route_shows_under }

part proofs/plans

// The marked pages, by what can be done about them. The proposal's cuts end all that are `covered`.
// Locked links alone hold those that are `held`, and earlier cuts have taken out the `ended` ones.
pub data Plan { covered: List<Int>, held: List<Int>, ended: List<Int>, proposal: Proposal }

pub spec fn is_any_under(graph: Graph, cut: List<Int>, pages: [Int], category: Int) -> Bool {
  any page in pages { is_under(graph, :standing_but(cut), page, category) }
}

// A joint cut has no locked link, and leaves no route from any of the pages to the category.
pub spec fn is_joint_cut(graph: Graph, links: List<Int>, pages: [Int], category: Int) -> Bool {
  (every id in links { graph.links.get(id)?.state == some(:open) })
    and not is_any_under(graph, links, pages, category)
}

// `cut` has more suspects than `other`. Or it has as many and is no further from the pages, so that
// none of them stays under a category that `other` would take them all out of.
pub spec fn comes_first(
  graph: Graph,
  suspects: Set<Int>,
  pages: [Int],
  cut: List<Int>,
  other: List<Int>,
) -> Bool {
  lead = cut.count(id => suspects.has(id)) - other.count(id => suspects.has(id))
  lead > 0
    or (lead == 0 and every above in 0..graph.pages.size {
      if is_any_under(graph, cut, pages, above) { is_any_under(graph, other, pages, above) }
    })
}

// `suspects` and `choices` are as for one page's remedy.
pub fn plan_for(
  graph: Graph,
  marked: [Int],
  category: Int,
  suspects: Set<Int>,
  choices: Int = most_choices,
) -> Plan {
  require 0 <= category < graph.pages.size and choices > 0
  spec proposal = result.proposal
  claim never panics
  claim terminates

  claim every page: Int {
    result.covered.has(page)
      == (marked.has(page)
        and is_under(graph, :standing, page, category)
        and not is_under(graph, :locked, page, category))
  }

  claim every page: Int {
    result.held.has(page) == (marked.has(page) and is_under(graph, :locked, page, category))
  }

  claim every page: Int {
    result.ended.has(page)
      == (marked.has(page)
        and is_under(graph, :pasted, page, category)
        and not is_under(graph, :standing, page, category))
  }

  claim if marked.all_distinct(page => page) {
    result.covered.all_distinct(page => page)
      and result.held.all_distinct(page => page)
      and result.ended.all_distinct(page => page)
  }

  // No mark is left out if any cut at all could end it.
  claim every page in marked {
    every links: List<Int> {
      if is_under(graph, :standing, page, category) and is_cut(graph, links, page, category) {
        result.covered.has(page)
      }
    }
  }

  claim proposal.cuts.is_empty() == result.covered.is_empty() and proposal.cuts.size <= choices
  claim every cut in proposal.cuts { is_joint_cut(graph, cut, result.covered, category) }
  claim every other: List<Int> {
    if is_joint_cut(graph, other, result.covered, category) {
      every cut in proposal.cuts { cut.size <= other.size }
    }
  }

  // The preferred cut comes before any smallest cut, whether that's on offer or not.
  claim every other: List<Int> {
    if is_joint_cut(graph, other, result.covered, category)
        and other.size <= proposal.preferred.size {
      comes_first(graph, suspects, result.covered, proposal.preferred, other)
    }
  }

  // What "Why not fewer?" says is true.
  claim every cut in proposal.cuts { cut.size == proposal.routes.size }
  claim share_no_open_link(graph, proposal.routes) and every route in proposal.routes {
    any page in result.covered { is_route(graph, :standing, route, page, category) }
  }

  ever = descend(graph, :pasted, category)
  still = descend(graph, :standing, category)
  locked_in = descend(graph, :locked, category)
  covered = marked.filter(page => still.has(page) and not locked_in.has(page))

  prove every page in marked {
    every links: List<Int> {
      if is_cut(graph, links, page, category) { not is_under(graph, :locked, page, category) }
    }
  } by {
    locked_routes_stand(graph, :standing_but(links), page, category)
  }

  Plan {
    covered,
    held: marked.filter(page => locked_in.has(page)),
    ended: marked.filter(page => ever.has(page) and not still.has(page)),
    proposal: propose(graph, covered, category, suspects, choices),
  }
}

// To cut off one page that's locked into each of `pages` is to cut them all off.
fn propose(
  graph: Graph,
  pages: [Int],
  category: Int,
  suspects: Set<Int>,
  choices: Int,
) -> Proposal {
  proved require 0 <= category < graph.pages.size and choices > 0
  proved require every page in pages {
    0 <= page < graph.pages.size
      and is_under(graph, :standing, page, category)
      and not is_under(graph, :locked, page, category)
  }

  claim never panics
  claim result.cuts.is_empty() == pages.is_empty() and result.cuts.size <= choices
  claim every cut in result.cuts { is_joint_cut(graph, cut, pages, category) }
  claim every other: List<Int> {
    if is_joint_cut(graph, other, pages, category) {
      every cut in result.cuts { cut.size <= other.size }
    }
  }

  // The preferred cut comes before any smallest cut, whether that's on offer or not.
  claim every other: List<Int> {
    if is_joint_cut(graph, other, pages, category) and other.size <= result.preferred.size {
      comes_first(graph, suspects, pages, result.preferred, other)
    }
  }

  // What "Why not fewer?" says is true.
  claim every cut in result.cuts { cut.size == result.routes.size }
  claim share_no_open_link(graph, result.routes) and every route in result.routes {
    any page in pages { is_route(graph, :standing, route, page, category) }
  }

  (rooted, root) = (with_root(graph, pages), graph.pages.size)
  proof root_is_under(graph, pages, rooted, :standing, category)
  proof root_is_under(graph, pages, rooted, :locked, category)
  :cuttable(found) =
    remedy(rooted, root, category, suspects, choices: choices) else return no_proposal

  prove every links: List<Int> {
    is_cut(rooted, links, root, category) == is_joint_cut(graph, links, pages, category)
  } by {
    cuts_are_same(graph, pages, rooted, links, category)
  }

  prove every other: List<Int> {
    if is_joint_cut(graph, other, pages, category) and other.size <= found.preferred.size {
      comes_first(graph, suspects, pages, found.preferred, other)
    }
  } by {
    order_is_same(graph, pages, rooted, suspects, found.preferred, other, category)
  }

  prove every route in found.routes {
    route.size > 0 and any page in pages { is_route(graph, :standing, route[1..], page, category) }
  } by {
    route_from_root(graph, pages, rooted, :standing, route, category)
  }

  Proposal { ..found, routes: found.routes.map(route => route[1..]) }
}

// Adds a last page, with a locked link up to each of `pages`. All else keeps its number.
fn with_root(graph: Graph, pages: [Int]) -> Graph {
  proved require every page in pages { 0 <= page < graph.pages.size }
  claim is_rooted(graph, pages, result)

  links = pages.map(page => Link { child: graph.pages.size, parent: page, state: :locked })
  Graph(graph.pages + [Title { name: "", is_category: false }], graph.links + links)
}
