// Finds the fewest links to cut so that a page is no longer under a category.
import ./flow {
  Fence, border_matches_flow, border_size, fits, is_flow, is_packing, is_sealed, leaves, outflow,
  short_border_is_sealed, spread_stays_out, union_is_sealed,
}
import ./graph { Graph, Using }
import ./preference { is_near_side, is_preferred, preferred_region, suspects_leaving }
import ./routes {
  AnyRoute, is_route, is_under, link_extends, route_has_only_allowed_links, route_leaves,
  route_shows_under, shortest_route,
}
import ./search { Found }

part proofs/cuts

// There can be exponentially many smallest cuts, and nobody would look through more than this.
pub const most_choices = 40

pub type Remedy =
  | ended                   // The page isn't under the category.
  | held(route: List<Int>)  // This route has only locked links.
  | cuttable(Proposal)

// Each of `cuts` is a smallest cut, and they go from the page's end toward the category's.
// `preferred` is the one to show first. No two of `routes` share an open link, and there are as
// many of them as a cut has links, which is why no smaller cut would do.
pub data Proposal { cuts: List<List<Int>>, preferred: List<Int>, routes: List<List<Int>> }
  where if cuts.is_empty() { preferred.is_empty() } else { cuts.has(preferred) }

pub const no_proposal = Proposal { cuts: [], preferred: [], routes: [] }

// The cut that she picked, if it's still on offer, or else the preferred one.
pub fn Proposal.choose(self, picked: List<Int>?) -> List<Int> {
  claim if @cuts.is_empty() { result.is_empty() } else { @cuts.has(result) }
  claim if picked is some(links) and @cuts.has(links) {
    result == links
  } else {
    result == @preferred
  }

  if picked is some(links) and @cuts.has(links) { return links }
  @preferred
}

// A cut has no locked link, and leaves no route from the page to the category.
pub spec fn is_cut(graph: Graph, links: List<Int>, page: Int, category: Int) -> Bool {
  (every id in links { graph.links.get(id)?.state == some(:open) })
    and not is_under(graph, :standing_but(links), page, category)
}

// `cut` has more suspects than `other`. Or it has as many and is no further from the page, so that
// the page stays under no category that `other` would take it out of.
pub spec fn comes_first(
  graph: Graph,
  suspects: Set<Int>,
  page: Int,
  cut: List<Int>,
  other: List<Int>,
) -> Bool {
  lead = cut.count(id => suspects.has(id)) - other.count(id => suspects.has(id))
  lead > 0
    or (lead == 0 and every above: Int {
      if is_under(graph, :standing_but(cut), page, above) {
        is_under(graph, :standing_but(other), page, above)
      }
    })
}

// `suspects` are the links that would be best to cut. They only decide which smallest cut is
// preferred and which others are listed, and there are at most `choices` in all.
pub fn remedy(
  graph: Graph,
  page: Int,
  category: Int,
  suspects: Set<Int>,
  choices: Int = most_choices,
) -> Remedy {
  require 0 <= page < graph.pages.size and choices > 0
  claim never panics
  claim terminates
  claim (result is :held(_)) == is_under(graph, :locked, page, category)
  claim if result is :held(route) {
    is_route(graph, :locked, route, page, category)
      and every id in route { graph.links.get(id)?.state == some(:locked) }
  }

  claim (result is :ended) == not is_under(graph, :standing, page, category)
  claim if result is :cuttable(proposal) {
    proposal.cuts.size > 0 and every cut in proposal.cuts { is_cut(graph, cut, page, category) }
  }

  claim if result is :cuttable(proposal) {
    every other: List<Int> {
      if is_cut(graph, other, page, category) {
        every cut in proposal.cuts { cut.size <= other.size }
      }
    }
  }

  // The preferred cut is on offer, and comes before any smallest cut, whether that's on offer or
  // not.
  claim if result is :cuttable(proposal) {
    proposal.cuts.has(proposal.preferred) and proposal.cuts.size <= choices
  }

  claim if result is :cuttable(proposal) {
    every other: List<Int> {
      if is_cut(graph, other, page, category) and other.size <= proposal.preferred.size {
        comes_first(graph, suspects, page, proposal.preferred, other)
      }
    }
  }

  // What "Why not fewer?" says is true.
  claim if result is :cuttable(proposal) {
    is_packing(graph, proposal.routes, page, category)
      and every cut in proposal.cuts { cut.size == proposal.routes.size }
  }

  proof locked_routes_stand(graph, :standing, page, category)
  if shortest_route(graph, :standing, page, category) is none { return :ended }
  if shortest_route(graph, :locked, page, category) is some(route) {
    proof route_has_only_allowed_links(graph, :locked, route, page, category)
    return :held(route)
  }

  loads = flow.fill(graph, page, category)
  routes = flow.unpack(graph, loads, page, category)
  goal = preferred_region(graph, loads, page, category, suspects)
  preferred = links_leaving(graph, goal)
  proof border_is_preferred(graph, loads, suspects, goal, preferred, page, category)

  // A list of one would end up as just the preferred cut. Skipping the searches for it matters,
  // since every mark's badge asks for one choice after each change.
  var cuts: List<List<Int>> = [preferred]
  if choices > 1 {
    cuts = list_cuts(graph, loads, page, category, goal, choices)
  }

  // If the choices ran out on the way there, the last one makes room for it.
  if not cuts.has(preferred) { cuts[cuts.size - 1] = preferred }

  // Each cut has as many links as the flow has routes, and any cut needs a link from each route.
  proof each_route_needs_a_link(graph, routes, cuts[0], page, category)
  prove every other: List<Int> {
    if is_cut(graph, other, page, category) { routes.size <= other.size }
  } by {
    each_route_needs_a_link(graph, routes, other, page, category)
  }

  :cuttable(Proposal { cuts, preferred, routes })
}

// No cut ever ends a membership that has a route of locked links, whichever page it was made for.
pub proof fn locked_memberships_survive(
  graph: Graph,
  cut: List<Int>,
  page: Int,
  category: Int,
  other_page: Int,
  other_category: Int,
) {
  require is_cut(graph, cut, page, category), is_under(graph, :locked, other_page, other_category)
  claim is_under(graph, :standing_but(cut), other_page, other_category)

  locked_routes_stand(graph, :standing_but(cut), other_page, other_category)
}

// Grows a region of pages from `page` toward the category. Each cut is the links that leave it. The
// region fills `goal` before it goes any further.
fn list_cuts(
  graph: Graph,
  loads: [Int],
  page: Int,
  category: Int,
  goal: Set<Int>,
  choices: Int,
) -> List<List<Int>> {
  proved require is_flow(graph, loads, page, category) and choices > 0
  proved require 0 <= category < graph.pages.size
  proved require not flow.spread(graph, loads, page).has(category)
  claim 0 < result.size <= choices and every cut in result { is_cut(graph, cut, page, category) }
  claim every cut in result { cut.size == outflow(graph, loads, [page]) }
  claim never panics
  claim terminates

  too_far = flow.spread_back(graph, loads, category)
  var region = Set<Int>(), cuts = List<List<Int>>()
  add_all(edit region, flow.spread(graph, loads, page))
  loop {
    decreases choices - cuts.size
    invariant cuts.size < choices
    invariant region.has(page) and not region.has(category)
    invariant is_sealed(graph, loads, region.keys())

    cut = links_leaving(graph, region)
    proof border_is_cut(graph, region, cut, page, category)
    proof border_matches_flow(graph, loads, region.keys(), page, category)
    cuts.push(cut)
    if cuts.size == choices { return cuts }

    // Sorting by a key would make every claim about cuts rest on one that Stet's library assumes.
    ahead = cut.map(id => graph.links[id].parent).filter(next => not too_far.has(next))
    next = ahead.first_where(it => goal.has(it)) else (ahead.first() else return cuts)
    beyond = flow.spread(graph, loads, next)
    proof spread_stays_out(graph, loads, next, beyond, too_far, category)
    spec before = region.keys()
    add_all(edit region, beyond)
    proof union_is_sealed(graph, loads, before, beyond.keys(), region.keys())
  }
}

fn add_all(edit region: Set<Int>, pages: Found) {
  claim every page: Int {
    region.has(page) == ((old region).has(page) or pages.has(page))
  }

  claim every page: Int {
    region.keys().has(page) == ((old region).keys().has(page) or pages.keys().has(page))
  }

  for page, _ in pages { region.add(page) }
}

fn links_leaving(graph: Graph, region: Set<Int>) -> List<Int> {
  claim is_border(graph, region, result)
  claim result.size == border_size(graph, region.keys())

  var leaving = List<Int>()
  for id, link in graph.links {
    invariant leaving.size == range_list(0, id).sum(it => Int(leaves(graph, region.keys(), it)))

    if link.state != :cut and region.has(link.child) and not region.has(link.parent) {
      leaving.push(id)
    }
  }

  leaving
}
