// Finds the fewest links to cut so that a page is no longer under a category.
import ./flow {
  border_matches_flow, fits, is_flow, is_packing, is_sealed, leaves, outflow, union_is_sealed,
}
import ./graph { Graph, Using }
import ./routes {
  AnyRoute, is_route, is_under, route_has_only_allowed_links, route_leaves, route_shows_under,
  shortest_route,
}
import ./search { Found }

part proofs/cuts

// There can be exponentially many smallest cuts, and nobody would look through more than this.
const most_choices = 40

pub type Remedy =
  | ended                   // The page isn't under the category.
  | held(route: List<Int>)  // This route has only locked links.
  | cuttable(Proposal)

// Each of `cuts` is a smallest cut, and they go from the page's end toward the category's. No two
// of `routes` share an open link, and there are as many of them as a cut has links, which is why
// no smaller cut would do.
pub data Proposal { cuts: List<List<Int>>, routes: List<List<Int>> }

// The cut that she picked, if it's still on offer, or else the first with the highest score.
pub fn Proposal.choose(self, picked: List<Int>?, score: pure fn([Int]) -> Int) -> List<Int> {
  claim if @cuts.is_empty() { result.is_empty() } else { @cuts.has(result) }
  claim if picked is some(links) and @cuts.has(links) { result == links }

  if picked is some(links) and @cuts.has(links) { return links }
  @cuts.min_by(cut => -score(cut)) else []
}

// A cut has no locked link, and leaves no route from the page to the category.
pub spec fn is_cut(graph: Graph, links: List<Int>, page: Int, category: Int) -> Bool {
  (every id in links { graph.links.get(id)?.state == some(:open) })
    and not is_under(graph, :standing_but(links), page, category)
}

// `suspects` are the links that would be best to cut. They only decide which smallest cuts are
// listed, and there are at most `choices` of those.
pub fn remedy(
  graph: Graph,
  page: Int,
  category: Int,
  suspects: Set<Int>,
  choices: Int = most_choices,
) -> Remedy {
  require 0 <= page < graph.pages.size and choices > 0
  claim never panics
  claim terminates
  claim (result is :held(_)) == is_under(graph, :locked, page, category)
  claim if result is :held(route) {
    is_route(graph, :locked, route, page, category)
      and every id in route { graph.links.get(id)?.state == some(:locked) }
  }

  claim (result is :ended) == not is_under(graph, :standing, page, category)
  claim if result is :cuttable(proposal) {
    proposal.cuts.size > 0 and every cut in proposal.cuts { is_cut(graph, cut, page, category) }
  }

  claim if result is :cuttable(proposal) {
    every other: List<Int> {
      if is_cut(graph, other, page, category) {
        every cut in proposal.cuts { cut.size <= other.size }
      }
    }
  }

  // What "Why not fewer?" says is true.
  claim if result is :cuttable(proposal) {
    is_packing(graph, proposal.routes, page, category)
      and every cut in proposal.cuts { cut.size == proposal.routes.size }
  }

  proof locked_routes_stand(graph, :standing, page, category)
  if shortest_route(graph, :standing, page, category) is none { return :ended }
  if shortest_route(graph, :locked, page, category) is some(route) {
    proof route_has_only_allowed_links(graph, :locked, route, page, category)
    return :held(route)
  }

  loads = flow.fill(graph, page, category)
  routes = flow.unpack(graph, loads, page, category)
  prove every route in routes {
    every id in route { 0 <= id < graph.links.size }
  } by {
    route_has_only_allowed_links(graph, :standing, route, page, category)
  }

  approaches = routes.flat_map(route => approach(graph, loads, route, category, suspects))
  cuts = list_cuts(graph, loads, page, category, Set.of(approaches), choices)

  // Each cut has as many links as the flow has routes, and any cut needs a link from each route.
  proof each_route_needs_a_link(graph, routes, cuts[0], page, category)
  prove every other: List<Int> {
    if is_cut(graph, other, page, category) { routes.size <= other.size }
  } by {
    each_route_needs_a_link(graph, routes, other, page, category)
  }

  :cuttable(Proposal { cuts, routes })
}

// No cut ever ends a membership that has a route of locked links, whichever page it was made for.
pub proof fn locked_memberships_survive(
  graph: Graph,
  cut: List<Int>,
  page: Int,
  category: Int,
  kept: Int,
  keeper: Int,
) {
  require is_cut(graph, cut, page, category), is_under(graph, :locked, kept, keeper)
  claim is_under(graph, :standing_but(cut), kept, keeper)

  locked_routes_stand(graph, :standing_but(cut), kept, keeper)
}

// The part of a route that comes before its first suspect that has no way round it.
fn approach(
  graph: Graph,
  loads: [Int],
  route: [Int],
  category: Int,
  suspects: Set<Int>,
) -> List<Int> {
  proved require fits(graph, loads) and every id in route { 0 <= id < graph.links.size }
  claim never panics

  for at, id in route {
    if not suspects.has(id) { continue }
    round = flow.spread(graph, loads, graph.links[id].child)
    if not round.has(graph.links[id].parent) and not round.has(category) { return route[..at] }
  }

  []
}

// Grows a region of pages from `page` toward the category. Each cut is the links that leave it. The
// approaches are passed first, so that one cut gathers the suspects and goes no further than it
// must.
fn list_cuts(
  graph: Graph,
  loads: [Int],
  page: Int,
  category: Int,
  approaches: Set<Int>,
  choices: Int,
) -> List<List<Int>> {
  proved require is_flow(graph, loads, page, category) and choices > 0
  proved require not flow.spread(graph, loads, page).has(category)
  claim result.size > 0 and every cut in result { is_cut(graph, cut, page, category) }
  claim every cut in result { cut.size == outflow(graph, loads, [page]) }
  claim never panics
  claim terminates

  var region = Set<Int>(), cuts = List<List<Int>>()
  add_all(edit region, flow.spread(graph, loads, page))
  loop {
    decreases choices - cuts.size
    invariant cuts.size < choices
    invariant region.has(page) and not region.has(category)
    invariant is_sealed(graph, loads, region.keys())

    cut = links_leaving(graph, region)
    proof border_is_cut(graph, region, cut, page, category)
    proof border_matches_flow(graph, loads, region.keys(), page, category)
    cuts.push(cut)
    if cuts.size == choices { return cuts }

    exits = cut.sorted_by(id => not approaches.has(id))
    beyond = first_way_on(graph, loads, exits, category) else return cuts
    spec before = region.keys()
    add_all(edit region, beyond)
    proof union_is_sealed(graph, loads, before, beyond.keys(), region.keys())
  }
}

// What a region gains by passing the first of these links that doesn't lead it to the category.
fn first_way_on(graph: Graph, loads: [Int], links: [Int], category: Int) -> Found? {
  proved require fits(graph, loads)
  claim if result is some(pages) {
    not pages.has(category) and is_sealed(graph, loads, pages.keys())
  }

  for id in links {
    beyond = flow.spread(graph, loads, graph.links[id].parent)
    if not beyond.has(category) { return beyond }
  }

  none
}

fn add_all(edit region: Set<Int>, pages: Found) {
  claim every page: Int {
    region.has(page) == ((old region).has(page) or pages.has(page))
  }

  claim every page: Int {
    region.keys().has(page) == ((old region).keys().has(page) or pages.keys().has(page))
  }

  for page, _ in pages { region.add(page) }
}

fn links_leaving(graph: Graph, region: Set<Int>) -> List<Int> {
  claim is_border(graph, region, result)
  claim result.size
    == range_list(0, graph.links.size).sum(id => Int(leaves(graph, region.keys(), id)))

  var leaving = List<Int>()
  for id, link in graph.links {
    invariant leaving.size == range_list(0, id).sum(it => Int(leaves(graph, region.keys(), it)))

    if link.state != :cut and region.has(link.child) and not region.has(link.parent) {
      leaving.push(id)
    }
  }

  leaving
}
