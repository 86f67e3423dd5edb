// What to do about the membership on show, once she has marked it as wrong.
import ./cuts { Remedy, no_proposal }
import ./desk
import ./place
import ./preview
import ./workbook { Pair, pair_of }

pub live remedy: Remedy? = if place.membership is some(asked) and desk.is_wrong(asked) {
  desk.remedy_for(asked)
} else {
  none
}

pub live proposal = if @remedy is some(:cuttable(found)) { found } else { no_proposal }

// The other articles that each of the proposal's cuts would take out of the category.
pub live leavers: List<List<Int>> = if place.membership is some(asked) {
  @proposal.cuts.map(
    links => preview.other_leavers(desk.graph, links, [asked.page], asked.category)
  )
} else {
  []
}

// Her pick is remembered by its links' titles, so it outlasts a lock elsewhere or a newer list, but
// not one that rules it out.
var picked: (Pair?, Set<Pair>) = (none, Set())
live asked_titles = place.membership.map(membership => desk.titles_of(membership))

// Until she picks, the smallest cut with the most drifts in it is shown, and of those the nearest
// to the page.
pub live cut = chosen_cut()

fn chosen_cut() -> List<Int> {
  (membership, links) = @picked
  @proposal.choose(
    @proposal.cuts.first_where(cut => membership == @asked_titles and titles_in(cut) == links)
  )
}

pub fn pick(links: List<Int>) { @picked = (@asked_titles, titles_in(links)) }

fn titles_in(links: [Int]) -> Set<Pair> { Set.of(links.map(id => pair_of(desk.pasted, id))) }

// The links that the remedy is about, which the map has to show.
pub live evidence: List<Int> = if @remedy is some(:held(route)) {
  route
} else {
  @proposal.routes.flat_map(route => route)
}
