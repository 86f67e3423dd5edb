// The cuts that are on offer where she is, and the one that she has picked. They come from a
// verdict if a marked membership is on show, and from a plan if a category is.
import ./cuts { Remedy, no_proposal }
import ./desk
import ./graph { Pair, Title, pair_of }
import ./place
import ./plans { Plan }
import ./preview

pub live remedy: Remedy? = if place.membership is some(asked) and desk.is_wrong(asked) {
  desk.remedy_for(asked)
} else {
  none
}

pub live plan: Plan? = place.category.map(category => desk.plan_of(category))

pub live proposal = if @remedy is some(:cuttable(found)) {
  found
} else {
  @plan?.proposal else no_proposal
}

// The pages that the proposal is meant to take out of a category.
pub data Aim { pages: List<Int>, category: Int }

pub live aim: Aim? = if place.membership is some(asked) {
  Aim { pages: [asked.page], category: asked.category }
} else {
  place.category.map(category => Aim { pages: @plan?.covered else [], category })
}

// The other articles that each of the proposal's cuts would take out of the category.
pub live leavers: List<List<Int>> = if @aim is some(aim) {
  @proposal.cuts.map(links => preview.other_leavers(desk.graph, links, aim.pages, aim.category))
} else {
  []
}

type Topic = verdict(Pair) | plan(Title)

live topic: Topic? = if place.membership is some(asked) {
  Topic.verdict(desk.titles_of(asked))
} else {
  place.category.map(category => Topic.plan(desk.pasted.pages[category]))
}

// Each verdict and each plan has a pick of its own. It's remembered by its links' titles, so it
// outlasts a lock or a newer list, and is shown whenever it's on offer.
var picks = Map<Topic, Set<Pair>>()

// Until she picks, the smallest cut with the most drifts in it is shown, and of those the nearest
// to the marked pages.
pub live cut = chosen_cut()

fn chosen_cut() -> List<Int> {
  links = pick_here() else return @proposal.choose(none)
  @proposal.choose(@proposal.cuts.first_where(cut => titles_in(cut) == links))
}

fn pick_here() -> Set<Pair>? { @picks.get(try @topic) }

pub fn pick(links: List<Int>) {
  if @topic is some(here) { @picks[here] = titles_in(links) }
}

fn titles_in(links: [Int]) -> Set<Pair> { Set.of(links.map(id => pair_of(desk.pasted, id))) }

// The links that the remedy is about, which the map has to show.
pub live evidence: List<Int> = if @remedy is some(:held(route)) {
  route
} else {
  @proposal.routes.flat_map(route => route)
}
