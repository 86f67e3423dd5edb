// How far a page's inherited memberships stray from it.
import ./drift { Tie }
import ./graph { Direction, Graph }
import ./routes { articles_under, climb, descend }
import ./search { links_to }
import ./trail { Trail }

// A category above a page or an article below it, with a shortest trail that leads there.
pub data Relative { page: Int, trail: Trail, drifts: Int }

pub fn count_drifts(ties: [Tie], links: [Int]) -> Int { links.count(id => ties[id] == :drift) }

// Every category above a page, or every article below it. The most far-fetched come first: those
// with the most drifts on the way, and then the most links.
pub fn relatives(graph: Graph, ties: [Tie], start: Int, direction: Direction) -> List<Relative> {
  found = if direction == :up {
    climb(graph, :standing, start)
  } else {
    descend(graph, :standing, start)
  }

  pages = if direction == :up { found.keys() } else { articles_under(graph, :standing, start) }
  var listed = List<Relative>()
  for page in pages {
    if page == start { continue }
    links = links_to(graph, found, page)
    listed.push(Relative {
      page,
      drifts: count_drifts(ties, links),
      trail: Trail { start, direction, links },
    })
  }

  listed.sort_by(relative => (-relative.drifts, -relative.trail.links.size))
  listed
}

// The trail from the first article to its most far-fetched category.
pub fn opening_trail(graph: Graph, ties: [Tie]) -> Trail? {
  if graph.pages.is_empty() { return none }
  start = graph.pages.find_where(title => not title.is_category) else 0
  relatives(graph, ties, start, :up).first()?.trail
}

const most_tops_searched = 8

// The trail down to the most far-fetched article of each of the first few categories that have
// nothing above them, if the subject drifts on the way.
pub fn oddities(graph: Graph, ties: [Tie]) -> List<Trail> {
  var tops = List.filled_by(graph.pages.size, page => page)
  tops.retain(page => graph.links_from(page, :up).is_empty())
  tops.truncate(most_tops_searched)
  oddest = tops.filter_map(top => relatives(graph, ties, top, :down).first())
  oddest.filter(relative => relative.drifts > 0).map(relative => relative.trail)
}
