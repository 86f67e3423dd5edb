// How many articles each category would lose to a cut.
//
// That takes two climbs from every article, so these climbs are leaner than `routes.climb`. They
// look only at links that lead up, and keep no record of how they got anywhere.
import ./graph { Graph, Using }
import ./preview { count_leavers }

pub data Loss { category: Int, count: Int }

// Each category but this one that would lose any articles, with how many.
pub fn losses_elsewhere(graph: Graph, cut: List<Int>, category: Int) -> List<Loss> {
  claim result.all_distinct(loss => loss.category)
  claim every loss in result {
    0 <= loss.category < graph.pages.size
      and loss.category != category
      and loss.count == count_leavers(graph, cut, loss.category)
      and loss.count > 0
  }

  claim every other in 0..graph.pages.size {
    if other != category and count_leavers(graph, cut, other) > 0 {
      any loss in result { loss.category == other }
    }
  }

  counts = count_losses(graph, cut)
  List
    .filled_by(counts.size, other => Loss { category: other, count: counts[other] })
    .filter(loss => loss.category != category and loss.count > 0)
}

fn count_losses(graph: Graph, cut: List<Int>) -> List<Int> {
  claim result.size == graph.pages.size
  claim every category, count in result { count == count_leavers(graph, cut, category) }

  var before = Climber(graph, :standing), after = Climber(graph, :standing_but(cut))
  var counts = List.filled(graph.pages.size, 0)
  for article, title in graph.pages {
    if title.is_category { continue }
    _ = after.climb(article)
    for category in before.climb(article) {
      if after.reached_from[category] != article { counts[category] += 1 }
    }
  }

  counts
}

// For each page, its categories, and where the latest climb to reach it began.
type Climber { parents: List<List<Int>>, reached_from: List<Int> }

fn Climber.new(graph: Graph, using: Using) -> Climber {
  var parents = List.filled(graph.pages.size, List<Int>())
  for id, link in graph.links {
    if graph.allows(using, id) { parents[link.child].push(link.parent) }
  }

  Climber { parents, reached_from: List.filled(graph.pages.size, -1) }
}

// The page itself and every category that it's under, each once. No page may be climbed from twice.
fn Climber.climb(edit self, start: Int) -> List<Int> {
  var found: List<Int> = [start], next = 0
  @reached_from[start] = start
  while next < found.size {
    for parent in @parents[found[next]] {
      if @reached_from[parent] != start {
        @reached_from[parent] = start
        found.push(parent)
      }
    }

    next += 1
  }

  found
}
