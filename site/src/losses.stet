// How many articles each category would lose to a cut.
//
// That takes a climb from every article, so these climbs are leaner than `routes.climb`. They look
// only at links that lead up, and keep no record of how they got anywhere.
import ./graph { Graph }
import ./preview { count_leavers }

pub data Loss { category: Int, count: Int }

// Each category but this one that would lose any articles, with how many.
pub fn losses_elsewhere(graph: Graph, cut: List<Int>, category: Int) -> List<Loss> {
  claim result.all_distinct(loss => loss.category)
  claim every loss in result {
    0 <= loss.category < graph.pages.size
      and loss.category != category
      and loss.count == count_leavers(graph, cut, loss.category)
      and loss.count > 0
  }

  claim every other in 0..graph.pages.size {
    if other != category and count_leavers(graph, cut, other) > 0 {
      any loss in result { loss.category == other }
    }
  }

  counts = count_losses(graph, cut)
  List
    .filled_by(counts.size, other => Loss { category: other, count: counts[other] })
    .filter(loss => loss.category != category and loss.count > 0)
}

fn count_losses(graph: Graph, cut: List<Int>) -> List<Int> {
  claim result.size == graph.pages.size
  claim every category, count in result { count == count_leavers(graph, cut, category) }

  gone = Set.of(cut)
  standing = parents_by(graph, _ => true)
  staying = parents_by(graph, id => not gone.has(id))
  severed = parents_by(graph, id => gone.has(id))

  var counts = List.filled(graph.pages.size, 0), reached_from = List.filled(graph.pages.size, -1)
  for article, title in graph.pages {
    if title.is_category { continue }
    var found: List<Int> = [article]
    reached_from[article] = article
    rise(staying, edit found, 0, edit reached_from, article)

    // Whatever is found from here on can only be reached across the cut.
    kept = found.size
    rise(severed, edit found, 0, edit reached_from, article)
    rise(standing, edit found, kept, edit reached_from, article)
    for category in found[kept..] { counts[category] += 1 }
  }

  counts
}

// For each page, the categories that it's in by a standing link that `is_wanted`.
fn parents_by(graph: Graph, is_wanted: pure fn(Int) -> Bool) -> List<List<Int>> {
  var parents = List.filled(graph.pages.size, List<Int>())
  for id, link in graph.links {
    if link.state != :cut and is_wanted(id) { parents[link.child].push(link.parent) }
  }

  parents
}

// Adds all that's above the pages in `found[from..]`. A page has been found just if it was last
// `reached_from` this article, so nothing has to be cleared for the next one.
fn rise(
  parents: [List<Int>],
  edit found: List<Int>,
  from: Int,
  edit reached_from: List<Int>,
  article: Int,
) {
  var next = from
  while next < found.size {
    for parent in parents[found[next]] {
      if reached_from[parent] != article {
        reached_from[parent] = article
        found.push(parent)
      }
    }

    next += 1
  }
}
