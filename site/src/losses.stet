// How many articles each category would lose to a cut.
//
// That takes a climb from every article, so these climbs are leaner than `routes.climb`. They look
// only at links that lead up, and keep no record of how they got anywhere.
import ./flow { Fence }
import ./graph { Graph, Using }
import ./preview { count_leavers, is_leaver, is_parted }
import ./routes { AnyRoute, is_route, is_under, link_extends, route_leaves, route_shows_under }

part proofs/losses

pub data Loss { category: Int, count: Int }

// Each category but this one that would lose any articles, with how many.
pub fn losses_elsewhere(graph: Graph, cut: List<Int>, category: Int) -> List<Loss> {
  claim result.all_distinct(loss => loss.category)
  claim every loss in result {
    0 <= loss.category < graph.pages.size
      and loss.category != category
      and loss.count == count_leavers(graph, cut, loss.category)
      and loss.count > 0
  }

  claim every other in 0..graph.pages.size {
    if other != category and count_leavers(graph, cut, other) > 0 {
      any loss in result { loss.category == other }
    }
  }

  counts = count_losses(graph, cut)
  List
    .filled_by(counts.size, other => Loss { category: other, count: counts[other] })
    .filter(loss => loss.category != category and loss.count > 0)
}

fn count_losses(graph: Graph, cut: List<Int>) -> List<Int> {
  claim result.size == graph.pages.size
  claim every category, count in result { count == count_leavers(graph, cut, category) }

  gone = Set.of(cut)
  parents = Parents {
    standing: parents_by(graph, _ => true),
    staying: parents_by(graph, id => not gone.has(id)),
    severed: parents_by(graph, id => gone.has(id)),
  }

  var counts = List.filled(graph.pages.size, 0), reached_from = List.filled(graph.pages.size, -1)
  for article, title in graph.pages {
    invariant every start in reached_from { start < article }

    // The counts are right for the articles so far.
    invariant every category, count in counts {
      count == range_list(0, article).count(page => is_leaver(graph, cut, page, category))
    }

    if not title.is_category {
      add_one_to_each(edit counts, left_by(graph, cut, parents, article, edit reached_from))
    }
  }

  counts
}

fn add_one_to_each(edit counts: List<Int>, categories: [Int]) {
  proved require categories.all_distinct(category => category)
  claim counts.size == (old counts).size
  claim every category, count in counts {
    count == (old counts)[category] + Int(categories.has(category))
  }

  for category in categories { counts[category] += 1 }
}

// Each page's categories: by any standing link, by one that would stay, and by one in the cut.
data Parents { standing: List<List<Int>>, staying: List<List<Int>>, severed: List<List<Int>> }

fn parents_by(graph: Graph, is_wanted: pure fn(Int) -> Bool) -> List<List<Int>> {
  claim are_parents(graph, result, is_wanted)

  var parents = List.filled(graph.pages.size, List<Int>())
  for id, link in graph.links {
    if link.state != :cut and is_wanted(id) { parents[link.child].push(link.parent) }
  }

  parents
}

// The categories that an article would leave. `reached_from` has, for each page, the latest article
// whose climb got there, so nothing has to be cleared for the next one.
fn left_by(
  graph: Graph,
  cut: List<Int>,
  parents: Parents,
  article: Int,
  edit reached_from: List<Int>,
) -> List<Int> {
  proved require are_parents(graph, parents.standing, _ => true)
  proved require are_parents(graph, parents.staying, id => not cut.has(id))
  proved require are_parents(graph, parents.severed, id => cut.has(id))
  proved require 0 <= article < graph.pages.size and reached_from.size == graph.pages.size
  proved require every start in reached_from { start < article }
  claim reached_from.size == graph.pages.size and every start in reached_from { start <= article }
  claim result.all_distinct(category => category)
  claim every category in 0..graph.pages.size {
    result.has(category) == is_parted(graph, cut, article, category)
  }

  var found: List<Int> = [article]
  reached_from[article] = article
  rise(parents.staying, edit found, 0, edit reached_from, article)
  spec after = found
  proof above_is_closed(graph, :standing_but(cut), parents.staying, id => not cut.has(id), article)
  proof closed_is_above(graph, :standing_but(cut), after, article)

  prove every page in 0..graph.pages.size {
    after.has(page) == is_under(graph, :standing_but(cut), article, page)
  }

  // Whatever is found from here on can only be reached across the cut.
  first_left = found.size
  rise(parents.severed, edit found, 0, edit reached_from, article)
  proof above_is_closed(graph, :standing, parents.severed, id => cut.has(id), article)
  proof above_is_closed(graph, :standing, parents.staying, id => not cut.has(id), article)
  spec across = found
  rise(parents.standing, edit found, first_left, edit reached_from, article)
  proof above_is_closed(graph, :standing, parents.standing, _ => true, article)
  prove every page in found { all_above(graph, :standing, article).pages.has(page) }
  prove found[..first_left] == after
  prove every page in found { after.has(page) != found[first_left..].has(page) }
  prove every link in graph.links {
    if link.state != :cut and after.has(link.child) { across.has(link.parent) }
  }

  proof closed_is_above(graph, :standing, found, article)
  prove every page in 0..graph.pages.size {
    found.has(page) == is_under(graph, :standing, article, page)
  }

  found[first_left..]
}

// Adds all that's above the pages in `found[from..]`.
fn rise(
  parents: [List<Int>],
  edit found: List<Int>,
  from: Int,
  edit reached_from: List<Int>,
  article: Int,
) {
  proved require 0 <= from <= found.size and is_noted(found, reached_from, article)
  claim is_noted(found, reached_from, article) and reached_from.size == (old reached_from).size
  claim found.size >= (old found).size and found[..(old found).size] == old found
  claim every page in found[from..] { has_parents_in(parents, page, found) }
  claim is_least(parents, old found, found)

  var next = from
  while next < found.size {
    page = found[next]
    for done, parent in parents[page] {
      invariant is_noted(found, reached_from, article) and is_least(parents, old found, found)
      invariant every earlier in parents[page][..done] { found.has(earlier) }

      if reached_from[parent] != article {
        reached_from[parent] = article
        found.push(parent)
      }
    }

    next += 1
  }
}
