// What else a cut would change, besides taking `page` out of `category`.
import ./graph { Graph }
import ./routes { articles_under, climb, descend, is_under }

pub spec fn is_parted(graph: Graph, cut: List<Int>, page: Int, category: Int) -> Bool {
  is_under(graph, :standing, page, category)
    and not is_under(graph, :standing_but(cut), page, category)
}

// Every other article that would leave the category, each listed once.
pub fn other_leavers(graph: Graph, cut: List<Int>, page: Int, category: Int) -> List<Int> {
  claim result.all_distinct(other => other)
  claim every other in result { 0 <= other < graph.pages.size }
  claim every other, title in graph.pages {
    result.has(other)
      == (other != page and not title.is_category and is_parted(graph, cut, other, category))
  }

  staying = descend(graph, :standing_but(cut), category)
  articles_under(graph, :standing, category)
    .filter(other => other != page and not staying.has(other))
}

// Every other category that the page itself would leave, nearest first.
pub fn other_losses(graph: Graph, cut: List<Int>, page: Int, category: Int) -> List<Int> {
  claim result.all_distinct(other => other)
  claim every other: Int {
    result.has(other) == (other != category and is_parted(graph, cut, page, other))
  }

  kept = climb(graph, :standing_but(cut), page)
  climb(graph, :standing, page).keys().filter(other => other != category and not kept.has(other))
}
