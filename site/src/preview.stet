// What else a cut would change, besides taking the marked pages out of their category.
import ./graph { Graph }
import ./routes { climb, descend, is_under }

pub spec fn is_parted(graph: Graph, cut: List<Int>, page: Int, category: Int) -> Bool {
  is_under(graph, :standing, page, category)
    and not is_under(graph, :standing_but(cut), page, category)
}

pub spec fn is_leaver(graph: Graph, cut: List<Int>, page: Int, category: Int) -> Bool {
  graph.pages.get(page)?.is_category == some(false) and is_parted(graph, cut, page, category)
}

pub spec fn count_leavers(graph: Graph, cut: List<Int>, category: Int) -> Int {
  range_list(0, graph.pages.size).count(page => is_leaver(graph, cut, page, category))
}

// Every article that would leave a category, each listed once.
pub fn leavers(graph: Graph, cut: List<Int>, category: Int) -> List<Int> {
  claim result.all_distinct(page => page) and result.size == count_leavers(graph, cut, category)
  claim every page: Int { result.has(page) == is_leaver(graph, cut, page, category) }

  inside = descend(graph, :standing, category)
  staying = descend(graph, :standing_but(cut), category)
  List
    .filled_by(graph.pages.size, page => page)
    .filter(
      page => not graph.pages[page].is_category and inside.has(page) and not staying.has(page)
    )
}

// Those of them that the cut isn't meant for.
pub fn other_leavers(graph: Graph, cut: List<Int>, pages: [Int], category: Int) -> List<Int> {
  claim result.all_distinct(other => other)
  claim every other in result { 0 <= other < graph.pages.size }
  claim every other, title in graph.pages {
    result.has(other)
      == (not pages.has(other) and not title.is_category and is_parted(graph, cut, other, category))
  }

  meant = Set.of(pages)
  leavers(graph, cut, category).filter(other => not meant.has(other))
}

// Every other category that the page itself would leave, nearest first.
pub fn categories_left(graph: Graph, cut: List<Int>, page: Int, category: Int) -> List<Int> {
  claim result.all_distinct(other => other)
  claim every other: Int {
    result.has(other) == (other != category and is_parted(graph, cut, page, other))
  }

  staying = climb(graph, :standing_but(cut), page)
  climb(graph, :standing, page).keys().filter(other => other != category and not staying.has(other))
}
