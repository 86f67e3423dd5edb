import ./helpers { SmallLink, link, reached, small_graph }
import ./preview { leavers }

test "an article that leaves by two routes counts once, and one with a route left doesn't count" {
  links = [link(0, 3), link(0, 4), link(3, 5), link(4, 5), link(5, 6), link(1, 3), link(1, 5)]
  expect losses_elsewhere(small_graph(links), [2, 3], 6) == [Loss { category: 5, count: 1 }]
  expect losses_elsewhere(small_graph(links), [4], 6) == []
}

// A slow model of the articles that are in a category without these links.
fn articles_in(links: [SmallLink], without: [Int], category: Int) -> List<Int> {
  [0, 1, 2].filter(article => reached(links, without, [article]).has(category))
}

test "each category's loss is what a count before and after finds" (links: List<SmallLink>) {
  graph = small_graph(links)
  cut = List.filled_by(links.size, id => id).filter(id => id % 3 == 0)
  var expected = List<Loss>()
  for category in 0..6 {
    staying = articles_in(links, cut, category)
    gone = articles_in(links, [], category).filter(article => not staying.has(article))
    expect leavers(graph, cut, category) == gone
    if not gone.is_empty() { expected.push(Loss { category, count: gone.size }) }
  }

  expect losses_elsewhere(graph, cut, 6) == expected
}
