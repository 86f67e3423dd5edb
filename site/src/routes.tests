import ./helpers { SmallLink, SmallPage, fewest_steps, link, small_graph, small_size }

test "an article that two routes reach is counted once" {
  graph = small_graph([link(0, 3), link(0, 4), link(3, 5), link(4, 5), link(1, 4), link(2, 6)])
  expect articles_under(graph, :standing, 5) == [0, 1]
}

test "a loop of categories is walked once" {
  graph = small_graph([link(0, 3), link(3, 4), link(4, 5), link(5, 3)])
  expect climb(graph, :standing, 0).keys() == [0, 3, 4, 5]
  expect articles_under(graph, :standing, 3) == [0]
}

test "a route uses only the links that it's allowed" {
  graph = small_graph([link(0, 5, state: :cut), link(0, 3, state: :locked), link(3, 5)])
  expect shortest_route(graph, :pasted, 0, 5) == some([0])
  expect shortest_route(graph, :standing, 0, 5) == some([1, 2])
  expect shortest_route(graph, :locked, 0, 3) == some([1])
  expect shortest_route(graph, :locked, 0, 5) is none
  expect shortest_route(graph, :standing_but([2]), 0, 5) is none
}

test "each page is found by its fewest steps" (links: List<SmallLink>, start: SmallPage) {
  graph = small_graph(links)
  standing = links.filter(it => it.state != :cut)
  (above, below) = (climb(graph, :standing, start), descend(graph, :standing, start))
  for page in 0..small_size {
    expect above.get(page)?.steps == fewest_steps(standing, start, page)
    expect below.get(page)?.steps == fewest_steps(standing, page, start)
    expect shortest_route(graph, :standing, start, page)?.size == above.get(page)?.steps
  }
}

test "one search gives each page the very route that its own would" (links: List<SmallLink>) {
  graph = small_graph(links)
  pages = [0, 1, 2, 3, 4, 5, 6]
  for category in pages {
    expect shortest_routes(graph, :standing, pages, category)
      == pages.map(page => shortest_route(graph, :standing, page, category) else [])
  }
}

test "of two routes as short, both searches take the one whose first link was pasted first" {
  graph = small_graph([link(4, 6), link(3, 6), link(0, 3), link(0, 4)])
  expect shortest_route(graph, :standing, 0, 6) == some([2, 1])
  expect shortest_routes(graph, :standing, [0, 1], 6) == [[2, 1], []]
}
