import ./helpers { link, small_graph }

// Articles 0, 1 and 2 are all in category 3, but 2 also has a route of its own to the top.
const links = [link(0, 3), link(1, 3), link(2, 3), link(3, 4), link(4, 6), link(2, 5), link(5, 6)]

test "an article with another route stays" {
  expect other_leavers(small_graph(links), [3], [0], 6) == [1]
}

test "cutting the page's own link takes nobody else along" {
  expect other_leavers(small_graph(links), [0], [0], 6) == []
}

test "the page leaves the categories between the cut and the top" {
  expect categories_left(small_graph(links), [0], 0, 6) == [3, 4]
  expect categories_left(small_graph(links), [4], 0, 6) == []
}
