import ./helpers { link, small_graph }

// Page 0 gets to 6 through 3, or through 4 and 5. Page 2 is a dead end, and 1 is beyond 6.
const links = [
  link(0, 3), link(3, 6), link(0, 4), link(4, 5), link(5, 6), link(0, 2), link(6, 1), link(1, 3),
]

const ends = Membership { page: 0, category: 6 }

test "only the pages on the way are chosen" {
  expect between(small_graph(links), ends, [])
    == Between { pages: [0, 3, 4, 6, 5], links: [0, 2, 1, 3, 4], left_out: 0 }
}

test "a route that doesn't fit is left out whole, unless it's needed" {
  expect between(small_graph(links), ends, [], room: 4)
    == Between { pages: [0, 3, 6], links: [0, 1], left_out: 2 }
  expect between(small_graph(links), ends, [2, 3, 4], room: 3).links == [2, 3, 4]
}
