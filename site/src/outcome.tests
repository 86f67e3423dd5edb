import ./helpers { states }

// The article Tea and its namesake category are both in Drinks, by links 2 and 1.
const text = "Tea > Category:Tea > Drinks\nTea > Drinks\nOolong > Category:Tea"

test "cutting a link leaves its namesake's link alone" {
  var book = Workbook(text)
  cut(edit book, read_links(text).graph, [2])
  expect states(book) == [:open, :open, :cut, :open]
}

test "Keep locks a route that still stands, and not a shorter one that's been cut" {
  var book = Workbook(text)
  pasted = read_links(text).graph
  cut(edit book, pasted, [2])
  keep(edit book, pasted, [0], 2)
  expect states(book) == [:locked, :locked, :cut, :open]
}

// Another tab may save between the drawing of a button and its click.
test "a Cut or a Keep that comes too late changes nothing" {
  var book = Workbook(text)
  pasted = read_links(text).graph
  keep(edit book, pasted, [0], 2)
  cut(edit book, pasted, [1, 2])
  expect states(book) == [:open, :open, :locked, :open]
  cut(edit book, pasted, [1])
  keep(edit book, pasted, [3], 2)
  expect states(book) == [:open, :cut, :locked, :open]
}

test "Keep locks one route for each of several pages" {
  var book = Workbook(text)
  keep(edit book, read_links(text).graph, [0, 3], 2)
  expect states(book) == [:open, :locked, :locked, :locked]
}
