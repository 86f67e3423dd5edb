import ./helpers { link, small_graph }
import ./search { links_to, search }

test "each way that's as short is found in turn, past dead ends, until none is left" {
  graph = small_graph([
    link(0, 1), link(1, 3), link(3, 6), link(1, 4), link(4, 6), link(0, 2), link(2, 4), link(2, 5),
    link(5, 6), link(5, 3),
  ])
  var ways = Ways(graph, search(graph, 0, (_, direction) => direction == :up)), used = List<Int>()
  for expected in [[0, 1, 2], [5, 6, 4]] {
    way = ways.next(graph, 0, 6, (id, direction) => direction == :up and not used.has(id))
      else panic("there's a way left")
    expect links_to(graph, way, 6) == expected
    used.extend(expected)
  }

  expect ways.next(graph, 0, 6, (id, direction) => direction == :up and not used.has(id)) is none
}

test "there's no way to go on before a search" {
  var ways = no_ways
  expect ways.next(small_graph([link(0, 6)]), 0, 6, (_, _) => true) is none
}
