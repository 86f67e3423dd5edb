import ./reading/paste { read_links }

fn looped() -> Graph { read_links("A > B > C > D > B").graph }

test "a trail reads back from its path, either way" {
  (path, direction) =
    each(("A|Category:B|Category:C", Direction.up), ("Category:C|Category:B|A", Direction.down))
  trail = read_trail(looped(), path, direction) else panic("the path is true")
  expect trail.path(looped()) == path and trail.route() == [0, 1]
  expect trail.membership(looped()) == Membership { page: 0, category: 2 }
}

test "a path is followed until it's false or comes round in a loop" {
  expect read_trail(looped(), "A|Category:B|Category:D", :up)?.links == some([0])
  expect read_trail(looped(), "Category:B|Category:C|Category:D|Category:B", :up)?.links
    == some([1, 2])
  expect read_trail(looped(), each("", "Z", "Category:A"), :up) is none
}
