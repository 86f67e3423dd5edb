import ./reading/paste { read_links }

fn first_tie(text: Str) -> Tie { ties(read_links(text).graph)[0] }

test "an article's own link is never a drift" {
  expect first_tie("Teaspoon > Volcanoes") == :direct
}

test "names that share a word are tied by it" {
  expect first_tie("Category:Teaware > Tea") == :word("tea")
  expect first_tie("Category:Bathing > Roman baths") == :word("baths")
  expect first_tie("Category:Volcanic rocks > Volcanoes") == :word("volcanic")
  expect first_tie("Category:Crescent-shaped foods > Crescents") == :word("crescent")
  expect first_tie("Category:Вулканические породы > Вулканы") == :word("вулканы")
}

test "small words tie nothing" {
  expect first_tie("Category:History of the spoon > Theaters of the Moon") == :drift
}

test "a page that's filed on both sides ties them" {
  expect first_tie("Spoons > Cutlery\nSpork > Spoons\nSpork > Cutlery") == :member(2)
  expect first_tie("Spoons > Cutlery\nSpork > Spoons\nSpork > Forks > Cutlery") == :member(2)
  expect first_tie("Spoons > Cutlery\nSpork > Spoons\nSpork > Forks") == :drift
}

test "a category that's next to both ties them" {
  expect first_tie("Category:Spoons > Cutlery > Tools\nCategory:Spoons > Tools") == :category(2)
  expect first_tie("Category:Spoons > Tools\nCategory:Spoons > Cutlery > Tools") == :category(2)
  expect first_tie("Category:Spoons > Cutlery > Tools") == :drift
}
