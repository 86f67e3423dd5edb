import ./reading/paste { read_links }

fn names_in(text: Str) -> List<Text> {
  titles = read_links(text).graph.pages
  titles.map(title => shown_name(title, article_names(titles)))
}

test "only a category that could be taken for another page keeps its prefix" {
  expect names_in("Teapot > Tea > Drinks") == ["Teapot", "Tea", "Drinks"]
  expect names_in("Tea > Category:Tea > Drinks") == ["Tea", "Category:Tea", "Drinks"]
  expect names_in("Tea > Category:Tea > Category:Category:Tea")
    == ["Tea", "Category:Tea", "Category:Category:Tea"]
}
