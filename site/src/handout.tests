import ./paste { read_links }

test "the remaining links read back as the same graph" {
  graph = read_links(":Tea > Tea > Drinks\n:#1 > Tea\n::X > Tea\nA → B [[Category:Tea]]").graph
  expect graph.links.size == 5
  expect read_links(remaining_links(graph)).graph == graph
}
