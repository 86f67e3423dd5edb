import ./graph { Link, State }
import ./reading/paste { read_links }

test "the remaining links read back as the same graph" {
  graph = read_links(":Tea > Tea > Drinks\n:#1 > Tea\n::X > Tea\nA → B [[Category:Tea]]").graph
  expect graph.links.size == 5
  expect read_links(remaining_links(graph)).graph == graph
}

test "a name is written another way only if it would be misread" {
  graph = read_links("C# > No #1\n*NSYNC > - Tea\n:• Tea > Tea_#_1").graph
  expect remaining_links(graph).lines()
    == ["C# [[Category:No #1]]", "*NSYNC [[Category:- Tea]]", ":• Tea [[Category:Tea_# 1]]"]
}

fn with_states(graph: Graph, states: [State]) -> Graph {
  Graph(graph.pages, List.filled_by(graph.links.size, id => Link {
    ..graph.links[id],
    state: states.get(id) else :open,
  }))
}

test "the edits name just the cut links, and tell an article from its namesake" {
  graph = read_links("Tea > Category:Tea > Drinks\nTea > Drinks\nOolong > Drinks").graph
  expect edit_list(graph) == ""
  expect edit_list(with_states(graph, [:locked, :cut, :cut])).lines() == [
    "* Remove [[:Category:Tea]] from [[:Category:Drinks]]",
    "* Remove [[:Tea]] from [[:Category:Drinks]]",
  ]
}

// Names that are easy to write out or to read back wrongly.
pub table Awkward | written: Str {
  plain           | "Tea"
  category        | "Category:Tea"
  article         | ":Tea"
  colon           | "::Tea"
  twice           | "Category:Category:Tea"
  comment         | ":#1"
  spaced          | "_: category : tea"
  dash            | "Tea-"
  long_dash       | "Tea —"
  bullet          | ":* Tea"
  only_bullet     | ":-"
  note            | "Tea_#_#_1"
  last_note       | "Tea_#"
}

fn standing_titles(graph: Graph) -> List<(Title, Title)> {
  graph.links
    .filter(link => link.state != :cut)
    .map(link => (graph.pages[link.child], graph.pages[link.parent]))
}

test "whatever is left reads back as the same links" (
  lines: List<(Awkward, Awkward)>,
  states: List<State>,
) {
  text = lines.map(((child, parent)) => "{child.written} > {parent.written}").join("\n")
  graph = with_states(read_links(text).graph, states)
  again = read_links(remaining_links(graph))
  expect again.problems == [] and standing_titles(again.graph) == standing_titles(graph)
}
