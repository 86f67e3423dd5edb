// Finds the lines that are read as filing an article, though she may have meant a category.
import ../graph { Graph }
import ./line { Name }

// The line begins with this name, which is read as an article though it may mean the category.
pub data Doubt { key line_number: Int, name: Text }

// `first_names` has the name that each line begins with, by the line's number. One line that can
// only mean an article settles its name for all the others.
pub fn doubts_in(
  first_names: Map<Int, Name>,
  graph: Graph,
  bare_parents: Set<Text>,
) -> List<Doubt> {
  var unsettled = Set.of(graph.pages.filter(it => it.is_category).map(it => it.name))
  unsettled.remove_all(bare_parents)
  for _, name in first_names {
    if name.prefix == :article { unsettled.swap_remove(name.text) }
  }

  first_names
    .filter((_, name) => name.prefix == :bare and unsettled.has(name.text))
    .map((line_number, name) => Doubt { line_number, name: name.text })
}
