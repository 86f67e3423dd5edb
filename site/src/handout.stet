// The texts that she takes back to the encyclopedia.
import ./graph { Graph, Title }
import ./reading/decoration { without_bullet, without_note }

// A wikitext list of the edits that make her cuts.
pub fn edit_list(graph: Graph) -> Text {
  claim result.bytes == graph.links_that_are(:cut).flat_map(id => edit_line(graph, id))

  var text = ""
  for id in graph.links_that_are(:cut) {
    (child, parent) = (graph.pages[graph.links[id].child], graph.pages[graph.links[id].parent])
    text.add("* Remove [[:{child.full()}]] from [[:{parent.full()}]]\n")
  }

  text
}

spec fn edit_line(graph: Graph, id: Int) -> [u8] {
  link = graph.links.get(id) else return []
  "* Remove [[:".bytes
    + written(graph.pages[link.child])
    + "]] from [[:".bytes
    + written(graph.pages[link.parent])
    + "]]\n".bytes
}

spec fn written(title: Title) -> [u8] {
  if title.is_category { "Category:".bytes + title.name.bytes } else { title.name.bytes }
}

// The links that haven't been cut, in a form that can be pasted again.
pub fn remaining_links(graph: Graph) -> Text {
  var text = ""
  for link in graph.links {
    if link.state == :cut { continue }
    line = "{graph.pages[link.child].full()} [[{graph.pages[link.parent].full()}]]"

    // A colon stops an article's name from being read as a comment, or losing its own colon or
    // bullet.
    if line.starts_with("#") or line.starts_with(":") or without_bullet(line) != line {
      text.add(":")
    }

    // An underscore stands for a space in a title, but begins no note.
    text.add(if without_note(line) == line { "{line}\n" } else { "{line.replace(" #", "_#")}\n" })
  }

  text
}
