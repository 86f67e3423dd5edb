// All that the administrator has pasted and decided. Her decisions name pages by their titles, so
// they still apply after she pastes a newer list.
import json { Json }
import ./graph { Graph, Link, State, Title }

// A page and a category that it's in, either by one link or by inheritance.
pub data Pair { page: Title, category: Title }
pub Pair is Json

pub fn pair_of(graph: Graph, id: Int) -> Pair {
  link = graph.links[id]
  Pair { page: graph.pages[link.child], category: graph.pages[link.parent] }
}

pub type Workbook {
  pub readonly text: Text,
  pub readonly wrong: List<Pair> = [],
  pub readonly locked: Set<Pair> = Set(),
  pub readonly cut: Set<Pair> = Set(),
}
  // No link is ever both locked and cut.
  claim every link in @cut { not @locked.has(link) }

pub Workbook is Json

pub fn Workbook.new(text: Str) -> Workbook { Workbook { text } }

pub fn Workbook.replace_text(edit self, text: Str) { @text = text }

pub fn Workbook.mark_wrong(edit self, membership: Pair) {
  if not @wrong.has(membership) { @wrong.push(membership) }
}

pub fn Workbook.unmark(edit self, membership: Pair) { @wrong.retain(other => other != membership) }

// A link that has been cut has to be restored before it can be locked.
pub fn Workbook.lock(edit self, link: Pair) {
  claim @locked.has(link) == not @cut.has(link)

  if not @cut.has(link) { @locked.add(link) }
}

pub fn Workbook.unlock(edit self, link: Pair) { @locked.swap_remove(link) }

// Cuts all of the links, or none if any of them is locked.
pub fn Workbook.cut_links(edit self, links: [Pair]) {
  claim identical(@locked, old @locked)
  claim if any link in links { @locked.has(link) } {
    identical(self, old self)
  } else {
    every link: Pair { @cut.has(link) == ((old @cut).has(link) or links.has(link)) }
  }

  if links.any(link => @locked.has(link)) { return }
  for link in links { @cut.add(link) }
}

pub fn Workbook.restore(edit self, link: Pair) { @cut.retain(other => other != link) }

// Returns the graph with its links locked and cut as she has decided.
pub fn Workbook.apply_to(self, graph: Graph) -> Graph {
  claim result.pages == graph.pages and result.links.size == graph.links.size
  claim every id, link in result.links {
    link.child == graph.links[id].child
      and link.parent == graph.links[id].parent
      and (link.state == :locked) == @locked.has(pair_of(graph, id))
      and (link.state == :cut) == @cut.has(pair_of(graph, id))
  }

  links = List.filled_by(graph.links.size, id => Link {
    ..graph.links[id],
    state: @state_of(pair_of(graph, id)),
  })

  Graph(graph.pages, links)
}

fn Workbook.state_of(self, link: Pair) -> State {
  if @locked.has(link) { :locked } else if @cut.has(link) { :cut } else { :open }
}
