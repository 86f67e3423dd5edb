// All that the administrator has pasted and decided. Her decisions name pages by their titles, so
// they still apply after she pastes a newer list.
import json { Json }
import ./graph { Graph, Link, Pair, State, Title, pair_of }
import ./new_list { find_moves, has_link, is_swapped }
import ./reading/paste { read_links }

part older_work

pub type Workbook {
  pub readonly text: Text,
  pub readonly wrong: List<Pair> = [],
  pub readonly locked: Set<Pair> = Set(),
  pub readonly cut: Set<Pair> = Set(),
  pub readonly is_sparing: Bool = false,  // Whether cuts spare articles' own categories.
  was_read_literally: Bool = true,        // This is only for older_work.stet.
}
  // No link is ever both locked and cut.
  claim every link in @cut { not @locked.has(link) }

  // Each decision stays until it's taken back, whatever methods are added later. `replace_text` may
  // change the title that a lock or a cut is saved under, and has claims of its own.
  claim every method except [unlock, replace_text] {
    every link in old @locked { @locked.has(link) }
  }
  claim every method except [restore, replace_text] {
    every link in old @cut { @cut.has(link) }
  }
  claim every method except [unmark] {
    every membership in old @wrong { @wrong.has(membership) }
  }
  claim every method except [mark_wrong, unmark] { @wrong == old @wrong }
  claim every method except [set_sparing] { @is_sparing == old @is_sparing }

pub Workbook is Json

pub fn Workbook.new(text: Str) -> Workbook { Workbook { text, was_read_literally: false } }

// Where the new list reads a line as the namesake's link, a lock or a cut goes with the line. If
// she has rewritten the line to say so, only a lock does. A mark has no line, and never moves.
pub fn Workbook.replace_text(edit self, text: Str) {
  claim @text == text
  claim if text == old @text { identical(self, old self) }

  // Each lock either stays, or passes to a link that had none, so two never become one.
  claim every link in old @locked {
    if (old self).passes_lock(link, self) {
      @locked.has(link.for_namesake()) and not @locked.has(link)
    } else {
      @locked.has(link)
    }
  }

  // No cut is lost either, except that it gives way to a lock.
  claim every link in old @cut { @cut.has(link) or @has_replaced_cut(link) }

  // Nor is one made up, though it may stand in for the namesake's.
  claim every link in @locked {
    (old @locked).has(link)
      or ((old @locked).has(link.for_namesake())
        and (old self).passes_lock(link.for_namesake(), self))
  }

  claim every link in @cut {
    (old @cut).has(link)
      or ((old @cut).has(link.for_namesake()) and not @lists(link.for_namesake()))
  }

  if text == @text { return }
  moves = find_moves(read_links(@text), read_links(text))
  moved = @relinked(link => moves.place_of_lock(link, @locked), link => moves.place_of_cut(link))
  self = Workbook { ..moved, text }
}

// If a lock and a cut land on one link, the lock wins.
fn Workbook.relinked(
  self,
  lock_for: pure fn(Pair) -> Pair,
  cut_for: pure fn(Pair) -> Pair,
) -> Workbook {
  locked = Set.of(@locked.map(lock_for))
  cut = Set.of(@cut.map(cut_for).filter(link => not locked.has(link)))
  Workbook { ..self, locked, cut }
}

// The next list drops the link, and newly has its namesake's, which has no lock of its own.
pub spec fn Workbook.passes_lock(self, link: Pair, next: Workbook) -> Bool {
  is_swapped(read_links(@text).graph, read_links(next.text).graph, link)
    and not @locked.has(link.for_namesake())
}

// The cut has given way to a lock, or its link has left the list and the namesake's stands for it.
pub spec fn Workbook.has_replaced_cut(self, link: Pair) -> Bool {
  other = link.for_namesake()
  @locked.has(link) or (not @lists(link) and (@cut.has(other) or @locked.has(other)))
}

spec fn Workbook.lists(self, link: Pair) -> Bool { has_link(read_links(@text).graph, link) }

// New marks go after the earlier ones, and none is listed twice.
pub fn Workbook.mark_wrong(edit self, memberships: [Pair]) {
  claim every other: Pair {
    @wrong.has(other) == ((old @wrong).has(other) or memberships.has(other))
  }

  claim @wrong.size >= (old @wrong).size and @wrong[..(old @wrong).size] == old @wrong
  claim every at in (old @wrong).size..@wrong.size { not @wrong[..at].has(@wrong[at]) }
  claim identical(self, Workbook { ..old self, wrong: @wrong })

  var marked = Set.of(@wrong)
  for membership in memberships {
    if not marked.has(membership) {
      marked.add(membership)
      @wrong.push(membership)
    }
  }
}

pub fn Workbook.unmark(edit self, memberships: [Pair]) {
  claim every other: Pair {
    @wrong.has(other) == ((old @wrong).has(other) and not memberships.has(other))
  }

  claim identical(self, Workbook { ..old self, wrong: @wrong })

  taken_back = Set.of(memberships)
  @wrong.retain(other => not taken_back.has(other))
}

// A link that has been cut has to be restored before it can be locked.
pub fn Workbook.lock(edit self, link: Pair) {
  claim @locked.has(link) == not @cut.has(link)
  claim every other: Pair {
    other == link or @locked.has(other) == (old @locked).has(other)
  }

  claim identical(self, Workbook { ..old self, locked: @locked })

  if not @cut.has(link) { @locked.add(link) }
}

pub fn Workbook.unlock(edit self, link: Pair) {
  claim every other: Pair {
    @locked.has(other) == ((old @locked).has(other) and other != link)
  }

  claim identical(self, Workbook { ..old self, locked: @locked })

  @locked.retain(other => other != link)
}

// Cuts all of the links, or none if any of them is locked.
pub fn Workbook.cut_links(edit self, links: [Pair]) {
  claim identical(self, Workbook { ..old self, cut: @cut })
  claim if any link in links { @locked.has(link) } {
    identical(self, old self)
  } else {
    every link: Pair { @cut.has(link) == ((old @cut).has(link) or links.has(link)) }
  }

  if links.any(link => @locked.has(link)) { return }
  for link in links { @cut.add(link) }
}

pub fn Workbook.restore(edit self, link: Pair) {
  claim every other: Pair { @cut.has(other) == ((old @cut).has(other) and other != link) }
  claim identical(self, Workbook { ..old self, cut: @cut })

  @cut.retain(other => other != link)
}

pub fn Workbook.set_sparing(edit self, is_sparing: Bool) {
  claim identical(self, Workbook { ..old self, is_sparing })

  @is_sparing = is_sparing
}

// Returns the graph with its links locked and cut as she has decided.
pub fn Workbook.apply_to(self, graph: Graph) -> Graph {
  claim result.pages == graph.pages and result.links.size == graph.links.size
  claim every id, link in result.links {
    link.child == graph.links[id].child
      and link.parent == graph.links[id].parent
      and (link.state == :locked) == @locked.has(pair_of(graph, id))
      and (link.state == :cut) == @cut.has(pair_of(graph, id))
  }

  links = List.filled_by(graph.links.size, id => Link {
    ..graph.links[id],
    state: @state_of(pair_of(graph, id)),
  })

  Graph(graph.pages, links)
}

// The pages of `graph` that are marked as wrongly under one of its categories.
pub fn Workbook.marked_under(self, graph: Graph, category: Int) -> List<Int> {
  claim result.all_distinct(page => page) and every page in result { 0 <= page < graph.pages.size }
  claim every page, title in graph.pages {
    result.has(page) == @wrong.has(Pair { page: title, category: graph.pages[category] })
  }

  top = graph.pages[category]
  titles = Set.of(@wrong.filter(pair => pair.category == top).map(pair => pair.page))
  List.filled_by(graph.pages.size, page => page).filter(page => titles.has(graph.pages[page]))
}

// The locks that `graph` has no locked link for. With those that it has, that's each lock once.
pub fn Workbook.locks_missing_from(self, graph: Graph) -> List<Pair> {
  claim result.all_distinct(link => link)
  claim every link: Pair {
    result.has(link)
      == (@locked.has(link)
        and not any id, it in graph.links { it.state == :locked and pair_of(graph, id) == link })
  }

  shown = Set.of(graph.links_that_are(:locked).map(id => pair_of(graph, id)))
  @locked.keys().filter(link => not shown.has(link))
}

fn Workbook.state_of(self, link: Pair) -> State {
  if @locked.has(link) { :locked } else if @cut.has(link) { :cut } else { :open }
}
