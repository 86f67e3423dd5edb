// The workbook that's open, and the graph that follows from it.
import storage
import extra/undo
import ./cuts { Remedy }
import ./drift
import ./graph { Pair, pair_of }
import ./outcome
import ./plans { Plan }
import ./reading/paste { read_links }
import ./sparing { plan_with, remedy_with }
import ./trail { Membership }
import ./workbook { Workbook }

pub const sample: Str = embed "sample.txt"

// Undo would erase what another tab has done, so the history is dropped when one saves.
live saved = storage.slot(
  "workbook",
  Workbook(sample),
  from_text: workbook.load,
  shows_notice: false,
  on.outside_change: @history.clear(),
)

pub var history = undo.History<Workbook>.new(max_steps: 100)

pub live book = @saved.value
pub live is_sparing = @book.is_sparing
pub live is_unsaved = @saved.has_failed
pub live is_unreadable = @saved.is_unreadable

// The text is a value of its own, so that a lock or a cut doesn't have it read all over again.
live text = @book.text
pub live pasted = read_links(@text).graph
pub live ties = drift.ties(@pasted)
live drifting = Set.of(List.filled_by(@ties.size, id => id).filter(id => @ties[id] == :drift))
pub live graph = @book.apply_to(@pasted)
pub live stray_locks = @book.locks_missing_from(@graph)

pub fn titles_of(membership: Membership) -> Pair {
  Pair { page: @pasted.pages[membership.page], category: @pasted.pages[membership.category] }
}

pub fn titles_under(pages: [Int], category: Int) -> List<Pair> {
  pages.map(page => titles_of(Membership { page, category }))
}

pub fn membership_of(pair: Pair) -> Membership? {
  Membership {
    page: try @pasted.pages.find(pair.page),
    category: try @pasted.pages.find(pair.category),
  }
}

pub fn is_wrong(membership: Membership) -> Bool { @book.wrong.has(titles_of(membership)) }

pub fn remedy_for(membership: Membership) -> Remedy {
  remedy_with(@graph, @is_sparing, membership.page, membership.category, @drifting)
}

pub fn plan_of(category: Int) -> Plan {
  plan_with(@graph, @is_sparing, @book.marked_under(@graph, category), category, @drifting)
}

pub fn count_marks(category: Int) -> Int {
  @book.wrong.count(pair => pair.category == @pasted.pages[category])
}

// Every mark's badge is worked out again after each lock or cut, and needs only one cut's size.
pub fn brief_remedy_for(membership: Membership) -> Remedy {
  remedy_with(@graph, @is_sparing, membership.page, membership.category, Set(), choices: 1)
}

type Decision = lock(Pair) | cut(Pair) | marks(List<Pair>)

// Every change goes through here, to be saved and to be a step for Undo. It can't drop a decision,
// other than what it says it's `taking_back`, though a new list may move a lock or a cut.
fn change(make_change: pure fn(edit Workbook), taking_back: Decision? = none) {
  before = @saved.change(book => {
    earlier = copy book
    make_change(edit book)
    drops_no_decision(earlier, book, taking_back)
    earlier
  })

  if before != @book { @history.record(before) }
}

// This does nothing when it runs. Each change has to be proved to meet its conditions.
fn drops_no_decision(before: Workbook, after: Workbook, taking_back: Decision?) {
  proved require every link in before.locked {
    after.locked.has(link)
      or taking_back == some(:lock(link))
      or (before.passes_lock(link, after) and after.locked.has(link.for_namesake()))
  }

  proved require every link in before.cut {
    after.cut.has(link)
      or taking_back == some(:cut(link))
      or (after.text != before.text and after.has_replaced_cut(link))
  }

  proved require every membership in before.wrong {
    after.wrong.has(membership) or (taking_back is some(:marks(named)) and named.has(membership))
  }

  proved require after.text == before.text or after.wrong == before.wrong
}

pub fn undo_change() {
  var other = copy @book
  if @history.undo(edit other) { @saved.set(other) }
}

pub fn redo_change() {
  var other = copy @book
  if @history.redo(edit other) { @saved.set(other) }
}

// Locks an open link, and makes any other open again.
pub fn toggle_link(id: Int) {
  link = pair_of(@graph, id)
  match @graph.links[id].state {
    :open => change(it => it.lock(link))
    :locked => unlock(link)
    :cut => change(it => it.restore(link), taking_back: :cut(link))
  }
}

pub fn unlock(link: Pair) { change(it => it.unlock(link), taking_back: :lock(link)) }

pub fn keep(pages: List<Int>, category: Int) {
  links = @pasted
  change(it => outcome.keep(edit it, links, pages, category))
}

pub fn cut_all(ids: List<Int>) {
  links = @pasted
  change(it => outcome.cut(edit it, links, ids))
}

pub fn mark_wrong(memberships: List<Pair>) { change(it => it.mark_wrong(memberships)) }

pub fn unmark(memberships: List<Pair>) {
  change(it => it.unmark(memberships), taking_back: :marks(memberships))
}

pub fn set_sparing(is_on: Bool) { change(it => it.set_sparing(is_on)) }

pub fn replace_text(pasted_text: Str) { change(it => it.replace_text(pasted_text)) }
