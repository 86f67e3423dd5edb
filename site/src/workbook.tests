import ./helpers { states }

const chain = "A > B > C"

fn chain_link(id: Int) -> Pair { pair_of(read_links(chain).graph, id) }

test "a cut that has a locked link in it cuts nothing" {
  var book = Workbook(chain)
  book.lock(chain_link(1))
  book.cut_links([chain_link(0), chain_link(1)])
  expect states(book) == [:open, :locked]
  book.unlock(chain_link(1))
  book.cut_links([chain_link(0), chain_link(1)])
  expect states(book) == [:cut, :cut]
}

test "a cut link can be locked only once it's restored" {
  var book = Workbook(chain)
  book.cut_links([chain_link(0)])
  book.lock(chain_link(0))
  expect states(book) == [:cut, :open]
  book.restore(chain_link(0))
  book.lock(chain_link(0))
  expect states(book) == [:locked, :open]
}

test "decisions follow their links into a newer list" {
  var book = Workbook(chain)
  book.lock(chain_link(0))
  book.cut_links([chain_link(1)])
  book.replace_text("B > C\nD > B\nA > B")
  expect states(book) == [:cut, :open, :locked]
}

test "marking a membership twice marks it once" {
  var book = Workbook(chain)
  for _ in 0..2 { book.mark_wrong([chain_link(0)]) }
  expect book.wrong.size == 1
  book.unmark([chain_link(0)])
  expect book.wrong.is_empty()
}

test "several memberships are marked or unmarked at once, and the rest keep their order" {
  (first, second) = (chain_link(0), chain_link(1))
  third = first.for_namesake()
  var book = Workbook(chain)
  book.mark_wrong([second])
  book.mark_wrong([third, second, first, third])
  expect book.wrong == [second, third, first]
  book.unmark([third])
  expect book.wrong == [second, first]
  book.unmark([first, third, second])
  expect book.wrong.is_empty()
}

test "a workbook reads back as it was saved" (book: Workbook) {
  expect json.try_decode<Workbook>(json.encode(book)) == some(book)
}

test "a saved workbook that has a link both locked and cut is refused" {
  link = json.encode(chain_link(0))
  saved = "\{\"text\":\"\",\"wrong\":[],\"locked\":[{link}],\"cut\":[CUT]}"
  expect json.try_decode<Workbook>(saved.replace("CUT", "")) is not none
  expect json.try_decode<Workbook>(saved.replace("CUT", link)) is none
  expect load(saved.replace("CUT", link)) is none
}

type Subject = cups | jugs | tea | top
type Spelling = bare | category | article

// A line, what she decides about its link, and which of two lists have it.
data Line {
  child: Subject,
  spelling: Spelling,
  parent: Subject,
  is_parent_prefixed: Bool,
  state: State,
  is_in_first: Bool,
  is_in_second: Bool,
}

fn list_of(lines: [Line]) -> Text {
  written = lines.map(line => {
    prefix = match line.spelling {
      :bare => ""
      :category => "Category:"
      :article => ":"
    }

    "{prefix}{line.child.name} > {if line.is_parent_prefixed { "Category:" } else { "" }}{line.parent.name}"
  })

  written.join("\n")
}

fn decide(edit book: Workbook, states: [State]) {
  graph = read_links(book.text).graph
  for id, state in states {
    link = pair_of(graph, id)
    book.unlock(link)
    book.restore(link)
    if state == :locked { book.lock(link) }
    if state == :cut { book.cut_links([link]) }
  }
}

test "a line keeps its lock or its cut, whatever other lines come and go" (drawn: List<Line>) {
  // No two lines may be the same link, or they couldn't each have a decision.
  lines = Map
    .of(drawn, line => ((line.child, line.parent), line))
    .values()
    .filter(line => line.child != line.parent)
  (first, second) = (lines.filter(it => it.is_in_first), lines.filter(it => it.is_in_second))

  var book = Workbook(list_of(first))
  decide(edit book, first.map(line => line.state))
  book.replace_text(list_of(second))
  expect states(book) == second.map(line => if line.is_in_first { line.state } else { :open })

  // What she has taken back doesn't return with the first list.
  decide(edit book, List.filled(second.size, State.open))
  book.replace_text(list_of(first))
  for id, line in first {
    if line.is_in_second { expect states(book)[id] == :open }
  }
}

test "a cut doesn't pass to a namesake that the lists tell apart" {
  (first, second) = each(
    ("Category:Tea > Drinks", "Tea > Drinks"),
    ("Tea > Drinks", "Category:Tea > Drinks"),
    ("Tea > Drinks\nCategory:Tea > Drinks", "Tea > Drinks\nOolong > Tea"),
  )
  var book = Workbook(first)
  decide(edit book, [:cut])
  book.replace_text(second)
  expect states(book)[0] == :open
}

test "a lock isn't swallowed by one that its namesake's link has already" {
  both = "Tea > Drinks\nCategory:Tea > Drinks"
  var book = Workbook(both)
  decide(edit book, [:locked, :locked])
  for text in ["Tea > Drinks", "Tea > Drinks\nOolong > Tea", both] { book.replace_text(text) }
  expect states(book) == [:locked, :locked]
}

test "a lock follows a corrected line either way, and a mark doesn't" {
  (first, second) =
    each(("Category:Tea > Drinks", "Tea > Drinks"), ("Tea > Drinks", "Category:Tea > Drinks"))
  var book = Workbook(first)
  link = pair_of(read_links(first).graph, 0)
  book.lock(link)
  book.mark_wrong([link])
  book.replace_text(second)
  expect book.locked.keys() == [link.for_namesake()] and book.wrong == [link]
}

test "a cut gives way to a lock that passes to its link" {
  var book = Workbook("Category:Tea > Drinks")
  decide(edit book, [:cut])
  book.replace_text("Tea > Drinks")
  decide(edit book, [:locked])
  book.replace_text("Category:Tea > Drinks")
  expect states(book) == [:locked] and book.cut.is_empty()
}
