// What a new list does to her locks, cuts and marks: first in the workbook, and then on the page.
import test_tabs { BrowserTab, css, open_tab }
import ./graph { State }
import ./helpers {
  badges, flip_ticks, proposed, spoons_list, states, tab_counts, use_links, use_sample, volcanoes,
}
import ./reading/paste { read_links }
import ./views/worklist { expect_locks, lock_step }
import ./workbook { Workbook }

fn decide(edit book: Workbook, states: [State]) {
  graph = read_links(book.text).graph
  for id, state in states {
    link = pair_of(graph, id)
    book.unlock(link)
    book.restore(link)
    if state == :locked { book.lock(link) }
    if state == :cut { book.cut_links([link]) }
  }
}

test "decisions follow their links into a newer list" {
  var book = Workbook("A > B > C")
  decide(edit book, [:locked, :cut])
  book.replace_text("B > C\nD > B\nA > B")
  expect states(book) == [:cut, :open, :locked]
}

type Subject = cups | jugs | tea | top
type Spelling = bare | category | article

// A line, what she decides about its link, and which of two lists have it.
data Line {
  child: Subject,
  spelling: Spelling,
  parent: Subject,
  is_parent_prefixed: Bool,
  state: State,
  is_in_first: Bool,
  is_in_second: Bool,
}

fn list_of(lines: [Line]) -> Text {
  written = lines.map(line => {
    prefix = match line.spelling {
      :bare => ""
      :category => "Category:"
      :article => ":"
    }

    "{prefix}{line.child.name} > {if line.is_parent_prefixed { "Category:" } else { "" }}{line.parent.name}"
  })

  written.join("\n")
}

test "a line keeps its lock or its cut, whatever other lines come and go" (drawn: List<Line>) {
  // No two lines may be the same link, or they couldn't each have a decision.
  lines = Map
    .of(drawn, line => ((line.child, line.parent), line))
    .values()
    .filter(line => line.child != line.parent)
  (first, second) = (lines.filter(it => it.is_in_first), lines.filter(it => it.is_in_second))

  var book = Workbook(list_of(first))
  decide(edit book, first.map(line => line.state))
  book.replace_text(list_of(second))
  expect states(book) == second.map(line => if line.is_in_first { line.state } else { :open })

  // What she has taken back doesn't return with the first list.
  decide(edit book, List.filled(second.size, State.open))
  book.replace_text(list_of(first))
  for id, line in first {
    if line.is_in_second { expect states(book)[id] == :open }
  }
}

test "a cut doesn't pass to a namesake that the lists tell apart" {
  (first, second) = each(
    ("Category:Tea > Drinks", "Tea > Drinks"),
    ("Tea > Drinks", "Category:Tea > Drinks"),
    ("Tea > Drinks\nCategory:Tea > Drinks", "Tea > Drinks\nOolong > Tea"),
  )
  var book = Workbook(first)
  decide(edit book, [:cut])
  book.replace_text(second)
  expect states(book)[0] == :open
}

test "a lock isn't swallowed by one that its namesake's link has already" {
  both = "Tea > Drinks\nCategory:Tea > Drinks"
  var book = Workbook(both)
  decide(edit book, [:locked, :locked])
  for text in ["Tea > Drinks", "Tea > Drinks\nOolong > Tea", both] { book.replace_text(text) }
  expect states(book) == [:locked, :locked]
}

test "a lock follows a corrected line either way, and a mark doesn't" {
  (first, second) =
    each(("Category:Tea > Drinks", "Tea > Drinks"), ("Tea > Drinks", "Category:Tea > Drinks"))
  var book = Workbook(first)
  link = pair_of(read_links(first).graph, 0)
  book.lock(link)
  book.mark_wrong([link])
  book.replace_text(second)
  expect book.locked.keys() == [link.for_namesake()] and book.wrong == [link]
}

test "a cut gives way to a lock that passes to its link" {
  var book = Workbook("Category:Tea > Drinks")
  decide(edit book, [:cut])
  book.replace_text("Tea > Drinks")
  decide(edit book, [:locked])
  book.replace_text("Category:Tea > Drinks")
  expect states(book) == [:locked] and book.cut.is_empty()
}

test "a new link reopens a membership that was ended, and the old cuts stay" with test_tabs {
  tab = open_tab("/")
  use_links(tab, "A > B > C")
  tab.click("Mark as wrong")
  tab.click("Cut 1 link")
  use_links(tab, "A > D > C\nA > B > C")
  expect proposed(tab) == ["A → D"]
  expect tab.attribute(css(".wire.is-cut"), "data-link") == "B → C"
}

test "her locks and cuts follow when a new line shows that a page is a category" with test_tabs {
  tab = open_tab("/")
  use_links(tab, "Spoons > Cutlery > Volcanoes\nSpoons > Volcanoes")
  tab.visit("/?path=Spoons|Category:Cutlery|Category:Volcanoes")
  tab.click(css(".step [aria-label='Lock Spoons → Cutlery']"))
  tab.click("Mark as wrong")
  tab.click("Cut 2 links")
  use_links(tab, "Spoons > Cutlery > Volcanoes\nSpoons > Volcanoes\nTeaspoon > Spoons")
  expect tab_counts(tab) == ["Wrong (1)", "Locked (1)", "Cut (2)"]
  expect badges(tab) == ["Not in these links"]
  tab.click("Locked (1)")
  expect tab.texts(css(".worklist .link-name")) == ["Category:Spoons → Cutlery"]
}

test "a lock passes to the category when she corrects its line" with test_tabs {
  tab = open_tab("/")
  use_links(tab, spoons_list())
  lock_step(tab, "Spoons|Category:Cutlery", "Spoons → Cutlery")
  use_links(tab, spoons_list(prefix: "Category:"))
  expect_locks(tab, ["Spoons → Cutlery"], [])
  tab.visit("/?path=Teaspoon|Category:Spoons|Category:Cutlery|Category:Volcanoes")
  expect tab.texts(css(".step.is-locked p")) == ["Spoons is in Cutlery"]
  tab.click("Mark as wrong")
  expect tab.count(css(".choice")) == 3
  expect tab.count(css(".choice[data-tip*='Spoons → Cutlery']")) == 0
  expect tab.count(css(".choice[data-tip*='Cutlery → Volcanoes']")) > 0
}

test "a cut isn't listed while its link is out of the list, and applies when it's back"
    with test_tabs {
  tab = open_tab("/")
  for label in ["Mark as wrong", "Cut 2 links"] { tab.click(label) }
  use_links(tab, "Penguin > Tuxedos")
  expect tab_counts(tab) == ["Wrong (1)", "Locked (0)", "Cut (0)"]
  tab.reload()
  use_sample(tab)
  expect tab_counts(tab)[2] == "Cut (2)" and badges(tab) == ["Ended"]
  for label in ["Cut (2)", "Copy the edits"] { tab.click(label) }
  expect tab.copied()?.lines() == [
    "* Remove [[:Teaspoon]] from [[:Category:Spoons]]",
    "* Remove [[:Category:Tea]] from [[:Category:Crops of volcanic soil]]",
  ]
}

const obsidian_as_category = "Macuahuitl > Obsidian > Weapons"

fn open_obsidian_marked() -> BrowserTab {
  tab = open_tab(volcanoes)
  flip_ticks(tab, ["Obsidian"])
  tab.click("Mark as wrong")
  tab
}

fn marks_listed(tab: BrowserTab) -> List<Text> { tab.texts(css(".worklist li > :first-child")) }

test "an article's mark outlasts a list that has only its namesake" with test_tabs {
  set_time_limit(3m)
  tab = open_obsidian_marked()
  use_links(tab, obsidian_as_category)
  use_sample(tab)
  expect marks_listed(tab) == ["Obsidian → Volcanoes"]
  expect proposed(tab) == ["Volcanic glass → Volcanic rocks"]
  tab.type("Search", "Obsidian")
  expect tab.texts(css(".row-link")).has("Obsidian")
  tab.click("Cut 1 link")
  expect not tab.texts(css(".row-link")).has("Obsidian")
}

test "the marks of an article and its namesake stay two" with test_tabs {
  set_time_limit(3m)
  both: List<Text> = ["Obsidian → Volcanoes", "Category:Obsidian → Volcanoes"]
  tab = open_obsidian_marked()
  tab.visit(
    "/?path=Category:Obsidian|Category:Volcanic glass|Category:Volcanic rocks|Category:Volcanoes"
  )
  tab.click("Mark as wrong")
  use_links(tab, obsidian_as_category)
  expect tab_counts(tab)[0] == "Wrong (2)" and marks_listed(tab) == both
  use_sample(tab)
  expect tab_counts(tab)[0] == "Wrong (2)" and marks_listed(tab) == both
  tab.reload()
  expect tab_counts(tab)[0] == "Wrong (2)" and marks_listed(tab) == both
}

test "a mark waits for its article while other lines make the name a category" with test_tabs {
  tab = open_tab("/")
  use_links(tab, "Spoons > Cutlery")
  tab.click("Mark as wrong")
  use_links(tab, "Spoons > Cutlery\nTeaspoon > Spoons")
  expect badges(tab) == ["Not in these links"]
  tab.visit("/?path=Category:Spoons|Category:Cutlery")
  expect tab.is_visible("Mark as wrong")
  use_links(tab, "Spoons > Cutlery")
  expect badges(tab) == ["1 to cut"]
}
