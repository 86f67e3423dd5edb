import test_tabs { BrowserTab, css, open_tab }
import ./handout { Awkward }
import ./helpers { badges, proposed, states, tab_counts }

fn title(full: Str) -> Title {
  name = full.strip_prefix("Category:")
  Title { name: name else full, is_category: name is not none }
}

fn pair(page: Str, category: Str) -> Pair {
  Pair { page: title(page), category: Title { name: category, is_category: true } }
}

// What the page saved before it knew about notes, bullets and long dashes.
data Older { text: Text, wrong: List<Pair> = [], locked: List<Pair> = [], cut: List<Pair> = [] }
Older is json.Json

fn opened(older: Older) -> Workbook {
  book = load(json.encode(older)) else panic("the page saved this")
  expect load(json.encode(book)) == some(book)
  book
}

table Habit | before: Str | arrow: Str | after: Str | in_page: (Str, Str) | in_category: Str {
  plain     | ""          | " > "      | ""         | ("", "")            | ""
  noted     | ""          | " > "      | " # ok"    | ("", "")            | " # ok"
  more      | ""          | " > "      | " # a > b" | ("", "")            | " # a"
  bulleted  | "* "        | " > "      | ""         | ("* ", "")          | ""
  dashed    | ""          | " —> "     | ""         | ("", " —")          | ""
  tabbed    | "•\t"       | "\t"       | "\t# ok"   | ("Category:", "")   | ""
}

test "each line of older work keeps its lock or its cut" (drawn: List<(Habit, State)>) {
  var older = Older { text: "" }, last_parent = ""
  for at, (habit, state) in drawn {
    (page, category) = ("Level {at}", "Level {at + 1}")
    older.text.add("{habit.before}{page}{habit.arrow}{category}{habit.after}\n")
    name = "{habit.in_page.0}{page}{habit.in_page.1}"
    link =
      pair(if name == last_parent { "Category:{name}" } else { name }, category + habit.in_category)
    if state == :locked { older.locked.push(link) }
    if state == :cut { older.cut.push(link) }
    last_parent = link.category.name
  }

  book = opened(older)
  expect states(book) == drawn.map(line => line.1)
  expect (book.locked.size, book.cut.size) == (older.locked.size, older.cut.size)
}

test "a mark loses its names' decoration, but doesn't pass to a namesake" {
  text = "- Cup > Tea # ok\nTea > Top\nJug –> Top # ok\nPot > Top —> Low > Top"
  staying: List<Pair> = [pair("Tea", "Top"), pair("* Gone", "Top"), pair("Category:Top —", "Top")]
  book = opened(Older { text, wrong: [pair("- Cup", "Tea # ok"), pair("Jug –", "Top")] + staying })
  expect book.wrong == [pair("Cup", "Tea"), pair("Jug", "Top")] + staying
}

test "a decision stays where it is if its name is still read that way, or its line is gone" {
  locked: List<Pair> = [
    pair("* Tea", "Top"),
    pair("* Gone", "Top"),
    pair("Category:Cups # see", "Jugs"),
  ]
  text = "* Tea > Top\n:* Tea > Top\nCup > Cups # see > Jugs"
  book = opened(Older { text, wrong: [locked[0]], locked })
  expect book.locked.keys() == locked and book.wrong == [locked[0]]
}

test "if two lines turn out to be one link, its lock outranks its cut" {
  text = "* Tea > Top\nTea > Top"
  older = Older { text, locked: [pair("* Tea", "Top")], cut: [pair("Tea", "Top")] }
  expect states(opened(older)) == [:locked]
}

test "today's work is never renamed" {
  var book = Workbook(":* Tea > Top")
  book.mark_wrong([pair("* Tea", "Top")])
  book.lock(pair("* Tea", "Top"))
  book.replace_text("* Tea > Top")
  expect load(json.encode(book)) == some(book)
}

test "loading respells no title that the reader gives" (lines: List<(Awkward, Awkward)>) {
  text = lines.map(((child, parent)) => "{child.written} > {parent.written}").join("\n")
  pages = read_links(text).graph.pages
  expect pages.map(title => respell(title)) == pages
}

test "sparing is off in work that was saved without it, and outlasts a new list and a reload" {
  var book = load(`{"text":"A > B","wrong":[],"locked":[],"cut":[]}`) else panic("it was saved so")
  expect not book.is_sparing
  book.set_sparing(true)
  book.replace_text("A > B > C")
  expect book.is_sparing and load(json.encode(book)) == some(book)
}

fn open_saved(saved: Str) -> BrowserTab {
  tab = open_tab("/")
  tab.store(:local, "workbook", saved)
  tab.reload()
  tab
}

// Opens a workbook from a version of the page that took each of these names as it stood. Each is a
// page that's locked into Spoons, and cut from Blades, where it's marked as wrong.
fn open_saved_as(names: [Text]) -> BrowserTab {
  var older = Workbook(names.map(name => "{name} > Spoons\n{name} > Blades\n").join(""))
  for name in names {
    page = Title { name, is_category: false }
    blades = Pair { page, category: Title { name: "Blades", is_category: true } }
    older.lock(Pair { page, category: Title { name: "Spoons", is_category: true } })
    older.cut_links([blades])
    older.mark_wrong([blades])
  }

  open_saved(json.encode(older))
}

test "decisions that were saved under an older spelling still apply" with test_tabs {
  tab = open_saved_as(["Soup\u{2009}spoon"])
  expect tab_counts(tab) == ["Wrong (1)", "Locked (1)", "Cut (1)"]
  expect badges(tab) == ["Ended"]
}

test "no space or direction control that a saved title has in it loses a decision" with test_tabs {
  var names = List<Text>()
  for property in ["Space_Separator", "Bidi_Control"] {
    for range in (unicode.property_ranges(property) else panic("Unicode has these")).chunks(2) {
      for code in range[0]..=range[1] { names.push("Spoon{Char(code)}{code}") }
    }
  }

  tab = open_saved_as(names)
  expect tab_counts(tab) == ["Wrong (29)", "Locked (29)", "Cut (29)"]
  expect badges(tab) == List.filled(29, "Ended")
}

test "work that was saved with a note or a bullet in its names opens with its decisions"
    with test_tabs {
  older = """
    \{"text":"* Teaspoon > Spoons # checked\\nSpoons —> Volcanoes\\n* Teaspoon > Volcanoes",
    "wrong":[\{"page":\{"name":"* Teaspoon","is_category":false},
    "category":\{"name":"Volcanoes","is_category":true}}],
    "locked":[\{"page":\{"name":"Spoons —","is_category":false},
    "category":\{"name":"Volcanoes","is_category":true}}],
    "cut":[\{"page":\{"name":"* Teaspoon","is_category":false},
    "category":\{"name":"Volcanoes","is_category":true}}]}
    """
  tab = open_saved(older)
  expect tab_counts(tab) == ["Wrong (1)", "Locked (1)", "Cut (1)"]
  tab.click("Teaspoon → Volcanoes")
  expect tab.texts(css(".step.is-locked p")) == ["Spoons is in Volcanoes"]
  expect proposed(tab) == ["Teaspoon → Spoons"]
  tab.click("Cut 1 link")
  tab.reload()
  expect tab_counts(tab) == ["Wrong (1)", "Locked (1)", "Cut (2)"]
}
