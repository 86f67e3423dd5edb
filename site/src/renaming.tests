import json
import ./graph { State }
import ./helpers { states }
import ./workbook { Workbook, load }

fn title(full: Str) -> Title {
  name = full.strip_prefix("Category:")
  Title { name: name else full, is_category: name is not none }
}

fn pair(page: Str, category: Str) -> Pair {
  Pair { page: title(page), category: Title { name: category, is_category: true } }
}

// What the page saved before it knew about notes, bullets and long dashes.
data Older { text: Text, wrong: List<Pair> = [], locked: List<Pair> = [], cut: List<Pair> = [] }
Older is json.Json

fn opened(older: Older) -> Workbook {
  book = load(json.encode(older)) else panic("the page saved this")
  expect load(json.encode(book)) == some(book)
  book
}

table Habit | before: Str | arrow: Str | after: Str | in_page: (Str, Str) | in_category: Str {
  plain     | ""          | " > "      | ""         | ("", "")            | ""
  noted     | ""          | " > "      | " # ok"    | ("", "")            | " # ok"
  more      | ""          | " > "      | " # a > b" | ("", "")            | " # a"
  bulleted  | "* "        | " > "      | ""         | ("* ", "")          | ""
  dashed    | ""          | " —> "     | ""         | ("", " —")          | ""
  tabbed    | "•\t"       | "\t"       | "\t# ok"   | ("Category:", "")   | ""
}

test "each line of older work keeps its lock or its cut" (drawn: List<(Habit, State)>) {
  var older = Older { text: "" }, holder = ""
  for at, (habit, state) in drawn {
    (page, category) = ("Level {at}", "Level {at + 1}")
    older.text.add("{habit.before}{page}{habit.arrow}{category}{habit.after}\n")
    name = "{habit.in_page.0}{page}{habit.in_page.1}"
    link = pair(if name == holder { "Category:{name}" } else { name }, category + habit.in_category)
    if state == :locked { older.locked.push(link) }
    if state == :cut { older.cut.push(link) }
    holder = link.category.name
  }

  book = opened(older)
  expect states(book) == drawn.map(line => line.1)
  expect (book.locked.size, book.cut.size) == (older.locked.size, older.cut.size)
}

test "a mark loses its names' decoration, but doesn't pass to a namesake" {
  text = "- Cup > Tea # ok\nTea > Top\nJug –> Top # ok\nPot > Top —> Low > Top"
  staying: List<Pair> = [pair("Tea", "Top"), pair("* Gone", "Top"), pair("Category:Top —", "Top")]
  book = opened(Older { text, wrong: [pair("- Cup", "Tea # ok"), pair("Jug –", "Top")] + staying })
  expect book.wrong == [pair("Cup", "Tea"), pair("Jug", "Top")] + staying
}

test "a decision stays where it is if its name is still read that way, or its line is gone" {
  locked: List<Pair> = [
    pair("* Tea", "Top"),
    pair("* Gone", "Top"),
    pair("Category:Cups # see", "Jugs"),
  ]
  text = "* Tea > Top\n:* Tea > Top\nCup > Cups # see > Jugs"
  book = opened(Older { text, wrong: [locked[0]], locked })
  expect book.locked.keys() == locked and book.wrong == [locked[0]]
}

test "if two lines turn out to be one link, its lock outranks its cut" {
  text = "* Tea > Top\nTea > Top"
  older = Older { text, locked: [pair("* Tea", "Top")], cut: [pair("Tea", "Top")] }
  expect states(opened(older)) == [:locked]
}

test "today's work is never renamed" {
  var book = Workbook(":* Tea > Top")
  book.mark_wrong([pair("* Tea", "Top")])
  book.lock(pair("* Tea", "Top"))
  book.replace_text("* Tea > Top")
  expect load(json.encode(book)) == some(book)
}
