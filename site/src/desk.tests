import test_tabs { BrowserTab, css, open_tab }
import ./helpers {
  lock_proposed, open_file, open_teaspoon_marked, proposed, sparing_box, use_links,
}

with test_tabs

// Ten thousand articles are in a lattice of 2,000 categories, where each page has two parents.
// Two long chains lead from there to the top, so there are millions of routes.
fn large_list() -> Text {
  var lines = List<Text>()
  for article in 0..10_000 {
    for offset in [0, 500] {
      lines.push("Article {article} > Topic {1024 + (article + offset) % 1024}")
    }
  }

  for topic in 4..2048 {
    for parent in [topic / 2, (topic / 2) ^ 1] { lines.push("Topic {topic} > Topic {parent}") }
  }

  for topic in [2, 3] {
    chain = List.filled_by(20, step => "Chain {topic}.{step}").join(" > ")
    lines.push("Topic {topic} > {chain} > Everything")
  }

  lines.join("\n")
}

test "a list of 24,000 links can be worked through" {
  set_time_limit(3m)
  tab = open_tab("/")
  open_file(tab, large_list())
  expect tab.texts(css(".tally")) == ["24,130 links, 10,000 articles and 2,087 categories"]
  tab.click("Use these links")
  expect tab.texts(css("h1")) == ["Why is Article 0 filed under Everything?"]
  tab.click("Mark as wrong")
  expect tab.is_visible("9,999 other articles would leave") and tab.count(css(".choice")) == 40
  lock_proposed(tab, "Topic 2 → Chain 2.0")
  expect tab.is_visible("Everything would go from 10,000 articles to 0.")
  tab.click("Choice 1 takes 0 others")
  expect tab.is_visible("No other article would leave")
  tab.click("Cut 2 links")
  expect tab.is_visible("Article 0 is no longer under Everything.")
  tab.click(css("h1 a", text: "Everything"))
  expect tab.has_text(css(".answer"), "9,999 articles: 0 direct and 9,999 inherited.")
}

fn open_table_of_everything(text: Str) -> BrowserTab {
  tab = open_tab("/")
  open_file(tab, text)
  tab.click("Use these links")
  tab.visit("/?path=Category:Everything&going=down")
  tab
}

test "1,000 marks among 24,000 links get a plan" {
  set_time_limit(3m)
  var lines = large_list().lines().map(line => "{line}")
  for at in 0..2000 { lines[at] = "Odd {lines[at]}" }
  tab = open_table_of_everything(lines.join("\n"))
  tab.type("Search", "Odd")
  for label in ["Tick 1,000 matches", "Mark as wrong"] { tab.click(label) }
  expect tab.is_visible("Cutting 2 links ends 1,000 marks") and tab.count(css(".choice")) == 40
  expect tab.is_visible("9,000 unmarked articles would leave")
  lock_proposed(tab, "Topic 2 → Chain 2.0")
  tab.click("Cut 2 links")
  expect tab.is_visible("1,000 ended") and tab.is_visible("No article is under it.")
}

test "a plan can have 12,000 links" {
  set_time_limit(3m)
  routes = List.filled_by(12_000, at => "Article {at / 12} > Way {at} > Everything")
  tab = open_table_of_everything(routes.join("\n"))
  for label in ["Tick all", "Mark as wrong"] { tab.click(label) }
  expect tab.is_visible("Cutting 12,000 links ends 1,000 marks")
  lock_proposed(tab, "Article 0 → Way 0")
  expect tab.is_visible("11,999 other categories would lose articles")
  tab.click("Why not fewer?")
  expect tab.has_text(css(".why"), "These 12,000 routes share no unlocked link")
  tab.click("Cut 12,000 links")
  expect tab.is_visible("1,000 ended")
  tab.click("Undo")
  for label in ["Tick all", "Keep"] { tab.click(label) }
  expect tab.is_visible("1,000 held by locks")
}

test "sparing 1,000 articles' own categories can take 11,500 links" {
  set_time_limit(3m)
  own = List.filled_by(1000, at => "Article {at} > Hub {at % 100}")
  ways = List.filled_by(11_500, at => "Hub {at % 100} > Way {at} > Everything")
  tab = open_table_of_everything((own + ways).join("\n"))
  for label in ["Tick all", "Mark as wrong"] { tab.click(label) }
  expect tab.is_visible("Cutting 1,000 links ends 1,000 marks")
  tab.click(sparing_box)
  tab.click("Cut 11,500 links")
  expect tab.is_visible("1,000 ended")
}

test "random clicks and typing never break the page" {
  set_time_limit(3m)
  tab = open_teaspoon_marked()
  tab.run_random_steps(80)
}

test "nor do they break a category's table and plan" {
  set_time_limit(3m)
  tab = open_tab("/?path=Category:Volcanic rocks&going=down")
  for label in ["Tick all", "Tick Basalt", "Mark as wrong"] { tab.click(label) }
  tab.run_random_steps(60)
}

test "a chain too long to draw can still be cut" {
  set_time_limit(3m)
  tab = open_tab("/")
  open_file(tab, List.filled_by(450, at => "Level {at}").join(" > "))
  tab.click("Use these links")
  expect tab.is_visible("These routes have too many links to draw.")
  expect tab.texts(css(".branch .name"))[0] == "Level 1"
  tab.click("Mark as wrong")
  expect proposed(tab) == ["Level 0 → Level 1"]
}

fn saved_book(tab: BrowserTab) -> Workbook {
  stored = tab.stored(:local, "workbook") else panic("she has made a change")
  workbook.load(stored) else panic("the page saved this")
}

// The decisions that one workbook has, and the next one lacks.
fn dropped(before: Workbook, after: Workbook) -> List<Text> {
  locks = before.locked.difference(after.locked).map(it => "lock {it.page.name}")
  cuts = before.cut.difference(after.cut).map(it => "cut {it.page.name}")
  marks = before.wrong.filter(it => not after.wrong.has(it)).map(it => "mark {it.page.name}")
  locks + cuts + marks
}

test "each of the page's buttons takes back no decision but its own" {
  set_time_limit(3m)
  tab = open_tab("/")
  staying = "Cup > Top\nJug > Top\nMug > Top\nPot > Pots > Top\nUrn > Pots\nVat > Top"
  use_links(tab, "{staying}\nBox > Top\nTin > Top")

  // Box and Tin will leave the list, and their decisions have to stay too.
  for page in ["Cup", "Jug", "Box"] {
    tab.visit("/?path={page}|Category:Top")
    for label in ["Mark as wrong", "Cut 1 link"] { tab.click(label) }
  }

  for page in ["Mug", "Vat", "Tin"] {
    tab.visit("/?path={page}|Category:Top")
    tab.click(css(".step button"))
  }

  var before = saved_book(tab)
  expect (before.wrong.size, before.cut.size, before.locked.size) == (3, 3, 3)
  use_links(tab, staying)
  tab.visit("/?path=Pot|Category:Pots|Category:Top")
  presses: List<(Text, List<Text>)> = [
    ("Mark as wrong", []),
    (sparing_box, []),
    (sparing_box, []),
    ("Keep Urn", []),
    ("Lock Pot → Pots", []),
    ("Unlock Pot → Pots", ["lock Pot"]),
    ("Cut 1 link", []),
    ("Unmark Cup → Top", ["mark Cup"]),
    ("Cut (3)", []),
    ("Restore Jug → Top", ["cut Jug"]),
    ("Locked (5)", []),
    ("Unlock Tin → Top", ["lock Tin"]),
    ("Top", []),
    ("Tick Jug", []),
    ("Unmark", ["mark Jug"]),
    ("Tick all", []),
    ("Mark as wrong", []),
    ("Cut 1 link", []),
    ("Tick all", []),
    ("Keep", []),
    ("Tick all", []),
    ("Unmark", ["mark Mug", "mark Urn", "mark Vat"]),
  ]

  for (label, taken_back) in presses {
    in_bench = css(".bench [aria-label=\"{label}\"]")
    if label == "Top" {
      tab.click(css("h1 a", text: label))
    } else if tab.count(in_bench) > 0 {
      tab.click(in_bench)
    } else {
      tab.click(label)
    }

    after = saved_book(tab)
    expect dropped(before, after).sorted() == taken_back
    before = after
  }
}

test "Undo goes back exactly 100 changes" {
  set_time_limit(3m)
  tab = open_tab("/")
  for _ in 0..101 { tab.click(sparing_box) }
  for _ in 0..100 {
    expect not tab.is_disabled("Undo")
    tab.click("Undo")
  }

  expect tab.is_disabled("Undo") and tab.is_checked(sparing_box)
}
