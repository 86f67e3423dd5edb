// The page, on lists as large as a real wiki's.
import test_tabs { BrowserTab, css, open_tab }
import ./helpers { lock_proposed, open_file, proposed, sparing_box }

with test_tabs

// Ten thousand articles are in a lattice of 2,000 categories, where each page has two parents.
// Two long chains lead from there to the top, so there are millions of routes.
fn large_list() -> Text {
  var lines = List<Text>()
  for article in 0..10_000 {
    for offset in [0, 500] {
      lines.push("Article {article} > Topic {1024 + (article + offset) % 1024}")
    }
  }

  for topic in 4..2048 {
    for parent in [topic / 2, (topic / 2) ^ 1] { lines.push("Topic {topic} > Topic {parent}") }
  }

  for topic in [2, 3] {
    chain = List.filled_by(20, step => "Chain {topic}.{step}").join(" > ")
    lines.push("Topic {topic} > {chain} > Everything")
  }

  lines.join("\n")
}

test "a list of 24,000 links can be worked through" {
  set_time_limit(3m)
  tab = open_tab("/")
  open_file(tab, large_list())
  expect tab.texts(css(".tally")) == ["24,130 links, 10,000 articles and 2,087 categories"]
  tab.click("Use these links")
  expect tab.texts(css("h1")) == ["Why is Article 0 filed under Everything?"]
  tab.click("Mark as wrong")
  expect tab.is_visible("9,999 other articles would leave") and tab.count(css(".choice")) == 40
  lock_proposed(tab, "Topic 2 → Chain 2.0")
  expect tab.is_visible("Everything would go from 10,000 articles to 0.")
  tab.click("Choice 1 takes 0 others")
  expect tab.is_visible("No other article would leave")
  tab.click("Cut 2 links")
  expect tab.is_visible("Article 0 is no longer under Everything.")
  tab.click(css("h1 a", text: "Everything"))
  expect tab.has_text(css(".answer"), "9,999 articles: 0 direct and 9,999 inherited.")
}

fn open_table_of_everything(text: Str) -> BrowserTab {
  tab = open_tab("/")
  open_file(tab, text)
  tab.click("Use these links")
  tab.visit("/?path=Category:Everything&going=down")
  tab
}

test "1,000 marks among 24,000 links get a plan" {
  set_time_limit(3m)
  var lines = large_list().lines().map(line => "{line}")
  for at in 0..2000 { lines[at] = "Odd {lines[at]}" }
  tab = open_table_of_everything(lines.join("\n"))
  tab.type("Search", "Odd")
  for label in ["Tick 1,000 matches", "Mark as wrong"] { tab.click(label) }
  expect tab.is_visible("Cutting 2 links ends 1,000 marks") and tab.count(css(".choice")) == 40
  expect tab.is_visible("9,000 unmarked articles would leave")
  lock_proposed(tab, "Topic 2 → Chain 2.0")
  tab.click("Cut 2 links")
  expect tab.is_visible("1,000 ended") and tab.is_visible("No article is under it.")
}

test "a plan can have 12,000 links" {
  set_time_limit(3m)
  routes = List.filled_by(12_000, at => "Article {at / 12} > Way {at} > Everything")
  tab = open_table_of_everything(routes.join("\n"))
  for label in ["Tick all", "Mark as wrong"] { tab.click(label) }
  expect tab.is_visible("Cutting 12,000 links ends 1,000 marks")
  lock_proposed(tab, "Article 0 → Way 0")
  expect tab.is_visible("11,999 other categories would lose articles")
  tab.click("Why not fewer?")
  expect tab.has_text(css(".why"), "These 12,000 routes share no unlocked link")
  tab.click("Cut 12,000 links")
  expect tab.is_visible("1,000 ended")
  tab.click("Undo")
  for label in ["Tick all", "Keep"] { tab.click(label) }
  expect tab.is_visible("1,000 held by locks")
}

test "sparing 1,000 articles' own categories can take 11,500 links" {
  set_time_limit(3m)
  own = List.filled_by(1000, at => "Article {at} > Hub {at % 100}")
  ways = List.filled_by(11_500, at => "Hub {at % 100} > Way {at} > Everything")
  tab = open_table_of_everything((own + ways).join("\n"))
  for label in ["Tick all", "Mark as wrong"] { tab.click(label) }
  expect tab.is_visible("Cutting 1,000 links ends 1,000 marks")
  tab.click(sparing_box)
  tab.click("Cut 11,500 links")
  expect tab.is_visible("1,000 ended")
}

test "a chain too long to draw can still be cut" {
  set_time_limit(3m)
  tab = open_tab("/")
  open_file(tab, List.filled_by(450, at => "Level {at}").join(" > "))
  tab.click("Use these links")
  expect tab.is_visible("These routes have too many links to draw.")
  expect tab.texts(css(".branch .name"))[0] == "Level 1"
  tab.click("Mark as wrong")
  expect proposed(tab) == ["Level 0 → Level 1"]
}
