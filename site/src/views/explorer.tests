import test_tabs { BrowserTab, css, open_tab }
import ../helpers { use_links }

with test_tabs

fn rows(tab: BrowserTab) -> List<Text> { tab.texts(css(".branch .name")) }

fn pick(tab: BrowserTab, name: Str) { tab.click(css(".branch .name", text: name)) }

test "each step of a climb asks a new question, and Back returns to the last" {
  tab = open_tab("/?path=Banana")
  for name in ["Crescent-shaped foods", "Crescents", "Phases of the Moon"] { pick(tab, name) }
  expect rows(tab) == ["Crescent-shaped foods", "Crescents", "Phases of the Moon", "Moon"]
  expect tab.texts(css(".branch small")) == ["2", "3", "5", "6"]
  expect tab.texts(css(".branch.drifts .name")) == ["Phases of the Moon"]
  expect tab.texts(css("h1")) == ["Why is Banana filed under Phases of the Moon?"]
  tab.back()
  expect tab.texts(css("h1")) == ["Why is Banana filed under Crescents?"]
}

test "an article that a category has by several routes counts once" {
  // Cutlery has three articles of its own, five spoons and two forks, and the spork is both.
  tab = open_tab("/?path=Category:Kitchen utensils&going=down")
  expect rows(tab) == ["Cutlery", "Spoons", "Whisk"]
  expect tab.texts(css(".branch small"))[..2] == ["9", "5"]
}

test "turning round keeps the question, and descends from its category" {
  tab = open_tab("/?path=Banana|Category:Crescent-shaped foods|Category:Crescents")
  tab.click("Descend")
  expect tab.texts(css("h1")) == ["Why is Banana filed under Crescents?"]
  expect rows(tab) == ["Crescent-shaped foods", "Banana", "Croissant", "Fertile Crescent"]
  pick(tab, "Croissant")
  expect tab.texts(css("h1")) == ["Why is Croissant filed under Crescents?"]
}

test "a loop is named, and leads no further" {
  tab = open_tab("/?path=Category:Bathing&going=up")
  pick(tab, "Roman baths")
  pick(tab, "Bathing")
  expect rows(tab) == ["Roman baths", "Bathing", "Roman engineering"]
  expect tab.texts(css(".branch small")) == ["4", "loop", "5"]
  expect tab.texts(css("h1")) == ["Why is Bathing filed under Roman baths?"]
}

test "a cut link stays in the tree, but nothing is reached through it" {
  tab = open_tab("/?path=Banana|Category:Crescent-shaped foods|Category:Crescents")
  tab.click("Mark as wrong")
  tab.click("Cut 1 link")
  expect rows(tab) == ["Crescent-shaped foods"] and tab.texts(css(".branch small")) == ["cut"]
}

test "the far end of a long chain can still be read and picked" {
  tab = open_tab("/")
  use_links(tab, List.filled_by(25, level => "Level {level}").join(" > "))
  expect not tab.overflows_horizontally(css(".branch .name", text: "Level 23"))
  pick(tab, "Level 23")
  expect tab.texts(css("h1")) == ["Why is Level 0 filed under Level 23?"]
  tab.click(css(".branches [aria-label='Lock Level 22 → Level 23']"))
  expect tab.texts(css(".branch.is-locked .name")) == ["Level 23"]
}
