import test_tabs { BrowserTab, css, open_tab }
import ../helpers { lock_proposed, mark, open_teaspoon_marked, proposed, use_links }

with test_tabs

test "marking a membership proposes a cut, and previews who else would leave" {
  tab = open_teaspoon_marked()
  expect proposed(tab) == ["Teaspoon → Spoons", "Category:Tea → Crops of volcanic soil"]
  expect tab.count(css(".wire.is-proposed")) == 2 and tab.count(css(".wire.is-cut")) == 0
  expect tab.count(css(".is-proposed[data-link='Teaspoon → Spoons']")) == 1
  expect tab.texts(css(".leaver a"))
    == ["Boston Tea Party", "Earl Grey", "Masala chai", "Samovar", "Tea", "Tea cosy", "Teapot"]
  expect tab.is_visible("7 other articles would leave")
  expect tab.is_visible("Volcanoes would go from 31 articles to 23.")
  tab.click("Teaspoon would also leave 14 other categories")
  expect tab.has_text(
    css(".categories-left"),
    "Spoons · Cutlery · Kitchen utensils · Blades · Silverware",
  )
}

test "every equally small cut shows how many it takes along" {
  tab = open_teaspoon_marked()
  expect tab.texts(css(".choice")) == ["0", "3", "7", "9", "23", "25", "26", "26", "26"]
  tab.click("Choice 4 takes 9 others")
  expect proposed(tab) == ["Spoons → Cutlery", "Category:Tea → Crops of volcanic soil"]

  // The spork is also a fork, and the apostle spoon is silverware, so both stay.
  expect tab.texts(css(".leaver a")) == [
    "Boston Tea Party", "Earl Grey", "Lovespoon", "Masala chai", "Samovar", "Soup spoon", "Tea",
    "Tea cosy", "Teapot",
  ]
  tab.click("Choice 1 takes 0 others")
  expect tab.is_visible("No other article would leave") and tab.count(css(".leaver")) == 0
}

test "the bars leave out an article that an earlier cut took" {
  tab = open_tab("/")
  use_links(tab, "Cup > Cups > Top\nJug > Cups\nMug > Cups")
  tab.click("Mark as wrong")
  expect tab.texts(css(".choice")) == ["0", "2"]
  tab.click("Choice 1 takes 0 others")
  tab.click("Cut 1 link")
  mark(tab, "Jug|Category:Cups|Category:Top")
  expect tab.texts(css(".choice")) == ["0", "1"]
}

test "locking the sound links drives the cut to the three drifts" {
  tab = open_teaspoon_marked()
  lock_proposed(tab, "Teaspoon → Spoons")
  lock_proposed(tab, "Spoons → Cutlery")
  tab.click("Keep Basalt")
  expect proposed(tab) == [
    "Category:Tea → Crops of volcanic soil",
    "Blades → Category:Obsidian",
    "Silver → Volcanic ores",
  ]
  expect tab.is_visible("Cutting 3 links ends it")
  expect tab.is_visible("Volcanoes would go from 31 articles to 11.")
  tab.click("Why not fewer?")
  expect tab.texts(css(".why li")).sorted() == [
    "Teaspoon → Spoons → Cutlery → Blades → Category:Obsidian → Volcanic glass → Volcanic rocks → Volcanoes",
    "Teaspoon → Spoons → Cutlery → Silverware → Silver → Volcanic ores → Volcanic rocks → Volcanoes",
    "Teaspoon → Teaware → Category:Tea → Crops of volcanic soil → Volcanic soil → Volcanic ash → Volcanic eruptions → Volcanoes",
  ]
}

test "the counts allow for earlier cuts" {
  tab = open_teaspoon_marked()
  tab.click("Cut 2 links")
  mark(tab, "Olympus Mons|Category:Volcanoes")
  expect tab.is_visible("Volcanoes would go from 23 articles to 22.")
  expect tab.texts(css(".branch small")) == ["2", "23"]
}

test "an article and its namesake category are told apart in a cut" {
  tab = open_tab("/")
  use_links(tab, "Tea > Category:Tea > Drinks\nTea > Drinks")
  mark(tab, "Tea|Category:Drinks")
  expect proposed(tab) == ["Tea → Category:Tea", "Tea → Drinks"]
  expect tab.attribute(css(".choice:last-child"), "data-tip")
    == "Category:Tea → Drinks; Tea → Drinks"
  tab.click("Choice 2 takes 0 others")
  expect proposed(tab) == ["Category:Tea → Drinks", "Tea → Drinks"]
  tab.click("Why not fewer?")
  expect tab.texts(css(".why li")) == ["Tea → Drinks", "Tea → Category:Tea → Drinks"]
  lock_proposed(tab, "Category:Tea → Drinks")
  expect proposed(tab) == ["Tea → Category:Tea", "Tea → Drinks"]
}

test "Keep holds its article through the cut, and through a later one" {
  tab = open_tab("/")
  use_links(tab, "A > Low > Middle > Top\nB > Low\nC > Middle")
  tab.click("Mark as wrong")
  tab.click("Choice 3 takes 2 others")
  tab.click("Keep B")
  expect proposed(tab) == ["A → Low"]
  tab.click("Cut 1 link")
  mark(tab, "C|Category:Middle|Category:Top")
  expect proposed(tab) == ["C → Middle"]
  tab.click("Cut 1 link")
  tab.click(css("h1 a", text: "Top"))
  expect tab.texts(css(".row-link")) == ["B"]
}

fn numbered(subject: Str, count: Int) -> Text {
  List.filled_by(count, at => "{subject} {at + 1}").join(" > ")
}

test "the cut at eight routes' drifts is shown first, though forty others come before it" {
  set_time_limit(3m)
  subjects: List<Text> = [
    "Spoons", "Knives", "Forks", "Plates", "Kettles", "Saucers", "Ladles", "Whisks",
  ]
  drifts = subjects.map(subject => "{subject} 6 → Volcanoes")
  tab = open_tab("/")
  use_links(tab, subjects.map(it => "Teaspoon > {numbered(it, 6)} > Volcanoes").join("\n"))
  expect tab.texts(css("h1")) == ["Why is Teaspoon filed under Volcanoes?"]
  tab.click("Mark as wrong")
  expect proposed(tab) == drifts
  expect tab.count(css(".choice")) == 40 and tab.count(css(".choice[aria-pressed='true']")) == 1
  lock_proposed(tab, "Whisks 6 → Volcanoes")
  expect proposed(tab) == drifts[..7] + ["Teaspoon → Whisks 1"]
}

test "the cut at a long chain's only drift is shown first" {
  set_time_limit(3m)
  tab = open_tab("/")
  use_links(tab, "Teaspoon > {numbered("Spoons", 55)} > {numbered("Volcanoes", 5)}")
  expect tab.texts(css("h1")) == ["Why is Teaspoon filed under Volcanoes 5?"]
  tab.click("Mark as wrong")
  expect proposed(tab) == ["Spoons 55 → Volcanoes 1"]
  expect tab.count(css(".choice")) == 40 and tab.count(css(".choice[aria-pressed='true']")) == 1
  tab.click("Choice 1 takes 0 others")
  expect proposed(tab) == ["Teaspoon → Spoons 1"]
}
