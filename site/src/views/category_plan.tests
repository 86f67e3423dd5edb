import test_tabs { BrowserTab, css, open_tab }
import ../helpers {
  badges, flip_ticks, lock_proposed, losses_shown, mark, open_file, open_teaspoon_marked, proposed,
  tab_counts, use_links, volcanoes,
}

with test_tabs

fn heading(tab: BrowserTab) -> Text { tab.texts(css(".plan h2"))[0] }

fn counts(tab: BrowserTab) -> List<Text> { tab.texts(css(".mark-counts .badge")) }

fn offers_cut(tab: BrowserTab) -> Bool { tab.count(css("#cut")) > 0 }

fn open_22_marks() -> BrowserTab {
  tab = open_tab(volcanoes)
  expect heading(tab) == "Nothing is marked yet" and not offers_cut(tab)
  tab.click("Tick all")
  flip_ticks(tab, [
    "Andisol", "Basalt", "Krakatoa", "Mount Etna", "Mount Fuji", "Obsidian", "Olympus Mons",
    "Pumice", "Sulfur",
  ])
  tab.click("Mark as wrong")
  tab
}

fn expect_two_links(tab: BrowserTab) {
  expect tab_counts(tab)[0] == "Wrong (22)" and heading(tab) == "Cutting 2 links ends 22 marks"
  expect proposed(tab).sorted()
    == ["Crops of volcanic soil → Volcanic soil", "Volcanic rocks → Volcanoes"]
  expect tab.is_visible("4 unmarked articles would leave") and offers_cut(tab)
  expect tab.texts(css(".leaver a")) == ["Basalt", "Obsidian", "Pumice", "Sulfur"]
  expect tab.is_visible("Volcanoes would go from 31 articles to 5.")
}

test "two links end the sample's 22 marks, also after Undo and Redo, or a reload" {
  set_time_limit(3m)
  tab = open_22_marks()
  expect_two_links(tab)
  tab.click("Undo")
  expect tab_counts(tab)[0] == "Wrong (0)" and not offers_cut(tab)
  tab.click("Redo")
  expect_two_links(tab)
  tab.reload()
  expect_two_links(tab)
}

test "keeping Basalt moves the plan to three links that harm nothing, and Cut is one step" {
  set_time_limit(3m)
  tab = open_22_marks()
  tab.click("Keep Basalt")
  three: List<Text> = [
    "Blades → Category:Obsidian",
    "Crops of volcanic soil → Volcanic soil",
    "Silver → Volcanic ores",
  ]
  expect proposed(tab).sorted() == three and tab.is_visible("No unmarked article would leave")
  expect tab.is_visible("Volcanoes would go from 31 articles to 9.")
  expect tab.is_visible("7 other categories would lose articles")
  expect losses_shown(tab) == [
    "Volcanic rocks: 13 articles", "Category:Obsidian: 11 articles", "Volcanic glass: 11 articles",
    "Volcanic ores: 11 articles", "Volcanic ash: 10 articles", "Volcanic eruptions: 10 articles",
    "Volcanic soil: 10 articles",
  ]

  tab.click("Cut 3 links")
  expect badges(tab) == List.filled(22, "Ended")
  expect heading(tab) == "Nothing is left to cut" and counts(tab) == ["22 ended"]
  expect not offers_cut(tab) and tab.texts(css(".row-link")).size == 9
  tab.click("Cut (3)")
  expect tab.texts(css(".worklist .link-name")).sorted() == three
  tab.visit("/?path=Category:Spoons&going=down")
  expect tab.texts(css(".row-link")).has("Teaspoon")
}

test "a marked article that's kept is named as held, and the plan covers the rest" {
  set_time_limit(3m)
  tab = open_22_marks()
  for label in ["Keep Basalt", "Cut 3 links", "Undo"] { tab.click(label) }
  expect tab_counts(tab) == ["Wrong (22)", "Locked (2)", "Cut (0)"]
  flip_ticks(tab, ["Werewolf"])
  tab.click("Keep")
  expect tab.texts(css(".held-name")) == ["Werewolf"]
  expect counts(tab) == ["21 covered", "1 held by locks"]
  expect proposed(tab).sorted() == [
    "Blades → Category:Obsidian",
    "Crops of volcanic soil → Volcanic soil",
    "Silverware → Silver",
  ]
  expect tab.is_visible("Volcanoes would go from 31 articles to 10.")

  tab.click(css(".held-name"))
  expect tab.texts(css(".held .link-name")) == [
    "Werewolf → Silver in folklore", "Silver in folklore → Silver", "Silver → Volcanic ores",
    "Volcanic ores → Volcanic rocks", "Volcanic rocks → Volcanoes",
  ]
  tab.click(css(".held [aria-label='Unlock Silver → Volcanic ores']"))
  expect heading(tab) == "Cutting 3 links ends 22 marks" and tab.count(css(".held")) == 0
}

const last_lines = "Ladle > Spoons\nBasalt > Volcanoes"

fn open_nested_marks() -> BrowserTab {
  tab = open_tab("/")
  use_links(
    tab,
    "Teaspoon > Spoons > Cutlery > Volcanoes\nTeaspoon > Teaware > Volcanoes\n{last_lines}",
  )
  mark(tab, "Teaspoon|Category:Teaware|Category:Volcanoes")
  mark(tab, "Category:Spoons|Category:Cutlery|Category:Volcanoes")
  tab.visit(volcanoes)
  tab
}

test "a marked category counts too, and a mark that has left the links is counted apart" {
  set_time_limit(3m)
  tab = open_nested_marks()
  expect proposed(tab).sorted() == ["Spoons → Cutlery", "Teaware → Volcanoes"]
  expect tab.texts(css(".leaver a")) == ["Ladle"]
  expect tab.is_visible("Volcanoes would go from 3 articles to 1.")
  expect losses_shown(tab) == ["Cutlery: 2 articles"]
  tab.click(css(".loser"))
  expect tab.texts(css(".lost-articles")) == ["Ladle · Teaspoon"]
  tab.click("Why not fewer?")
  expect tab.texts(css(".why li")).sorted()
    == ["Spoons → Cutlery → Volcanoes", "Teaspoon → Teaware → Volcanoes"]

  use_links(tab, "Spoons > Cutlery > Volcanoes\n{last_lines}")
  expect counts(tab) == ["1 covered", "1 not in these links"]
  expect proposed(tab) == ["Spoons → Cutlery"]
  use_links(tab, last_lines)
  expect heading(tab) == "Nothing to cut" and counts(tab) == ["2 not in these links"]
  expect not offers_cut(tab)
}

test "locks hold one mark and then both, and then there's no Cut" {
  set_time_limit(3m)
  tab = open_nested_marks()
  for link in ["Spoons → Cutlery", "Cutlery → Volcanoes"] { lock_proposed(tab, link) }

  expect tab.texts(css(".held-name")) == ["Spoons"]
  expect proposed(tab).sorted() == ["Teaspoon → Spoons", "Teaware → Volcanoes"]
  lock_proposed(tab, "Teaspoon → Spoons")
  expect tab.texts(css(".held-name")) == ["Spoons", "Teaspoon"]
  expect heading(tab) == "No cut can end what’s left" and not offers_cut(tab)
}

const siege_warfare = "/?path=Category:Siege warfare&going=down"

test "each category has its own plan, even where its routes meet a loop" {
  set_time_limit(3m)
  tab = open_teaspoon_marked()
  teaspoon_cut = proposed(tab).sorted()
  tab.visit(siege_warfare)
  flip_ticks(tab, ["Rubber duck", "Bubble bath", "Pumice"])
  tab.click("Mark as wrong")
  expect proposed(tab) == ["Roman engineering → Siege warfare"]
  expect tab.texts(css(".leaver a")) == ["Baths of Caracalla", "Pont du Gard"]
  expect tab.is_visible("No other category would lose an article.")
  tab.click("Keep Pont du Gard")
  expect proposed(tab) == ["Bathing → Roman baths"]
  expect losses_shown(tab) == ["Roman baths: 3 articles", "Roman engineering: 3 articles"]
  tab.visit(volcanoes)
  expect proposed(tab).sorted() == teaspoon_cut and teaspoon_cut.size == 2
}

test "300 articles are marked and unmarked at once" {
  set_time_limit(3m)
  spoons = List.filled_by(300, at => "Spoon {at + 1} > Spoons").join("\n")
  tab = open_tab("/")
  open_file(tab, "{spoons}\nSpoons > Volcanoes\nBasalt > Volcanoes")
  tab.click("Use these links")
  tab.visit(volcanoes)
  tab.type("Search", "Basalt")
  tab.click("Tick 1 match")
  tab.type("Search", "")
  expect tab.is_visible("1 ticked")
  tab.click("Tick all")
  flip_ticks(tab, ["Basalt"])
  tab.click("Mark as wrong")
  expect tab_counts(tab)[0] == "Wrong (300)" and proposed(tab) == ["Spoons → Volcanoes"]
  lock_proposed(tab, "Spoons → Volcanoes")
  expect heading(tab) == "Cutting 300 links ends 300 marks" and tab.is_visible("Cut 300 links")
  for label in ["Tick all", "Unmark"] { tab.click(label) }
  expect tab_counts(tab) == ["Wrong (0)", "Locked (1)", "Cut (0)"]
}

test "the Wrong tab leads to each category's plan, and so does a verdict that has company" {
  set_time_limit(3m)
  tab = open_tab("/")
  in_verdict = css(".verdict .plan-link")
  mark(tab, "Teapot|Category:Teaware")
  mark(tab, "Olympus Mons|Category:Volcanoes")
  expect tab.count(in_verdict) == 0
  tab.visit("/")
  expect tab.count(in_verdict) == 1
  tab.click("Mark as wrong")
  expect tab.texts(css(".worklist .plan-name")) == ["Plan for Teaware", "Plan for Volcanoes"]
  expect tab.texts(css(".worklist .plan-link .muted")) == ["1 mark", "2 marks"]
  tab.click(in_verdict)
  expect heading(tab) == "Cutting 3 links ends 2 marks" and tab.is_focused(css(".plan"))
  tab.click(css(".worklist .plan-name", text: "Plan for Teaware"))
  expect proposed(tab) == ["Teapot → Teaware"] and tab.is_focused(css(".plan"))
  use_links(tab, "Basalt > Volcanoes")
  expect tab.texts(css(".worklist .plan-name")) == ["Plan for Volcanoes"]
}

test "on a phone the plan fits, and its links bring it into view and keep the ticks" {
  set_time_limit(3m)
  tab = open_tab("/")
  tab.resize(390, 800)
  tab.click("Mark as wrong")
  tab.click(css(".worklist .plan-link"))
  expect 0.0 <= tab.bounding_box(css(".plan h2")).y < 700.0
  tab.click("Tick Spork")
  tab.click(css(".stage .plan-link"))
  expect 0.0 <= tab.bounding_box(css(".plan h2")).y < 700.0 and tab.is_visible("1 ticked")
  _ = losses_shown(tab)
  tab.click("Why not fewer?")
  expect not tab.overflows_horizontally(css("html"))
}

test "the keyboard goes from the table to the plan, and on to Cut" {
  set_time_limit(3m)
  tab = open_tab(volcanoes)
  tab.press_in("Tick Teaspoon", "space")
  tab.press_in("Mark as wrong", "enter")
  tab.press_in(css(".stage .plan-link"), "enter")
  expect tab.is_focused(css(".plan"))
  tab.press_in(css(".why summary"), "enter")
  expect tab.texts(css(".why li")).size == 2
  tab.focus(css(".plan"))
  for key in ["tab", "enter", "enter"] { tab.press(key) }
  expect heading(tab) == "Nothing is left to cut" and tab.is_focused(css(".plan"))
}
