import test_tabs { BrowserTab, css, open_tab }
import ../helpers { flip_ticks, tab_counts, use_links, volcanoes }

with test_tabs

fn ticked(tab: BrowserTab) -> Text { tab.texts(css(".tick-count"))[0] }

fn marked_rows(tab: BrowserTab) -> List<Text> {
  tab.texts(css("tr:has(.badge) .row-link")).sorted()
}

test "ticks outlast searching, sorting and paging" {
  tab = open_tab(volcanoes)
  expect ticked(tab) == "0 ticked" and tab.is_disabled("Mark as wrong")
  tab.click("Tick Teaspoon")
  tab.type("Search", "mount")
  tab.click("Tick 2 matches")
  tab.type("Search", "")
  expect ticked(tab) == "3 ticked" and tab.is_checked("Tick Teaspoon")
  tab.click("Next page")
  expect tab.is_checked("Tick Mount Etna") and not tab.is_checked("Tick Olympus Mons")
  tab.click(css("th button", text: "Article"))
  expect ticked(tab) == "3 ticked" and tab.is_checked("Tick Mount Fuji")
  tab.click("Tick all")
  expect ticked(tab) == "31 ticked"
  tab.click("Untick all")
  expect ticked(tab) == "0 ticked" and not tab.is_checked("Tick Mount Fuji")
}

test "marking, unmarking and keeping are each one step, and clear the ticks" {
  tab = open_tab(volcanoes)
  flip_ticks(tab, ["Spork", "Teapot", "Werewolf"])
  tab.click("Mark as wrong")
  expect ticked(tab) == "0 ticked" and marked_rows(tab) == ["Spork", "Teapot", "Werewolf"]
  flip_ticks(tab, ["Spork", "Teapot", "Samovar"])
  tab.click("Unmark")
  expect ticked(tab) == "0 ticked" and marked_rows(tab) == ["Werewolf"]
  flip_ticks(tab, ["Basalt", "Sulfur"])
  tab.click("Keep")
  expect ticked(tab) == "0 ticked" and tab_counts(tab) == ["Wrong (1)", "Locked (4)", "Cut (0)"]
  for wrong in [1, 3, 0] {
    tab.click("Undo")
    expect tab_counts(tab) == ["Wrong ({wrong})", "Locked (0)", "Cut (0)"]
  }

  expect tab.is_disabled("Undo")
}

test "a mark under another category isn't shown in this table, or taken back from it" {
  tab = open_tab("/?path=Category:Spoons&going=down")
  tab.click("Tick Teaspoon")
  tab.click("Mark as wrong")
  tab.visit(volcanoes)
  expect marked_rows(tab) == []
  tab.click("Tick all")
  tab.click("Unmark")
  expect tab_counts(tab)[0] == "Wrong (1)"
}

test "going elsewhere clears the ticks, and a page's categories can't be ticked" {
  tab = open_tab(volcanoes)
  tab.click("Tick all")
  tab.click("Climb")
  tab.click("Descend")
  expect ticked(tab) == "0 ticked"
  tab.click("Tick all")
  tab.click(css(".row-link", text: "Teaspoon"))
  tab.back()
  expect ticked(tab) == "0 ticked"
  tab.visit("/?path=Teaspoon")
  expect tab.count(css(".row-link")) > 0 and tab.count(css(".tick, .tick-bar")) == 0
}

test "an article that leaves the category loses its tick for good, and the others keep theirs" {
  (tab, other) = (open_tab("/"), open_tab("/"))
  use_links(tab, "Cup > Top\nJug > Top\nMug > Top")
  tab.visit("/?path=Category:Top&going=down")
  flip_ticks(tab, ["Cup", "Jug"])
  use_links(other, "Pot > Pots\nMug > Top\nJug > Top\nCup > Pots")
  expect ticked(tab) == "1 ticked"
  other.click("Undo")
  expect ticked(tab) == "1 ticked" and not tab.is_checked("Tick Cup")
  tab.click("Mark as wrong")
  expect marked_rows(tab) == ["Jug"]
}

test "articles are ticked and marked by keyboard, and the focus stays in the bar" {
  tab = open_tab(volcanoes)
  tab.press_in("Tick Teaspoon", "space")
  tab.press_in("Mark as wrong", "enter")
  expect marked_rows(tab) == ["Teaspoon"] and tab.is_focused(css(".tick-bar"))
  tab.press("tab")
  expect tab.is_focused("Tick all")
}

test "a search matches the drifts as well as the names" {
  tab = open_tab(volcanoes)
  tab.type("Search", "obsidian")
  by_drift: List<Text> = [
    "Soup spoon", "Lovespoon", "Spork", "Pastry fork", "Butter knife", "Steak knife", "Ice skate",
    "Macuahuitl",
  ]
  expect tab.texts(css(".row-link")) == by_drift + ["Obsidian"]
  expect tab.texts(css(".drift-names")) == List.filled(8, "Blades → Category:Obsidian")
  tab.click("Tick 9 matches")
  expect ticked(tab) == "9 ticked"
}
