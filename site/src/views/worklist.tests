import test_tabs { BrowserTab, css, open_tab }
import ../helpers { use_links }

with test_tabs

// Marks the teapot and then the teaspoon as wrongly under Hot drinks.
fn open_two_marks() -> BrowserTab {
  tab = open_tab("/")
  for article in ["Teapot", "Teaspoon"] {
    tab.visit("/?path={article}|Category:Teaware|Category:Tea|Category:Hot drinks")
    tab.click("Mark as wrong")
  }

  tab
}

test "each mark says what it needs, and one cut can end several" {
  tab = open_two_marks()
  expect tab.texts(css(".worklist a")) == ["Teapot → Hot drinks", "Teaspoon → Hot drinks"]
  expect tab.texts(css(".worklist .badge")) == ["1 to cut", "1 to cut"]
  tab.click("Choice 2 takes 3 others")
  tab.click("Keep Teapot")
  expect tab.texts(css(".worklist .badge")) == ["Held by locks", "1 to cut"]
  tab.click("Locked (3)")
  expect tab.texts(css(".worklist .link-name"))
    == ["Teaware → Category:Tea", "Category:Tea → Hot drinks", "Teapot → Teaware"]
  tab.click("Undo")
  tab.click("Cut 1 link")
  tab.click("Wrong (2)")
  expect tab.texts(css(".worklist .badge")) == ["Ended", "Ended"]
  tab.click("Teapot → Hot drinks")
  expect tab.is_visible("Teapot is no longer under Hot drinks.")
}

test "unmarking a membership withdraws its proposal" {
  tab = open_two_marks()
  tab.click("Unmark Teaspoon → Hot drinks")
  expect tab.texts(css(".worklist a")) == ["Teapot → Hot drinks"]
  expect tab.is_visible("Mark as wrong") and tab.count(css(".wire.is-proposed")) == 0
}

test "the cuts can be copied as edits, and the other links downloaded" {
  tab = open_two_marks()
  tab.click("Cut 1 link")
  tab.click("Cut (1)")
  tab.click("Copy the edits")
  expect tab.copied() == "* Remove [[:Teaspoon]] from [[:Category:Teaware]]\n"
  tab.click("Download what’s left")
  lines = tab.downloads()[0].text()
  expect lines.contains("Teapot [[Category:Teaware]]")
    and lines.contains("Teaspoon [[Category:Spoons]]")
  expect not lines.contains("Teaspoon [[Category:Teaware]]")
}

test "the marks of an article and its namesake are told apart, even once they've left the links" {
  tab = open_tab("/")
  use_links(tab, "Tea > Category:Tea > Drinks\nTea > Drinks")
  for page in ["Tea", "Category:Tea"] {
    tab.visit("/?path={page}|Category:Drinks")
    tab.click("Mark as wrong")
  }

  expect tab.texts(css(".worklist a")) == ["Tea → Drinks", "Category:Tea → Drinks"]
  use_links(tab, "Penguin > Tuxedos")
  expect tab.texts(css(".worklist li .muted")) == ["Tea → Drinks", "Category:Tea → Drinks"]
  tab.click("Unmark Tea → Drinks")
  expect tab.count(css(".worklist li")) == 1
}
