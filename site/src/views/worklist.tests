import test_tabs { BrowserTab, css, open_tab }
import ../helpers { badges, mark, tab_counts, use_links }

with test_tabs

// Marks the teapot and then the teaspoon as wrongly under Hot drinks.
fn open_two_marks() -> BrowserTab {
  tab = open_tab("/")
  for article in ["Teapot", "Teaspoon"] {
    mark(tab, "{article}|Category:Teaware|Category:Tea|Category:Hot drinks")
  }

  tab
}

test "each mark says what it needs, and one cut can end several" {
  tab = open_two_marks()
  expect tab.texts(css(".worklist li a")) == ["Teapot → Hot drinks", "Teaspoon → Hot drinks"]
  expect badges(tab) == ["1 to cut", "1 to cut"]
  tab.click("Choice 2 takes 3 others")
  tab.click("Keep Teapot")
  expect badges(tab) == ["Held by locks", "1 to cut"]
  tab.click("Locked (3)")
  expect tab.texts(css(".worklist .link-name"))
    == ["Teaware → Category:Tea", "Category:Tea → Hot drinks", "Teapot → Teaware"]
  tab.click("Undo")
  tab.click("Cut 1 link")
  tab.click("Wrong (2)")
  expect badges(tab) == ["Ended", "Ended"]
  tab.click("Teapot → Hot drinks")
  expect tab.is_visible("Teapot is no longer under Hot drinks.")
}

test "unmarking a membership withdraws its proposal" {
  tab = open_two_marks()
  tab.click("Unmark Teaspoon → Hot drinks")
  expect tab.texts(css(".worklist li a")) == ["Teapot → Hot drinks"]
  expect tab.is_visible("Mark as wrong") and tab.count(css(".wire.is-proposed")) == 0
}

test "the cuts can be copied as edits, and the other links downloaded" {
  tab = open_two_marks()
  tab.click("Cut 1 link")
  tab.click("Cut (1)")
  tab.click("Copy the edits")
  expect tab.copied() == "* Remove [[:Teaspoon]] from [[:Category:Teaware]]\n"
  tab.click("Download what’s left")
  lines = tab.downloads()[0].text()
  expect lines.contains("Teapot [[Category:Teaware]]")
    and lines.contains("Teaspoon [[Category:Spoons]]")
  expect not lines.contains("Teaspoon [[Category:Teaware]]")
}

test "the marks of an article and its namesake are told apart, even once they've left the links" {
  tab = open_tab("/")
  use_links(tab, "Tea > Category:Tea > Drinks\nTea > Drinks")
  for page in ["Tea", "Category:Tea"] { mark(tab, "{page}|Category:Drinks") }

  expect tab.texts(css(".worklist li a")) == ["Tea → Drinks", "Category:Tea → Drinks"]
  use_links(tab, "Penguin > Tuxedos")
  expect tab.texts(css(".worklist li .muted")) == ["Tea → Drinks", "Category:Tea → Drinks"]
  tab.click("Unmark Tea → Drinks")
  expect tab.count(css(".worklist li")) == 1
}

pub fn lock_step(tab: BrowserTab, path: Str, link: Str) {
  tab.visit("/?path={path}")
  tab.click(css(".step [aria-label='Lock {link}']"))
}

pub fn expect_locks(tab: BrowserTab, listed: [Text], unlisted: [Text]) {
  tab.click("Locked ({listed.size + unlisted.size})")
  expect tab.texts(css(".worklist li > :first-child")) == listed + unlisted
  expect tab.texts(css(".worklist li .muted")) == unlisted
  expect badges(tab) == List.filled(unlisted.size, "Not in these links")
}

const by_cutlery = "Teaspoon > Spoons > Cutlery > Volcanoes"

fn open_unlisted_lock() -> BrowserTab {
  tab = open_tab("/")
  use_links(tab, by_cutlery)
  lock_step(tab, "Category:Spoons|Category:Cutlery", "Spoons → Cutlery")
  use_links(tab, "Teaspoon > Spoons > Eating utensils > Volcanoes")
  tab
}

test "a lock is still listed when its link has left the list, and applies when it's back" {
  tab = open_unlisted_lock()
  expect_locks(tab, [], ["Spoons → Cutlery"])
  tab.reload()
  expect_locks(tab, [], ["Spoons → Cutlery"])
  use_links(tab, by_cutlery)
  expect_locks(tab, ["Spoons → Cutlery"], [])
}

test "such a lock can be unlocked, and Undo takes that back" {
  tab = open_unlisted_lock()
  tab.click("Locked (1)")
  tab.click("Unlock Spoons → Cutlery")
  expect_locks(tab, [], [])
  tab.click("Undo")
  expect_locks(tab, [], ["Spoons → Cutlery"])
  tab.click("Unlock Spoons → Cutlery")
  use_links(tab, by_cutlery)
  expect_locks(tab, [], [])
  expect tab.count(css(".step [aria-label='Lock Spoons → Cutlery']")) == 1
}

test "such locks come last, keep their order, and are told apart from their namesakes'" {
  tab = open_tab("/")
  use_links(tab, "Cup > Drinks\nTea > Drinks\nJug > Drinks\nCategory:Tea > Drinks")
  for page in ["Cup", "Tea", "Jug", "Category:Tea"] {
    lock_step(tab, "{page}|Category:Drinks", "{page} → Drinks")
  }

  use_links(tab, "Category:Tea > Drinks")
  expect_locks(tab, ["Category:Tea → Drinks"], ["Cup → Drinks", "Tea → Drinks", "Jug → Drinks"])
  use_links(tab, "Penguin > Tuxedos")
  tab.click("Unlock Cup → Drinks")
  expect_locks(tab, [], ["Tea → Drinks", "Jug → Drinks", "Category:Tea → Drinks"])
}

test "every lock is listed once, whichever of their links a list has" {
  set_time_limit(3m)
  pages: List<Text> = ["Cup", "Tea", "Category:Tea"]
  links = pages.map(page => "{page} → Drinks")
  tab = open_tab("/")
  use_links(tab, links.join("\n"))
  for at, page in pages { lock_step(tab, "{page}|Category:Drinks", links[at]) }
  for bits in 0..8 {
    listed = [0, 1, 2].filter(at => (bits >> at) % 2 == 1).map(at => links[at])
    use_links(tab, "Penguin > Tuxedos\n{listed.join("\n")}")
    expect_locks(tab, listed, links.filter(link => not listed.has(link)))
  }
}

test "a cut stays when its membership is unmarked" {
  tab = open_tab("/")
  use_links(tab, "Teaspoon > Spoons > Volcanoes")
  tab.click("Mark as wrong")
  tab.click("Cut 1 link")
  tab.click("Unmark Teaspoon → Volcanoes")
  for _ in 0..2 {
    expect tab_counts(tab) == ["Wrong (0)", "Locked (0)", "Cut (1)"]
    expect tab.is_visible("Teaspoon is no longer under Volcanoes.")
    tab.reload()
  }
}
