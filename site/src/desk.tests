import test_tabs { BrowserTab, css, open_tab }
import ./helpers { open_teaspoon_marked, proposed, sparing_box, use_links }

with test_tabs

test "Undo and Redo go back and forth over a lock" {
  tab = open_tab("/")
  expect tab.is_disabled("Undo") and tab.is_disabled("Redo")
  tab.click(css(".step [aria-label='Lock Spoons → Cutlery']"))
  tab.click("Undo")
  expect tab.count(css(".wire.is-locked")) == 0 and tab.is_disabled("Undo")
  tab.click("Redo")
  expect tab.count(css(".wire.is-locked")) == 1
  tab.press("ctrl+z")
  expect tab.count(css(".wire.is-locked")) == 0
  tab.press("ctrl+shift+z")
  expect tab.count(css(".wire.is-locked")) == 1
}

test "one Undo takes back a whole cut" {
  tab = open_teaspoon_marked()
  tab.click("Cut 2 links")
  expect tab.count(css(".wire.is-cut")) == 2
  tab.click("Undo")
  expect tab.count(css(".wire.is-cut")) == 0 and proposed(tab).size == 2
}

test "Undo goes back exactly 100 changes" {
  set_time_limit(3m)
  tab = open_tab("/")
  for _ in 0..101 { tab.click(sparing_box) }
  for _ in 0..100 {
    expect not tab.is_disabled("Undo")
    tab.click("Undo")
  }

  expect tab.is_disabled("Undo") and tab.is_checked(sparing_box)
}

test "two tabs keep each other's locks, and neither can undo the other's" {
  (first, second) = (open_tab("/"), open_tab("/"))
  first.click(css(".step [aria-label='Lock Spoons → Cutlery']"))
  second.click(css(".step [aria-label='Lock Cutlery → Blades']"))
  expect first.count(css(".wire.is-locked")) == 2 and second.count(css(".wire.is-locked")) == 2
  expect first.is_disabled("Undo")
  second.click("Undo")
  expect first.texts(css(".step.is-locked p")) == ["Spoons is in Cutlery"]
}

fn saved_book(tab: BrowserTab) -> Workbook {
  stored = tab.stored(:local, "workbook") else panic("she has made a change")
  workbook.load(stored) else panic("the page saved this")
}

// The decisions that one workbook has, and the next one lacks.
fn dropped(before: Workbook, after: Workbook) -> List<Text> {
  locks = before.locked.difference(after.locked).map(it => "lock {it.page.name}")
  cuts = before.cut.difference(after.cut).map(it => "cut {it.page.name}")
  marks = before.wrong.filter(it => not after.wrong.has(it)).map(it => "mark {it.page.name}")
  locks + cuts + marks
}

test "each of the page's buttons takes back no decision but its own" {
  set_time_limit(3m)
  tab = open_tab("/")
  staying = "Cup > Top\nJug > Top\nMug > Top\nPot > Pots > Top\nUrn > Pots\nVat > Top"
  use_links(tab, "{staying}\nBox > Top\nTin > Top")

  // Box and Tin will leave the list, and their decisions have to stay too.
  for page in ["Cup", "Jug", "Box"] {
    tab.visit("/?path={page}|Category:Top")
    for label in ["Mark as wrong", "Cut 1 link"] { tab.click(label) }
  }

  for page in ["Mug", "Vat", "Tin"] {
    tab.visit("/?path={page}|Category:Top")
    tab.click(css(".step button"))
  }

  var before = saved_book(tab)
  expect (before.wrong.size, before.cut.size, before.locked.size) == (3, 3, 3)
  use_links(tab, staying)
  tab.visit("/?path=Pot|Category:Pots|Category:Top")
  presses: List<(Text, List<Text>)> = [
    ("Mark as wrong", []),
    (sparing_box, []),
    (sparing_box, []),
    ("Keep Urn", []),
    ("Lock Pot → Pots", []),
    ("Unlock Pot → Pots", ["lock Pot"]),
    ("Cut 1 link", []),
    ("Unmark Cup → Top", ["mark Cup"]),
    ("Cut (3)", []),
    ("Restore Jug → Top", ["cut Jug"]),
    ("Locked (5)", []),
    ("Unlock Tin → Top", ["lock Tin"]),
    ("Top", []),
    ("Tick Jug", []),
    ("Unmark", ["mark Jug"]),
    ("Tick all", []),
    ("Mark as wrong", []),
    ("Cut 1 link", []),
    ("Tick all", []),
    ("Keep", []),
    ("Tick all", []),
    ("Unmark", ["mark Mug", "mark Urn", "mark Vat"]),
  ]

  for (label, taken_back) in presses {
    in_bench = css(".bench [aria-label=\"{label}\"]")
    if label == "Top" {
      tab.click(css("h1 a", text: label))
    } else if tab.count(in_bench) > 0 {
      tab.click(in_bench)
    } else {
      tab.click(label)
    }

    after = saved_book(tab)
    expect dropped(before, after).sorted() == taken_back
    before = after
  }
}
