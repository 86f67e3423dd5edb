import test_tabs { BrowserTab, css, open_tab }
import ./helpers { tab_counts, type_links, use_links }

with test_tabs

test "the page opens on why a teaspoon is under Volcanoes" {
  tab = open_tab("/")
  expect tab.texts(css("h1")) == ["Why is Teaspoon filed under Volcanoes?"]
  expect tab.texts(css(".answer"))
    == ["Nobody put it there. It’s inherited through 7 links, and the subject drifts at 1 of them."]
  expect tab.texts(css(".step p")) == [
    "Teaspoon is in Spoons",
    "Spoons is in Cutlery",
    "Cutlery is in Blades",
    "Blades is in Category:Obsidian",
    "Category:Obsidian is in Volcanic glass",
    "Volcanic glass is in Volcanic rocks",
    "Volcanic rocks is in Volcanoes",
  ]
  expect tab.texts(css(".step.drifts p")) == ["Blades is in Category:Obsidian"]
}

test "an address names the route to explain" {
  tab = open_tab("/?path=Category:Cutlery|Category:Spoons|Lovespoon&going=down")
  expect tab.texts(css("h1")) == ["Why is Lovespoon filed under Cutlery?"]
  expect tab.has_text(css(".answer"), "through 2 links, and each of them keeps to the subject.")
  expect tab.texts(css(".step small"))[1] == "Spork is filed on both sides."
  tab.visit("/?path=Spork|Category:Forks")
  expect tab.texts(css(".answer")) == ["Someone filed it there directly."]
}

test "the map draws every route, and shows the drifts" {
  tab = open_tab(
    "/?path=Butter knife|Category:Cutlery|Category:Silverware|Category:Silver|Category:Volcanic ores|Category:Volcanic rocks"
  )
  expect tab.texts(css(".page-card")).sorted() == [
    "Blades", "Butter knife", "Cutlery", "Obsidian", "Silver", "Silverware", "Volcanic glass",
    "Volcanic ores", "Volcanic rocks",
  ]
  expect tab.count(css(".wire")) == 9 and tab.count(css(".wire.is-followed")) == 5
  expect tab.count(css(".wire.drifts")) == 2
  expect tab.count(css(".drifts[data-link='Blades → Category:Obsidian']")) == 1
  expect tab.count(css(".drifts[data-link='Silver → Volcanic ores']")) == 1
}

test "the map has the category above the page" {
  tab = open_tab("/")
  top = tab.bounding_box(css(".page-card", text: "Volcanoes"))
  bottom = tab.bounding_box(css(".page-card", text: "Teaspoon"))
  expect top.height > 0.0 and top.y + top.height < bottom.y
}

test "a link is locked on the map or in the steps, and stays locked after a reload" {
  tab = open_tab("/")
  tab.click(css(".knob [aria-label='Lock Teaware → Category:Tea']"))
  tab.click(css(".step [aria-label='Lock Spoons → Cutlery']"))
  tab.reload()
  expect tab.count(css(".wire.is-locked")) == 2
  expect tab.texts(css(".step.is-locked p")) == ["Spoons is in Cutlery"]
  tab.press_in(css(".knob [aria-label='Unlock Spoons → Cutlery']"), "enter")
  expect tab.attribute(css(".wire.is-locked"), "data-link") == "Teaware → Category:Tea"
}

test "Undo and Redo go back and forth over a lock" {
  tab = open_tab("/")
  expect tab.is_disabled("Undo") and tab.is_disabled("Redo")
  tab.click(css(".step [aria-label='Lock Spoons → Cutlery']"))
  tab.click("Undo")
  expect tab.count(css(".wire.is-locked")) == 0 and tab.is_disabled("Undo")
  tab.click("Redo")
  expect tab.count(css(".wire.is-locked")) == 1
  tab.press("ctrl+z")
  expect tab.count(css(".wire.is-locked")) == 0
  tab.press("ctrl+shift+z")
  expect tab.count(css(".wire.is-locked")) == 1
}

test "two tabs keep each other's locks, and neither can undo the other's" {
  (first, second) = (open_tab("/"), open_tab("/"))
  first.click(css(".step [aria-label='Lock Spoons → Cutlery']"))
  second.click(css(".step [aria-label='Lock Cutlery → Blades']"))
  expect first.count(css(".wire.is-locked")) == 2 and second.count(css(".wire.is-locked")) == 2
  expect first.is_disabled("Undo")
  second.click("Undo")
  expect first.texts(css(".step.is-locked p")) == ["Spoons is in Cutlery"]
}

test "the page fits a phone" {
  tab = open_tab("/")
  tab.resize(390, 800)
  tab.click("Mark as wrong")
  expect not tab.overflows_horizontally(css("html"))
  tab.click(css("h1 a", text: "Volcanoes"))
  expect not tab.overflows_horizontally(css("html"))
}

test "a reload asks first if links have been typed and not used" {
  tab = open_tab("/")
  type_links(tab, "Penguin > Tuxedos")
  tab.reload()
  expect tab.browser_messages() == ["Leave site?"]
}

test "the page says that her work isn't saved, for as long as it isn't" {
  tab = open_tab("/")
  tab.set_storage_full(true)
  use_links(tab, "Penguin > Tuxedos > Opera")
  tab.click("Mark as wrong")
  expect tab.has_text(css("body"), "couldn’t save")
  tab.set_storage_full(false)
  tab.click("Cut 1 link")
  expect not tab.has_text(css("body"), "couldn’t save")
}

test "the page says so if it can't read her saved work" {
  tab = open_tab("/")
  tab.store(:local, "workbook", "\{\"text\":")
  tab.reload()
  expect tab.has_text(css("body"), "Your saved work couldn’t be read")
  tab.click("Mark as wrong")
  expect tab.stored(:local, "workbook.unread") == "\{\"text\":"
}

test "a draft says so if it would replace links that were saved after it began" {
  (first, second) = (open_tab("/"), open_tab("/"))
  type_links(first, "Penguin > Tuxedos")
  expect not first.has_text(css("dialog"), "have changed since")
  use_links(second, "Banana > Crescents")
  expect first.has_text(css("dialog"), "have changed since")
}

type Work = nothing | mark | links | draft | closed_draft | canceled_draft

// All that she has made, as the page shows it. This leaves the dialog open.
fn work_shown(tab: BrowserTab) -> (List<Text>, Text) {
  if tab.count(css("dialog")) == 0 { tab.click("Paste links") }
  (tab_counts(tab), tab.value("Links"))
}

test "a reload asks first just when it would lose something" {
  set_time_limit(3m)
  (work, is_full) = (each(Work.all), each(false, true))
  tab = open_tab("/")
  tab.set_storage_full(is_full)
  match work {
    :nothing => {}
    :mark => tab.click("Mark as wrong")
    :links => use_links(tab, "Penguin > Tuxedos")
    :draft | :closed_draft | :canceled_draft => {
      type_links(tab, "Penguin > Tuxedos")
      if work == :canceled_draft { tab.click("Cancel") }
      if work == :closed_draft {
        for _ in 0..2 { tab.press("escape") }
      }
    }
  }

  // Moving about the page loses nothing.
  if tab.count(css("dialog")) == 0 { tab.click(css("a.root")) }
  expect tab.browser_messages() == []

  before = work_shown(tab)
  tab.reload()
  expect tab.browser_messages() == if work_shown(tab) == before { [] } else { ["Leave site?"] }
}
