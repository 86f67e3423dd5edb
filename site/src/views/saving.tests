import test_tabs { BrowserTab, css, open_tab }
import ../helpers { proposed, tab_counts, type_links, use_links }

with test_tabs

test "the page still works when the browser won't save" {
  tab = open_tab("/")
  tab.set_storage_full(true)
  use_links(tab, "Penguin > Tuxedos > Opera")
  tab.click("Mark as wrong")
  expect proposed(tab) == ["Tuxedos → Opera"]
}

test "the page says that her work isn't saved, for as long as it isn't" {
  tab = open_tab("/")
  tab.set_storage_full(true)
  use_links(tab, "Penguin > Tuxedos > Opera")
  tab.click("Mark as wrong")
  expect tab.has_text(css("body"), "couldn’t save")
  tab.set_storage_full(false)
  tab.click("Cut 1 link")
  expect not tab.has_text(css("body"), "couldn’t save")
}

test "the page says so if it can't read her saved work" {
  tab = open_tab("/")
  tab.store(:local, "workbook", "\{\"text\":")
  tab.reload()
  expect tab.has_text(css("body"), "Your saved work couldn’t be read")
  tab.click("Mark as wrong")
  expect tab.stored(:local, "workbook.unread") == "\{\"text\":"
}

test "a reload asks first if links have been typed and not used" {
  tab = open_tab("/")
  type_links(tab, "Penguin > Tuxedos")
  tab.reload()
  expect tab.browser_messages() == ["Leave site?"]
}

type Work = nothing | mark | links | draft | closed_draft | canceled_draft

// All that she has made, as the page shows it. This leaves the dialog open.
fn work_shown(tab: BrowserTab) -> (List<Text>, Text) {
  if tab.count(css("dialog")) == 0 { tab.click("Paste links") }
  (tab_counts(tab), tab.value("Links"))
}

test "a reload asks first just when it would lose something" {
  set_time_limit(3m)
  (work, is_full) = (each(Work.all), each(false, true))
  tab = open_tab("/")
  tab.set_storage_full(is_full)
  match work {
    :nothing => {}
    :mark => tab.click("Mark as wrong")
    :links => use_links(tab, "Penguin > Tuxedos")
    :draft | :closed_draft | :canceled_draft => {
      type_links(tab, "Penguin > Tuxedos")
      if work == :canceled_draft { tab.click("Cancel") }
      if work == :closed_draft {
        for _ in 0..2 { tab.press("escape") }
      }
    }
  }

  // Moving about the page loses nothing.
  if tab.count(css("dialog")) == 0 { tab.click(css("a.root")) }
  expect tab.browser_messages() == []

  before = work_shown(tab)
  tab.reload()
  expect tab.browser_messages() == if work_shown(tab) == before { [] } else { ["Leave site?"] }
}
