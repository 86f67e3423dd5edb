import test_tabs { css, open_tab }
import ../helpers { use_links }

with test_tabs

test "pasted links replace the sample, are kept, and can be undone" {
  tab = open_tab("/")
  tab.click("Mark as wrong")
  use_links(tab, "Penguin > Tuxedos > Opera")
  expect tab.texts(css("h1")) == ["Why is Penguin filed under Opera?"]
  expect tab.texts(css(".worklist .badge")) == ["Not in these links"]
  expect open_tab("/").texts(css(".branch .name")) == ["Tuxedos", "Opera"]
  tab.click("Undo")
  expect tab.is_visible("Cutting 2 links ends it")
}

test "links can be replaced from any place" {
  tab = open_tab(
    each("/?path=Category:Volcanoes&going=down", "/?path=Trebuchet|Category:Siege warfare")
  )
  tab.type("Find a page", "Trebuchet")
  use_links(tab, "Penguin > Tuxedos")
  expect tab.texts(css("h1")) == ["Why is Penguin filed under Tuxedos?"]
}

test "a new link reopens a membership that was ended, and the old cuts stay" {
  tab = open_tab("/")
  use_links(tab, "A > B > C")
  tab.click("Mark as wrong")
  tab.click("Cut 1 link")
  use_links(tab, "A > D > C\nA > B > C")
  expect tab.texts(css(".proposed .link-name")) == ["A → D"]
  expect tab.attribute(css(".wire.is-cut"), "data-link") == "B → C"
}

test "bad lines are pointed out, and a text with no links can't be used" {
  tab = open_tab("/")
  tab.click("Paste links")
  tab.type("Links", "A > B > C > D\nA > B\nOops\nE > B")
  expect tab.texts(css(".tally")) == ["4 links, 2 articles and 3 categories"]
  expect tab.texts(css(".problems li"))
    == ["Line 3, “Oops”: Put > or a tab between a page and its category."]
  expect not tab.is_disabled("Use these links")
  tab.click("Clear")
  expect tab.is_disabled("Use these links")
  tab.click("Load the sample")
  tab.click("Use these links")
  expect tab.is_disabled("Undo")
}

test "Escape keeps a half-written draft, and Cancel drops it" {
  tab = open_tab("/")
  tab.click("Paste links")
  tab.type("Links", "Penguin >")
  for _ in 0..2 { tab.press("escape") }
  expect tab.count(css("dialog")) == 0
  expect tab.texts(css("h1")) == ["Why is Teaspoon filed under Volcanoes?"]
  tab.click("Paste links")
  expect tab.value("Links") == "Penguin >"
  tab.click("Cancel")
  tab.click("Paste links")
  expect tab.value("Links") == ""
}

test "links can be used with the keyboard alone" {
  tab = open_tab("/")
  tab.click("Paste links")
  tab.type("Links", "Penguin > Tuxedos")
  for key in ["escape", "tab", "tab", "enter"] { tab.press(key) }
  expect tab.texts(css("h1")) == ["Why is Penguin filed under Tuxedos?"]
}

test "her own links are there to edit when she comes back" {
  tab = open_tab("/")
  use_links(tab, "# Mine\nPenguin > Tuxedos")
  tab.click("Paste links")
  expect tab.value("Links") == "# Mine\nPenguin > Tuxedos"
}

test "links can come from a file" {
  tab = open_tab("/")
  tab.add_file("links.tsv", "text/plain", "Penguin\tTuxedos".bytes)
  tab.click("Paste links")
  tab.type("Open a file", "links.tsv")
  expect tab.texts(css(".tally")) == ["1 link, 1 article and 1 category"]
}

test "the page still works when the browser won't save" {
  tab = open_tab("/")
  tab.set_storage_full(true)
  use_links(tab, "Penguin > Tuxedos > Opera")
  tab.click("Mark as wrong")
  expect tab.texts(css(".proposed .link-name")) == ["Tuxedos → Opera"]
}

test "names with awkward characters survive the address" {
  tab = open_tab("/")
  use_links(tab, "C++ & C# > 100% \"sure\"? > Ελλάδα/日本=x")
  tab.click("Descend")
  tab.reload()
  expect tab.texts(css(".branch .name")) == ["100% \"sure\"?", "C++ & C#"]
  expect tab.texts(css("h1")) == ["Why is C++ & C# filed under Ελλάδα/日本=x?"]
}

test "her decisions stay when a new line shows that a page is a category" {
  tab = open_tab("/")
  use_links(tab, "Spoons > Cutlery > Volcanoes\nSpoons > Volcanoes")
  tab.visit("/?path=Spoons|Category:Cutlery|Category:Volcanoes")
  tab.click(css(".step [aria-label='Lock Spoons → Cutlery']"))
  tab.click("Mark as wrong")
  tab.click("Cut 2 links")
  use_links(tab, "Spoons > Cutlery > Volcanoes\nSpoons > Volcanoes\nTeaspoon > Spoons")
  expect tab.texts(css(".worklist [role='tab']")) == ["Wrong (1)", "Locked (1)", "Cut (2)"]
  expect tab.texts(css(".worklist .badge")) == ["Ended"]
  tab.click("Locked (1)")
  expect tab.texts(css(".worklist .link-name")) == ["Spoons → Cutlery"]
}

test "a file's lines are numbered alike in the field and in its problems" {
  tab = open_tab("/")
  tab.add_file("links.tsv", "text/plain", "A\tB\rOops".bytes)
  tab.click("Paste links")
  tab.type("Open a file", "links.tsv")
  expect tab.has_text(css(".problems li"), "Line 2")
  tab.click("Use these links")
  expect (tab.stored(:local, "workbook") else "").contains(`"A\tB\nOops"`)
}
