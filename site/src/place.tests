import test_tabs { css, open_tab }
import ./helpers { use_links }

with test_tabs

test "an address names the route to explain" {
  tab = open_tab("/?path=Category:Cutlery|Category:Spoons|Lovespoon&going=down")
  expect tab.texts(css("h1")) == ["Why is Lovespoon filed under Cutlery?"]
  expect tab.has_text(css(".answer"), "through 2 links, and each of them keeps to the subject.")
  expect tab.texts(css(".step small"))[1] == "Spork is filed on both sides."
  tab.visit("/?path=Spork|Category:Forks")
  expect tab.texts(css(".answer")) == ["Someone filed it there directly."]
}

test "names with awkward characters survive the address" {
  tab = open_tab("/")
  use_links(tab, "C++ & C# > 100% \"sure\"? > Ελλάδα/日本=x")
  tab.click("Descend")
  tab.reload()
  expect tab.texts(css(".branch .name")) == ["100% \"sure\"?", "C++ & C#"]
  expect tab.texts(css("h1")) == ["Why is C++ & C# filed under Ελλάδα/日本=x?"]
}
