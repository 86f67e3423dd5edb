import test_tabs { css, open_tab }
import ./helpers { proposed, use_links }

with test_tabs

test "the page opens on why a teaspoon is under Volcanoes" {
  tab = open_tab("/")
  expect tab.texts(css("h1")) == ["Why is Teaspoon filed under Volcanoes?"]
  expect tab.texts(css(".answer"))
    == ["Nobody put it there. It’s inherited through 7 links, and the subject drifts at 1 of them."]
  expect tab.texts(css(".step p")) == [
    "Teaspoon is in Spoons",
    "Spoons is in Cutlery",
    "Cutlery is in Blades",
    "Blades is in Category:Obsidian",
    "Category:Obsidian is in Volcanic glass",
    "Volcanic glass is in Volcanic rocks",
    "Volcanic rocks is in Volcanoes",
  ]
  expect tab.texts(css(".step.drifts p")) == ["Blades is in Category:Obsidian"]
}

test "the page fits a phone" {
  tab = open_tab("/")
  tab.resize(390, 800)
  tab.click("Mark as wrong")
  expect not tab.overflows_horizontally(css("html"))
  tab.click(css("h1 a", text: "Volcanoes"))
  expect not tab.overflows_horizontally(css("html"))
}

test "the example in README.md runs as shown" {
  set_time_limit(3m)
  list = """
    Teaspoon > Silver spoons > Silver > Volcanic ores > Volcanoes
    Ladle > Silver spoons
    Sulfur > Volcanic ores
    """
  tab = open_tab("/")
  use_links(tab, list)
  expect tab.texts(css("h1")) == ["Why is Teaspoon filed under Volcanoes?"]
  expect tab.attribute(css(".wire.drifts"), "data-link") == "Silver → Volcanic ores"

  tab.click("Mark as wrong")
  expect tab.is_visible("Cutting 1 link ends it") and proposed(tab) == ["Silver → Volcanic ores"]
  expect tab.texts(css(".leaver a")) == ["Ladle"]
  tab.click("Keep Ladle")
  expect proposed(tab) == ["Teaspoon → Silver spoons"]
  tab.click("Undo")

  tab.click(css("h1 a", text: "Volcanoes"))
  for label in ["Tick Ladle", "Mark as wrong"] { tab.click(label) }
  expect tab.is_visible("Cutting 1 link ends 2 marks")
  tab.click("Cut 1 link")
  expect tab.texts(css(".row-link")) == ["Sulfur"]
  for label in ["Cut (1)", "Copy the edits"] { tab.click(label) }
  expect tab.copied() == "* Remove [[:Category:Silver]] from [[:Category:Volcanic ores]]\n"
}
