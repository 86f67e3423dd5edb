import test_tabs { css, open_tab }

with test_tabs

test "the page opens on why a teaspoon is under Volcanoes" {
  tab = open_tab("/")
  expect tab.texts(css("h1")) == ["Why is Teaspoon filed under Volcanoes?"]
  expect tab.texts(css(".answer"))
    == ["Nobody put it there. It’s inherited through 7 links, and the subject drifts at 1 of them."]
  expect tab.texts(css(".step p")) == [
    "Teaspoon is in Spoons",
    "Spoons is in Cutlery",
    "Cutlery is in Blades",
    "Blades is in Category:Obsidian",
    "Category:Obsidian is in Volcanic glass",
    "Volcanic glass is in Volcanic rocks",
    "Volcanic rocks is in Volcanoes",
  ]
  expect tab.texts(css(".step.drifts p")) == ["Blades is in Category:Obsidian"]
}

test "the page fits a phone" {
  tab = open_tab("/")
  tab.resize(390, 800)
  tab.click("Mark as wrong")
  expect not tab.overflows_horizontally(css("html"))
  tab.click(css("h1 a", text: "Volcanoes"))
  expect not tab.overflows_horizontally(css("html"))
}
