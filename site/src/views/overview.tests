import test_tabs { css, open_tab }
import ../helpers { open_teaspoon_marked }

with test_tabs

test "an article's categories are listed with the most far-fetched first" {
  tab = open_tab("/?path=Fertile Crescent")
  expect tab.texts(css("h1")) == ["Where is Fertile Crescent filed?"]
  expect tab.texts(css(".answer"))
    == ["4 categories: 1 direct and 3 inherited. Pick one to ask why."]
  expect tab.texts(css(".row-link")) == ["Solar System", "Moon", "Phases of the Moon", "Crescents"]
  expect tab.texts(css("tbody td:last-child")) == ["4", "3", "2", "1"]
  expect tab.texts(css(".drift-names")) == List.filled(3, "Crescents → Phases of the Moon")
  tab.click(css(".row-link", text: "Solar System"))
  expect tab.texts(css("h1")) == ["Why is Fertile Crescent filed under Solar System?"]
}

test "a category lists an article once, however many routes it has" {
  tab = open_tab("/")
  tab.click(css(".page-card", text: "Cutlery"))
  expect tab.texts(css(".answer")) == ["9 articles: 3 direct and 6 inherited. Pick one to ask why."]
  expect tab.texts(css(".row-link")).sorted() == [
    "Apostle spoon", "Butter knife", "Fish slice", "Lovespoon", "Pastry fork", "Soup spoon",
    "Spork", "Steak knife", "Teaspoon",
  ]
}

test "after a cut, the category has just what the preview said" {
  tab = open_teaspoon_marked()
  leavers = tab.texts(css(".leaver a")) + ["Teaspoon"]
  tab.click("Cut 2 links")
  tab.click(css("h1 a", text: "Volcanoes"))
  left = tab.texts(css(".row-link"))
  expect leavers.size == 8 and left.size == 23 and not left.any(name => leavers.has(name))
}

test "the top and the bottom say that there's no further to go" {
  expect open_tab("/?path=Category:Volcanoes&going=up").is_visible("It isn’t under any category.")
  expect open_tab("/?path=Spork&going=down").is_visible("No article is under it.")
}
