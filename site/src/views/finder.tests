import test_tabs { css, open_tab, role }
import ../helpers { use_links }

with test_tabs

test "a page is found by part of its name" {
  tab = open_tab("/")
  tab.type("Find a page", "OBSID")
  expect tab.texts(role(:option)) == ["Category:Obsidian", "Obsidian"]
  tab.type("Find a page", "Category:Hot_drinks")
  tab.press("enter")
  expect tab.texts(css("h1")) == ["What’s filed under Hot drinks?"]
    and tab.value("Find a page") == ""
}

test "a name that no page has goes nowhere" {
  tab = open_tab("/")
  tab.type("Find a page", "Zeppelin")
  expect tab.is_visible("No page has that in its name.")
  tab.press("enter")
  expect tab.texts(css("h1")) == ["Why is Teaspoon filed under Volcanoes?"]
}

test "the oddest memberships are offered until they're ended" {
  tab = open_tab("/")
  expect tab.texts(css(".oddities a")) == [
    "Teaspoon under Volcanoes",
    "Croissant under Solar System",
    "Rubber duck under Siege warfare",
  ]
  tab.click("Rubber duck under Siege warfare")
  expect tab.has_text(css(".answer"), "through 5 links, and the subject drifts at 1 of them.")
  tab.click("Mark as wrong")
  tab.click("Cut 1 link")
  expect tab.texts(css(".oddities a"))
    == ["Teaspoon under Volcanoes", "Croissant under Solar System"]
}

test "a name with accents isn't crowded out by longer ones that have none" {
  tab = open_tab("/")
  use_links(tab, "Été > X\n" + List.filled_by(13, at => "Ete{Char(97 + at)} > X").join("\n"))
  tab.type("Find a page", "Été")
  expect tab.texts(role(:option)).has("Été")
}

test "any name that's typed in full comes first, however many others have it in theirs" {
  set_time_limit(3m)
  names: List<Text> = ["Tea", "Éléphant à thé", "Hà Nội", "Ｗｉｄｅ", "Ελλάδα", "日本"]
  longer = names.flat_map(name => List.filled_by(13, at => "{text_search.fold(name)}{at}"))
  tab = open_tab("/")
  use_links(tab, (longer + names).map(name => "{name} > X").join("\n"))
  for name in names {
    tab.type("Find a page", name)
    expect tab.texts(role(:option))[0] == name
  }
}

test "the prefix Category: is ignored, and a leading colon is taken as part of the name" {
  tab = open_tab("/")
  use_links(tab, "Tea > Category:Tea > Drinks")
  tab.type("Find a page", "Category:Tea")
  expect tab.texts(role(:option)) == ["Tea", "Category:Tea"]
  tab.press("enter")
  expect tab.texts(css("h1")) == ["Where is Tea filed?"]
  tab.type("Find a page", ":Tea")
  expect tab.is_visible("No page has that in its name.")
}
