import test_tabs { css, open_tab }
import ../helpers {
  badges, mark, open_file, open_teaspoon_marked, proposed, spoons_list, type_links, use_links,
}

with test_tabs

test "pasted links replace the sample, are kept, and can be undone" {
  tab = open_teaspoon_marked()
  use_links(tab, "Penguin > Tuxedos > Opera")
  expect tab.texts(css("h1")) == ["Why is Penguin filed under Opera?"]
  expect badges(tab) == ["Not in these links"]
  expect open_tab("/").texts(css(".branch .name")) == ["Tuxedos", "Opera"]
  tab.click("Undo")
  expect tab.is_visible("Cutting 2 links ends it")
}

test "links can be replaced from any place" {
  tab = open_tab(
    each("/?path=Category:Volcanoes&going=down", "/?path=Trebuchet|Category:Siege warfare")
  )
  tab.type("Find a page", "Trebuchet")
  use_links(tab, "Penguin > Tuxedos")
  expect tab.texts(css("h1")) == ["Why is Penguin filed under Tuxedos?"]
}

test "bad lines are pointed out, and a text with no links can't be used" {
  tab = open_tab("/")
  type_links(tab, "A > B > C > D\nA > B\nOops\nE > B")
  expect tab.texts(css(".tally")) == ["4 links, 2 articles and 3 categories"]
  expect tab.texts(css(".problems li"))
    == ["Line 3, “Oops”: Put > or a tab between a page and its category."]
  expect not tab.is_disabled("Use these links")
  tab.click("Clear")
  expect tab.is_disabled("Use these links")
  tab.click("Load the sample")
  tab.click("Use these links")
  expect tab.is_disabled("Undo")
}

test "Escape keeps a half-written draft, and Cancel drops it" {
  tab = open_tab("/")
  type_links(tab, "Penguin >")
  for _ in 0..2 { tab.press("escape") }
  expect tab.count(css("dialog")) == 0
  expect tab.texts(css("h1")) == ["Why is Teaspoon filed under Volcanoes?"]
  tab.click("Paste links")
  expect tab.value("Links") == "Penguin >"
  tab.click("Cancel")
  tab.click("Paste links")
  expect tab.value("Links") == ""
}

test "a draft says so if it would replace links that were saved after it began" {
  (first, second) = (open_tab("/"), open_tab("/"))
  type_links(first, "Penguin > Tuxedos")
  expect not first.has_text(css("dialog"), "have changed since")
  use_links(second, "Banana > Crescents")
  expect first.has_text(css("dialog"), "have changed since")
}

test "links can be used with the keyboard alone" {
  tab = open_tab("/")
  type_links(tab, "Penguin > Tuxedos")
  for key in ["escape", "tab", "tab", "enter"] { tab.press(key) }
  expect tab.texts(css("h1")) == ["Why is Penguin filed under Tuxedos?"]
}

test "her own links are there to edit when she comes back" {
  tab = open_tab("/")
  use_links(tab, "# Mine\nPenguin > Tuxedos")
  tab.click("Paste links")
  expect tab.value("Links") == "# Mine\nPenguin > Tuxedos"
}

test "links can come from a file" {
  tab = open_tab("/")
  open_file(tab, "Penguin\tTuxedos")
  expect tab.texts(css(".tally")) == ["1 link, 1 article and 1 category"]
}

test "a file's lines are numbered alike in the field and in its problems" {
  tab = open_tab("/")
  open_file(tab, "A\tB\rOops")
  expect tab.has_text(css(".problems li"), "Line 2")
  tab.click("Use these links")
  expect (tab.stored(:local, "workbook") else "").contains(`"A\tB\nOops"`)
}

test "a file that isn't UTF-8 is refused, and the draft stays" {
  tab = open_tab("/")
  type_links(tab, "A > B")
  e_acute_in_latin_1: List<u8> = [233]
  open_file(tab, concat(["Caf", e_acute_in_latin_1, " > B"]))
  expect tab.is_visible("That file isn’t UTF-8 text.") and tab.value("Links") == "A > B"
  expect tab.texts(css(".tally")) == ["1 link, 1 article and 1 category"]
}

test "a line that may split a chain is pointed out, and still used" {
  tab = open_tab("/")
  type_links(tab, spoons_list())
  expect tab.texts(css(".doubts strong"))
    == ["1 line will be read as filing an article, though a category has the same name."]
  expect tab.texts(css(".doubts li"))
    == ["Line 2: Write “Category:Spoons” for the category, or “:Spoons” for the article."]
  expect tab.count(css(".problems")) == 0
  expect tab.texts(css(".tally")) == ["5 links, 2 articles and 4 categories"]
  tab.click("Use these links")
  mark(tab, "Teaspoon|Category:Teaware|Category:Volcanoes")
  expect tab.is_visible("Cutting 1 link ends it")
}

test "either prefix settles such a line" {
  (prefix, size) = each(("Category:", "2 links"), (":", "1 link"))
  tab = open_tab("/")
  type_links(tab, spoons_list(prefix: prefix))
  expect tab.count(css(".doubts")) == 0
  tab.click("Use these links")
  mark(tab, "Teaspoon|Category:Teaware|Category:Volcanoes")
  expect tab.is_visible("Cutting {size} ends it")
}

test "an article that's filed straight in its namesake isn't in doubt, on any line" {
  tab = open_tab("/")
  tab.click("Paste links")
  tab.click("Load the sample")
  expect tab.count(css(".doubts")) == 0
  (drinks, tea) = ("Tea [[Category:Drinks]]", "Tea [[Category:Tea]]")
  for text in ["{drinks}\n{tea}", "{tea}\n{drinks}"] {
    tab.type("Links", text)
    expect tab.count(css(".doubts")) == 0
  }

  tab.type("Links", "Oolong [[Category:Tea]]\n{drinks}")
  expect tab.texts(css(".doubts li"))
    == ["Line 2: Write “Category:Tea” for the category, or “:Tea” for the article."]
}

test "many lines in doubt are counted apart from the skipped ones, and the first 20 are shown" {
  tab = open_tab("/")
  tab.click("Paste links")
  tab.paste("Links", "Oops\nOolong [[Category:Tea]]\n{"Tea > Drinks\n".repeat(25)}")
  expect tab.texts(css(".problems strong")) == ["1 line can’t be read, and will be skipped."]
  expect tab.count(css(".problems li")) == 1
  expect tab.texts(css(".doubts strong"))
    == ["25 lines will be read as filing an article, though a category has the same name."]
  expect tab.texts(css(".doubts li")).map(it => "{it.cut(':').0}")
    == List.filled_by(20, at => "Line {at + 3}")
}

test "a note, a bullet or a long dash doesn't split a chain" {
  set_time_limit(3m)
  lines = each(
    "Teaspoon > Spoons # checked\nSpoons > Volcanoes",
    "Teaspoon > Spoons\n* Spoons > Volcanoes",
    "Teaspoon > Spoons\nSpoons —> Volcanoes",
  )
  tab = open_tab("/")
  type_links(tab, "Teaspoon > Teaware > Volcanoes\n{lines}")
  expect tab.texts(css(".tally")) == ["4 links, 1 article and 3 categories"]
  expect tab.count(css(".problems, .doubts")) == 0
  tab.click("Use these links")
  expect tab.texts(css("h1")) == ["Why is Teaspoon filed under Volcanoes?"]
  tab.click("Mark as wrong")
  expect proposed(tab) == ["Teaspoon → Teaware", "Teaspoon → Spoons"]
}

test "what only looks like a note, a bullet or an arrow stays in the name" {
  names: List<Text> = ["C#", "Action Comics #1", "*NSYNC", "-1", "Bose–Einstein condensate"]
  lines = names.map(name => "{name} > Things") + ["• Ladle [[Category:Things]] # see > Spoons"]
  tab = open_tab("/")
  type_links(tab, lines.join("\n"))
  expect tab.texts(css(".tally")) == ["6 links, 6 articles and 1 category"]
  tab.click("Use these links")
  tab.visit("/?path=Category:Things&going=down")
  expect tab.texts(css(".row-link")).sorted() == (names + ["Ladle"]).sorted()
}

test "a zero-width space or a soft hyphen makes another title, and a direction control doesn't" {
  (unseen, articles) =
    each(("\u{200b}", "2 articles"), ("\u{ad}", "2 articles"), ("\u{200e}", "1 article"))
  tab = open_tab("/")
  type_links(tab, "Teaspoon > Spoons{unseen}\nSpoons > Volcanoes")
  expect tab.texts(css(".tally")) == ["2 links, {articles} and 2 categories"]
  expect tab.count(css(".problems, .doubts")) == 0
}
