import json
import test_tabs { BrowserTab, css, open_tab }
import ../desk
import ../helpers {
  badges, flip_ticks, lock_proposed, losses_shown, open_teaspoon_marked, proposed, sparing_box,
  tab_counts, use_links, volcanoes,
}

with test_tabs

const first_cut: List<Text> = ["Category:Tea → Crops of volcanic soil", "Teaspoon → Spoons"]
const spared_cut: List<Text> = ["Category:Tea → Crops of volcanic soil", "Spoons → Cutlery"]

const three_drifts: List<Text> = [
  "Blades → Category:Obsidian",
  "Category:Tea → Crops of volcanic soil",
  "Silver → Volcanic ores",
]

const silverware = """
  Teaspoon > Spoons > Cutlery > Volcanoes
  Spoons > Silverware > Volcanoes
  Ladle > Spoons
  Basalt > Volcanic rocks > Volcanoes
  """

fn open_with_basalt_kept() -> BrowserTab {
  tab = open_tab(volcanoes)
  flip_ticks(tab, ["Basalt"])
  tab.click("Keep")
  tab
}

test "sparing leaves the teaspoon in Spoons, is one step for Undo, and outlasts a reload" {
  set_time_limit(3m)
  tab = open_teaspoon_marked()
  expect not tab.is_checked(sparing_box) and proposed(tab).sorted() == first_cut
  tab.click(sparing_box)
  expect proposed(tab).sorted() == spared_cut and tab.is_visible("9 other articles would leave")
  expect tab.texts(css(".leaver a")) == [
    "Boston Tea Party", "Earl Grey", "Lovespoon", "Masala chai", "Samovar", "Soup spoon", "Tea",
    "Tea cosy", "Teapot",
  ]
  expect tab.is_visible("Volcanoes would go from 31 articles to 21.")
  expect tab_counts(tab) == ["Wrong (1)", "Locked (0)", "Cut (0)"]
  expect tab.count(css(".wire.is-locked")) == 0

  tab.click("Undo")
  expect not tab.is_checked(sparing_box) and proposed(tab).sorted() == first_cut
  expect tab_counts(tab)[0] == "Wrong (1)"
  tab.click("Redo")
  tab.reload()
  expect tab.is_checked(sparing_box) and proposed(tab).sorted() == spared_cut
}

test "locks and Keep move a sparing cut, the badge counts it, and turning it off keeps the locks" {
  set_time_limit(3m)
  tab = open_tab("/")
  for label in ["Mark as wrong", sparing_box] { tab.click(label) }
  lock_proposed(tab, "Spoons → Cutlery")
  tab.click("Keep Basalt")
  expect proposed(tab).sorted() == three_drifts and badges(tab) == ["3 to cut"]
  expect tab.is_visible("Volcanoes would go from 31 articles to 11.")
  expect tab_counts(tab)[1] == "Locked (3)"
  tab.click(sparing_box)
  expect proposed(tab).sorted() == first_cut and badges(tab) == ["2 to cut"]
  expect tab_counts(tab)[1] == "Locked (3)"
}

test "a plan spares its articles' own categories too" {
  set_time_limit(3m)
  tab = open_with_basalt_kept()
  flip_ticks(tab, ["Butter knife", "Teapot"])
  tab.click("Mark as wrong")
  expect proposed(tab).sorted()
    == ["Butter knife → Cutlery", "Category:Tea → Crops of volcanic soil"]
  tab.click(sparing_box)
  expect proposed(tab).sorted() == three_drifts
    and tab.is_visible("18 unmarked articles would leave")
  expect losses_shown(tab).size == 8 and losses_shown(tab)[0] == "Volcanic rocks: 13 articles"
  tab.click("Cut 3 links")
  expect tab.texts(css(".row-link")).size == 11 and badges(tab) == ["Ended", "Ended"]
  expect tab.is_checked(sparing_box)
  tab.visit("/?path=Category:Cutlery&going=down")
  expect tab.texts(css(".row-link")).has("Butter knife")
}

test "sparing may take more links, whose routes share the article's own" {
  set_time_limit(3m)
  tab = open_tab("/")
  use_links(tab, silverware)
  tab.click("Mark as wrong")
  expect proposed(tab) == ["Teaspoon → Spoons"]
  tab.click(sparing_box)
  expect proposed(tab).sorted() == ["Spoons → Cutlery", "Spoons → Silverware"]
  expect tab.texts(css(".leaver a")) == ["Ladle"]
  expect tab.is_visible("Volcanoes would go from 3 articles to 1.")
  expect losses_shown(tab) == ["Cutlery: 2 articles", "Silverware: 2 articles"]
  tab.click("Why not fewer?")
  expect tab.has_text(css(".why"), "These 2 routes may share an article’s own link")
  expect tab.texts(css(".why li")).sorted()
    == ["Teaspoon → Spoons → Cutlery → Volcanoes", "Teaspoon → Spoons → Silverware → Volcanoes"]
  lock_proposed(tab, "Spoons → Cutlery")
  expect proposed(tab).sorted() == ["Cutlery → Volcanoes", "Spoons → Silverware"]
}

test "a marked category has the same cut either way" {
  set_time_limit(3m)
  tab = open_with_basalt_kept()
  tab.visit(
    "/?path=Category:Cutlery|Category:Silverware|Category:Silver|Category:Volcanic ores|Category:Volcanic rocks|Category:Volcanoes"
  )
  for label in ["Mark as wrong", sparing_box] {
    tab.click(label)
    expect proposed(tab).sorted() == ["Blades → Category:Obsidian", "Silver → Volcanic ores"]
    expect tab.is_visible("Volcanoes would go from 31 articles to 19.")
  }
}

test "work that was saved before the checkbox opens with it off, and a new list leaves it on" {
  set_time_limit(3m)
  marked = `{"page":{"name":"Teaspoon","is_category":false},"category":{"name":"Volcanoes","is_category":true}}`
  tab = open_tab("/")
  tab.store(
    :local,
    "workbook",
    "\{\"text\":{json.encode("{desk.sample}")},\"wrong\":[{marked}],\"locked\":[],\"cut\":[]}",
  )
  tab.reload()
  expect not tab.is_checked(sparing_box) and proposed(tab).sorted() == first_cut
  tab.click(sparing_box)
  use_links(tab, silverware)
  expect tab.is_checked(sparing_box)
    and proposed(tab).sorted() == ["Spoons → Cutlery", "Spoons → Silverware"]
}

test "an article's own link can still be locked and unlocked by hand" {
  tab = open_tab("/")
  for label in [sparing_box, "Mark as wrong"] { tab.click(label) }
  tab.click(css(".step [aria-label='Lock Teaspoon → Spoons']"))
  expect tab_counts(tab)[1] == "Locked (1)" and proposed(tab).sorted() == spared_cut
  tab.click(css(".step [aria-label='Unlock Teaspoon → Spoons']"))
  expect tab_counts(tab)[1] == "Locked (0)" and proposed(tab).sorted() == spared_cut
}

fn unspared(tab: BrowserTab) -> List<Text> {
  tab.texts(css(".proposed li:has(.unspared) .link-name")).sorted()
}

test "an own link that no cut can do without is still offered, and the verdict says why" {
  set_time_limit(3m)
  tab = open_tab("/?path=Olympus Mons|Category:Volcanoes")
  tab.click("Mark as wrong")
  expect unspared(tab) == [] and tab.count(css(".why-unspared")) == 0
  tab.click(sparing_box)
  expect proposed(tab) == ["Olympus Mons → Volcanoes"] and unspared(tab) == proposed(tab).sorted()
  expect badges(tab) == ["1 to cut"]
  expect tab.texts(css(".why-unspared")) == [
    "1 own link can’t be spared. It files an article straight in Volcanoes, or in a category that locks hold there.",
  ]
  lock_proposed(tab, "Olympus Mons → Volcanoes")
  expect tab.is_visible("No cut can end it") and badges(tab) == ["Held by locks"]
  expect tab.is_checked(sparing_box)
}

test "a plan covers the marks that can't be spared, and still spares the others" {
  set_time_limit(3m)
  tab = open_tab(volcanoes)
  tab.click(sparing_box)
  flip_ticks(tab, ["Teaspoon"])
  tab.click("Mark as wrong")
  expect proposed(tab).sorted() == spared_cut and tab.count(css(".why-unspared")) == 0
  flip_ticks(tab, ["Olympus Mons"])
  tab.click("Mark as wrong")
  expect proposed(tab).sorted() == (spared_cut + ["Olympus Mons → Volcanoes"]).sorted()

  // This locks Spoons under Volcanoes.
  tab.click("Keep Lovespoon")
  expect proposed(tab).sorted() == (first_cut + ["Olympus Mons → Volcanoes"]).sorted()
  expect unspared(tab) == ["Olympus Mons → Volcanoes", "Teaspoon → Spoons"]
  expect tab.has_text(css(".why-unspared"), "2 own links can’t be spared. Each files")
  tab.click("Cut 3 links")
  expect badges(tab) == ["Ended", "Ended"]
}

test "two tabs share the setting, and keep each other's work" {
  (first, second) = (open_tab("/"), open_tab(volcanoes))
  first.click("Mark as wrong")
  second.click(sparing_box)
  expect first.is_checked(sparing_box) and proposed(first).sorted() == spared_cut
  lock_proposed(first, "Spoons → Cutlery")
  expect second.is_checked(sparing_box) and tab_counts(second)[1] == "Locked (1)"
}

test "on a phone, the keyboard reaches the checkbox in a verdict and a plan, and keeps its place" {
  set_time_limit(3m)
  (address, tabs) = each(("/", 1), (volcanoes, 2))
  tab = open_tab("/")
  tab.resize(390, 800)
  tab.click("Mark as wrong")
  tab.visit(address)
  tab.focus(css(".offer"))
  for _ in 0..tabs { tab.press("tab") }
  tab.press("space")
  expect tab.is_focused(sparing_box) and proposed(tab).sorted() == spared_cut
  expect 0.0 <= tab.bounding_box(css(".sparing")).y < 780.0
  expect not tab.overflows_horizontally(css("html"))
  tab.press("ctrl+z")
  expect tab.is_focused(sparing_box)
    and not tab.is_checked(sparing_box)
    and proposed(tab).sorted() == first_cut
}
