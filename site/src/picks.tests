// Which of the equally small cuts a verdict or a plan shows, once she has picked one.
import random
import test_tabs { css, open_tab }
import ./helpers { lock_proposed, mark, open_teaspoon_marked, proposed, use_links }

with test_tabs

test "each verdict remembers its own pick until a reload" {
  set_time_limit(3m)
  tab = open_teaspoon_marked()
  tab.click("Choice 1 takes 0 others")
  tab.click("Croissant under Solar System")
  for label in ["Mark as wrong", "Choice 1 takes 0 others", "Teaspoon → Volcanoes"] {
    tab.click(label)
  }

  expect proposed(tab) == ["Teaspoon → Spoons", "Teaspoon → Teaware"]
  expect tab.is_visible("No other article would leave")
  tab.back()
  expect proposed(tab) == ["Croissant → Crescent-shaped foods"]
  expect tab.is_visible("No other article would leave")
  tab.click("Teaspoon → Volcanoes")
  tab.reload()
  expect proposed(tab) == ["Teaspoon → Spoons", "Category:Tea → Crops of volcanic soil"]
  expect tab.is_visible("7 other articles would leave")
}

test "a pick for one membership isn't carried to another" {
  tab = open_tab("/")
  use_links(tab, "Cup > Cups > Cupboards > Top\nJug > Cups")
  for page in ["Jug", "Cup"] {
    mark(tab, "{page}|Category:Cups|Category:Cupboards|Category:Top")
  }

  tab.click("Choice 2 takes 1 other")
  expect proposed(tab) == ["Cups → Cupboards"]
  tab.click("Jug → Top")
  expect proposed(tab) == ["Cupboards → Top"]
}

test "a plan's pick is its own, and leaves a verdict's and another plan's alone" {
  set_time_limit(3m)
  tab = open_tab("/")
  use_links(tab, "Cup > Cups > Cupboards > Top\nJug > Cups")
  mark(tab, "Cup|Category:Cups|Category:Cupboards")
  mark(tab, "Cup|Category:Cups|Category:Cupboards|Category:Top")
  tab.click("Choice 1 takes 0 others")
  tab.click(css(".worklist .plan-name", text: "Plan for Top"))
  expect proposed(tab) == ["Cupboards → Top"] and tab.texts(css(".choice")) == ["0", "1", "1"]
  tab.click("Choice 2 takes 1 unmarked article")
  tab.click(css(".worklist .plan-name", text: "Plan for Cupboards"))
  expect proposed(tab) == ["Cup → Cups"]
  tab.click("Choice 1 takes 0 unmarked articles")
  tab.click("Cup → Top")
  expect proposed(tab) == ["Cup → Cups"]
  tab.click(css(".worklist .plan-name", text: "Plan for Top"))
  tab.click("Cut 1 link")
  tab.click("Cut (1)")
  expect tab.texts(css(".worklist .link-name")) == ["Cups → Cupboards"]
}

test "a pick outlasts a lock elsewhere, but not a lock on one of its links" {
  tab = open_teaspoon_marked()
  tab.click("Choice 2 takes 3 others")
  tab.click(css(".knob [aria-label='Lock Teaspoon → Teaware']"))
  expect proposed(tab) == ["Teaspoon → Spoons", "Teaware → Category:Tea"]
  lock_proposed(tab, "Teaspoon → Spoons")
  expect proposed(tab) == ["Spoons → Cutlery", "Category:Tea → Crops of volcanic soil"]
}

test "her pick is the same cut after the list has been edited" {
  tab = open_tab("/")
  use_links(tab, "Cup > Low > Middle > Top\nJug > Low")
  tab.click("Mark as wrong")
  tab.click("Choice 2 takes 1 other")
  expect proposed(tab) == ["Low → Middle"]
  use_links(tab, "Cup > Low\nMiddle > Top\nLow > Middle\nJug > Low")
  expect proposed(tab) == ["Low → Middle"]
}

test "any pick outlasts any order of the lines" {
  set_time_limit(3m)
  var lines: List<Text> = [
    "Cup → Low", "Low → Middle", "Middle → Top", "Cup → Top", "Top → Summit", "Jug → Low",
  ]
  var dice = random.new(1)
  tab = open_tab("/")
  use_links(tab, lines.join("\n"))
  mark(tab, "Cup|Category:Top")
  for choice in 1..=3 {
    tab.click(css(".choice:nth-child({choice})"))
    before = proposed(tab).sorted()
    for _ in 0..3 {
      dice.shuffle(edit lines)
      use_links(tab, lines.join("\n"))
      expect proposed(tab).sorted() == before
    }
  }
}

test "every verdict and plan shows its own last pick, whenever that's on offer" {
  set_time_limit(3m)
  var dice = random.new(each(0..2)), picked = Map<Text, Text>()
  tab = open_tab("/")
  use_links(tab, "Cup > Low > Middle > High > Top\nJug > Low")
  low_to_high = "Category:Low|Category:Middle|Category:High"
  for path in [
    "Cup|{low_to_high}",
    "Cup|{low_to_high}|Category:Top",
    "Jug|{low_to_high}|Category:Top",
  ] {
    mark(tab, path)
  }

  places: List<Text> = ["Cup → High", "Cup → Top", "Jug → Top", "Plan for High", "Plan for Top"]
  for _ in 0..30 {
    at = places[dice.below(places.size)]
    tab.click(css(".worklist :is(.page-link, .plan-name)", text: at))

    // This rules some picks out, and later lets them back.
    lock = css(".step [aria-label$='ock Low → Middle']")
    if dice.below(3) == 0 and tab.count(lock) > 0 { tab.click(lock) }
    if picked.get(at) is some(link) and tab.count(css(".choice[data-tip='{link}']")) > 0 {
      expect proposed(tab) == [link]
    }

    if dice.below(2) == 0 {
      tab.click(css(".choice:nth-child({dice.below(tab.count(css(".choice"))) + 1})"))
      picked[at] = proposed(tab)[0]
    }
  }
}
