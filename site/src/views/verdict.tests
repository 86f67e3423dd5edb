import test_tabs { css, open_tab }
import ../helpers { open_teaspoon_marked, proposed, use_links }

with test_tabs

test "the page says so when locked links alone connect the two" {
  tab = open_tab("/?path=Spork|Category:Spoons|Category:Cutlery")
  tab.click("Mark as wrong")
  tab.click(css(".knob [aria-label='Lock Spork → Forks']"))
  tab.click(css(".knob [aria-label='Lock Forks → Cutlery']"))
  expect tab.has_text(css(".verdict"), "Locked links alone connect Spork to Cutlery.")
  expect tab.texts(css(".verdict .link-name")) == ["Spork → Forks", "Forks → Cutlery"]
  expect tab.count(css(".wire.is-proposed")) == 0 and not tab.is_visible("Cut 2 links")
  tab.click(css(".verdict [aria-label='Unlock Forks → Cutlery']"))
  expect proposed(tab) == ["Spork → Spoons", "Forks → Cutlery"] and tab.is_visible("Cut 2 links")
}

test "cutting ends the membership, and restoring a link brings it back by that route" {
  tab = open_teaspoon_marked()
  tab.click("Cut 2 links")
  expect tab.texts(css(".answer")) == ["It isn’t any more. Every route has been cut."]
  expect tab.is_visible("Teaspoon is no longer under Volcanoes.")
  tab.click(css(".knob [aria-label='Restore Category:Tea → Crops of volcanic soil']"))
  expect tab.texts(css(".step p"))[0] == "Teaspoon is in Teaware"
  expect proposed(tab) == ["Category:Tea → Crops of volcanic soil"]
}

test "a membership that another's cut has ended can't be marked" {
  tab = open_tab("/")
  use_links(tab, "Cup > Low > Top\nJug > Low")
  tab.click("Mark as wrong")
  tab.click("Cut 1 link")
  tab.visit("/?path=Jug|Category:Low|Category:Top")
  expect tab.is_visible("Jug is no longer under Top.") and not tab.is_visible("Mark as wrong")
}
