import test_tabs { css, open_tab }

with test_tabs

test "a link is locked on the map or in the steps, and stays locked after a reload" {
  tab = open_tab("/")
  tab.click(css(".knob [aria-label='Lock Teaware → Category:Tea']"))
  tab.click(css(".step [aria-label='Lock Spoons → Cutlery']"))
  tab.reload()
  expect tab.count(css(".wire.is-locked")) == 2
  expect tab.texts(css(".step.is-locked p")) == ["Spoons is in Cutlery"]
  tab.press_in(css(".knob [aria-label='Unlock Spoons → Cutlery']"), "enter")
  expect tab.attribute(css(".wire.is-locked"), "data-link") == "Teaware → Category:Tea"
}
