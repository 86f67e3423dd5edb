import test_tabs { BrowserTab, css, open_tab }
import ../helpers { tab_counts, use_links }

with test_tabs

const crossing_links = """
  Teaspoon > Spoons > Metals > Volcanoes
  Teaspoon > Cutlery > Metals
  Teaspoon > Silverware > Metals
  Spoons > Minerals > Volcanoes
  Cutlery > Minerals
  Silverware > Minerals
  """

const window_widths: List<Int> = [390, 1280, 1920]

// The zoom buttons and the scissors count too.
fn expect_nothing_overlaps(tab: BrowserTab) {
  knobs = tab.bounding_boxes(css(".knob:not(:has(.snip)) button, .snip"))
  others = tab.bounding_boxes(css(".page-card, .route-map button:not(.knob *)"))
  for at, knob in knobs {
    expect knobs[..at].filter(it => it.overlaps(knob)) == []
    expect others.filter(it => it.overlaps(knob)) == []
  }
}

test "where two links cross, a click on one's button locks just that link" {
  set_time_limit(3m)
  tab = open_tab("/")
  use_links(tab, crossing_links)
  tab.visit("/?path=Teaspoon|Category:Spoons|Category:Minerals|Category:Volcanoes")
  for width in window_widths {
    tab.resize(width, 900)
    expect tab.count(css(".knob button")) == 11
    expect_nothing_overlaps(tab)
    tab.click(css(".knob [aria-label='Lock Spoons → Minerals']"))
    expect tab.attribute(css(".wire.is-locked"), "data-link") == "Spoons → Minerals"
    expect tab_counts(tab)[1] == "Locked (1)"
    tab.click(css(".knob [aria-label='Unlock Spoons → Minerals']"))
    expect tab_counts(tab)[1] == "Locked (0)"
  }
}
