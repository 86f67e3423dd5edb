import test_tabs { BrowserTab, css, open_tab }
import ../helpers { use_links }

with test_tabs

// The names in these elements, from left to right as they're drawn.
fn drawn_order(tab: BrowserTab, within: Str) -> List<Text> {
  target = css("{within} .page-name")
  (names, boxes) = (tab.texts(target), tab.bounding_boxes(target))
  var places = List.filled_by(names.size, at => at)
  places.sort_with((a, b) => boxes[a].x < boxes[b].x)
  places.map(at => names[at])
}

const spoon = "כפית"
const spoons = "כפות"
const utensils = "כלים"
const volcano = "געש"

test "between Hebrew names, the page is on the left and its category on the right" {
  set_time_limit(3m)
  tab = open_tab("/")
  use_links(tab, "{spoon} > {spoons} > {volcano}\n{spoon} > {utensils} > {volcano}")
  for label in ["Mark as wrong", "Why not fewer?"] { tab.click(label) }
  expect drawn_order(tab, ".worklist li") == [spoon, volcano]
  for at, middle in [spoons, utensils] {
    expect drawn_order(tab, ".proposed li:nth-child({at + 1})") == [spoon, middle]
    expect drawn_order(tab, ".why li:nth-child({at + 1})") == [spoon, middle, volcano]
  }

  for label in ["Cut 2 links", "Cut (2)", "Copy the edits"] { tab.click(label) }
  edits = [spoons, utensils].map(it => "* Remove [[:{spoon}]] from [[:Category:{it}]]\n")
  expect tab.copied() == edits.join("")
  tab.click("Download what’s left")
  left = [spoons, utensils].map(it => "Category:{it} [[Category:{volcano}]]\n")
  expect tab.downloads()[0].text() == left.join("")
}
