import test_tabs { BrowserTab, css, open_tab }
import ../helpers { mark, use_links }

with test_tabs

// The names in these elements, from left to right as they're drawn.
fn drawn_order(tab: BrowserTab, within: Str) -> List<Text> {
  target = css("{within} .page-name")
  (names, boxes) = (tab.texts(target), tab.bounding_boxes(target))
  var places = List.filled_by(names.size, at => at)
  places.sort_with((a, b) => boxes[a].x < boxes[b].x)
  places.map(at => names[at])
}

const spoon = "כפית"
const spoons = "כפות"
const utensils = "כלים"
const volcano = "געש"

test "between Hebrew names, the page is on the left and its category on the right" {
  set_time_limit(3m)
  tab = open_tab("/")
  use_links(tab, "{spoon} > {spoons} > {volcano}\n{spoon} > {utensils} > {volcano}")
  for label in ["Mark as wrong", "Why not fewer?"] { tab.click(label) }
  expect drawn_order(tab, ".worklist li") == [spoon, volcano]
  for at, middle in [spoons, utensils] {
    row = "li:nth-child({at + 1} of :has(.page-name))"
    expect drawn_order(tab, ".proposed {row}") == [spoon, middle]
    expect drawn_order(tab, ".why {row}") == [spoon, middle, volcano]
  }

  for label in ["Cut 2 links", "Cut (2)", "Copy the edits"] { tab.click(label) }
  edits = [spoons, utensils].map(it => "* Remove [[:{spoon}]] from [[:Category:{it}]]\n")
  expect tab.copied() == edits.join("")
  tab.click("Download what’s left")
  left = [spoons, utensils].map(it => "Category:{it} [[Category:{volcano}]]\n")
  expect tab.downloads()[0].text() == left.join("")
}

// Every arrow on the page has to be between two names that can be measured, so one that's drawn
// some other way fails too. A tooltip is plain text, where only isolates can keep the order.
fn expect_arrows_point_up(tab: BrowserTab) {
  pages = tab.bounding_boxes(css(".page-name:has(+ .page-name)"))
  categories = tab.bounding_boxes(css(".page-name + .page-name"))
  expect tab.texts(css("body"))[0].split_text("→").list().size - 1 == pages.size
  for at, page in pages {
    expect page.x + page.width < categories[at].x or page.y + page.height <= categories[at].y
  }

  expect tab.count(css("[data-tip*='→']")) > 0
  expect tab.count(css("[data-tip*='→']:not([data-tip*='\u{2069} → \u{2068}'])")) == 0
}

// Arabic digits have no direction of their own, and turn an arrow round all the same.
table Writing | words: Str                 | is_right_to_left: Bool {
  hebrew      | "כפית כפות! 2כלים געש הר"  | true
  arabic      | "ملعقة أدوات معدن صخر جبل" | true
  adlam       | "𞤀𞤣 𞤁𞤤 𞤂𞤥 𞤃𞤦 𞤄𞤧"           | true
  digits      | "١١ ٢٢ ٣٣ ٤٤ ٥٥"           | false
}

test "on every screen, each arrow points from a page to its category" {
  set_time_limit(3m)
  writing = each(Writing.all)
  [article, low, middle, side, top] = writing.words.words().list() else panic("there are five")
  tab = open_tab("/")
  use_links(tab, "{article} > {low} > {middle} > {top}\n{article} > {side} > {top}")
  mark(tab, "{article}|Category:{side}|Category:{top}")
  steps: List<Text> = [
    "Why not fewer?",
    "Cut 2 links",
    "Cut (2)",
    "Undo",
    css(".step [aria-label='Lock {article} → {side}']"),
    css(".step [aria-label='Lock {side} → {top}']"),
    "Locked (2)",
    css("h1 a", text: top),
    css(".held-name"),
  ]

  for step in steps {
    tab.click(step)
    expect_arrows_point_up(tab)
  }

  expect tab.count(css(".drift-names")) > 0
  expect (tab.count(css(".page-name:dir(ltr)")) == 0) == writing.is_right_to_left

  // A mark and a lock are still shown once their pages have left the list.
  use_links(tab, "{low} > {middle}")
  for step in ["Wrong (1)", "Locked (2)"] {
    tab.click(step)
    expect_arrows_point_up(tab)
  }
}
