import random
import test_tabs { BrowserTab, css, open_tab, wait }
import ../helpers {
  crossing_links, distance_to_path, open_teaspoon_marked, tab_counts, use_links, use_long_list,
}

with test_tabs

test "the map draws every route, and shows the drifts" {
  tab = open_tab(
    "/?path=Butter knife|Category:Cutlery|Category:Silverware|Category:Silver|Category:Volcanic ores|Category:Volcanic rocks"
  )
  expect tab.texts(css(".page-card")).sorted() == [
    "Blades", "Butter knife", "Cutlery", "Obsidian", "Silver", "Silverware", "Volcanic glass",
    "Volcanic ores", "Volcanic rocks",
  ]
  expect tab.count(css(".wire")) == 9 and tab.count(css(".wire.is-followed")) == 5
  expect tab.count(css(".wire.drifts")) == 2
  expect tab.count(css(".drifts[data-link='Blades → Category:Obsidian']")) == 1
  expect tab.count(css(".drifts[data-link='Silver → Volcanic ores']")) == 1
}

test "the map has the category above the page" {
  tab = open_tab("/")
  top = tab.bounding_box(css(".page-card", text: "Volcanoes"))
  bottom = tab.bounding_box(css(".page-card", text: "Teaspoon"))
  expect top.height > 0.0 and top.y + top.height < bottom.y
}

test "the map fades the categories that the page would leave" {
  tab = open_teaspoon_marked()
  tab.click("Choice 5 takes 23 others")
  expect tab.texts(css(".page-card.is-unreached")) == [
    "Crops of volcanic soil",
    "Volcanic soil",
    "Volcanic ash",
    "Volcanic eruptions",
    "Volcanoes",
  ]
}

test "a map that's short of room still shows the whole cut" {
  tab = open_tab("/")
  use_long_list(tab, List.filled_by(32, way => "A > Way {way} > Top").join("\n"))
  expect tab.is_visible("Not drawn: 4 categories on other routes")
  tab.click("Mark as wrong")
  expect tab.is_visible("Cutting 32 links ends it") and tab.count(css(".wire.is-proposed")) == 32
}

const window_widths: List<Int> = [390, 1280, 1920]

// A second click straight after the first would zoom the map.
fn click_once(tab: BrowserTab, target: Str) {
  tab.click(target)
  wait(1s)
}

// The zoom buttons and the scissors count too.
fn expect_nothing_overlaps(tab: BrowserTab) {
  knobs = tab.bounding_boxes(css(".knob:not(:has(.snip)) button, .snip"))
  others = tab.bounding_boxes(css(".page-card, .route-map button:not(.knob *)"))
  for at, knob in knobs {
    expect knobs[..at].filter(it => it.overlaps(knob)) == []
    expect others.filter(it => it.overlaps(knob)) == []
  }
}

test "where two links cross, a click on one's button locks just that link" {
  set_time_limit(3m)
  tab = open_tab("/")
  use_links(tab, crossing_links)
  tab.visit("/?path=Teaspoon|Category:Spoons|Category:Minerals|Category:Volcanoes")
  for width in window_widths {
    tab.resize(width, 900)
    expect tab.count(css(".knob button")) == 11
    expect_nothing_overlaps(tab)
    click_once(tab, css(".knob [aria-label='Lock Spoons → Minerals']"))
    expect tab.attribute(css(".wire.is-locked"), "data-link") == "Spoons → Minerals"
    expect tab_counts(tab)[1] == "Locked (1)"
    click_once(tab, css(".knob [aria-label='Unlock Spoons → Minerals']"))
    expect tab_counts(tab)[1] == "Locked (0)"
  }
}

// Rows of categories lie between Cup and Top. `percent` of the links that could join one row to the
// next are there, and a few of those that would skip a row or close a loop.
table Shape | rows: Int | columns: Int | percent: Int | subject: Str {
  sparse    | 3         | 3            | 40           | "Cups"
  dense     | 2         | 4            | 100          | "C"
  crowded   | 2         | 12           | 100          | "C"
  wide      | 1         | 90           | 0            | "Cups and saucers of some country"
}

fn links_of(shape: Shape) -> List<Text> {
  var dice = random.new(1), links = List<Text>()
  for low in 0..shape.rows * shape.columns {
    row = low / shape.columns
    if row == 0 { links.push("Cup → {shape.subject} {low}") }
    if row == shape.rows - 1 { links.push("{shape.subject} {low} → Top") }
    for high in 0..shape.rows * shape.columns {
      percent = if high / shape.columns == row + 1 { shape.percent } else { shape.percent / 20 }
      if high != low and dice.below(100) < percent {
        links.push("{shape.subject} {low} → {shape.subject} {high}")
      }
    }
  }

  links
}

// The mark puts scissors on the map, and makes it draw every route that needs a cut.
fn open_map(shape: Shape) -> BrowserTab {
  tab = open_tab("/")
  use_long_list(tab, links_of(shape).join("\n"))
  tab.click(css(".bench .primary"))
  expect tab.texts(css("h1")) == ["Why is Cup filed under Top?"] and tab.count(css(".snip")) > 0
  tab
}

test "on any map and in any window, no button is covered, and none is left out unsaid" {
  set_time_limit(3m)
  tab = open_map(each(Shape.all))
  for width in [320] + window_widths {
    tab.resize(width, 900)
    expect_nothing_overlaps(tab)
    missing = tab.count(css(".wire")) - tab.count(css(".knob button"))
    expect tab.texts(css(".crowded"))
      == if missing == 0 {
        []
      } else {
        ["Too crowded: {missing} buttons left out. Lock such a link in the tree."]
      }
  }
}

test "each button of a map is on its link's line, and a click on it changes only that link" {
  set_time_limit(3m)
  shape = each(Shape.sparse, Shape.dense)
  tab = open_map(shape)
  tab.click("Unmark Cup → Top")
  view_box = tab.attribute(css(".drawing > svg"), "viewBox") else panic("the map has one")
  width = view_box.words().list()[2].to_float() else panic("it has four numbers")
  for link in links_of(shape) {
    wire = css(".wire[data-link='{link}']")
    if tab.count(wire) == 0 { continue }
    button = css(".knob [aria-label$='ock {link}']")
    (box, drawing) = (tab.bounding_box(button), tab.bounding_box(css(".drawing > svg")))
    x = (box.x + box.width / 2.0 - drawing.x) * width / drawing.width
    y = (box.y + box.height / 2.0 - drawing.y) * width / drawing.width
    expect distance_to_path(tab.attribute(wire, "d") else panic("a wire has one"), x, y) < 1.0
    click_once(tab, button)
    expect tab.attribute(css(".wire.is-locked"), "data-link") == link
    click_once(tab, button)
    expect tab.count(css(".wire.is-locked")) == 0
  }
}
