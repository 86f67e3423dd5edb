import random
import test_tabs { BoundingBox, BrowserTab, css, open_blank_tab, wait }
import ./helpers { lock_proposed, proposed, use_links, use_long_list, use_sample, volcanoes }

with test_tabs

// A tab, and the size of its window.
data Screen { tab: BrowserTab, width: Int, height: Int }

const selected_row = ".branches [aria-selected='true']"
const teaspoon_question = "Why is Teaspoon filed under Volcanoes?"

fn open_screen(size: (Int, Int), address: Str = "/") -> Screen {
  tab = open_blank_tab()
  tab.resize(size.0, size.1)
  tab.set_frame_rate(5)
  tab.visit(address)
  Screen { tab, width: size.0, height: size.1 }
}

// The part of the window that a column can show things in. The pause lets any late scrolling
// happen, and keeps the next click on the map from being a double click.
fn Screen.opening(self) -> BoundingBox {
  wait(600ms)
  masthead = @tab.bounding_box(css(".masthead"))
  top = max(masthead.y + masthead.height, 0.0)
  BoundingBox { x: 0.0, y: top, width: F64(@width), height: F64(@height) - top }
}

// A browser scrolls by whole pixels, and lays out by fractions of one.
fn is_inside(inner: BoundingBox, outer: BoundingBox) -> Bool {
  inner.x >= outer.x - 0.5
    and inner.y >= outer.y - 0.5
    and inner.x + inner.width <= outer.x + outer.width + 0.5
    and inner.y + inner.height <= outer.y + outer.height + 0.5
}

fn Screen.shows(self, target: Str) -> Bool {
  opening = @opening()
  is_inside(@tab.bounding_box(target), opening)
}

fn Screen.shows_question(self, question: Str) -> Bool { @shows(css("h1", text: question)) }

fn Screen.shows_row(self, name: Str) -> Bool {
  row = css(selected_row, showing: name)
  @shows(row) and is_inside(@tab.bounding_box(row), @tab.bounding_box(css(".branches")))
}

// Scrolls by hand until something is this far down the window, or as near to that as it goes.
fn Screen.scroll_until(self, target: Str, y: Int) {
  @tab.hover(target)
  @tab.scroll_by(target, 0.0, @tab.bounding_box(target).y - F64(y))
}

test "one_column is the width at which the style sheet stacks the page" {
  expect one_column == "(max-width: 48rem)"
  (width, is_stacked) = each((48 * 16, true), (48 * 16 + 1, false))
  tab = open_screen((width, 800)).tab
  expect (tab.bounding_box(css(".stage")).x == tab.bounding_box(css(".bench")).x) == is_stacked
}

test "a question from a table opens in view" {
  screen = open_screen(each((390, 800), (960, 1000)), volcanoes)
  screen.tab.click("Teaspoon")
  expect screen.shows_question(teaspoon_question)
  if screen.width == 960 { expect screen.shows("Mark as wrong") }
}

test "a question that's worth asking opens in view, and so does its address" {
  size = each((390, 800), (960, 1000))
  screen = open_screen(size)
  screen.tab.click("Rubber duck under Siege warfare")
  question = "Why is Rubber duck filed under Siege warfare?"
  expect screen.shows_question(question)
  expect open_screen(size, screen.tab.address()).shows_question(question)
}

test "the question about a new list opens in view" {
  screen = open_screen(each((390, 800), (960, 1000)))
  use_links(screen.tab, "Teaspoon > Spoons > Cutlery > Blades > Obsidian > Volcanoes")
  expect screen.shows_question(teaspoon_question)
}

test "a question from the Wrong tab opens in view, and so does its plan" {
  screen = open_screen(each((390, 800), (960, 1000)))
  screen.tab.click("Mark as wrong")
  screen.tab.click(css(".step:first-child a", text: "Spoons"))
  expect screen.tab.texts(css("h1")) == ["What’s filed under Spoons?"]
  screen.tab.click("Teaspoon → Volcanoes")
  expect screen.shows_question(teaspoon_question)
  screen.tab.click(css(".plan-name", text: "Plan for Volcanoes"))
  expect screen.shows(css("h2", text: "Cutting 2 links ends 1 mark"))
}

test "on a phone, picking a row and turning round leave the selected row in view" {
  screen = open_screen((390, 800))
  screen.tab.click(css(".branch .name", text: "Blades"))
  expect screen.tab.texts(css("h1")) == ["Why is Teaspoon filed under Blades?"]
  expect screen.shows_row("Blades")
  screen.tab.click("Descend")
  expect screen.shows_row("Teaspoon")
}

test "on a phone, marking and locking leave the cut in view" {
  screen = open_screen((390, 800))
  screen.scroll_until("Mark as wrong", each(760, 400, 150))
  screen.tab.click("Mark as wrong")
  heading = css("h2", text: "Cutting 2 links ends it")
  expect screen.shows(heading)
  lock_proposed(screen.tab, "Teaspoon → Spoons")
  expect screen.shows(heading)
  expect proposed(screen.tab).sorted()
    == ["Category:Tea → Crops of volcanic soil", "Spoons → Cutlery"]
}

test "a tree with a column of its own scrolls to the question's row" {
  screen = open_screen((1280, 400), volcanoes)
  screen.tab.click("Teaspoon")
  expect screen.shows_question(teaspoon_question) and screen.shows_row("Teaspoon")
}

// The page has one column, two or three, by the seed.
fn draw_size(edit dice: random.Rng, seed: Int) -> (Int, Int) {
  width = [320, 780, 1100][seed % 3] + dice.below(300)
  (width, [220, 400, 800][seed / 3 % 3] + dice.below(200))
}

type Way = table_row | worth_asking | wrong_tab | new_list | address | wordmark

fn ask(tab: BrowserTab, way: Way) {
  match way {
    :table_row => {
      tab.click(css("h1 a:last-of-type"))
      tab.type("Search", "Teaspoon")
      tab.click(css(".row-link", text: "Teaspoon"))
    }
    :worth_asking => tab.click(css(".oddities a", showing: "under Volcanoes"))
    :wrong_tab => tab.click("Teaspoon → Volcanoes")
    :new_list => use_sample(tab)
    :address => {
      // A browser takes the address that's already open for a reload.
      tab.visit(volcanoes)
      tab.visit("/?path=Category:Cutlery|Category:Spoons|Teaspoon&going=down")
    }
    :wordmark => tab.click(css(".wordmark"))
  }
}

test "however she asks, and in any window, the question opens in view" {
  set_time_limit(3m)
  seed = each(0..9)
  var dice = random.new(seed), ways = Way.all.list()
  screen = open_screen(draw_size(edit dice, seed))
  screen.tab.click("Mark as wrong")
  dice.shuffle(edit ways)
  for way in ways {
    // The second time, it's the question that's already open.
    for _ in 0..2 {
      screen.scroll_until(css(".step:last-child"), dice.below(screen.height))
      ask(screen.tab, way)
      expect screen.shows(css("h1", showing: "Why is"))
    }

    if dice.below(2) == 0 { screen.tab.click(css("#direction [aria-selected='false']")) }
  }

  screen.tab.click(css(".worklist .plan-link"))
  expect screen.shows(css(".plan h2"))
}

test "a question opens in view when its row is far down a long tree" {
  screen = open_screen(each((390, 800), (960, 1000), (1280, 400)))
  use_long_list(screen.tab, List.filled_by(600, at => "Pin {at + 1000} > Pins > Top").join("\n"))
  screen.tab.visit("/?path=Category:Top&going=down")
  screen.tab.type("Search", "Pin 1500")
  screen.tab.click("Pin 1500")
  expect screen.shows_question("Why is Pin 1500 filed under Top?")
  expect is_inside(
    screen.tab.bounding_box(css(selected_row, showing: "Pin 1500")),
    screen.tab.bounding_box(css(".branches")),
  )
}

test "Back and a reload show the top of the page or where she left it, and not the tree" {
  screen = open_screen(each((390, 800), (960, 1000)), volcanoes)
  screen.scroll_until("Teaspoon", 100)
  screen.tab.click("Teaspoon")
  screen.tab.click(css("h1 a", text: "Teaspoon"))
  screen.tab.back()
  expect screen.shows_question(teaspoon_question)
  screen.tab.reload()
  expect screen.shows_question(teaspoon_question)
}

test "picking the selected row again, or a row that closes a loop, stays in the tree" {
  screen = open_screen((390, 800), "/?path=Category:Bathing&going=up")
  screen.tab.click(css(".branch .name", text: "Roman baths"))
  screen.tab.click(css(".branch .name", text: each("Roman baths", "Bathing")))
  expect screen.shows_row("Roman baths")
}

test "whichever row she picks, and in any window, the selected row stays in view" {
  set_time_limit(3m)
  seed = each(0..9)
  var dice = random.new(seed)
  screen = open_screen(draw_size(edit dice, seed), "/?path=Pumice|Category:Bathing")
  for _ in 0..12 {
    match dice.below(5) {
      0 => screen.tab.click(css("#direction [aria-selected='false']"))
      1 => screen.tab.click(css("{selected_row} .name"))
      2 => {
        screen.tab.press_in(css(".branches"), ["down", "up", "end"][dice.below(3)])
        screen.tab.press("enter")
      }
      else => {
        row = 1 + dice.below(screen.tab.count(css(".tree-row")))
        screen.tab.click(css(":nth-child({row} of .tree-row) .name"))
      }
    }

    expect screen.shows_row("")
  }
}

test "restoring a link, or undoing a cut, doesn't scroll to the row that comes back" {
  screen = open_screen((390, 800))
  screen.tab.click("Mark as wrong")
  screen.tab.click("Cut 2 links")
  restore = css(".step [aria-label^='Restore']")
  screen.scroll_until(restore, 400)
  if each(true, false) { screen.tab.click(restore) } else { screen.tab.press("ctrl+z") }
  expect screen.shows(css(".step:first-child"))
}

test "on a phone, a button at the top of the window that replaces the verdict shows the new one" {
  screen = open_screen((390, 800), volcanoes)
  screen.tab.click("Teaspoon")
  for (button, answer) in [("Mark as wrong", "Cutting 2 links ends it"), ("Cut 2 links", "Ended")] {
    screen.scroll_until(button, 60)
    screen.tab.click(button)
    expect screen.shows(css("h2", text: answer))
  }
}

// Each kind of button that decides something, by the part of the page that it's in.
table Decision | part: Str    | holder: Str                           | button: Str {
  answer       | ".offer"     | ".offer"                              | "> .primary"
  cut_row      | ".offer"     | ":is(.proposed, .offer > .rows) > li" | "button"
  leaver       | ".offer"     | ".leaver"                             | "button"
  step         | ".steps"     | ".step"                               | "button"
  knob         | ".route-map" | ".knob"                               | "button"
  listed       | ".worklist"  | ".worklist .rows > li"                | "button"
  mark_ticked  | ".tick-bar"  | ".tick-bar"                           | ".is-cutting"
  keep_ticked  | ".tick-bar"  | ".tick-bar"                           | ".is-held"
}

fn Decision.count(self, tab: BrowserTab) -> Int { tab.count(css("{@holder} {@button}")) }

fn Decision.target(self, at: Int) -> Text {
  css(":nth-child({at + 1} of {@holder}:has({@button})) {@button}")
}

test "whatever she decides, and in any window, she stays where she's working" {
  set_time_limit(3m)
  seed = each(0..12)
  var dice = random.new(seed)
  screen = open_screen(draw_size(edit dice, seed), volcanoes)
  tab = screen.tab
  if seed % 4 != 3 { tab.click("Teaspoon") }
  for _ in 0..16 {
    if dice.below(4) == 0 {
      tab.click(css(".worklist [role='tab']:nth-of-type({1 + dice.below(3)})"))
    }

    decision = dice.choice(Decision.all.filter(it => it.count(tab) > 0))
      else panic("there's a step or a tick bar")
    if decision.part == ".tick-bar" {
      tab.click(css(":nth-child({1 + dice.below(10)} of tr:has(.tick)) .tick"))
    }

    button = decision.target(dice.below(decision.count(tab)))
    screen.scroll_until(button, 60 + dice.below(screen.height - 100))
    tab.hover(button)
    (old_page, old_stage) = (tab.bounding_box(css(".desk")), tab.bounding_box(css(".stage")))
    tab.click(button)
    opening = screen.opening()
    (page, stage) = (tab.bounding_box(css(".desk")), tab.bounding_box(css(".stage")))
    if stage.width < page.width and decision.part is ".offer" | ".worklist" {
      // Beside the stage, the page may only move to make up for a change in length.
      slack = (page.height - old_page.height).abs() + (stage.height - old_stage.height).abs()
      expect (page.y - old_page.y).abs() <= slack + 0.5
    } else {
      expect opening.overlaps(tab.bounding_box(css(decision.part)))
    }
  }
}

test "turning round at a table, which has no selected row, shows the new heading" {
  screen = open_screen((390, 800), "/?path=Category:Cutlery&going=down")
  screen.scroll_until("Climb", 400)
  expect not screen.shows(css("h1"))
  screen.tab.click("Climb")
  expect screen.shows_question("Where is Cutlery filed?")
}

test "undoing a new list shows the question that comes back" {
  screen = open_screen((390, 800))
  use_links(screen.tab, "Penguin > Tuxedos > Formal wear")
  screen.scroll_until(css(".branches"), 400)
  expect not screen.shows(css("h1"))
  screen.tab.press("ctrl+z")
  expect screen.shows_question(teaspoon_question)
}
