// What several files of tests share.
import test_tabs { BrowserTab, css, open_tab }
import ./graph { Graph, Link, State, Title }
import ./reading/paste { read_links }
import ./workbook { Workbook }

pub const small_size = 7

// Generated graphs have few pages, so that loops, shared routes and repeated links are common.
pub type SmallPage = Int where 0 <= it < small_size
pub data SmallLink { child: SmallPage, parent: SmallPage, state: State = :open }

// Pages 0 to 2 are articles, and the rest are categories.
pub fn small_graph(links: [SmallLink]) -> Graph {
  pages = List.filled_by(small_size, page => Title { name: "{page}", is_category: page > 2 })
  Graph(pages, links.map(link => Link {
    child: link.child,
    parent: link.parent,
    state: link.state,
  }))
}

pub fn link(child: SmallPage, parent: SmallPage, state: State = :open) -> SmallLink {
  SmallLink { child, parent, state }
}

// A slow model of the fewest links that climb from one page to another.
pub fn fewest_steps(links: [SmallLink], page: Int, category: Int) -> Int? {
  var reached: List<Int> = [page]
  for steps in 0..small_size {
    if reached.has(category) { return steps }
    reached = links.filter(it => reached.has(it.child)).map(it => Int(it.parent))
  }

  none
}

// The pages that any of these is still under, once the links in `cut` are gone.
pub fn reached(links: [SmallLink], cut: [Int], pages: [Int]) -> List<Int> {
  var left = List<SmallLink>()
  for id, it in links {
    if it.state != :cut and not cut.has(id) { left.push(it) }
  }

  [0, 1, 2, 3, 4, 5, 6].filter(
    above => pages.any(page => fewest_steps(left, page, above) is not none)
  )
}

// How far a point is from an SVG path that has one move and then curves, as a browser draws it.
pub fn distance_to_path(path: Str, x: F64, y: F64) -> F64 {
  words = path.replace("M", "").replace("C", "")
  numbers = words.words().list().map(it => it.to_float() else panic("a path has numbers"))
  var nearest = F64.infinity()
  for start in 0..numbers.size - 2 by 6 {
    for step in 0..=2000 {
      t = F64(step) / 2000.0
      (across, down) = (bezier(numbers[start..], t), bezier(numbers[start + 1..], t))
      nearest = min(nearest, (across - x).hypot(down - y))
    }
  }

  nearest
}

// The curve's four coordinates are every other one of these numbers.
fn bezier(numbers: [F64], t: F64) -> F64 {
  s = 1.0 - t
  s * s * (s * numbers[0] + 3.0 * t * numbers[2]) + t * t * (3.0 * s * numbers[4] + t * numbers[6])
}

// The state of each link of a workbook's list.
pub fn states(book: Workbook) -> List<State> {
  book.apply_to(read_links(book.text).graph).links.map(link => link.state)
}

// Line 2 is read as filing an article called Spoons, unless it has the prefix "Category:".
pub fn spoons_list(prefix: Str = "") -> Text {
  """
    Teaspoon [[Category:Spoons]] [[Category:Teaware]]
    {prefix}Spoons > Cutlery > Volcanoes
    Category:Teaware > Volcanoes
    """
}

pub const crossing_links = """
  Teaspoon > Spoons > Metals > Volcanoes
  Teaspoon > Cutlery > Metals
  Teaspoon > Silverware > Metals
  Spoons > Minerals > Volcanoes
  Cutlery > Minerals
  Silverware > Minerals
  """

pub const sparing_box = "Spare articles' own categories"
pub const volcanoes = "/?path=Category:Volcanoes&going=down"

// Opens the paste dialog, and leaves it open with this text in its field.
pub fn type_links(tab: BrowserTab, text: Str) {
  tab.click("Paste links")
  tab.type("Links", text)
}

// Opens a file in the paste dialog, and leaves the dialog open.
pub fn open_file(tab: BrowserTab, content: [u8]) {
  tab.add_file("links.txt", "text/plain", content)
  if tab.count(css("dialog")) == 0 { tab.click("Paste links") }
  tab.type("Open a file", "links.txt")
}

pub fn use_links(tab: BrowserTab, text: Str) {
  type_links(tab, text)
  tab.click("Use these links")
}

// This pastes the text all at once, where `use_links` would take too long to type it.
pub fn use_long_list(tab: BrowserTab, text: Str) {
  tab.click("Paste links")
  tab.paste("Links", text)
  tab.click("Use these links")
}

pub fn use_sample(tab: BrowserTab) {
  for label in ["Paste links", "Load the sample", "Use these links"] { tab.click(label) }
}

// Opens the sample, with Teaspoon marked as wrongly under Volcanoes.
pub fn open_teaspoon_marked() -> BrowserTab {
  tab = open_tab("/")
  tab.click("Mark as wrong")
  tab
}

// Marks the first page of a path as wrongly under its last.
pub fn mark(tab: BrowserTab, path: Str) {
  tab.visit("/?path={path}")
  tab.click("Mark as wrong")
}

pub fn lock_proposed(tab: BrowserTab, name: Str) {
  tab.click(css(".proposed [aria-label='Lock {name}']"))
}

// Ticks or unticks articles in a category's table, whichever of its pages they're on.
pub fn flip_ticks(tab: BrowserTab, names: [Text]) {
  for name in names {
    tab.type("Search", name)
    tab.click("Tick {name}")
  }

  tab.type("Search", "")
}

// The links of the proposed cut, in the order in which they're shown.
pub fn proposed(tab: BrowserTab) -> List<Text> { tab.texts(css(".proposed .link-name")) }

// The other categories that would lose articles, as in "Cutlery: 2 articles".
pub fn losses_shown(tab: BrowserTab) -> List<Text> {
  if tab.count(css(".elsewhere:not([open])")) > 0 { tab.click(css(".elsewhere > summary")) }
  (names, counts) = (tab.texts(css(".loser")), tab.texts(css(".lost-count")))
  List.filled_by(names.size, at => "{names[at]}: {counts[at]}")
}

// The worklist's tabs, as in "Wrong (2)".
pub fn tab_counts(tab: BrowserTab) -> List<Text> { tab.texts(css(".worklist [role='tab']")) }

// The badges in the worklist's open tab, as in "2 to cut".
pub fn badges(tab: BrowserTab) -> List<Text> { tab.texts(css(".worklist .badge")) }
