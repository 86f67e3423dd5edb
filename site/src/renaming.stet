// Older work names its pages as a literal reading of its list did, with their notes, bullets and
// long dashes. This finds what the same lines mean today.
import ./decoration { is_bullet }
import ./graph { Title }
import ./paste { links_by_line }
import ./workbook { Pair }

pub type Renaming { links: Map<Pair, Pair> = Map(), pages: Map<Title, Title> = Map() }

pub fn Renaming.new(text: Str) -> Renaming {
  var renaming = Renaming {}
  today = links_by_line(text, :current)
  for line, older in links_by_line(text, :literal) {
    newer = today[line]
    if older.is_empty() or newer.is_empty() { continue }

    // With a tab after it, a bullet was a page. And a note at the end may have had more links.
    start = Int(is_bullet(older[0].page.name) and older[0].page.name != newer[0].page.name)
    for at in 0..min(older.size - start, newer.size) { renaming.add(older[start + at], newer[at]) }
  }

  renaming
}

// Where lines that agreed now differ, a decision stays with one that hasn't changed, or the first.
fn Renaming.add(edit self, older: Pair, newer: Pair) {
  if older == newer or not @links.has(older) { @links[older] = newer }
  for (before, after) in [(older.page, newer.page), (older.category, newer.category)] {
    if before.name == after.name {
      @pages[before] = before  // A mark never passes to its page's namesake.
    } else if not @pages.has(before) {
      @pages[before] = after
    }
  }
}

pub fn Renaming.link(self, link: Pair) -> Pair { @links.get(link) else link }

pub fn Renaming.membership(self, marked: Pair) -> Pair {
  page = @pages.get(marked.page) else marked.page
  category = @pages.get(marked.category) else marked.category
  if page == category { marked } else { Pair { page, category } }
}
