// Opens work that an earlier version of the page saved. Her decisions name pages by their titles,
// so wherever the rules for reading a list have changed, they need today's titles. That has
// happened in two ways, and no other file has to know about either:
// - Titles were spelled less strictly, and could have odd spaces or direction controls in them.
// - Lines were read literally, with their notes, bullets and long dashes as parts of names.
part of workbook

import unicode
import ./reading/decoration { is_bullet }
import ./reading/line { Filing, read_chain, read_line, read_name, read_wikitext }
import ./reading/paste { bare_parents_in, titles_in, with_line_feeds }
import ./reading/spelling { tidy, without_controls }

// Reads a workbook that any version of the page has saved.
pub fn load(saved: Str) -> Workbook? {
  book = (try json.try_decode<Workbook>(saved)).retitled(respell_pair, respell_pair)

  // Work from the days of literal reading lacks this field, so it gets the default, which is true.
  if not book.was_read_literally { return book }
  renaming = Renaming(book.text)
  renamed = book.retitled(link => renaming.link(link), marked => renaming.membership(marked))
  Workbook { ..renamed, was_read_literally: false }
}

fn Workbook.retitled(
  self,
  link_for: pure fn(Pair) -> Pair,
  membership_for: pure fn(Pair) -> Pair,
) -> Workbook {
  Workbook { ..@relinked(link_for, link_for), wrong: Set.of(@wrong.map(membership_for)).keys() }
}

fn respell_pair(pair: Pair) -> Pair {
  Pair { page: respell(pair.page), category: respell(pair.category) }
}

// The title as it's spelled today.
fn respell(title: Title) -> Title {
  visible = without_controls(title.name)
  if tidy(visible) == title.name { return title }

  // If it's no name at all today, then no link has it.
  name = read_name(visible) catch _ { return title }
  Title { name: name.text, is_category: title.is_category or name.prefix == :category }
}

// What each link and page of a list that was read literally is called today.
type Renaming { links: Map<Pair, Pair> = Map(), pages: Map<Title, Title> = Map() }

fn Renaming.new(text: Str) -> Renaming {
  lines = with_line_feeds(text).lines()
  literal = links_by_line(lines.map(line => read_line_literally(line) catch _ { [] }))
  today = links_by_line(lines.map(line => read_line(line) catch _ { [] }))

  var renaming = Renaming {}
  for line, older in literal {
    newer = today[line]
    if older.is_empty() or newer.is_empty() { continue }

    // A bullet with a tab after it was a page, so its line had an extra link at the start.
    was_bullet_a_page = is_bullet(older[0].page.name) and older[0].page.name != newer[0].page.name
    matching = if was_bullet_a_page { older[1..] } else { older[..] }

    // A note with an arrow or a tab in it made extra links at the end.
    for at in 0..min(matching.size, newer.size) { renaming.add(matching[at], newer[at]) }
  }

  renaming
}

// Where lines that agreed now differ, a decision stays with one that hasn't changed, or the first.
fn Renaming.add(edit self, older: Pair, newer: Pair) {
  if older == newer or not @links.has(older) { @links[older] = newer }
  for (before, after) in [(older.page, newer.page), (older.category, newer.category)] {
    if before.name == after.name {
      @pages[before] = before  // A mark never passes to its page's namesake.
    } else if not @pages.has(before) {
      @pages[before] = after
    }
  }
}

fn Renaming.link(self, link: Pair) -> Pair { @links.get(link) else link }

fn Renaming.membership(self, marked: Pair) -> Pair {
  page = @pages.get(marked.page) else marked.page
  category = @pages.get(marked.category) else marked.category
  if page == category { marked } else { Pair { page, category } }
}

fn links_by_line(lines: [List<Filing>]) -> List<List<Pair>> {
  bare_parents = bare_parents_in(lines.flat_map(filings => filings))
  lines.map(filings => filings.map(filing => titles_in(filing, bare_parents)))
}

// This and `split_chain_literally` record how lines used to be read, so they mustn't follow any
// change to `read_line`.
fn read_line_literally(whole_line: Str) -> List<Filing> {
  visible = without_controls(whole_line)
  line = unicode.trim(visible)
  if line.is_empty() or line.starts_with("#") { return [] }
  if line.contains("[[") { read_wikitext(line) } else { read_chain(split_chain_literally(line)) }
}

// A long dash was no part of an arrow's shaft.
fn split_chain_literally(line: Str) -> List<Text> {
  pieces = line.replace("→", " >").split('>').list().map(piece => "{piece}")
  if pieces.size == 1 { return line.split('\t').list().map(piece => "{piece}") }

  last = pieces.size - 1
  pieces[..last].map(piece => "{unicode.split_suffix_where(piece, char => char is '-' | '=').0}")
    + [pieces[last]]
}
