// Reads pasted category links. A line is a chain such as `Teaspoon > Spoons > Cutlery`, whose names
// may also be parted by arrows or tabs, or is wikitext such as `Teaspoon [[Category:Spoons]]`.
import unicode
import ./decoration { without_bullet, without_note }
import ./graph { Graph, Link, Pair, Title }

pub table Fault | advice: Str {
  no_link       | "Put > or a tab between a page and its category."
  no_name       | "A name is missing."
  bad_character | "A name can’t have any of < > [ ] or | in it."
  split_name    | "A name can’t have a tab or a line break in it. Use tabs or arrows, but not both."
  not_category  | "Only a category can hold pages. In brackets, write [[Category:Name]]."
  in_itself     | "A category can’t be filed in itself. To mean the article, begin the line with a colon."
}

pub data Problem { key line_number: Int, line: Text, fault: Fault }

// The line begins with this name, which is read as an article though it may mean the category.
pub data Doubt { key line_number: Int, name: Text }

// A line that has a problem adds nothing to the graph, but one in doubt is used like any other.
// `holders` are the names that something is filed under with no prefix.
pub data Reading { graph: Graph, problems: List<Problem>, doubts: List<Doubt>, holders: Set<Text> }

// Whether this is the page that its name means at the start of a line, if it has no prefix.
pub fn Reading.is_meant_by_name(self, title: Title) -> Bool {
  title.is_category == @holders.has(title.name)
}

// As on a wiki, "Category:Tea" is a category and ":Tea" is an article.
pub type Prefix = bare | category | article

pub type Name { pub readonly text: Text, pub readonly prefix: Prefix }
  claim @prefix == :category or not @text.starts_with("Category:")

pub data Filing { child: Name, parent: Name }

// An article holds no pages, and only an article may be filed in a category of its own name.
spec fn is_sound(filing: Filing) -> Bool {
  filing.parent.prefix != :article
    and (filing.child.text != filing.parent.text or filing.child.prefix == :article)
}

// The link is open, and files a page in a category other than itself.
pub spec fn is_sound_link(pages: [Title], link: Link) -> Bool {
  link.state == :open
    and link.child != link.parent
    and 0 <= link.child < pages.size
    and pages.get(link.parent)?.is_category == some(true)
}

pub fn read_links(text: Str) -> Reading {
  claim result.graph.has_no_repeats()
  claim every link in result.graph.links { is_sound_link(result.graph.pages, link) }
  claim every title in result.graph.pages {
    title.is_category or not title.name.starts_with("Category:")
  }

  var filings = List<Filing>(), problems = List<Problem>(), first_names = Map<Int, Name>()
  for index, whole_line in with_line_feeds(text).lines() {
    filed = read_line(whole_line) catch fault {
      problems.push(Problem { line_number: index + 1, line: whole_line, fault })
      continue
    }

    if filed.is_empty() { continue }
    first_names[index + 1] = filed[0].child
    filings.append(filed)
  }

  holders = holders_in(filings)
  graph = graph_of(filings, holders)
  Reading { graph, problems, doubts: doubts_in(first_names, graph, holders), holders }
}

pub fn holders_in(filings: [Filing]) -> Set<Text> {
  Set.of(filings.filter(it => it.parent.prefix == :bare).map(it => it.parent.text))
}

// A bare name at the start of a line is a category if something is filed under that bare name, so a
// list with no prefixes works too.
pub fn Filing.titles(self, holders: Set<Text>) -> Pair {
  is_category = @child.prefix == :category or (@child.prefix == :bare and holders.has(@child.text))
  Pair {
    page: Title { name: @child.text, is_category },
    category: Title { name: @parent.text, is_category: true },
  }
}

// `first_names` has the name that each line begins with, by the line's number. One line that can
// only mean an article settles its name for all the others.
fn doubts_in(first_names: Map<Int, Name>, graph: Graph, holders: Set<Text>) -> List<Doubt> {
  var unsettled = Set.of(graph.pages.filter(it => it.is_category).map(it => it.name))
  unsettled.remove_all(holders)
  for _, name in first_names {
    if name.prefix == :article { unsettled.swap_remove(name.text) }
  }

  first_names
    .filter((_, name) => name.prefix == :bare and unsettled.has(name.text))
    .map((line_number, name) => Doubt { line_number, name: name.text })
}

// Some spreadsheets end a line with a carriage return alone.
pub fn with_line_feeds(text: Str) -> Text { text.replace("\r\n", "\n").replace("\r", "\n") }

// A blank line or a comment files nothing.
pub fn read_line(whole_line: Str) -> List<Filing> {
  claim if succeeds {
    every filing in result { is_sound(filing) }
  }

  visible = without_marks(whole_line)
  line = unicode.trim(without_bullet(without_note(visible)))
  if line.is_empty() or unicode.trim(visible).starts_with("#") { return [] }
  if line.contains("[[") { read_wikitext(line) } else { read_chain(split_chain(line)) }
}

// What a line files, unless any part of it makes no sense.
fn checked(written: [Filing]) -> List<Filing> {
  claim if succeeds {
    every filing in result { is_sound(filing) }
  }

  filings = written.map(filing => Filing { ..filing, child: settle(filing.child, written) })
  for filing in filings {
    if filing.parent.prefix == :article { fail Fault.not_category }
    if filing.child.text == filing.parent.text and filing.child.prefix != :article {
      fail Fault.in_itself
    }
  }

  filings
}

// On a line with `Tea > Category:Tea`, the bare name can only be the article.
fn settle(child: Name, line: [Filing]) -> Name {
  is_article = child.prefix == :bare
    and line.has(Filing { child, parent: Name { ..child, prefix: :category } })
  if is_article { Name { ..child, prefix: :article } } else { child }
}

// An arrow's shaft may be of any length.
fn without_shaft(piece: Str) -> Str {
  unicode.split_suffix_where(piece, char => char is '-' | '=' | '—' | '–').0
}

// Tabs only part names on a line that has no arrows, since they may be there to line those up.
fn split_chain(line: Str) -> List<Text> {
  pieces = line.replace("→", " >").split('>').list().map(piece => "{piece}")
  if pieces.size == 1 { return line.split('\t').list().map(piece => "{piece}") }

  last = pieces.size - 1
  pieces[..last].map(piece => "{without_shaft(piece)}") + [pieces[last]]
}

pub fn read_chain(pieces: [Text]) -> List<Filing> {
  names = pieces.map(written => read_name(written))
  if names.size < 2 { fail Fault.no_link }

  checked(List.filled_by(names.size - 1, at => {
    child = if at == 0 { names[at] } else { Name { ..names[at], prefix: :category } }
    Filing { child, parent: names[at + 1] }
  }))
}

pub fn read_wikitext(line: Str) -> List<Filing> {
  pieces = line.split_text("[[").list()
  child = read_name(pieces[0])
  checked(pieces[1..].map(piece => {
    (tag, after) = piece.cut_text("]]")
    if not (after?.is_blank() else false) { fail Fault.bad_character }
    (target, _sort_key) = tag.cut('|')
    parent = read_name(target)
    if parent.prefix != :category { fail Fault.not_category }
    Filing { child, parent }
  }))
}

pub fn read_name(written: Str) -> Name {
  if written.chars.any(char => char is '<' | '>' | '[' | ']' | '|') { fail Fault.bad_character }
  if unicode.trim(written).chars.any(is_break) { fail Fault.split_name }
  after_colon = unicode.trim(written).strip_prefix(":")
  title = tidy(after_colon else written)
  name = match title.cut(':') {
    (space, some(rest)) if space.trim().equals_no_case_ascii("category") => Name {
      text: tidy(rest),
      prefix: :category,
    }
    else => Name { text: title, prefix: if after_colon is none { :bare } else { :article } }
  }

  if name.text.is_empty() { fail Fault.no_name }
  name
}

fn is_break(char: Char) -> Bool { char is '\t'..='\r' | '\u{85}' | '\u{2028}' | '\u{2029}' }

// Copied text has invisible marks of direction, and a file may have marks of byte order.
pub fn without_marks(text: Str) -> Text {
  var visible = ""
  for char in text.chars {
    if not is_mark(char) { visible.push_char(char) }
  }

  visible
}

fn is_mark(char: Char) -> Bool {
  char is '\u{61c}' | '\u{200e}' | '\u{200f}' | '\u{202a}'..='\u{202e}' | '\u{2066}'..='\u{2069}'
    | '\u{feff}'
}

// Spells a name as a wiki does: an underscore is a space, and the first letter is a capital.
pub fn tidy(name: Str) -> Text {
  spaced = unicode.words(unicode.nfc(name.replace("_", " "))).join(" ")
  var tidied = ""
  for char in spaced.chars {
    tidied.push_char(if tidied.is_empty() { unicode.title_char(char) } else { char })
  }

  // A capital may join with an accent that its small letter didn't.
  unicode.nfc(tidied)
}

fn graph_of(filings: [Filing], holders: Set<Text>) -> Graph {
  proved require every filing in filings { is_sound(filing) }
  claim result.has_no_repeats()
  claim every link in result.links { is_sound_link(result.pages, link) }
  claim every title in result.pages { title.is_category or not title.name.starts_with("Category:") }

  var ids = Map<Title, Int>(), links = Set<Link>()
  for filing in filings {
    invariant is_numbered(ids)
    invariant every link in links { is_sound_link(ids.keys(), link) }
    invariant every title, _ in ids { title.is_category or not title.name.starts_with("Category:") }

    titles = filing.titles(holders)
    child = number(edit ids, titles.page)
    parent = number(edit ids, titles.category)
    links.add(Link { child, parent })
  }

  prove every link in links.keys() { link.state == :open }
  Graph(ids.keys(), links.keys())
}

fn number(edit ids: Map<Title, Int>, title: Title) -> Int {
  proved require is_numbered(ids)
  claim is_numbered(ids) and ids.keys().get(result) == some(title)
  claim ids.keys() == (old ids).keys() or ids.keys() == (old ids).keys() + [title]

  next = ids.size
  ids.get_or_insert(title, next)
}

spec fn is_numbered(ids: Map<Title, Int>) -> Bool {
  every at, entry in ids.entry_list() { entry.value == at }
}
