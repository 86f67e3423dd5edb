// Reads one line of a list. That's a chain such as `Teaspoon > Spoons > Cutlery`, whose names may
// also be parted by arrows or tabs, or is wikitext such as `Teaspoon [[Category:Spoons]]`.
import unicode
import ./decoration { without_bullet, without_note }
import ./spelling { tidy, without_controls }

pub table Fault | advice: Str {
  no_link       | "Put > or a tab between a page and its category."
  no_name       | "A name is missing."
  bad_character | "A name can’t have any of < > [ ] or | in it."
  split_name    | "A name can’t have a tab or a line break in it. Use tabs or arrows, but not both."
  not_category  | "Only a category can hold pages. In brackets, write [[Category:Name]]."
  in_itself     | "A category can’t be filed in itself. To mean the article, begin the line with a colon."
}

// As on a wiki, "Category:Tea" is a category and ":Tea" is an article.
pub type Prefix = bare | category | article

pub type Name { pub readonly text: Text, pub readonly prefix: Prefix }
  claim @prefix == :category or not @text.starts_with("Category:")

// A link as its line writes it.
pub data Filing { child: Name, parent: Name }

// Nothing is filed in an article, and only an article may be filed in a category of its own name.
pub spec fn is_sound(filing: Filing) -> Bool {
  filing.parent.prefix != :article
    and (filing.child.text != filing.parent.text or filing.child.prefix == :article)
}

// A blank line or a comment files nothing.
pub fn read_line(whole_line: Str) -> List<Filing> {
  claim if succeeds {
    every filing in result { is_sound(filing) }
  }

  visible = without_controls(whole_line)
  line = unicode.trim(without_bullet(without_note(visible)))
  if line.is_empty() or unicode.trim(visible).starts_with("#") { return [] }
  if line.contains("[[") { read_wikitext(line) } else { read_chain(split_chain(line)) }
}

pub fn read_wikitext(line: Str) -> List<Filing> {
  pieces = line.split_text("[[").list()
  child = read_name(pieces[0])
  checked(pieces[1..].map(piece => {
    (tag, after) = piece.cut_text("]]")
    if not (after?.is_blank() else false) { fail Fault.bad_character }
    (target, _sort_key) = tag.cut('|')
    parent = read_name(target)
    if parent.prefix != :category { fail Fault.not_category }
    Filing { child, parent }
  }))
}

// Tabs only part names on a line that has no arrows, since they may be there to line those up.
fn split_chain(line: Str) -> List<Text> {
  pieces = line.replace("→", " >").split('>').list().map(piece => "{piece}")
  if pieces.size == 1 { return line.split('\t').list().map(piece => "{piece}") }

  last = pieces.size - 1
  pieces[..last].map(piece => "{without_shaft(piece)}") + [pieces[last]]
}

// An arrow's shaft may be of any length.
fn without_shaft(piece: Str) -> Str {
  unicode.split_suffix_where(piece, char => char is '-' | '=' | '—' | '–').0
}

pub fn read_chain(pieces: [Text]) -> List<Filing> {
  names = pieces.map(written => read_name(written))
  if names.size < 2 { fail Fault.no_link }

  checked(List.filled_by(names.size - 1, at => {
    child = if at == 0 { names[at] } else { Name { ..names[at], prefix: :category } }
    Filing { child, parent: names[at + 1] }
  }))
}

// What a line files, unless any part of it makes no sense.
fn checked(written: [Filing]) -> List<Filing> {
  claim if succeeds {
    every filing in result { is_sound(filing) }
  }

  filings = written.map(filing => Filing { ..filing, child: settle(filing.child, written) })
  for filing in filings {
    if filing.parent.prefix == :article { fail Fault.not_category }
    if filing.child.text == filing.parent.text and filing.child.prefix != :article {
      fail Fault.in_itself
    }
  }

  filings
}

// On a line with `Tea > Category:Tea`, the bare name can only be the article.
fn settle(child: Name, line: [Filing]) -> Name {
  is_article = child.prefix == :bare
    and line.has(Filing { child, parent: Name { ..child, prefix: :category } })
  if is_article { Name { ..child, prefix: :article } } else { child }
}

pub fn read_name(written: Str) -> Name {
  if written.chars.any(char => char is '<' | '>' | '[' | ']' | '|') { fail Fault.bad_character }
  if unicode.trim(written).chars.any(is_break) { fail Fault.split_name }
  after_colon = unicode.trim(written).strip_prefix(":")
  title = tidy(after_colon else written)
  name = match title.cut(':') {
    (space, some(rest)) if space.trim().equals_no_case_ascii("category") => Name {
      text: tidy(rest),
      prefix: :category,
    }
    else => Name { text: title, prefix: if after_colon is none { :bare } else { :article } }
  }

  if name.text.is_empty() { fail Fault.no_name }
  name
}

fn is_break(char: Char) -> Bool { char is '\t'..='\r' | '\u{85}' | '\u{2028}' | '\u{2029}' }
