// What a page is called on screen. That's its bare name, unless another page could be taken for it.
import ./graph { Title }

pub fn article_names(titles: [Title]) -> Set<Text> {
  claim every title in titles { title.is_category or result.has(title.name) }

  var names = Set<Text>()
  for title in titles {
    if not title.is_category { names.add(title.name) }
  }

  names
}

// A category keeps its prefix if an article has its name, or if that name looks prefixed already.
pub fn shown_name(title: Title, articles: Set<Text>) -> Text {
  may_mislead = articles.has(title.name) or title.name.starts_with("Category:")
  if may_mislead { title.full() } else { title.name }
}

// A link as plain text that's drawn in order, for a tooltip, which can have no markup.
pub fn isolated_chain(names: [Text]) -> Text {
  if not names.any(name => name.chars.any(is_right_to_left)) { return names.join(" → ") }
  names.map(name => "\u{2068}{name}\u{2069}").join(" → ")
}

// Unicode keeps these blocks for such scripts, and their digits.
fn is_right_to_left(char: Char) -> Bool {
  char is '\u{590}'..='\u{8ff}' | '\u{fb1d}'..='\u{fdff}' | '\u{fe70}'..='\u{feff}'
    | '\u{10800}'..='\u{10fff}' | '\u{1e800}'..='\u{1efff}'
}

// No two pages read alike, as long as no article is named like a category.
pub proof fn names_tell_pages_apart(first: Title, second: Title, articles: Set<Text>) {
  require every title in [first, second] {
    title.is_category or (articles.has(title.name) and not title.name.starts_with("Category:"))
  }

  claim (shown_name(first, articles) == shown_name(second, articles)) == (first == second)
}
