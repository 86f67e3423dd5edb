// What a page is called on screen. That's its bare name, unless another page could be taken for it.
import ./graph { Title }

pub fn article_names(titles: [Title]) -> Set<Text> {
  claim every title in titles { title.is_category or result.has(title.name) }

  var names = Set<Text>()
  for title in titles {
    if not title.is_category { names.add(title.name) }
  }

  names
}

// A category keeps its prefix if an article has its name, or if that name looks prefixed already.
pub fn shown_name(title: Title, articles: Set<Text>) -> Text {
  may_mislead = articles.has(title.name) or title.name.starts_with("Category:")
  if may_mislead { title.full() } else { title.name }
}

// No two pages read alike, as long as no article is named like a category.
pub proof fn names_tell_pages_apart(first: Title, second: Title, articles: Set<Text>) {
  require every title in [first, second] {
    title.is_category or (articles.has(title.name) and not title.name.starts_with("Category:"))
  }

  claim (shown_name(first, articles) == shown_name(second, articles)) == (first == second)
}
