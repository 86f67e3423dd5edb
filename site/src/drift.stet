// Guesses where the subject drifts. When one category belongs in another, something besides that
// link usually ties them together. A link that has no such tie is where the subject changes.
import text_search
import ./graph { Graph, Link }

pub type Tie =
  | direct         // The link files an article, so nothing is inherited through it.
  | word(Text)     // Both names have this word, or words that begin like it.
  | member(Int)    // This member of the child is also in the parent, or in another child of it.
  | category(Int)  // This other category of the child is right above or below the parent.
  | drift

// The tie of each link. Links that have been cut still count, so the guesses stay put while someone
// works.
pub fn ties(graph: Graph) -> List<Tie> {
  filed = Set.of(graph.links.map(link => (link.child, link.parent)))
  graph.links.map(link => tie_of(graph, filed, link))
}

fn tie_of(graph: Graph, filed: Set<(Int, Int)>, link: Link) -> Tie {
  (child, parent) = (link.child, link.parent)
  if not graph.pages[child].is_category { return :direct }
  if shared_word(graph.pages[child].name, graph.pages[parent].name) is some(word) {
    return :word(word)
  }

  for member in graph.neighbors(child, :down) {
    for other in graph.neighbors(member, :up) {
      if other != child and (other == parent or filed.has((other, parent))) {
        return :member(member)
      }
    }
  }

  for other in graph.neighbors(child, :up) {
    if filed.has((parent, other)) or filed.has((other, parent)) { return :category(other) }
  }

  :drift
}

fn shared_word(first: Str, second: Str) -> Text? {
  others = telling_words(second)
  for word in telling_words(first) {
    other = others.first_where(it => are_akin(word, it)) else continue
    return if other.size < word.size { other } else { word }
  }

  none
}

const filler_words: List<Text> = ["about", "and", "for", "from", "into", "that", "the", "with"]

fn telling_words(name: Str) -> List<Text> {
  var plain = text_search.fold(name)
  for sign in ["-", "–", ",", "(", ")", ":", "/"] { plain = plain.replace(sign, " ") }
  plain.words()
    .list()
    .filter(word => word.size >= 3 and not filler_words.has(word))
    .map(word => "{word}")
}

// "Tea" is akin to "teaware", "baths" to "bathing", and "volcanic" to "volcanoes".
fn are_akin(first: Str, second: Str) -> Bool {
  first.starts_with(stem(second)) or second.starts_with(stem(first))
}

fn stem(word: Str) -> Text {
  singular = if word.size > 3 { word.strip_suffix("s") else word } else { word }
  var start = ""
  for char in singular.chars {
    if start.char_count() < 5 { start.push_char(char) }
  }

  start
}
