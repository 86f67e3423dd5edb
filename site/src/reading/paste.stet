// Reads a pasted list into a graph. line.stet reads each line, and this settles what takes the
// whole list: which names are categories, and what number each page has.
import ../graph { Graph, Link, Pair, Title }
import ./doubts { Doubt, doubts_in }
import ./line { Fault, Filing, Name, is_sound, read_line }

pub data Problem { key line_number: Int, line: Text, fault: Fault }

// A line that has a problem adds nothing to the graph, but one in doubt is used like any other.
// `bare_parents` are the names that something is filed under with no prefix.
pub data Reading {
  graph: Graph,
  problems: List<Problem>,
  doubts: List<Doubt>,
  bare_parents: Set<Text>,
}

// Whether this is the page that its name means at the start of a line, if it has no prefix.
pub fn Reading.is_meant_by_name(self, title: Title) -> Bool {
  title.is_category == @bare_parents.has(title.name)
}

// The link is open, and files a page in a category other than itself.
pub spec fn is_sound_link(pages: [Title], link: Link) -> Bool {
  link.state == :open
    and link.child != link.parent
    and 0 <= link.child < pages.size
    and pages.get(link.parent)?.is_category == some(true)
}

pub fn read_links(text: Str) -> Reading {
  claim result.graph.has_no_repeats()
  claim every link in result.graph.links { is_sound_link(result.graph.pages, link) }
  claim every title in result.graph.pages {
    title.is_category or not title.name.starts_with("Category:")
  }

  var filings = List<Filing>(), problems = List<Problem>(), first_names = Map<Int, Name>()
  for index, whole_line in with_line_feeds(text).lines() {
    filed = read_line(whole_line) catch fault {
      problems.push(Problem { line_number: index + 1, line: whole_line, fault })
      continue
    }

    if filed.is_empty() { continue }
    first_names[index + 1] = filed[0].child
    filings.append(filed)
  }

  bare_parents = bare_parents_in(filings)
  graph = graph_of(filings, bare_parents)
  Reading { graph, problems, doubts: doubts_in(first_names, graph, bare_parents), bare_parents }
}

pub fn bare_parents_in(filings: [Filing]) -> Set<Text> {
  Set.of(filings.filter(it => it.parent.prefix == :bare).map(it => it.parent.text))
}

// A bare name at the start of a line is a category if something is filed under that bare name, so a
// list with no prefixes works too.
pub fn titles_in(filing: Filing, bare_parents: Set<Text>) -> Pair {
  (child, parent) = (filing.child, filing.parent)
  is_category =
    child.prefix == :category or (child.prefix == :bare and bare_parents.has(child.text))
  Pair {
    page: Title { name: child.text, is_category },
    category: Title { name: parent.text, is_category: true },
  }
}

// Some spreadsheets end a line with a carriage return alone.
pub fn with_line_feeds(text: Str) -> Text { text.replace("\r\n", "\n").replace("\r", "\n") }

fn graph_of(filings: [Filing], bare_parents: Set<Text>) -> Graph {
  proved require every filing in filings { is_sound(filing) }
  claim result.has_no_repeats()
  claim every link in result.links { is_sound_link(result.pages, link) }
  claim every title in result.pages { title.is_category or not title.name.starts_with("Category:") }

  var ids = Map<Title, Int>(), links = Set<Link>()
  for filing in filings {
    invariant is_numbered(ids)
    invariant every link in links { is_sound_link(ids.keys(), link) }
    invariant every title, _ in ids { title.is_category or not title.name.starts_with("Category:") }

    titles = titles_in(filing, bare_parents)
    child = number(edit ids, titles.page)
    parent = number(edit ids, titles.category)
    links.add(Link { child, parent })
  }

  prove every link in links.keys() { link.state == :open }
  Graph(ids.keys(), links.keys())
}

fn number(edit ids: Map<Title, Int>, title: Title) -> Int {
  proved require is_numbered(ids)
  claim is_numbered(ids) and ids.keys().get(result) == some(title)
  claim ids.keys() == (old ids).keys() or ids.keys() == (old ids).keys() + [title]

  next = ids.size
  ids.get_or_insert(title, next)
}

spec fn is_numbered(ids: Map<Title, Int>) -> Bool {
  every at, entry in ids.entry_list() { entry.value == at }
}
