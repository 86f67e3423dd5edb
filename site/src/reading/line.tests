import ./paste { faults_in, links_in, read_links }

test "every way of writing a chain gives the same links" {
  text = each(
    "Teaspoon > Spoons > Table cutlery",
    "Teaspoon -> Spoons → Table cutlery",
    "Teaspoon\t-->\tSpoons => Table cutlery",
    "\u{feff}Teaspoon\tSpoons\r\nSpoons\tTable_cutlery\r\n",
    "# A comment\n\n  teaspoon>spoons\u{200e}\nSpoons >  table \u{a0} cutlery",
    "Teaspoon [[Category:Spoons|Tea]]\ncategory: Spoons [[Category:Table cutlery]]",
    "Teaspoon > Spoons\nTeaspoon > Spoons > Table cutlery",
  )
  expect links_in(text)
    == ["Teaspoon in Category:Spoons", "Category:Spoons in Category:Table cutlery"]
  expect faults_in(text) == []
}

test "wikitext can name several categories" {
  expect links_in("A [[Category:B]] [[Category:C]]") == ["A in Category:B", "A in Category:C"]
}

test "a bad line is reported by its number, and adds nothing" {
  (line, fault) = each(
    ("Teaspoon, Spoons", Fault.no_link),
    ("C > D >", Fault.no_name),
    ("[[Category:D]]", Fault.no_name),
    ("C > D|E", Fault.bad_character),
    ("C [[Category:D", Fault.bad_character),
    ("C [[Category:D]] > E", Fault.bad_character),
    ("C [[D]]", Fault.not_category),
    ("C > :D", Fault.not_category),
    ("C > C", Fault.in_itself),
    ("C > D > Category:D", Fault.in_itself),
  )
  expect faults_in("A > B\n\n{line}") == [(3, fault)]
  expect links_in("A > B\n\n{line}") == ["A in Category:B"]
}

test "a long arrow leaves nothing behind in a name" {
  expect links_in("A ==> B ----> C") == ["A in Category:B", "Category:B in Category:C"]
  expect links_in("C-- > A-→B") == ["C-- in Category:A-", "Category:A- in Category:B"]
}

test "two columns aren't read as one name" {
  line = each("A > B\tC", "P → Q\tLogic", "A\tB\t[[Category:C]]")
  expect links_in(line) == [] and faults_in(line).size == 1
}

// All that might be put between two names, whether or not the reader takes it.
const partings: List<Text> = [
  " > ", "->", "=>", "===>", " ---> ", "→", "\t", "\t>\t", "\n", "\r\n", "\r", "\u{b}", "\u{c}",
  "\u{85}", "\u{2028}", "\u{2029}",
]

type Parting = Int where 0 <= it < partings.size

test "each name is read as it was written, or its line is pointed out" (
  between: List<Parting>,
  ends_in_wikitext: Bool,
) {
  names = List.filled_by(between.size + 1, at => "Name {at}")
  var text = copy names[0]
  for at, parting in between { text.add("{partings[parting]}{names[at + 1]}") }
  if ends_in_wikitext { text.add(" [[Category:Last]]") }

  reading = read_links(text)
  pages = reading.graph.pages.map(title => title.name)
  for page in pages {
    // In wikitext, a title may have an arrow in it.
    expect names.has(page) or (ends_in_wikitext and (page == "Last" or page.contains("→")))
  }

  for name in names {
    expect pages.any(it => it.contains(name)) or reading.problems.any(it => it.line.contains(name))
  }
}
