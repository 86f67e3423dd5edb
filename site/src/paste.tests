fn links_in(text: Str) -> List<Text> {
  graph = read_links(text).graph
  graph.links.map(link => "{graph.pages[link.child].full()} in {graph.pages[link.parent].full()}")
}

fn faults_in(text: Str) -> List<(Int, Fault)> {
  read_links(text).problems.map(problem => (problem.line_number, problem.fault))
}

test "every way of writing a chain gives the same links" {
  text = each(
    "Teaspoon > Spoons > Table cutlery",
    "Teaspoon -> Spoons → Table cutlery",
    "Teaspoon\t-->\tSpoons => Table cutlery",
    "\u{feff}Teaspoon\tSpoons\r\nSpoons\tTable_cutlery\r\n",
    "# A comment\n\n  teaspoon>spoons\u{200e}\nSpoons >  table \u{a0} cutlery",
    "Teaspoon [[Category:Spoons|Tea]]\ncategory: Spoons [[Category:Table cutlery]]",
    "Teaspoon > Spoons\nTeaspoon > Spoons > Table cutlery",
  )
  expect links_in(text)
    == ["Teaspoon in Category:Spoons", "Category:Spoons in Category:Table cutlery"]
  expect faults_in(text) == []
}

test "a name is a category even if its members come later" {
  expect links_in("B > C\nA > B") == ["Category:B in Category:C", "A in Category:B"]
}

test "an article can share its category's name" {
  text =
    each("Tea > Category:Tea > Drinks", ":Tea > Tea\nTea > Drinks", ":Tea > :Category:Tea > Drinks")
  expect links_in(text) == ["Tea in Category:Tea", "Category:Tea in Category:Drinks"]
}

test "names keep their punctuation, and their case after the first letter" {
  expect links_in("Alien: Covenant > Paris, Texas") == ["Alien: Covenant in Category:Paris, Texas"]
  expect links_in("Red dwarf > A\nRed Dwarf > A").size == 2
  expect links_in("éclair > A\nE\u{301}clair > A") == ["Éclair in Category:A"]
}

test "wikitext can name several categories" {
  expect links_in("A [[Category:B]] [[Category:C]]") == ["A in Category:B", "A in Category:C"]
}

test "a bad line is reported by its number, and adds nothing" {
  (line, fault) = each(
    ("Teaspoon, Spoons", Fault.no_link),
    ("C > D >", Fault.no_name),
    ("[[Category:D]]", Fault.no_name),
    ("C > D|E", Fault.bad_character),
    ("C [[Category:D", Fault.bad_character),
    ("C [[Category:D]] > E", Fault.bad_character),
    ("C [[D]]", Fault.not_category),
    ("C > :D", Fault.not_category),
    ("C > C", Fault.in_itself),
    ("C > D > Category:D", Fault.in_itself),
  )
  expect faults_in("A > B\n\n{line}") == [(3, fault)]
  expect links_in("A > B\n\n{line}") == ["A in Category:B"]
}

test "any text can be read, and no page is filed in itself" (text: Text) {
  expect read_links(text).graph.links.all(link => link.child != link.parent)
}
