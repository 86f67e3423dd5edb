import ./line { Prefix }

pub fn links_in(text: Str) -> List<Text> {
  graph = read_links(text).graph
  graph.links.map(link => "{graph.pages[link.child].full()} in {graph.pages[link.parent].full()}")
}

pub fn faults_in(text: Str) -> List<(Int, Fault)> {
  read_links(text).problems.map(problem => (problem.line_number, problem.fault))
}

test "a name is a category even if its members come later" {
  expect links_in("B > C\nA > B") == ["Category:B in Category:C", "A in Category:B"]
}

test "an article can share its category's name" {
  text =
    each("Tea > Category:Tea > Drinks", ":Tea > Tea\nTea > Drinks", ":Tea > :Category:Tea > Drinks")
  expect links_in(text) == ["Tea in Category:Tea", "Category:Tea in Category:Drinks"]
}

test "any text can be read, and no page is filed in itself" (text: Text) {
  expect read_links(text).graph.links.all(link => link.child != link.parent)
}

test "a line that files a name in its namesake means the article, whatever the other lines say" {
  expect links_in("Tea > Category:Tea\nTeapot > Tea")
    == ["Tea in Category:Tea", "Teapot in Category:Tea"]
  expect links_in("Tea [[Category:Drinks]] [[Category:Tea]]\nTeapot > Tea")
    == ["Tea in Category:Drinks", "Tea in Category:Tea", "Teapot in Category:Tea"]
}

// With so few names, the lines of a generated list often mention the same one.
pub table Subject | spelled: Str | misspelled: Str {
  tea             | "Tea"        | "\u{3000}tea\u{200e}"
  drinks          | "Hot drinks" | "hot_\u{2009}drinks_"
  eclair          | "Éclair"     | "e\u{200e}\u{301}clair"
}

pub data Mention { subject: Subject, prefix: Prefix, is_misspelled: Bool }
data Written { child: Mention, parent: Mention }

pub fn write(mention: Mention) -> Text {
  name = if mention.is_misspelled { mention.subject.misspelled } else { mention.subject.spelled }
  match mention.prefix {
    :bare => name
    :category => "Category:{name}"
    :article => ":{name}"
  }
}

// A slow model of README.md's rules for which pages a line names.
fn links_meant(lines: [Written]) -> List<Text> {
  sound = lines.filter(line => {
    prefixes = (line.child.prefix, line.parent.prefix)
    line.parent.prefix != :article
      and (line.child.subject != line.parent.subject
        or prefixes is (:article, _) | (:bare, :category))
  })

  links = sound.map(line => {
    subject = line.child.subject
    is_bare_parent =
      sound.any(other => other.parent.subject == subject and other.parent.prefix == :bare)
    is_category = line.child.prefix == :category
      or (line.child.prefix == :bare and is_bare_parent and subject != line.parent.subject)
    "{if is_category { "Category:" } else { "" }}{subject.spelled} in Category:{line.parent.subject.spelled}"
  })

  Set.of(links).keys()
}

test "a list has each link once, however its names are spelled" (lines: List<Written>) {
  text = lines.map(line => "{write(line.child)} > {write(line.parent)}").join("\n")
  expect links_in(text) == links_meant(lines)
}

test "a line may end with a carriage return alone" {
  expect links_in("A\tB\rB\tC\r") == ["A in Category:B", "Category:B in Category:C"]
  expect faults_in("A > B\r\n\rOops") == [(3, Fault.no_link)]
}
