fn links_in(text: Str) -> List<Text> {
  graph = read_links(text).graph
  graph.links.map(link => "{graph.pages[link.child].full()} in {graph.pages[link.parent].full()}")
}

fn faults_in(text: Str) -> List<(Int, Fault)> {
  read_links(text).problems.map(problem => (problem.line_number, problem.fault))
}

test "every way of writing a chain gives the same links" {
  text = each(
    "Teaspoon > Spoons > Table cutlery",
    "Teaspoon -> Spoons → Table cutlery",
    "Teaspoon\t-->\tSpoons => Table cutlery",
    "\u{feff}Teaspoon\tSpoons\r\nSpoons\tTable_cutlery\r\n",
    "# A comment\n\n  teaspoon>spoons\u{200e}\nSpoons >  table \u{a0} cutlery",
    "Teaspoon [[Category:Spoons|Tea]]\ncategory: Spoons [[Category:Table cutlery]]",
    "Teaspoon > Spoons\nTeaspoon > Spoons > Table cutlery",
  )
  expect links_in(text)
    == ["Teaspoon in Category:Spoons", "Category:Spoons in Category:Table cutlery"]
  expect faults_in(text) == []
}

test "a name is a category even if its members come later" {
  expect links_in("B > C\nA > B") == ["Category:B in Category:C", "A in Category:B"]
}

test "an article can share its category's name" {
  text =
    each("Tea > Category:Tea > Drinks", ":Tea > Tea\nTea > Drinks", ":Tea > :Category:Tea > Drinks")
  expect links_in(text) == ["Tea in Category:Tea", "Category:Tea in Category:Drinks"]
}

test "names keep their punctuation, and their case after the first letter" {
  expect links_in("Alien: Covenant > Paris, Texas") == ["Alien: Covenant in Category:Paris, Texas"]
  expect links_in("Red dwarf > A\nRed Dwarf > A").size == 2
  expect links_in("éclair > A\nE\u{301}clair > A") == ["Éclair in Category:A"]
}

test "wikitext can name several categories" {
  expect links_in("A [[Category:B]] [[Category:C]]") == ["A in Category:B", "A in Category:C"]
}

test "a bad line is reported by its number, and adds nothing" {
  (line, fault) = each(
    ("Teaspoon, Spoons", Fault.no_link),
    ("C > D >", Fault.no_name),
    ("[[Category:D]]", Fault.no_name),
    ("C > D|E", Fault.bad_character),
    ("C [[Category:D", Fault.bad_character),
    ("C [[Category:D]] > E", Fault.bad_character),
    ("C [[D]]", Fault.not_category),
    ("C > :D", Fault.not_category),
    ("C > C", Fault.in_itself),
    ("C > D > Category:D", Fault.in_itself),
  )
  expect faults_in("A > B\n\n{line}") == [(3, fault)]
  expect links_in("A > B\n\n{line}") == ["A in Category:B"]
}

test "any text can be read, and no page is filed in itself" (text: Text) {
  expect read_links(text).graph.links.all(link => link.child != link.parent)
}

test "a line that files a name in its namesake means the article, whatever the other lines say" {
  expect links_in("Tea > Category:Tea\nTeapot > Tea")
    == ["Tea in Category:Tea", "Teapot in Category:Tea"]
  expect links_in("Tea [[Category:Drinks]] [[Category:Tea]]\nTeapot > Tea")
    == ["Tea in Category:Drinks", "Tea in Category:Tea", "Teapot in Category:Tea"]
}

test "any kind of space is a space" {
  space = each("\u{a0}", "\u{2009}", "\u{3000}")
  expect links_in("A > Hot{space}drinks{space}> C\nHot drinks > C{space}")
    == ["A in Category:Hot drinks", "Category:Hot drinks in Category:C"]
}

// With so few names, the lines of a generated list often mention the same one.
table Subject | spelled: Str | misspelled: Str {
  tea         | "Tea"        | "\u{3000}tea\u{200e}"
  drinks      | "Hot drinks" | "hot_\u{2009}drinks_"
  eclair      | "Éclair"     | "e\u{200e}\u{301}clair"
}

data Mention { subject: Subject, prefix: Prefix, is_misspelled: Bool }
data Written { child: Mention, parent: Mention }

fn write(mention: Mention) -> Text {
  name = if mention.is_misspelled { mention.subject.misspelled } else { mention.subject.spelled }
  match mention.prefix {
    :bare => name
    :category => "Category:{name}"
    :article => ":{name}"
  }
}

// A slow model of README.md's rules for which pages a line names.
fn links_meant(lines: [Written]) -> List<Text> {
  sound = lines.filter(line => {
    prefixes = (line.child.prefix, line.parent.prefix)
    line.parent.prefix != :article
      and (line.child.subject != line.parent.subject
        or prefixes is (:article, _) | (:bare, :category))
  })

  links = sound.map(line => {
    subject = line.child.subject
    is_holder = sound.any(other => other.parent.subject == subject and other.parent.prefix == :bare)
    is_category = line.child.prefix == :category
      or (line.child.prefix == :bare and is_holder and subject != line.parent.subject)
    "{if is_category { "Category:" } else { "" }}{subject.spelled} in Category:{line.parent.subject.spelled}"
  })

  Set.of(links).keys()
}

test "a list has each link once, however its names are spelled" (lines: List<Written>) {
  text = lines.map(line => "{write(line.child)} > {write(line.parent)}").join("\n")
  expect links_in(text) == links_meant(lines)
}

test "a line may end with a carriage return alone" {
  expect links_in("A\tB\rB\tC\r") == ["A in Category:B", "Category:B in Category:C"]
  expect faults_in("A > B\r\n\rOops") == [(3, Fault.no_link)]
}

test "a long arrow leaves nothing behind in a name" {
  expect links_in("A ==> B ----> C") == ["A in Category:B", "Category:B in Category:C"]
  expect links_in("C-- > A-→B") == ["C-- in Category:A-", "Category:A- in Category:B"]
}

test "two columns aren't read as one name" {
  line = each("A > B\tC", "P → Q\tLogic", "A\tB\t[[Category:C]]")
  expect links_in(line) == [] and faults_in(line).size == 1
}

// All that might be put between two names, whether or not the reader takes it.
const partings: List<Text> = [
  " > ", "->", "=>", "===>", " ---> ", "→", "\t", "\t>\t", "\n", "\r\n", "\r", "\u{b}", "\u{c}",
  "\u{85}", "\u{2028}", "\u{2029}",
]

type Parting = Int where 0 <= it < partings.size

test "each name is read as it was written, or its line is pointed out" (
  between: List<Parting>,
  ends_in_wikitext: Bool,
) {
  names = List.filled_by(between.size + 1, at => "Name {at}")
  var text = copy names[0]
  for at, parting in between { text.add("{partings[parting]}{names[at + 1]}") }
  if ends_in_wikitext { text.add(" [[Category:Last]]") }

  reading = read_links(text)
  pages = reading.graph.pages.map(title => title.name)
  for page in pages {
    // In wikitext, a title may have an arrow in it.
    expect names.has(page) or (ends_in_wikitext and (page == "Last" or page.contains("→")))
  }

  for name in names {
    expect pages.any(it => it.contains(name)) or reading.problems.any(it => it.line.contains(name))
  }
}

test "no mark of direction makes a second page, or hides a colon or a comment" {
  expect links_in("A > \u{202a}Hot drinks\u{202c}\n\u{2068}Hot drinks\u{2069} > C")
    == ["A in Category:Hot drinks", "Category:Hot drinks in Category:C"]
  expect links_in("\u{200e}:Tea > Tea\n\u{200e}# A > B") == ["Tea in Category:Tea"]
}

test "a first letter is the same whether its accent came before or after its capital" {
  expect links_in("i\u{307}zmir > A\n\u{130}zmir > A") == ["\u{130}zmir in Category:A"]
}

test "a mark of direction changes nothing, wherever it's put" {
  ranges = unicode.property_ranges("Bidi_Control") else panic("Unicode has this property")
  text = "# A > B\n:Tea\t> Category:Hot drinks\t-> E\u{301}clair\nA [[Category:Hot drinks]]"
  expect ranges.size > 0 and links_in(text).size == 3
  for range in ranges.chunks(2) {
    for code in range[0]..=range[1] {
      for (at, _) in unicode.char_indices(text) {
        expect read_links("{text[..at]}{Char(code)}{text[at..]}") == read_links(text)
      }
    }
  }
}

test "a title reads back as itself, whatever letter and accent it begins with" {
  accent = each("", "\u{301}", "\u{307}", "\u{308}", "\u{30c}", "\u{345}")
  for code in unicode.case_pairs() {
    title = tidy("{Char(code)}{accent}")
    expect tidy(title) == title
  }
}

// A chain, or a line of wikitext, that has two names or three.
data Row { first: Mention, second: Mention, third: Mention?, is_wikitext: Bool }

fn Row.later(self) -> List<Mention> {
  if @third is some(third) { [@second, third] } else { [@second] }
}

fn write_rows(rows: [Row]) -> Text {
  lines = rows.map(row => {
    later =
      row.later().map(it => if row.is_wikitext { " [[{write(it)}]]" } else { " > {write(it)}" })
    "{write(row.first)}{later.join("")}"
  })

  lines.join("\n")
}

fn Row.makes_article_certain(self) -> Bool {
  own_categories = if @is_wikitext { @later() } else { [@second] }
  @first.prefix == :article
    or (@first.prefix == :bare
      and own_categories.any(it => it.subject == @first.subject and it.prefix == :category))
}

// A slow model of README.md's rule for which lines are in doubt.
fn doubts_meant(rows: [Row], skipped: [Int]) -> List<Doubt> {
  numbers = List.filled_by(rows.size, at => at + 1).filter(number => not skipped.has(number))
  used = numbers.map(number => rows[number - 1])
  numbers.filter_map(line_number => {
    first = rows[line_number - 1].first
    is_article =
      not used.any(row => row.later().any(it => it.subject == first.subject and it.prefix == :bare))
    has_category = used.any(
      row => (row.later() + [row.first]).any(
        it => it.subject == first.subject and it.prefix == :category
      )
    )
    is_certain = used.any(row => row.first.subject == first.subject and row.makes_article_certain())
    if first.prefix != :bare or not is_article or not has_category or is_certain { return none }
    Doubt { line_number, name: first.subject.spelled }
  })
}

test "a line is in doubt just when its first name could mean either page" (rows: List<Row>) {
  // A long list nearly always settles its names, so each few lines are read by themselves too.
  for some_rows in [rows] + rows.chunks(3).map(chunk => chunk.map(row => row)) {
    reading = read_links(write_rows(some_rows))
    expect reading.doubts == doubts_meant(some_rows, reading.problems.map(it => it.line_number))
  }
}

test "a line in doubt is read just as if it began with a colon" (rows: List<Row>) {
  for some_rows in rows.chunks(3) {
    reading = read_links(write_rows(some_rows))
    var settled = some_rows.map(row => row)
    for doubt in reading.doubts { settled[doubt.line_number - 1].first.prefix = :article }
    expect read_links(write_rows(settled)) == Reading { ..reading, doubts: [] }
  }
}

table Form | template: Str {
  arrows   | "A > B > C"
  tight    | "A->B→C"
  em_dash  | "A —> B—>C"
  en_dash  | "A–>B\t–>\tC"
  long     | "A ——> B —-> C"
  tabs     | "A\tB\tC"
  wikitext | "A [[Category:B]] [[Category:C]]"
}

const bullets_drawn: List<Text> = ["", "* ", "-\t", "• ", "  - \t", "\u{200e}•\u{a0}"]

const notes_drawn: List<Text> = [
  "",
  " #",
  "\t#",
  " # ok",
  "\t#\tok",
  "  # see > [[X]] | # —>",
  "\u{a0}#\u{3000}ok",
]

// Each has what a bullet, a note or an arrow has, but not where it would be one.
const odd_names: List<Text> = [
  "Tea", "C#", "C# 9", "No #1", "No ## 1", "*NSYNC", "** 2", "-1", "•X", "X - Y", "X * Y", "X–Y",
  "— X",
]

type OddName = Int where 0 <= it < odd_names.size
type DrawnBullet = Int where 0 <= it < bullets_drawn.size
type DrawnNote = Int where 0 <= it < notes_drawn.size

test "in any form of line, decoration is ignored and all else is in the names" (
  drawn: (OddName, OddName, OddName),
  form: Form,
  bullet: DrawnBullet,
  note: DrawnNote,
) {
  (a, b, c) = (odd_names[drawn.0], odd_names[drawn.1], odd_names[drawn.2])
  if a == b or b == c or a == c { return }
  var line = copy bullets_drawn[bullet]
  for char in form.template.replace("Category", "category").chars {
    match char {
      'A' => line.add(a)
      'B' => line.add(b)
      'C' => line.add(c)
      else => line.push_char(char)
    }
  }

  line.add(notes_drawn[note])
  second = if form == :wikitext { "{a}" } else { "Category:{b}" }
  expect links_in(line) == ["{a} in Category:{b}", "{second} in Category:{c}"]
}

test "only one bullet is ignored, and only at the start of a line" {
  expect links_in("* - A > * B\n:* C > D\n* #1 > D\nE — > F_#_G")
    == ["- A in Category:* B", "* C in Category:D", "#1 in Category:D", "E — in Category:F # G"]
}

test "a line with only decoration is blank, and a bad one is still pointed out" {
  expect faults_in("* \n• # note\n- A # > B\nA [[Category:B # c]]\nA > # B")
    == [(3, Fault.no_link), (4, Fault.bad_character), (5, Fault.no_name)]
}
