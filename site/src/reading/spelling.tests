import ./paste { links_in, read_links }

test "names keep their punctuation, and their case after the first letter" {
  expect links_in("Alien: Covenant > Paris, Texas") == ["Alien: Covenant in Category:Paris, Texas"]
  expect links_in("Red dwarf > A\nRed Dwarf > A").size == 2
  expect links_in("éclair > A\nE\u{301}clair > A") == ["Éclair in Category:A"]
}

test "any kind of space is a space" {
  space = each("\u{a0}", "\u{2009}", "\u{3000}")
  expect links_in("A > Hot{space}drinks{space}> C\nHot drinks > C{space}")
    == ["A in Category:Hot drinks", "Category:Hot drinks in Category:C"]
}

test "no direction control makes a second page, or hides a colon or a comment" {
  expect links_in("A > \u{202a}Hot drinks\u{202c}\n\u{2068}Hot drinks\u{2069} > C")
    == ["A in Category:Hot drinks", "Category:Hot drinks in Category:C"]
  expect links_in("\u{200e}:Tea > Tea\n\u{200e}# A > B") == ["Tea in Category:Tea"]
}

test "a direction control changes nothing, wherever it's put" {
  ranges = unicode.property_ranges("Bidi_Control") else panic("Unicode has this property")
  text = "# A > B\n:Tea\t> Category:Hot drinks\t-> E\u{301}clair\nA [[Category:Hot drinks]]"
  expect ranges.size > 0 and links_in(text).size == 3
  for range in ranges.chunks(2) {
    for code in range[0]..=range[1] {
      for (at, _) in unicode.char_indices(text) {
        expect read_links("{text[..at]}{Char(code)}{text[at..]}") == read_links(text)
      }
    }
  }
}

test "a first letter is the same whether its accent came before or after its capital" {
  expect links_in("i\u{307}zmir > A\n\u{130}zmir > A") == ["\u{130}zmir in Category:A"]
}

test "a title reads back as itself, whatever letter and accent it begins with" {
  accent = each("", "\u{301}", "\u{307}", "\u{308}", "\u{30c}", "\u{345}")
  for code in unicode.case_pairs() {
    title = tidy("{Char(code)}{accent}")
    expect tidy(title) == title
  }
}
