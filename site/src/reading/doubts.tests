import ./paste { Mention, Reading, read_links, write }

// A chain, or a line of wikitext, that has two names or three.
data Row { first: Mention, second: Mention, third: Mention?, is_wikitext: Bool }

fn Row.later(self) -> List<Mention> {
  if @third is some(third) { [@second, third] } else { [@second] }
}

fn write_rows(rows: [Row]) -> Text {
  lines = rows.map(row => {
    later =
      row.later().map(it => if row.is_wikitext { " [[{write(it)}]]" } else { " > {write(it)}" })
    "{write(row.first)}{later.join("")}"
  })

  lines.join("\n")
}

fn Row.makes_article_certain(self) -> Bool {
  own_categories = if @is_wikitext { @later() } else { [@second] }
  @first.prefix == :article
    or (@first.prefix == :bare
      and own_categories.any(it => it.subject == @first.subject and it.prefix == :category))
}

// A slow model of README.md's rule for which lines are in doubt.
fn doubts_meant(rows: [Row], skipped: [Int]) -> List<Doubt> {
  numbers = List.filled_by(rows.size, at => at + 1).filter(number => not skipped.has(number))
  used = numbers.map(number => rows[number - 1])
  numbers.filter_map(line_number => {
    first = rows[line_number - 1].first
    is_article =
      not used.any(row => row.later().any(it => it.subject == first.subject and it.prefix == :bare))
    has_category = used.any(
      row => (row.later() + [row.first]).any(
        it => it.subject == first.subject and it.prefix == :category
      )
    )
    is_certain = used.any(row => row.first.subject == first.subject and row.makes_article_certain())
    if first.prefix != :bare or not is_article or not has_category or is_certain { return none }
    Doubt { line_number, name: first.subject.spelled }
  })
}

test "a line is in doubt just when its first name could mean either page" (rows: List<Row>) {
  // A long list nearly always settles its names, so each few lines are read by themselves too.
  for some_rows in [rows] + rows.chunks(3).map(chunk => chunk.map(row => row)) {
    reading = read_links(write_rows(some_rows))
    expect reading.doubts == doubts_meant(some_rows, reading.problems.map(it => it.line_number))
  }
}

test "a line in doubt is read just as if it began with a colon" (rows: List<Row>) {
  for some_rows in rows.chunks(3) {
    reading = read_links(write_rows(some_rows))
    var settled = some_rows.map(row => row)
    for doubt in reading.doubts { settled[doubt.line_number - 1].first.prefix = :article }
    expect read_links(write_rows(settled)) == Reading { ..reading, doubts: [] }
  }
}
