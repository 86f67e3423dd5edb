import ./line { Fault }
import ./paste { faults_in, links_in }

table Form | template: Str {
  arrows   | "A > B > C"
  tight    | "A->B→C"
  em_dash  | "A —> B—>C"
  en_dash  | "A–>B\t–>\tC"
  long     | "A ——> B —-> C"
  tabs     | "A\tB\tC"
  wikitext | "A [[Category:B]] [[Category:C]]"
}

const bullets_drawn: List<Text> = ["", "* ", "-\t", "• ", "  - \t", "\u{200e}•\u{a0}"]

const notes_drawn: List<Text> = [
  "",
  " #",
  "\t#",
  " # ok",
  "\t#\tok",
  "  # see > [[X]] | # —>",
  "\u{a0}#\u{3000}ok",
]

// Each has what a bullet, a note or an arrow has, but not where it would be one.
const odd_names: List<Text> = [
  "Tea", "C#", "C# 9", "No #1", "No ## 1", "*NSYNC", "** 2", "-1", "•X", "X - Y", "X * Y", "X–Y",
  "— X",
]

type OddName = Int where 0 <= it < odd_names.size
type DrawnBullet = Int where 0 <= it < bullets_drawn.size
type DrawnNote = Int where 0 <= it < notes_drawn.size

test "in any form of line, decoration is ignored and all else is in the names" (
  drawn: (OddName, OddName, OddName),
  form: Form,
  bullet: DrawnBullet,
  note: DrawnNote,
) {
  (a, b, c) = (odd_names[drawn.0], odd_names[drawn.1], odd_names[drawn.2])
  if a == b or b == c or a == c { return }
  var line = copy bullets_drawn[bullet]
  for char in form.template.replace("Category", "category").chars {
    match char {
      'A' => line.add(a)
      'B' => line.add(b)
      'C' => line.add(c)
      else => line.push_char(char)
    }
  }

  line.add(notes_drawn[note])
  second = if form == :wikitext { "{a}" } else { "Category:{b}" }
  expect links_in(line) == ["{a} in Category:{b}", "{second} in Category:{c}"]
}

test "only one bullet is ignored, and only at the start of a line" {
  expect links_in("* - A > * B\n:* C > D\n* #1 > D\nE — > F_#_G")
    == ["- A in Category:* B", "* C in Category:D", "#1 in Category:D", "E — in Category:F # G"]
}

test "a line with only decoration is blank, and a bad one is still pointed out" {
  expect faults_in("* \n• # note\n- A # > B\nA [[Category:B # c]]\nA > # B")
    == [(3, Fault.no_link), (4, Fault.bad_character), (5, Fault.no_name)]
}
