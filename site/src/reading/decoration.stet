// The notes and bullets that people put on the lines of a list.
import unicode

const bullets: List<Text> = ["*", "-", "•"]

pub fn is_bullet(text: Str) -> Bool { bullets.any(bullet => bullet == text) }

// A note begins at a # that has a space before it, and a space or the line's end after it.
pub fn without_note(line: Str) -> Str {
  if not line.has('#') { return line }
  var is_after_space = false
  for (at, char) in unicode.char_indices(line) {
    if char == '#'
        and is_after_space
        and (at + 1 == line.size or begins_with_space(line[at + 1..])) {
      return line[..at]
    }

    is_after_space = is_space(char)
  }

  line
}

// A bullet begins a line, which may be indented, and has a space after it.
pub fn without_bullet(line: Str) -> Str {
  (_, indented) = unicode.split_prefix_where(line, is_space)
  (word, rest) = unicode.split_prefix_where(indented, char => not is_space(char))
  if is_bullet(word) and not rest.is_empty() { rest } else { line }
}

fn begins_with_space(text: Str) -> Bool {
  not unicode.split_prefix_where(text, is_space).0.is_empty()
}

// A tab counts, and so does a wide or narrow space, since nobody can see the difference.
fn is_space(char: Char) -> Bool {
  char is '\t' | ' ' | '\u{a0}' | '\u{1680}' | '\u{2000}'..='\u{200a}' | '\u{202f}' | '\u{205f}'
    | '\u{3000}'
}
