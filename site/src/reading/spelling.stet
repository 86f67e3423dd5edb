// Which spellings are one name. The rules are a wiki's.
import unicode

// Copied text has invisible characters that control its direction, and a file may have one that
// gives its byte order.
pub fn without_controls(text: Str) -> Text {
  var visible = ""
  for char in text.chars {
    if not is_control(char) { visible.push_char(char) }
  }

  visible
}

fn is_control(char: Char) -> Bool {
  char is '\u{61c}' | '\u{200e}' | '\u{200f}' | '\u{202a}'..='\u{202e}' | '\u{2066}'..='\u{2069}'
    | '\u{feff}'
}

// Spells a name as a wiki does: an underscore is a space, and the first letter is a capital.
pub fn tidy(name: Str) -> Text {
  spaced = unicode.words(unicode.nfc(name.replace("_", " "))).join(" ")
  var tidied = ""
  for char in spaced.chars {
    tidied.push_char(if tidied.is_empty() { unicode.title_char(char) } else { char })
  }

  // A capital may join with an accent that its small letter didn't.
  unicode.nfc(tidied)
}
