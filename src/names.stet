// How names are printed, and which count as the same, whether they're of partners or of items.
import unicode

// The name as it's kept and printed: without direction marks, with one space for each run of tabs,
// CRs and LFs, and trimmed. The marks go first, so that they can't divide a run or shield a space.
pub fn tidy(name: Str) -> Text {
  // Most names only need trimming, which is quicker.
  if not name.chars.any(char => is_direction_mark(char) or is_break(char)) {
    return unicode.trim(name)
  }

  var tidied = "", was_break = false
  for char in name.chars {
    if is_direction_mark(char) { continue }
    if not is_break(char) { tidied.push_char(char) } else if not was_break { tidied.push(' ') }
    was_break = is_break(char)
  }

  unicode.trim(tidied)
}

fn is_break(char: Char) -> Bool { char is '\t' | '\r' | '\n' }

fn is_direction_mark(char: Char) -> Bool {
  char is '\u{61c}' | '\u{200e}' | '\u{200f}' | '\u{202a}'..='\u{202e}' | '\u{2066}'..='\u{2069}'
}

// Names have the same key if they read the same in the report's tables, apart from case and the
// kind or number of spaces. The key is empty if nothing of the name would show.
pub fn key(name: Str) -> Text {
  // A table prints every control character as U+FFFD. Passing the name through one, as its only
  // cell, keeps two names from differing where the report would show no difference.
  printed = unicode.format_table([[tidy(name)]], [])
  var visible = ""
  for char in printed.chars {
    if not unicode.is_default_ignorable(char) { visible.push_char(char) }
  }

  unicode.name_key(unicode.words(visible).join(" "))
}
