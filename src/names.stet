// How names are printed, and which count as the same, whether they're of partners or of items.
import unicode

// The name as it's kept and printed: trimmed, and with one space for each run of tabs, CRs and LFs.
pub fn tidy(name: Str) -> Text {
  pieces = unicode.split_where(name, char => char is '\t' | '\r' | '\n')
  unicode.trim(pieces.filter(piece => not piece.is_empty()).join(" "))
}

// Names have the same key if they read the same in the report's tables, apart from case and the
// kind or number of spaces. The key is empty if nothing of the name would show.
pub fn key(name: Str) -> Text {
  printed = unicode.format_table([[tidy(name)]], [])
  var visible = ""
  for char in printed.chars {
    if not unicode.is_default_ignorable(char) { visible.push_char(char) }
  }

  unicode.name_key(unicode.words(visible).join(" "))
}
