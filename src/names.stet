// Which names count as the same, whether they're of partners or of items.
import unicode

// Names have the same key if they read the same in the report's tables, apart from case and the
// kind or number of spaces. The key is empty if nothing of the name would show.
pub fn key(name: Str) -> Text {
  printed = unicode.format_table([[unicode.trim(name)]], [])
  var visible = ""
  for char in printed.chars {
    if not unicode.is_default_ignorable(char) { visible.push_char(char) }
  }

  unicode.name_key(unicode.words(visible).join(" "))
}
