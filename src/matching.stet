// Which row on one sheet is which on the other, when the partners have worded an item differently.
import unicode
import ./names
import ./partnership { Partner }
import ./sheet { Mistake, Sheet }

// One item's name on the first sheet, and its name on the second.
pub data Match { first: Text, second: Text }

// From the key of each matched row on one sheet, to the key of its row on the other.
pub type Links = Map<Text, Text>

pub fn Match.name(self, side: Partner) -> Str {
  if side == :first { @first } else { @second }
}

pub fn Match.key(self, side: Partner) -> Text { names.key(@name(side)) }

// Reads a match such as "Mats=Yoga mats". Only the second name can have an = in it.
pub fn parse_match(text: Str) -> Match? {
  (first, some(second)) = text.cut('=') else return none
  if names.key(first).is_empty() or names.key(second).is_empty() { return none }

  Match { first: unicode.trim(first), second: unicode.trim(second) }
}

// Returns the links from the first sheet's rows, and those from the second's. It refuses the
// matches unless each row of either sheet then has exactly one on the other.
pub fn pair_rows(first: Sheet, second: Sheet, same: [Match]) -> (Links, Links) {
  check_names(first, :first, same)
  check_names(second, :second, same)
  to_second = links_from(first, :first, same)
  to_first = links_from(second, :second, same)
  check_has_items_of(first, to_second, second, to_first)
  check_has_items_of(second, to_first, first, to_second)
  (to_second, to_first)
}

fn check_names(sheet: Sheet, side: Partner, same: [Match]) {
  for pair in same {
    if not sheet.entries.has(pair.key(side)) {
      fail Mistake {
        message: "--same says that \"{pair.first}\" is \"{pair.second}\", but \"{pair.name(side)}\" isn't on {sheet.partner}'s sheet",
      }
    }
  }
}

fn links_from(sheet: Sheet, side: Partner, same: [Match]) -> Links {
  var links = Map<Text, Text>()
  for pair in same {
    key = pair.key(side)
    other = pair.key(side.other())
    if links.get(key) is some(earlier) and earlier != other {
      fail Mistake {
        message: "--same matches \"{pair.name(side)}\" on {sheet.partner}'s sheet with two different items",
      }
    }

    links[key] = other
  }

  links
}

// A missing item isn't taken as 0 points, since it may have been misspelled or overlooked.
fn check_has_items_of(sheet: Sheet, links: Links, other: Sheet, other_links: Links) {
  for key, entry in other.entries {
    if other_links.has(key) { continue }
    if not sheet.entries.has(key) {
      fail Mistake {
        message: "\"{entry.name}\" is on {other.partner}'s sheet, but not on {sheet.partner}'s",
      }
    }

    if links.has(key) {
      fail Mistake {
        message: "\"{entry.name}\" on {other.partner}'s sheet has no match, since --same matches {sheet.partner}'s \"{entry.name}\" with another item",
      }
    }
  }
}
