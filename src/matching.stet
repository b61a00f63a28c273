// Which row on one sheet is which on the other, when the partners have worded an item differently.
import ./mistake { Mistake }
import ./names
import ./partnership { Partner }
import ./sheet { Entry, Sheet }

// One item's name on the first sheet, and its name on the second.
pub data Match { first: Text, second: Text }

// From the key of each matched row on one sheet, to the key of its row on the other.
pub type Links = Map<Text, Text>

pub fn Match.name(self, side: Partner) -> Str {
  if side == :first { @first } else { @second }
}

pub fn Match.key(self, side: Partner) -> Text { names.key(@name(side)) }

// Reads a match such as "Mats=Yoga mats". Only the second name can have an = in it.
pub fn parse_match(text: Str) -> Match? {
  (first, some(second)) = text.cut('=') else return none
  if names.key(first).is_empty() or names.key(second).is_empty() { return none }

  Match { first: names.tidy(first), second: names.tidy(second) }
}

// Whether a match names the row that has this key, on the sheet of `side`.
pub spec fn is_mentioned(same: [Match], side: Partner, key: Text) -> Bool {
  any pair in same { pair.key(side) == key }
}

// The key of the other sheet's row for this row of `side`. Unless a match names one, it's the same.
pub spec fn counterpart(same: [Match], side: Partner, key: Text) -> Text {
  pair = same.first_where(each => each.key(side) == key) else return key
  pair.key(side.other())
}

// The second sheet's key for the item that has this name on the first.
pub spec fn second_key(name: Text, same: [Match]) -> Text {
  counterpart(same, :first, names.key(name))
}

spec fn has_names(sheet: Sheet, side: Partner, same: [Match]) -> Bool {
  every pair in same { sheet.entries.has(pair.key(side)) }
}

// No row of `side` is matched with two different rows.
spec fn is_unambiguous(same: [Match], side: Partner) -> Bool {
  every one in same {
    every another in same {
      one.key(side) != another.key(side) or one.key(side.other()) == another.key(side.other())
    }
  }
}

// Each row of `other` that no match mentions has such a row of the same name on `sheet`.
spec fn has_items_of(sheet: Sheet, side: Partner, other: Sheet, same: [Match]) -> Bool {
  every key, _ in other.entries {
    is_mentioned(same, side.other(), key)
      or (sheet.entries.has(key) and not is_mentioned(same, side, key))
  }
}

pub spec fn can_pair(first: Sheet, second: Sheet, same: [Match]) -> Bool {
  has_names(first, :first, same)
    and has_names(second, :second, same)
    and is_unambiguous(same, :first)
    and is_unambiguous(same, :second)
    and has_items_of(first, :first, second, same)
    and has_items_of(second, :second, first, same)
}

// No row is lost or counted twice: each has one on the other sheet, which leads back to it.
pub spec fn is_paired(sheet: Sheet, side: Partner, other: Sheet, same: [Match]) -> Bool {
  every key, _ in sheet.entries {
    other.entries.has(counterpart(same, side, key))
      and counterpart(same, side.other(), counterpart(same, side, key)) == key
  }
}

// The links have every match, and nothing else.
spec fn are_links_of(links: Links, side: Partner, same: [Match]) -> Bool {
  (every pair in same { links.get(pair.key(side)) == some(pair.key(side.other())) })
    and every key, other in links {
      any pair in same { pair.key(side) == key and pair.key(side.other()) == other }
    }
}

// Following the links finds each row's counterpart.
pub spec fn follows(links: Links, side: Partner, same: [Match]) -> Bool {
  every key: Text {
    links.has(key) == is_mentioned(same, side, key)
      and (links.get(key) else key) == counterpart(same, side, key)
  }
}

// Returns the links from the first sheet's rows, and those from the second's. It refuses the
// matches unless each row of either sheet then has exactly one on the other.
pub fn pair_rows(first: Sheet, second: Sheet, same: [Match]) -> (Links, Links) {
  claim succeeds == can_pair(first, second, same)
  claim if succeeds {
    follows(result.0, :first, same) and follows(result.1, :second, same)
  }

  claim if succeeds {
    is_paired(first, :first, second, same) and is_paired(second, :second, first, same)
  }

  check_names(first, :first, same)
  check_names(second, :second, same)
  to_second = links_from(first, :first, same)
  to_first = links_from(second, :second, same)
  check_has_items_of(first, to_second, second, to_first)
  check_has_items_of(second, to_first, first, to_second)
  (to_second, to_first)
}

fn check_names(sheet: Sheet, side: Partner, same: [Match]) {
  claim succeeds == has_names(sheet, side, same)

  for pair in same {
    if not sheet.entries.has(pair.key(side)) {
      fail Mistake {
        message: "--same says that \"{pair.first}\" is \"{pair.second}\", but \"{pair.name(side)}\" isn't on {sheet.partner}'s sheet",
      }
    }
  }
}

fn links_from(sheet: Sheet, side: Partner, same: [Match]) -> Links {
  claim succeeds == is_unambiguous(same, side)
  claim if succeeds { follows(result, side, same) }

  var links = Map<Text, Text>()
  for at, pair in same {
    invariant are_links_of(links, side, same[..at])

    key = pair.key(side)
    other = pair.key(side.other())
    if links.get(key) is some(earlier) and earlier != other {
      fail Mistake {
        message: "--same matches \"{pair.name(side)}\" on {sheet.partner}'s sheet with two different items",
      }
    }

    links[key] = other
  }

  links
}

// A missing item isn't taken as 0 points, since it may have been misspelled or overlooked.
fn check_has_items_of(sheet: Sheet, links: Links, other: Sheet, other_links: Links) {
  claim succeeds == every key, _ in other.entries {
    other_links.has(key) or (sheet.entries.has(key) and not links.has(key))
  }

  for key, entry in other.entries {
    if other_links.has(key) { continue }
    if not sheet.entries.has(key) {
      fail Mistake {
        message: "\"{entry.name}\" is on {other.partner}'s sheet, but not on {sheet.partner}'s",
      }
    }

    if links.has(key) {
      fail Mistake {
        message: "\"{entry.name}\" on {other.partner}'s sheet has no match, since --same matches {sheet.partner}'s \"{entry.name}\" with another item",
      }
    }
  }
}

// The matches are the rows that were mentioned, in order, and as each sheet spells them.
pub spec fn lists_matches(rows: [Entry], second: Sheet, same: [Match], matches: [Match]) -> Bool {
  matches.map(pair => pair.first)
      == rows.filter(row => is_mentioned(same, :first, names.key(row.name))).map(row => row.name)
    and every pair in matches {
      second.entries.get(second_key(pair.first, same)) is some(entry) and entry.name == pair.second
    }
}

// No match that was asked for is dropped.
pub spec fn has_every_match(matches: [Match], same: [Match]) -> Bool {
  every asked in same {
    any listed in matches {
      listed.key(:first) == asked.key(:first) and listed.key(:second) == asked.key(:second)
    }
  }
}

// Lists each match once, in the first sheet's order and with each sheet's own spelling.
pub fn list_matches(first: Sheet, second: Sheet, same: [Match], to_second: Links) -> List<Match> {
  proved require can_pair(first, second, same), follows(to_second, :first, same)
  spec rows = first.entries.values()
  claim lists_matches(rows, second, same, result) and has_every_match(result, same)

  var matches = List<Match>()
  for key, entry in first.entries {
    invariant lists_matches(rows[..rows.size - _rest.size()], second, same, matches)
    invariant every done, _ in first.entries {
      _rest.has(done)
        or not to_second.has(done)
        or any listed in matches { listed.key(:first) == done }
    }

    linked = to_second.get(key) else continue
    other = second.entries.get(linked) else panic("a match names only rows that are there")
    matches.push(Match { first: entry.name, second: other.name })
  }

  matches
}
