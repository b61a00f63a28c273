// Puts the two sheets together with what the partners have agreed on.
import ./matching {
  Links, Match, can_pair, counterpart, follows, has_every_match, list_matches, lists_matches,
  pair_rows, second_key,
}
import ./mistake { Mistake }
import ./names
import ./partnership { Item, Partner, Partnership, Shares }
import ./sheet { Entry, Sheet }

pub data Agreement {
  first_name: Text,
  second_name: Text,
  partnership: Partnership,
  // The items that both partners gave 0 points. They have no ratio, and can't affect the balance.
  unvalued: List<Text>,
  // The items that the partners asked to match, as each sheet spells them.
  matches: List<Match>,
}

pub fn Agreement.name(self, partner: Partner) -> Str {
  if partner == :first { @first_name } else { @second_name }
}

// The items that nobody values go to the larger owner, or to the first of two equal owners.
pub fn Agreement.owner_of_unvalued(self) -> Partner {
  shares = @partnership.shares
  if shares.first >= shares.second { :first } else { :second }
}

// The points that the sheet gives to the item that has this key.
spec fn points_for(sheet: Sheet, key: Text) -> Int {
  entry = sheet.entries.get(key) else return 0
  entry.points
}

spec fn is_valued(entry: Entry, second: Sheet, same: [Match]) -> Bool {
  entry.points > 0 or points_for(second, second_key(entry.name, same)) > 0
}

// Each row is in one of the two lists, once.
spec fn is_sorted_out(
  rows: [Entry],
  second: Sheet,
  same: [Match],
  items: [Item],
  unvalued: [Text],
) -> Bool {
  items.map(item => item.name)
      == rows.filter(row => is_valued(row, second, same)).map(row => row.name)
    and unvalued == rows.filter(row => not is_valued(row, second, same)).map(row => row.name)
}

spec fn has_written_points(item: Item, first: Sheet, second: Sheet, same: [Match]) -> Bool {
  item.first == points_for(first, names.key(item.name))
    and item.second == points_for(second, second_key(item.name, same))
}

// The first sheet's key for the item that an --indivisible name means.
spec fn meant_by(name: Str, first: Sheet, same: [Match]) -> Text {
  key = names.key(name)
  if first.entries.has(key) { key } else { counterpart(same, :second, key) }
}

spec fn is_marked(item: Item, indivisible: [Text], first: Sheet, same: [Match]) -> Bool {
  any name in indivisible { meant_by(name, first, same) == names.key(item.name) }
}

spec fn can_combine(first: Sheet, second: Sheet, indivisible: [Text], same: [Match]) -> Bool {
  names.key(first.partner) != names.key(second.partner)
    and can_pair(first, second, same)
    and every name in indivisible {
      first.entries.has(names.key(name)) or second.entries.has(names.key(name))
    }
}

// The items keep the order and the spelling of the first sheet.
pub fn combine(
  first: Sheet,
  second: Sheet,
  shares: Shares,
  indivisible: [Text] = [],
  same: [Match] = [],
) -> Agreement {
  claim succeeds == can_combine(first, second, indivisible, same)
  spec rows = first.entries.values()
  claim if succeeds {
    is_sorted_out(rows, second, same, result.partnership.items, result.unvalued)
      and every item in result.partnership.items {
        has_written_points(item, first, second, same)
          and item.is_indivisible == is_marked(item, indivisible, first, same)
      }
  }

  claim if succeeds {
    lists_matches(rows, second, same, result.matches) and has_every_match(result.matches, same)
  }

  claim if succeeds {
    result.first_name == first.partner
      and result.second_name == second.partner
      and result.partnership.shares == shares
  }

  check_partners_differ(first, second)
  (to_second, to_first) = pair_rows(first, second, same)
  marked = marked_keys(indivisible, first, to_first)
  (items, unvalued) = sort_out(first, second, proof_only(same), to_second, marked)
  Agreement {
    first_name: first.partner,
    second_name: second.partner,
    partnership: Partnership { items, shares },
    unvalued,
    matches: list_matches(first, second, same, to_second),
  }
}

fn check_partners_differ(first: Sheet, second: Sheet) {
  if names.key(first.partner) == names.key(second.partner) {
    fail Mistake {
      message: "both sheets are headed \"{first.partner}\", but each needs its own partner's name",
    }
  }
}

// Returns the first sheet's keys for the items that have these names on either sheet.
fn marked_keys(indivisible: [Text], first: Sheet, to_first: Links) -> List<Text> {
  claim succeeds == every name in indivisible {
    first.entries.has(names.key(name)) or to_first.has(names.key(name))
  }

  claim if succeeds {
    result.size == indivisible.size and every at, name in indivisible {
      if first.entries.has(names.key(name)) {
        result[at] == names.key(name)
      } else {
        to_first.get(names.key(name)) == some(result[at])
      }
    }
  }

  var marked = List<Text>()
  for name in indivisible {
    key = names.key(name)
    if first.entries.has(key) {
      marked.push(key)
    } else if to_first.get(key) is some(linked) {
      marked.push(linked)
    } else {
      fail Mistake {
        message: "\"{names.tidy(name)}\" is marked indivisible, but isn't on the sheets",
      }
    }
  }

  marked
}

// Returns the items that a partner values, and the names of those that neither does.
fn sort_out(
  first: Sheet,
  second: Sheet,
  same: ProofOnly<[Match]>,
  to_second: Links,
  marked: [Text],
) -> (List<Item>, List<Text>) {
  proved require follows(to_second, :first, same)
  spec rows = first.entries.values()
  claim is_sorted_out(rows, second, same, result.0, result.1)
  claim every item in result.0 {
    has_written_points(item, first, second, same)
      and item.is_indivisible == marked.has(names.key(item.name))
  }

  var items = List<Item>(), unvalued = List<Text>()
  for key, entry in first.entries {
    invariant is_sorted_out(rows[..rows.size - _rest.size()], second, same, items, unvalued)
    invariant every item in items {
      item.second == points_for(second, second_key(item.name, same))
    }

    other = second.entries.get(to_second.get(key) else key) else panic("every row is paired")
    if entry.points + other.points == 0 {
      unvalued.push(entry.name)
    } else {
      items.push(Item {
        name: entry.name,
        first: entry.points,
        second: other.points,
        is_indivisible: marked.has(key),
      })
    }
  }

  (items, unvalued)
}
