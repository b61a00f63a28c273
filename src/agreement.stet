// Puts the two sheets together with what the partners have agreed on.
import ./matching { Links, Match, pair_rows }
import ./names
import ./partnership { Item, Partner, Partnership, Share, Shares }
import ./sheet { Entry, Mistake, Sheet }

pub data Agreement {
  first_name: Text,
  second_name: Text,
  partnership: Partnership,
  // The items that both partners gave 0 points. They have no ratio, and can't affect the balance.
  unvalued: List<Text>,
  // The items that the partners asked to match, as each sheet spells them.
  matches: List<Match>,
}

type WrittenShare = Decimal(4)

const hundred_percent: WrittenShare = 100

pub fn Agreement.name(self, partner: Partner) -> Str {
  if partner == :first { @first_name } else { @second_name }
}

// The items that nobody values go to the larger owner, or to the first of two equal owners.
pub fn Agreement.owner_of_unvalued(self) -> Partner {
  shares = @partnership.shares
  if shares.first >= shares.second { :first } else { :second }
}

// The two numbers that were written, in ten-thousandths.
spec fn written_shares(text: Str) -> (Int, Int)? {
  (left, right) = text.cut(':')
  (try parse_share(left), try parse_share(try right))
}

// A % sign on either share makes both of them percentages.
pub fn are_percentages(shares: Str) -> Bool { shares.has('%') }

// Reads a proportion such as "60:40" or "2:1", or percentages that add up to 100, such as
// "62.5%:37.5%", and puts it in lowest terms.
pub fn parse_shares(text: Str) -> Shares? {
  claim (result is not none)
    == (written_shares(text) is some((first, second))
      and (not text.has('%') or first + second == 100 * 10_000))

  claim if result is some(shares) and written_shares(text) is some((first, second)) {
    shares.first * second == shares.second * first
  }

  // Each partner owns just the percentage that was written for them.
  claim if text.has('%')
      and result is some(shares)
      and written_shares(text) is some((first, second)) {
    shares.first * 100 * 10_000 == first * (shares.first + shares.second)
      and shares.second * 100 * 10_000 == second * (shares.first + shares.second)
  }

  (left, right) = text.cut(':')
  first = try parse_share(left)
  second = try parse_share(try right)
  if are_percentages(text) and first + second != hundred_percent.units { return none }

  common = first.gcd(second)
  Shares { first: first / common, second: second / common }
}

fn parse_share(text: Str) -> Share? {
  Share.of((try WrittenShare.read(text.trim().trim_suffix("%"))).units)
}

spec fn has_items_of(sheet: Sheet, other: Sheet) -> Bool {
  every key, _ in other.entries { sheet.entries.has(key) }
}

// The points that the sheet gives to the item of this name.
spec fn points_for(sheet: Sheet, name: Text) -> Int {
  entry = sheet.entries.get(names.key(name)) else return 0
  entry.points
}

spec fn is_valued(entry: Entry, second: Sheet) -> Bool {
  entry.points > 0 or points_for(second, entry.name) > 0
}

spec fn is_sorted_out(rows: [Entry], second: Sheet, items: [Item], unvalued: [Text]) -> Bool {
  items.map(item => item.name) == rows.filter(row => is_valued(row, second)).map(row => row.name)
    and unvalued == rows.filter(row => not is_valued(row, second)).map(row => row.name)
}

// The items keep the order and the spelling of the first sheet.
pub fn combine(
  first: Sheet,
  second: Sheet,
  shares: Shares,
  indivisible: [Text] = [],
  same: [Match] = [],
) -> Agreement {
  claim succeeds
    == (names.key(first.partner) != names.key(second.partner)
      and has_items_of(first, second)
      and has_items_of(second, first)
      and every name in indivisible { first.entries.has(names.key(name)) })

  // Each row is in one of the two lists, once.
  spec rows = first.entries.values()
  claim if succeeds {
    is_sorted_out(rows, second, result.partnership.items, result.unvalued)
  }

  claim if succeeds {
    every item in result.partnership.items {
      item.first == points_for(first, item.name)
        and item.second == points_for(second, item.name)
        and item.is_indivisible
          == any name in indivisible { names.key(name) == names.key(item.name) }
    }
  }

  claim if succeeds {
    result.first_name == first.partner
      and result.second_name == second.partner
      and result.partnership.shares == shares
  }

  if names.key(first.partner) == names.key(second.partner) {
    fail Mistake {
      message: "both sheets are headed \"{first.partner}\", but each needs its own partner's name",
    }
  }

  (to_second, to_first) = pair_rows(first, second, same)
  marked = indivisible.map(name => marked_key(name, first, to_first))
  var items = List<Item>(), unvalued = List<Text>(), matches = List<Match>()
  for key, entry in first.entries {
    invariant is_sorted_out(rows[..rows.size - _rest.size()], second, items, unvalued)

    other = second.entries.get(to_second.get(key) else key) else panic("every row is paired")
    if to_second.has(key) {
      matches.push(Match { first: entry.name, second: other.name })
    }

    if entry.points + other.points == 0 {
      unvalued.push(entry.name)
    } else {
      items.push(Item {
        name: entry.name,
        first: entry.points,
        second: other.points,
        is_indivisible: marked.has(key),
      })
    }
  }

  partnership = Partnership { items, shares }
  Agreement {
    first_name: first.partner,
    second_name: second.partner,
    partnership,
    unvalued,
    matches,
  }
}

// Returns the first sheet's key for the item that has this name on either sheet.
fn marked_key(name: Str, first: Sheet, to_first: Links) -> Text {
  key = names.key(name)
  if first.entries.has(key) { return key }

  to_first.get(key)
    else fail Mistake { message: "\"{name}\" is marked indivisible, but isn't on the sheets" }
}
