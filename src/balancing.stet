// Transfers items in order until the partners' points are in proportion. The proposal does that
// with all the items, and the workable division with those that may be split.
import ./division { Division, Split, first_total, handed_out, parts, second_total }
import ./outcomes { Score }
import ./partnership { Item, Shares, max_share, total_points }

// The most parts that an item is cut into, which takes the largest shares.
pub const max_parts = 2 * total_points * max_share

// Whether the first partner isn't ahead with none of the items, and isn't behind with all of them.
pub spec fn can_balance(items: [Item], shares: Shares, held: Score) -> Bool {
  held.first * shares.second <= (held.second + items.sum(item => item.second)) * shares.first
    and held.second * shares.first <= (held.first + items.sum(item => item.first)) * shares.second
}

// Whether the partners' points are in proportion, counting those in `held`.
pub spec fn balances(division: Division, shares: Shares, held: Score) -> Bool {
  (held.first * parts(division) + first_total(division)) * shares.second
    == (held.second * parts(division) + second_total(division)) * shares.first
}

// Starts with all the items on the second partner's side, and transfers them to the first, in
// order, until their points are in proportion. The last transfer may be only part of an item. The
// points in `held` count too, and this returns none if the items can't make up for those.
pub fn balance(items: [Item], shares: Shares, held: Score) -> Division? {
  proved require 0 <= held.first <= total_points - items.sum(item => item.first)
  proved require 0 <= held.second <= total_points - items.sum(item => item.second)
  claim (result is not none) == can_balance(items, shares, held)
  claim if result is some(division) {
    handed_out(division) == items
      and balances(division, shares, held)
      and parts(division) <= max_parts
  }

  var shortfall =
    shares.first * (held.second + items.sum(item => item.second)) - shares.second * held.first
  if shortfall < 0 { return none }

  for at, item in items {
    invariant shortfall
      == shares.first * (held.second + items[at..].sum(each => each.second))
        - shares.second * (held.first + items[..at].sum(each => each.first))

    if shortfall == 0 {
      return Division { to_first: items[..at], to_second: items[at..] }
    }

    transfer = shares.first * item.second + shares.second * item.first
    if transfer > shortfall {
      split = Split { item, first_parts: shortfall, parts: transfer }
      return Division { to_first: items[..at], split, to_second: items[at + 1..] }
    }

    shortfall -= transfer
  }

  if shortfall == 0 { Division { to_first: items, to_second: [] } } else { none }
}
