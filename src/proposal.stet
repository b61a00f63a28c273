// The main proposal, by the adjusted winner procedure with unequal shares.
import ./division { Division, Split }
import ./partnership { Item, Partnership, Shares, total_points }

pub fn propose(partnership: Partnership) -> Division {
  var items = copy partnership.items
  items.sort_with((a, b) => a.has_higher_ratio(b))
  balance(items, partnership.shares)
}

// Starts with everything on the second partner's side, and transfers items to the first, in order,
// until their points are in proportion. The last transfer may be only part of an item.
fn balance(items: [Item], shares: Shares) -> Division {
  // This is shares.first * (the second's points) - shares.second * (the first's points).
  var shortfall = shares.first * total_points
  for at, item in items {
    if shortfall == 0 {
      return Division { to_first: items[..at], to_second: items[at..] }
    }

    transfer = shares.first * item.second + shares.second * item.first
    if transfer > shortfall {
      split = Split { item, first_parts: shortfall, parts: transfer }
      return Division { to_first: items[..at], split, to_second: items[at + 1..] }
    }

    shortfall -= transfer
  }

  panic("the first partner is ahead before they have everything")
}
