// The main proposal, by the adjusted winner procedure with unequal shares.
import ./division { Division, Split, assign }
import ./outcomes { reachable }
import ./partnership { Item, Partnership, Shares, total_points }

// Items with the same ratio can be transferred in any order without changing anyone's points, so
// if the split falls among them, this looks for an order that splits nothing.
pub fn propose(partnership: Partnership) -> Division {
  plain = balance_by_ratio(partnership, [])
  split = plain.split else return plain
  tied = partnership.items.filter(item => item.has_same_ratio(split.item))
  for early in selections(tied, plain) {
    candidate = balance_by_ratio(partnership, early)
    if candidate.split is none { return candidate }
  }

  plain
}

// Returns one selection of the items for each score that they can give.
fn selections(items: [Item], near: Division) -> List<List<Item>> {
  reachable(items, near).map((_, assignment) => assign(items, assignment.owners).to_first)
}

// Among items with the same ratio, those in `early` are transferred first.
fn balance_by_ratio(partnership: Partnership, early: [Item]) -> Division {
  var items = partnership.items.sorted_by(item => not early.has(item))
  items.sort_with((a, b) => a.has_higher_ratio(b))
  balance(items, partnership.shares)
}

// Starts with everything on the second partner's side, and transfers items to the first, in order,
// until their points are in proportion. The last transfer may be only part of an item.
fn balance(items: [Item], shares: Shares) -> Division {
  // This is shares.first * (the second's points) - shares.second * (the first's points).
  var shortfall = shares.first * total_points
  for at, item in items {
    if shortfall == 0 {
      return Division { to_first: items[..at], to_second: items[at..] }
    }

    transfer = shares.first * item.second + shares.second * item.first
    if transfer > shortfall {
      split = Split { item, first_parts: shortfall, parts: transfer }
      return Division { to_first: items[..at], split, to_second: items[at + 1..] }
    }

    shortfall -= transfer
  }

  panic("the first partner is ahead before they have everything")
}
