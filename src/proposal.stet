// The main proposal, by the adjusted winner procedure with unequal shares.
import ./division { Division, Split, assign, handed_out }
import ./fairness {
  covers_ownership, is_better_for_both, is_cut_by_ratio, is_gain_for_both, is_in_proportion,
  no_trade_helps_both, nothing_is_better_for_both, ownership_is_covered,
}
import ./outcomes { reachable }
import ./partnership { Item, Partnership, Shares, total_points }
import ./sharing { Sharing }

// Items with the same ratio can be transferred in any order without changing anyone's points. So
// if the split falls among them, this looks for an order that splits nothing, or failing that, one
// that splits only a divisible item.
pub fn propose(partnership: Partnership) -> Division {
  claim is_permutation(handed_out(result), partnership.items)
  claim is_in_proportion(result, partnership.shares)
  claim covers_ownership(result, partnership.shares) by {
    ownership_is_covered(result, partnership.shares)
  }

  claim every rival: Division {
    if is_permutation(handed_out(rival), partnership.items) {
      not is_better_for_both(rival, result)
    }
  } by {
    if is_permutation(handed_out(rival), partnership.items) {
      nothing_is_better_for_both(result, rival)
    }
  }

  claim every trade: Sharing {
    if trade.is_of(partnership.items) { not is_gain_for_both(trade, result) }
  } by {
    no_trade_helps_both(result, trade, partnership.items)
  }

  plain = balance_by_ratio(partnership, [])
  split = plain.split else return plain
  tied = partnership.items.filter(item => item.has_same_ratio(split.item))
  indivisible = tied.filter(item => item.is_indivisible)

  var best = copy plain
  for early in selections(tied, plain) + selections(indivisible, plain) {
    candidate = balance_by_ratio(partnership, early)
    if awkwardness(candidate) < awkwardness(best) { best = candidate }
  }

  best
}

fn awkwardness(division: Division) -> Int {
  split = division.split else return 0
  if split.item.is_indivisible { 2 } else { 1 }
}

// Returns one selection of the items for each score that they can give.
fn selections(items: [Item], near: Division) -> List<List<Item>> {
  reachable(items, near).map((_, assignment) => assign(items, assignment.owners).to_first)
}

// Among items with the same ratio, those in `early` are transferred first, and then the divisible
// ones.
fn balance_by_ratio(partnership: Partnership, early: [Item]) -> Division {
  claim is_permutation(handed_out(result), partnership.items)
  claim is_in_proportion(result, partnership.shares)
  claim is_cut_by_ratio(result)

  var items = partnership.items.sorted_by(item => {
    if early.has(item) { 0 } else if item.is_indivisible { 2 } else { 1 }
  })

  items.sort_with((a, b) => a.has_higher_ratio(b))
  balance(items, partnership.shares)
}

// Starts with everything on the second partner's side, and transfers items to the first, in order,
// until their points are in proportion. The last transfer may be only part of an item.
fn balance(items: [Item], shares: Shares) -> Division {
  proved require items.sum(item => item.first) == total_points
  proved require items.sum(item => item.second) == total_points
  claim handed_out(result) == items
  claim is_in_proportion(result, shares)
  claim result.to_first.size < items.size

  var shortfall = shares.first * total_points
  for at, item in items {
    invariant shortfall
      == shares.first * items[at..].sum(each => each.second)
        - shares.second * items[..at].sum(each => each.first)

    if shortfall == 0 {
      return Division { to_first: items[..at], to_second: items[at..] }
    }

    transfer = shares.first * item.second + shares.second * item.first
    if transfer > shortfall {
      split = Split { item, first_parts: shortfall, parts: transfer }
      return Division { to_first: items[..at], split, to_second: items[at + 1..] }
    }

    shortfall -= transfer
  }

  panic("the first partner is ahead before they have everything")
}
