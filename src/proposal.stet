// The main proposal, by the adjusted winner procedure with unequal shares.
import ./balancing { balance, can_balance }
import ./division { Division, assign, handed_out, is_in_proportion, stays_within }
import ./fairness {
  covers_ownership, is_cut_by_ratio, equally_good_sharing_follows_ratio, is_equally_good,
  order_of_ties_changes_no_points, is_gain_for_both, no_trade_helps_both, ownership_is_covered,
}
import ./outcomes { Score, reachable }
import ./partnership { Item, Partnership }
import ./sharing { Leeway, Sharing }
import ./ties {
  choices_are_tied_items, first_side_is_selection, goes_before, turn, fits, fitting_selection_works,
  has_every_selection, is_cut_in_turn, is_selection, some_selection_fits,
}

// Items with the same ratio can be transferred in any order without changing anyone's points. So
// if the split falls among them, this looks for an order that splits nothing, or failing that, one
// that splits only a divisible item.
pub fn propose(partnership: Partnership) -> Division {
  claim never panics
  claim terminates
  claim is_permutation(handed_out(result), partnership.items)
  claim is_in_proportion(result, partnership.shares)
  claim covers_ownership(result, partnership.shares) by {
    ownership_is_covered(result, partnership.shares)
  }

  // Every rival division is one of these trades, which may split any number of items.
  claim every trade: Sharing {
    if trade.is_of(partnership.items) { not is_gain_for_both(trade, result) }
  } by {
    no_trade_helps_both(result, trade, partnership.items)
  }

  // An indivisible item is split only if every equally good sharing splits one, and likewise any
  // item.
  claim every rival: Sharing, leeway: Leeway {
    if rival.is_of(partnership.items)
        and is_equally_good(rival, result)
        and rival.stays_within(leeway) {
      stays_within(result, leeway)
    }
  }

  plain = balance_by_ratio(partnership, [])
  split = plain.split else return plain
  tied = partnership.items.filter(item => item.has_same_ratio(split.item))
  indivisible = tied.filter(item => item.is_indivisible)

  var best = copy plain
  starts = selections(tied, plain) + selections(indivisible, plain)
  for at, early in starts {
    invariant every tried in starts[..at], leeway: Leeway {
      if fits(tried, partnership, split.item, leeway) { stays_within(best, leeway) }
    }

    candidate = balance_by_ratio(partnership, early)
    proof fitting_selection_works(candidate, partnership, split.item, early)
    if splitting(candidate).rank < splitting(best).rank { best = candidate }
  }

  proof order_of_ties_changes_no_points(best, plain, partnership.shares)
  proof choices_are_tied_items(partnership.items, split.item)
  prove has_every_selection(starts, tied) and has_every_selection(starts, indivisible)
  prove every rival: Sharing, leeway: Leeway {
    if rival.is_of(partnership.items)
        and is_equally_good(rival, best)
        and rival.stays_within(leeway) {
      stays_within(best, leeway)
    }
  } by {
    equally_good_sharing_follows_ratio(rival, best, plain, partnership.items, partnership.shares)
    some_selection_fits(rival, partnership, split.item, leeway, starts)
  }

  best
}

// Of equally good proposals, one with a lower rank is easier to carry out.
table Splitting | rank: Int {
  nothing       | 0
  divisible     | 1
  indivisible   | 2
}

fn splitting(division: Division) -> Splitting {
  split = division.split else return :nothing
  if split.item.is_indivisible { :indivisible } else { :divisible }
}

// Returns one selection of the items for each score that they can give.
fn selections(items: [Item], near: Division) -> List<List<Item>> {
  proved require items.all_distinct(item => item.name)
  claim has_every_selection(result, items)

  found = reachable(items, near)
  var selected = List<List<Item>>()
  for _, assignment in found {
    invariant every done, _ in found {
      _rest.has(done)
        or any early in selected { is_selection(early, items, done.first, done.second) }
    }

    whole = assign(items, assignment.owners)
    proof first_side_is_selection(whole, items)
    selected.push(whole.to_first)
  }

  selected
}

// Among items with the same ratio, those in `early` are transferred first, and then the divisible
// ones.
fn balance_by_ratio(partnership: Partnership, early: [Item]) -> Division {
  claim is_permutation(handed_out(result), partnership.items)
  claim is_in_proportion(result, partnership.shares)
  claim is_cut_by_ratio(result)
  claim is_cut_in_turn(result, early)

  var items = partnership.items.sorted_by(item => {
    if early.has(item) { 0 } else if item.is_indivisible { 2 } else { 1 }
  })

  spec by_turn = items
  prove every j in 0..items.size {
    every i in 0..j { turn(items[i], early) <= turn(items[j], early) }
  }

  items.sort_with((a, b) => a.has_higher_ratio(b))
  prove every j in 0..items.size {
    every i in 0..j { not goes_before(items[j], items[i], early) }
  } by {
    tied_items_kept_order(items, by_turn, i, j, (a, b) => a.has_higher_ratio(b))
  }

  prove can_balance(items, partnership.shares, Score { first: 0, second: 0 })
  balance(items, partnership.shares, held: Score { first: 0, second: 0 })
    else panic("the first partner is ahead before they have everything")
}
