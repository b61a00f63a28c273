// The main proposal, by the adjusted winner procedure with unequal shares.
import ./division { Division, Split, assign, first_total, handed_out, parts, second_total }
import ./fairness {
  covers_ownership, is_better_for_both, is_cut_by_ratio, equally_good_sharing_follows_ratio,
  stays_within, is_equally_good, order_of_ties_changes_no_points, is_gain_for_both,
  is_in_proportion, no_trade_helps_both, nothing_is_better_for_both, ownership_is_covered,
}
import ./outcomes { Score, is_possible, reachable }
import ./partnership { Item, Partnership, Shares, max_share, total_points }
import ./sharing { Leeway, Sharing }
import ./ties {
  choices_are_tied_items, first_side_is_selection, goes_before, turn, fits, fitting_selection_works,
  has_every_selection, is_cut_in_turn, is_selection, some_selection_fits,
}

// Items with the same ratio can be transferred in any order without changing anyone's points. So
// if the split falls among them, this looks for an order that splits nothing, or failing that, one
// that splits only a divisible item.
pub fn propose(partnership: Partnership) -> Division {
  claim never panics
  claim terminates
  claim is_permutation(handed_out(result), partnership.items)
  claim is_in_proportion(result, partnership.shares)
  claim covers_ownership(result, partnership.shares) by {
    ownership_is_covered(result, partnership.shares)
  }

  claim every rival: Division {
    if is_permutation(handed_out(rival), partnership.items) {
      not is_better_for_both(rival, result)
    }
  } by {
    if is_permutation(handed_out(rival), partnership.items) {
      nothing_is_better_for_both(result, rival)
    }
  }

  claim every trade: Sharing {
    if trade.is_of(partnership.items) { not is_gain_for_both(trade, result) }
  } by {
    no_trade_helps_both(result, trade, partnership.items)
  }

  // An indivisible item is split only if every equally good sharing splits one, and likewise any
  // item.
  claim every rival: Sharing, leeway: Leeway {
    if rival.is_of(partnership.items)
        and is_equally_good(rival, result)
        and rival.stays_within(leeway) {
      stays_within(result, leeway)
    }
  }

  plain = balance_by_ratio(partnership, [])
  split = plain.split else return plain
  tied = partnership.items.filter(item => item.has_same_ratio(split.item))
  indivisible = tied.filter(item => item.is_indivisible)

  var best = copy plain
  starts = selections(tied, plain) + selections(indivisible, plain)
  for at, early in starts {
    invariant every tried in starts[..at], leeway: Leeway {
      if fits(tried, partnership, split.item, leeway) { stays_within(best, leeway) }
    }

    candidate = balance_by_ratio(partnership, early)
    proof fitting_selection_works(candidate, partnership, split.item, early)
    if awkwardness(candidate) < awkwardness(best) { best = candidate }
  }

  proof order_of_ties_changes_no_points(best, plain, partnership.shares)
  proof choices_are_tied_items(partnership.items, split.item)
  prove has_every_selection(starts, tied) and has_every_selection(starts, indivisible)
  prove every rival: Sharing, leeway: Leeway {
    if rival.is_of(partnership.items)
        and is_equally_good(rival, best)
        and rival.stays_within(leeway) {
      stays_within(best, leeway)
    }
  } by {
    equally_good_sharing_follows_ratio(rival, best, plain, partnership.items, partnership.shares)
    some_selection_fits(rival, partnership, split.item, leeway, starts)
  }

  best
}

fn awkwardness(division: Division) -> Int {
  split = division.split else return 0
  if split.item.is_indivisible { 2 } else { 1 }
}

// Returns one selection of the items for each score that they can give.
fn selections(items: [Item], near: Division) -> List<List<Item>> {
  proved require items.all_distinct(item => item.name)
  claim has_every_selection(result, items)

  found = reachable(items, near)
  var selected = List<List<Item>>()
  for _, assignment in found {
    invariant every done, _ in found {
      _rest.has(done)
        or any early in selected { is_selection(early, items, done.first, done.second) }
    }

    whole = assign(items, assignment.owners)
    proof first_side_is_selection(whole, items)
    selected.push(whole.to_first)
  }

  selected
}

// Among items with the same ratio, those in `early` are transferred first, and then the divisible
// ones.
fn balance_by_ratio(partnership: Partnership, early: [Item]) -> Division {
  claim is_permutation(handed_out(result), partnership.items)
  claim is_in_proportion(result, partnership.shares)
  claim is_cut_by_ratio(result)
  claim is_cut_in_turn(result, early)

  var items = partnership.items.sorted_by(item => {
    if early.has(item) { 0 } else if item.is_indivisible { 2 } else { 1 }
  })

  spec by_turn = items
  prove every j in 0..items.size {
    every i in 0..j { turn(items[i], early) <= turn(items[j], early) }
  }

  items.sort_with((a, b) => a.has_higher_ratio(b))
  prove every j in 0..items.size {
    every i in 0..j { not goes_before(items[j], items[i], early) }
  } by {
    tied_items_kept_order(items, by_turn, i, j, (a, b) => a.has_higher_ratio(b))
  }

  prove can_balance(items, partnership.shares, Score { first: 0, second: 0 })
  balance(items, partnership.shares, held: Score { first: 0, second: 0 })
    else panic("the first partner is ahead before they have everything")
}

// The most parts that an item is cut into, which takes the largest shares.
pub const max_parts = 2 * total_points * max_share

// Whether the first partner isn't ahead with none of the items, and isn't behind with all of them.
pub spec fn can_balance(items: [Item], shares: Shares, held: Score) -> Bool {
  held.first * shares.second <= (held.second + items.sum(item => item.second)) * shares.first
    and held.second * shares.first <= (held.first + items.sum(item => item.first)) * shares.second
}

// Whether the partners' points are in proportion, counting those in `held`.
pub spec fn balances(division: Division, shares: Shares, held: Score) -> Bool {
  (held.first * parts(division) + first_total(division)) * shares.second
    == (held.second * parts(division) + second_total(division)) * shares.first
}

// Starts with all the items on the second partner's side, and transfers them to the first, in
// order, until their points are in proportion. The last transfer may be only part of an item. The
// points in `held` count too, and this returns none if the items can't make up for those.
pub fn balance(items: [Item], shares: Shares, held: Score) -> Division? {
  proved require 0 <= held.first <= total_points - items.sum(item => item.first)
  proved require 0 <= held.second <= total_points - items.sum(item => item.second)
  claim (result is not none) == can_balance(items, shares, held)
  claim if result is some(division) {
    handed_out(division) == items
      and balances(division, shares, held)
      and parts(division) <= max_parts
  }

  var shortfall =
    shares.first * (held.second + items.sum(item => item.second)) - shares.second * held.first
  if shortfall < 0 { return none }

  for at, item in items {
    invariant shortfall
      == shares.first * (held.second + items[at..].sum(each => each.second))
        - shares.second * (held.first + items[..at].sum(each => each.first))

    if shortfall == 0 {
      return Division { to_first: items[..at], to_second: items[at..] }
    }

    transfer = shares.first * item.second + shares.second * item.first
    if transfer > shortfall {
      split = Split { item, first_parts: shortfall, parts: transfer }
      return Division { to_first: items[..at], split, to_second: items[at + 1..] }
    }

    shortfall -= transfer
  }

  if shortfall == 0 { Division { to_first: items, to_second: [] } } else { none }
}
