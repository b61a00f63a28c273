// Why cutting the items in order of ratio is good for both partners. Nothing here is run.
//
// Take the item at the cut as a rate of exchange between the two partners' points. At that rate,
// each item goes to whoever values it more, so no division has a greater combined value.
import ./division {
  Division, first_total, handed_out, has_same_points, is_in_proportion, parts, second_total,
}
import ./partnership { Item, Shares, total_points }
import ./sharing { Piece, Sharing }

// By their own points, each partner gets at least the fraction of the whole that they own.
pub spec fn covers_ownership(division: Division, shares: Shares) -> Bool {
  all_shares = shares.first + shares.second
  first_total(division) * all_shares >= total_points * parts(division) * shares.first
    and second_total(division) * all_shares >= total_points * parts(division) * shares.second
}

pub spec fn is_better_for_both(rival: Division, division: Division) -> Bool {
  first_total(rival) * parts(division) > first_total(division) * parts(rival)
    and second_total(rival) * parts(division) > second_total(division) * parts(rival)
}

pub spec fn is_gain_for_both(trade: Sharing, division: Division) -> Bool {
  trade.first_total() * parts(division) > first_total(division) * trade.parts
    and trade.second_total() * parts(division) > second_total(division) * trade.parts
}

pub spec fn is_equally_good(rival: Sharing, division: Division) -> Bool {
  rival.first_total() * parts(division) == first_total(division) * rival.parts
    and rival.second_total() * parts(division) == second_total(division) * rival.parts
}

// The first partner has all of each item with a higher ratio than `rate`, and none of any with a
// lower.
pub spec fn follows_ratio(sharing: Sharing, rate: Item) -> Bool {
  every piece in sharing.pieces {
    (if piece.item.has_higher_ratio(rate) { piece.first_parts == sharing.parts })
      and if rate.has_higher_ratio(piece.item) { piece.first_parts == 0 }
  }
}

// The first partner's items have at least the ratio of the item at the cut, and the second's at
// most.
pub spec fn is_cut_by_ratio(division: Division) -> Bool {
  rate = handed_out(division).get(division.to_first.size) else return false
  is_cut_at(division, rate)
}

spec fn is_cut_at(division: Division, rate: Item) -> Bool {
  (every item in division.to_first { as_first(item, rate) >= as_second(item, rate) })
    and (every item in division.to_second { as_first(item, rate) <= as_second(item, rate) })
    and if division.split is some(split) { split.item == rate }
}

spec fn as_first(item: Item, rate: Item) -> Int { rate.second * item.first }
spec fn as_second(item: Item, rate: Item) -> Int { rate.first * item.second }

spec fn best_value(items: [Item], rate: Item) -> Int {
  items.sum(item => max(as_first(item, rate), as_second(item, rate)))
}

spec fn combined_value(division: Division, rate: Item) -> Int {
  rate.second * first_total(division) + rate.first * second_total(division)
}

proof fn value_of_items(items: [Item], rate: Item) {
  claim best_value(items, rate) >= rate.second * items.sum(item => item.first)
  claim best_value(items, rate) >= rate.first * items.sum(item => item.second)
  claim if every item in items { as_first(item, rate) >= as_second(item, rate) } {
    best_value(items, rate) == rate.second * items.sum(item => item.first)
  }

  claim if every item in items { as_first(item, rate) <= as_second(item, rate) } {
    best_value(items, rate) == rate.first * items.sum(item => item.second)
  }

  if items.size > 0 { value_of_items(items[..items.size - 1], rate) }
}

proof fn value_of_division(division: Division, rate: Item) {
  claim combined_value(division, rate) <= parts(division) * best_value(handed_out(division), rate)
  claim if is_cut_at(division, rate) {
    combined_value(division, rate) == parts(division) * best_value(handed_out(division), rate)
  }

  value_of_items(division.to_first, rate)
  value_of_items(division.to_second, rate)
  left = best_value(division.to_first, rate)
  right = best_value(division.to_second, rate)
  if division.split is some(split) {
    first = as_first(split.item, rate)
    second = as_second(split.item, rate)
    first_whole = rate.second * division.to_first.sum(item => item.first)
    second_whole = rate.first * division.to_second.sum(item => item.second)
    shared = first * split.first_parts + second * (split.parts - split.first_parts)
    prove best_value(handed_out(division), rate) == left + max(first, second) + right
    prove combined_value(division, rate) == split.parts * (first_whole + second_whole) + shared
  }
}

// The combined value that's lost by giving parts of an item to the partner who values them less.
spec fn waste(piece: Piece, all_parts: Int, rate: Item) -> Int {
  advantage = as_first(piece.item, rate) - as_second(piece.item, rate)
  if advantage > 0 {
    advantage * (all_parts - piece.first_parts)
  } else {
    -advantage * piece.first_parts
  }
}

proof fn value_of_sharing(sharing: Sharing, rate: Item) {
  claim rate.second * sharing.first_total() + rate.first * sharing.second_total()
    == sharing.parts * best_value(sharing.pieces.map(piece => piece.item), rate)
      - sharing.pieces.sum(piece => waste(piece, sharing.parts, rate))
  decreases sharing.pieces.size

  last = sharing.pieces.last() else return
  rest = Sharing { ..sharing, pieces: sharing.pieces[..sharing.pieces.size - 1] }
  value_of_sharing(rest, rate)
  best = max(as_first(last.item, rate), as_second(last.item, rate))
  first = last.item.first * last.first_parts
  second = last.item.second * (sharing.parts - last.first_parts)
  prove best_value(sharing.pieces.map(piece => piece.item), rate)
    == best_value(rest.pieces.map(piece => piece.item), rate) + best
  prove rate.second * first + rate.first * second
    == sharing.parts * best - waste(last, sharing.parts, rate)
}

// Valued at the rate, the partners' gains from a trade add up to minus its waste.
proof fn gains_are_waste(division: Division, trade: Sharing, items: [Item], rate: Item) {
  require is_cut_at(division, rate), is_permutation(handed_out(division), items), trade.is_of(items)

  spec wasted = trade.pieces.sum(piece => waste(piece, trade.parts, rate))
  claim every piece in trade.pieces { waste(piece, trade.parts, rate) >= 0 }
  claim wasted >= 0
  claim rate.second * (trade.first_total() * parts(division) - first_total(division) * trade.parts)
      + rate.first * (trade.second_total() * parts(division) - second_total(division) * trade.parts)
    == -wasted * parts(division)

  value_of_division(division, rate)
  value_of_sharing(trade, rate)
  permutation_sum(
    handed_out(division),
    items,
    item => max(as_first(item, rate), as_second(item, rate)),
  )
  prove rate.second * trade.first_total() + rate.first * trade.second_total()
    == trade.parts * best_value(items, rate) - wasted
}

pub proof fn no_trade_helps_both(division: Division, trade: Sharing, items: [Item]) {
  require is_cut_by_ratio(division), is_permutation(handed_out(division), items), trade.is_of(items)
  claim not is_gain_for_both(trade, division)

  gains_are_waste(division, trade, items, handed_out(division)[division.to_first.size])
}

pub proof fn order_of_ties_changes_no_points(one: Division, other: Division, shares: Shares) {
  require is_cut_by_ratio(one), is_in_proportion(one, shares)
  require is_cut_by_ratio(other), is_in_proportion(other, shares)
  require is_permutation(handed_out(one), handed_out(other))
  claim has_same_points(one, other)

  nothing_is_better_for_both(one, other)
  nothing_is_better_for_both(other, one)
  prove (first_total(one) * parts(other) - first_total(other) * parts(one)) * shares.second
    == (second_total(one) * parts(other) - second_total(other) * parts(one)) * shares.first
}

proof fn equal_fractions(a: Int, a_parts: Int, b: Int, b_parts: Int, c: Int, c_parts: Int) {
  require b_parts > 0, a * b_parts == b * a_parts, b * c_parts == c * b_parts
  claim a * c_parts == c * a_parts
}

// `plain` is another cut with the same points as `division`.
pub proof fn equally_good_sharing_follows_ratio(
  rival: Sharing,
  division: Division,
  plain: Division,
  items: [Item],
  shares: Shares,
) {
  require rival.is_of(items), is_equally_good(rival, division), has_same_points(division, plain)
  require is_cut_by_ratio(plain),
    is_in_proportion(plain, shares),
    is_permutation(handed_out(plain), items)
  claim if plain.split is some(split) { follows_ratio(rival, split.item) }
  claim rival.first_total() * shares.second == rival.second_total() * shares.first

  equal_fractions(
    rival.first_total(),
    rival.parts,
    first_total(division),
    parts(division),
    first_total(plain),
    parts(plain),
  )
  equal_fractions(
    rival.second_total(),
    rival.parts,
    second_total(division),
    parts(division),
    second_total(plain),
    parts(plain),
  )
  prove rival.first_total() * shares.second * parts(plain)
    == rival.second_total() * shares.first * parts(plain)
  split = plain.split else return
  gains_are_waste(plain, rival, items, split.item)
  prove rival.pieces.sum(piece => waste(piece, rival.parts, split.item)) == 0

  // No piece's waste is negative, so none has any, and only tied items can have moved.
  prove every piece in rival.pieces { waste(piece, rival.parts, split.item) == 0 }
}

proof fn total_is_at_least(first: Int, second: Int, floor: Int, rate: Item) {
  require first >= 0, second >= 0
  require rate.second * first + rate.first * second >= rate.first * floor
  require rate.second * first + rate.first * second >= rate.second * floor
  claim first + second >= floor
}

pub proof fn nothing_is_better_for_both(division: Division, rival: Division) {
  require is_cut_by_ratio(division), is_permutation(handed_out(rival), handed_out(division))
  claim not is_better_for_both(rival, division)

  rate = handed_out(division)[division.to_first.size]
  value_of_division(division, rate)
  value_of_division(rival, rate)
  permutation_sum(
    handed_out(rival),
    handed_out(division),
    item => max(as_first(item, rate), as_second(item, rate)),
  )
  prove combined_value(rival, rate) * parts(division)
    <= combined_value(division, rate) * parts(rival)
}

pub proof fn ownership_is_covered(division: Division, shares: Shares) {
  require is_cut_by_ratio(division), is_in_proportion(division, shares)
  require handed_out(division).sum(item => item.first) == total_points
  require handed_out(division).sum(item => item.second) == total_points
  claim covers_ownership(division, shares)

  rate = handed_out(division)[division.to_first.size]
  value_of_division(division, rate)
  value_of_items(handed_out(division), rate)
  prove first_total(division) >= 0 and second_total(division) >= 0
  total_is_at_least(
    first_total(division),
    second_total(division),
    total_points * parts(division),
    rate,
  )
}
