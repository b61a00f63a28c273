// Why trying one selection of the tied items for each score is enough to avoid a split. Nothing
// here is run.
//
// A sharing that's as good as the proposal can differ from it only in the items that are tied with
// the split one. Those that it gives whole to the first partner have some score. If any selection
// with that score is transferred first, the balance is reached at the same place.
import ./division {
  Division, first_total, handed_out, is_in_proportion, second_total, stays_within,
}
import ./fairness { follows_ratio }
import ./outcomes { is_possible }
import ./partnership { Item, Partnership, Shares, total_points }
import ./sharing { Leeway, Piece, Sharing, may_split }

// Among tied items, those with a lower turn are transferred first.
pub spec fn turn(item: Item, early: [Item]) -> Int {
  if early.has(item) { 0 } else if item.is_indivisible { 2 } else { 1 }
}

pub spec fn goes_before(item: Item, other: Item, early: [Item]) -> Bool {
  item.has_higher_ratio(other)
    or (item.has_same_ratio(other) and turn(item, early) < turn(other, early))
}

pub spec fn is_cut_in_turn(division: Division, early: [Item]) -> Bool {
  split = division.split else return true
  (every item in division.to_first { not goes_before(split.item, item, early) })
    and every item in division.to_second { not goes_before(item, split.item, early) }
}

// The tied items that have to go whole to one partner or the other.
pub spec fn is_choice(item: Item, rate: Item, leeway: Leeway) -> Bool {
  item.has_same_ratio(rate) and not may_split(item, leeway)
}

pub spec fn choices(items: [Item], rate: Item, leeway: Leeway) -> [Item] {
  items.filter(item => is_choice(item, rate, leeway))
}

// Whether giving `early` to the first partner, and the rest to the second, gives them these points.
pub spec fn is_selection(early: [Item], items: [Item], first: Int, second: Int) -> Bool {
  (every item in early { items.has(item) })
    and points_in(early, items) == first
    and points_outside(early, items) == second
}

pub spec fn points_in(early: [Item], items: [Item]) -> Int {
  items.sum(item => if early.has(item) { item.first } else { 0 })
}

pub spec fn points_outside(early: [Item], items: [Item]) -> Int {
  items.sum(item => if early.has(item) { 0 } else { item.second })
}

pub proof fn first_side_is_selection(whole: Division, items: [Item]) {
  require whole.split is none, is_permutation(handed_out(whole), items)
  require items.all_distinct(item => item.name)
  claim is_selection(whole.to_first, items, first_total(whole), second_total(whole))

  early = whole.to_first

  // Since the names differ, no item is on both sides.
  prove every item in whole.to_second { not early.has(item) }
  permutation_sum(handed_out(whole), items, item => if early.has(item) { item.first } else { 0 })
  permutation_sum(handed_out(whole), items, item => if early.has(item) { 0 } else { item.second })
  prove points_in(early, early) == first_total(whole) and points_in(early, whole.to_second) == 0

  // Likewise, the second partner's points all come from the other side.
  prove points_outside(early, early) == 0
    and points_outside(early, whole.to_second) == second_total(whole)
}

pub proof fn choices_are_tied_items(items: [Item], rate: Item) {
  spec tied = items.filter(item => item.has_same_ratio(rate))
  claim choices(items, rate, :nothing) == tied
  claim choices(items, rate, :divisible) == tied.filter(item => item.is_indivisible)

  if items.size > 0 { choices_are_tied_items(items[..items.size - 1], rate) }
}

pub spec fn has_every_selection(selections: [List<Item>], items: [Item]) -> Bool {
  every first: Int, second: Int {
    if is_possible(items, first, second) {
      any early in selections { is_selection(early, items, first, second) }
    }
  }
}

// How far transferring the item moves the balance. The transfers balance at `target`.
spec fn weight(item: Item, shares: Shares) -> Int {
  shares.first * item.second + shares.second * item.first
}

spec fn target(shares: Shares) -> Int { shares.first * total_points }

spec fn is_done_by(item: Item, rate: Item, early: [Item], last_turn: Int) -> Bool {
  item.has_higher_ratio(rate) or (item.has_same_ratio(rate) and turn(item, early) <= last_turn)
}

// The weight that's been transferred once the items tied with `rate` have had this turn.
spec fn weight_by(items: [Item], shares: Shares, rate: Item, early: [Item], last_turn: Int) -> Int {
  items.sum(item => if is_done_by(item, rate, early, last_turn) { weight(item, shares) } else { 0 })
}

spec fn last_turn_of(leeway: Leeway) -> Int {
  if leeway == :nothing { 0 } else { 1 }
}

// Whether the balance is reached after `early`, and before any other item that can't be split.
pub spec fn fits(early: [Item], partnership: Partnership, rate: Item, leeway: Leeway) -> Bool {
  opaque
  Partnership { items, shares } = partnership
  weight_by(items, shares, rate, early, 0) <= target(shares)
    and target(shares) <= weight_by(items, shares, rate, early, last_turn_of(leeway))
}

proof fn weight_of_items(items: [Item], shares: Shares) {
  claim items.sum(item => weight(item, shares))
    == shares.first * items.sum(item => item.second) + shares.second * items.sum(item => item.first)

  if items.size > 0 { weight_of_items(items[..items.size - 1], shares) }
}

proof fn split_is_at_target(division: Division, shares: Shares) {
  require is_in_proportion(division, shares)
  require handed_out(division).sum(item => item.second) == total_points

  spec before = division.to_first.sum(item => weight(item, shares))
  claim if division.split is some(split) {
    before < target(shares) < before + weight(split.item, shares)
  }

  split = division.split else return
  weight_of_items(division.to_first, shares)
  prove (target(shares) - before) * split.parts == weight(split.item, shares) * split.first_parts
}

proof fn target_is_passed_with_split(
  division: Division,
  partnership: Partnership,
  rate: Item,
  early: [Item],
  last_turn: Int,
) {
  require is_permutation(handed_out(division), partnership.items)
  require is_in_proportion(division, partnership.shares), is_cut_in_turn(division, early)

  spec shares = partnership.shares
  spec done = weight_by(partnership.items, shares, rate, early, last_turn)
  claim if division.split is some(split) {
    if is_done_by(split.item, rate, early, last_turn) {
      done > target(shares)
    } else {
      done < target(shares)
    }
  }

  split = division.split else return
  split_is_at_target(division, shares)
  permutation_sum(
    handed_out(division),
    partnership.items,
    item => if is_done_by(item, rate, early, last_turn) { weight(item, shares) } else { 0 },
  )
  left = weight_by(division.to_first, shares, rate, early, last_turn)
  right = weight_by(division.to_second, shares, rate, early, last_turn)
  if is_done_by(split.item, rate, early, last_turn) {
    // What went before the split item is done too, so the weight is past the target.
    prove every item in division.to_first { is_done_by(item, rate, early, last_turn) }
    prove left == division.to_first.sum(item => weight(item, shares))
    prove right >= 0
  } else {
    // Nor is anything after the split item done, so the weight falls short.
    prove every item in division.to_second { not is_done_by(item, rate, early, last_turn) }
    prove left <= division.to_first.sum(item => weight(item, shares))
    prove done == left + right
  }
}

// The first half of the argument: transferring a selection that fits avoids the split.
pub proof fn fitting_selection_works(
  division: Division,
  partnership: Partnership,
  rate: Item,
  early: [Item],
) {
  require is_permutation(handed_out(division), partnership.items)
  require is_in_proportion(division, partnership.shares), is_cut_in_turn(division, early)
  claim if fits(early, partnership, rate, :nothing) { stays_within(division, :nothing) }
  claim if fits(early, partnership, rate, :divisible) { stays_within(division, :divisible) }

  target_is_passed_with_split(division, partnership, rate, early, 0)
  target_is_passed_with_split(division, partnership, rate, early, 1)
}

spec fn weight_above(items: [Item], shares: Shares, rate: Item) -> Int {
  items.sum(item => if item.has_higher_ratio(rate) { weight(item, shares) } else { 0 })
}

// The weight that's transferred whole, if the choices give the partners these points.
spec fn settled(
  items: [Item],
  shares: Shares,
  rate: Item,
  leeway: Leeway,
  first: Int,
  second: Int,
) -> Int {
  weight_above(items, shares, rate)
    + shares.second * first
    + shares.first * (choices(items, rate, leeway).sum(item => item.second) - second)
}

// The weight of the tied items that may be split.
spec fn slack(items: [Item], shares: Shares, rate: Item, leeway: Leeway) -> Int {
  items.sum(item => if item.has_same_ratio(rate) and may_split(item, leeway) {
    weight(item, shares)
  } else {
    0
  })
}

proof fn weight_of_selection(
  items: [Item],
  shares: Shares,
  rate: Item,
  leeway: Leeway,
  early: [Item],
) {
  require every item in early { is_choice(item, rate, leeway) }

  spec pool = choices(items, rate, leeway)
  spec whole =
    settled(items, shares, rate, leeway, points_in(early, pool), points_outside(early, pool))
  claim weight_by(items, shares, rate, early, 0) == whole
  claim weight_by(items, shares, rate, early, last_turn_of(leeway))
    == whole + slack(items, shares, rate, leeway)

  last = items.last() else return
  rest = items[..items.size - 1]
  weight_of_selection(rest, shares, rate, leeway, early)
  if is_choice(last, rate, leeway) {
    prove pool == choices(rest, rate, leeway) + [last]
  } else {
    prove pool == choices(rest, rate, leeway)
  }
}

// What each partner gets from the choices in a sharing.
spec fn first_chosen(sharing: Sharing, rate: Item, leeway: Leeway) -> Int {
  sharing.pieces.sum(piece => if is_choice(piece.item, rate, leeway) and piece.first_parts > 0 {
    piece.item.first
  } else {
    0
  })
}

spec fn second_chosen(sharing: Sharing, rate: Item, leeway: Leeway) -> Int {
  sharing.pieces.sum(piece => if is_choice(piece.item, rate, leeway) and piece.first_parts <= 0 {
    piece.item.second
  } else {
    0
  })
}

spec fn without_last(sharing: Sharing) -> Sharing {
  Sharing { ..sharing, pieces: sharing.pieces[..max(sharing.pieces.size - 1, 0)] }
}

proof fn chosen_score_is_possible(sharing: Sharing, items: [Item], rate: Item, leeway: Leeway) {
  require sharing.is_of(items)
  claim is_possible(
    choices(items, rate, leeway),
    first_chosen(sharing, rate, leeway),
    second_chosen(sharing, rate, leeway),
  )
  decreases items.size

  last = items.last() else return
  rest = items[..items.size - 1]
  chosen_score_is_possible(without_last(sharing), rest, rate, leeway)
  if is_choice(last, rate, leeway) {
    prove choices(items, rate, leeway) == choices(rest, rate, leeway) + [last]
  } else {
    prove choices(items, rate, leeway) == choices(rest, rate, leeway)
  }
}

spec fn is_settled_by(piece: Piece, rate: Item, leeway: Leeway) -> Bool {
  piece.item.has_higher_ratio(rate)
    or (is_choice(piece.item, rate, leeway) and piece.first_parts > 0)
}

// The weight of the items that a sharing transfers, apart from those that it may split.
spec fn settled_by(sharing: Sharing, shares: Shares, rate: Item, leeway: Leeway) -> Int {
  sharing.pieces.sum(piece => if is_settled_by(piece, rate, leeway) {
    weight(piece.item, shares)
  } else {
    0
  })
}

proof fn score_settles_weight(
  sharing: Sharing,
  items: [Item],
  shares: Shares,
  rate: Item,
  leeway: Leeway,
) {
  require sharing.is_of(items)
  claim settled_by(sharing, shares, rate, leeway) == settled(
    items,
    shares,
    rate,
    leeway,
    first_chosen(sharing, rate, leeway),
    second_chosen(sharing, rate, leeway),
  )
  decreases items.size

  last = sharing.pieces.last() else return
  rest = items[..items.size - 1]
  earlier = without_last(sharing)
  score_settles_weight(earlier, rest, shares, rate, leeway)
  item = last.item
  is_chosen = is_choice(item, rate, leeway)
  prove items == rest + [item] and sharing.pieces == earlier.pieces + [last]
  prove choices(items, rate, leeway).sum(each => each.second)
    == choices(rest, rate, leeway).sum(each => each.second)
      + if is_chosen { item.second } else { 0 }
  prove first_chosen(sharing, rate, leeway)
    == first_chosen(earlier, rate, leeway)
      + if is_chosen and last.first_parts > 0 { item.first } else { 0 }
  prove second_chosen(sharing, rate, leeway)
    == second_chosen(earlier, rate, leeway)
      + if is_chosen and last.first_parts <= 0 { item.second } else { 0 }
  prove weight_above(items, shares, rate)
    == weight_above(rest, shares, rate)
      + if item.has_higher_ratio(rate) { weight(item, shares) } else { 0 }
  prove settled_by(sharing, shares, rate, leeway)
    == settled_by(earlier, shares, rate, leeway)
      + if is_settled_by(last, rate, leeway) { weight(item, shares) } else { 0 }
}

spec fn transferred(sharing: Sharing, shares: Shares) -> Int {
  sharing.pieces.sum(piece => weight(piece.item, shares) * piece.first_parts)
}

proof fn weight_of_sharing(
  sharing: Sharing,
  items: [Item],
  shares: Shares,
  rate: Item,
  leeway: Leeway,
) {
  require sharing.is_of(items), follows_ratio(sharing, rate), sharing.stays_within(leeway)

  spec whole = settled_by(sharing, shares, rate, leeway)
  claim whole * sharing.parts <= transferred(sharing, shares)
  claim transferred(sharing, shares) <= (whole + slack(items, shares, rate, leeway)) * sharing.parts

  decreases items.size

  last = sharing.pieces.last() else return
  rest = items[..items.size - 1]
  earlier = without_last(sharing)
  weight_of_sharing(earlier, rest, shares, rate, leeway)
  moved = weight(last.item, shares)
  is_settled = is_settled_by(last, rate, leeway)
  is_slack = last.item.has_same_ratio(rate) and may_split(last.item, leeway)
  prove slack(items, shares, rate, leeway)
    == slack(rest, shares, rate, leeway) + if is_slack { moved } else { 0 }
  prove transferred(sharing, shares) == transferred(earlier, shares) + moved * last.first_parts
  prove whole == settled_by(earlier, shares, rate, leeway) + if is_settled { moved } else { 0 }

  // Any item but a tied one that may be split goes whole to one side.
  prove is_slack or last.first_parts == if is_settled { sharing.parts } else { 0 }
}

proof fn transferred_by_points(sharing: Sharing, items: [Item], shares: Shares) {
  require sharing.is_of(items)
  claim transferred(sharing, shares)
    == shares.second * sharing.first_total()
      + shares.first * (sharing.parts * items.sum(item => item.second) - sharing.second_total())
  decreases items.size

  last = sharing.pieces.last() else return
  rest = items[..items.size - 1]
  earlier = without_last(sharing)
  transferred_by_points(earlier, rest, shares)
  prove items == rest + [last.item]
  prove transferred(sharing, shares)
    == transferred(earlier, shares) + weight(last.item, shares) * last.first_parts
  prove sharing.first_total() == earlier.first_total() + last.item.first * last.first_parts
  prove sharing.second_total()
    == earlier.second_total() + last.item.second * (sharing.parts - last.first_parts)
}

// The second half: if a sharing avoids the split, the selection with the same score fits.
pub proof fn some_selection_fits(
  rival: Sharing,
  partnership: Partnership,
  rate: Item,
  leeway: Leeway,
  selections: [List<Item>],
) {
  require rival.is_of(partnership.items), follows_ratio(rival, rate), rival.stays_within(leeway)
  require rival.first_total() * partnership.shares.second
    == rival.second_total() * partnership.shares.first
  require has_every_selection(selections, choices(partnership.items, rate, leeway))
  claim any early in selections { fits(early, partnership, rate, leeway) }

  Partnership { items, shares } = partnership
  pool = choices(items, rate, leeway)
  first = first_chosen(rival, rate, leeway)
  second = second_chosen(rival, rate, leeway)
  whole = settled(items, shares, rate, leeway, first, second)
  chosen_score_is_possible(rival, items, rate, leeway)
  weight_of_sharing(rival, items, shares, rate, leeway)
  score_settles_weight(rival, items, shares, rate, leeway)
  transferred_by_points(rival, items, shares)
  prove transferred(rival, shares) == target(shares) * rival.parts
  prove whole <= target(shares) <= whole + slack(items, shares, rate, leeway)
  prove any early in selections { is_selection(early, pool, first, second) }
  prove every early in selections {
    if is_selection(early, pool, first, second) { fits(early, partnership, rate, leeway) }
  } by {
    weight_of_selection(items, shares, rate, leeway, early)
  }
}
