// What makes a division workable, and why the search misses none. Nothing here is run.
//
// Call the items that have to stay whole solid, and the others fluid. A workable division gives the
// partners some score from the solid items, and evens that up with the fluid ones. Cutting those in
// order of ratio evens it up too. If the cut gave one partner less, the proportion would give both
// less, but nothing is better for both than a cut.
import ./balancing { balances, can_balance }
import ./division {
  Division, first_total, handed_out, is_in_proportion, parts, second_total, stays_within,
}
import ./fairness { nothing_is_better_for_both }
import ./outcomes { Score, every_division_is_possible, is_possible }
import ./partnership { Item, Shares, total_points }
import ./sharing { Leeway, may_split }

// A Division can't split more than one item.
pub spec fn is_workable(division: Division, items: [Item], shares: Shares, leeway: Leeway) -> Bool {
  is_permutation(handed_out(division), items)
    and stays_within(division, leeway)
    and is_in_proportion(division, shares)
    and first_total(division) + second_total(division) > 0
}

pub spec fn gives_no_more(rival: Division, division: Division) -> Bool {
  first_total(rival) * parts(division) <= first_total(division) * parts(rival)
    and second_total(rival) * parts(division) <= second_total(division) * parts(rival)
}

// Whether `found` is workable and no other gives more, or else it's none and nothing is workable.
pub spec fn is_best(found: Division?, items: [Item], shares: Shares, leeway: Leeway) -> Bool {
  (if found is some(best) { is_workable(best, items, shares, leeway) }) and every rival: Division {
    if is_workable(rival, items, shares, leeway) {
      found is some(best) and gives_no_more(rival, best)
    }
  }
}

// Whether the first partner has at most `numerator` / `denominator` points.
spec fn is_at_most(division: Division, numerator: Int, denominator: Int) -> Bool {
  first_total(division) * denominator <= numerator * parts(division)
}

pub spec fn solid_part(items: [Item], leeway: Leeway) -> [Item] {
  items.filter(item => not may_split(item, leeway))
}

pub spec fn fluid_part(items: [Item], leeway: Leeway) -> [Item] {
  items.filter(item => may_split(item, leeway))
}

spec fn has_solid_score(division: Division, leeway: Leeway, score: Score) -> Bool {
  solid_part(division.to_first, leeway).sum(item => item.first) == score.first
    and solid_part(division.to_second, leeway).sum(item => item.second) == score.second
}

pub spec fn is_in_ratio_order(items: [Item]) -> Bool {
  every j in 0..items.size {
    every i in 0..j { not items[j].has_higher_ratio(items[i]) }
  }
}

pub proof fn parts_make_the_whole(items: [Item], leeway: Leeway) {
  spec solid = solid_part(items, leeway)
  spec fluid = fluid_part(items, leeway)
  claim is_permutation(solid + fluid, items)
  claim solid.sum(item => item.first) + fluid.sum(item => item.first)
    == items.sum(item => item.first)
  claim solid.sum(item => item.second) + fluid.sum(item => item.second)
    == items.sum(item => item.second)
}

spec fn fluid_division(division: Division, leeway: Leeway) -> Division {
  Division {
    to_first: fluid_part(division.to_first, leeway),
    split: division.split,
    to_second: fluid_part(division.to_second, leeway),
  }
}

proof fn solid_score_is_possible(rival: Division, items: [Item], leeway: Leeway) {
  require is_permutation(handed_out(rival), items), stays_within(rival, leeway)

  spec to_first = solid_part(rival.to_first, leeway)
  spec to_second = solid_part(rival.to_second, leeway)
  claim is_possible(
    solid_part(items, leeway),
    to_first.sum(item => item.first),
    to_second.sum(item => item.second),
  )

  every_division_is_possible(solid_part(items, leeway), rival, to_first, to_second)
}

proof fn fluid_items_even_it_up(
  rival: Division,
  items: [Item],
  shares: Shares,
  leeway: Leeway,
  held: Score,
) {
  require is_workable(rival, items, shares, leeway), has_solid_score(rival, leeway, held)

  spec rest = fluid_division(rival, leeway)
  claim is_permutation(handed_out(rest), fluid_part(items, leeway))
  claim first_total(rival) == held.first * parts(rest) + first_total(rest)
  claim second_total(rival) == held.second * parts(rest) + second_total(rest)
  claim balances(rest, shares, held)

  prove fluid_part(handed_out(rival), leeway) == handed_out(rest)
  parts_make_the_whole(rival.to_first, leeway)
  parts_make_the_whole(rival.to_second, leeway)
}

pub proof fn totals_are_in_range(division: Division, items: [Item]) {
  require is_permutation(handed_out(division), items)
  claim 0 <= first_total(division) <= items.sum(item => item.first) * parts(division)
  claim 0 <= second_total(division) <= items.sum(item => item.second) * parts(division)

  permutation_sum(handed_out(division), items, item => item.first)
  permutation_sum(handed_out(division), items, item => item.second)
  split = division.split else return
  first = division.to_first.sum(item => item.first)
  second = division.to_second.sum(item => item.second)
  prove 0 <= first and first + split.item.first <= items.sum(item => item.first)
  prove 0 <= second and second + split.item.second <= items.sum(item => item.second)
}

proof fn balance_is_within_reach(rival: Division, items: [Item], shares: Shares, held: Score) {
  require is_permutation(handed_out(rival), items), balances(rival, shares, held)
  claim can_balance(items, shares, held)

  totals_are_in_range(rival, items)
}

proof fn cut_is_best(cut: Division, rival: Division, shares: Shares, held: Score) {
  require is_in_ratio_order(handed_out(cut)), is_permutation(handed_out(rival), handed_out(cut))
  require balances(cut, shares, held), balances(rival, shares, held)
  claim first_total(rival) * parts(cut) <= first_total(cut) * parts(rival)

  if cut.to_first.size == handed_out(cut).size {
    totals_are_in_range(rival, handed_out(cut))
  } else {
    nothing_is_better_for_both(cut, rival)
    prove (first_total(rival) * parts(cut) - first_total(cut) * parts(rival)) * shares.second
      == (second_total(rival) * parts(cut) - second_total(cut) * parts(rival)) * shares.first
  }
}

// The next two give the first partner's points as a fraction, which is 0 if there's no division.
pub spec fn first_numerator(found: Division?) -> Int {
  if found is some(division) { first_total(division) } else { 0 }
}

pub spec fn first_denominator(found: Division?) -> Int {
  if found is some(division) { parts(division) } else { 1 }
}

// Whether each workable division with this score from the solid items gives the first partner at
// most `numerator` / `denominator` points.
pub spec fn covers(
  numerator: Int,
  denominator: Int,
  score: Score,
  items: [Item],
  shares: Shares,
  leeway: Leeway,
) -> Bool {
  opaque
  every rival: Division {
    if is_workable(rival, items, shares, leeway) and has_solid_score(rival, leeway, score) {
      is_at_most(rival, numerator, denominator)
    }
  }
}

// If a workable division has this score from the solid items, the fluid ones can be cut to even it
// up, and that gives the first partner at least as much.
pub proof fn cut_covers_score(
  rest: Division?,
  items: [Item],
  fluid: [Item],
  shares: Shares,
  leeway: Leeway,
  held: Score,
) {
  require is_permutation(fluid, fluid_part(items, leeway)), is_in_ratio_order(fluid)
  require if rest is some(cut) { handed_out(cut) == fluid and balances(cut, shares, held) }
  claim every rival: Division {
    if is_workable(rival, items, shares, leeway) and has_solid_score(rival, leeway, held) {
      can_balance(fluid, shares, held)
        and if rest is some(cut) {
          is_at_most(rival, held.first * parts(cut) + first_total(cut), parts(cut))
        }
    }
  } by {
    fluid_items_even_it_up(rival, items, shares, leeway, held)
    balance_is_within_reach(fluid_division(rival, leeway), fluid, shares, held)
    if rest is some(cut) {
      cut_is_best(cut, fluid_division(rival, leeway), shares, held)
    }
  }
}

pub proof fn covering_carries_over(
  lower: Division?,
  higher: Division?,
  items: [Item],
  shares: Shares,
  leeway: Leeway,
) {
  claim every score: Score {
    if first_numerator(lower) * first_denominator(higher)
          <= first_numerator(higher) * first_denominator(lower)
        and covers(first_numerator(lower), first_denominator(lower), score, items, shares, leeway) {
      covers(first_numerator(higher), first_denominator(higher), score, items, shares, leeway)
    }
  }
}

pub proof fn covering_every_score_is_enough(
  found: Division?,
  items: [Item],
  shares: Shares,
  leeway: Leeway,
) {
  require items.sum(item => item.first) == total_points,
    items.sum(item => item.second) == total_points
  require if found is some(best) { is_workable(best, items, shares, leeway) }
  require every score: Score {
    if is_possible(solid_part(items, leeway), score.first, score.second) {
      covers(first_numerator(found), first_denominator(found), score, items, shares, leeway)
    }
  }

  claim is_best(found, items, shares, leeway)

  prove every rival: Division {
    if is_workable(rival, items, shares, leeway) {
      found is some(best) and gives_no_more(rival, best)
    }
  } by {
    solid_score_is_possible(rival, items, leeway)
    score = Score {
      first: solid_part(rival.to_first, leeway).sum(item => item.first),
      second: solid_part(rival.to_second, leeway).sum(item => item.second),
    }

    prove covers(first_numerator(found), first_denominator(found), score, items, shares, leeway)
    prove is_at_most(rival, first_numerator(found), first_denominator(found))
  }
}
