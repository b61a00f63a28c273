// The best division that's exactly in proportion, and keeps every indivisible item whole.
import ./balancing { balance, max_parts }
import ./division {
  Division, assign, first_total, handed_out, has_same_points, is_in_proportion, parts, second_total,
  stays_within,
}
import ./fraction { Fraction }
import ./outcomes { reachable }
import ./partnership { Item, Partner, Shares, total_points }
import ./sharing { Leeway, may_split }
import ./workability {
  covering_carries_over, covering_every_score_is_enough, covers, cut_covers_score,
  first_denominator, first_numerator, fluid_part, gives_no_more, is_best, is_workable,
  parts_make_the_whole, solid_part, totals_are_in_range,
}

// Whether the division's points are small enough to be worked out and compared without overflow.
spec fn is_measurable(division: Division) -> Bool {
  handed_out(division).sum(item => item.first) == total_points
    and handed_out(division).sum(item => item.second) == total_points
    and parts(division) <= max_parts
    and first_total(division) <= total_points * max_parts
    and second_total(division) <= total_points * max_parts
}

// Of equally good divisions, this takes `alternative` if it's one, or else one that splits nothing.
// Each partner's items are in the order that `proposal` has them.
pub fn best_workable(proposal: Division, alternative: Division, shares: Shares) -> Division? {
  spec items = handed_out(proposal)
  proved require items.sum(item => item.first) == total_points
  proved require items.sum(item => item.second) == total_points
  proved require alternative.split is none and is_permutation(handed_out(alternative), items)
  claim never panics
  claim terminates
  claim is_best(result, items, shares, :divisible)
  claim if result is some(chosen) and has_same_points(alternative, chosen) { chosen == alternative }
  claim every rival: Division {
    if result is some(chosen)
        and is_workable(rival, items, shares, :nothing)
        and gives_no_more(chosen, rival) {
      chosen.split is none
    }
  }

  proof totals_are_in_range(alternative, items)
  best = try best_within(proposal, shares, :divisible)
  if gives_same_points(alternative, best) { return alternative }
  if best_within(proposal, shares, :nothing) is some(whole) and gives_same_points(whole, best) {
    return whole
  }

  best
}

fn gives_same_points(one: Division, other: Division) -> Bool {
  proved require is_measurable(one), is_measurable(other)
  claim never panics
  claim result == has_same_points(one, other)

  Partner.all.all(partner => one.points(partner).equals(other.points(partner)))
}

// Tries each score that the items which have to stay whole can give. From there, the best way to
// reach the proportion is to transfer the others in order of ratio, as the proposal does.
fn best_within(proposal: Division, shares: Shares, leeway: Leeway) -> Division? {
  proved require handed_out(proposal).sum(item => item.first) == total_points
  proved require handed_out(proposal).sum(item => item.second) == total_points
  claim never panics
  claim is_best(result, handed_out(proposal), shares, leeway)
  claim if result is some(division) { is_measurable(division) }

  items = proposal.items()
  solid = items.filter(item => not can_split(item, leeway))
  var fluid = items.filter(item => can_split(item, leeway))
  prove solid == solid_part(items, leeway) and fluid == fluid_part(items, leeway)
  fluid.sort_with((a, b) => a.has_higher_ratio(b))
  proof parts_make_the_whole(items, leeway)
  prove every item in fluid { may_split(item, leeway) }

  found = reachable(solid, proposal)
  var best: Division? = none
  for score, assignment in found {
    invariant if best is some(division) {
      is_workable(division, items, shares, leeway) and is_measurable(division)
    }

    invariant every done, _ in found {
      _rest.has(done)
        or covers(first_numerator(best), first_denominator(best), done, items, shares, leeway)
    }

    evened = balance(fluid, shares, held: score)
    proof cut_covers_score(evened, items, fluid, shares, leeway, score)
    prove if evened is none {
      covers(first_numerator(best), first_denominator(best), score, items, shares, leeway)
    }

    rest = evened else continue
    whole = assign(solid, assignment.owners)
    candidate = joined(whole, rest)

    // The candidate is workable unless it gives 0 points, and no other with this score gives more.
    prove is_permutation(handed_out(candidate), items)
    prove parts(candidate) == parts(rest)
    prove first_total(candidate) == score.first * parts(rest) + first_total(rest)
    prove second_total(candidate) == score.second * parts(rest) + second_total(rest)
    proof totals_are_in_range(candidate, items)
    prove is_in_proportion(candidate, shares)
    prove if rest.split is some(split) { fluid.has(split.item) }
    prove stays_within(candidate, leeway)
    prove covers(
      first_numerator(candidate),
      first_denominator(candidate),
      score,
      items,
      shares,
      leeway,
    )

    // Whichever gives more covers all that the other did.
    proof covering_carries_over(best, candidate, items, shares, leeway)
    proof covering_carries_over(candidate, best, items, shares, leeway)
    if is_improvement(candidate, best) { best = candidate }
  }

  proof covering_every_score_is_enough(best, items, shares, leeway)
  in_order_of(items, try best)
}

fn can_split(item: Item, leeway: Leeway) -> Bool {
  leeway == :divisible and not item.is_indivisible
}

// The divisions are in proportion, so one partner's points are enough to compare them. One that
// gives 0 points is no improvement on having none.
fn is_improvement(candidate: Division, best: Division?) -> Bool {
  proved require is_measurable(candidate), if best is some(division) { is_measurable(division) }
  claim never panics
  claim result
    == (first_total(candidate) * first_denominator(best) > first_numerator(best) * parts(candidate))

  candidate.points(:first).exceeds(best?.points(:first) else Fraction.whole(0))
}

fn joined(whole: Division, rest: Division) -> Division {
  proved require whole.split is none
  claim result.split == rest.split
  claim is_permutation(handed_out(result), handed_out(whole) + handed_out(rest))
  claim first_total(result) == first_total(whole) * parts(rest) + first_total(rest)
  claim second_total(result) == second_total(whole) * parts(rest) + second_total(rest)

  Division {
    to_first: whole.to_first + rest.to_first,
    split: rest.split,
    to_second: whole.to_second + rest.to_second,
  }
}

fn in_order_of(items: [Item], division: Division) -> Division {
  proved require is_permutation(handed_out(division), items)
  claim never panics
  claim is_permutation(handed_out(result), handed_out(division)) and result.split == division.split
  claim first_total(result) == first_total(division)
    and second_total(result) == second_total(division)

  Division {
    to_first: division.to_first.sorted_by(item => position(items, item)),
    split: division.split,
    to_second: division.to_second.sorted_by(item => position(items, item)),
  }
}

fn position(items: [Item], item: Item) -> Int {
  items.find(item) else panic("a division has only the proposal's items")
}
