// The best division that's exactly in proportion, and keeps every indivisible item whole.
import ./division { Division, assign }
import ./fraction { Fraction }
import ./outcomes { reachable }
import ./partnership { Item, Partner, Shares }
import ./proposal { balance }
import ./sharing { Leeway }

// Of equally good divisions, this takes `alternative` if it's one, or else one that splits nothing.
// Each partner's items are in the order that `proposal` has them.
pub fn best_workable(proposal: Division, alternative: Division, shares: Shares) -> Division? {
  best = try best_within(proposal, shares, :divisible)
  if gives_same_points(alternative, best) { return alternative }
  if best_within(proposal, shares, :nothing) is some(whole) and gives_same_points(whole, best) {
    return whole
  }

  best
}

fn gives_same_points(one: Division, other: Division) -> Bool {
  Partner.all.all(partner => one.points(partner).equals(other.points(partner)))
}

// Tries each score that the items which have to stay whole can give. From there, the best way to
// reach the proportion is to transfer the others in order of ratio, as the proposal does.
fn best_within(proposal: Division, shares: Shares, leeway: Leeway) -> Division? {
  items = proposal.items()
  solid = items.filter(item => not can_split(item, leeway))
  var fluid = items.filter(item => can_split(item, leeway))
  fluid.sort_with((a, b) => a.has_higher_ratio(b))

  var best: Division? = none
  for score, assignment in reachable(solid, proposal) {
    rest = balance(fluid, shares, held: score) else continue
    candidate = joined(assign(solid, assignment.owners), rest)
    if is_improvement(candidate, best) { best = candidate }
  }

  in_order_of(items, try best)
}

fn can_split(item: Item, leeway: Leeway) -> Bool {
  leeway == :divisible and not item.is_indivisible
}

// The divisions are in proportion, so one partner's points are enough to compare them. One that
// gives 0 points is no improvement on having none.
fn is_improvement(candidate: Division, best: Division?) -> Bool {
  candidate.points(:first).exceeds(best?.points(:first) else Fraction.whole(0))
}

fn joined(whole: Division, rest: Division) -> Division {
  Division {
    to_first: whole.to_first + rest.to_first,
    split: rest.split,
    to_second: whole.to_second + rest.to_second,
  }
}

fn in_order_of(items: [Item], division: Division) -> Division {
  Division {
    to_first: division.to_first.sorted_by(item => position(items, item)),
    split: division.split,
    to_second: division.to_second.sorted_by(item => position(items, item)),
  }
}

fn position(items: [Item], item: Item) -> Int {
  items.find(item) else panic("a division has only the proposal's items")
}
