import ./alternative { closest_whole }
import ./partnership { Partnership, Points }
import ./proposal { propose }
import ./testing/samples {
  Sample, Stake, balanced_divisions, compare, equal, hands_out_everything, outline,
  small_partnerships, with_points,
}

fn chosen_for(partnership: Partnership) -> Division? {
  proposal = propose(partnership)
  best_workable(proposal, closest_whole(proposal, partnership.shares), partnership.shares)
}

fn described(points: [(Points, Points)], indivisible: Str, shares: Shares = equal) -> Text {
  outline(chosen_for(with_points(points, shares, indivisible)) else return "none")
}

test "a divisible item is split in place of the indivisible one" {
  // The proposal splits c. With all of it, the first has 40 + 50x and the second 70 - 10x.
  expect described([(10, 60), (50, 10), (40, 30)], "c") == "c | 1/2 of b | a"
}

test "items far from the proposal's split may move" {
  points: List<(Points, Points)> = [(44, 43), (23, 18), (14, 18), (6, 7), (5, 10), (8, 4)]
  expect described(points, "abcd", Shares { first: 3, second: 2 }) == "adf | 11/20 of e | bc"
}

test "there's none if an indivisible item outweighs the rest" {
  expect described([(80, 70), (5, 20), (15, 10)], "a") == "none"
  expect described([(100, 100)], "a") == "none"
}

test "one that gives both partners 0 points doesn't count" {
  expect described([(100, 0), (0, 100)], "ab", Shares { first: 2, second: 1 }) == "none"
}

test "one partner may have all the divisible items" {
  expect described([(60, 70), (5, 30), (35, 0)], "a", Shares { first: 2, second: 1 }) == "a | bc"
  expect described([(70, 60), (30, 5), (0, 35)], "a", Shares { first: 1, second: 2 }) == "bc | a"
}

test "of equally good divisions, it takes the alternative, or else one that splits nothing" {
  // Each partner can have 50 by taking a, or b and c, or c and part of a.
  partnership = with_points([(50, 50), (30, 30), (20, 20)], indivisible: "c")
  proposal = propose(partnership)
  items = proposal.items()
  exact = assign(items, each([:first, :second, :second], [:second, :first, :first]))
  expect best_workable(proposal, exact, equal) == exact

  uneven = Division { to_first: items, to_second: [] }
  expect best_workable(proposal, uneven, equal) is some(whole) and whole.split is none
}

// A slow model, in the ticket's words.
fn workable_divisions(partnership: Partnership) -> List<Division> {
  balanced_divisions(partnership).filter(division => {
    division.split?.item.is_indivisible != true and not division.points(:first).is_zero()
  })
}

fn best_divisions(partnership: Partnership) -> List<Division> {
  workable = workable_divisions(partnership)
  workable.filter(one => {
    workable.all(other => compare(other.points(:first), one.points(:first)) <= 0)
  })
}

fn check_against_model(partnership: Partnership) {
  best = best_divisions(partnership)
  chosen = chosen_for(partnership) else {
    expect best.is_empty()
    return
  }

  expect hands_out_everything(chosen, partnership)
  expect best.any(division => outline(division) == outline(chosen))
  if best.any(division => division.split is none) { expect chosen.split is none }

  proposal = propose(partnership)
  alternative = closest_whole(proposal, partnership.shares)
  if best.any(division => outline(division) == outline(alternative)) {
    expect chosen == alternative
  }

  for side in [chosen.to_first, chosen.to_second] {
    expect side == proposal.items().filter(item => side.has(item))
  }
}

test "it's the best of all the workable divisions" (sample: Sample) {
  check_against_model(sample.partnership())
}

test "the same holds for small shares" (sample: Sample, first: Stake, second: Stake) {
  check_against_model(Sample { ..sample, shares: Shares { first, second } }.partnership())
}

test "the same holds for all sheets in steps of 25, which have many ties" {
  for unmarked in small_partnerships() {
    // The sheets come in every order, so it's enough to mark the first few items.
    var partnership = copy unmarked
    for at in 0..partnership.items.size {
      partnership.items[at].is_indivisible = true
      check_against_model(partnership)
    }
  }
}
