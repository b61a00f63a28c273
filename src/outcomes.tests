import ./division { assign }
import ./partnership { Shares }
import ./proposal { propose }
import ./testing/samples { Sample, moves_between, partnership_of, whole_divisions, whole_points }

test "it finds the same scores as trying every assignment, by the fewest moves" (
  sample: Sample,
  shares: Shares,
) {
  partnership = partnership_of(sample.six_rows(), shares)
  near = propose(partnership)
  found = reachable(partnership.items, near)

  for score, assignment in found {
    division = assign(partnership.items, assignment.owners)
    expect whole_points(division) == (score.first, score.second)
    expect assignment.moves == moves_between(near, division)
  }

  for division in whole_divisions(partnership.items) {
    (first, second) = whole_points(division)
    assignment = found.get(Score { first, second }) else panic("a score is missing")
    expect assignment.moves <= moves_between(near, division)
  }
}
