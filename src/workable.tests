import server/scenarios
import ./alternative { closest_whole }
import ./partnership { Partnership, Points }
import ./proposal { propose }
import ./testing/samples {
  Sample, Stake, balanced_divisions, compare, equal, hands_out_everything, outline, partnership_of,
  small_partnerships, with_points,
}
import ./testing/saved { saved_report }
import ./testing/sheets { Sheets }

fn chosen_for(partnership: Partnership) -> Division? {
  proposal = propose(partnership)
  best_workable(proposal, closest_whole(proposal, partnership.shares), partnership.shares)
}

fn described(points: [(Points, Points)], indivisible: Str, shares: Shares = equal) -> Text {
  outline(chosen_for(with_points(points, shares, indivisible)) else return "none")
}

test "a divisible item is split in place of the indivisible one" {
  // The proposal splits c. With all of it, the first has 40 + 50x and the second 70 - 10x.
  expect described([(10, 60), (50, 10), (40, 30)], "c") == "c | 1/2 of b | a"
}

test "items far from the proposal's split may move" {
  points: List<(Points, Points)> = [(44, 43), (23, 18), (14, 18), (6, 7), (5, 10), (8, 4)]
  expect described(points, "abcd", Shares { first: 3, second: 2 }) == "adf | 11/20 of e | bc"
}

test "there's none if an indivisible item outweighs the rest" {
  expect described([(80, 70), (5, 20), (15, 10)], "a") == "none"
  expect described([(100, 100)], "a") == "none"
}

test "one that gives both partners 0 points doesn't count" {
  expect described([(100, 0), (0, 100)], "ab", Shares { first: 2, second: 1 }) == "none"
}

test "one partner may have all the divisible items" {
  expect described([(60, 70), (5, 30), (35, 0)], "a", Shares { first: 2, second: 1 }) == "a | bc"
  expect described([(70, 60), (30, 5), (0, 35)], "a", Shares { first: 1, second: 2 }) == "bc | a"
}

test "of equally good divisions, it takes the alternative, or else one that splits nothing" {
  // Each partner can have 50 by taking a, or b and c, or c and part of a.
  partnership = with_points([(50, 50), (30, 30), (20, 20)], indivisible: "c")
  proposal = propose(partnership)
  items = proposal.items()
  exact = assign(items, each([:first, :second, :second], [:second, :first, :first]))
  expect best_workable(proposal, exact, equal) == exact

  uneven = Division { to_first: items, to_second: [] }
  expect best_workable(proposal, uneven, equal) is some(whole) and whole.split is none
}

// A slow model. A division is workable if it's in proportion, splits no indivisible item, and gives
// more than 0 points.
fn workable_divisions(partnership: Partnership) -> List<Division> {
  balanced_divisions(partnership).filter(division => {
    division.split?.item.is_indivisible != true and division.points(:first).numerator > 0
  })
}

fn best_divisions(partnership: Partnership) -> List<Division> {
  workable = workable_divisions(partnership)
  workable.filter(one => {
    workable.all(other => compare(other.points(:first), one.points(:first)) <= 0)
  })
}

fn check_against_model(partnership: Partnership) {
  best = best_divisions(partnership)
  chosen = chosen_for(partnership) else {
    expect best.is_empty()
    return
  }

  expect hands_out_everything(chosen, partnership)
  expect best.any(division => outline(division) == outline(chosen))
  if best.any(division => division.split is none) { expect chosen.split is none }

  proposal = propose(partnership)
  alternative = closest_whole(proposal, partnership.shares)
  if best.any(division => outline(division) == outline(alternative)) {
    expect chosen == alternative
  }

  for side in [chosen.to_first, chosen.to_second] {
    expect side == proposal.items().filter(item => side.has(item))
  }
}

test "it's the best of all the workable divisions" (sample: Sample, shares: Shares) {
  check_against_model(partnership_of(sample.six_rows(), shares))
}

test "the same holds for small shares" (sample: Sample, first: Stake, second: Stake) {
  check_against_model(partnership_of(sample.six_rows(), Shares { first, second }))
}

test "the same holds for all sheets in steps of 25, which have many ties" {
  for unmarked in small_partnerships() {
    // The sheets come in every order, so it's enough to mark the first few items.
    var partnership = copy unmarked
    for at in 0..partnership.items.size {
      partnership.items[at].is_indivisible = true
      check_against_model(partnership)
    }
  }
}

// The rest are about what the command prints.

test "the workable division may move items far from the split" with scenarios {
  sheets = Sheets(
    "Studio name,44\nLease,23\nWebsite,14\nSound system,6\nMats,5\nEvening slots,8",
    "Studio name,43\nLease,18\nWebsite,18\nSound system,7\nMats,10\nEvening slots,4",
  )
  arguments = "maya noor --shares 60:40 --indivisible 'Studio name' --indivisible Lease --indivisible Website --indivisible 'Sound system'"
  report = sheets.report(arguments)

  // The proposal splits the studio name, but the lease and the sound system change hands too.
  expect report.contains("Lease (indivisible)                    23             18  Noor (changed)")
  expect report.contains("Maya has 60 3/4 and Noor has 40 1/2: exactly 3:2.\n")
  expect report == saved_report("far_moves")
}

test "each drawback of the workable division is pointed out" with scenarios {
  sheets =
    Sheets("Studio name,60\nMats,5\nEvening slots,35", "Studio name,70\nMats,30\nEvening slots,0")
  arguments = "maya noor --shares 2:1 --indivisible 'Studio name'"
  report = sheets.report(arguments)
  expect report.contains("""
    Against the proposal, Maya gives up 24 1/2 (24.50) and Noor gives up 12 1/4 (12.25).
    Each gets less than their own share of 100.
    The alternative below gives one partner more and the other at least as much.
    Note: Noor gave "Evening slots" 0 points, so gains nothing from it.
    """)
  expect report == saved_report("every_drawback")
}

test "an exact alternative is the workable division, and needs no payment" with scenarios {
  sheets = Sheets(
    "Lease,15\nStudio name,55\nMats,25\nWebsite,5",
    "Lease,45\nStudio name,45\nMats,5\nWebsite,5",
  )
  arguments = "maya noor --shares 1:1 --indivisible Lease --indivisible 'Studio name' --indivisible Website --worth 48000"
  report = sheets.report(arguments)
  expect report.count("Maya has 55 and Noor has 55: exactly 1:1.\n") == 2
  expect not report.contains("pays")
  expect report == saved_report("exact_alternative")
}

test "0 points each isn't workable, and a payment may round to nothing" with scenarios {
  sheets = Sheets("Studio name,100\nLease,0", "Studio name,0\nLease,100")
  arguments = "maya noor --shares 2:1 --indivisible 'Studio name' --indivisible Lease --worth 0.01"
  report = sheets.report(arguments)
  expect report.contains("No division in exactly 2:1 keeps every indivisible item whole.\n")
  expect report.ends_with("Noor pays Maya about 0.00.\n")
  expect report == saved_report("zero_points_each")
}
