import ./fraction { Fraction }
import ./partnership { Partner, Points }
import ./samples {
  Sample, Stake, hands_out_everything, outline, whole_divisions, whole_points, with_points,
}

test "equal owners end with equal points" {
  // The first has 50 + 40x and the second 60 + 30(1 - x), which are equal when x is 4/7.
  proposal = propose(with_points([(10, 60), (50, 10), (40, 30)]))
  expect outline(proposal) == "b | 4/7 of c | a"
  expect proposal.points(each(Partner.all)).exact() == "72 6/7"
  expect proposal.worth(:second, judge: :first).exact() == "27 1/7"
}

test "unequal owners end with points in the proportion of their shares" {
  proposal = propose(with_points([(10, 60), (50, 10), (40, 30)], Shares { first: 1, second: 3 }))
  expect outline(proposal) == " | 5/8 of b | ac"
  expect proposal.points(:first).exact() == "31 1/4"
  expect proposal.points(:second).exact() == "93 3/4"
}

test "nothing is split if whole items balance" {
  expect outline(propose(with_points([(30, 70), (70, 30)]))) == "b | a"
  expect outline(propose(with_points([(100, 0), (0, 100)]))) == "a | b"
}

test "a single item is split by the shares" {
  expect outline(propose(with_points([(100, 100)], Shares { first: 3, second: 2 })))
    == " | 3/5 of a | "
}

test "the proportion holds even if the larger owner has no use for the transfer" {
  expect outline(propose(with_points([(100, 0), (0, 100)], Shares { first: 2, second: 1 })))
    == "a | 1/2 of b | "
}

test "everything is handed out, in proportion, and nobody gets less than they own" (
  sample: Sample,
) {
  partnership = sample.partnership()
  proposal = propose(partnership)
  expect hands_out_everything(proposal, partnership)

  first = proposal.points(:first)
  second = proposal.points(:second)
  shares = partnership.shares
  expect first.denominator == second.denominator
  expect i128(first.numerator) * shares.second == i128(second.numerator) * shares.first
  for partner in Partner.all {
    points = proposal.points(partner)
    expect i128(points.numerator) * (shares.first + shares.second)
      >= i128(points.denominator) * 100 * shares.held_by(partner)
  }
}

test "tied items are reordered if that avoids a split" {
  expect outline(propose(with_points([(30, 30), (45, 45), (20, 20), (5, 5)]))) == "ac | bd"
}

test "tied items otherwise keep their order" {
  expect outline(propose(with_points([(30, 30), (45, 45), (25, 25)]))) == "a | 4/9 of b | c"
}

test "a tied divisible item is split in place of an indivisible one" {
  points: List<(Points, Points)> = [(30, 30), (45, 45), (25, 25)]
  expect outline(propose(with_points(points, indivisible: "b"))) == "a | 4/5 of c | b"
  expect outline(propose(with_points(points, indivisible: "ab"))) == "a | 4/5 of c | b"

  // For c to be enough, the first partner has to get b, and not a.
  expect outline(
    propose(with_points([(52, 52), (28, 28), (20, 20)], Shares { first: 2, second: 3 }, "ab"))
  ) == "b | 3/5 of c | a"
}

test "an indivisible item is split if no equally good proposal avoids it" {
  expect outline(propose(with_points([(10, 60), (50, 10), (40, 30)], indivisible: "c")))
    == "b | 4/7 of c | a"
  expect outline(propose(with_points([(80, 80), (20, 20)], indivisible: "a"))) == "b | 3/8 of a | "
}

// A slow model that knows nothing of ratios. It tries every assignment, and every item that could
// be split in it, and returns those that are in proportion.
fn balanced_divisions(partnership: Partnership) -> List<Division> {
  shares = partnership.shares
  var balanced = List<Division>()
  for whole in whole_divisions(partnership.items) {
    (first, second) = whole_points(whole)
    if first * shares.second == second * shares.first { balanced.push(whole) }
    for item in whole.to_second {
      // Solves (first + x * item.first) / shares.first == (second - x * item.second) /
      // shares.second.
      first_parts = second * shares.first - first * shares.second
      parts = item.first * shares.second + item.second * shares.first
      if 0 < first_parts < parts {
        to_second = whole.to_second.filter(other => other != item)
        split = Split { item, first_parts, parts }
        balanced.push(Division { to_first: whole.to_first, split, to_second })
      }
    }
  }

  balanced
}

fn compare(a: Fraction, b: Fraction) -> i128 {
  i128(a.numerator) * b.denominator - i128(b.numerator) * a.denominator
}

test "no balanced division gives more, or as much with less splitting" (sample: Sample) {
  check_against_rivals(sample.partnership())
}

test "the same holds when all the items are tied" (sample: Sample, first: Stake, second: Stake) {
  shares = Shares { first, second }
  check_against_rivals(Sample { ..sample, second_cuts: sample.first_cuts, shares }.partnership())
}

fn check_against_rivals(partnership: Partnership) {
  proposal = propose(partnership)
  rivals = balanced_divisions(partnership)
  expect rivals.any(rival => outline(rival) == outline(proposal))
  for rival in rivals {
    advantage = compare(rival.points(:first), proposal.points(:first))
    expect advantage <= 0
    if advantage == 0 and proposal.split is some(split) {
      expect rival.split is not none
      if split.item.is_indivisible { expect rival.split?.item.is_indivisible == true }
    }
  }
}
