import random
import server/scenarios
import ./division { Split }
import ./partnership { Partner, Points, Share, Shares }
import ./testing/samples {
  Row, Sample, Stake, balanced_divisions, compare, hands_out_everything, outline, partnership_of,
  with_points,
}
import ./testing/saved { saved_report }
import ./testing/sheets { Sheets }

test "equal owners end with equal points" {
  // The first has 50 + 40x and the second 60 + 30(1 - x), which are equal when x is 4/7.
  proposal = propose(with_points([(10, 60), (50, 10), (40, 30)]))
  expect outline(proposal) == "b | 4/7 of c | a"
  expect proposal.points(each(Partner.all)).exact() == "72 6/7"
  expect proposal.view_of(:second, judge: :first).exact() == "27 1/7"
}

test "unequal owners end with points in the proportion of their shares" {
  proposal = propose(with_points([(10, 60), (50, 10), (40, 30)], Shares { first: 1, second: 3 }))
  expect outline(proposal) == " | 5/8 of b | ac"
  expect proposal.points(:first).exact() == "31 1/4"
  expect proposal.points(:second).exact() == "93 3/4"
}

test "nothing is split if whole items balance" {
  expect outline(propose(with_points([(30, 70), (70, 30)]))) == "b | a"
  expect outline(propose(with_points([(100, 0), (0, 100)]))) == "a | b"
}

test "a single item is split by the shares" {
  expect outline(propose(with_points([(100, 100)], Shares { first: 3, second: 2 })))
    == " | 3/5 of a | "
}

test "the proportion holds even if the larger owner has no use for the transfer" {
  expect outline(propose(with_points([(100, 0), (0, 100)], Shares { first: 2, second: 1 })))
    == "a | 1/2 of b | "
}

test "everything is handed out, in proportion, and nobody gets less than they own" (
  sample: Sample,
  shares: Shares,
) {
  partnership = partnership_of(sample.six_rows(), shares)
  proposal = propose(partnership)
  expect hands_out_everything(proposal, partnership)

  first = proposal.points(:first)
  second = proposal.points(:second)
  expect first.denominator == second.denominator
  expect i128(first.numerator) * shares.second == i128(second.numerator) * shares.first
  for partner in Partner.all {
    points = proposal.points(partner)
    expect i128(points.numerator) * (shares.first + shares.second)
      >= i128(points.denominator) * 100 * shares.held_by(partner)
  }
}

test "tied items are reordered if that avoids a split" {
  expect outline(propose(with_points([(30, 30), (45, 45), (20, 20), (5, 5)]))) == "ac | bd"
}

test "tied items otherwise keep their order" {
  expect outline(propose(with_points([(30, 30), (45, 45), (25, 25)]))) == "a | 4/9 of b | c"
}

test "a tied divisible item is split in place of an indivisible one" {
  points: List<(Points, Points)> = [(30, 30), (45, 45), (25, 25)]
  expect outline(propose(with_points(points, indivisible: "b"))) == "a | 4/5 of c | b"
  expect outline(propose(with_points(points, indivisible: "ab"))) == "a | 4/5 of c | b"

  // For c to be enough, the first partner has to get b, and not a.
  expect outline(
    propose(with_points([(52, 52), (28, 28), (20, 20)], Shares { first: 2, second: 3 }, "ab"))
  ) == "b | 3/5 of c | a"
}

test "an indivisible item is split if no equally good proposal avoids it" {
  expect outline(propose(with_points([(10, 60), (50, 10), (40, 30)], indivisible: "c")))
    == "b | 4/7 of c | a"
  expect outline(propose(with_points([(80, 80), (20, 20)], indivisible: "a"))) == "b | 3/8 of a | "
}

test "no balanced division gives more, or as much with less splitting" (
  sample: Sample,
  shares: Shares,
) {
  check_against_rivals(partnership_of(sample.six_rows(), shares))
}

test "the same holds when all the items are tied" (sample: Sample, first: Stake, second: Stake) {
  tied = sample.six_rows().map(row => Row { ..row, second: row.first })
  check_against_rivals(partnership_of(tied, Shares { first, second }))
}

fn check_against_rivals(partnership: Partnership) {
  proposal = propose(partnership)
  rivals = balanced_divisions(partnership)
  expect rivals.any(rival => outline(rival) == outline(proposal))
  for rival in rivals {
    advantage = compare(rival.points(:first), proposal.points(:first))
    expect advantage <= 0
    if advantage == 0 and proposal.split is some(split) {
      expect rival.split is not none
      if split.item.is_indivisible { expect rival.split?.item.is_indivisible == true }
    }
  }
}

// A search of every division can't go far past six items. So this starts from a division of up to
// 100 tied items, and chooses the shares that make it balance.
data Planted { lots: Lots, rate: Rate, split_tenths: Tenths }
type Lots = List<Lot> where it.size <= 100
data Lot { size: LotSize, is_indivisible: Bool, owner: Partner }
type LotSize = Int where 1 <= it <= 12
data Rate { first: RatePoints, second: RatePoints } where first + second > 0
type RatePoints = Int where 0 <= it <= 3
type Tenths = Int where 0 <= it <= 9

// The tied items take what points they can, and each partner puts the rest on an item of their own.
// Unless `split_tenths` is 0, the first divisible item is split.
fn Planted.division(self) -> Division {
  var division = Division { to_first: [], to_second: [] }, first_left = 100, second_left = 100
  for at, lot in @lots {
    first = lot.size * @rate.first
    second = lot.size * @rate.second
    if first > first_left or second > second_left { continue }
    first_left -= first
    second_left -= second

    item = Item { name: "Lot {at}", first, second, is_indivisible: lot.is_indivisible }
    if @split_tenths > 0 and division.split is none and not lot.is_indivisible {
      division.split = Split { item, first_parts: @split_tenths, parts: 10 }
    } else if lot.owner == :first {
      division.to_first.push(item)
    } else {
      division.to_second.push(item)
    }
  }

  if first_left > 0 {
    division.to_first.push(Item { name: "A", first: first_left, second: 0, is_indivisible: true })
  }

  if second_left > 0 {
    division.to_second.push(Item { name: "B", first: 0, second: second_left, is_indivisible: true })
  }

  division
}

fn check_finds_as_good(planted: Planted, seed: u64) {
  rival = planted.division()
  first = Share.of(rival.points(:first).numerator) else return
  second = Share.of(rival.points(:second).numerator) else return
  var items = rival.items(), rng = random.new(seed)
  rng.shuffle(edit items)

  proposal = propose(Partnership { items, shares: Shares { first, second } })
  for partner in Partner.all {
    expect compare(proposal.points(partner), rival.points(partner)) == 0
  }

  expect proposal.split?.item.is_indivisible != true
  if rival.split is none { expect proposal.split is none }
}

test "among many tied items, it splits no more than it has to" (planted: Planted, seed: u64) {
  check_finds_as_good(planted, seed)
}

test "among 50 tied items, it finds the odd one that makes them balance" {
  // The rest have 2 points each, and the first partner needs 51 or 50 1/2 of the 99.
  (split_tenths, is_indivisible) = each((0, false), (0, true), (5, true))
  var lots = List.filled_by(49, at => Lot {
    size: 2,
    is_indivisible,
    owner: if at < 25 { :first } else { :second },
  })

  lots.push(Lot { size: 1, is_indivisible: false, owner: :first })
  planted = Planted { lots, rate: Rate { first: 1, second: 1 }, split_tenths }
  check_finds_as_good(planted, u64(each(0..10)))
}

// The rest are about what the command prints.

test "tied rows that are reordered to split nothing need no payment" with scenarios {
  rows = "Name,30\nLease,45\nMats,25"
  report = Sheets(rows, rows).report("maya noor --shares 55:45 --worth 48000")
  expect report.ends_with("The proposal splits nothing, so none is needed.\n")
  expect report == saved_report("ties_reordered")
}

test "tied rows that are reordered to spare the indivisible ones need no warning" with scenarios {
  rows = "Name,52\nLease,28\nMats,20"
  report = Sheets(rows, rows)
    .report("maya noor --shares 2:3 --indivisible Name --indivisible Lease --worth 1000")
  expect report.contains("20  split: 3/5 to Maya") and not report.contains("is marked indivisible")
  expect report == saved_report("tied_indivisibles")
}
