import server/scenarios
import ./partnership { Partnership }
import ./proposal { propose }
import ./testing/samples {
  Sample, Stake, equal, hands_out_everything, moves_between, outline, partnership_of,
  small_partnerships, whole_divisions, whole_points, with_points,
}
import ./testing/saved { saved_report }
import ./testing/sheets { Sheets }

fn described(partnership: Partnership) -> Text {
  whole = closest_whole(propose(partnership), partnership.shares)
  off = imbalance(whole, partnership.shares).map(by => "{by.ahead.name} by {by.excess.exact()}")
  "{outline(whole)}, {off else "exact"}"
}

test "the split item goes to the side that leaves them closer" {
  // 90 to 60 is closer than 50 to 90.
  expect described(with_points([(10, 60), (50, 10), (40, 30)])) == "bc | a, first by 15"
}

test "other items move if that comes closer" {
  // Rounding the split of b gives 70 to 36 or 20 to 85, but trading a for it gives 50 to 51. The
  // reverse trade is as close, at 50 to 49, but has fewer points in all.
  expect described(with_points([(20, 15), (50, 49), (30, 36)])) == "b | ac, second by 1/2"
  expect described(with_points([(20, 15), (50, 50), (30, 35)])).ends_with(", exact")
}

test "each partner's items stay in order of ratio" {
  whole = closest_whole(propose(with_points([(40, 30), (10, 60), (50, 10)])), equal)
  expect whole.items().map(item => item.name).join("") == "cab"
}

test "the imbalance is measured against the shares" {
  // In the proportion 1:2, 140 points would be 46 2/3 and 93 1/3.
  expect described(with_points([(10, 60), (50, 10), (40, 30)], Shares { first: 1, second: 2 }))
    == "b | ac, first by 3 1/3"
}

test "they aren't balanced by giving each what they don't want" {
  // Swapping the two would give 0 to 0, which is in any proportion.
  expect described(with_points([(100, 0), (0, 100)], Shares { first: 1, second: 2 }))
    == "a | b, first by 33 1/3"
}

test "a closer division is passed over if another gives one partner more at no cost" {
  // The swap would give 50 to 30, which is only 2 away from 3:2.
  expect described(with_points([(50, 30), (50, 70)], Shares { first: 3, second: 2 }))
    == "a | b, second by 22"
  expect described(with_points([(30, 50), (70, 50)], Shares { first: 2, second: 3 }))
    == "b | a, first by 22"
}

test "so is one that's exactly in proportion" {
  // The swap would give 50 to 30.
  expect described(with_points([(50, 30), (50, 70)], Shares { first: 5, second: 3 }))
    == "a | b, second by 25"
}

test "divisions with the same points don't beat each other" {
  expect described(with_points([(50, 50), (50, 50)], Shares { first: 3, second: 2 }))
    == "a | b, second by 10"
}

test "a single item goes to the larger owner, or else to the first" {
  expect described(with_points([(100, 100)], Shares { first: 2, second: 3 }))
    == " | a, second by 40"
  expect described(with_points([(100, 100)], equal)) == "a | , first by 50"
}

// Whether no other score gives one partner more without giving the other less.
fn is_efficient(score: (Int, Int), every_score: [(Int, Int)]) -> Bool {
  (a, b) = score
  every_score.all(((c, d)) => (c <= a or d < b) and (d <= b or c < a))
}

test "it's the closest of all the assignments that waste nothing" (sample: Sample, shares: Shares) {
  partnership = partnership_of(sample.six_rows(), shares)
  proposal = propose(partnership)
  whole = closest_whole(proposal, shares)
  expect whole.split is none and hands_out_everything(whole, partnership)
  expect whole.to_first.all(item => item.first > 0) and whole.to_second.all(item => item.second > 0)

  every_score = whole_divisions(partnership.items).map(division => whole_points(division))
  efficient = every_score.filter(score => is_efficient(score, every_score))
  expect efficient.has(whole_points(whole))
  if proposal.split is none and efficient.has(whole_points(proposal)) {
    expect outline(whole) == outline(proposal)
  }

  // How far the first partner is from their share of the combined points, times all the shares.
  all_shares = shares.first + shares.second
  distances = efficient.map(((a, b)) => (a * all_shares - (a + b) * shares.first).abs())
  excess = imbalance(whole, shares)?.excess else Fraction { numerator: 0, denominator: all_shares }
  expect distances.min() == excess.numerator and excess.denominator == all_shares
}

// The rules that choose among the whole divisions, in the order that they apply.
type Rule = least_imbalance | most_points | fewest_moves | best_for_first

fn cost(rule: Rule, whole: Division, proposal: Division, shares: Shares) -> Int {
  (first, second) = whole_points(whole)
  match rule {
    :least_imbalance =>
      (first * (shares.first + shares.second) - (first + second) * shares.first).abs()
    :most_points => 200 - first - second
    :fewest_moves => moves_between(proposal, whole)
    :best_for_first => 100 - first
  }
}

// Lists the whole divisions that waste nothing, and that are left after each rule in turn.
fn finalists(proposal: Division, shares: Shares, rules: [Rule]) -> List<Division> {
  wholes = whole_divisions(proposal.items())
  scores = wholes.map(whole => whole_points(whole))
  var left = wholes.filter(whole => is_efficient(whole_points(whole), scores))

  for rule in rules {
    least = left.map(whole => cost(rule, whole, proposal, shares)).min()
    left.retain(whole => cost(rule, whole, proposal, shares) == least)
  }

  left
}

fn is_chosen_by(rules: [Rule], partnership: Partnership) -> Bool {
  proposal = propose(partnership)
  chosen = outline(closest_whole(proposal, partnership.shares))
  finalists(proposal, partnership.shares, rules).any(whole => outline(whole) == chosen)
}

test "ties are broken by each rule in turn" (sample: Sample, first: Stake, second: Stake) {
  expect is_chosen_by(Rule.all, partnership_of(sample.six_rows(), Shares { first, second }))
}

test "the same holds for all sheets of four items in steps of 25, and no other order fits them" {
  // No sheet in steps of 25 sets the most points against the fewest moves, so this one is added. It
  // ends at 80 to 60, though 20 to 90 is as close and moves nothing.
  points_or_moves = with_points([(0, 50), (20, 10), (80, 40)], Shares { first: 2, second: 3 })
  cases = small_partnerships() + [points_or_moves]
  for partnership in cases { expect is_chosen_by(Rule.all, partnership) }

  // This shows that the cases are enough to notice two rules being swapped.
  for at in 1..Rule.all.size {
    var swapped = Rule.all.map(rule => rule)
    swapped.swap(at - 1, at)
    expect cases.any(partnership => not is_chosen_by(swapped, partnership))
  }
}

// The rest are about what the command prints.

test "the alternative doesn't cost Noor 40 points that help no one" with scenarios {
  sheets = Sheets("Mats,50\nClient list,50", "Mats,30\nClient list,70")
  report = sheets.report("maya noor --shares 60:40")

  // The swap is closer, but leaves Maya with 50 and Noor with only 30.
  expect report.contains("Maya has 50 and Noor has 70.\nExact imbalance, in points: 22.\n")
  expect report == saved_report("closer_but_beaten")
}

test "the alternative passes over a beaten division that's exactly in proportion" with scenarios {
  sheets = Sheets(
    "Studio name,30\nMorning slots,40\nEvening slots,15\nClient list,10\nSound system,5",
    "Studio name,20\nMorning slots,25\nEvening slots,35\nClient list,5\nSound system,15",
  )
  report = sheets.report("maya noor --shares 50%:50% --indivisible 'Studio name'")

  // With the studio name and the evening slots for Noor, they'd have 55 each.
  expect report.contains("Maya has 70 and Noor has 55.\n")
  expect report == saved_report("exact_but_beaten")
}

test "of two equally close divisions, the alternative is the one that isn't beaten" with scenarios {
  sheets = Sheets(
    "Studio name,35\nMorning slots,20\nEvening slots,5\nClient list,15\nSound system,25",
    "Studio name,35\nMorning slots,5\nEvening slots,20\nClient list,5\nSound system,35",
  )
  report = sheets.report("maya noor --shares 1:1 --indivisible 'Studio name'")

  // 60 to 55 is as close, but 70 to 55 beats it.
  expect report.contains("Maya has 55 and Noor has 60.\n")
  expect report == saved_report("equally_close")
}

test "the alternative hands back an item that the proposal shares for 0 points" with scenarios {
  sheets = Sheets("Studio name,100\nMats,0", "Studio name,60\nMats,40")
  report = sheets.report("noor maya --shares 10%:90")
  expect report.contains("Note: Maya gave \"Mats\" 0 points")
  expect report.contains("Noor has 40 and Maya has 100.\n")
  expect report == saved_report("unwanted_part_handed_back")
}

test "the alternative keeps no item from the only partner who values it" with scenarios {
  sheets = Sheets("Studio name,100\nMats,0", "Studio name,50\nMats,50")
  report = sheets.report("maya noor --shares 80:20 --indivisible 'Studio name'")

  // With the mats, Maya would be as close to 4:1, at 100 to 0.
  expect report.contains("Maya has 100 and Noor has 50.\n")
  expect report == saved_report("item_that_only_noor_values")
}

test "a proposal that splits nothing stands alone, even if it wastes points" with scenarios {
  sheets = Sheets("Studio name,100\nMats,0\nBlocks,0", "Studio name,50\nMats,30\nBlocks,20")
  report = sheets.report("maya noor --shares 100:20")
  expect report.contains("Note: Maya gave \"Mats\" 0 points")
  expect report.ends_with("The proposal splits nothing, so none is needed.\n")
  expect report == saved_report("wasteful_proposal_alone")
}
