// The closest division that splits nothing, and how far it is from the agreed proportion.
import ./division { Division, assign, first_total, handed_out, moves_from, second_total }
import ./fraction { Fraction }
import ./outcomes { Assignment, Score, every_division_is_possible, has_way, is_possible, reachable }
import ./partnership { Item, Partner, Shares, total_points }

// The partner who is `ahead` has `excess` points more than their share of the two partners'
// combined points, and so the other has that many fewer.
pub data Imbalance { ahead: Partner, excess: Fraction }

// How far the first partner is above their share of the combined points, times all the shares.
spec fn surplus(first: Int, second: Int, shares: Shares) -> Int {
  first * (shares.first + shares.second) - (first + second) * shares.first
}

// Whether some way to hand out the items whole gives one partner more than this, and the other at
// least as much.
spec fn is_beaten(items: [Item], first: Int, second: Int) -> Bool {
  any other: Score {
    is_possible(items, other.first, other.second)
      and ((other.first > first and other.second >= second)
        or (other.second > second and other.first >= first))
  }
}

spec fn wastes_nothing(whole: Division, items: [Item]) -> Bool {
  every rival: Division {
    if rival.split is none and is_permutation(handed_out(rival), items) {
      (first_total(rival) <= first_total(whole) or second_total(rival) < second_total(whole))
        and (second_total(rival) <= second_total(whole) or first_total(rival) < first_total(whole))
    }
  }
}

spec fn gives_nothing_unwanted(whole: Division) -> Bool {
  whole.to_first.all(item => item.first > 0) and whole.to_second.all(item => item.second > 0)
}

proof fn unbeaten_wastes_nothing(whole: Division, items: [Item]) {
  require not is_beaten(items, first_total(whole), second_total(whole))
  claim wastes_nothing(whole, items)

  prove every rival: Division {
    if rival.split is none and is_permutation(handed_out(rival), items) {
      is_possible(items, first_total(rival), second_total(rival))
    }
  } by {
    every_division_is_possible(items, whole, rival.to_first, rival.to_second)
  }
}

// Handing such an item to the other partner, who values it, would beat the division.
proof fn unbeaten_gives_nothing_unwanted(whole: Division, items: [Item]) {
  require whole.split is none and is_permutation(handed_out(whole), items)
  require not is_beaten(items, first_total(whole), second_total(whole))
  claim gives_nothing_unwanted(whole)

  if whole.to_first.find_where(item => item.first == 0) is some(at) {
    item = whole.to_first[at]
    every_division_is_possible(items, whole, whole.to_first.without(at), whole.to_second + [item])
  } else if whole.to_second.find_where(item => item.second == 0) is some(at) {
    item = whole.to_second[at]
    every_division_is_possible(items, whole, whole.to_first + [item], whole.to_second.without(at))
  }
}

// Of two whole divisions, the one with the lower rank is chosen. Ranks compare from the left.
spec fn rank(whole: Division, proposal: Division, shares: Shares) -> (Int, Int, Int, Int) {
  moves = moves_from(proposal, whole.to_first, whole.to_second)
  rank_of(first_total(whole), second_total(whole), moves, shares)
}

spec fn rank_of(first: Int, second: Int, moves: Int, shares: Shares) -> (Int, Int, Int, Int) {
  (surplus(first, second, shares).abs(), -(first + second), moves, -first)
}

// Returns the whole division with the least imbalance, of those that no other beats. A tie goes to
// the most points in all, then the fewest moves from the proposal, and then the most points for the
// first partner.
pub fn closest_whole(proposal: Division, shares: Shares) -> Division {
  proved require handed_out(proposal).sum(item => item.first) == total_points
  proved require handed_out(proposal).sum(item => item.second) == total_points
  claim never panics
  claim terminates
  claim result.split is none and is_permutation(handed_out(result), handed_out(proposal))
  claim not is_beaten(handed_out(proposal), first_total(result), second_total(result))

  // A rank begins with the imbalance, so no unbeaten division has less.
  claim every rival: Division {
    if rival.split is none
        and is_permutation(handed_out(rival), handed_out(proposal))
        and not is_beaten(handed_out(proposal), first_total(rival), second_total(rival)) {
      rank(result, proposal, shares) <= rank(rival, proposal, shares)
    }
  }

  // Neither partner could gain without the other losing, or receives an item that they don't value.
  claim wastes_nothing(result, handed_out(proposal)) and gives_nothing_unwanted(result) by {
    unbeaten_wastes_nothing(result, handed_out(proposal))
    unbeaten_gives_nothing_unwanted(result, handed_out(proposal))
  }

  items = proposal.items()
  found = reachable(items, proposal)

  // There's a score to choose, since the first partner could have everything.
  proof every_division_is_possible(items, proposal, items, [])
  unbeaten = unbeaten_scores(found.keys())
  prove every score in found.keys() {
    is_beaten(items, score.first, score.second) != unbeaten.has(score)
  }

  best = best_ranked(unbeaten, found, shares)
  whole = assign(items, found[best].owners)
  prove rank(whole, proposal, shares) == rank_of(best.first, best.second, found[best].moves, shares)
  prove every rival: Division {
    if rival.split is none
        and is_permutation(handed_out(rival), items)
        and not is_beaten(items, first_total(rival), second_total(rival)) {
      rank(whole, proposal, shares) <= rank(rival, proposal, shares)
    }
  } by {
    every_division_is_possible(items, proposal, rival.to_first, rival.to_second)
    moves = moves_from(proposal, rival.to_first, rival.to_second)
    prove has_way(found, first_total(rival), second_total(rival), moves)
    score = Score { first: first_total(rival), second: second_total(rival) }
    prove unbeaten.has(score)
  }

  whole
}

spec fn is_in_range(score: Score) -> Bool {
  0 <= score.first <= total_points and 0 <= score.second <= total_points
}

fn unbeaten_scores(scores: [Score]) -> List<Score> {
  claim every score: Score {
    result.has(score) == (scores.has(score) and not scores.any(other => beats(other, score)))
  }

  // Nothing beats the highest score for the first partner, if ties go to the second's highest.
  claim if scores.size > 0 { result.size > 0 }

  spec highest = scores.max_by(score => (score.first, score.second))
  prove if highest is some(top) {
    scores.has(top) and not scores.any(other => beats(other, top))
  }

  scores.filter(score => not scores.any(other => beats(other, score)))
}

fn best_ranked(scores: [Score], found: Map<Score, Assignment>, shares: Shares) -> Score {
  proved require scores.size > 0, every score in scores { found.has(score) and is_in_range(score) }
  claim never panics
  claim scores.has(result)
  claim every score in scores {
    rank_of(result.first, result.second, found[result].moves, shares)
      <= rank_of(score.first, score.second, found[score].moves, shares)
  }

  scores.min_by(score => {
    gap = lead(score, shares).abs()
    (gap, -(score.first + score.second), found[score].moves, -score.first)
  }) else panic("some score is always unbeaten")
}

// Returns none if the division is exactly in proportion.
pub fn imbalance(whole: Division, shares: Shares) -> Imbalance? {
  require whole.split is none
  spec above = surplus(first_total(whole), second_total(whole), shares)
  claim (result is none) == (above == 0)
  claim if result is some(off) {
    off.excess.denominator == shares.first + shares.second
      and off.excess.numerator == if off.ahead == :first { above } else { -above }
  }

  first = Int(whole.points(:first).numerator)
  second = Int(whole.points(:second).numerator)
  gap = lead(Score { first, second }, shares)
  if gap == 0 { return none }

  excess = Fraction { numerator: gap.abs(), denominator: shares.first + shares.second }
  Imbalance { ahead: if gap > 0 { :first } else { :second }, excess }
}

fn beats(score: Score, other: Score) -> Bool {
  score != other and score.first >= other.first and score.second >= other.second
}

// This is positive if the first partner is ahead of the proportion, and negative if the second is.
fn lead(score: Score, shares: Shares) -> Int {
  score.first * shares.second - score.second * shares.first
}
