// The closest division that splits nothing, and how far it is from the agreed proportion.
import ./division { Division, assign }
import ./fraction { Fraction }
import ./outcomes { Score, reachable }
import ./partnership { Partner, Shares }

// The partner who is `ahead` has `excess` points more than their share of the two partners'
// combined points, and so the other has that many fewer.
pub data Imbalance { ahead: Partner, excess: Fraction }

// Returns the whole division with the least imbalance, of those that no other beats for both
// partners. A tie goes to the most points in all, then the fewest moves from the proposal, and then
// the most points for the first partner.
pub fn closest_whole(proposal: Division, shares: Shares) -> Division {
  items = proposal.items()
  found = reachable(items, proposal)
  scores = found.keys()
  unbeaten = scores.filter(score => not scores.any(other => beats(other, score)))
  best = unbeaten.min_by(score => {
    gap = lead(score, shares).abs()
    (gap, -(score.first + score.second), found[score].moves, -score.first)
  }) else panic("nothing beats the first partner's highest score")

  assign(items, found[best].owners)
}

// Returns none if the division is exactly in proportion.
pub fn imbalance(whole: Division, shares: Shares) -> Imbalance? {
  require whole.split is none

  score = Score { first: whole.points(:first).numerator, second: whole.points(:second).numerator }
  gap = lead(score, shares)
  if gap == 0 { return none }

  excess = Fraction { numerator: gap.abs(), denominator: shares.first + shares.second }
  Imbalance { ahead: if gap > 0 { :first } else { :second }, excess }
}

fn beats(score: Score, other: Score) -> Bool {
  score.first > other.first and score.second > other.second
}

// This is positive if the first partner is ahead of the proportion, and negative if the second is.
fn lead(score: Score, shares: Shares) -> Int {
  score.first * shares.second - score.second * shares.first
}
