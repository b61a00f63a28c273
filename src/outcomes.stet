// Every result that can be reached without splitting anything.
import ./division { Division }
import ./partnership { Item, Partner }

// What each partner receives, in their own points.
pub data Score { first: Int, second: Int }

// An owner for each item, and how many items that takes from their owners in another division.
pub data Assignment { owners: List<Partner>, moves: Int }

// Returns each score that whole items can give, with the way to it that differs least from `near`.
// There are 2^n assignments, but at most 101 * 101 scores, and only one way to each is kept.
pub fn reachable(items: [Item], near: Division) -> Map<Score, Assignment> {
  var found = Map<Score, Assignment>()
  found[Score { first: 0, second: 0 }] = Assignment { owners: [], moves: 0 }
  for item in items { found = extended(found, item, near.sole_owner(item)) }
  found
}

// Extends each assignment both ways, by one more item.
fn extended(
  earlier: Map<Score, Assignment>,
  item: Item,
  usual_owner: Partner?,
) -> Map<Score, Assignment> {
  var found = Map<Score, Assignment>()
  for score, assignment in earlier {
    offer(edit found, score.plus(item, :first), assignment, :first, usual_owner)
    offer(edit found, score.plus(item, :second), assignment, :second, usual_owner)
  }

  found
}

// Records that `start` and then `owner` is a way to `score`, unless as good a way is known.
fn offer(
  edit found: Map<Score, Assignment>,
  score: Score,
  start: Assignment,
  owner: Partner,
  usual_owner: Partner?,
) {
  moves = start.moves + if usual_owner == owner.other() { 1 } else { 0 }
  if found.get(score) is some(known) and known.moves <= moves { return }
  found[score] = Assignment { owners: start.owners + [owner], moves }
}

fn Score.plus(self, item: Item, owner: Partner) -> Score {
  match owner {
    :first => Score { ..self, first: @first + item.first }
    :second => Score { ..self, second: @second + item.second }
  }
}
