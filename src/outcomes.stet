// Every result that can be reached without splitting anything.
import ./division { Division, earned, move_count, moves_by, moves_from }
import ./partnership { Item, Partner }

// What each partner receives, in their own points.
pub data Score { first: Int, second: Int }

// An owner for each item, and how many items that takes from their owners in another division.
pub data Assignment { owners: List<Partner>, moves: Int }

// Whether handing out each item whole can leave the partners with these points.
pub spec fn is_possible(items: [Item], first: Int, second: Int) -> Bool {
  claim if result { first >= 0 and second >= 0 }
  claim if result {
    first <= items.sum(item => item.first) and second <= items.sum(item => item.second)
  }

  last = items.last() else return first == 0 and second == 0
  rest = items[..items.size - 1]
  is_possible(rest, first - last.first, second) or is_possible(rest, first, second - last.second)
}

// Whether that can be done by moving at most `moves` items from their owners in `near`.
pub spec fn is_possible_within(
  items: [Item],
  near: Division,
  first: Int,
  second: Int,
  moves: Int,
) -> Bool {
  claim if result { is_possible(items, first, second) and moves >= 0 }

  last = items.last() else return first == 0 and second == 0 and moves >= 0
  rest = items[..items.size - 1]
  is_possible_within(rest, near, first - last.first, second, moves - move_count(near, last, :first))
    or is_possible_within(
      rest,
      near,
      first,
      second - last.second,
      moves - move_count(near, last, :second),
    )
}

// So `is_possible` and `is_possible_within` leave out no way to hand out the items whole.
pub proof fn every_division_is_possible(
  items: [Item],
  near: Division,
  to_first: [Item],
  to_second: [Item],
) {
  require is_permutation(to_first + to_second, items)
  claim is_possible_within(
    items,
    near,
    to_first.sum(item => item.first),
    to_second.sum(item => item.second),
    moves_from(near, to_first, to_second),
  )

  last = items.last() else return
  rest = items[..items.size - 1]
  if to_first.find(last) is some(at) {
    every_division_is_possible(rest, near, to_first.without(at), to_second)
  } else if to_second.find(last) is some(at) {
    every_division_is_possible(rest, near, to_first, to_second.without(at))
  }
}

pub spec fn gives(items: [Item], owners: [Partner], score: Score) -> Bool {
  owners.size == items.size
    and score.first == earned(items, owners, :first)
    and score.second == earned(items, owners, :second)
}

spec fn has_points(found: Map<Score, Assignment>, first: Int, second: Int) -> Bool {
  Int.min_value() <= first <= Int.max_value()
    and Int.min_value() <= second <= Int.max_value()
    and found.has(Score { first, second })
}

spec fn has_every_score(found: Map<Score, Assignment>, items: [Item]) -> Bool {
  every first: Int, second: Int {
    if is_possible(items, first, second) { has_points(found, first, second) }
  }
}

spec fn is_truthful(found: Map<Score, Assignment>, items: [Item]) -> Bool {
  every score, assignment in found { gives(items, assignment.owners, score) }
}

pub spec fn has_way(found: Map<Score, Assignment>, first: Int, second: Int, moves: Int) -> Bool {
  has_points(found, first, second) and found[Score { first, second }].moves <= moves
}

// Each assignment's count of moves is right, and no way to its score takes fewer.
spec fn has_fewest_moves(found: Map<Score, Assignment>, items: [Item], near: Division) -> Bool {
  counts_moves(found, items, near) and every first: Int, second: Int, moves: Int {
    if is_possible_within(items, near, first, second, moves) {
      has_way(found, first, second, moves)
    }
  }
}

spec fn counts_moves(found: Map<Score, Assignment>, items: [Item], near: Division) -> Bool {
  every _, assignment in found { assignment.moves == moves_by(near, items, assignment.owners) }
}

proof fn every_assignment_is_possible(items: [Item], owners: [Partner]) {
  require owners.size == items.size
  claim is_possible(items, earned(items, owners, :first), earned(items, owners, :second))

  if items.size > 0 {
    every_assignment_is_possible(items[..items.size - 1], owners[..owners.size - 1])
  }
}

// Returns each score that whole items can give, with the way to it that differs least from `near`.
// There are 2^n assignments, but at most 101 * 101 scores, and only one way to each is kept.
pub fn reachable(items: [Item], near: Division) -> Map<Score, Assignment> {
  claim every score: Score {
    result.has(score) == is_possible(items, score.first, score.second)
  }

  claim is_truthful(result, items)
  claim has_fewest_moves(result, items, near)

  var found = Map<Score, Assignment>()
  found[Score { first: 0, second: 0 }] = Assignment { owners: [], moves: 0 }
  for at in 0..items.size {
    // The map has exactly the scores that the items so far can give.
    invariant has_every_score(found, items[..at]) and is_truthful(found, items[..at])

    // The way that's kept to each is one with the fewest moves.
    invariant has_fewest_moves(found, items[..at], near)

    found = extended(found, items[..at + 1], near)
  }

  prove every score, assignment in found { is_possible(items, score.first, score.second) } by {
    every_assignment_is_possible(items, assignment.owners)
  }

  found
}

// Extends each assignment of the earlier items both ways, by the last of `items`.
fn extended(
  earlier: Map<Score, Assignment>,
  items: [Item],
  near: Division,
) -> Map<Score, Assignment> {
  proved require items.size > 0
  spec rest = items[..items.size - 1]
  proved require has_every_score(earlier, rest) and is_truthful(earlier, rest)
  proved require has_fewest_moves(earlier, rest, near)
  claim has_every_score(result, items) and is_truthful(result, items)
  claim has_fewest_moves(result, items, near)

  item = items[items.size - 1]
  usual_owner = near.sole_owner(item)
  spec to_first = move_count(near, item, :first)
  spec to_second = move_count(near, item, :second)
  var found = Map<Score, Assignment>()
  for score, assignment in earlier {
    invariant is_truthful(found, items) and counts_moves(found, items, near)
    invariant every done, way in earlier {
      _rest.has(done)
        or (has_way(found, done.first + item.first, done.second, way.moves + to_first)
          and has_way(found, done.first, done.second + item.second, way.moves + to_second))
    }

    prove gives(items, assignment.owners + [:first], score.plus(item, :first))
    prove gives(items, assignment.owners + [:second], score.plus(item, :second))
    prove moves_by(near, items, assignment.owners + [:first]) == assignment.moves + to_first
    prove moves_by(near, items, assignment.owners + [:second]) == assignment.moves + to_second
    offer(edit found, score.plus(item, :first), assignment, :first, usual_owner)
    offer(edit found, score.plus(item, :second), assignment, :second, usual_owner)
  }

  prove every first: Int, second: Int {
    if is_possible(items, first, second) { has_points(found, first, second) }
  } by {
    prove has_points(earlier, first - item.first, second)
      or has_points(earlier, first, second - item.second)
  }

  prove every first: Int, second: Int, moves: Int {
    if is_possible_within(items, near, first, second, moves) {
      has_way(found, first, second, moves)
    }
  } by {
    prove has_way(earlier, first - item.first, second, moves - to_first)
      or has_way(earlier, first, second - item.second, moves - to_second)
  }

  found
}

// Records that `start` and then `owner` is a way to `score`, unless as good a way is known.
fn offer(
  edit found: Map<Score, Assignment>,
  score: Score,
  start: Assignment,
  owner: Partner,
  usual_owner: Partner?,
) {
  spec offered = start.moves + if usual_owner == owner.other() { 1 } else { 0 }
  claim every other: Score {
    found.has(other) == (other == score or (old found).has(other))
  }

  claim every other, way in found {
    (old found).get(other) == way
      or (other == score and way.owners == start.owners + [owner] and way.moves == offered)
  }

  claim found[score].moves <= offered
  claim every other, way in old found { found[other].moves <= way.moves }

  moves = start.moves + if usual_owner == owner.other() { 1 } else { 0 }
  if found.get(score) is some(known) and known.moves <= moves { return }
  found[score] = Assignment { owners: start.owners + [owner], moves }
}

fn Score.plus(self, item: Item, owner: Partner) -> Score {
  match owner {
    :first => Score { ..self, first: @first + item.first }
    :second => Score { ..self, second: @second + item.second }
  }
}
