// Who gets what, and how many points that gives each partner.
import ./fraction { Fraction }
import ./partnership { Item, Partner, Shares, total_points }
import ./sharing { Leeway, may_split }

// The first partner gets `first_parts` out of `parts`, and the second gets the rest.
pub data Split { item: Item, first_parts: Int, parts: Int } where 0 < first_parts < parts

pub data Division { to_first: List<Item>, split: Split? = none, to_second: List<Item> }

pub spec fn handed_out(division: Division) -> [Item] {
  split = division.split else return division.to_first + division.to_second
  division.to_first + [split.item] + division.to_second
}

// The next two count each point as this many parts, so that they're whole numbers.
pub spec fn parts(division: Division) -> Int {
  if division.split is some(split) { split.parts } else { 1 }
}

pub spec fn first_total(division: Division) -> Int {
  whole = division.to_first.sum(item => item.first)
  split = division.split else return whole
  whole * split.parts + split.item.first * split.first_parts
}

pub spec fn second_total(division: Division) -> Int {
  whole = division.to_second.sum(item => item.second)
  split = division.split else return whole
  whole * split.parts + split.item.second * (split.parts - split.first_parts)
}

// Whether the partners' own points stand exactly in the proportion of their shares.
pub spec fn is_in_proportion(division: Division, shares: Shares) -> Bool {
  first_total(division) * shares.second == second_total(division) * shares.first
}

// Whether the partner has less than their own share of 100 points.
pub spec fn is_below_share(division: Division, shares: Shares, partner: Partner) -> Bool {
  own = if partner == :first { first_total(division) } else { second_total(division) }
  own * (shares.first + shares.second) < 100 * parts(division) * shares.held_by(partner)
}

// Whether it splits nothing, or an item that the leeway allows.
pub spec fn stays_within(division: Division, leeway: Leeway) -> Bool {
  if division.split is some(split) { may_split(split.item, leeway) }
}

pub spec fn has_same_points(one: Division, other: Division) -> Bool {
  first_total(one) * parts(other) == first_total(other) * parts(one)
    and second_total(one) * parts(other) == second_total(other) * parts(one)
}

pub fn Split.portion(self, partner: Partner) -> Fraction {
  numerator = if partner == :first { @first_parts } else { @parts - @first_parts }
  Fraction { numerator, denominator: @parts }
}

// Lists everything that's handed out, from the first partner's items to the second's.
pub fn Division.items(self) -> List<Item> {
  claim result == handed_out(self)

  if @split is some(split) { @to_first + [split.item] + @to_second } else { @to_first + @to_second }
}

pub fn Division.whole_items(self, owner: Partner) -> [Item] {
  if owner == :first { @to_first } else { @to_second }
}

// Returns what `owner` receives, in `judge`'s points.
pub fn Division.view_of(self, owner: Partner, judge: Partner) -> Fraction {
  // A partner's view of the other's side is what's left of their points after their own side.
  spec own = if judge == :first { first_total(self) } else { second_total(self) }
  spec everything = if judge == :first {
    handed_out(self).sum(item => item.first)
  } else {
    handed_out(self).sum(item => item.second)
  }

  claim result.denominator == parts(self)
  claim result.numerator == if owner == judge { own } else { everything * parts(self) - own }

  whole = @whole_items(owner).sum(item => item.points(judge))
  split = @split else return Fraction.whole(whole)
  spec other_side = @whole_items(owner.other()).sum(item => item.points(judge))
  prove everything == whole + split.item.points(judge) + other_side
  prove everything * split.parts == (whole + split.item.points(judge) + other_side) * split.parts
  portion = split.portion(owner)
  Fraction {
    numerator: whole * split.parts + split.item.points(judge) * portion.numerator,
    denominator: split.parts,
  }
}

// Returns what a partner receives, in their own points.
pub fn Division.points(self, partner: Partner) -> Fraction {
  claim result.denominator == parts(self)
  claim result.numerator == if partner == :first { first_total(self) } else { second_total(self) }

  @view_of(partner, partner)
}

// Whether this gives one partner more than `other` does, and the other partner at least as much.
pub fn Division.beats(self, other: Division) -> Bool {
  Partner.all.any(partner => @points(partner).exceeds(other.points(partner)))
    and not Partner.all.any(partner => other.points(partner).exceeds(@points(partner)))
}

// Whether the partners have less than 100 points between them. Once those are in proportion, by the
// division itself or by a payment, each then has less than their own share of 100.
pub fn Division.leaves_both_short(self) -> Bool {
  claim result == (first_total(self) + second_total(self) < 100 * parts(self))
  claim every shares: Shares, partner: Partner {
    if is_in_proportion(self, shares) { result == is_below_share(self, shares, partner) }
  }

  first = @points(:first)
  first.numerator + @points(:second).numerator < total_points * first.denominator
}

// Returns the item that's split, if it's one that can't be.
pub fn Division.split_indivisible(self) -> Item? {
  item = (try @split).item
  if item.is_indivisible { item } else { none }
}

// Returns none for the item that's split.
pub fn Division.sole_owner(self, item: Item) -> Partner? {
  if @to_first.has(item) { :first } else if @to_second.has(item) { :second } else { none }
}

// What a partner receives in their own points, if each item goes to its entry in `owners`.
pub spec fn earned(items: [Item], owners: [Partner], partner: Partner) -> Int {
  item = items.last() else return 0
  owner = owners.last() else return 0
  before = earned(items[..items.size - 1], owners[..owners.size - 1], partner)
  if owner == partner { before + item.points(partner) } else { before }
}

// This is 1 if giving the item to `owner` takes it from the partner who has all of it in `near`.
pub spec fn move_count(near: Division, item: Item, owner: Partner) -> Int {
  is_moved = match owner {
    :first => near.to_second.has(item) and not near.to_first.has(item)
    :second => near.to_first.has(item)
  }

  if is_moved { 1 } else { 0 }
}

// How many items go whole to one partner in `near`, and to the other in these two lists.
pub spec fn moves_from(near: Division, to_first: [Item], to_second: [Item]) -> Int {
  to_first.sum(item => move_count(near, item, :first))
    + to_second.sum(item => move_count(near, item, :second))
}

// The same count, if each item goes to its entry in `owners`.
pub spec fn moves_by(near: Division, items: [Item], owners: [Partner]) -> Int {
  item = items.last() else return 0
  owner = owners.last() else return 0
  moves_by(near, items[..items.size - 1], owners[..owners.size - 1]) + move_count(near, item, owner)
}

// Gives each item to the partner at the same position in `owners`.
pub fn assign(items: [Item], owners: [Partner]) -> Division {
  require owners.size == items.size
  claim result.split is none and is_permutation(handed_out(result), items)
  claim first_total(result) == earned(items, owners, :first)
  claim second_total(result) == earned(items, owners, :second)
  claim every near: Division {
    moves_from(near, result.to_first, result.to_second) == moves_by(near, items, owners)
  }

  var to_first = List<Item>(), to_second = List<Item>()
  for at, item in items {
    invariant is_permutation(to_first + to_second, items[..at])
    invariant to_first.sum(each => each.first) == earned(items[..at], owners[..at], :first)
    invariant to_second.sum(each => each.second) == earned(items[..at], owners[..at], :second)
    invariant every near: Division {
      moves_from(near, to_first, to_second) == moves_by(near, items[..at], owners[..at])
    }

    if owners[at] == :first { to_first.push(item) } else { to_second.push(item) }
  }

  Division { to_first, to_second }
}
