// Any way at all to share out the items, however many it splits. Every trade that the partners
// could make ends in one of these. They're only for claims, and nothing here is run.
import ./partnership { Item }

// Each item is cut into `parts` equal parts, and the second partner gets those that the first
// doesn't.
pub spec data Sharing { pieces: List<Piece>, parts: Int }
pub spec data Piece { item: Item, first_parts: Int }

pub spec fn Sharing.is_of(self, items: [Item]) -> Bool {
  @parts > 0
    and @pieces.map(piece => piece.item) == items
    and every piece in @pieces { 0 <= piece.first_parts <= @parts }
}

// The next two count each point as `parts` parts, so that they're whole numbers.
pub spec fn Sharing.first_total(self) -> Int {
  @pieces.sum(piece => piece.item.first * piece.first_parts)
}

pub spec fn Sharing.second_total(self) -> Int {
  @pieces.sum(piece => piece.item.second * (@parts - piece.first_parts))
}

// Which items may be split.
pub type Leeway = nothing | divisible

pub spec fn may_split(item: Item, leeway: Leeway) -> Bool {
  leeway == :divisible and not item.is_indivisible
}

pub spec fn Sharing.stays_within(self, leeway: Leeway) -> Bool {
  every piece in @pieces {
    if 0 < piece.first_parts < @parts { may_split(piece.item, leeway) }
  }
}
