// What there is to divide, and how the two partners value it.

pub const total_points = 100

pub type Partner = first | second
pub type Points = Int where 0 <= it <= total_points

// Something that at least one partner values. `first` and `second` are their points for it.
pub data Item { name: Text, first: Points, second: Points, is_indivisible: Bool = false }
  where first + second > 0

// The upper limit keeps all the exact arithmetic within an Int.
pub const max_share = 10_000_000_000_000
pub type Share = Int where 1 <= it <= max_share

// The partners own the business in the proportion `first` to `second`.
pub data Shares { first: Share, second: Share }

pub data Partnership { items: List<Item>, shares: Shares }
  where items.sum(item => item.first) == total_points,
    items.sum(item => item.second) == total_points,
    every at in 0..items.size {
      every earlier in 0..at { items[earlier].name != items[at].name }
    }

pub fn Partner.other(self) -> Partner {
  if self == :first { :second } else { :first }
}

pub fn Item.points(self, partner: Partner) -> Points {
  if partner == :first { @first } else { @second }
}

pub fn Shares.held_by(self, partner: Partner) -> Share {
  if partner == :first { @first } else { @second }
}

// Compares the ratios first/second by cross-multiplying, which is exact and allows a zero.
pub fn Item.has_higher_ratio(self, other: Item) -> Bool {
  @first * other.second > other.first * @second
}

pub fn Item.has_same_ratio(self, other: Item) -> Bool {
  @first * other.second == other.first * @second
}
