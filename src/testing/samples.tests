// Partnerships for the tests to divide.
import ../division { Division, Split }
import ../fraction { Fraction }
import ../partnership { Item, Partnership, Points, Shares }

// Names the items a, b, c and so on. `indivisible` has the names of those that are.
pub fn with_points(
  points: [(Points, Points)],
  shares: Shares = equal,
  indivisible: Str = "",
) -> Partnership {
  var items = List<Item>()
  for at, (first, second) in points {
    name = "{Char(u8('a' + at))}"
    items.push(Item { name, first, second, is_indivisible: indivisible.contains(name) })
  }

  Partnership { items, shares }
}

pub const equal = Shares { first: 1, second: 1 }

// A small share, with which whole items often balance.
pub type Stake = Int where 1 <= it <= 9

// One item as the partners wrote it down, even if neither gave it any points.
pub data Row { name: Text, first: Points, second: Points, is_indivisible: Bool }

// Each partner's 100 points are cut into `row_count` rows, at the first of these places. Rounding
// the cuts to a coarse step makes ties and zeros common.
pub data Sample { cuts: [Cut; 39], row_count: RowCount, step: Step, is_last_indivisible: Bool }
pub data Cut { first: Points, second: Points, is_indivisible: Bool }
pub type RowCount = Int where 1 <= it <= 40

pub table Step | points: Int {
  fine         | 1
  medium       | 10
  coarse       | 25
}

fn spread(cuts: [Points], step: Step) -> List<Int> {
  edges = [0] + cuts.map(cut => cut - cut % step.points).sorted() + [100]
  List.filled_by(cuts.size + 1, at => edges[at + 1] - edges[at])
}

pub fn Sample.rows(self) -> List<Row> {
  cuts = @cuts[..@row_count - 1]
  first = spread(cuts.map(cut => cut.first), @step)
  second = spread(cuts.map(cut => cut.second), @step)
  List.filled_by(@row_count, at => Row {
    name: "Lot {at}",
    first: first[at],
    second: second[at],
    is_indivisible: cuts.get(at)?.is_indivisible else @is_last_indivisible,
  })
}

// Six rows are few enough for a slow model to try every division of them.
pub fn Sample.six_rows(self) -> List<Row> { Sample { ..self, row_count: 6 }.rows() }

pub fn partnership_of(rows: [Row], shares: Shares) -> Partnership {
  items = rows.filter(row => row.first + row.second > 0).map(row => Item {
    name: row.name,
    first: row.first,
    second: row.second,
    is_indivisible: row.is_indivisible,
  })

  Partnership { items, shares }
}

// Lists all sheets of up to four items in steps of 25, with three proportions for each.
pub fn small_partnerships() -> List<Partnership> {
  sheets = List
    .filled_by(625, n => [n % 5, n / 5 % 5, n / 25 % 5, n / 125])
    .filter(quarters => quarters.sum() == 4)

  var cases = List<Partnership>()
  for first in sheets {
    for second in sheets {
      var points = List<(Points, Points)>()
      for at in 0..4 {
        if first[at] + second[at] > 0 { points.push((first[at] * 25, second[at] * 25)) }
      }

      for shares in [equal, Shares { first: 2, second: 1 }, Shares { first: 2, second: 3 }] {
        cases.push(with_points(points, shares))
      }
    }
  }

  cases
}

fn names(items: [Item]) -> Text { items.map(item => item.name).sorted().join("") }

// Writes a division as in "ab | 1/3 of c | d", with the first partner's part on the left.
pub fn outline(division: Division) -> Text {
  middle = division.split.map(split => " {split.portion(:first).exact()} of {split.item.name} |")
  "{names(division.to_first)} |{middle else ""} {names(division.to_second)}"
}

pub fn hands_out_everything(division: Division, partnership: Partnership) -> Bool {
  names(division.items()) == names(partnership.items)
}

// Lists all 2^n ways to hand out the items whole.
pub fn whole_divisions(items: [Item]) -> List<Division> {
  List.filled_by(1 << items.size, bits => {
    var division = Division { to_first: [], to_second: [] }
    for at, item in items {
      if ((bits >> at) & 1) == 1 {
        division.to_first.push(item)
      } else {
        division.to_second.push(item)
      }
    }

    division
  })
}

// Returns both partners' points for the items that they receive whole.
pub fn whole_points(division: Division) -> (Int, Int) {
  (division.to_first.sum(item => item.first), division.to_second.sum(item => item.second))
}

// A slow model that knows nothing of ratios. It tries every assignment, and every item that could
// be split in it, and returns those that are in proportion.
pub fn balanced_divisions(partnership: Partnership) -> List<Division> {
  shares = partnership.shares
  var balanced = List<Division>()
  for whole in whole_divisions(partnership.items) {
    (first, second) = whole_points(whole)
    if first * shares.second == second * shares.first { balanced.push(whole) }
    for item in whole.to_second {
      // Solves (first + x * item.first) / shares.first == (second - x * item.second) /
      // shares.second.
      first_parts = second * shares.first - first * shares.second
      parts = item.first * shares.second + item.second * shares.first
      if 0 < first_parts < parts {
        to_second = whole.to_second.filter(other => other != item)
        split = Split { item, first_parts, parts }
        balanced.push(Division { to_first: whole.to_first, split, to_second })
      }
    }
  }

  balanced
}

pub fn compare(a: Fraction, b: Fraction) -> i128 {
  i128(a.numerator) * b.denominator - i128(b.numerator) * a.denominator
}

// Counts the items that go whole to one partner in `from`, and to the other in `to`.
pub fn moves_between(from: Division, to: Division) -> Int {
  from.to_first.count(item => to.to_second.has(item))
    + from.to_second.count(item => to.to_first.has(item))
}
