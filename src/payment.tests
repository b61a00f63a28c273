import ./alternative { closest_whole }
import ./partnership { Partnership }
import ./proposal { propose }
import ./testing/samples { equal, with_points }

test "a worth is digits, with up to two decimals" {
  (text, cents) = each(
    ("48000", 4_800_000),
    ("12345.67", 1_234_567),
    ("0.5", 50),
    ("0.01", 1),
    ("0000000000000000000000007.00", 700),
    ("1000000000.00", 100_000_000_000),
  )
  expect parse_worth(text)?.units == cents
}

test "it's above 0, and at most a billion" {
  expect parse_worth(each("0", "0.00", "1000000000.01", "18446744073709551617")) is none
}

test "no other way to write an amount is taken" {
  expect parse_worth(each("", "48,000", "48_000", "$500", "+5", "-5", " 5", "5 ", "1e3", "٥"))
    is none
  expect parse_worth(each(".", "5.", ".5", "1.500", "1.2.3", "1.e3", "1.-5", "1,50")) is none
}

fn described(partnership: Partnership, worth: Worth) -> Text {
  whole = closest_whole(propose(partnership), partnership.shares)
  payment = payment_for(whole, partnership.shares, worth) else return "nothing"
  "{payment.payer.name} pays {payment.amount.rounded()}"
}

test "the partner who is over pays the imbalance, at a hundredth of the worth for a point" {
  // The alternative is 90 to 60, which is 15 away from 75 each.
  expect described(with_points([(10, 60), (50, 10), (40, 30)]), 2000) == "first pays 300.00"
  expect described(with_points([(60, 10), (10, 50), (30, 40)]), 2000) == "second pays 300.00"
}

test "nothing is paid if there's no imbalance" {
  expect described(with_points([(20, 15), (50, 50), (30, 35)]), 2000) == "nothing"
}

test "the payment is rounded once, half up" {
  // The imbalance is 33 1/3. Rounding that first would give 333300.00.
  thirds = with_points([(100, 100)], Shares { first: 2, second: 1 })
  expect described(thirds, 1_000_000) == "first pays about 333333.33"
  expect described(thirds, 3) == "first pays 1.00"
  expect described(thirds, 0.01) == "first pays about 0.00"

  // The imbalance is 50, so these are 0.005 and 0.025.
  expect described(with_points([(100, 100)], equal), 0.01) == "first pays about 0.01"
  expect described(with_points([(100, 100)], equal), 0.05) == "first pays about 0.03"
}

test "the largest shares and the largest worth don't overflow" {
  shares = Shares { first: 10_000_000_000_000, second: 9_999_999_999_999 }
  expect described(with_points([(100, 100)], shares), 1_000_000_000)
    == "first pays about 500000000.00"
}
