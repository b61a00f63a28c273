// The money that makes up for the alternative's imbalance.
import ./alternative { imbalance }
import ./division { Division, first_total, is_in_proportion, second_total }
import ./fraction { Fraction }
import ./partnership { Partner, Shares, total_points }

type Money = Decimal(2)

// The agreed value of everything together.
pub type Worth = Money where 0 < it <= 1_000_000_000

// The amount is worked out from `worth`. It's exact, and is only rounded when it's written.
pub data Payment { worth: Worth, payer: Partner, amount: Fraction, leaves_both_short: Bool }

const cents_per_unit = 100

// Reads an amount such as "48000" or "12345.67".
pub fn parse_worth(text: Str) -> Worth? {
  // `Money.read` alone would also take "+5", "1e3", ".5" and "1.500".
  (units, rest) = text.cut('.')
  if not is_digits(units) { return none }
  if rest is some(decimals) and not (is_digits(decimals) and decimals.size <= 2) { return none }
  Worth.of(try Money.read(text))
}

fn is_digits(text: Str) -> Bool {
  not text.is_empty() and text.bytes.all(byte => byte.is_digit())
}

// The amounts below are points times this, which makes them whole numbers.
spec fn point_scale(payment: Payment) -> Int { payment.amount.denominator * payment.worth.units }

// What a partner has once the payment has changed hands, with a point worth a hundredth of
// everything.
spec fn left_with(payment: Payment, whole: Division, partner: Partner) -> Int {
  own = if partner == :first { first_total(whole) } else { second_total(whole) }
  paid = payment.amount.numerator * 100 * 100
  own * point_scale(payment) + if payment.payer == partner { -paid } else { paid }
}

// Whether the payment leaves the partners exactly in proportion.
spec fn evens_up(payment: Payment, whole: Division, shares: Shares) -> Bool {
  left_with(payment, whole, :first) * shares.second
    == left_with(payment, whole, :second) * shares.first
}

// Whether the payment leaves this partner below their own share of 100 points.
pub spec fn leaves_short(
  payment: Payment,
  whole: Division,
  shares: Shares,
  partner: Partner,
) -> Bool {
  left_with(payment, whole, partner) * (shares.first + shares.second)
    < 100 * point_scale(payment) * shares.held_by(partner)
}

// Returns none if the division is exactly in proportion.
pub fn payment_for(whole: Division, shares: Shares, worth: Worth) -> Payment? {
  require whole.split is none
  claim (result is none) == is_in_proportion(whole, shares)
  claim if result is some(payment) { payment.worth == worth and evens_up(payment, whole, shares) }
  claim if result is some(payment) {
    every partner: Partner {
      payment.leaves_both_short == leaves_short(payment, whole, shares, partner)
    }
  }

  // Nobody pays nothing, or more than everything is worth.
  claim if result is some(payment) and first_total(whole) <= 100 and second_total(whole) <= 100 {
    0 < payment.amount.numerator * 100 <= worth.units * payment.amount.denominator
  }

  off = try imbalance(whole, shares)
  amount = Fraction {
    numerator: off.excess.numerator * worth.units,
    denominator: off.excess.denominator * total_points * cents_per_unit,
  }

  payment = Payment {
    worth,
    payer: off.ahead,
    amount,
    leaves_both_short: whole.leaves_both_short(),
  }

  // Paying shares out their combined points in proportion, and adds none.
  spec combined = first_total(whole) + second_total(whole)
  prove every partner: Partner {
    left_with(payment, whole, partner) * (shares.first + shares.second)
      == combined * point_scale(payment) * shares.held_by(partner)
  }

  prove point_scale(payment) > 0
  prove every partner: Partner {
    leaves_short(payment, whole, shares, partner) == (combined < 100)
  }

  payment
}
