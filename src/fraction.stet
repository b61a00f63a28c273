// Exact amounts, and how they're written for people.

pub data Fraction { numerator: Int, denominator: Int } where numerator >= 0, denominator >= 1

pub fn Fraction.whole(number: Size) -> Fraction { Fraction { numerator: number, denominator: 1 } }

pub fn Fraction.is_zero(self) -> Bool { @numerator == 0 }

// Writes the amount in lowest terms, as in "7", "2/3" or "7 2/3".
pub fn Fraction.exact(self) -> Text {
  units = @numerator / @denominator
  rest = @numerator % @denominator
  if rest == 0 { return "{units}" }

  common = rest.gcd(@denominator)
  part = "{rest / common}/{@denominator / common}"
  if units == 0 { part } else { "{units} {part}" }
}

// Writes the exact amount, with a decimal beside it unless it's whole, as in "7 2/3 (about 7.67)".
pub fn Fraction.with_decimal(self) -> Text {
  if @numerator % @denominator == 0 { return @exact() }

  scaled = i128(@numerator) * 100
  hundredths = (scaled + @denominator / 2) / @denominator
  about = if scaled % @denominator == 0 { "" } else { "about " }
  "{@exact()} ({about}{hundredths / 100}.{Int(hundredths % 100).zero_pad(2)})"
}
