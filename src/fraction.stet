// Exact amounts, and how they're written for people.

pub data Fraction { numerator: Int, denominator: Int } where numerator >= 0, denominator >= 1

pub fn Fraction.whole(number: Size) -> Fraction { Fraction { numerator: number, denominator: 1 } }

pub fn Fraction.is_zero(self) -> Bool { @numerator == 0 }

// What a reader takes "7", "2/3" or "7 2/3" to mean, as a numerator and a denominator.
spec fn meaning(text: [u8]) -> (Int, Int)? {
  (front, back) = text.cut('/')
  below = back else return (try front.parse_digits(10), 1)
  bottom = try below.parse_digits(10)
  (units, rest) = front.cut(' ')
  above = rest else return (try front.parse_digits(10), bottom)
  ((try units.parse_digits(10)) * bottom + (try above.parse_digits(10)), bottom)
}

spec fn means(text: [u8], amount: Fraction) -> Bool {
  meaning(text) is some((top, bottom))
    and bottom > 0
    and top * amount.denominator == amount.numerator * bottom
}

proof fn numbers_read_back(units: Int, top: Int, bottom: Int) {
  require 0 <= units <= Int.max_value(), 0 <= top <= Int.max_value(), 0 <= bottom <= Int.max_value()
  claim meaning(decimal(units)) == some((units, 1))
  claim meaning(decimal(top) + ['/'] + decimal(bottom)) == some((top, bottom))
  claim meaning(decimal(units) + [' '] + decimal(top) + ['/'] + decimal(bottom))
    == some((units * bottom + top, bottom))

  number_reads_back(units, 0)
  number_reads_back(top, 0)
  number_reads_back(bottom, 0)
}

// Writes the amount in lowest terms, as in "7", "2/3" or "7 2/3".
pub fn Fraction.exact(self) -> Text {
  claim means(result.bytes, self)

  units = @numerator / @denominator
  rest = @numerator % @denominator
  if rest == 0 { return "{units}" }

  common = rest.gcd(@denominator)
  proof numbers_read_back(units, rest / common, @denominator / common)
  prove (rest / common) * @denominator == rest * (@denominator / common)
  part = "{rest / common}/{@denominator / common}"
  if units == 0 { part } else { "{units} {part}" }
}

// Writes the exact amount, with a decimal beside it unless it's whole, as in "7 2/3 (about 7.67)".
pub fn Fraction.with_decimal(self) -> Text {
  spec nearest = (200 * @numerator + @denominator) / (2 * @denominator)
  spec prefix = if nearest * @denominator == 100 * @numerator { " (" } else { " (about " }
  spec rounded = decimal(nearest / 100) + ['.'] + zero_padded(nearest % 100, 2)
  claim result.bytes
    == if @numerator % @denominator == 0 {
      @exact().bytes
    } else {
      @exact().bytes + prefix.bytes + rounded + [')']
    }

  if @numerator % @denominator == 0 { return @exact() }

  scaled = i128(@numerator) * 100
  hundredths = (scaled + @denominator / 2) / @denominator
  prove hundredths == nearest
  about = if scaled % @denominator == 0 { "" } else { "about " }
  "{@exact()} ({about}{hundredths / 100}.{Int(hundredths % 100).zero_pad(2)})"
}
