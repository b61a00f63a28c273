// Exact amounts, and how they're written for people.

// The difference between two divisions' points can have a denominator of 31 digits, which is too
// many for an Int. This limit leaves room to count hundredths.
pub type Term = i128 where 0 <= it <= 1 << 120

pub data Fraction { numerator: Term, denominator: Term } where denominator >= 1

pub fn Fraction.whole(number: Size) -> Fraction { Fraction { numerator: number, denominator: 1 } }

// Two such fractions can be cross-multiplied without overflow.
fn Fraction.is_narrow(self) -> Bool { @numerator <= 1 << 60 and @denominator <= 1 << 60 }

pub fn Fraction.equals(self, other: Fraction) -> Bool {
  require @is_narrow(), other.is_narrow()

  @numerator * other.denominator == other.numerator * @denominator
}

pub fn Fraction.exceeds(self, other: Fraction) -> Bool {
  require @is_narrow(), other.is_narrow()

  @numerator * other.denominator > other.numerator * @denominator
}

pub fn Fraction.minus(self, other: Fraction) -> Fraction {
  require @is_narrow(), other.is_narrow(), not other.exceeds(self)

  Fraction {
    numerator: @numerator * other.denominator - other.numerator * @denominator,
    denominator: @denominator * other.denominator,
  }
}

// Returns the greatest common divisor. An i128 has no `gcd` of its own.
fn common_divisor(a: Term, b: Term) -> Term {
  claim if a + b > 0 { result > 0 and a % result == 0 and b % result == 0 }

  if b == 0 { a } else { common_divisor(b, a % b) }
}

// What a run of digits means, however long it is.
spec fn number(text: [u8]) -> Int? {
  if text.size > 0 and every c in text { '0' <= c <= '9' } {
    value_of_digits(text, 10)
  } else {
    none
  }
}

// What a reader takes "7", "2/3" or "7 2/3" to mean, as a numerator and a denominator.
spec fn meaning(text: [u8]) -> (Int, Int)? {
  (front, back) = text.cut('/')
  below = back else return (try number(front), 1)
  bottom = try number(below)
  (units, rest) = front.cut(' ')
  above = rest else return (try number(front), bottom)
  ((try number(units)) * bottom + (try number(above)), bottom)
}

spec fn means(text: [u8], amount: Fraction) -> Bool {
  meaning(text) is some((top, bottom))
    and bottom > 0
    and top * amount.denominator == amount.numerator * bottom
}

proof fn numbers_read_back(units: Int, top: Int, bottom: Int) {
  require units >= 0, top >= 0, bottom >= 0
  claim meaning(decimal(units)) == some((units, 1))
  claim meaning(decimal(top) + ['/'] + decimal(bottom)) == some((top, bottom))
  claim meaning(decimal(units) + [' '] + decimal(top) + ['/'] + decimal(bottom))
    == some((units * bottom + top, bottom))

  decimal_back(units)
  decimal_back(top)  // Each of the three numbers reads back on its own.
  decimal_back(bottom)
}

// Writes the amount in lowest terms, as in "7", "2/3" or "7 2/3".
pub fn Fraction.exact(self) -> Text {
  claim means(result.bytes, self)

  units = @numerator / @denominator
  rest = @numerator % @denominator
  if rest == 0 { return "{units}" }

  common = common_divisor(rest, @denominator)
  proof numbers_read_back(units, rest / common, @denominator / common)
  prove (rest / common) * @denominator == rest * (@denominator / common)
  part = "{rest / common}/{@denominator / common}"
  if units == 0 { part } else { "{units} {part}" }
}

// The nearest hundredth, with a half going up, and with "about" in front unless it's exact.
spec fn in_hundredths(amount: Fraction) -> [u8] {
  nearest = (200 * amount.numerator + amount.denominator) / (2 * amount.denominator)
  prefix = if nearest * amount.denominator == 100 * amount.numerator { "" } else { "about " }
  prefix.bytes + decimal(nearest / 100) + ['.'] + zero_padded(nearest % 100, 2)
}

// Writes the amount with two decimals, as in "7.50" or "about 7.67".
pub fn Fraction.rounded(self) -> Text {
  claim result.bytes == in_hundredths(self)

  scaled = @numerator * 100
  hundredths = (scaled + @denominator / 2) / @denominator
  prove hundredths == (200 * @numerator + @denominator) / (2 * @denominator)
  about = if scaled % @denominator == 0 { "" } else { "about " }
  "{about}{hundredths / 100}.{Int(hundredths % 100).zero_pad(2)}"
}

// Writes the exact amount, with a decimal beside it unless it's whole, as in "7 2/3 (about 7.67)".
pub fn Fraction.with_decimal(self) -> Text {
  claim result.bytes
    == if @numerator % @denominator == 0 {
      @exact().bytes
    } else {
      @exact().bytes + " (".bytes + in_hundredths(self) + [')']
    }

  if @numerator % @denominator == 0 { @exact() } else { "{@exact()} ({@rounded()})" }
}
