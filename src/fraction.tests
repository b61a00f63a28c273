import big { Integer }

fn over(numerator: Term, denominator: Term) -> Fraction { Fraction { numerator, denominator } }

test "an amount is written in lowest terms" {
  expect over(0, 5).exact() == "0"
  expect over(35, 5).exact() == "7"
  expect over(4, 6).exact() == "2/3"
  expect over(46, 6).exact() == "7 2/3"
}

test "a decimal says when it's rounded" {
  expect over(35, 5).with_decimal() == "7"
  expect over(141, 20).with_decimal() == "7 1/20 (7.05)"
  expect over(46, 6).with_decimal() == "7 2/3 (about 7.67)"
  expect over(1, 8).with_decimal() == "1/8 (about 0.13)"
  expect over(999, 1000).with_decimal() == "999/1000 (about 1.00)"
}

test "amounts are compared and subtracted exactly" {
  expect over(2, 3).exceeds(over(3, 5)) and not over(3, 5).exceeds(over(2, 3))
  expect not over(2, 3).exceeds(over(4, 6))
  expect over(2, 3).equals(over(4, 6)) and not over(2, 3).equals(over(3, 5))
  expect over(2, 3).minus(over(3, 5)).exact() == "1/15"
  expect over(2, 3).minus(over(4, 6)).numerator == 0
}

test "a difference may need more digits than an Int has" {
  parts: Term = 2_000_000_000_000_000
  expect over(100 * parts - 1, parts).minus(over(1, parts - 1)).with_decimal()
    == "99 3999999999999994000000000000001/3999999999999998000000000000000 (about 100.00)"
}

fn read_number(digits: Str) -> Integer {
  Integer.parse_decimal(digits) else panic("not a number: {digits}")
}

test "what's written reads back as the same amount" (amount: Fraction) {
  text = amount.exact()
  var top = Integer.from_int(0), bottom = Integer.from_int(1)
  for word in text.words() {
    if word.cut('/') is (above, some(below)) {
      bottom = read_number(below)
      top = top.mul(bottom).add(read_number(above))
    } else {
      top = read_number(word)
    }
  }

  expect top.mul(Integer.from_i128(amount.denominator))
    == bottom.mul(Integer.from_i128(amount.numerator))
  expect amount.with_decimal().starts_with(text)
}
