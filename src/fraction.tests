fn over(numerator: Size, denominator: Int) -> Fraction { Fraction { numerator, denominator } }

test "an amount is written in lowest terms" {
  expect over(0, 5).exact() == "0"
  expect over(35, 5).exact() == "7"
  expect over(4, 6).exact() == "2/3"
  expect over(46, 6).exact() == "7 2/3"
}

test "a decimal says when it's rounded" {
  expect over(35, 5).with_decimal() == "7"
  expect over(141, 20).with_decimal() == "7 1/20 (7.05)"
  expect over(46, 6).with_decimal() == "7 2/3 (about 7.67)"
  expect over(1, 8).with_decimal() == "1/8 (about 0.13)"
  expect over(999, 1000).with_decimal() == "999/1000 (about 1.00)"
}

fn read_number(digits: Str) -> i128 { digits.to_int() else panic("not a number: {digits}") }

test "what's written reads back as the same amount" (amount: Fraction) {
  text = amount.exact()
  var top: i128 = 0, bottom: i128 = 1
  for word in text.words() {
    if word.cut('/') is (above, some(below)) {
      bottom = read_number(below)
      top = top * bottom + read_number(above)
    } else {
      top = read_number(word)
    }
  }

  expect top * amount.denominator == bottom * amount.numerator
  expect amount.with_decimal().starts_with(text)
}
