import ./helpers { fraction_of, number, numbers }
import ./input { Source }

fn moments_in(text: Str, digits: Digits) -> List<Moment> {
  before_rounding(Source(text).moments(), digits)
}

fn are_equal(found: [Fraction], expected: Str) -> Bool {
  values = numbers(expected)
  found.size == values.size and every i in 0..found.size { found[i].compare(values[i]) == 0 }
}

test "a decimal may be off by half a unit in the given digit, however it's written" {
  (word, digits, ends) = each(
    ("1", 3, "0.995 1.005"),
    ("001.000000", 3, "0.995 1.005"),
    ("2.5371", 3, "2.5321 2.5421"),
    ("9.9999", 3, "9.9949 10.0049"),
    ("0.0010", 1, "0.0005 0.0015"),
    ("1200", 2, "1150 1250"),
    ("-25e-8", 2, "-25.5e-8 -24.5e-8"),
    ("1e100000", 1, "0.5e100000 1.5e100000"),
    ("1", 1000, "0.{"9".repeat(999)}5 1.{"0".repeat(999)}5"),
  )

  moment = moments_in(word, digits)[0]
  expect moment.written == number(word) and are_equal([moment.low, moment.high], ends)
}

test "a value is still possible after it's rounded" (top: i32, bottom: u16, extra_digits: u8) {
  digits = Int(extra_digits) % 8 + 1
  for value in [fraction_of(top, Int(bottom) + 1), number("9.99999999{bottom}e{top % 50}")] {
    word = numeral.rounded(value, digits, each(Round.half_even, Round.half_up)).text
    moment = moments_in(word, digits)[0]
    expect moment.low.compare(value) <= 0 and value.compare(moment.high) <= 0
  }
}

test "a fraction is exact, and so is 0" {
  word = each("1/1", "-7/3", "0", "0.00e5")
  moment = moments_in(word, 2)[0]
  expect are_equal([moment.low, moment.high], "{word} {word}")
}

test "the extreme sets are alternately high and low" {
  moments = moments_in("1 2 7/1 30", 2)
  expect are_equal(picked(moments, :least), "1.05 1.95 7 29.5")
  expect are_equal(picked(moments, :most), "0.95 2.05 7 30.5")
  expect are_equal(picked(moments, :written), "1 2 7 30")
}
