import ./helpers { fraction_of, integers, interval_of, number }

fn printed(edit root: Root, digits: Digits, rounding: Round) -> Text {
  numeral.rounded(root.stand_in(digits), digits, rounding).text
}

test "finds 2,000 digits of the square root of 2" {
  square = integers([-2, 0, 1])
  var root = Root(square, interval_of(0, 1000), 1)
  digits = Integer.from_int(10).pow(2 * 1999).mul_int(2).magnitude.sqrt().decimal()
  expect printed(edit root, 2000, :floor) == "1.{digits[1..]}"
}

test "a rational root rounds as its fraction does, at 0 and at a tie too" (
  numerator: i16,
  extra_digits: u8,
) {
  denominator = each(1, 7, 8, 20, 1000)
  digits = Int(extra_digits) % 6 + 1
  rounding: Round = each(:floor, :ceiling, :half_even)

  // (denominator x - numerator)(x - 100,000)
  product = integers([100_000 * Int(numerator), -100_000 * denominator - numerator, denominator])
  var root = Root(product, interval_of(-40_000, 99_999), 0)
  expect printed(edit root, digits, rounding)
    == numeral.rounded(fraction_of(numerator, denominator), digits, rounding).text
}

test "a root that's tiny, or a hair from a tie, is rounded correctly" {
  (exact, text) = each(
    ("3e-900", "3.0e-900"),
    ("0.125{"0".repeat(300)}1", "0.13"),
    ("-0.134{"9".repeat(300)}", "-0.13"),
  )

  line: List<Integer> = [number(exact).numerator.neg(), number(exact).denominator]
  var root = Root(line, interval_of(-1, 1), 0)
  expect printed(edit root, 2, :half_even) == text
}

test "knows exactly which other polynomials it's a root of" {
  // (x^2 - 2)(3x - 7)
  cubic = integers([14, -6, -7, 3])
  var irrational = Root(cubic, interval_of(0, 2), 1), rational = Root(cubic, interval_of(2, 900), 2)
  expect irrational.is_root_of(integers([-4, 0, 0, 0, 1]))
  expect not irrational.is_root_of(integers([-7, 3]))
  expect not irrational.is_root_of(integers([-2_000_000_000_001, 0, 1_000_000_000_000]))
  expect rational.is_root_of(integers([-49, 0, 9]))
  expect not rational.is_root_of(integers([-2, 0, 1]))
}
