import ./helpers { fraction_of, number }

test "rounds to nearest, and keeps the zeros that are significant" {
  (exact, digits, text) = each(
    ("0", 5, "0"),
    ("1/2", 4, "0.5000"),
    ("-2/3", 3, "-0.667"),
    ("0.125", 2, "0.12"),
    ("0.135", 2, "0.14"),
    ("0.12500000000000000000000000000001", 2, "0.13"),
    ("9.995", 3, "10.0"),
    ("999.5", 3, "1.00e3"),
    ("100", 3, "100"),
    ("100", 1, "1e2"),
    ("0.0001", 2, "0.00010"),
    ("0.0000999", 2, "0.00010"),
    ("0.0000994", 2, "9.9e-5"),
    ("-1.25e-5000", 4, "-1.250e-5000"),
  )

  expect rounded(number(exact), digits, :half_even).text == text
}

test "floor and ceiling are on each side of a number, and the nearest is one of them" (
  numerator: i32,
  denominator: u16,
  exponent: i8,
  extra_digits: u8,
) {
  exact = fraction_of(numerator, Int(denominator) + 1).mul(number("1e{exponent}"))
  digits = Int(extra_digits) + 1
  floor = rounded(exact, digits, :floor)
  ceiling = rounded(exact, digits, :ceiling)
  nearest = rounded(exact, digits, :half_even)
  expect floor.value.compare(exact) <= 0 and ceiling.value.compare(exact) >= 0
  expect nearest.text == floor.text or nearest.text == ceiling.text
  expect rounded(floor.value, digits, :ceiling).text == floor.text
}
