import ./helpers { fraction_of, integers, interval_of }

// Horner's rule in exact fractions.
fn plain_value(coefficients: [Integer], x: Fraction) -> Fraction {
  var sum = fraction_of(0, 1)
  for coefficient in reverse coefficients { sum = sum.mul(x).add(fraction.whole(coefficient)) }

  sum
}

test "an enclosure has the exact value at each end of x, and in between" (
  lower_terms: List<i32>,
  low: i32,
  width: u8,
  exponent: i8,
  precision: u8,
) {
  coefficients = integers(lower_terms.first_items(12).map(term => Int(term)) + [1])
  x = interval_of(low, Int(low) + width, exponent)
  bounds = enclose(coefficients, x, precision)
  for quarters in 0..=4 {
    inside = Integer.from_int(4 * Int(low) + quarters * width)
    value = plain_value(coefficients, fraction.scaled(inside, 2, Int(exponent) - 2))
    expect bounds.lower().compare(value) <= 0 and value.compare(bounds.upper()) <= 0
  }
}

test "the enclosure holds where every term is as large and as steep as it can be" {
  coefficients = integers(List.filled(40, each(255, -255)))
  x = interval_of(65_534, 65_535, -16)
  bounds = enclose(coefficients, x, each(0, 7, 16, 100))
  value = plain_value(coefficients, each(x.lower(), x.upper()))
  expect bounds.lower().compare(value) <= 0 and value.compare(bounds.upper()) <= 0
}

test "more precision gets past cancellation" {
  // (x - 1)^4 at 1 + 2^-40 is 2^-160.
  quartic = integers([1, -4, 6, -4, 1])
  x = exactly(Integer.from_int((1 << 40) + 1), -40)
  expect enclose(quartic, x, 100).has_zero()
  expect enclose(quartic, x, 250).is_accurate_to(64)
}
