import ./helpers { fraction_of, integers }

test "the common denominator is the least one" {
  common = over_common_denominator([
    fraction_of(1, 4),
    fraction_of(-5, 6),
    fraction_of(0, 1),
    fraction_of(7, 10),
  ])
  expect common.numerators == integers([15, -50, 0, 42])
  expect common.denominator == Integer.from_int(60)
}

test "reducing takes out the greatest common divisor" (start: List<i8>, last: u8, factor: u16) {
  values = (start.map(value => Int(value)) + [Int(last) + 1]).map(n => n * (Int(factor) + 1))
  var gcd = 0
  for value in values { gcd = gcd.gcd(value) }
  reduced = reduce(integers(values))
  expect reduced.divisor == Integer.from_int(gcd)
  expect reduced.quotients == integers(values.map(value => value / gcd))
}
