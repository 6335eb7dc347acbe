test "only a well-formed decimal is blamed for its exponent" {
  exponent = each("10", "-10", "99999999999999999999")
  expect scan("1.5e{exponent}", 9) fails :large_exponent
  expect scan("{each("", ".", "x", "1.2.3", "1/2", "1#")}e{exponent}", 9) fails :not_a_number
  expect scan("1e{exponent}{each("x", ".0", "#", "e1", "/2")}", 9) fails :not_a_number
}

test "a denominator may begin with zeros, but not be all zeros" {
  expect scan("1/001", 0) succeeds
  expect scan("1/000", 0) fails :not_a_number
}
