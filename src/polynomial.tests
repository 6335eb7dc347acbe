import ./helpers { integers, number }

test "a sign is exact, however near the root" {
  // (3x - 1)(x + 2)(x - 5)
  cubic = integers([10, -27, -10, 3])
  thirds = "3".repeat(500)
  expect sign_at(cubic, number("1/3")) == 0
  expect sign_at(cubic, number("0.{thirds}")) == 1
  expect sign_at(cubic, number("0.{thirds}4")) == -1
  expect sign_at(cubic, number("-3")) == -1
}

test "the gcd has just the common roots" {
  // (x^2 - 2)(x - 3), and (x^2 - 2)(2x + 1) with a leading zero
  first = integers([6, -2, -3, 1])
  common = gcd(first, integers([-2, -4, 1, 2, 0]))
  expect common == integers([-2, 0, 1]) or common == integers([2, 0, -1])
  expect gcd(first, derivative(first)).size == 1
  expect gcd(first, integers([0, 0])) == first
}
