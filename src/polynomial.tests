import ./helpers { integers, number }

test "a sign is exact, however near the root" {
  // (3x - 1)(x + 2)(x - 5)
  cubic = integers([10, -27, -10, 3])
  thirds = "3".repeat(500)
  expect sign_at(cubic, number("1/3")) == 0
  expect sign_at(cubic, number("0.{thirds}")) == 1
  expect sign_at(cubic, number("0.{thirds}4")) == -1
  expect sign_at(cubic, number("-3")) == -1
}
