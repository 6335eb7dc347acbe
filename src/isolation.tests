import ./helpers { fraction_of, moments_at, number, numbers, uniform_moments }
import ./polynomial

// The roots for a distribution of n points are those points.
fn expect_isolates(points: [Fraction]) {
  intervals = isolate(orthogonal.derive(moments_at(points), points.size).steps)
  expect intervals.size == points.size
  for i, bounds in intervals {
    expect bounds.lower().compare(points[i]) < 0 and points[i].compare(bounds.upper()) < 0
    if i > 0 { expect intervals[i - 1].upper().compare(bounds.lower()) <= 0 }
  }
}

test "separates roots that are on the grid, far apart or very close" {
  expect_isolates(
    numbers(
      each(
        "0",
        "-7e-300",
        "-2 -1 0 1 2",
        "1e-200 1e-100 1 1e100",
        "1e50 {"1" + "0".repeat(49)}1",
        "-1 1/3 0.{"3".repeat(200)}4 5",
      )
    )
  )
}

test "separates any points" (gaps: List<(u8, i8)>, start: i16) {
  var points: List<Fraction> = [fraction_of(start, 16)]
  for (size, exponent) in gaps.first_items(5) {
    points.push(points[points.size - 1].add(number("{Int(size) + 1}e{exponent / 4}")))
  }

  expect_isolates(points)
}

test "the polynomial changes sign across each of 60 intervals" {
  family = orthogonal.derive(uniform_moments(120), 60)
  intervals = isolate(family.steps)
  expect intervals.size == 60
  for bounds in intervals {
    expect polynomial.sign_at(family.last, bounds.lower())
        * polynomial.sign_at(family.last, bounds.upper())
      == -1
  }
}
