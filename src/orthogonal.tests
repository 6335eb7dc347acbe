import ./helpers { fraction_of, integers, moments_of, number, numbers, uniform_moments }

test "gives the polynomials of Legendre, Hermite and Laguerre" {
  expect derive(uniform_moments(8), 4).last == integers([1, -20, 90, -140, 70])
  expect derive(numbers("1 0 1 0 3 0 15 0"), 4).last == integers([3, 0, -6, 0, 1])
  expect derive(numbers("1 1 2 6 24 120"), 3).last == integers([-6, 18, -9, 1])
}

test "gives Laguerre's recurrence" {
  steps = derive(numbers("1 1 2 6 24 120 720 5040"), 4).steps
  for k in 0..4 {
    expect steps[k].center.compare(fraction_of(2 * k + 1, 1)) == 0
    expect steps[k].coupling.compare(fraction_of(k * k, 1)) == 0
  }
}

fn refusal(moments: [Fraction], points: PointCount, support: Support = :anywhere) -> Unsupported? {
  _ = derive(moments, points, support) catch unsupported { return unsupported }
  none
}

fn is_short(moments: [Fraction], points: PointCount, order: Size, amount: Str) -> Bool {
  refusal(moments, points) is some(unsupported)
    and unsupported.order == order
    and unsupported.reason is :short_by(shortfall)
    and shortfall.compare(number(amount)) == 0
}

test "names the first moment that fails, even if later ones are missing" {
  expect derive([], 1) fails Unsupported { order: 0, reason: :missing }
  expect derive(numbers("1 1 2"), Int.max_value()) fails Unsupported { order: 3, reason: :missing }
  expect is_short(numbers("0 1"), 1, 0, "0")
  expect is_short(numbers("2 3 4.4"), 9, 2, "0.1")
  expect is_short(numbers("1 1 2 6 19.75 0"), 3, 4, "1/4")
}

test "a distribution of k points supports k, and no more" (weights: List<u8>) {
  count = min(weights.size, 8)
  atoms =
    List.filled_by(count, i => (fraction_of(i * i - 5, 7), fraction_of(Int(weights[i]) + 1, 3)))
  moments = moments_of(atoms, 2 * count + 2)
  if count > 0 { expect refusal(moments, count) is none }
  expect is_short(moments, count + 1, 2 * count, "0")
}

// Expands by minors the determinant whose rows start at each of these orders.
fn hankel_minor(moments: [Int], orders: [Int]) -> Int {
  if orders.is_empty() { return 1 }
  var total = 0
  for i, order in orders {
    minor = hankel_minor(moments, (orders[..i] + orders[i + 1..]).map(other => other + 1))
    total += (if i % 2 == 0 { 1 } else { -1 }) * moments[order] * minor
  }

  total
}

test "refuses just where a Hankel determinant first isn't positive" (changes: [i8; 8]) {
  normal = [2, 0, 2, 0, 6, 0, 30, 0]
  moments = List.filled_by(8, order => normal[order] + changes[order] % (order + 3))
  first_bad =
    [1, 2, 3, 4].find_where(size => hankel_minor(moments, List.filled_by(size, i => i)) <= 0)
  expect refusal(moments.map(moment => fraction_of(moment, 1)), 4)?.order
    == first_bad.map(k => 2 * k)
}

test "for positive points, the determinants that start at m1 count too" (changes: [i8; 6]) {
  exponential = [2, 2, 4, 12, 48, 240]
  moments = List.filled_by(6, order => exponential[order] + changes[order] % (order * order + 3))
  first_bad = [0, 1, 2, 3, 4, 5].find_where(order => {
    hankel_minor(moments, List.filled_by(order / 2 + 1, i => i + order % 2)) <= 0
  })

  expect refusal(moments.map(moment => fraction_of(moment, 1)), 3, :positive)?.order == first_bad
}

test "positive points are refused just when the smallest isn't positive" (smallest: i8) {
  atoms = [0, 3, 50, 51].map(gap => (fraction_of(Int(smallest) + gap, 7), fraction_of(gap + 1, 3)))
  expect (refusal(moments_of(atoms, 8), 4, :positive) is none) == (smallest > 0)
}
