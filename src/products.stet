// Averages of products of polynomials whose coefficients have no limit, for claims about all
// polynomials. None of this is in the built program.
import big { Integer }
import ./average { average_of }
import ./polynomial { coefficient_of }

pub spec fn values_of(coefficients: [Integer]) -> [Int] {
  claim result.size == coefficients.size
  claim every j in 0..result.size { result[j] == coefficients[j].value() }

  coefficients.map(coefficient => coefficient.value())
}

pub spec fn value_of(a: [Int], x: Int) -> Int {
  if a.size == 0 { 0 } else { a[0] + x * value_of(a[1..], x) }
}

// L(x^shift A).
pub spec fn plain_average(a: [Int], moments: [Integer], shift: Int) -> Int {
  if a.size == 0 { return 0 }
  a[0] * coefficient_of(moments, shift) + plain_average(a[1..], moments, shift + 1)
}

// L(x^shift A B).
pub spec fn product_average(a: [Int], b: [Int], moments: [Integer], shift: Int) -> Int {
  if a.size == 0 { return 0 }
  a[0] * plain_average(b, moments, shift) + product_average(a[1..], b, moments, shift + 1)
}

pub proof fn averages_agree(a: [Integer], moments: [Integer], shift: Int) {
  claim plain_average(values_of(a), moments, shift) == average_of(a, moments, shift)
  decreases a.size

  if a.size > 0 { averages_agree(a[1..], moments, shift + 1) }
}

pub proof fn products_commute(a: [Int], b: [Int], moments: [Integer], shift: Int) {
  claim product_average(a, b, moments, shift) == product_average(b, a, moments, shift)

  second_factor_splits(b, a, moments, shift)
  if a.size > 0 { products_commute(a[1..], b, moments, shift + 1) }
}

proof fn second_factor_splits(a: [Int], b: [Int], moments: [Integer], shift: Int) {
  claim product_average(a, b, moments, shift)
    == if b.size == 0 {
      0
    } else {
      b[0] * plain_average(a, moments, shift) + product_average(a, b[1..], moments, shift + 1)
    }

  if a.size > 0 { second_factor_splits(a[1..], b, moments, shift + 1) }
}

// mix = p A + q B.
pub spec fn is_mix(mix: [Int], p: Int, a: [Int], q: Int, b: [Int]) -> Bool {
  a.size == mix.size
    and b.size == mix.size
    and every j in 0..mix.size { mix[j] == p * a[j] + q * b[j] }
}

pub spec fn mixed(p: Int, a: [Int], q: Int, b: [Int]) -> [Int] {
  require a.size == b.size
  claim is_mix(result, p, a, q, b)

  range_list(0, a.size).map(j => p * a[j] + q * b[j])
}

pub proof fn products_are_linear(
  mix: [Int],
  p: Int,
  a: [Int],
  q: Int,
  b: [Int],
  other: [Int],
  moments: [Integer],
  shift: Int,
) {
  require is_mix(mix, p, a, q, b)
  claim plain_average(mix, moments, shift)
    == p * plain_average(a, moments, shift) + q * plain_average(b, moments, shift)
  claim product_average(mix, other, moments, shift)
    == p * product_average(a, other, moments, shift) + q * product_average(b, other, moments, shift)

  if mix.size > 0 {
    products_are_linear(mix[1..], p, a[1..], q, b[1..], other, moments, shift + 1)
  }
}

pub proof fn leading_zero_adds_nothing(a: [Int], b: [Int], moments: [Integer], shift: Int) {
  require a.size > 0, a[a.size - 1] == 0
  claim plain_average(a, moments, shift) == plain_average(a[..a.size - 1], moments, shift)
  claim product_average(a, b, moments, shift) == product_average(a[..a.size - 1], b, moments, shift)

  if a.size > 1 { leading_zero_adds_nothing(a[1..], b, moments, shift + 1) }
}

// If B is orthogonal to A's lower terms, only A's leading term counts.
pub proof fn only_leading_term_counts(a: [Int], b: [Int], moments: [Integer], shift: Int) {
  require a.size > 0, every s in shift..shift + a.size - 1 { plain_average(b, moments, s) == 0 }
  claim product_average(a, b, moments, shift)
    == a[a.size - 1] * plain_average(b, moments, shift + a.size - 1)

  if a.size > 1 { only_leading_term_counts(a[1..], b, moments, shift + 1) }
}
