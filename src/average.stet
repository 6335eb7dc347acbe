// The average that some moments define for polynomials: L(x^k) is the moment of order k.
import big { Integer }
import ./polynomial { coefficient_of }

// Returns L(x^shift P).
pub fn average(coefficients: [Integer], moments: [Integer], shift: Size) -> Integer {
  claim result.value() == average_of(coefficients, moments, shift)

  var sum = Integer.from_int(0)
  for j, coefficient in coefficients { sum = sum.add(coefficient.mul(moments[shift + j])) }

  sum
}

pub spec fn average_of(coefficients: [Integer], moments: [Integer], shift: Int) -> Int {
  first_terms(coefficients, moments, shift, coefficients.size)
}

spec fn first_terms(coefficients: [Integer], moments: [Integer], shift: Int, count: Int) -> Int {
  if count <= 0 { return 0 }
  first_terms(coefficients, moments, shift, count - 1)
    + coefficient_of(coefficients, count - 1) * coefficient_of(moments, shift + count - 1)
}

// L(x^j P) is 0 for each j below P's degree.
pub spec fn is_orthogonal(coefficients: [Integer], moments: [Integer]) -> Bool {
  every shift in 0..coefficients.size - 1 { average_of(coefficients, moments, shift) == 0 }
}

// The factors in `scale * next = (u x - v) * current - w * previous`.
pub spec data Combination { scale: Int, u: Int, v: Int, w: Int }

pub spec fn is_combination(
  factors: Combination,
  next: [Integer],
  current: [Integer],
  previous: [Integer],
) -> Bool {
  next.size == current.size + 1 and previous.size <= current.size and every j in 0..next.size {
    coefficient_of(next, j) * factors.scale
      == factors.u * coefficient_of(current, j - 1)
        - factors.v * coefficient_of(current, j)
        - factors.w * coefficient_of(previous, j)
  }
}

pub proof fn average_is_linear(
  factors: Combination,
  next: [Integer],
  current: [Integer],
  previous: [Integer],
  moments: [Integer],
  shift: Int,
) {
  require is_combination(factors, next, current, previous)
  claim average_of(next, moments, shift) * factors.scale
    == factors.u * average_of(current, moments, shift + 1)
      - factors.v * average_of(current, moments, shift)
      - factors.w * average_of(previous, moments, shift)

  first_terms_are_linear(factors, next, current, previous, moments, shift, next.size)
  extra_terms_are_zero(current, moments, shift, next.size)
}

proof fn first_terms_are_linear(
  factors: Combination,
  next: [Integer],
  current: [Integer],
  previous: [Integer],
  moments: [Integer],
  shift: Int,
  count: Int,
) {
  require is_combination(factors, next, current, previous), 0 <= count <= next.size
  claim first_terms(next, moments, shift, count) * factors.scale
    == factors.u * first_terms(current, moments, shift + 1, count - 1)
      - factors.v * first_terms(current, moments, shift, count)
      - factors.w * first_terms(previous, moments, shift, count)

  if count > 0 {
    first_terms_are_linear(factors, next, current, previous, moments, shift, count - 1)
  }
}

proof fn extra_terms_are_zero(coefficients: [Integer], moments: [Integer], shift: Int, count: Int) {
  require count >= coefficients.size
  claim first_terms(coefficients, moments, shift, count) == average_of(coefficients, moments, shift)
}

pub proof fn constant_splits_off(
  coefficients: [Integer],
  moments: [Integer],
  shift: Int,
  count: Int,
) {
  require 0 < count <= coefficients.size
  claim first_terms(coefficients, moments, shift, count)
    == coefficients[0].value() * coefficient_of(moments, shift)
      + first_terms(coefficients[1..], moments, shift + 1, count - 1)

  if count > 1 { constant_splits_off(coefficients, moments, shift, count - 1) }
}
