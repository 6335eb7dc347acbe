// Fractions for claims, whose parts have no limit. None of this is in the built program.
import big { power }
import ./fraction { Fraction }

pub spec data Ratio { top: Int, bottom: Int } where bottom > 0

pub spec fn ratio_of(x: Fraction) -> Ratio {
  Ratio { top: x.numerator.value(), bottom: x.denominator.value() }
}

pub spec fn whole(n: Int) -> Ratio { Ratio { top: n, bottom: 1 } }

// n * base^exponent. One of the two powers is 1.
pub spec fn scaled(n: Int, base: Int, exponent: Int) -> Ratio {
  require base > 0

  Ratio { top: n * power(base, exponent), bottom: power(base, -exponent) }
}

pub spec fn is_equal(a: Ratio, b: Ratio) -> Bool { a.top * b.bottom == b.top * a.bottom }

pub spec fn plus(a: Ratio, b: Ratio) -> Ratio {
  Ratio { top: a.top * b.bottom + b.top * a.bottom, bottom: a.bottom * b.bottom }
}

pub spec fn minus(a: Ratio, b: Ratio) -> Ratio { plus(a, Ratio { ..b, top: -b.top }) }

pub spec fn times(a: Ratio, b: Ratio) -> Ratio {
  Ratio { top: a.top * b.top, bottom: a.bottom * b.bottom }
}

pub spec fn over(a: Ratio, b: Ratio) -> Ratio {
  require b.top > 0

  Ratio { top: a.top * b.bottom, bottom: a.bottom * b.top }
}

pub spec fn is_at_most(a: Ratio, b: Ratio) -> Bool { a.top * b.bottom <= b.top * a.bottom }
pub spec fn is_less(a: Ratio, b: Ratio) -> Bool { a.top * b.bottom < b.top * a.bottom }

pub spec fn magnitude(x: Ratio) -> Ratio {
  Ratio { ..x, top: if x.top < 0 { -x.top } else { x.top } }
}

// x is no further from 0 than `limit`.
pub spec fn is_bounded_by(x: Ratio, limit: Ratio) -> Bool {
  -limit.top * x.bottom <= x.top * limit.bottom <= limit.top * x.bottom
}

pub spec fn is_between(x: Ratio, low: Ratio, high: Ratio) -> Bool {
  is_at_most(low, x) and is_at_most(x, high)
}

pub spec fn sign_of(x: Ratio) -> Int {
  if x.top < 0 { -1 } else if x.top == 0 { 0 } else { 1 }
}

pub proof fn differences_are_equal(a: Ratio, same_a: Ratio, b: Ratio) {
  require is_equal(a, same_a)
  claim is_equal(minus(a, b), minus(same_a, b))
}

pub proof fn products_are_equal(a: Ratio, same_a: Ratio, b: Ratio, same_b: Ratio) {
  require is_equal(a, same_a), is_equal(b, same_b)
  claim is_equal(times(a, b), times(same_a, same_b))
}

pub proof fn equality_is_transitive(a: Ratio, b: Ratio, c: Ratio) {
  require is_equal(a, b), is_equal(b, c)
  claim is_equal(a, c)
}

pub proof fn order_is_transitive(a: Ratio, b: Ratio, c: Ratio) {
  require is_at_most(a, b), is_at_most(b, c)
  claim is_at_most(a, c)
  claim if is_less(a, b) or is_less(b, c) { is_less(a, c) }
}

// base^(a + b) = base^a * base^b, for exponents of either sign.
pub proof fn exponents_add(base: Int, a: Int, b: Int) {
  require base > 0
  claim power(base, a + b) * power(base, -a) * power(base, -b)
    == power(base, -a - b) * power(base, a) * power(base, b)

  if a >= 0 and b >= 0 { big.exponents_add(base, a, b) }
  if a < 0 and b < 0 { big.exponents_add(base, -a, -b) }
  if min(a, b) < 0 <= a + b { big.exponents_add(base, a + b, -min(a, b)) }
  if a + b < 0 <= max(a, b) { big.exponents_add(base, -a - b, max(a, b)) }
}

pub proof fn same_in_smaller_units(n: Int, base: Int, exponent: Int, places: Int) {
  require base > 0, places >= 0
  claim is_equal(
    scaled(n, base, exponent),
    scaled(n * power(base, places), base, exponent - places),
  )

  exponents_add(base, exponent - places, places)
}

pub proof fn scaling_keeps_order(a: Ratio, b: Ratio, factor: Ratio) {
  require factor.top > 0
  claim is_at_most(times(a, factor), times(b, factor)) == is_at_most(a, b)
}

pub proof fn sum_is_bounded(a: Ratio, a_limit: Ratio, b: Ratio, b_limit: Ratio) {
  require is_bounded_by(a, a_limit), is_bounded_by(b, b_limit)
  claim is_bounded_by(plus(a, b), plus(a_limit, b_limit))
}

pub proof fn product_is_bounded(a: Ratio, a_limit: Ratio, b: Ratio, b_limit: Ratio) {
  require is_bounded_by(a, a_limit), is_bounded_by(b, b_limit)
  claim is_bounded_by(times(a, b), times(a_limit, b_limit))

  product_grows(
    magnitude(a).top * a_limit.bottom,
    magnitude(b).top * b_limit.bottom,
    a_limit.top * a.bottom,
    b_limit.top * b.bottom,
  )
}

pub proof fn is_bounded_by_more(x: Ratio, limit: Ratio, same_x: Ratio, larger: Ratio) {
  require is_bounded_by(x, limit), is_equal(x, same_x), is_at_most(limit, larger)
  claim is_bounded_by(same_x, larger)
}

pub proof fn sums_are_equal(a: Ratio, same_a: Ratio, b: Ratio, same_b: Ratio) {
  require is_equal(a, same_a), is_equal(b, same_b)
  claim is_equal(plus(a, b), plus(same_a, same_b))
}

pub proof fn scaled_numbers_multiply(a: Int, a_exponent: Int, b: Int, b_exponent: Int, base: Int) {
  require base > 0
  claim is_equal(
    times(scaled(a, base, a_exponent), scaled(b, base, b_exponent)),
    scaled(a * b, base, a_exponent + b_exponent),
  )

  exponents_add(base, a_exponent, b_exponent)
}

pub proof fn is_between_wider(x: Ratio, low: Ratio, high: Ratio, lower: Ratio, higher: Ratio) {
  require is_between(x, low, high), is_at_most(lower, low), is_at_most(high, higher)
  claim is_between(x, lower, higher)
}

// A product is between the products of the ends.
pub proof fn product_is_between(
  x: Ratio,
  first: Ratio,
  last: Ratio,
  factor: Ratio,
  low: Ratio,
  high: Ratio,
) {
  require is_between(x, first, last)
  require is_between(times(first, factor), low, high), is_between(times(last, factor), low, high)
  claim is_between(times(x, factor), low, high)

  if factor.top < 0 {
    scaling_keeps_order(first, x, magnitude(factor))
    scaling_keeps_order(x, last, magnitude(factor))
  }
}

pub proof fn common_factor_cancels(a: Ratio, b: Ratio, factor: Int) {
  require a.top == b.top * factor, a.bottom == b.bottom * factor
  claim is_equal(a, b)
}

pub proof fn signs_are_ordered(a: Ratio, b: Ratio) {
  require is_at_most(a, b)
  claim sign_of(a) <= sign_of(b)
}

pub proof fn dividing_reverses_order(dividend: Ratio, a: Ratio, b: Ratio) {
  require dividend.top > 0, a.top > 0, is_at_most(a, b)
  claim b.top > 0 and is_at_most(over(dividend, b), over(dividend, a))
}
