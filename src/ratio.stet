// Fractions for claims, whose parts have no limit. None of this is in the built program.
import big { power }
import ./fraction { Fraction }

pub spec data Ratio { top: Int, bottom: Int } where bottom > 0

pub spec fn ratio_of(x: Fraction) -> Ratio {
  Ratio { top: x.numerator.value(), bottom: x.denominator.value() }
}

// n * base^exponent. One of the two powers is 1.
pub spec fn scaled(n: Int, base: Int, exponent: Int) -> Ratio {
  require base > 0

  Ratio { top: n * power(base, exponent), bottom: power(base, -exponent) }
}

pub spec fn is_equal(a: Ratio, b: Ratio) -> Bool { a.top * b.bottom == b.top * a.bottom }

pub spec fn plus(a: Ratio, b: Ratio) -> Ratio {
  Ratio { top: a.top * b.bottom + b.top * a.bottom, bottom: a.bottom * b.bottom }
}

pub spec fn minus(a: Ratio, b: Ratio) -> Ratio { plus(a, Ratio { ..b, top: -b.top }) }

pub spec fn times(a: Ratio, b: Ratio) -> Ratio {
  Ratio { top: a.top * b.top, bottom: a.bottom * b.bottom }
}

pub spec fn over(a: Ratio, b: Ratio) -> Ratio {
  require b.top > 0

  Ratio { top: a.top * b.bottom, bottom: a.bottom * b.top }
}

pub proof fn differences_are_equal(a: Ratio, same_a: Ratio, b: Ratio) {
  require is_equal(a, same_a)
  claim is_equal(minus(a, b), minus(same_a, b))
}

pub proof fn products_are_equal(a: Ratio, same_a: Ratio, b: Ratio, same_b: Ratio) {
  require is_equal(a, same_a), is_equal(b, same_b)
  claim is_equal(times(a, b), times(same_a, same_b))
}

pub spec fn is_at_most(a: Ratio, b: Ratio) -> Bool { a.top * b.bottom <= b.top * a.bottom }
pub spec fn is_less(a: Ratio, b: Ratio) -> Bool { a.top * b.bottom < b.top * a.bottom }

pub spec fn magnitude(x: Ratio) -> Ratio {
  Ratio { ..x, top: if x.top < 0 { -x.top } else { x.top } }
}

pub proof fn equality_is_transitive(a: Ratio, b: Ratio, c: Ratio) {
  require is_equal(a, b), is_equal(b, c)
  claim is_equal(a, c)
}

pub proof fn order_is_transitive(a: Ratio, b: Ratio, c: Ratio) {
  require is_at_most(a, b), is_at_most(b, c)
  claim is_at_most(a, c)
  claim if is_less(a, b) or is_less(b, c) { is_less(a, c) }
}

// base^(a + b) = base^a * base^b, for exponents of either sign.
pub proof fn exponents_add(base: Int, a: Int, b: Int) {
  require base > 0
  claim power(base, a + b) * power(base, -a) * power(base, -b)
    == power(base, -a - b) * power(base, a) * power(base, b)

  if a >= 0 and b >= 0 { big.exponents_add(base, a, b) }
  if a < 0 and b < 0 { big.exponents_add(base, -a, -b) }
  if min(a, b) < 0 <= a + b { big.exponents_add(base, a + b, -min(a, b)) }
  if a + b < 0 <= max(a, b) { big.exponents_add(base, -a - b, max(a, b)) }
}

pub proof fn same_in_smaller_units(n: Int, base: Int, exponent: Int, places: Int) {
  require base > 0, places >= 0
  claim is_equal(
    scaled(n, base, exponent),
    scaled(n * power(base, places), base, exponent - places),
  )

  exponents_add(base, exponent - places, places)
}

pub proof fn scaling_keeps_order(a: Ratio, b: Ratio, factor: Ratio) {
  require factor.top > 0
  claim is_at_most(times(a, factor), times(b, factor)) == is_at_most(a, b)
}

pub proof fn magnitudes_are_equal(a: Ratio, b: Ratio) {
  require is_equal(a, b)
  claim is_equal(magnitude(a), magnitude(b))
}
