// Fractions for claims, whose parts have no limit. None of this is in the built program.
import big { power }
import ./fraction { Fraction }

pub spec data Ratio { top: Int, bottom: Int } where bottom > 0

pub spec fn ratio_of(x: Fraction) -> Ratio {
  Ratio { top: x.numerator.value(), bottom: x.denominator.value() }
}

// n * base^exponent. One of the two powers is 1.
pub spec fn scaled(n: Int, base: Int, exponent: Int) -> Ratio {
  require base > 0

  Ratio { top: n * power(base, exponent), bottom: power(base, -exponent) }
}

pub spec fn is_equal(a: Ratio, b: Ratio) -> Bool { a.top * b.bottom == b.top * a.bottom }

pub spec fn plus(a: Ratio, b: Ratio) -> Ratio {
  Ratio { top: a.top * b.bottom + b.top * a.bottom, bottom: a.bottom * b.bottom }
}

pub spec fn minus(a: Ratio, b: Ratio) -> Ratio { plus(a, Ratio { ..b, top: -b.top }) }

pub spec fn times(a: Ratio, b: Ratio) -> Ratio {
  Ratio { top: a.top * b.top, bottom: a.bottom * b.bottom }
}

pub proof fn differences_are_equal(a: Ratio, same_a: Ratio, b: Ratio) {
  require is_equal(a, same_a)
  claim is_equal(minus(a, b), minus(same_a, b))
}

pub proof fn products_are_equal(a: Ratio, same_a: Ratio, b: Ratio, same_b: Ratio) {
  require is_equal(a, same_a), is_equal(b, same_b)
  claim is_equal(times(a, b), times(same_a, same_b))
}
