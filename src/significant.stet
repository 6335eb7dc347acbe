// What it means to round to significant digits. None of this is in the built program.
import big { is_rounded_quotient, power }
import ./ratio { Ratio, is_at_most, is_equal, magnitude, scaled, times }

part proofs/significant

// A number's digits as a whole number, and the power of ten that the last of them stands for.
pub spec data Figures { significand: Int, exponent: Int }

pub spec fn Figures.value(self) -> Ratio { scaled(@significand, 10, @exponent) }

// `value` is `exact`, rounded to this many significant digits.
pub spec fn is_rounded(value: Ratio, exact: Ratio, digits: Int, rounding: Round) -> Bool {
  opaque
  if exact.top == 0 { return value.top == 0 }
  any figures: Figures {
    are_rounded(figures, exact, digits, rounding) and is_equal(value, figures.value())
  }
}

pub spec fn are_rounded(figures: Figures, exact: Ratio, digits: Int, rounding: Round) -> Bool {
  units = in_units(exact, figures.exponent)
  has_whole_digits(units, digits)
    and is_rounded_quotient(figures.significand, units.top, units.bottom, rounding)
}

// x / 10^exponent.
pub spec fn in_units(x: Ratio, exponent: Int) -> Ratio { times(x, scaled(1, 10, -exponent)) }

// x has this many digits before its point.
pub spec fn has_whole_digits(x: Ratio, digits: Int) -> Bool {
  power(10, digits - 1) * x.bottom <= magnitude(x).top < power(10, digits) * x.bottom
}

// A number that's rounded away from 0 is at least as large as the exact one.
pub proof fn is_never_understated(value: Ratio, exact: Ratio, digits: Int) {
  require is_rounded(value, exact, digits, :up)
  claim is_at_most(magnitude(exact), magnitude(value))

  prove every figures: Figures {
    if are_rounded(figures, exact, digits, :up) and is_equal(value, figures.value()) {
      is_at_most(magnitude(exact), magnitude(value))
    }
  } by {
    prove is_at_most(magnitude(exact), magnitude(figures.value()))
    prove is_equal(magnitude(figures.value()), magnitude(value))
  }
}

// No other number with that many digits is nearer.
pub proof fn is_nearest(value: Ratio, exact: Ratio, digits: Int, other: Figures) {
  require digits >= 1, is_rounded(value, exact, digits, :half_even)
  require -power(10, digits) < other.significand < power(10, digits)
  claim is_at_most(distance(value, exact), distance(other.value(), exact))

  prove every figures: Figures {
    if are_rounded(figures, exact, digits, :half_even) and is_equal(value, figures.value()) {
      is_at_most(distance(value, exact), distance(other.value(), exact))
    }
  } by {
    figures_are_nearest(figures, exact, digits, other)
    prove is_equal(distance(value, exact), distance(figures.value(), exact)) by {
      ratio.differences_are_equal(value, figures.value(), exact)
    }
  }
}

spec fn distance(a: Ratio, b: Ratio) -> Ratio { magnitude(ratio.minus(a, b)) }

pub proof fn keeps_sign(value: Ratio, exact: Ratio, digits: Int, rounding: Round) {
  require is_rounded(value, exact, digits, rounding)
  claim (value.top > 0) == (exact.top > 0) and (value.top < 0) == (exact.top < 0)
}

pub proof fn powers_grow(a: Int, b: Int) {
  require 0 <= a < b
  claim 10 * power(10, a) <= power(10, b)
}
