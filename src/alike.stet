// When two numbers round alike, which lets a fraction stand in for a root. None of this is in the
// built program.
import big { is_rounded_quotient, power }
import ./ratio { Ratio, is_at_most, is_between, is_equal, is_less, minus, scaled, times, whole }
import ./significant { Figures, are_rounded, has_whole_digits, in_units, is_rounded }

// A mark is a number that can be written with this many digits.
pub spec fn is_mark(figures: Figures, digits: Int) -> Bool {
  -power(10, digits) <= figures.significand <= power(10, digits)
}

spec fn are_on_same_side(x: Ratio, y: Ratio, mark: Ratio) -> Bool {
  is_less(x, mark) == is_less(y, mark) and is_less(mark, x) == is_less(mark, y)
}

// No mark tells the two apart.
pub spec fn are_alike(x: Ratio, y: Ratio, digits: Int) -> Bool {
  opaque
  every mark: Figures {
    if is_mark(mark, digits) { are_on_same_side(x, y, mark.value()) }
  }
}

// Rounding only changes at marks that have one more digit.
pub proof fn rounding_is_shared(
  value: Ratio,
  x: Ratio,
  y: Ratio,
  digits: Int,
  mark_digits: Int,
  rounding: Round,
) {
  require 1 <= digits < mark_digits,
    are_alike(x, y, mark_digits),
    is_rounded(value, x, digits, rounding)
  claim is_rounded(value, y, digits, rounding)

  prove every figures: Figures {
    if are_rounded(figures, x, digits, rounding) { are_rounded(figures, y, digits, rounding) }
  } by {
    figures_are_shared(figures, x, y, digits, mark_digits, rounding)
  }
}

proof fn figures_are_shared(
  figures: Figures,
  x: Ratio,
  y: Ratio,
  digits: Int,
  mark_digits: Int,
  rounding: Round,
) {
  require 1 <= digits < mark_digits,
    are_alike(x, y, mark_digits),
    are_rounded(figures, x, digits, rounding)
  claim are_rounded(figures, y, digits, rounding)

  (a, b) = (in_units(x, figures.exponent), in_units(y, figures.exponent))
  significant.powers_grow(digits, mark_digits)
  prove every tenths: Figures {
    if is_mark(tenths, digits + 1) {
      are_on_same_side(a, b, Ratio { top: tenths.significand, bottom: 10 })
    }
  } by {
    compare_alike(x, y, mark_digits, tenths.significand, figures.exponent)
  }

  quotient_is_shared(figures.significand, a, b, digits, rounding)
}

proof fn compare_alike(x: Ratio, y: Ratio, digits: Int, tenths: Int, exponent: Int) {
  require are_alike(x, y, digits), -power(10, digits) <= tenths <= power(10, digits)
  claim are_on_same_side(in_units(x, exponent), in_units(y, exponent), Ratio {
    top: tenths,
    bottom: 10,
  })

  mark = Figures { significand: tenths, exponent: exponent - 1 }
  prove is_mark(mark, digits) and are_on_same_side(x, y, mark.value())
}

proof fn compare_in_units(x: Ratio, mark: Figures, exponent: Int) {
  spec moved = scaled(mark.significand, 10, mark.exponent - exponent)
  claim is_less(x, mark.value()) == is_less(in_units(x, exponent), moved)
  claim is_less(mark.value(), x) == is_less(moved, in_units(x, exponent))

  ratio.scaling_keeps_order(x, mark.value(), scaled(1, 10, -exponent))
  ratio.scaling_keeps_order(mark.value(), x, scaled(1, 10, -exponent))
  ratio.scaled_numbers_multiply(mark.significand, mark.exponent, 1, -exponent, 10)
}

proof fn equals_compare_alike(x: Ratio, y: Ratio, other: Ratio) {
  require is_equal(x, y)
  claim are_on_same_side(x, y, other)
}

proof fn quotient_is_shared(quotient: Int, a: Ratio, b: Ratio, digits: Int, rounding: Round) {
  require digits >= 1,
    has_whole_digits(a, digits),
    is_rounded_quotient(quotient, a.top, a.bottom, rounding)
  require every tenths: Figures {
    if is_mark(tenths, digits + 1) {
      are_on_same_side(a, b, Ratio { top: tenths.significand, bottom: 10 })
    }
  }

  claim has_whole_digits(b, digits) and is_rounded_quotient(quotient, b.top, b.bottom, rounding)

  // These are the places, in tenths, where the count of digits or the rounding changes.
  limit = power(10, digits)
  near = 10 * quotient
  prove every n in [
    -10 * limit,
    -limit,
    limit,
    10 * limit,
    near - 10,
    near - 5,
    near,
    near + 5,
    near + 10,
  ] {
    if -10 * limit <= n <= 10 * limit { are_on_same_side(a, b, Ratio { top: n, bottom: 10 }) }
  } by {
    prove is_mark(Figures { significand: n, exponent: 0 }, digits + 1)
  }
}

// There's no mark above a number's floor, up to that number.
pub proof fn alike_above_floor(floor: Ratio, high: Ratio, x: Ratio, digits: Int) {
  require digits >= 1,
    is_rounded(floor, high, digits, :floor),
    is_less(floor, x),
    is_at_most(x, high)
  claim are_alike(high, x, digits)

  prove every mark: Figures {
    if is_mark(mark, digits) { are_on_same_side(high, x, mark.value()) }
  } by {
    if is_at_most(mark.value(), high) { floor_is_greatest(floor, high, mark, digits) }
  }
}

proof fn floor_is_greatest(floor: Ratio, x: Ratio, mark: Figures, digits: Int) {
  require digits >= 1,
    is_rounded(floor, x, digits, :floor),
    is_mark(mark, digits),
    is_at_most(mark.value(), x)
  claim is_at_most(mark.value(), floor)

  prove every figures: Figures {
    if are_rounded(figures, x, digits, :floor) and is_equal(floor, figures.value()) {
      is_at_most(mark.value(), floor)
    }
  } by {
    compare_in_units(x, mark, figures.exponent)
    whole_floor_is_greatest(
      figures.significand,
      in_units(x, figures.exponent),
      mark.significand,
      mark.exponent - figures.exponent,
      digits,
    )
    compare_marks(figures, mark)
  }
}

proof fn compare_marks(a: Figures, b: Figures) {
  spec moved = scaled(b.significand, 10, b.exponent - a.exponent)
  claim is_less(a.value(), b.value()) == is_less(whole(a.significand), moved)
  claim is_less(b.value(), a.value()) == is_less(moved, whole(a.significand))

  compare_in_units(a.value(), b, a.exponent)
  equals_compare_alike(in_units(a.value(), a.exponent), whole(a.significand), moved)
}

proof fn whole_floor_is_greatest(
  floor: Int,
  x: Ratio,
  significand: Int,
  exponent: Int,
  digits: Int,
) {
  require digits >= 1,
    has_whole_digits(x, digits),
    is_rounded_quotient(floor, x.top, x.bottom, :floor)
  require -power(10, digits) <= significand <= power(10, digits),
    is_at_most(scaled(significand, 10, exponent), x)
  claim is_at_most(scaled(significand, 10, exponent), whole(floor))

  mark = scaled(significand, 10, exponent)
  edge = power(10, digits - 1)
  if exponent < 0 {
    // A mark that needn't be whole is too small to have that many digits before its point.
    prove is_between(mark, whole(-edge), whole(edge))
    if x.top <= 0 { ratio.order_is_transitive(whole(-edge), mark, x) }
  }
}

pub proof fn floor_is_mark_below(floor: Ratio, x: Ratio, digits: Int) {
  require digits >= 1, is_rounded(floor, x, digits, :floor)
  claim is_at_most(floor, x)
    and any mark: Figures { is_mark(mark, digits) and is_equal(floor, mark.value()) }

  prove every figures: Figures {
    if are_rounded(figures, x, digits, :floor) and is_equal(floor, figures.value()) {
      is_mark(figures, digits) and is_at_most(floor, x)
    }
  }
}

// The width is less than 1 / factor of the size of every number from `low` to `high`.
pub spec fn is_tight(low: Ratio, high: Ratio, factor: Int) -> Bool {
  spread = times(minus(high, low), whole(factor))
  is_less(spread, low) or is_less(spread, Ratio { ..high, top: -high.top })
}

// There's no room for a second mark in a tight range.
pub proof fn alike_below_floor(floor: Ratio, low: Ratio, high: Ratio, x: Ratio, digits: Int) {
  require digits >= 1,
    is_rounded(floor, high, digits, :floor),
    is_tight(low, high, power(10, digits))
  require is_at_most(low, x), is_less(x, floor)
  claim are_alike(low, x, digits)

  floor_is_mark_below(floor, high, digits)
  prove every mark: Figures {
    if is_mark(mark, digits) { are_on_same_side(low, x, mark.value()) }
  } by {
    if is_at_most(low, mark.value()) {
      prove every upper: Figures {
        if is_mark(upper, digits) and is_equal(floor, upper.value()) {
          is_at_most(floor, mark.value())
        }
      } by {
        marks_are_apart(mark, upper, low, high, digits)
      }

      ratio.order_is_transitive(x, floor, mark.value())
    }
  }
}

proof fn marks_are_apart(a: Figures, b: Figures, low: Ratio, high: Ratio, digits: Int) {
  require is_mark(a, digits), is_mark(b, digits), is_tight(low, high, power(10, digits))
  require is_at_most(low, a.value()), is_at_most(b.value(), high)
  claim is_at_most(b.value(), a.value())

  if is_less(a.value(), b.value()) {
    // The mark with the smaller unit has a neighbor that's no further away than the other mark.
    compare_marks(a, b)
    first = if a.exponent <= b.exponent {
      a
    } else {
      Figures { ..b, significand: b.significand - 1 }
    }

    second = Figures { ..first, significand: first.significand + 1 }
    compare_marks(second, b)
    compare_marks(first, a)
    part_is_tight(low, high, first.value(), second.value(), power(10, digits))
    neighbors_are_not_tight(first.significand, first.exponent, power(10, digits))
  }
}

proof fn neighbors_are_not_tight(n: Int, exponent: Int, factor: Int) {
  require -factor - 1 <= n <= factor
  claim not is_tight(scaled(n, 10, exponent), scaled(n + 1, 10, exponent), factor)
}

proof fn part_is_tight(low: Ratio, high: Ratio, a: Ratio, b: Ratio, factor: Int) {
  require factor > 0, is_tight(low, high, factor), is_at_most(low, a), is_at_most(b, high)
  claim is_tight(a, b, factor)

  (narrow, wide) = (times(minus(b, a), whole(factor)), times(minus(high, low), whole(factor)))
  (end, inner_end) = if is_less(wide, low) {
    (low, a)
  } else {
    (Ratio { ..high, top: -high.top }, Ratio { ..b, top: -b.top })
  }

  // The part is no wider than the whole, and its end is no nearer to 0.
  ratio.order_is_transitive(narrow, wide, end)
  ratio.order_is_transitive(narrow, end, inner_end)
}
