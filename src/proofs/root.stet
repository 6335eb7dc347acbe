part of root

proof fn same_ends_have_root(
  coefficients: [Integer],
  before: Interval,
  after: Interval,
  sign_above: Int,
) {
  require has_root(coefficients, before.least(), before.greatest(), sign_above)
  require is_equal(after.least(), before.least()), is_equal(after.greatest(), before.greatest())
  claim has_root(coefficients, after.least(), after.greatest(), sign_above)

  polynomial.values_are_equal(coefficients, after.least(), before.least())
  polynomial.values_are_equal(coefficients, after.greatest(), before.greatest())
}

proof fn still_narrow(bounds: Interval, factor: Int, less: Int) {
  require bounds.is_narrow(factor), 0 < less <= factor
  claim is_equal(bounds.least(), bounds.greatest())
    or is_tight(bounds.least(), bounds.greatest(), less)

  (low, high) = (bounds.low.value(), bounds.high.value())
  size = power(2, bounds.exponent) * power(2, -bounds.exponent) * power(2, -bounds.exponent)
  mul_monotonic(less, factor, high - low)
  scaling_keeps_order((high - low) * less, low, size)
  scaling_keeps_order((high - low) * less, -high, size)
}

proof fn boundary_picks_side(
  coefficients: [Integer],
  bounds: Interval,
  sign_above: Int,
  boundary: Ratio,
  side: Int,
  digits: Int,
) {
  spec (low, high) = (bounds.least(), bounds.greatest())
  spec stand_in = if side == 0 { boundary } else if side == 1 { high } else { low }

  require has_root(coefficients, low, high, sign_above),
    side == side_of(coefficients, bounds, sign_above, boundary)
  require digits >= 1, significant.is_rounded(boundary, high, digits, :floor)
  require is_equal(low, high) or is_tight(low, high, power(10, digits))

  claim any span: Span {
    span.has_root_of(coefficients) and span.is_inside(bounds) and span.is_like(stand_in, digits)
  }

  alike.floor_is_mark_below(boundary, high, digits)
  if is_equal(boundary, low) { polynomial.values_are_equal(coefficients, boundary, low) }
  if is_equal(boundary, high) { polynomial.values_are_equal(coefficients, boundary, high) }
  if is_equal(low, high) { polynomial.values_are_equal(coefficients, low, high) }

  span = if side == 0 or is_equal(low, high) {
    Span { low: stand_in, high: stand_in }
  } else if is_less(boundary, low) {
    Span { low, high }
  } else if side == 1 {
    Span { low: boundary, high }
  } else {
    Span { low, high: boundary }
  }

  prove span.has_root_of(coefficients) and span.is_inside(bounds)
  prove every x: Ratio {
    if span.allows(x) { are_alike(stand_in, x, digits) }
  } by {
    if side == 1 and is_less(low, high) { alike.alike_above_floor(boundary, high, x, digits) }
    if side == -1 { alike.alike_below_floor(boundary, low, high, x, digits) }
  }
}

pub proof fn stand_in_rounds_alike(
  span: Span,
  stand_in: Ratio,
  printed: Ratio,
  narrowed: Interval,
  around: Interval,
  digits: Int,
  mark_digits: Int,
  rounding: Round,
) {
  require 1 <= digits < mark_digits, narrowed.is_inside(around), span.is_inside(narrowed)
  require span.is_like(stand_in, mark_digits),
    significant.is_rounded(printed, stand_in, digits, rounding)
  claim span.is_inside(around) and span.rounds_to(printed, digits, rounding)

  ratio.order_is_transitive(around.least(), narrowed.least(), span.low)
  ratio.order_is_transitive(span.high, narrowed.greatest(), around.greatest())
  prove every x: Ratio {
    if span.allows(x) { significant.is_rounded(printed, x, digits, rounding) }
  } by {
    alike.rounding_is_shared(printed, stand_in, x, digits, mark_digits, rounding)
  }
}
