part of significant

proof fn figures_are_nearest(figures: Figures, exact: Ratio, digits: Int, other: Figures) {
  require digits >= 1, are_rounded(figures, exact, digits, :half_even)
  require -power(10, digits) < other.significand < power(10, digits)
  claim is_at_most(distance(figures.value(), exact), distance(other.value(), exact))

  // In units of the last digit, the other number is whole or has fewer digits before its point.
  units = in_units(exact, figures.exponent)
  rival = scaled(other.significand, 10, other.exponent - figures.exponent)
  whole = Ratio { top: figures.significand, bottom: 1 }
  whole_number_is_nearest(
    figures.significand,
    units,
    digits,
    other.significand,
    other.exponent - figures.exponent,
  )
  unit = scaled(1, 10, figures.exponent)
  ratio.exponents_add(10, other.exponent - figures.exponent, figures.exponent)
  distance_scales(whole, units, unit, figures.value(), exact)
  distance_scales(rival, units, unit, other.value(), exact)
  prove is_at_most(times(distance(whole, units), unit), times(distance(rival, units), unit)) by {
    ratio.scaling_keeps_order(distance(whole, units), distance(rival, units), unit)
  }

  ratio.order_is_transitive(
    distance(figures.value(), exact),
    times(distance(rival, units), unit),
    distance(other.value(), exact),
  )
}

proof fn whole_number_is_nearest(whole: Int, x: Ratio, digits: Int, other: Int, exponent: Int) {
  require digits >= 1,
    has_whole_digits(x, digits),
    is_rounded_quotient(whole, x.top, x.bottom, :half_even)
  require -power(10, digits) < other < power(10, digits)
  claim is_at_most(
    distance(Ratio { top: whole, bottom: 1 }, x),
    distance(scaled(other, 10, exponent), x),
  )

  if exponent < 0 {
    error = max(whole * x.bottom - x.top, x.top - whole * x.bottom)
    prove error <= magnitude(x).top - power(10, digits - 1) * x.bottom
    mul_monotonic(max(other, -other), power(10, digits - 1) * power(10, -exponent), x.bottom)
    rival = distance(scaled(other, 10, exponent), x)
    prove rival.bottom == power(10, -exponent) * x.bottom
    prove error * power(10, -exponent) <= rival.top
  }
}

proof fn distance_scales(a: Ratio, b: Ratio, unit: Ratio, scaled_a: Ratio, scaled_b: Ratio) {
  require unit.top > 0, is_equal(scaled_a, times(a, unit)), is_equal(scaled_b, times(b, unit))
  claim is_equal(distance(scaled_a, scaled_b), times(distance(a, b), unit))

  prove is_equal(ratio.minus(scaled_a, scaled_b), times(ratio.minus(a, b), unit))
}
