// Why `enclose` is right. It follows Horner's rule in y = x / 2^scale, in units of 2^unit.
part of interval

// y is between low / 2^length and high / 2^length.
spec data Grid { low: Int, high: Int, length: Int, scale: Int, unit: Int, precision: Int }

spec fn Grid.is_valid(self) -> Bool {
  @length >= 0 and @precision >= 0 and -power(2, @length) <= @low <= @high <= power(2, @length)
}

spec fn Grid.fraction(self, n: Int) -> Ratio { Ratio { top: n, bottom: power(2, @length) } }
spec fn Grid.has(self, y: Ratio) -> Bool { is_between(y, @fraction(@low), @fraction(@high)) }

// How far the rounded sum can be from the exact one, after some steps.
spec fn Grid.error_after(self, steps: Int) -> Ratio {
  @fraction(2 * steps * power(2, @length) + steps * steps * (@high - @low) * power(2, @precision))
}

spec fn Grid.term(self, coefficient: Integer, j: Int) -> Ratio {
  scaled(coefficient.value(), 2, @scale * j - @unit)
}

// What the loop would have for the coefficients from j on, if it didn't round.
spec fn exact_sum(coefficients: [Integer], j: Int, grid: Grid, y: Ratio) -> Ratio {
  decreases coefficients.size - j

  if not 0 <= j < coefficients.size { return whole(0) }
  plus(grid.term(coefficients[j], j), times(y, exact_sum(coefficients, j + 1, grid, y)))
}

spec fn is_near(sum: Int, exact: Ratio, steps: Int, grid: Grid) -> Bool {
  is_bounded_by(exact, whole(steps * power(2, grid.precision)))
    and is_bounded_by(minus(exact, whole(sum)), grid.error_after(steps))
}

spec fn tracks(sum: Int, coefficients: [Integer], j: Int, grid: Grid) -> Bool {
  opaque
  every y: Ratio {
    if grid.has(y) {
      is_near(sum, exact_sum(coefficients, j, grid, y), coefficients.size - j, grid)
    }
  }
}

proof fn term_is_small(n: Int, length: Int, shift: Int, precision: Int) {
  require length >= 0, precision >= 0, -power(2, length) < n < power(2, length)
  require n == 0 or length + shift <= precision
  claim is_bounded_by(scaled(n, 2, shift), whole(power(2, precision)))

  if n != 0 and shift < 0 {
    big.exponents_add(2, precision, -shift)
    big.power_of_two_is_monotonic(length, precision - shift)
  }
}

proof fn step_keeps_track(
  sum: Int,
  carried: Int,
  added: Int,
  coefficients: [Integer],
  j: Int,
  grid: Grid,
) {
  require grid.is_valid(), 0 <= j < coefficients.size, tracks(sum, coefficients, j + 1, grid)
  require is_floor(carried, grid.fraction(sum * grid.low))
  require is_floor(added, grid.term(coefficients[j], j))
  require is_bounded_by(grid.term(coefficients[j], j), whole(power(2, grid.precision)))
  claim tracks(carried + added, coefficients, j, grid)

  prove every y: Ratio {
    if grid.has(y) {
      is_near(carried + added, exact_sum(coefficients, j, grid, y), coefficients.size - j, grid)
    }
  } by {
    step_stays_near(
      sum,
      carried,
      added,
      exact_sum(coefficients, j + 1, grid, y),
      grid.term(coefficients[j], j),
      y,
      coefficients.size - j - 1,
      grid,
    )
  }
}

proof fn step_stays_near(
  sum: Int,
  carried: Int,
  added: Int,
  exact: Ratio,
  term: Ratio,
  y: Ratio,
  steps: Int,
  grid: Grid,
) {
  require grid.is_valid(), grid.has(y), steps >= 0, is_near(sum, exact, steps, grid)
  require is_floor(carried, grid.fraction(sum * grid.low)), is_floor(added, term)
  require is_bounded_by(term, whole(power(2, grid.precision)))
  claim is_near(carried + added, plus(term, times(y, exact)), steps + 1, grid)

  next = plus(term, times(y, exact))
  largest = power(2, grid.precision)
  one = whole(1)
  ratio.is_between_wider(y, grid.fraction(grid.low), grid.fraction(grid.high), whole(-1), one)
  ratio.sum_is_bounded(term, whole(largest), times(y, exact), whole(steps * largest))

  // Each step adds at most one largest term.
  prove is_bounded_by(next, whole((steps + 1) * largest))

  // The new error has two roundings, the distance of y from its lower end, and the old error.
  start = grid.fraction(grid.low)
  width = grid.fraction(grid.high - grid.low)
  first = minus(term, whole(added))
  second = minus(grid.fraction(sum * grid.low), whole(carried))
  ratio.sum_is_bounded(first, one, second, one)
  drift = times(minus(y, start), exact)
  drift_limit = times(width, whole(steps * largest))
  distance_is_bounded_by_width(y, grid.low, grid.high, power(2, grid.length))
  ratio.product_is_bounded(minus(y, start), width, exact, whole(steps * largest))
  inherited = times(start, minus(exact, whole(sum)))
  ratio.product_is_bounded(start, one, minus(exact, whole(sum)), grid.error_after(steps))
  error = plus(plus(first, second), plus(drift, inherited))
  limit = plus(whole(2), plus(drift_limit, grid.error_after(steps)))
  error_has_four_parts(sum, carried, added, exact, term, y, start)
  error_grows_slowly(steps, grid.high - grid.low, largest, power(2, grid.length))
  ratio.is_bounded_by_more(
    error,
    limit,
    minus(next, whole(carried + added)),
    grid.error_after(steps + 1),
  )
}

proof fn distance_is_bounded_by_width(y: Ratio, low: Int, high: Int, bottom: Int) {
  require bottom > 0, is_between(y, Ratio { top: low, bottom }, Ratio { top: high, bottom })
  claim is_bounded_by(minus(y, Ratio { top: low, bottom }), Ratio { top: high - low, bottom })
}

proof fn error_has_four_parts(
  sum: Int,
  carried: Int,
  added: Int,
  exact: Ratio,
  term: Ratio,
  y: Ratio,
  start: Ratio,
) {
  spec roundings = plus(minus(term, whole(added)), minus(times(start, whole(sum)), whole(carried)))
  spec others = plus(times(minus(y, start), exact), times(start, minus(exact, whole(sum))))
  spec error = minus(plus(term, times(y, exact)), whole(carried + added))
  claim is_equal(plus(roundings, others), error)

  simpler = minus(times(y, exact), times(start, whole(sum)))
  ratio.common_factor_cancels(others, simpler, start.bottom * exact.bottom)
  ratio.sums_are_equal(roundings, roundings, others, simpler)
  middle_term_cancels(term, added, times(start, whole(sum)), carried, times(y, exact))
}

proof fn middle_term_cancels(a: Ratio, m: Int, middle: Ratio, n: Int, b: Ratio) {
  spec long = plus(plus(minus(a, whole(m)), minus(middle, whole(n))), minus(b, middle))
  spec short = minus(plus(a, b), whole(n + m))
  claim is_equal(long, short)

  ratio.common_factor_cancels(long, short, middle.bottom * middle.bottom)
}

proof fn error_grows_slowly(steps: Int, width: Int, largest: Int, bottom: Int) {
  require steps >= 0, width >= 0, largest > 0, bottom > 0

  spec drift = times(Ratio { top: width, bottom }, whole(steps * largest))
  spec before = Ratio { top: 2 * steps * bottom + steps * steps * width * largest, bottom }
  spec after = Ratio {
    top: 2 * (steps + 1) * bottom + (steps + 1) * (steps + 1) * width * largest,
    bottom,
  }

  claim is_at_most(plus(whole(2), plus(drift, before)), after)
}

proof fn radius_is_enough(drift: Int, size: Int, grid: Grid) {
  require grid.is_valid(), size >= 0
  require is_floor(
    drift,
    scaled((grid.high - grid.low) * size * size, 2, grid.precision - grid.length),
  )
  claim drift >= 0 and is_at_most(grid.error_after(size), whole(drift + 2 * size + 1))

  n = (grid.high - grid.low) * size * size
  ratio.exponents_add(2, grid.precision, -grid.length)
  ratio.order_is_transitive(
    grid.fraction(n * power(2, grid.precision)),
    scaled(n, 2, grid.precision - grid.length),
    whole(drift + 1),
  )
}

proof fn sum_is_value(coefficients: [Integer], j: Int, grid: Grid, x: Ratio) {
  require 0 <= j <= coefficients.size
  decreases coefficients.size - j
  claim is_equal(
    exact_sum(coefficients, j, grid, times(x, scaled(1, 2, -grid.scale))),
    times(value_at(coefficients[j..], x), scaled(1, 2, grid.scale * j - grid.unit)),
  )

  if j < coefficients.size {
    shrink = scaled(1, 2, -grid.scale)
    y = times(x, shrink)
    factor = scaled(1, 2, grid.scale * j - grid.unit)
    next_factor = scaled(1, 2, grid.scale * (j + 1) - grid.unit)
    sum_is_value(coefficients, j + 1, grid, x)
    ratio.scaled_numbers_multiply(1, -grid.scale, 1, grid.scale * (j + 1) - grid.unit, 2)
    horner_step_scales(
      coefficients[j].value(),
      x,
      value_at(coefficients[j + 1..], x),
      value_at(coefficients[j..], x),
      exact_sum(coefficients, j + 1, grid, y),
      shrink,
      next_factor,
      factor,
    )
  }
}

proof fn horner_step_scales(
  constant: Int,
  x: Ratio,
  rest: Ratio,
  value: Ratio,
  scaled_rest: Ratio,
  shrink: Ratio,
  next_factor: Ratio,
  factor: Ratio,
) {
  require is_equal(value, plus(whole(constant), times(x, rest)))
  require is_equal(scaled_rest, times(rest, next_factor)),
    is_equal(times(shrink, next_factor), factor)
  claim is_equal(
    plus(times(whole(constant), factor), times(times(x, shrink), scaled_rest)),
    times(value, factor),
  )

  term = times(whole(constant), factor)
  ratio.sums_are_equal(
    term,
    term,
    times(times(x, shrink), scaled_rest),
    times(times(x, rest), factor),
  )
  ratio.products_are_equal(plus(whole(constant), times(x, rest)), value, factor, factor)
  ratio.equality_is_transitive(
    plus(term, times(times(x, rest), factor)),
    times(plus(whole(constant), times(x, rest)), factor),
    times(value, factor),
  )
}

proof fn sum_is_near_value(sum: Int, radius: Int, coefficients: [Integer], grid: Grid, x: Ratio) {
  require grid.is_valid(), tracks(sum, coefficients, 0, grid)
  require is_at_most(grid.error_after(coefficients.size), whole(radius))
  require is_between(
    x,
    scaled(grid.low, 2, grid.scale - grid.length),
    scaled(grid.high, 2, grid.scale - grid.length),
  )
  claim is_between(
    value_at(coefficients, x),
    scaled(sum - radius, 2, grid.unit),
    scaled(sum + radius, 2, grid.unit),
  )

  shrink = scaled(1, 2, -grid.scale)
  y = times(x, shrink)
  low = scaled(grid.low, 2, grid.scale - grid.length)
  high = scaled(grid.high, 2, grid.scale - grid.length)
  ratio.scaling_keeps_order(low, x, shrink)
  ratio.scaling_keeps_order(x, high, shrink)
  ratio.scaled_numbers_multiply(grid.low, grid.scale - grid.length, 1, -grid.scale, 2)
  ratio.scaled_numbers_multiply(grid.high, grid.scale - grid.length, 1, -grid.scale, 2)
  prove scaled(grid.low, 2, -grid.length) == grid.fraction(grid.low)
  prove scaled(grid.high, 2, -grid.length) == grid.fraction(grid.high)
  ratio.is_between_wider(
    y,
    times(low, shrink),
    times(high, shrink),
    grid.fraction(grid.low),
    grid.fraction(grid.high),
  )
  unfold tracks(sum, coefficients, 0, grid)
  exact = exact_sum(coefficients, 0, grid, y)
  prove is_near(sum, exact, coefficients.size, grid)
  in_units = times(value_at(coefficients, x), scaled(1, 2, -grid.unit))
  sum_is_value(coefficients, 0, grid, x)
  ratio.differences_are_equal(exact, in_units, whole(sum))
  ratio.is_bounded_by_more(
    minus(exact, whole(sum)),
    grid.error_after(coefficients.size),
    minus(in_units, whole(sum)),
    whole(radius),
  )
}

spec fn has_corners(product: Interval, first: Interval, second: Interval) -> Bool {
  spec low = product.low.value()
  spec high = product.high.value()
  product.exponent == first.exponent + second.exponent
    and low <= first.low.value() * second.low.value() <= high
    and low <= first.low.value() * second.high.value() <= high
    and low <= first.high.value() * second.low.value() <= high
    and low <= first.high.value() * second.high.value() <= high
}

proof fn corners_bound_products(
  product: Interval,
  first: Interval,
  second: Interval,
  a: Ratio,
  b: Ratio,
) {
  require has_corners(product, first, second), first.has(a), second.has(b)
  claim product.has(times(a, b))

  corner_is_inside(product, first.low.value(), first.exponent, second.low.value(), second.exponent)
  corner_is_inside(product, first.low.value(), first.exponent, second.high.value(), second.exponent)
  corner_is_inside(product, first.high.value(), first.exponent, second.low.value(), second.exponent)
  corner_is_inside(
    product,
    first.high.value(),
    first.exponent,
    second.high.value(),
    second.exponent,
  )
  ratio.product_is_between(
    b,
    second.least(),
    second.greatest(),
    first.least(),
    product.least(),
    product.greatest(),
  )
  ratio.product_is_between(
    b,
    second.least(),
    second.greatest(),
    first.greatest(),
    product.least(),
    product.greatest(),
  )
  ratio.product_is_between(
    a,
    first.least(),
    first.greatest(),
    b,
    product.least(),
    product.greatest(),
  )
}

proof fn corner_is_inside(product: Interval, a: Int, a_exponent: Int, b: Int, b_exponent: Int) {
  require product.low.value() <= a * b <= product.high.value(),
    product.exponent == a_exponent + b_exponent
  claim product.has(times(scaled(b, 2, b_exponent), scaled(a, 2, a_exponent)))

  corner = scaled(a * b, 2, product.exponent)
  prove product.has(corner)
  ratio.scaled_numbers_multiply(b, b_exponent, a, a_exponent, 2)
}

pub proof fn inside_is_transitive(a: Interval, b: Interval, c: Interval) {
  require a.is_inside(b), b.is_inside(c)
  claim a.is_inside(c)
}
