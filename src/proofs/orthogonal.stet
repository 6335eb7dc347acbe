part of orthogonal

// `factors` are the multipliers, over `divisor`.
proof fn next_is_member(
  factors: Combination,
  divisor: Int,
  next: [Integer],
  current: Row,
  previous: Row,
  moments: [Integer],
  degree: Int,
) {
  require degree >= 0, is_row(previous, moments, degree - 1), is_row(current, moments, degree)
  require is_combination(factors, next, current.coefficients, previous.coefficients)
  require divisor > 0, factors.scale > 0
  require factors.u * divisor == current.pivot.value() * previous.pivot.value()
  require factors.v * divisor
    == current.beside_pivot.value() * previous.pivot.value()
      - current.pivot.value() * previous.beside_pivot.value()
  require factors.w * divisor == current.pivot.value() * current.pivot.value()
  claim is_member(next, moments, degree + 1)

  prove factors.u > 0
  prove (factors.u * current.pivot.value() - factors.w * previous.pivot.value()) * divisor == 0
  prove factors.u * current.pivot.value() == factors.w * previous.pivot.value()
  prove (
    factors.u * current.beside_pivot.value() - factors.v * current.pivot.value()
      - factors.w * previous.beside_pivot.value()
  ) * divisor == 0
  prove every shift in 0..=degree { average_of(next, moments, shift) == 0 } by {
    average_is_linear(factors, next, current.coefficients, previous.coefficients, moments, shift)
    prove average_of(next, moments, shift) * factors.scale == 0
  }
}

proof fn even_margin(row: [Integer], moments: Common) {
  spec degree = row.size - 1
  spec pivot = average_of(row, moments.numerators, degree)
  spec denominator = moments.denominator.value()

  require is_member(row, moments.numerators, degree),
    has_earlier_squares(moments.numerators, 2 * degree)

  claim has_positive_squares(moments.numerators, 2 * degree) == (pivot > 0)
  claim is_margin(
    Ratio { top: pivot * denominator, bottom: coefficient_of(row, degree) * denominator },
    moments.numerators,
    2 * degree,
  )

  best = Polynomial { coefficients: values_of(row) }
  prove every shift in 0..=degree {
    plain_average(best.coefficients, moments.numerators, shift)
      == average_of(row, moments.numerators, shift)
  }

  margin = Ratio { top: pivot * denominator, bottom: coefficient_of(row, degree) * denominator }
  conditions.pivot_sets_margin(best, margin, moments.numerators, 2 * degree)
}

// The least average of x times a square is that of (P(k)(0) P(k + 1) - P(k + 1)(0) P(k)) / x.
proof fn odd_margin(current: Row, next: [Integer], moments: [Integer], margin: Ratio) {
  spec degree = current.coefficients.size - 1
  spec p = coefficient_of(current.coefficients, 0)
  spec q = -coefficient_of(next, 0)

  require degree >= 0, is_row(current, moments, degree), is_member(next, moments, degree + 1)
  require p != 0, has_earlier_squares(moments, 2 * degree + 1)
  require margin.top * p * coefficient_of(next, degree + 1)
    == q * current.pivot.value() * margin.bottom

  claim is_margin(margin, moments, 2 * degree + 1)
  claim has_positive_squares(moments, 2 * degree + 1) == (margin.top > 0)

  padded = values_of(current.coefficients) + [0]
  multiple = mixed(p, values_of(next), q, padded)
  best = Polynomial { coefficients: multiple[1..] }
  prove multiple[0] == 0 and best.leading() == p * coefficient_of(next, degree + 1)
  prove every shift in 1..=degree + 1 {
    plain_average(best.coefficients, moments, shift)
      == q * average_of(current.coefficients, moments, shift - 1)
  } by {
    products.products_are_linear(multiple, p, values_of(next), q, padded, [], moments, shift - 1)
    products.leading_zero_adds_nothing(padded, [], moments, shift - 1)
    products.averages_agree(next, moments, shift - 1)
  }

  conditions.pivot_sets_margin(best, margin, moments, 2 * degree + 1)
}

spec fn is_recurrence(
  factors: Combination,
  next: [Integer],
  current: [Integer],
  previous: [Integer],
) -> Bool {
  factors.scale > 0
    and factors.u > 0
    and factors.w > 0
    and is_combination(factors, next, current, previous)
}

// Compared with its constant, each of the later polynomial's coefficients is at least as large.
spec fn outgrows(later: [Integer], earlier: [Integer]) -> Bool {
  every j in 0..later.size { growth(later, earlier, j) >= 0 }
}

spec fn growth(later: [Integer], earlier: [Integer], j: Int) -> Int {
  reflected(earlier, 0) * reflected(later, j) - reflected(later, 0) * reflected(earlier, j)
}

proof fn signs_still_alternate(next: [Integer], current: [Integer], previous: [Integer]) {
  require any factors: Combination { is_recurrence(factors, next, current, previous) }
  require previous.size == current.size - 1,
    has_only_positive_roots(current),
    outgrows(current, previous)
  require coefficient_of(current, 0) * coefficient_of(next, 0) < 0
  claim has_only_positive_roots(next) and outgrows(next, current)

  prove next.size == current.size + 1
  prove every factors: Combination {
    if is_recurrence(factors, next, current, previous) { outgrows(next, current) }
  } by {
    next_outgrows(factors, next, current, previous)
  }

  // Each coefficient outgrows one that isn't negative.
  prove every j in 0..next.size { reflected(next, j) >= 0 }
}

proof fn next_outgrows(
  factors: Combination,
  next: [Integer],
  current: [Integer],
  previous: [Integer],
) {
  require is_recurrence(factors, next, current, previous), previous.size == current.size - 1
  require has_only_positive_roots(current), outgrows(current, previous)
  claim outgrows(next, current)

  reflected_recurrence(factors, next, current, previous, 0)
  prove every j in 0..next.size { growth(next, current, j) >= 0 } by {
    reflected_recurrence(factors, next, current, previous, j)
    prove reflected(current, j - 1) >= 0 and growth(current, previous, j) >= 0
    prove growth(next, current, j) * factors.scale
      == factors.u * reflected(current, 0) * reflected(current, j - 1)
        + factors.w * growth(current, previous, j)
  }
}

proof fn reflected_recurrence(
  factors: Combination,
  next: [Integer],
  current: [Integer],
  previous: [Integer],
  j: Int,
) {
  require is_combination(factors, next, current, previous),
    previous.size == current.size - 1,
    0 <= j < next.size
  claim reflected(next, j) * factors.scale
    == factors.u * reflected(current, j - 1)
      + factors.v * reflected(current, j)
      - factors.w * reflected(previous, j)
}
