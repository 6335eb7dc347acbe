// Markov's theorem: if two sets of moments meet the conditions for sizes above 0, so does any set
// that's between them, one way for the even orders and the other way for the odd ones. None of this
// is in the built program.
//
// The square with the least average has coefficients that alternate in sign. So its average only
// falls when the moments are moved alternately down and up, and yet it's still positive then.
import big { Integer }
import ./conditions { Polynomial, has_earlier_squares, has_positive_squares }
import ./content { Common }
import ./orthogonal { meet_conditions }
import ./polynomial { coefficient_of }
import ./products { mixed, plain_average, product_average }
import ./ratio { Ratio }

// (-1)^n x.
spec fn alternated(n: Int, x: Int) -> Int {
  if n % 2 == 0 { x } else { -x }
}

// This has the sign of one set's moment less the other's.
spec fn gap(set: Common, other: Common, order: Int) -> Int {
  coefficient_of(set.numerators, order) * other.denominator.value()
    - coefficient_of(other.numerators, order) * set.denominator.value()
}

// The set's moment of this order is at least the other's, the one before is at most, and so on.
pub spec fn leans_above(set: Common, other: Common, order: Int) -> Bool {
  every k in 0..=order { alternated(order - k, gap(set, other, k)) >= 0 }
}

pub proof fn between_meets_conditions(set: Common, least: Common, most: Common, count: Int) {
  require 0 <= count <= set.numerators.size
  require meet_conditions(least.numerators, count, :positive)
  require meet_conditions(most.numerators, count, :positive)
  require every order in 0..count {
    leans_above(set, if order % 2 == 0 { most } else { least }, order)
  }

  claim meet_conditions(set.numerators, count, :positive)
  claim every order in 0..count {
    is_best(best(set.numerators, order), set.numerators, order) and pivot(set.numerators, order) > 0
  }

  decreases count

  if count > 0 {
    order = count - 1
    between_meets_conditions(set, least, most, order)
    if order >= 2 { next_is_best(set.numerators, order) }
    condition_carries_over(set, if order % 2 == 0 { most } else { least }, order)
  }
}

spec fn alternates(a: [Int]) -> Bool {
  every j in 0..a.size { alternated(a.size - 1 - j, a[j]) >= 0 }
}

// The polynomial is orthogonal to all lower ones, so its square has the least average.
spec fn is_best(a: [Int], moments: [Integer], order: Int) -> Bool {
  a.size == order / 2 + 1
    and a.size > 0
    and a[a.size - 1] > 0
    and alternates(a)
    and every shift in order % 2..order - order / 2 { plain_average(a, moments, shift) == 0 }
}

// Stieltjes' recurrence, in which each polynomial is made from those for the two orders before.
spec fn best(moments: [Integer], order: Int) -> [Int] {
  claim result.size == max(order, 0) / 2 + 1
  decreases order

  if order < 2 { return [1] }
  (earlier, later) = (best(moments, order - 2), best(moments, order - 1))
  mixed(
    plain_average(earlier, moments, (order - 1) / 2),
    if order % 2 == 0 { [0] + later } else { later },
    -plain_average(later, moments, order / 2),
    earlier + [0],
  )
}

spec fn pivot(moments: [Integer], order: Int) -> Int {
  plain_average(best(moments, order), moments, (order + 1) / 2)
}

proof fn next_is_best(moments: [Integer], order: Int) {
  spec (earlier, later) = (best(moments, order - 2), best(moments, order - 1))

  require order >= 2
  require is_best(earlier, moments, order - 2), pivot(moments, order - 2) > 0
  require is_best(later, moments, order - 1), pivot(moments, order - 1) > 0

  claim is_best(best(moments, order), moments, order)

  (p, q) = (pivot(moments, order - 2), -pivot(moments, order - 1))
  raised = if order % 2 == 0 { [0] + later } else { later }
  next = mixed(p, raised, q, earlier + [0])
  prove next == best(moments, order)
  prove alternates(raised)
  prove every j in 0..next.size { alternated(next.size - 1 - j, next[j]) >= 0 } by {
    prove alternated(next.size - 1 - j, (earlier + [0])[j]) <= 0
  }

  prove every shift in order % 2..order - order / 2 {
    plain_average(next, moments, shift) == 0
  } by {
    products.products_are_linear(next, p, raised, q, earlier + [0], [], moments, shift)
    products.leading_zero_adds_nothing(earlier + [0], [], moments, shift)
    prove plain_average(raised, moments, shift)
      == plain_average(later, moments, shift + 1 - order % 2)
  }
}

proof fn condition_carries_over(set: Common, extreme: Common, order: Int) {
  spec a = best(set.numerators, order)

  require order >= 0, is_best(a, set.numerators, order), has_earlier_squares(set.numerators, order)
  require leans_above(set, extreme, order), has_positive_squares(extreme.numerators, order)

  claim has_positive_squares(set.numerators, order) and pivot(set.numerators, order) > 0

  trial = Polynomial { coefficients: a }
  prove trial.tests(order)
  prove trial.square_average(extreme.numerators, order) > 0
  products_lean(a, a, set, extreme, order % 2, order)
  prove trial.square_average(set.numerators, order) > 0
  products.only_leading_term_counts(a, a, set.numerators, order % 2)
  margin = Ratio { top: pivot(set.numerators, order), bottom: trial.leading() }
  conditions.pivot_sets_margin(trial, margin, set.numerators, order)
}

proof fn products_lean(a: [Int], b: [Int], set: Common, other: Common, shift: Int, order: Int) {
  require alternates(a), alternates(b), leans_above(set, other, order)
  require shift >= 0, shift + a.size + b.size - 2 <= order
  claim alternated(
    order - (shift + a.size + b.size - 2),
    product_average(a, b, set.numerators, shift) * other.denominator.value()
      - product_average(a, b, other.numerators, shift) * set.denominator.value(),
  ) >= 0
  decreases a.size

  if a.size > 0 {
    averages_lean(b, set, other, shift, order)
    products_lean(a[1..], b, set, other, shift + 1, order)
    signs_multiply(
      a.size - 1,
      a[0],
      order - (shift + b.size - 1),
      plain_average(b, set.numerators, shift) * other.denominator.value()
        - plain_average(b, other.numerators, shift) * set.denominator.value(),
    )
  }
}

proof fn averages_lean(a: [Int], set: Common, other: Common, shift: Int, order: Int) {
  require alternates(a), leans_above(set, other, order), shift >= 0, shift + a.size - 1 <= order
  claim alternated(
    order - (shift + a.size - 1),
    plain_average(a, set.numerators, shift) * other.denominator.value()
      - plain_average(a, other.numerators, shift) * set.denominator.value(),
  ) >= 0
  decreases a.size

  if a.size > 0 {
    averages_lean(a[1..], set, other, shift + 1, order)
    signs_multiply(a.size - 1, a[0], order - shift, gap(set, other, shift))
  }
}

proof fn signs_multiply(m: Int, x: Int, n: Int, y: Int) {
  require alternated(m, x) >= 0, alternated(n, y) >= 0
  claim alternated(n - m, x * y) >= 0
}
