// What it takes for moments to support some points. This says nothing of how the program finds
// out, and none of it is in the built program.
//
// A square is never negative, so its average over a distribution is positive unless it's 0 at all
// the points. The moment of order 2k is the last that goes into the average of a square of degree
// 2k. If the points are above 0, the same goes for x times a square, and order 2k + 1.
import big { Integer }
import ./products { mixed, plain_average, product_average }
import ./ratio { Ratio }

pub spec data Polynomial { coefficients: List<Int> }

pub spec fn Polynomial.leading(self) -> Int { @coefficients.last() else 0 }

// The moment of this order is the last one in the average of this polynomial's square.
pub spec fn Polynomial.tests(self, order: Int) -> Bool {
  @coefficients.size == order / 2 + 1 and @leading() != 0
}

// L(P^2) for an even order, and L(x P^2) for an odd one.
pub spec fn Polynomial.square_average(self, moments: [Integer], order: Int) -> Int {
  product_average(@coefficients, @coefficients, moments, order % 2)
}

pub spec fn has_positive_squares(moments: [Integer], order: Int) -> Bool {
  opaque
  every trial: Polynomial {
    if trial.tests(order) { trial.square_average(moments, order) > 0 }
  }
}

// The least of those averages, with each polynomial scaled to have a leading 1. It rises one for
// one with the moment of this order, so it's how far that moment is above its bound.
pub spec fn is_margin(margin: Ratio, moments: [Integer], order: Int) -> Bool {
  opaque
  (every trial: Polynomial {
    if trial.tests(order) { excess(trial, margin, moments, order) >= 0 }
  })
    and (any trial: Polynomial {
      trial.tests(order) and excess(trial, margin, moments, order) == 0
    })
}

spec fn excess(trial: Polynomial, margin: Ratio, moments: [Integer], order: Int) -> Int {
  trial.square_average(moments, order) * margin.bottom
    - margin.top * trial.leading() * trial.leading()
}

pub spec fn has_earlier_squares(moments: [Integer], order: Int) -> Bool {
  every earlier in 0..order {
    if earlier % 2 == order % 2 { has_positive_squares(moments, earlier) }
  }
}

// The square with the least average is that of the polynomial that's orthogonal to all lower ones.
pub proof fn pivot_sets_margin(best: Polynomial, margin: Ratio, moments: [Integer], order: Int) {
  require order >= 0, best.tests(order), has_earlier_squares(moments, order)
  require every shift in order % 2..order - order / 2 {
    plain_average(best.coefficients, moments, shift) == 0
  }

  require margin.top * best.leading()
    == plain_average(best.coefficients, moments, order - order / 2) * margin.bottom
  claim is_margin(margin, moments, order)
  claim has_positive_squares(moments, order) == (margin.top > 0)

  pivot = plain_average(best.coefficients, moments, order - order / 2)
  products.only_leading_term_counts(best.coefficients, best.coefficients, moments, order % 2)
  prove best.square_average(moments, order) == best.leading() * pivot

  // The best polynomial just meets the margin, and no other does better.
  prove excess(best, margin, moments, order) == 0
  prove every trial: Polynomial {
    if trial.tests(order) {
      excess(trial, margin, moments, order) >= 0
        and (margin.top <= 0 or trial.square_average(moments, order) > 0)
    }
  } by {
    no_square_is_less(trial, best, moments, order)
    compare_with_margin(
      trial.square_average(moments, order),
      trial.leading(),
      best.leading(),
      pivot,
      margin,
    )
  }

  if margin.top <= 0 { prove best.square_average(moments, order) <= 0 }
}

proof fn compare_with_margin(
  average: Int,
  leading: Int,
  best_leading: Int,
  pivot: Int,
  margin: Ratio,
) {
  require leading != 0, best_leading != 0, margin.top * best_leading == pivot * margin.bottom
  require best_leading * best_leading * average >= leading * leading * best_leading * pivot
  claim average * margin.bottom >= margin.top * leading * leading
  claim margin.top <= 0 or average > 0
}

// Cancelling the trial's leading term with a multiple of `best` leaves a lower square.
proof fn no_square_is_less(trial: Polynomial, best: Polynomial, moments: [Integer], order: Int) {
  require order >= 0, trial.tests(order), best.tests(order), has_earlier_squares(moments, order)
  require every shift in order % 2..order - order / 2 {
    plain_average(best.coefficients, moments, shift) == 0
  }

  claim best.leading() * best.leading() * trial.square_average(moments, order)
    >= trial.leading() * trial.leading() * best.leading()
      * plain_average(best.coefficients, moments, order - order / 2)

  shift = order % 2
  (p, a, q, b) = (best.leading(), trial.coefficients, -trial.leading(), best.coefficients)
  rest = mixed(p, a, q, b)

  // The leading terms cancel.
  prove rest[rest.size - 1] == 0
  lower_square_is_not_negative(rest, moments, order)
  products.only_leading_term_counts(rest, b, moments, shift)
  products.only_leading_term_counts(a, b, moments, shift)
  products.products_are_linear(rest, p, a, q, b, rest, moments, shift)
  products.products_are_linear(rest, p, a, q, b, a, moments, shift)
  products.products_commute(a, b, moments, shift)
}

proof fn lower_square_is_not_negative(a: [Int], moments: [Integer], order: Int) {
  require order >= 0, has_earlier_squares(moments, order)
  require a.size <= order / 2 or a.size == order / 2 + 1 and a[a.size - 1] == 0
  claim product_average(a, a, moments, order % 2) >= 0
  decreases a.size

  if a.size > 0 and a[a.size - 1] == 0 {
    shorter = a[..a.size - 1]
    products.leading_zero_adds_nothing(a, a, moments, order % 2)
    products.products_commute(shorter, a, moments, order % 2)
    products.leading_zero_adds_nothing(a, shorter, moments, order % 2)
    lower_square_is_not_negative(shorter, moments, order)
  } else if a.size > 0 {
    earlier = 2 * (a.size - 1) + order % 2
    prove has_positive_squares(moments, earlier)
    prove Polynomial { coefficients: a }.tests(earlier)
  }
}
