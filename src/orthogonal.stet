// Derives the polynomials that are orthogonal under some moments, in exact arithmetic.
//
// L is the average that the moments define: L(x^k) is the moment of order k. P(k) is the polynomial
// of degree k with L(x^j P(k)) = 0 for each j below k. It follows from P(k - 1) and P(k - 2), so
// only those two rows of coefficients are kept.
import big { Integer }
import parallel
import ./average {
  Combination, average, average_is_linear, average_of, is_combination, is_orthogonal,
}
import ./conditions { Polynomial, has_earlier_squares, has_positive_squares, is_margin }
import ./content { Common }
import ./fraction { Fraction, is_positive }
import ./lagrange { associated_at }
import ./polynomial {
  coefficient_of, has_only_positive_roots, is_derivative, leading, reflected, term,
}
import ./products { mixed, plain_average, value_of, values_of }
import ./ratio { Ratio, ratio_of }

part proofs/orthogonal

pub type PointCount = Int where it >= 1

// Where the points may lie.
pub type Support = anywhere | positive

// The first moment that rules out the points that were asked for. Those before it support
// `order / 2` points.
pub data Unsupported { order: Size, reason: Reason }

// A moment has to be above a bound that the moments before it set. `short_by` holds how far below
// that bound it is, which may be 0.
pub type Reason = missing | short_by(Fraction)

// Scaled to have a leading 1, P(k + 1) = (x - center) P(k) - coupling P(k - 1). The first coupling
// is 0, and the others are positive.
pub data Step { center: Fraction, coupling: Fraction }

// What an n-point rule is made from. Its points are the roots of `last`, which is P(n), and the
// weight at a root is `weight_scale / (previous(root) slope(root))`.
pub type Family {
  pub readonly last: List<Integer>,
  pub readonly slope: List<Integer>,
  pub readonly previous: List<Integer>,
  pub readonly weight_scale: Fraction,
  pub readonly steps: List<Step>,
  pub readonly moments: Common,
}
  claim @last.size >= 2 and is_member(@last, @moments.numerators, @last.size - 1)
  claim is_derivative(@slope, @last)
  claim @weight_scale.numerator.value() > 0
  claim is_member(@previous, @moments.numerators, @last.size - 2)
  claim ratio_of(@weight_scale) == Ratio {
    top: average_of(@previous, @moments.numerators, @last.size - 2)
      * coefficient_of(@last, @last.size - 1),
    bottom: @moments.denominator.value(),
  }

// The formula gives the Gaussian weight, since associated * previous is `weight_scale` plus a
// multiple of `last`. Polynomials that are equal at every whole x are equal at the roots too.
pub proof fn Family.formula_is_gaussian(self, x: Int) {
  spec (last, previous) = (values_of(@last), values_of(@previous))
  claim @weight_scale.denominator.value() == @moments.denominator.value()
  claim associated_at(last, @moments.numerators, 0, x) * value_of(previous, x)
    == @weight_scale.numerator.value()
      + value_of(last, x) * associated_at(previous, @moments.numerators, 0, x)

  prove every shift in 0..@last.size {
    plain_average(last, @moments.numerators, shift) == average_of(@last, @moments.numerators, shift)
      and plain_average(previous, @moments.numerators, shift)
        == average_of(@previous, @moments.numerators, shift)
  }

  lagrange.cross_product_is_constant(last, previous, @moments.numerators, x)
}

// P(k), with the first two of its averages that needn't be 0. These use the moments' numerators.
type Row {
  coefficients: List<Integer>,
  pivot: Integer,         // L(x^k P(k))
  beside_pivot: Integer,  // L(x^(k + 1) P(k))
}

// An orthogonal polynomial of exactly this degree.
pub spec fn is_member(coefficients: [Integer], moments: [Integer], degree: Int) -> Bool {
  coefficients.size == degree + 1
    and coefficient_of(coefficients, degree) > 0
    and is_orthogonal(coefficients, moments)
}

// The row of P(-1) has no coefficients, and any positive pivot will do for it.
spec fn is_row(row: Row, moments: [Integer], degree: Int) -> Bool {
  row.pivot.value() > 0
    and row.beside_pivot.value() == average_of(row.coefficients, moments, degree + 1)
    and if degree == -1 {
      row.coefficients.size == 0
    } else {
      is_member(row.coefficients, moments, degree)
        and row.pivot.value() == average_of(row.coefficients, moments, degree)
    }
}

// The first `count` moments are there, and each meets its condition.
pub spec fn meet_conditions(moments: [Integer], count: Int, support: Support) -> Bool {
  count <= moments.size and every order in 0..count {
    if order % 2 == 0 or support is :positive { has_positive_squares(moments, order) }
  }
}

// The reason that's given is true, and so is the amount.
spec fn Unsupported.is_true_of(self, moments: Common) -> Bool {
  match @reason {
    :missing => @order == moments.numerators.size
    :short_by(amount) => @order < moments.numerators.size
      and amount.numerator.value() >= 0
      and not has_positive_squares(moments.numerators, @order)
      and is_margin(margin_for(amount, moments.denominator), moments.numerators, @order)
  }
}

// A shortfall as a margin of the moments' numerators.
spec fn margin_for(shortfall: Fraction, denominator: Integer) -> Ratio {
  Ratio {
    top: -shortfall.numerator.value() * denominator.value(),
    bottom: shortfall.denominator.value(),
  }
}

pub spec fn Unsupported.is_first_failure(self, moments: Common, support: Support) -> Bool {
  meet_conditions(moments.numerators, @order, support)
    and not meet_conditions(moments.numerators, @order + 1, support)
    and @is_true_of(moments)
}

// It names the first moment that fails, and that's one that the points need.
pub spec fn Unsupported.is_justified(
  self,
  moments: [Fraction],
  points: PointCount,
  support: Support,
) -> Bool {
  @order < 2 * points and any common: Common {
    content.has_values(common, moments[..min(2 * points, moments.size)])
      and @is_first_failure(common, support)
  }
}

// Moments from order 2 * points on aren't used.
pub fn derive(moments: [Fraction], points: PointCount, support: Support = :anywhere) -> Family {
  claim if succeeds {
    2 * points <= moments.size
      and content.has_values(result.moments, moments[..2 * points])
      and is_member(result.last, result.moments.numerators, points)
  }

  claim if succeeds and support is :positive { has_only_positive_roots(result.last) }

  // The moments are refused just when a condition fails, and the first that fails is named.
  claim if succeeds {
    meet_conditions(result.moments.numerators, 2 * points, support)
  }

  claim if fails refusal { refusal.is_justified(moments, points, support) }

  used = moments.first_items(2 * min(points, moments.size))
  family_of(content.over_common_denominator(used), points, support)
}

fn family_of(take common: Common, points: PointCount, support: Support) -> Family {
  claim if succeeds {
    result.moments == common
      and is_member(result.last, common.numerators, points)
      and meet_conditions(common.numerators, 2 * points, support)
  }

  claim if succeeds and support is :positive { has_only_positive_roots(result.last) }
  claim if fails refusal {
    refusal.order < 2 * points and refusal.is_first_failure(common, support)
  }

  var previous = Row { coefficients: [], pivot: Integer.from_int(1), beside_pivot: zero() }
  var last: List<Integer> = [Integer.from_int(1)], steps = List<Step>()
  for degree in 0..points {
    invariant meet_conditions(common.numerators, 2 * degree, support)
    invariant is_member(last, common.numerators, degree)
    invariant is_row(previous, common.numerators, degree - 1)
    invariant support is :anywhere
      or has_only_positive_roots(last) and outgrows(last, previous.coefficients)

    current = supported_row(last, common)
    steps.push(step_between(previous, current))
    last = next_polynomial(previous, current)
    if support is :positive {
      check_roots_are_positive(current, last, common)
      proof signs_still_alternate(last, current.coefficients, previous.coefficients)
    }

    previous = current
  }

  weight_scale = Fraction {
    numerator: previous.pivot.mul(leading(last)),
    denominator: common.denominator,
  }

  slope = polynomial.derivative(last)
  Family { last, slope, previous: previous.coefficients, weight_scale, steps, moments: common }
}

// Returns the coefficients of the associated polynomial, which at x is the average over t of
// (last(t) - last(x)) / (t - x).
pub fn Family.associated(self) -> Common {
  claim result.denominator == @moments.denominator
    and lagrange.is_associated(result.numerators, @last, @moments.numerators)

  numerators = List.filled_by(@last.size - 1, j => average(@last[j + 1..], @moments.numerators, 0))
  Common { numerators, denominator: @moments.denominator }
}

// Returns P(k)'s row, if the moments of order 2k and 2k + 1 support one more point.
fn supported_row(take coefficients: List<Integer>, moments: Common) -> Row {
  spec even = 2 * ((old coefficients).size - 1)
  proved require is_member(coefficients, moments.numerators, coefficients.size - 1)
  proved require meet_conditions(moments.numerators, even, :anywhere)
  claim if succeeds {
    result.coefficients == coefficients
      and is_row(result, moments.numerators, coefficients.size - 1)
      and meet_conditions(moments.numerators, even + 2, :anywhere)
  }

  claim if fails refusal {
    even <= refusal.order <= even + 1 and refusal.is_first_failure(moments, :anywhere)
  }

  degree = coefficients.size - 1
  order = 2 * degree
  if order >= moments.numerators.size { fail Unsupported { order, reason: :missing } }
  pivot = average(coefficients, moments.numerators, degree)
  proof even_margin(coefficients, moments)
  if not is_positive(pivot) {
    // This is minus the ratio of two Hankel determinants, and falls one for one as the moment
    // rises.
    denominator = leading(coefficients).mul(moments.denominator)
    fail Unsupported { order, reason: :short_by(Fraction { numerator: pivot.neg(), denominator }) }
  }

  if order + 1 >= moments.numerators.size {
    fail Unsupported { order: order + 1, reason: :missing }
  }

  beside_pivot = average(coefficients, moments.numerators, degree + 1)
  Row { coefficients, pivot, beside_pivot }
}

// Given that P(k)'s roots are positive, those of P(k + 1) are just when the two polynomials have
// opposite signs at 0. That sets a bound on the moment of order 2k + 1.
fn check_roots_are_positive(current: Row, next: [Integer], moments: Common) {
  spec degree = current.coefficients.size - 1
  proved require degree >= 0,
    is_row(current, moments.numerators, degree),
    is_member(next, moments.numerators, degree + 1)
  proved require coefficient_of(current.coefficients, 0) != 0,
    2 * degree + 1 < moments.numerators.size
  proved require meet_conditions(moments.numerators, 2 * degree + 1, :positive)
  claim if succeeds {
    has_positive_squares(moments.numerators, 2 * degree + 1)
      and coefficient_of(current.coefficients, 0) * coefficient_of(next, 0) < 0
  }

  claim if fails refusal {
    refusal.order == 2 * degree + 1 and refusal.is_first_failure(moments, :positive)
  }

  at_zero = current.coefficients[0]
  shortfall = Fraction {
    numerator: current.pivot.mul(next[0]).mul_int(at_zero.sign()),
    denominator: moments.denominator.mul(leading(next)).mul(at_zero.abs()),
  }

  order = 2 * current.coefficients.size - 1
  spec margin = margin_for(shortfall, moments.denominator)
  proof odd_margin(current, next, moments.numerators, margin)
  prove (margin.top > 0) == (shortfall.numerator.value() < 0)
  if shortfall.sign() >= 0 { fail Unsupported { order, reason: :short_by(shortfall) } }
}

// P(k + 1) is a multiple of (u x - v) P(k) - w P(k - 1). Returns u, v and w, which are chosen to
// cancel the two averages that aren't already 0.
fn multipliers(previous: Row, current: Row) -> List<Integer> {
  v = current.beside_pivot.mul(previous.pivot).sub(current.pivot.mul(previous.beside_pivot))
  [current.pivot.mul(previous.pivot), v, current.pivot.mul(current.pivot)]
}

fn step_between(previous: Row, current: Row) -> Step {
  factors = multipliers(previous, current)
  Step {
    center: Fraction { numerator: factors[1], denominator: factors[0] },
    coupling: Fraction {
      numerator: current.pivot.mul(leading(previous.coefficients)),
      denominator: previous.pivot.mul(leading(current.coefficients)),
    },
  }
}

// Taking out common factors keeps the numbers as short as they can be. Without that, they would
// more than double in length at each step.
fn next_polynomial(previous: Row, current: Row) -> List<Integer> {
  claim every moments: List<Integer>, degree: Size {
    if is_row(previous, moments, degree - 1) and is_row(current, moments, degree) {
      is_member(result, moments, degree + 1)
    }
  }

  claim if previous.pivot.value() > 0
      and current.pivot.value() > 0
      and previous.coefficients.size < current.coefficients.size {
    any factors: Combination {
      is_recurrence(factors, result, current.coefficients, previous.coefficients)
    }
  }

  factors = content.reduce(multipliers(previous, current))
  next = content.reduce(combine(factors.quotients, current.coefficients, previous.coefficients))
  spec combination = Combination {
    scale: next.divisor.value(),
    u: factors.quotients[0].value(),
    v: factors.quotients[1].value(),
    w: factors.quotients[2].value(),
  }

  prove every moments: List<Integer>, degree: Size {
    if is_row(previous, moments, degree - 1) and is_row(current, moments, degree) {
      is_member(next.quotients, moments, degree + 1)
    }
  } by {
    next_is_member(
      combination,
      factors.divisor.value(),
      next.quotients,
      current,
      previous,
      moments,
      degree,
    )
  }

  prove if previous.pivot.value() > 0
      and current.pivot.value() > 0
      and previous.coefficients.size < current.coefficients.size {
    is_recurrence(combination, next.quotients, current.coefficients, previous.coefficients)
  }

  next.quotients
}

// Returns (u x - v) * current - w * previous, where `factors` are u, v and w.
fn combine(factors: [Integer], current: [Integer], previous: [Integer]) -> List<Integer> {
  parallel.filled_by(current.size + 1, j => {
    term(factors[0], current, j - 1)
      .sub(term(factors[1], current, j))
      .sub(term(factors[2], previous, j))
  })
}

fn zero() -> Integer { Integer.from_int(0) }
