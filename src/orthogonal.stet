// Derives the polynomials that are orthogonal under some moments, in exact arithmetic.
//
// L is the average that the moments define: L(x^k) is the moment of order k. P(k) is the polynomial
// of degree k with L(x^j P(k)) = 0 for each j below k. It follows from P(k - 1) and P(k - 2), so
// only those two rows of coefficients are kept.
import big { Integer }
import parallel
import ./average {
  Combination, average, average_is_linear, average_of, is_combination, is_orthogonal,
}
import ./content
import ./fraction { Fraction, is_positive }
import ./polynomial { coefficient_of, leading, term }

pub type PointCount = Int where it >= 1

// Where the points may lie.
pub type Support = anywhere | positive

// The first moment that rules out the points that were asked for. Those before it support
// `order / 2` points.
pub data Unsupported { order: Size, reason: Reason }

// A moment has to be above a bound that the moments before it set. `short_by` holds how far below
// that bound it is, which may be 0.
pub type Reason = missing | short_by(Fraction)

// Scaled to have a leading 1, P(k + 1) = (x - center) P(k) - coupling P(k - 1). The first coupling
// is 0, and the others are positive.
pub data Step { center: Fraction, coupling: Fraction }

// What an n-point rule is made from. Its points are the roots of `last`, which is P(n), and the
// weight at a root is `weight_scale / (previous(root) last'(root))`. Both polynomials have positive
// leading coefficients.
pub data Family {
  last: List<Integer>,
  previous: List<Integer>,
  weight_scale: Fraction,
  steps: List<Step>,
  moments: content.Common,
}

// P(k), with the first two of its averages that needn't be 0. These use the moments' numerators.
type Row {
  coefficients: List<Integer>,
  pivot: Integer,         // L(x^k P(k))
  beside_pivot: Integer,  // L(x^(k + 1) P(k))
}

// An orthogonal polynomial of exactly this degree.
pub spec fn is_member(coefficients: [Integer], moments: [Integer], degree: Int) -> Bool {
  coefficients.size == degree + 1
    and coefficient_of(coefficients, degree) > 0
    and is_orthogonal(coefficients, moments)
}

// The row of P(-1) has no coefficients, and any positive pivot will do for it.
spec fn is_row(row: Row, moments: [Integer], degree: Int) -> Bool {
  row.pivot.value() > 0
    and row.beside_pivot.value() == average_of(row.coefficients, moments, degree + 1)
    and if degree == -1 {
      row.coefficients.size == 0
    } else {
      is_member(row.coefficients, moments, degree)
        and row.pivot.value() == average_of(row.coefficients, moments, degree)
    }
}

// Moments from order 2 * points on aren't used.
pub fn derive(moments: [Fraction], points: PointCount, support: Support = :anywhere) -> Family {
  claim if succeeds {
    2 * points <= moments.size
      and content.has_values(result.moments, moments[..2 * points])
      and is_member(result.last, result.moments.numerators, points)
  }

  used = moments.first_items(2 * min(points, moments.size))
  common = content.over_common_denominator(used)
  var previous = Row { coefficients: [], pivot: Integer.from_int(1), beside_pivot: zero() }
  var last: List<Integer> = [Integer.from_int(1)], steps = List<Step>()
  for degree in 0..points {
    invariant 2 * degree <= used.size
    invariant is_member(last, common.numerators, degree)
    invariant is_row(previous, common.numerators, degree - 1)

    current = supported_row(last, common)
    steps.push(step_between(previous, current))
    last = next_polynomial(previous, current)
    if support is :positive { check_roots_are_positive(current, last, common.denominator) }
    previous = current
  }

  weight_scale = Fraction {
    numerator: previous.pivot.mul(leading(last)),
    denominator: common.denominator,
  }

  Family { last, previous: previous.coefficients, weight_scale, steps, moments: common }
}

// Returns the coefficients of the associated polynomial, which at x is the average over t of
// (last(t) - last(x)) / (t - x).
pub fn Family.associated(self) -> content.Common {
  numerators = List.filled_by(@last.size - 1, j => average(@last[j + 1..], @moments.numerators, 0))
  content.Common { numerators, denominator: @moments.denominator }
}

// Returns P(k)'s row, if the moments of order 2k and 2k + 1 support one more point.
fn supported_row(take coefficients: List<Integer>, moments: content.Common) -> Row {
  degree = coefficients.size - 1
  order = 2 * degree
  if order >= moments.numerators.size { fail Unsupported { order, reason: :missing } }
  pivot = average(coefficients, moments.numerators, degree)
  if not is_positive(pivot) {
    // This is minus the ratio of two Hankel determinants, and falls one for one as the moment
    // rises.
    denominator = leading(coefficients).mul(moments.denominator)
    fail Unsupported { order, reason: :short_by(Fraction { numerator: pivot.neg(), denominator }) }
  }

  if order + 1 >= moments.numerators.size {
    fail Unsupported { order: order + 1, reason: :missing }
  }

  beside_pivot = average(coefficients, moments.numerators, degree + 1)
  Row { coefficients, pivot, beside_pivot }
}

// Given that P(k)'s roots are positive, those of P(k + 1) are just when the two polynomials have
// opposite signs at 0. That sets a bound on the moment of order 2k + 1.
fn check_roots_are_positive(current: Row, next: [Integer], moment_denominator: Integer) {
  at_zero = current.coefficients[0]
  shortfall = Fraction {
    numerator: current.pivot.mul(next[0]).mul_int(at_zero.sign()),
    denominator: moment_denominator.mul(leading(next)).mul(at_zero.abs()),
  }

  order = 2 * current.coefficients.size - 1
  if shortfall.sign() >= 0 { fail Unsupported { order, reason: :short_by(shortfall) } }
}

// P(k + 1) is a multiple of (u x - v) P(k) - w P(k - 1). Returns u, v and w, which are chosen to
// cancel the two averages that aren't already 0.
fn multipliers(previous: Row, current: Row) -> List<Integer> {
  v = current.beside_pivot.mul(previous.pivot).sub(current.pivot.mul(previous.beside_pivot))
  [current.pivot.mul(previous.pivot), v, current.pivot.mul(current.pivot)]
}

fn step_between(previous: Row, current: Row) -> Step {
  factors = multipliers(previous, current)
  Step {
    center: Fraction { numerator: factors[1], denominator: factors[0] },
    coupling: Fraction {
      numerator: current.pivot.mul(leading(previous.coefficients)),
      denominator: previous.pivot.mul(leading(current.coefficients)),
    },
  }
}

// Taking out common factors keeps the numbers as short as they can be. Without that, they would
// more than double in length at each step.
fn next_polynomial(previous: Row, current: Row) -> List<Integer> {
  claim every moments: List<Integer>, degree: Size {
    if is_row(previous, moments, degree - 1) and is_row(current, moments, degree) {
      is_member(result, moments, degree + 1)
    }
  }

  factors = content.reduce(multipliers(previous, current))
  next = content.reduce(combine(factors.quotients, current.coefficients, previous.coefficients))
  spec combination = Combination {
    scale: next.divisor.value(),
    u: factors.quotients[0].value(),
    v: factors.quotients[1].value(),
    w: factors.quotients[2].value(),
  }

  prove every moments: List<Integer>, degree: Size {
    if is_row(previous, moments, degree - 1) and is_row(current, moments, degree) {
      is_member(next.quotients, moments, degree + 1)
    }
  } by {
    next_is_member(
      combination,
      factors.divisor.value(),
      next.quotients,
      current,
      previous,
      moments,
      degree,
    )
  }

  next.quotients
}

// Returns (u x - v) * current - w * previous, where `factors` are u, v and w.
fn combine(factors: [Integer], current: [Integer], previous: [Integer]) -> List<Integer> {
  parallel.filled_by(current.size + 1, j => {
    term(factors[0], current, j - 1)
      .sub(term(factors[1], current, j))
      .sub(term(factors[2], previous, j))
  })
}

// `factors` are the multipliers, over `divisor`.
proof fn next_is_member(
  factors: Combination,
  divisor: Int,
  next: [Integer],
  current: Row,
  previous: Row,
  moments: [Integer],
  degree: Int,
) {
  require degree >= 0, is_row(previous, moments, degree - 1), is_row(current, moments, degree)
  require is_combination(factors, next, current.coefficients, previous.coefficients)
  require divisor > 0, factors.scale > 0
  require factors.u * divisor == current.pivot.value() * previous.pivot.value()
  require factors.v * divisor
    == current.beside_pivot.value() * previous.pivot.value()
      - current.pivot.value() * previous.beside_pivot.value()
  require factors.w * divisor == current.pivot.value() * current.pivot.value()
  claim is_member(next, moments, degree + 1)

  prove factors.u > 0
  prove coefficient_of(next, degree + 1) > 0
  prove (factors.u * current.pivot.value() - factors.w * previous.pivot.value()) * divisor == 0
  prove factors.u * current.pivot.value() == factors.w * previous.pivot.value()
  prove (
    factors.u * current.beside_pivot.value() - factors.v * current.pivot.value()
      - factors.w * previous.beside_pivot.value()
  ) * divisor == 0
  prove every shift in 0..=degree { average_of(next, moments, shift) == 0 } by {
    average_is_linear(factors, next, current.coefficients, previous.coefficients, moments, shift)
    prove average_of(next, moments, shift) * factors.scale == 0
  }
}

fn zero() -> Integer { Integer.from_int(0) }
