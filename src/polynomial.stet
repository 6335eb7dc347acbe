// Exact arithmetic on polynomials with whole coefficients. A polynomial is a list of them, with the
// constant first.
import big { Integer, power }
import ./content
import ./factors { Terms, divides }
import ./fraction { Fraction }
import ./products { values_of }
import ./ratio { Ratio, is_equal, plus, ratio_of, times, whole }

// The polynomial's value at p/q, times q to the power of its degree. That's a whole number, and if
// q is positive it has the value's sign.
pub spec fn scaled_value(coefficients: [Integer], p: Int, q: Int) -> Int {
  if coefficients.size == 0 { return 0 }
  coefficients[0].value() * power(q, coefficients.size - 1)
    + p * scaled_value(coefficients[1..], p, q)
}

pub spec fn value_at(coefficients: [Integer], x: Ratio) -> Ratio {
  Ratio {
    top: scaled_value(coefficients, x.top, x.bottom),
    bottom: power(x.bottom, coefficients.size - 1),
  }
}

pub proof fn horners_rule(coefficients: [Integer], x: Ratio) {
  require coefficients.size > 0
  claim is_equal(
    value_at(coefficients, x),
    plus(whole(coefficients[0].value()), times(x, value_at(coefficients[1..], x))),
  )
}

pub spec fn sign_of_value(coefficients: [Integer], x: Ratio) -> Int {
  ratio.sign_of(value_at(coefficients, x))
}

pub proof fn values_are_equal(coefficients: [Integer], x: Ratio, same_x: Ratio) {
  require is_equal(x, same_x)
  claim is_equal(value_at(coefficients, x), value_at(coefficients, same_x))
  claim sign_of_value(coefficients, x) == sign_of_value(coefficients, same_x)
  decreases coefficients.size

  if coefficients.size > 0 {
    constant = whole(coefficients[0].value())
    (rest, same_rest) = (value_at(coefficients[1..], x), value_at(coefficients[1..], same_x))
    values_are_equal(coefficients[1..], x, same_x)

    // Each value is the constant, plus its own x times the rest.
    horners_rule(coefficients, x)
    horners_rule(coefficients, same_x)
    ratio.sums_are_equal(constant, constant, times(x, rest), times(same_x, same_rest))
  }

  // Neither value is above the other, so neither sign is.
  ratio.signs_are_ordered(value_at(coefficients, x), value_at(coefficients, same_x))
  ratio.signs_are_ordered(value_at(coefficients, same_x), value_at(coefficients, x))
}

// Returns the exact sign of the polynomial at x: -1, 0 or 1.
pub fn sign_at(coefficients: [Integer], x: Fraction) -> Int {
  claim result == sign_of_value(coefficients, ratio_of(x))

  evaluate(coefficients, x.numerator, x.denominator).sign()
}

// This works by halves, so that the long products have factors of like size, which multiply far
// faster than the lopsided ones of Horner's rule.
fn evaluate(coefficients: [Integer], p: Integer, q: Integer) -> Integer {
  claim result.value() == scaled_value(coefficients, p.value(), q.value())

  if coefficients.size == 0 { return Integer.from_int(0) }
  if coefficients.size == 1 { return coefficients[0] }
  half = coefficients.size / 2
  low = evaluate(coefficients[..half], p, q).mul(q.pow(coefficients.size - half))
  high = evaluate(coefficients[half..], p, q).mul(p.pow(half))
  proof value_splits(coefficients, half, p.value(), q.value())
  low.add(high)
}

proof fn value_splits(coefficients: [Integer], at: Int, p: Int, q: Int) {
  require 0 <= at <= coefficients.size
  claim scaled_value(coefficients, p, q)
    == scaled_value(coefficients[..at], p, q) * power(q, coefficients.size - at)
      + scaled_value(coefficients[at..], p, q) * power(p, at)

  if at > 0 {
    value_splits(coefficients[1..], at - 1, p, q)
    big.exponents_add(q, at - 1, coefficients.size - at)
  }
}

pub spec fn is_derivative(slope: [Integer], coefficients: [Integer]) -> Bool {
  slope.size == coefficients.size - 1
    and every j in 0..slope.size { slope[j].value() == (j + 1) * coefficients[j + 1].value() }
}

pub fn derivative(coefficients: [Integer]) -> List<Integer> {
  claim is_derivative(result, coefficients)

  List.filled_by(coefficients.size - 1, j => coefficients[j + 1].mul_int(j + 1))
}

pub spec fn coefficient_of(coefficients: [Integer], j: Int) -> Int {
  if 0 <= j < coefficients.size { coefficients[j].value() } else { 0 }
}

// Returns `factor` times the coefficient of x^j, for any j.
pub fn term(factor: Integer, coefficients: [Integer], j: Int) -> Integer {
  claim result.value() == factor.value() * coefficient_of(coefficients, j)

  if 0 <= j < coefficients.size { factor.mul(coefficients[j]) } else { Integer.from_int(0) }
}

// The zero polynomial has no coefficients, and gives 0.
pub fn leading(coefficients: [Integer]) -> Integer {
  if coefficients.is_empty() { Integer.from_int(0) } else { coefficients[coefficients.size - 1] }
}

// Returns a polynomial whose roots are those that the two have in common, by Euclid's algorithm.
pub fn gcd(first: [Integer], second: [Integer]) -> List<Integer> {
  claim divides(result, first) and divides(result, second)

  var a = primitive(copy first), b = primitive(copy second)
  while not b.is_empty() {
    invariant keep_factors(a, b, first, second) and is_trimmed(a) and is_trimmed(b)

    while a.size >= b.size { a = primitive(cancel_leading(a, b)) }

    swap(edit a, edit b)
  }

  proof factors.divides_itself_and_zero(a, b)
  a
}

// Whatever divides both `a` and `b` divides both of the others.
spec fn keep_factors(a: [Integer], b: [Integer], first: [Integer], second: [Integer]) -> Bool {
  every factor: List<Integer> {
    if divides(factor, a) and divides(factor, b) {
      divides(factor, first) and divides(factor, second)
    }
  }
}

spec fn is_trimmed(coefficients: [Integer]) -> Bool {
  coefficients.size == 0 or coefficient_of(coefficients, coefficients.size - 1) != 0
}

// Returns a multiple of `a`, less the multiple of `b` that cancels its leading term.
fn cancel_leading(a: [Integer], b: [Integer]) -> List<Integer> {
  proved require a.size >= b.size > 0, is_trimmed(b)
  claim every factor: List<Integer> {
    if divides(factor, result) and divides(factor, b) { divides(factor, a) }
  }

  a_leading = leading(a)
  b_leading = leading(b)
  gap = a.size - b.size
  rest = List.filled_by(a.size - 1, j => term(b_leading, a, j).sub(term(a_leading, b, j - gap)))
  spec terms = Terms { scale: b_leading.value(), p: 1, q: a_leading.value(), gap }
  prove terms.relate(values_of(a), values_of(rest), values_of(b))
  prove every factor: List<Integer> {
    if divides(factor, rest) and divides(factor, b) { divides(factor, a) }
  } by {
    factors.divides_sum(factor, terms, a, rest, b)
  }

  rest
}

// Drops leading zeros and any common factor, which leaves the same roots.
fn primitive(take coefficients: List<Integer>) -> List<Integer> {
  claim is_trimmed(result)
  claim every factor: List<Integer> {
    if divides(factor, result) { divides(factor, coefficients) }
  }

  while coefficients.last() is some(top) and top.is_zero() {
    invariant coefficients.size <= (old coefficients).size
    invariant every j in 0..(old coefficients).size {
      coefficient_of(coefficients, j) == coefficient_of(old coefficients, j)
    }

    _ = coefficients.pop()
  }

  reduced = if coefficients.is_empty() {
    content.Reduced { quotients: [], divisor: Integer.from_int(1) }
  } else {
    content.reduce(coefficients)
  }

  spec terms = Terms { scale: 1, p: reduced.divisor.value(), q: 0, gap: 0 }
  prove every factor: List<Integer> {
    if divides(factor, reduced.quotients) { divides(factor, old coefficients) }
  } by {
    factors.divides_sum(factor, terms, old coefficients, reduced.quotients, reduced.quotients)
  }

  reduced.quotients
}

// The coefficient of x^j in P(-x), negated if need be to keep the leading one's sign.
pub spec fn reflected(coefficients: [Integer], j: Int) -> Int {
  if (coefficients.size - 1 - j) % 2 == 0 {
    coefficient_of(coefficients, j)
  } else {
    -coefficient_of(coefficients, j)
  }
}

// The coefficients alternate in sign. So at 0 or below, no term cancels another, and no root is
// there, whether it's rational or not.
pub spec fn has_only_positive_roots(coefficients: [Integer]) -> Bool {
  reflected(coefficients, 0) > 0
    and every j in 0..coefficients.size { reflected(coefficients, j) >= 0 }
}

pub proof fn keeps_sign_up_to_zero(coefficients: [Integer], x: Ratio) {
  require x.top <= 0, every j in 0..coefficients.size { reflected(coefficients, j) >= 0 }

  spec value = scaled_value(coefficients, x.top, x.bottom)
  spec size = if coefficients.size % 2 == 1 { value } else { -value }
  claim size >= 0 and (reflected(coefficients, 0) == 0 or size > 0)

  decreases coefficients.size

  if coefficients.size > 0 { keeps_sign_up_to_zero(coefficients[1..], x) }
}
