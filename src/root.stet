// Narrows the interval around one simple root of a polynomial.
//
// The secant through the interval's ends proposes a much smaller interval, and sign tests decide.
// Each success doubles the bits that the next step tries to gain, and each failure bisects. This is
// Abbott's quadratic interval refinement.
import big { Integer, power }
import ./alike { are_alike, is_tight }
import ./content { divide }
import ./factors { divides }
import ./fraction { Fraction }
import ./interval { Interval, bit_length, shifted }
import ./numeral { Digits }
import ./polynomial { sign_of_value, value_at }
import ./ratio { Ratio, is_at_most, is_equal, is_less, ratio_of, scaled }
import ./significant

part proofs/root

const least_jump = 3

// Either `bounds` is just the root, or the root is the only one in it and isn't at an end.
pub type Root {
  pub readonly coefficients: [Integer],
  pub readonly bounds: Interval,
  sign_above: Int,   // The polynomial's sign between the root and the upper end.
  jump: Size,        // The bits that the next step will try to gain.
  spare_bits: Size,  // The bits that a sign test sets aside for cancellation.
}
  // The root is never lost, and the bounds never widen.
  claim has_root(@coefficients, @bounds.least(), @bounds.greatest(), @sign_above)
  claim every method {
    @coefficients == old @coefficients and @bounds.is_inside(old @bounds)
  }

// The polynomial changes sign from `low` to `high`, or they're both a root.
pub spec fn has_root(coefficients: [Integer], low: Ratio, high: Ratio, sign_above: Int) -> Bool {
  (sign_above == 1 or sign_above == -1)
    and if is_equal(low, high) {
      sign_of_value(coefficients, low) == 0
    } else {
      is_less(low, high)
        and sign_of_value(coefficients, low) == -sign_above
        and sign_of_value(coefficients, high) == sign_above
    }
}

// So there's a root in the interval, and neither end is one.
pub spec fn changes_sign(coefficients: [Integer], bounds: Interval) -> Bool {
  sign_of_value(coefficients, bounds.least()) * sign_of_value(coefficients, bounds.greatest()) < 0
}

// A root may be irrational, so claims name it by two fractions that it's between.
pub spec data Span { low: Ratio, high: Ratio }

pub spec fn Span.has_root_of(self, coefficients: [Integer]) -> Bool {
  has_root(coefficients, @low, @high, 1) or has_root(coefficients, @low, @high, -1)
}

// The root isn't at an end, unless that's all there is.
pub spec fn Span.allows(self, x: Ratio) -> Bool {
  if is_equal(@low, @high) { is_equal(@low, x) } else { is_less(@low, x) and is_less(x, @high) }
}

pub spec fn Span.is_inside(self, bounds: Interval) -> Bool {
  is_at_most(bounds.least(), @low) and is_at_most(@high, bounds.greatest())
}

// Wherever in the span the root is, no number with this many digits tells it from `stand_in`.
pub spec fn Span.is_like(self, stand_in: Ratio, digits: Int) -> Bool {
  every x: Ratio {
    if @allows(x) { are_alike(stand_in, x, digits) }
  }
}

// Wherever in the span the root is, it rounds to `printed`.
pub spec fn Span.rounds_to(self, printed: Ratio, digits: Int, rounding: Round) -> Bool {
  every x: Ratio {
    if @allows(x) { significant.is_rounded(printed, x, digits, rounding) }
  }
}

// The polynomial's leading coefficient is positive, its roots are real and simple, and `bounds`
// isolates the one that has `rank` others below it.
pub fn Root.new(coefficients: [Integer], bounds: Interval, rank: Size) -> Root {
  from coefficients
  claim result.coefficients == coefficients and result.bounds.is_inside(bounds)
  claim changes_sign(coefficients, bounds)

  roots_above = coefficients.size - 2 - rank
  sign_above = if roots_above % 2 == 0 { 1 } else { -1 }
  var spare_bits: Size = 64 + 2 * coefficients.size
  at_low = sign_on_grid(coefficients, bounds.low, bounds.exponent, edit spare_bits)
  at_high = sign_on_grid(coefficients, bounds.high, bounds.exponent, edit spare_bits)
  if at_low != -sign_above or at_high != sign_above { panic("a root wasn't isolated") }
  var root = Root { coefficients, bounds, sign_above, jump: least_jump, spare_bits }

  // No amount of narrowing would give a root at 0 any significant digits.
  root.cut(Integer.from_int(0))
  root
}

// Narrows the bounds until their width is at most 2^-bits of the root's size.
pub fn Root.narrow(edit self, bits: Size) {
  claim if bits > 0 { @bounds.is_narrow(power(2, bits)) }

  while not @bounds.is_accurate_to(bits) {
    missing = if @bounds.has_zero() { @jump } else { bits - @bounds.accuracy() + least_jump }
    spec before = @bounds
    @step(min(@jump, missing))
    proof interval.inside_is_transitive(@bounds, before, old @bounds)
  }
}

// Returns a fraction that rounds as the root does, to `digits` digits, in every way of rounding.
pub fn Root.stand_in(edit self, digits: Digits) -> Fraction {
  claim any span: Span {
    span.has_root_of(@coefficients)
      and span.is_inside(@bounds)
      and span.is_like(ratio_of(result), digits + 1)
  }

  // Each value where a rounding changes has at most one more digit, and after this the bounds have
  // room for at most one such value.
  @narrow(numeral.bits_for(digits + 2))
  boundary = numeral.rounded(@bounds.upper(), digits + 1, :floor).value
  proof still_narrow(@bounds, power(2, numeral.bits_for(digits + 2)), power(10, digits + 1))
  side = @compare(boundary)
  proof boundary_picks_side(
    @coefficients,
    @bounds,
    @sign_above,
    ratio_of(boundary),
    side,
    digits + 1,
  )
  match side {
    0 => boundary
    1 => @bounds.upper()
    else => @bounds.lower()
  }
}

// Returns -1, 0 or 1, as the root is less than, equal to or greater than x.
pub fn Root.compare(self, x: Fraction) -> Int {
  claim result == side_of(@coefficients, @bounds, @sign_above, ratio_of(x))

  if x.compare(@bounds.lower()) < 0 { return 1 }
  if x.compare(@bounds.upper()) > 0 { return -1 }
  -polynomial.sign_at(@coefficients, x) * @sign_above
}

spec fn side_of(coefficients: [Integer], bounds: Interval, sign_above: Int, x: Ratio) -> Int {
  if is_less(x, bounds.least()) { return 1 }
  if is_less(bounds.greatest(), x) { return -1 }
  -sign_of_value(coefficients, x) * sign_above
}

// Returns true if this is exactly a root of another polynomial too.
pub fn Root.is_root_of(edit self, other: [Integer]) -> Bool {
  claim if result { share_root(@coefficients, other, @bounds) }

  // A histogram's roots are fractions, and testing one is far cheaper than a gcd of polynomials.
  if @as_fraction() is some(x) { return polynomial.sign_at(other, x) == 0 }
  common = polynomial.gcd(@coefficients, other)
  polynomial.sign_at(common, @bounds.lower()) != polynomial.sign_at(common, @bounds.upper())
}

// A root of both is in the bounds: either a fraction, or where a common factor changes sign.
pub spec fn share_root(a: [Integer], b: [Integer], bounds: Interval) -> Bool {
  (any x: Ratio {
    bounds.has(x) and sign_of_value(a, x) == 0 and sign_of_value(b, x) == 0
  })
    or (any factor: List<Integer> {
      divides(factor, a)
        and divides(factor, b)
        and sign_of_value(factor, bounds.least()) != sign_of_value(factor, bounds.greatest())
    })
}

// Returns the root if it's rational. It's then a multiple of 1 / the leading coefficient.
fn Root.as_fraction(edit self) -> Fraction? {
  claim if result is some(x) {
    @bounds.has(ratio_of(x)) and sign_of_value(@coefficients, ratio_of(x)) == 0
  }

  denominator = polynomial.leading(@coefficients)
  @narrow(max(bit_length(denominator) + @bounds.length() + @bounds.exponent, 0))
  numerator = shifted(@bounds.high.mul(denominator), @bounds.exponent)
  candidate = Fraction { numerator, denominator }
  if @compare(candidate) == 0 { candidate } else { none }
}

// Tries to narrow the bounds by about `bits` bits, and at least halves them.
fn Root.step(edit self, bits: Size) {
  @bounds = @bounds.on_finer_grid(max(bits + 2 - bit_length(@bounds.width()), 0))
  spec finer = @bounds
  proof same_ends_have_root(@coefficients, old @bounds, finer, @sign_above)
  reach = @bounds.width().shr(bits)
  guess = @secant_root(bits + 2)
  @cut(guess.sub(reach))
  @cut(guess.add(reach))
  if @bounds.width().compare(reach.shl(1)) <= 0 {
    @jump += bits - 1
  } else {
    @jump = max(bits / 2, least_jump)
    @cut(@bounds.low.add(@bounds.high).shr(1))
  }

  proof interval.inside_is_transitive(@bounds, finer, old @bounds)
}

// Returns where the line through the polynomial's values at the two ends crosses 0.
fn Root.secant_root(edit self, bits: Size) -> Integer {
  claim @bounds == old @bounds

  at_low = value_on_grid(@coefficients, @bounds.low, @bounds.exponent, bits, edit @spare_bits)
  at_high = value_on_grid(@coefficients, @bounds.high, @bounds.exponent, bits, edit @spare_bits)
  unit = max(at_low.exponent + at_low.length(), at_high.exponent + at_high.length()) - bits - 2
  low_size = shifted(at_low.low.abs(), at_low.exponent - unit)
  high_size = shifted(at_high.low.abs(), at_high.exponent - unit)
  @bounds.low.add(divide(@bounds.width().mul(low_size), low_size.add(high_size)).quotient)
}

// If `place` is inside the bounds, keeps the side of it that has the root.
// allow(slow-guard): comparing the new ends is nothing beside the sign test that moved one
fn Root.cut(edit self, place: Integer) {
  claim @bounds.exponent == old @bounds.exponent
  claim old @bounds.low.value() <= @bounds.low.value()
    and @bounds.high.value() <= old @bounds.high.value()

  if place.compare(@bounds.low) <= 0 or place.compare(@bounds.high) >= 0 { return }
  sign = sign_on_grid(@coefficients, place, @bounds.exponent, edit @spare_bits)
  @bounds = match sign * @sign_above {
    0 => interval.exactly(place, @bounds.exponent)
    1 => Interval { ..@bounds, high: place }
    else => Interval { ..@bounds, low: place }
  }
}

fn sign_on_grid(
  coefficients: [Integer],
  place: Integer,
  exponent: Int,
  edit spare_bits: Size,
) -> Int {
  claim result == sign_of_value(coefficients, scaled(place.value(), 2, exponent))

  value_on_grid(coefficients, place, exponent, 1, edit spare_bits).low.sign()
}

// Returns the polynomial's value at place * 2^exponent, to at least `bits` bits.
fn value_on_grid(
  coefficients: [Integer],
  place: Integer,
  exponent: Int,
  bits: Size,
  edit spare_bits: Size,
) -> Interval {
  require bits > 0
  claim ratio.sign_of(ratio.whole(result.low.value()))
    == sign_of_value(coefficients, scaled(place.value(), 2, exponent))

  x = interval.exactly(place, exponent)
  loop {
    value = interval.enclose(coefficients, x, x.length() + bits + spare_bits)
    proof ratio.signs_are_ordered(value.least(), value_at(coefficients, x.least()))
    proof ratio.signs_are_ordered(value_at(coefficients, x.least()), value.greatest())
    if value.is_accurate_to(bits) { return value }
    if value.has_zero() and polynomial.sign_at(coefficients, x.lower()) == 0 {
      return interval.exactly(Integer.from_int(0), 0)
    }

    spare_bits += value.shortfall(bits, spare_bits)
  }
}
