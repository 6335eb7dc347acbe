// Narrows the interval around one simple root of a polynomial.
//
// The secant through the interval's ends proposes a much smaller interval, and sign tests decide.
// Each success doubles the bits that the next step tries to gain, and each failure bisects. This is
// Abbott's quadratic interval refinement.
import big { Integer }
import ./content { divide }
import ./fraction { Fraction }
import ./interval { Interval, bit_length, shifted }
import ./numeral { Digits }
import ./polynomial

const least_jump = 3

// Either `bounds` is just the root, or the root is the only one in it and isn't at an end.
pub type Root {
  pub readonly coefficients: [Integer],
  pub readonly bounds: Interval,
  sign_above: Int,   // The polynomial's sign between the root and the upper end.
  jump: Size,        // The bits that the next step will try to gain.
  spare_bits: Size,  // The bits that a sign test sets aside for cancellation.
}

// The polynomial's leading coefficient is positive, its roots are real and simple, and `bounds`
// isolates the one that has `rank` others below it.
pub fn Root.new(coefficients: [Integer], bounds: Interval, rank: Size) -> Root {
  from coefficients

  roots_above = coefficients.size - 2 - rank
  var root = Root {
    coefficients,
    bounds,
    sign_above: if roots_above % 2 == 0 { 1 } else { -1 },
    jump: least_jump,
    spare_bits: 64 + 2 * coefficients.size,
  }

  // No amount of narrowing would give a root at 0 any significant digits.
  root.cut(Integer.from_int(0))
  root
}

// Narrows the bounds until their width is at most 2^-bits of the root's size.
pub fn Root.narrow(edit self, bits: Size) {
  while not @bounds.is_within(bits) {
    missing = if @bounds.has_zero() { @jump } else { bits - @bounds.accuracy() + least_jump }
    @step(min(@jump, missing))
  }
}

// Returns a fraction that rounds as the root does, to `digits` digits, in every way of rounding.
pub fn Root.stand_in(edit self, digits: Digits) -> Fraction {
  // Each value where a rounding changes has at most one more digit, and after this the bounds have
  // room for at most one such value.
  @narrow(numeral.bits_for(digits + 2))
  boundary = numeral.rounded(@bounds.upper(), digits + 1, :floor).value
  match @compare(boundary) {
    0 => boundary
    1 => @bounds.upper()
    else => @bounds.lower()
  }
}

// Returns -1, 0 or 1, as the root is less than, equal to or greater than x.
pub fn Root.compare(self, x: Fraction) -> Int {
  if x.compare(@bounds.lower()) < 0 { return 1 }
  if x.compare(@bounds.upper()) > 0 { return -1 }
  -polynomial.sign_at(@coefficients, x) * @sign_above
}

// Returns true if this is exactly a root of another polynomial too.
pub fn Root.is_root_of(edit self, other: [Integer]) -> Bool {
  // A histogram's roots are fractions, and testing one is far cheaper than a gcd of polynomials.
  if @as_fraction() is some(x) { return polynomial.sign_at(other, x) == 0 }
  common = polynomial.gcd(@coefficients, other)
  polynomial.sign_at(common, @bounds.lower()) != polynomial.sign_at(common, @bounds.upper())
}

// Returns the root if it's rational. It's then a multiple of 1 / the leading coefficient.
fn Root.as_fraction(edit self) -> Fraction? {
  denominator = polynomial.leading(@coefficients)
  @narrow(max(bit_length(denominator) + @bounds.length() + @bounds.exponent, 0))
  numerator = shifted(@bounds.high.mul(denominator), @bounds.exponent)
  candidate = Fraction { numerator, denominator }
  if @compare(candidate) == 0 { candidate } else { none }
}

// Tries to narrow the bounds by about `bits` bits, and at least halves them.
fn Root.step(edit self, bits: Size) {
  @bounds = @bounds.on_finer_grid(max(bits + 2 - bit_length(@bounds.width()), 0))
  reach = @bounds.width().shr(bits)
  guess = @secant_root(bits + 2)
  @cut(guess.sub(reach))
  @cut(guess.add(reach))
  if @bounds.width().compare(reach.shl(1)) <= 0 {
    @jump += bits - 1
  } else {
    @jump = max(bits / 2, least_jump)
    @cut(@bounds.low.add(@bounds.high).shr(1))
  }
}

// Returns where the line through the polynomial's values at the two ends crosses 0.
fn Root.secant_root(edit self, bits: Size) -> Integer {
  at_low = @value_at(@bounds.low, bits)
  at_high = @value_at(@bounds.high, bits)
  unit = max(at_low.exponent + at_low.length(), at_high.exponent + at_high.length()) - bits - 2
  low_size = shifted(at_low.low.abs(), at_low.exponent - unit)
  high_size = shifted(at_high.low.abs(), at_high.exponent - unit)
  @bounds.low.add(divide(@bounds.width().mul(low_size), low_size.add(high_size)).quotient)
}

// If `place` is inside the bounds, keeps the side of it that has the root.
// allow(slow-guard): comparing the new ends is nothing beside the sign test that moved one
fn Root.cut(edit self, place: Integer) {
  if place.compare(@bounds.low) <= 0 or place.compare(@bounds.high) >= 0 { return }
  @bounds = match @value_at(place, 1).low.sign() * @sign_above {
    0 => interval.exactly(place, @bounds.exponent)
    1 => Interval { ..@bounds, high: place }
    else => Interval { ..@bounds, low: place }
  }
}

// Returns the polynomial's value at a place on the bounds' grid, to at least `bits` bits.
fn Root.value_at(edit self, place: Integer, bits: Size) -> Interval {
  require bits > 0

  x = interval.exactly(place, @bounds.exponent)
  loop {
    value = interval.enclose(@coefficients, x, x.length() + bits + @spare_bits)
    if value.is_within(bits) { return value }
    if value.has_zero() and polynomial.sign_at(@coefficients, x.lower()) == 0 {
      return interval.exactly(Integer.from_int(0), 0)
    }

    @spare_bits += value.shortfall(bits, @spare_bits)
  }
}
