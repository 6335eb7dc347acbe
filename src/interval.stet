// Bounds on a polynomial's values, worked out with only as many bits as are asked for. An exact
// value is about as many times longer as the degree, so this is what makes sign tests cheap.
import big { Integer }
import ./fraction { Fraction }

// The numbers from low * 2^exponent to high * 2^exponent, with both ends.
pub data Interval { low: Integer, high: Integer, exponent: Int } where low.compare(high) <= 0

// The interval that has only n * 2^exponent.
pub fn exactly(n: Integer, exponent: Int) -> Interval { Interval { low: n, high: n, exponent } }

pub fn Interval.lower(self) -> Fraction { fraction.scaled(@low, 2, @exponent) }
pub fn Interval.upper(self) -> Fraction { fraction.scaled(@high, 2, @exponent) }
pub fn Interval.width(self) -> Integer { @high.sub(@low) }
pub fn Interval.is_exact(self) -> Bool { @low == @high }
pub fn Interval.has_zero(self) -> Bool { @low.sign() <= 0 <= @high.sign() }

// Returns the same numbers, in units that are 2^bits times smaller.
pub fn Interval.on_finer_grid(self, bits: Size) -> Interval {
  Interval { low: @low.shl(bits), high: @high.shl(bits), exponent: @exponent - bits }
}

// Returns the interval of all the products of a number from each.
pub fn Interval.mul(self, other: Interval) -> Interval {
  var corners = [
    @low.mul(other.low),
    @low.mul(other.high),
    @high.mul(other.low),
    @high.mul(other.high),
  ]
  corners.sort_with((a, b) => a.compare(b) < 0)
  Interval { low: corners[0], high: corners[3], exponent: @exponent + other.exponent }
}

// The length in bits of the longer end.
pub fn Interval.length(self) -> Int { max(bit_length(@low), bit_length(@high)) }

// Returns true if the width is at most 2^-bits times the size of every number in the interval.
pub fn Interval.is_within(self, bits: Int) -> Bool { @is_exact() or @accuracy() >= bits }

// Returns how many leading bits the interval pins down, which is 0 if it doesn't even give a sign.
pub fn Interval.accuracy(self) -> Int {
  if @has_zero() { return 0 }
  max(min(bit_length(@low), bit_length(@high)) - 1 - bit_length(@width()), 0)
}

// Returns how many more bits to work with, if `used` left the interval short of `wanted`. Until it
// has a sign there's no telling how far short it is, so the answer is then to double.
pub fn Interval.shortfall(self, wanted: Size, used: Size) -> Size {
  if @has_zero() { used } else { wanted - @accuracy() + 16 }
}

pub fn bit_length(n: Integer) -> Int { n.magnitude.bit_length() }

// Returns n * 2^bits, rounded down.
pub fn shifted(n: Integer, bits: Int) -> Integer {
  if bits >= 0 { n.shl(bits) } else { n.shr(-bits) }
}

// Returns an interval that has the polynomial's value at every number in x. It works in fixed
// point, with `precision` bits for the largest term, so cancellation takes from those bits.
pub fn enclose(coefficients: [Integer], x: Interval, precision: Size) -> Interval {
  require coefficients.any(coefficient => not coefficient.is_zero())

  length = x.length()
  if length == 0 { return exactly(coefficients[0], 0) }

  // Write x as y * 2^scale, so that |y| < 1. As a polynomial in y, and in units of 2^unit, every
  // coefficient is then below 2^precision.
  scale = length + x.exponent
  unit = largest_term_length(coefficients, scale) - precision
  var sum = Integer.from_int(0)
  for j, coefficient in reverse coefficients {
    sum = sum.mul(x.low).shr(length).add(shifted(coefficient, scale * j - unit))
  }

  // Each step rounded twice, by less than a unit, and multiplying by y never enlarges an error.
  // Across x, y moves by width / 2^length, and the slope is below size^2 * 2^precision.
  size = coefficients.size
  drift = shifted(x.width().mul_int(size).mul_int(size), precision - length)
  radius = drift.add_int(2 * size + 1)
  Interval { low: sum.sub(radius), high: sum.add(radius), exponent: unit }
}

// Returns the length in bits of the largest term at 2^scale.
fn largest_term_length(coefficients: [Integer], scale: Int) -> Int {
  var largest = Int.min_value()
  for j, coefficient in coefficients {
    if not coefficient.is_zero() { largest = max(largest, bit_length(coefficient) + scale * j) }
  }

  largest
}
