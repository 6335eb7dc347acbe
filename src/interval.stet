// Bounds on a polynomial's values, worked out with only as many bits as are asked for. An exact
// value is about as many times longer as the degree, so this is what makes sign tests cheap.
import big { Integer, power }
import ./fraction { Fraction }
import ./polynomial { value_at }
import ./ratio {
  Ratio, is_at_most, is_between, is_equal, is_bounded_by, minus, plus, scaled, times, whole,
}

part proofs/interval

// The numbers from low * 2^exponent to high * 2^exponent, with both ends.
pub data Interval { low: Integer, high: Integer, exponent: Int } where low.compare(high) <= 0

pub spec fn Interval.least(self) -> Ratio { scaled(@low.value(), 2, @exponent) }
pub spec fn Interval.greatest(self) -> Ratio { scaled(@high.value(), 2, @exponent) }
pub spec fn Interval.has(self, x: Ratio) -> Bool { is_between(x, @least(), @greatest()) }

pub spec fn Interval.is_inside(self, other: Interval) -> Bool {
  is_at_most(other.least(), @least()) and is_at_most(@greatest(), other.greatest())
}

// The interval that has only n * 2^exponent.
pub fn exactly(n: Integer, exponent: Int) -> Interval { Interval { low: n, high: n, exponent } }

pub fn Interval.lower(self) -> Fraction { fraction.scaled(@low, 2, @exponent) }
pub fn Interval.upper(self) -> Fraction { fraction.scaled(@high, 2, @exponent) }
pub fn Interval.width(self) -> Integer { @high.sub(@low) }

pub fn Interval.is_exact(self) -> Bool {
  claim result == (@low.value() == @high.value())

  proof @low.equals_by_value(@high)
  @low == @high
}

pub fn Interval.has_zero(self) -> Bool {
  claim result == (@low.value() <= 0 <= @high.value())

  @low.sign() <= 0 <= @high.sign()
}

// Returns the same numbers, in units that are 2^bits times smaller.
pub fn Interval.on_finer_grid(self, bits: Size) -> Interval {
  claim is_equal(result.least(), @least()) and is_equal(result.greatest(), @greatest())

  proof ratio.same_in_smaller_units(@low.value(), 2, @exponent, bits)
  proof ratio.same_in_smaller_units(@high.value(), 2, @exponent, bits)
  Interval { low: @low.shl(bits), high: @high.shl(bits), exponent: @exponent - bits }
}

// Returns the interval of all the products of a number from each.
pub fn Interval.mul(self, other: Interval) -> Interval {
  claim every a: Ratio, b: Ratio {
    if @has(a) and other.has(b) { result.has(times(a, b)) }
  }

  var corners = [
    @low.mul(other.low),
    @low.mul(other.high),
    @high.mul(other.low),
    @high.mul(other.high),
  ]
  corners.sort_with((a, b) => a.compare(b) < 0)
  product = Interval { low: corners[0], high: corners[3], exponent: @exponent + other.exponent }
  prove has_corners(product, self, other)
  prove every a: Ratio, b: Ratio {
    if @has(a) and other.has(b) { product.has(times(a, b)) }
  } by {
    corners_bound_products(product, self, other, a, b)
  }

  product
}

// The length in bits of the longer end.
pub fn Interval.length(self) -> Int { max(bit_length(@low), bit_length(@high)) }

// Returns true if the width is at most 2^-bits times the size of every number in the interval.
pub fn Interval.is_accurate_to(self, bits: Int) -> Bool {
  claim if result and bits > 0 { @is_narrow(power(2, bits)) }

  if @is_exact() { return true }
  accuracy = @accuracy()

  accuracy >= bits
}

pub spec fn Interval.is_narrow(self, factor: Int) -> Bool {
  spread = (@high.value() - @low.value()) * factor
  spread == 0 or spread < @low.value() or spread < -@high.value()
}

// Returns how many leading bits the interval pins down, which is 0 if it doesn't even give a sign.
pub fn Interval.accuracy(self) -> Int {
  claim result == 0 or @is_narrow(power(2, result))

  if @has_zero() { return 0 }
  (shorter, lost) = (min(bit_length(@low), bit_length(@high)), bit_length(@width()))
  proof if shorter - 1 > lost {
    big.exponents_add(2, lost, shorter - 1 - lost)
    big.power_of_two_is_monotonic(shorter - 1, bit_length(@low) - 1)
    big.power_of_two_is_monotonic(shorter - 1, bit_length(@high) - 1)
  }

  max(shorter - 1 - lost, 0)
}

// Returns how many more bits to work with, if `used` left the interval short of `wanted`. Until it
// has a sign there's no telling how far short it is, so the answer is then to double.
pub fn Interval.shortfall(self, wanted: Size, used: Size) -> Size {
  if @has_zero() { used } else { wanted - @accuracy() + 16 }
}

pub fn bit_length(n: Integer) -> Int {
  claim result >= 0 and -power(2, result) < n.value() < power(2, result)
  claim result == 0 or power(2, result - 1) <= max(n.value(), -n.value())

  n.magnitude.bit_length()
}

spec fn is_floor(n: Int, x: Ratio) -> Bool { n * x.bottom <= x.top < (n + 1) * x.bottom }

// Returns n * 2^bits, rounded down.
pub fn shifted(n: Integer, bits: Int) -> Integer {
  claim is_floor(result.value(), scaled(n.value(), 2, bits))

  if bits >= 0 { n.shl(bits) } else { n.shr(-bits) }
}

// Returns an interval that has the polynomial's value at every number in x. It works in fixed
// point, with `precision` bits for the largest term, so cancellation takes from those bits.
pub fn enclose(coefficients: [Integer], x: Interval, precision: Size) -> Interval {
  require coefficients.any(coefficient => not coefficient.is_zero())
  claim every point: Ratio {
    if x.has(point) { result.has(value_at(coefficients, point)) }
  }

  length = x.length()
  if length == 0 { return exactly(coefficients[0], 0) }

  // Write x as y * 2^scale, so that |y| < 1. As a polynomial in y, and in units of 2^unit, every
  // coefficient is then below 2^precision.
  scale = length + x.exponent
  unit = largest_term_length(coefficients, scale) - precision
  spec grid = Grid { low: x.low.value(), high: x.high.value(), length, scale, unit, precision }
  proof big.power_of_two_is_monotonic(bit_length(x.low), length)
  proof big.power_of_two_is_monotonic(bit_length(x.high), length)
  var sum = Integer.from_int(0)
  for j, coefficient in reverse coefficients {
    carried = sum.mul(x.low).shr(length)
    added = shifted(coefficient, scale * j - unit)
    proof term_is_small(coefficient.value(), bit_length(coefficient), scale * j - unit, precision)
    proof step_keeps_track(sum.value(), carried.value(), added.value(), coefficients, j, grid)
    sum = carried.add(added)
  }

  // Each step rounded twice, by less than a unit, and multiplying by y never enlarges an error.
  // Across x, y moves by width / 2^length, and the slope is below size^2 * 2^precision.
  size = coefficients.size
  drift = shifted(x.width().mul_int(size).mul_int(size), precision - length)
  radius = drift.add_int(2 * size + 1)
  proof radius_is_enough(drift.value(), size, grid)
  bounds = Interval { low: sum.sub(radius), high: sum.add(radius), exponent: unit }
  prove every point: Ratio {
    if x.has(point) { bounds.has(value_at(coefficients, point)) }
  } by {
    sum_is_near_value(sum.value(), radius.value(), coefficients, grid, point)
  }

  bounds
}

// Returns the length in bits of the largest term at 2^scale.
fn largest_term_length(coefficients: [Integer], scale: Int) -> Int {
  claim every j, coefficient in coefficients {
    coefficient.value() == 0 or bit_length(coefficient) + scale * j <= result
  }

  var largest = Int.min_value()
  for j, coefficient in coefficients {
    if not coefficient.is_zero() { largest = max(largest, bit_length(coefficient) + scale * j) }
  }

  largest
}
