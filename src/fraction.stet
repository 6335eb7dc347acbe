// Exact fractions of any length, and how to read them from text.
import big { Integer }
import system
import ./content

// A fraction isn't kept in lowest terms, since a gcd costs far more than a product. So use
// `compare`, and not `==`, to ask whether two have the same value.
pub data Fraction { numerator: Integer, denominator: Integer } where is_positive(denominator)

pub fn is_positive(n: Integer) -> Bool {
  claim result == (n.value() > 0)

  not n.negative and not n.is_zero()
}

pub fn whole(take n: Integer) -> Fraction {
  Fraction { numerator: n, denominator: Integer.from_int(1) }
}

// Returns n * base^exponent.
pub fn scaled(n: Integer, base: Int, exponent: Int) -> Fraction {
  require base > 0

  factor = Integer.from_int(base).pow(exponent.abs())
  if exponent >= 0 { whole(n.mul(factor)) } else { Fraction { numerator: n, denominator: factor } }
}

pub fn Fraction.sign(self) -> Int { @numerator.sign() }

pub fn Fraction.abs(self) -> Fraction {
  Fraction { numerator: @numerator.abs(), denominator: @denominator }
}

pub fn Fraction.sub(self, other: Fraction) -> Fraction {
  Fraction {
    numerator: @numerator.mul(other.denominator).sub(other.numerator.mul(@denominator)),
    denominator: @denominator.mul(other.denominator),
  }
}

pub fn Fraction.mul(self, other: Fraction) -> Fraction {
  Fraction {
    numerator: @numerator.mul(other.numerator),
    denominator: @denominator.mul(other.denominator),
  }
}

pub fn Fraction.over(self, divisor: Fraction) -> Fraction {
  require is_positive(divisor.numerator)

  @mul(Fraction { numerator: divisor.denominator, denominator: divisor.numerator })
}

pub fn Fraction.midpoint(self, other: Fraction) -> Fraction {
  Fraction {
    numerator: @numerator.mul(other.denominator).add(other.numerator.mul(@denominator)),
    denominator: @denominator.mul(other.denominator).shl(1),
  }
}

// Returns -1, 0 or 1, as this is less than, equal to or greater than `other`.
pub fn Fraction.compare(self, other: Fraction) -> Int {
  claim (result < 0) == is_below(self, other)
  claim (result > 0) == is_below(other, self)

  @numerator.mul(other.denominator).compare(other.numerator.mul(@denominator))
}

pub spec fn is_below(a: Fraction, b: Fraction) -> Bool {
  a.numerator.value() * b.denominator.value() < b.numerator.value() * a.denominator.value()
}

// Writes the fraction in lowest terms, in a form that `parse` reads.
pub fn Fraction.exact_text(self) -> Text {
  divisor = @numerator.magnitude.gcd(@denominator.magnitude).to_integer()
  top = content.divide_exactly(@numerator, divisor)
  if divisor == @denominator { return "{top}" }
  "{top}/{content.divide_exactly(@denominator, divisor)}"
}

// Reads a fraction of whole numbers, such as -3/4, or a decimal, such as 12, .25 or 1.5e-6.
pub fn parse(text: Str) -> Fraction? {
  (top, some(bottom)) = text.cut('/') else return parse_decimal(text)
  numerator = try Integer.parse_decimal(top, system.no_limit)
  denominator = (try big.Nat.parse_decimal(bottom, system.no_limit)).to_integer()
  if denominator.is_zero() { return none }
  Fraction { numerator, denominator }
}

fn parse_decimal(text: Str) -> Fraction? {
  (mantissa, exponent_text) = text.cut(if text.has('E') { 'E' } else { 'e' })
  exponent = try i32.of(try (exponent_text else "0").to_int())
  (before_point, after_point) = mantissa.cut('.')
  places = after_point else ""
  if not places.bytes.all(byte => byte.is_digit()) { return none }
  digits = try Integer.parse_decimal("{before_point}{places}", system.no_limit)
  scaled(digits, 10, Int(exponent) - places.size)
}
