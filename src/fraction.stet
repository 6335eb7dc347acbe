// Exact fractions of any length, and how to read them from text.
import big { Integer }
import ./content
import ./literal
import ./notation { denotes, has_exponent_beyond }
import ./ratio { Ratio, ratio_of }

// A printed number's exponent fits in 32 bits.
const max_exponent = (1 << 31) - 1

// A fraction isn't kept in lowest terms, since a gcd costs far more than a product. So use
// `compare`, and not `==`, to ask whether two have the same value.
pub data Fraction { numerator: Integer, denominator: Integer } where is_positive(denominator)

pub fn is_positive(n: Integer) -> Bool {
  claim result == (n.value() > 0)

  not n.negative and not n.is_zero()
}

pub fn whole(take n: Integer) -> Fraction {
  Fraction { numerator: n, denominator: Integer.from_int(1) }
}

// Returns n * base^exponent.
pub fn scaled(n: Integer, base: Int, exponent: Int) -> Fraction {
  require base > 0
  claim ratio_of(result) == ratio.scaled(n.value(), base, exponent)

  factor = Integer.from_int(base).pow(exponent.abs())
  if exponent >= 0 { whole(n.mul(factor)) } else { Fraction { numerator: n, denominator: factor } }
}

pub fn Fraction.sign(self) -> Int {
  claim (result < 0) == (@numerator.value() < 0) and (result > 0) == (@numerator.value() > 0)

  @numerator.sign()
}

pub fn Fraction.abs(self) -> Fraction {
  Fraction { numerator: @numerator.abs(), denominator: @denominator }
}

pub fn Fraction.add(self, other: Fraction) -> Fraction {
  Fraction {
    numerator: @numerator.mul(other.denominator).add(other.numerator.mul(@denominator)),
    denominator: @denominator.mul(other.denominator),
  }
}

pub fn Fraction.sub(self, other: Fraction) -> Fraction {
  Fraction {
    numerator: @numerator.mul(other.denominator).sub(other.numerator.mul(@denominator)),
    denominator: @denominator.mul(other.denominator),
  }
}

pub fn Fraction.mul(self, other: Fraction) -> Fraction {
  Fraction {
    numerator: @numerator.mul(other.numerator),
    denominator: @denominator.mul(other.denominator),
  }
}

pub fn Fraction.over(self, divisor: Fraction) -> Fraction {
  require is_positive(divisor.numerator)

  @mul(Fraction { numerator: divisor.denominator, denominator: divisor.numerator })
}

pub fn Fraction.midpoint(self, other: Fraction) -> Fraction {
  Fraction { numerator, denominator } = @add(other)
  Fraction { numerator, denominator: denominator.shl(1) }
}

// Returns -1, 0 or 1, as this is less than, equal to or greater than `other`.
pub fn Fraction.compare(self, other: Fraction) -> Int {
  claim (result < 0) == is_below(self, other)
  claim (result > 0) == is_below(other, self)

  @numerator.mul(other.denominator).compare(other.numerator.mul(@denominator))
}

pub spec fn is_below(a: Fraction, b: Fraction) -> Bool {
  a.numerator.value() * b.denominator.value() < b.numerator.value() * a.denominator.value()
}

// Writes the fraction in lowest terms, in a form that `parse` reads.
pub fn Fraction.exact_text(self) -> Text {
  claim any value: Ratio {
    denotes(result, value) and ratio.is_equal(value, ratio_of(self))
  }

  divisor = @numerator.magnitude.gcd(@denominator.magnitude).to_integer()
  top = content.divide_exactly(@numerator, divisor)
  bottom = content.divide_exactly(@denominator, divisor)
  spec lowest = Ratio { top: top.value(), bottom: bottom.value() }
  proof notation.printed_ratio_is_denoted(lowest)
  if bottom == Integer.from_int(1) { top.decimal() } else { "{top.decimal()}/{bottom.decimal()}" }
}

// Reads a fraction of whole numbers, such as -3/4, or a decimal, such as 12, .25 or 1.5e-6. A large
// exponent can take hours, so give text from outside to `literal.scan`, with a lower limit.
pub fn parse(text: Str) -> Fraction? {
  // Every number is read as what it stands for, and nothing else is read.
  claim every value: Ratio {
    (denotes(text, value) and not has_exponent_beyond(text, max_exponent))
      == (result is some(x) and ratio_of(x) == value)
  }

  claim if result is some(x) { denotes(text, ratio_of(x)) }

  number = literal.scan(text, max_exponent) catch _ { return none }
  number.value()
}
