// Exact fractions of any length, and how to read them from text.
import big { Integer }
import system
import ./content
import ./notation { DecimalNumber, Quotient, are_digits, denotes, signed }
import ./ratio { Ratio, ratio_of }

// A fraction isn't kept in lowest terms, since a gcd costs far more than a product. So use
// `compare`, and not `==`, to ask whether two have the same value.
pub data Fraction { numerator: Integer, denominator: Integer } where is_positive(denominator)

pub fn is_positive(n: Integer) -> Bool {
  claim result == (n.value() > 0)

  not n.negative and not n.is_zero()
}

pub fn whole(take n: Integer) -> Fraction {
  Fraction { numerator: n, denominator: Integer.from_int(1) }
}

// Returns n * base^exponent.
pub fn scaled(n: Integer, base: Int, exponent: Int) -> Fraction {
  require base > 0
  claim ratio_of(result) == ratio.scaled(n.value(), base, exponent)

  factor = Integer.from_int(base).pow(exponent.abs())
  if exponent >= 0 { whole(n.mul(factor)) } else { Fraction { numerator: n, denominator: factor } }
}

pub fn Fraction.sign(self) -> Int {
  claim (result < 0) == (@numerator.value() < 0) and (result > 0) == (@numerator.value() > 0)

  @numerator.sign()
}

pub fn Fraction.abs(self) -> Fraction {
  Fraction { numerator: @numerator.abs(), denominator: @denominator }
}

pub fn Fraction.sub(self, other: Fraction) -> Fraction {
  Fraction {
    numerator: @numerator.mul(other.denominator).sub(other.numerator.mul(@denominator)),
    denominator: @denominator.mul(other.denominator),
  }
}

pub fn Fraction.mul(self, other: Fraction) -> Fraction {
  Fraction {
    numerator: @numerator.mul(other.numerator),
    denominator: @denominator.mul(other.denominator),
  }
}

pub fn Fraction.over(self, divisor: Fraction) -> Fraction {
  require is_positive(divisor.numerator)

  @mul(Fraction { numerator: divisor.denominator, denominator: divisor.numerator })
}

pub fn Fraction.midpoint(self, other: Fraction) -> Fraction {
  Fraction {
    numerator: @numerator.mul(other.denominator).add(other.numerator.mul(@denominator)),
    denominator: @denominator.mul(other.denominator).shl(1),
  }
}

// Returns -1, 0 or 1, as this is less than, equal to or greater than `other`.
pub fn Fraction.compare(self, other: Fraction) -> Int {
  claim (result < 0) == is_below(self, other)
  claim (result > 0) == is_below(other, self)

  @numerator.mul(other.denominator).compare(other.numerator.mul(@denominator))
}

pub spec fn is_below(a: Fraction, b: Fraction) -> Bool {
  a.numerator.value() * b.denominator.value() < b.numerator.value() * a.denominator.value()
}

// Writes the fraction in lowest terms, in a form that `parse` reads.
pub fn Fraction.exact_text(self) -> Text {
  claim any value: Ratio {
    denotes(result, value) and ratio.is_equal(value, ratio_of(self))
  }

  divisor = @numerator.magnitude.gcd(@denominator.magnitude).to_integer()
  top = content.divide_exactly(@numerator, divisor)
  bottom = content.divide_exactly(@denominator, divisor)
  spec lowest = Ratio { top: top.value(), bottom: bottom.value() }
  proof notation.printed_ratio_is_denoted(lowest)
  if bottom == Integer.from_int(1) { top.decimal() } else { "{top.decimal()}/{bottom.decimal()}" }
}

// Reads a fraction of whole numbers, such as -3/4, or a decimal, such as 12, .25 or 1.5e-6.
pub fn parse(text: Str) -> Fraction? {
  // Every number is read as what it stands for, and nothing else is read.
  claim every value: Ratio {
    denotes(text, value) == (result is some(x) and ratio_of(x) == value)
  }

  claim if result is some(x) { denotes(text, ratio_of(x)) }

  if text.has('/') { parse_quotient(text) } else { parse_decimal(text) }
}

fn parse_quotient(text: Str) -> Fraction? {
  claim every written: Quotient {
    if written.spells(text) { result is some(x) and ratio_of(x) == written.value() }
  }

  claim if result is not none {
    any written: Quotient { written.spells(text) }
  }

  (sign, unsigned) = cut_sign(text)
  (top, some(bottom)) = unsigned.cut('/') else return none
  numerator = try parse_digits(sign, top)
  denominator = try parse_digits("", bottom)
  if denominator.is_zero() { return none }
  spec written = Quotient { sign: sign.bytes, top: top.bytes, bottom: bottom.bytes }
  prove written.spells(text)
  Fraction { numerator, denominator }
}

fn parse_decimal(text: Str) -> Fraction? {
  claim every written: DecimalNumber {
    if written.spells(text) { result is some(x) and ratio_of(x) == written.value() }
  }

  claim if result is not none {
    any written: DecimalNumber { written.spells(text) }
  }

  (sign, unsigned) = cut_sign(text)
  mark: Ascii = if text.has('E') { 'E' } else { 'e' }
  (mantissa, exponent_text) = unsigned.cut(mark)
  exponent = try i32.of(try (exponent_text else "0").to_int())
  (before_point, after_point) = mantissa.cut('.')
  places = after_point else ""
  figures = try parse_digits(sign, "{before_point}{places}")
  prove every written: DecimalNumber {
    if written.spells(text) {
      written.whole + written.places == before_point.bytes + places.bytes
        and written.sign == sign
        and written.places == places
        and (parsed_int(written.exponent) else 0) == exponent
    }
  } by {
    prove written.sign == sign
    prove unsigned
      == written.whole + written.point + written.places + written.mark + written.exponent
    cut_join(written.whole + written.point + written.places, mark, written.exponent)
    prove mantissa == written.whole + written.point + written.places
    cut_join(written.whole, '.', written.places)
  }

  spec written = DecimalNumber {
    sign: sign.bytes,
    whole: before_point.bytes,
    point: if after_point is none { [] } else { ['.'] },
    places: places.bytes,
    mark: if exponent_text is none { [] } else { [mark] },
    exponent: (exponent_text else "").bytes,
  }

  prove written.spells(text)
  scaled(figures, 10, Int(exponent) - places.size)
}

fn cut_sign(text: Str) -> (Str, Str) {
  from text

  size = if text.starts_with("-") or text.starts_with("+") { 1 } else { 0 }
  (text[..size], text[size..])
}

fn parse_digits(sign: Str, digits: Str) -> Integer? {
  claim (result is not none) == (digits.size > 0 and are_digits(digits))
  claim if result is some(n) { n.value() == signed(sign, value_of_digits(digits, 10)) }

  Integer.from_sign_and_magnitude(sign == "-", try big.Nat.parse_decimal(digits, system.no_limit))
}
