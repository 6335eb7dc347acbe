// Numbers as they're printed: rounded to some count of significant digits.
import big { Integer, power }
import ./fraction { Fraction }
import ./notation { DecimalNumber, are_digits, denotes, is_sign, signed }
import ./ratio { Ratio, is_at_most, is_equal, is_less, magnitude, ratio_of, scaled }
import ./significant { Figures, are_rounded, has_whole_digits, in_units, is_rounded }

part proofs/numeral

// A count of significant digits.
pub type Digits = Int where it >= 1

// A printed number. Its value is read back from its text, so whatever is worked out from the value
// holds for the digits that the user sees.
pub type Numeral { pub readonly text: Text, pub readonly value: Fraction }
  claim denotes(@text, ratio_of(@value))

pub fn rounded(exact: Fraction, digits: Digits, rounding: Round) -> Numeral {
  claim is_rounded(ratio_of(result.value), ratio_of(exact), digits, rounding)

  if exact.sign() == 0 {
    spec zero = DecimalNumber {
      sign: [],
      whole: ['0'],
      point: [],
      places: [],
      mark: [],
      exponent: [],
    }

    prove zero.spells("0") and denotes("0", zero.value())
    return read_back("0")
  }

  exponent = leading_exponent(exact) + 1 - digits
  units = exact.mul(power_of_ten(-exponent))
  significand =
    units.numerator.div_rounded(units.denominator, rounding) else panic("a denominator is never 0")

  spec figures = Figures { significand: significand.value(), exponent }
  proof leading_digit_sets_units(ratio_of(exact), exponent, digits)
  prove ratio_of(units) == in_units(ratio_of(exact), exponent)
  proof significand_is_in_range(figures.significand, ratio_of(units), digits, rounding)
  read_back(spelled(significand, exponent, digits))
}

fn read_back(take text: Text) -> Numeral {
  claim every value: Ratio {
    if denotes(text, value) { ratio_of(result.value) == value }
  }

  value = fraction.parse(text) else panic("a printed number can be read")
  Numeral { text, value }
}

// Returns a number of bits that's as precise as `digits` decimal digits. 2^10 is just above 10^3.
pub fn bits_for(digits: Digits) -> Int {
  claim result > 0 and power(2, result) >= power(10, digits)

  bits = (digits * 10).ceil_div(3)
  proof bits_are_enough(bits, digits)
  bits
}

// Writes significand * 10^exponent.
fn spelled(significand: Integer, exponent: Int, digits: Digits) -> Text {
  proved require power(10, digits - 1) <= significand.magnitude.value() <= power(10, digits)
  claim any value: Ratio {
    denotes(result, value) and is_equal(value, scaled(significand.value(), 10, exponent))
  }

  // Rounding 9.99 up gives 10.0, which has a digit too many and a larger exponent.
  figures = significand.magnitude.decimal()
  leading =
    i32.of(exponent + figures.size - 1) else panic("a number's exponent is too large to read back")

  proof only_a_zero_is_dropped(significand.magnitude.value(), digits)
  sign = if significand.negative { "-" } else { "" }
  proof ratio.same_in_smaller_units(
    signed(sign, value_of_digits(figures[..digits], 10)),
    10,
    leading + 1 - digits,
    figures.size - digits,
  )
  with_point(sign, figures[..digits], leading)
}

// Returns floor(log10(|x|)), for an x that isn't 0.
pub fn leading_exponent(x: Fraction) -> Int {
  claim is_at_most(scaled(1, 10, result), magnitude(ratio_of(x)))
  claim is_less(magnitude(ratio_of(x)), scaled(1, 10, result + 1))

  bits_below = x.numerator.magnitude.bit_length() - x.denominator.magnitude.bit_length() - 1
  var exponent = (F64(bits_below) / F64(10).log2()).floor().to_int() else panic("it's finite")

  // The float is only a first guess.
  size = x.abs()
  while size.compare(power_of_ten(exponent)) < 0 { exponent -= 1 }
  while size.compare(power_of_ten(exponent + 1)) >= 0 {
    invariant is_at_most(scaled(1, 10, exponent), ratio_of(size))

    exponent += 1
  }

  exponent
}

fn power_of_ten(exponent: Int) -> Fraction {
  claim ratio_of(result) == scaled(1, 10, exponent)

  fraction.scaled(Integer.from_int(1), 10, exponent)
}

// Writes figures whose first stands for 10^exponent. As with C's %g, the exponent is only written
// for a small number, or one that would need zeros that aren't significant.
fn with_point(sign: Str, figures: Str, exponent: i32) -> Text {
  proved require is_sign(sign), are_digits(figures), figures.size > 0
  claim denotes(
    result,
    scaled(signed(sign, value_of_digits(figures, 10)), 10, exponent + 1 - figures.size),
  )

  if -4 <= exponent < 0 {
    zeros = "0".repeat(-exponent)
    proof zeros_add_nothing(zeros, figures)
    point_after(sign, "{zeros}{figures}", 1, none)
  } else if 0 <= exponent < figures.size {
    point_after(sign, figures, Int(exponent) + 1, none)
  } else {
    point_after(sign, figures, 1, exponent)
  }
}

fn point_after(sign: Str, figures: Str, count: Int, exponent: i32?) -> Text {
  proved require is_sign(sign), are_digits(figures), 0 < count <= figures.size
  claim denotes(
    result,
    scaled(
      signed(sign, value_of_digits(figures, 10)),
      10,
      (exponent else 0) + count - figures.size,
    ),
  )

  point = if count < figures.size { "." } else { "" }
  (mark, power_text) = if exponent is some(n) { ("e", "{n}") } else { ("", "") }
  text = "{sign}{figures[..count]}{point}{figures[count..]}{mark}{power_text}"
  spec written = DecimalNumber {
    sign: sign.bytes,
    whole: figures.bytes[..count],
    point: point.bytes,
    places: figures.bytes[count..],
    mark: mark.bytes,
    exponent: power_text.bytes,
  }

  proof int_reads_back(exponent else 0, 0)
  prove written.whole + written.places == figures
  prove written.spells(text)
  prove denotes(text, written.value())
  text
}
