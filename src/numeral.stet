// Numbers as they're printed: rounded to some count of significant digits.
import big { Integer }
import ./fraction { Fraction }
import ./notation { denotes }
import ./ratio { ratio_of }

// A count of significant digits.
pub type Digits = Int where it >= 1

// A printed number. Its value is read back from its text, so whatever is worked out from the value
// holds for the digits that the user sees.
pub type Numeral { pub readonly text: Text, pub readonly value: Fraction }
  claim denotes(@text, ratio_of(@value))

pub fn rounded(exact: Fraction, digits: Digits, rounding: Round) -> Numeral {
  text = if exact.sign() == 0 { "0" } else { rounded_text(exact, digits, rounding) }
  value = fraction.parse(text) else panic("a number's exponent is too large to read back")
  Numeral { text, value }
}

// Returns a number of bits that's as precise as `digits` decimal digits. log2(10) is just below
// 3.322.
pub fn bits_for(digits: Digits) -> Int { (digits * 3322).ceil_div(1000) }

fn rounded_text(exact: Fraction, digits: Digits, rounding: Round) -> Text {
  exponent = leading_exponent(exact)
  shifted = exact.mul(power_of_ten(digits - 1 - exponent))
  significand = shifted.numerator.div_rounded(shifted.denominator, rounding)
    else panic("a denominator is never 0")

  // Rounding 9.99 up gives 10.0, which has a digit too many and a larger exponent.
  figures = significand.magnitude.decimal()
  sign = if significand.negative { "-" } else { "" }
  "{sign}{with_point(figures[..digits], exponent + figures.size - digits)}"
}

// Returns floor(log10(|x|)), for an x that isn't 0.
fn leading_exponent(x: Fraction) -> Int {
  bits_below = x.numerator.magnitude.bit_length() - x.denominator.magnitude.bit_length() - 1
  estimate = (F64(bits_below) / F64(10).log2()).floor().to_int() else panic("it's finite")

  // One is taken off in case the float was rounded up.
  var exponent = estimate - 1
  magnitude = x.abs()
  while magnitude.compare(power_of_ten(exponent + 1)) >= 0 { exponent += 1 }
  exponent
}

fn power_of_ten(exponent: Int) -> Fraction { fraction.scaled(Integer.from_int(1), 10, exponent) }

// Writes figures whose first stands for 10^exponent. As with C's %g, the exponent is only written
// for a small number, or one that would need zeros that aren't significant.
fn with_point(figures: Str, exponent: Int) -> Text {
  if -4 <= exponent < 0 { return "0.{"0".repeat(-exponent - 1)}{figures}" }
  if 0 <= exponent < figures.size { return point_after(figures, exponent + 1) }
  "{point_after(figures, 1)}e{exponent}"
}

fn point_after(figures: Str, count: Int) -> Text {
  if count == figures.size { figures } else { "{figures[..count]}.{figures[count..]}" }
}
