// Reads a number in two steps. Checking its text is always quick, and working out its value may not
// be.
import big { Integer }
import system
import ./fraction { Fraction }
import ./notation {
  DecimalNumber, Quotient, are_digits, denotes, has_exponent_beyond, has_form, is_number, signed,
}
import ./ratio { Ratio, ratio_of }

// The parts of a number's text, which has been checked.
pub type Literal =
  | quotient(sign: Str, top: Str, bottom: Str)
  | decimal(sign: Str, whole: Str, places: Str, exponent: Int)

// How a number is written. A decimal's count is of its significant digits.
pub type Form = fraction | decimal(digit_count: Size)

pub type Flaw = not_a_number | large_exponent

pub fn scan(text: Str, max_exponent: Size) -> Literal {
  from text

  // Every number is taken for what it stands for, unless its exponent is too large.
  claim (fails :not_a_number) == not is_number(text)
  claim (fails :large_exponent) == has_exponent_beyond(text, max_exponent)
  claim if succeeds {
    every value: Ratio { denotes(text, value) == (value == result.ratio()) }
  }

  claim if succeeds { has_form(text, result.form()) }

  if text.has('/') { scan_quotient(text) } else { scan_decimal(text, max_exponent) }
}

pub fn Literal.form(self) -> Form {
  :decimal(_, whole, places, _) = self else return :fraction
  before_point = whole.trim_start_chars("0").size
  after_point = if before_point > 0 { places.size } else { places.trim_start_chars("0").size }
  :decimal(before_point + after_point)
}

pub fn Literal.value(self) -> Fraction {
  claim ratio_of(result) == @ratio()

  match self {
    :quotient(sign, top, bottom) => Fraction {
      numerator: integer(sign, top),
      denominator: integer("", bottom),
    }
    :decimal(sign, whole, places, exponent) =>
      fraction.scaled(integer(sign, "{whole}{places}"), 10, exponent - places.size)
  }
}

// This takes the list, so that a long one is freed before its values are used.
pub fn values(take numbers: List<Literal>) -> List<Fraction> {
  claim result.size == numbers.size
    and every i in 0..result.size { ratio_of(result[i]) == numbers[i].ratio() }

  numbers.map(number => number.value())
}

pub spec fn Literal.ratio(self) -> Ratio {
  match self {
    :quotient(sign, top, bottom) =>
      Quotient { sign: sign.bytes, top: top.bytes, bottom: bottom.bytes }.value()
    :decimal(sign, whole, places, exponent) => ratio.scaled(
      signed(sign, value_of_digits(whole.bytes + places.bytes, 10)),
      10,
      exponent - places.size,
    )
  }
}

fn scan_quotient(text: Str) -> Literal {
  from text
  claim every written: Quotient {
    if written.spells(text) { succeeds and result.ratio() == written.value() }
  }

  claim if succeeds {
    any written: Quotient { written.spells(text) }
  } else {
    fails :not_a_number
  }

  (sign, unsigned) = cut_sign(text)
  (top, some(bottom)) = unsigned.cut('/') else fail Flaw.not_a_number
  if top.is_empty() or not has_only_digits(top) or not has_only_digits(bottom) {
    fail Flaw.not_a_number
  }

  proof only_zeros_make_zero(bottom)
  if bottom.bytes.all(digit => digit == '0') { fail Flaw.not_a_number }
  spec written = Quotient { sign: sign.bytes, top: top.bytes, bottom: bottom.bytes }
  prove written.spells(text)
  :quotient(sign, top, bottom)
}

fn scan_decimal(text: Str, max_exponent: Size) -> Literal {
  from text
  claim every written: DecimalNumber {
    if written.spells(text) {
      if -max_exponent <= (parsed_int(written.exponent) else 0) <= max_exponent {
        succeeds and result.ratio() == written.value()
      } else {
        fails :large_exponent
      }
    }
  }

  claim fails :not_a_number or any written: DecimalNumber { written.spells(text) }

  (sign, unsigned) = cut_sign(text)
  mark: Ascii = if text.has('E') { 'E' } else { 'e' }
  (mantissa, exponent_text) = unsigned.cut(mark)
  (whole, after_point) = mantissa.cut('.')
  places = after_point else ""
  prove every written: DecimalNumber {
    if written.spells(text) {
      written.whole == whole
        and written.sign == sign
        and written.places == places
        and parsed_int(exponent_text else "0") == some(parsed_int(written.exponent) else 0)
    }
  } by {
    prove written.sign == sign
    prove unsigned
      == written.whole + written.point + written.places + written.mark + written.exponent
    cut_join(written.whole + written.point + written.places, mark, written.exponent)
    prove mantissa == written.whole + written.point + written.places
    cut_join(written.whole, '.', written.places)
  }

  if whole.size + places.size == 0 or not has_only_digits(whole) or not has_only_digits(places) {
    fail Flaw.not_a_number
  }

  spec written = DecimalNumber {
    sign: sign.bytes,
    whole: whole.bytes,
    point: if after_point is none { [] } else { ['.'] },
    places: places.bytes,
    mark: if exponent_text is none { [] } else { [mark] },
    exponent: (exponent_text else "").bytes,
  }

  prove if parsed_int(exponent_text else "0") is not none { written.spells(text) }
  :decimal(sign, whole, places, scan_exponent(exponent_text else "0", max_exponent))
}

fn scan_exponent(text: Str, limit: Size) -> Int {
  claim match parsed_int(text) {
    none => fails :not_a_number
    some(n) => if -limit <= n <= limit { succeeds and result == n } else { fails :large_exponent }
  }

  exponent = text.parse_int() catch e {
    fail if e is :malformed { Flaw.not_a_number } else { Flaw.large_exponent }
  }

  if not -limit <= exponent <= limit { fail Flaw.large_exponent }
  exponent
}

fn cut_sign(text: Str) -> (Str, Str) {
  from text

  size = if text.starts_with("-") or text.starts_with("+") { 1 } else { 0 }
  (text[..size], text[size..])
}

fn has_only_digits(text: Str) -> Bool {
  claim result == are_digits(text)

  text.bytes.all(c => c.is_digit())
}

fn integer(sign: Str, digits: Str) -> Integer {
  claim result.value() == signed(sign, value_of_digits(digits, 10))

  magnitude = big.Nat.parse_decimal(digits, system.no_limit) else panic("the digits were checked")
  Integer.from_sign_and_magnitude(sign == "-", magnitude)
}

proof fn only_zeros_make_zero(digits: [u8]) {
  require are_digits(digits)
  claim (value_of_digits(digits, 10) > 0) == any digit in digits { digit != '0' }
  decreases digits.size

  if digits.size > 0 { only_zeros_make_zero(digits[..digits.size - 1]) }
}
