// How numbers are written, and what they then stand for. Claims use this to say what a text means
// without asking the code that reads it. None of it is in the built program.

import ./literal { Form }
import ./ratio { Ratio }

// The text is a way to write this number.
pub spec fn denotes(text: [u8], value: Ratio) -> Bool {
  opaque
  (any written: Quotient { written.spells(text) and written.value() == value })
    or (any written: DecimalNumber { written.spells(text) and written.value() == value })
}

pub spec fn is_number(text: [u8]) -> Bool {
  any value: Ratio { denotes(text, value) }
}

// The text is a decimal, and the exponent that's written in it is further from 0 than `limit`.
pub spec fn has_exponent_beyond(text: [u8], limit: Int) -> Bool {
  opaque
  any written: DecimalNumber {
    written.spells(text) and not -limit <= (parsed_int(written.exponent) else 0) <= limit
  }
}

// The text is a fraction, or a decimal that's written with so many significant digits.
pub spec fn has_form(text: [u8], form: Form) -> Bool {
  opaque
  (form is :fraction) == text.has('/') and every written: DecimalNumber {
    if written.spells(text) { form is :decimal(count) and count == written.digit_count() }
  }
}

// A fraction of whole numbers, such as -3/4.
pub spec data Quotient { sign: List<u8>, top: List<u8>, bottom: List<u8> }

// A decimal, such as 12, .25 or -1.5e-6. The parts that aren't written are empty.
pub spec data DecimalNumber {
  sign: List<u8>,
  whole: List<u8>,
  point: List<u8>,
  places: List<u8>,
  mark: List<u8>,
  exponent: List<u8>,
}

pub spec fn Quotient.spells(self, text: [u8]) -> Bool {
  text == @sign + @top + ['/'] + @bottom
    and is_sign(@sign)
    and are_digits(@top)
    and @top.size > 0
    and are_digits(@bottom)
    and value_of_digits(@bottom, 10) > 0
}

pub spec fn Quotient.value(self) -> Ratio {
  Ratio {
    top: signed(@sign, value_of_digits(@top, 10)),
    bottom: max(value_of_digits(@bottom, 10), 1),
  }
}

pub spec fn DecimalNumber.spells(self, text: [u8]) -> Bool {
  text == @sign + @whole + @point + @places + @mark + @exponent
    and is_sign(@sign)
    and are_digits(@whole)
    and are_digits(@places)
    and @whole.size + @places.size > 0
    and (@point == ['.'] or @point == [] and @places == [])
    and if @mark == [] {
      @exponent == []
    } else {
      (@mark == ['e'] or @mark == ['E']) and parsed_int(@exponent) is not none
    }
}

// All the digits as one whole number, times the power of ten that the last of them stands for.
pub spec fn DecimalNumber.value(self) -> Ratio {
  figures = signed(@sign, value_of_digits(@whole + @places, 10))
  ratio.scaled(figures, 10, (parsed_int(@exponent) else 0) - @places.size)
}

// How many digits there are from the first that isn't 0 to the last before any exponent.
pub spec fn DecimalNumber.digit_count(self) -> Int {
  figures = @whole + @places
  first = figures.find_where(c => c != '0') else return 0
  figures.size - first
}

pub spec fn is_sign(text: [u8]) -> Bool { text == [] or text == ['+'] or text == ['-'] }

pub spec fn signed(sign: [u8], size: Int) -> Int {
  if sign == ['-'] { -size } else { size }
}

pub spec fn are_digits(text: [u8]) -> Bool {
  every c in text { '0' <= c <= '9' }
}

pub proof fn printed_ratio_is_denoted(x: Ratio) {
  claim denotes(signed_decimal(x.top) + ['/'] + decimal(x.bottom), x)
  claim if x.bottom == 1 { denotes(signed_decimal(x.top), x) }

  sign: List<u8> = if x.top < 0 { ['-'] } else { [] }
  size = max(x.top, -x.top)
  decimal_back(size)
  decimal_back(x.bottom)
  quotient = Quotient { sign, top: decimal(size), bottom: decimal(x.bottom) }
  prove quotient.spells(signed_decimal(x.top) + ['/'] + decimal(x.bottom)) and quotient.value() == x
  whole = DecimalNumber {
    sign,
    whole: decimal(size),
    point: [],
    places: [],
    mark: [],
    exponent: [],
  }

  prove whole.spells(signed_decimal(x.top)) and whole.value() == Ratio { ..x, bottom: 1 }
}
