// What moments may have been before they were rounded. A choice of one value for each moment is a
// possible set.
import big { Integer }
import ./fraction { Fraction }
import ./input { Moments }
import ./numeral { Digits }

// A moment as it's written, and the ends of what it may have been.
pub data Moment { written: Fraction, low: Fraction, high: Fraction }

// Each decimal may be off by half a unit in the last of this many significant digits.
pub fn before_rounding(moments: Moments, digits: Digits) -> List<Moment> {
  List.filled_by(
    moments.values.size,
    k => widened(moments.values[k], moments.is_decimal[k], digits),
  )
}

fn widened(written: Fraction, is_decimal: Bool, digits: Digits) -> Moment {
  if not is_decimal or written.sign() == 0 {
    return Moment { written, low: written, high: written }
  }

  half_unit = fraction.scaled(Integer.from_int(5), 10, numeral.leading_exponent(written) - digits)
  Moment { written, low: written.sub(half_unit), high: written.add(half_unit) }
}

// For sizes above 0, every point rises with each moment of odd order, and falls with each of even
// order. So one possible set has every point at its least, and one has every point at its most.
pub type Extreme = least | most

pub fn extreme_set(moments: [Moment], extreme: Extreme) -> List<Fraction> {
  List.filled_by(moments.size, order => {
    if (order % 2 == 1) == (extreme is :most) { moments[order].high } else { moments[order].low }
  })
}

pub fn written_set(moments: [Moment]) -> List<Fraction> { moments.map(moment => moment.written) }
