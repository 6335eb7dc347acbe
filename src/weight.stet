// Finds the weight at a root, correctly rounded.
import big { Integer }
import ./fraction { Fraction, is_positive }
import ./interval { Interval, bit_length, enclose }
import ./numeral { Digits, Numeral }
import ./orthogonal { Family }
import ./polynomial { term }
import ./root { Root }

// With this many bits beyond the printed ones, a weight's bounds nearly always round alike.
const guard_bits = 32

// Narrows bounds on the weight until both round to the same digits. `root` is one of the roots of
// `family.last`.
pub fn rounded(family: Family, edit root: Root, digits: Digits) -> Numeral {
  var wanted = numeral.bits_for(digits) + guard_bits, may_be_tie = true
  var precision = wanted + 2 * family.last.size
  loop {
    divisor = enclose_divisor(family, edit root, wanted, edit precision)
    low = numeral.rounded(family.weight_scale.over(divisor.upper()), digits, :half_even)
    high = numeral.rounded(family.weight_scale.over(divisor.lower()), digits, :half_even)
    if low.text == high.text { return low }

    // Narrowing would never end for a weight that's exactly halfway. The exact test is costly, so
    // it waits until the weight looks that way to more bits than the polynomial has.
    if may_be_tie and family.last.all(coefficient => bit_length(coefficient) < wanted) {
      tie = low.value.midpoint(high.value)
      if root.is_root_of(zero_where_weight_is(tie, family)) {
        return numeral.rounded(tie, digits, :half_even)
      }

      may_be_tie = false
    }

    precision += wanted
    wanted *= 2
  }
}

// Returns bounds on previous(root) * slope(root), to `wanted` bits. That they're positive is what
// proves the exact weight positive.
fn enclose_divisor(family: Family, edit root: Root, wanted: Size, edit precision: Int) -> Interval {
  loop {
    root.narrow(precision)
    divisor = enclose(family.previous, root.bounds, precision)
      .mul(enclose(family.slope, root.bounds, precision))

    if divisor.is_within(wanted) {
      if not is_positive(divisor.low) { panic("a weight isn't positive") }
      return divisor
    }

    precision += divisor.shortfall(wanted, precision)
  }
}

// Returns a polynomial that's 0 at just those roots that have this weight. The weight at a root is
// also associated(root) / slope(root), which gives a lower degree than the formula above.
fn zero_where_weight_is(weight: Fraction, family: Family) -> List<Integer> {
  associated = family.associated()
  slope_factor = weight.numerator.mul(associated.denominator)
  List.filled_by(family.slope.size, j => {
    term(weight.denominator, associated.numerators, j).sub(term(slope_factor, family.slope, j))
  })
}
