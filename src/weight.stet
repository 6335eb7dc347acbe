// Finds the weight at a root, correctly rounded.
import big { Integer }
import ./factors { Whole }
import ./fraction { Fraction, is_positive }
import ./interval { Interval, bit_length, enclose }
import ./lagrange { associated_at }
import ./numeral { Digits, Numeral }
import ./orthogonal { Family }
import ./polynomial { term, value_at }
import ./products { value_of, values_of }
import ./ratio { Ratio, is_between, over, ratio_of, times }
import ./root { Root, share_root }
import ./significant { is_rounded }

part proofs/weight

// With this many bits beyond the printed ones, a weight's bounds nearly always round alike.
const guard_bits = 32

// The exact weight at the root in `around` is above 0, and rounds to `printed`.
pub spec fn is_weight(printed: Ratio, family: Family, around: Interval, digits: Int) -> Bool {
  opaque
  any low: Ratio, high: Ratio {
    low.top > 0
      and bound_weight(low, high, family, around)
      and (is_rounded(printed, low, digits, :half_even)
          and is_rounded(printed, high, digits, :half_even)
        or any exact: Ratio {
          is_exact_weight(exact, family, around) and is_rounded(printed, exact, digits, :half_even)
        })
  }
}

// The formula's value is from `low` to `high` all across `around`. That keeps the slope away from
// 0, so there's no second root in it.
spec fn bound_weight(low: Ratio, high: Ratio, family: Family, around: Interval) -> Bool {
  every x: Ratio {
    if around.has(x) {
      divisor_at(family, x).top > 0
        and is_between(over(ratio_of(family.weight_scale), divisor_at(family, x)), low, high)
    }
  }
}

spec fn divisor_at(family: Family, x: Ratio) -> Ratio {
  times(value_at(family.previous, x), value_at(family.slope, x))
}

spec fn is_exact_weight(weight: Ratio, family: Family, around: Interval) -> Bool {
  any gap: List<Integer> {
    is_gap(gap, weight, family) and share_root(family.last, gap, around)
  }
}

// The polynomial is a multiple of associated - weight * slope.
spec fn is_gap(gap: [Integer], weight: Ratio, family: Family) -> Bool {
  (last, slope, moments) = (values_of(family.last), values_of(family.slope), family.moments)
  every x: Whole {
    value_of(values_of(gap), x.value)
      == weight.bottom * associated_at(last, moments.numerators, 0, x.value)
        - weight.top * moments.denominator.value() * value_of(slope, x.value)
  }
}

// Narrows bounds on the weight until both round to the same digits. `root` is one of the roots of
// `family.last`.
pub fn rounded(family: Family, edit root: Root, digits: Digits) -> Numeral {
  proved require root.coefficients == family.last
  claim root.coefficients == family.last
  claim is_weight(ratio_of(result.value), family, root.bounds, digits)

  var wanted = numeral.bits_for(digits) + guard_bits, may_be_tie = true
  var precision = wanted + 2 * family.last.size
  loop {
    divisor = enclose_divisor(family, edit root, wanted, edit precision)
    least = family.weight_scale.over(divisor.upper())
    greatest = family.weight_scale.over(divisor.lower())
    proof quotients_bound_weight(family, root.bounds, divisor)
    prove bound_weight(ratio_of(least), ratio_of(greatest), family, root.bounds)
      and ratio_of(least).top > 0
    low = numeral.rounded(least, digits, :half_even)
    high = numeral.rounded(greatest, digits, :half_even)
    if low.value == high.value { return low }

    // Narrowing would never end for a weight that's exactly halfway. The exact test is costly, so
    // it waits until the weight looks that way to more bits than the polynomial has.
    if may_be_tie and family.last.all(coefficient => bit_length(coefficient) < wanted) {
      tie = low.value.midpoint(high.value)
      spec before = root.bounds
      if root.is_root_of(zero_where_weight_is(tie, family)) {
        proof still_bound_weight(ratio_of(least), ratio_of(greatest), family, before, root.bounds)
        prove is_exact_weight(ratio_of(tie), family, root.bounds)
        return numeral.rounded(tie, digits, :half_even)
      }

      may_be_tie = false
    }

    precision += wanted
    wanted *= 2
  }
}

// Returns bounds on previous(root) * slope(root), to `wanted` bits. That they're positive is what
// proves the exact weight positive.
fn enclose_divisor(family: Family, edit root: Root, wanted: Size, edit precision: Int) -> Interval {
  claim root.coefficients == old root.coefficients
  claim result.low.value() > 0 and every x: Ratio {
    if root.bounds.has(x) { result.has(divisor_at(family, x)) }
  }

  loop {
    root.narrow(precision)
    divisor = enclose(family.previous, root.bounds, precision)
      .mul(enclose(family.slope, root.bounds, precision))

    if divisor.is_accurate_to(wanted) {
      if not is_positive(divisor.low) { panic("a weight isn't positive") }
      return divisor
    }

    precision += divisor.shortfall(wanted, precision)
  }
}

// Returns a polynomial that's 0 at just those roots that have this weight. The weight at a root is
// also associated(root) / slope(root), which gives a lower degree than the formula above.
fn zero_where_weight_is(weight: Fraction, family: Family) -> List<Integer> {
  claim is_gap(result, ratio_of(weight), family)

  associated = family.associated()
  slope_factor = weight.numerator.mul(associated.denominator)
  gap = List.filled_by(family.slope.size, j => {
    term(weight.denominator, associated.numerators, j).sub(term(slope_factor, family.slope, j))
  })

  proof terms_make_gap(gap, associated.numerators, ratio_of(weight), family)
  gap
}
