// What moments may have been before they were rounded. A choice of one value for each moment is a
// possible set.
import big { Integer }
import ./conditions { has_positive_squares }
import ./content { Common }
import ./fraction { Fraction }
import ./literal { Literal }
import ./markov
import ./numeral { Digits }
import ./orthogonal { Family, PointCount, Unsupported, meet_conditions }
import ./polynomial
import ./ratio { Ratio, is_at_most, is_between, is_less, magnitude, minus, plus, ratio_of, scaled }

part proofs/possible

// A moment as it's written, and the ends of what it may have been.
pub type Moment {
  pub readonly written: Fraction,
  pub readonly low: Fraction,
  pub readonly high: Fraction,
  pub readonly is_short: Bool,  // It's a decimal with fewer digits than it's said to be rounded to.
}
  claim is_between(ratio_of(@written), ratio_of(@low), ratio_of(@high))

// `set` is the first moments of a possible set.
pub spec fn is_possible(set: Common, moments: [Moment]) -> Bool {
  set.numerators.size <= moments.size and every k in 0..set.numerators.size {
    is_between(
      Ratio { top: set.numerators[k].value(), bottom: set.denominator.value() },
      ratio_of(moments[k].low),
      ratio_of(moments[k].high),
    )
  }
}

// Every possible set meets the first `count` conditions for sizes above 0.
pub spec fn all_meet(moments: [Moment], count: Int) -> Bool {
  opaque
  count <= moments.size and every set: Common {
    if is_possible(set, moments) and count <= set.numerators.size {
      meet_conditions(set.numerators, count, :positive)
    }
  }
}

// Some possible set fails the condition of this order, or the moment is missing.
pub spec fn any_fails(moments: [Moment], order: Int) -> Bool {
  opaque
  order == moments.size or any set: Common {
    is_possible(set, moments)
      and order < set.numerators.size
      and not has_positive_squares(set.numerators, order)
  }
}

pub fn before_rounding(numbers: [Literal], digits: Digits) -> List<Moment> {
  claim result.size == numbers.size
    and every k in 0..result.size { result[k].stands_for(numbers[k], digits) }

  List.filled_by(numbers.size, k => widened(numbers[k], digits))
}

// A decimal may be off by half a unit in the last of this many significant digits.
spec fn Moment.stands_for(self, number: Literal, digits: Int) -> Bool {
  opaque
  value = number.ratio()
  if ratio_of(@written) != value { return false }
  if @is_short != (number.form() is :decimal(count) and count < digits) { return false }
  if number.form() is :fraction or value.top == 0 { return @low == @written and @high == @written }

  any first: Int {
    is_at_most(scaled(1, 10, first), magnitude(value))
      and is_less(magnitude(value), scaled(1, 10, first + 1))
      and ratio_of(@low) == minus(value, scaled(5, 10, first - digits))
      and ratio_of(@high) == plus(value, scaled(5, 10, first - digits))
  }
}

fn widened(number: Literal, digits: Digits) -> Moment {
  claim result.stands_for(number, digits)

  written = number.value()
  form = number.form()
  is_short = form is :decimal(count) and count < digits
  if form is :fraction or written.sign() == 0 {
    return Moment { written, low: written, high: written, is_short }
  }

  half_unit = fraction.scaled(Integer.from_int(5), 10, numeral.leading_exponent(written) - digits)
  proof middle_is_between(ratio_of(written), ratio_of(half_unit))
  Moment { written, low: written.sub(half_unit), high: written.add(half_unit), is_short }
}

// Returns the orders of the short decimals that these points use.
pub fn short_decimals(moments: [Moment], points: Int) -> List<Int> {
  claim every order: Int {
    result.has(order) == (0 <= order < min(2 * points, moments.size) and moments[order].is_short)
  }

  var orders = List<Int>()
  for order, moment in moments {
    if order / 2 >= points { break }
    if moment.is_short { orders.push(order) }
  }

  orders
}

// For sizes above 0, every point rises with each moment of odd order, and falls with each of even
// order. So one possible set has every point at its least, and one has every point at its most.
pub type Pick = written | least | most

pub fn picked(moments: [Moment], pick: Pick) -> List<Fraction> {
  claim result.size == moments.size
  claim every k in 0..result.size { result[k] == value_in(pick, moments[k], k) }

  List.filled_by(moments.size, order => match pick {
    :written => moments[order].written
    :least => if order % 2 == 0 { moments[order].high } else { moments[order].low }
    :most => if order % 2 == 0 { moments[order].low } else { moments[order].high }
  })
}

pub fn family(moments: [Moment], pick: Pick, points: PointCount) -> Family {
  claim if succeeds {
    is_family_of(result, moments, pick, points) and meets(moments, pick, 2 * points)
  }

  claim if fails refusal {
    refusal.order < 2 * points
      and fails_first(moments, pick, refusal)
      and meets(moments, pick, refusal.order)
      and any_fails(moments, refusal.order)
  }

  set = picked(moments, pick)
  orthogonal.derive(set, points, :positive) catch refusal {
    proof refusal_is_for_pick(refusal, set, moments, pick, points)
    fail refusal
  }
}

pub spec fn is_family_of(found: Family, moments: [Moment], pick: Pick, points: Int) -> Bool {
  found.last.size == points + 1
    and found.moments.numerators.size == 2 * points
    and begins(found.moments, moments, pick)
}

spec fn value_in(pick: Pick, moment: Moment, order: Int) -> Fraction {
  if pick is :written { return moment.written }
  if (order % 2 == 1) == (pick is :most) { moment.high } else { moment.low }
}

// `set` is the first moments of the one that's picked.
pub spec fn begins(set: Common, moments: [Moment], pick: Pick) -> Bool {
  set.numerators.size <= moments.size and every k in 0..set.numerators.size {
    set.numerators[k].value() * value_in(pick, moments[k], k).denominator.value()
      == value_in(pick, moments[k], k).numerator.value() * set.denominator.value()
  }
}

// The set that's picked meets the first `count` conditions.
pub spec fn meets(moments: [Moment], pick: Pick, count: Int) -> Bool {
  any set: Common {
    begins(set, moments, pick) and meet_conditions(set.numerators, count, :positive)
  }
}

// That's the first condition that the picked set fails, and the reason is true of it.
pub spec fn fails_first(moments: [Moment], pick: Pick, refusal: Unsupported) -> Bool {
  opaque
  any set: Common {
    begins(set, moments, pick)
      and refusal.is_first_failure(set, :positive)
      and (refusal.order < set.numerators.size or refusal.order == moments.size)
  }
}
