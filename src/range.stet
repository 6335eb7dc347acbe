// The range that each point may lie in, as it will be printed.
import big { Integer }
import parallel
import ./interval { Interval }
import ./isolation
import ./numeral { Digits, Numeral }
import ./orthogonal { Family }
import ./ratio { Ratio, is_at_most, ratio_of }
import ./root { Root, Span, changes_sign }

pub data Range { least: Numeral, most: Numeral }

// Each range runs from a point of one family, rounded down, to the same point of the other, rounded
// up.
pub spec fn are_between(ranges: [Range], lowest: Family, highest: Family, digits: Int) -> Bool {
  ranges.size == lowest.last.size - 1 and every rank in 0..ranges.size {
    is_point(ranges[rank].least, lowest.last, rank, digits, :floor)
      and is_point(ranges[rank].most, highest.last, rank, digits, :ceiling)
  }
}

// `printed` is the root that has `rank` others below it, rounded. There are as many intervals as
// the degree, so each has just one root.
spec fn is_point(
  printed: Numeral,
  coefficients: [Integer],
  rank: Int,
  digits: Int,
  rounding: Round,
) -> Bool {
  opaque
  any intervals: List<Interval> {
    intervals.size == coefficients.size - 1
      and 0 <= rank < intervals.size
      and is_ordered(intervals)
      and all_change_sign(coefficients, intervals)
      and rounds_root(ratio_of(printed.value), coefficients, intervals[rank], digits, rounding)
  }
}

spec fn is_ordered(intervals: [Interval]) -> Bool {
  every i in 1..intervals.size {
    is_at_most(intervals[i - 1].greatest(), intervals[i].least())
  }
}

spec fn all_change_sign(coefficients: [Integer], intervals: [Interval]) -> Bool {
  every i in 0..intervals.size { changes_sign(coefficients, intervals[i]) }
}

spec fn rounds_root(
  printed: Ratio,
  coefficients: [Integer],
  around: Interval,
  digits: Int,
  rounding: Round,
) -> Bool {
  opaque
  changes_sign(coefficients, around) and any span: Span {
    span.has_root_of(coefficients)
      and span.is_inside(around)
      and span.rounds_to(printed, digits, rounding)
  }
}

pub fn between(lowest: Family, highest: Family, digits: Digits) -> List<Range> {
  require lowest.last.size == highest.last.size
  claim are_between(result, lowest, highest, digits)

  least = rounded_points(lowest, digits, :floor)
  most = rounded_points(highest, digits, :ceiling)
  List.filled_by(least.size, rank => Range { least: least[rank], most: most[rank] })
}

fn rounded_points(family: Family, digits: Digits, rounding: Round) -> List<Numeral> {
  claim result.size == family.last.size - 1
  claim every rank in 0..result.size { is_point(result[rank], family.last, rank, digits, rounding) }

  intervals = isolation.isolate(family.steps)
  if intervals.size != family.last.size - 1 or not are_in_order(intervals) {
    panic("the roots weren't separated")
  }

  points = parallel.filled_by(intervals.size, rank => {
    rounded_root(family.last, intervals[rank], rank, digits, rounding)
  })

  proof ranks_are_right(points, family.last, intervals, digits, rounding)
  points
}

fn rounded_root(
  coefficients: [Integer],
  around: Interval,
  rank: Size,
  digits: Digits,
  rounding: Round,
) -> Numeral {
  claim rounds_root(ratio_of(result.value), coefficients, around, digits, rounding)

  var found = Root(coefficients, around, rank)
  exact = found.stand_in(digits)
  printed = numeral.rounded(exact, digits, rounding)
  prove every span: Span {
    if span.is_inside(found.bounds) and span.is_like(ratio_of(exact), digits + 1) {
      span.is_inside(around) and span.rounds_to(ratio_of(printed.value), digits, rounding)
    }
  } by {
    root.stand_in_rounds_alike(
      span,
      ratio_of(exact),
      ratio_of(printed.value),
      found.bounds,
      around,
      digits,
      digits + 1,
      rounding,
    )
  }

  printed
}

fn are_in_order(intervals: [Interval]) -> Bool {
  claim result == is_ordered(intervals)

  for i in 1..intervals.size {
    if intervals[i - 1].upper().compare(intervals[i].lower()) > 0 { return false }
  }

  true
}

proof fn ranks_are_right(
  points: [Numeral],
  coefficients: [Integer],
  intervals: List<Interval>,
  digits: Int,
  rounding: Round,
) {
  require points.size == intervals.size,
    intervals.size == coefficients.size - 1,
    is_ordered(intervals)
  require every i in 0..points.size {
    rounds_root(ratio_of(points[i].value), coefficients, intervals[i], digits, rounding)
  }

  claim every rank in 0..points.size {
    is_point(points[rank], coefficients, rank, digits, rounding)
  }

  prove all_change_sign(coefficients, intervals)
}
