// The range that each point may lie in, as it will be printed.
import parallel
import ./interval { Interval }
import ./isolation
import ./numeral { Digits, Numeral }
import ./orthogonal { Family }
import ./root { Root }

pub data Range { least: Numeral, most: Numeral }

// Each range runs from a point of one family, rounded down, to the same point of the other, rounded
// up.
pub fn between(lowest: Family, highest: Family, digits: Digits) -> List<Range> {
  require lowest.last.size == highest.last.size

  least = rounded_points(lowest, digits, :floor)
  most = rounded_points(highest, digits, :ceiling)
  List.filled_by(least.size, rank => Range { least: least[rank], most: most[rank] })
}

fn rounded_points(family: Family, digits: Digits, rounding: Round) -> List<Numeral> {
  intervals = isolation.isolate(family.steps)

  // `Root` checks that each interval has a root, so after this each has the root of its own rank.
  if intervals.size != family.last.size - 1 or not are_in_order(intervals) {
    panic("the roots weren't separated")
  }

  parallel.filled_by(intervals.size, rank => {
    var found = Root(family.last, intervals[rank], rank)
    numeral.rounded(found.stand_in(digits), digits, rounding)
  })
}

fn are_in_order(intervals: [Interval]) -> Bool {
  for i in 1..intervals.size {
    if intervals[i - 1].upper().compare(intervals[i].lower()) > 0 { return false }
  }

  true
}
