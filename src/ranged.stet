// Finds the rule for rounded moments, with the range that each point may lie in.
import ./fraction { Fraction }
import ./numeral { Digits }
import ./orthogonal { Family, PointCount, Unsupported }
import ./percent { Percent }
import ./possible { Moment, extreme_set, written_set }
import ./range { Range }
import ./rule { Node }
import ./solution { Solution }

// The solution is for the moments as they're written.
pub data Ranged { solution: Solution, ranges: List<Range> }

pub type Refusal =
  | unsupported(Unsupported)  // The moments fail this condition as they're written.
  | in_doubt(order: Size)     // They meet this one, but some other possible set doesn't.
  | too_wide(WidePoint)

// A point whose range isn't within the limit. `rank` is how many points are below it.
pub data WidePoint { rank: Size, range: Range, limit: Percent }

// `one_more` is why there isn't another point, if there are moments for one.
pub data Choice { found: Ranged, one_more: Refusal? }

// Fails with the refusal for 1 point if every count is refused. A count can be within the limit
// though a smaller one isn't, so this tries them from the top.
pub fn most_points(moments: [Moment], digits: Digits, within: Percent?) -> Choice {
  var points: PointCount = max(moments.size / 2, 1), one_more: Refusal? = none
  loop {
    found = solve(moments, points, digits, within) catch refusal {
      fewer = match refusal {
        :unsupported(unsupported) => unsupported.order / 2
        :in_doubt(order) => order / 2
        :too_wide(_) => points - 1
      }

      points = PointCount.of(fewer) else fail refusal
      one_more = refusal
      continue
    }

    return Choice { found, one_more }
  }
}

pub fn solve(moments: [Moment], points: PointCount, digits: Digits, within: Percent?) -> Ranged {
  used = moments.first_items(2 * min(points, moments.size))
  (lowest, highest) = extreme_families(used, points)
  found = solution.solve(written_set(used), points, :positive, digits) catch _ {
    panic("every possible set supports the points")
  }

  ranges = range.between(lowest, highest, found.rule.point_digits)
  if within is some(limit) { check_within(found.rule.nodes, ranges, limit) }
  Ranged { solution: found, ranges }
}

fn check_within(nodes: [Node], ranges: [Range], limit: Percent) {
  for rank, range in ranges {
    point = nodes[rank].point.value
    if not limit.allows(range.least.value, point) or not limit.allows(range.most.value, point) {
      fail Refusal.too_wide(WidePoint { rank, range, limit })
    }
  }
}

// If any possible set fails a condition, one of the extreme sets fails it or an earlier one.
fn extreme_families(moments: [Moment], points: PointCount) -> (Family, Family) {
  (least, most) = (extreme_set(moments, :least), extreme_set(moments, :most))
  highest = orthogonal.derive(most, points, :positive) catch e {
    fail refusal_at(moments, failure_up_to(least, e.order)?.order else e.order)
  }

  lowest = orthogonal.derive(least, points, :positive) catch e { fail refusal_at(moments, e.order) }
  (lowest, highest)
}

// The condition of this order is the first that any possible set fails.
fn refusal_at(moments: [Moment], order: Size) -> Refusal {
  if failure_up_to(written_set(moments), order) is some(unsupported) {
    :unsupported(unsupported)
  } else {
    :in_doubt(order)
  }
}

// Returns the first condition that the set fails, unless that comes after this order.
fn failure_up_to(set: [Fraction], order: Size) -> Unsupported? {
  _ = orthogonal.derive(set, order / 2 + 1, :positive) catch unsupported {
    return if unsupported.order <= order { unsupported } else { none }
  }

  none
}
