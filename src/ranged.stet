// Finds the rule for rounded moments, with the range that each point may lie in.
import ./numeral { Digits }
import ./orthogonal { Family, PointCount, Unsupported }
import ./percent { Percent }
import ./possible { Moment, Pick, all_meet, any_fails, fails_first, is_family_of, meets, picked }
import ./range { Range }
import ./rule { Node }
import ./solution { Solution }

// The solution is for the moments as they're written.
pub data Ranged { solution: Solution, ranges: List<Range> }

pub type Refusal =
  | unsupported(Unsupported)  // The moments fail this condition as they're written.
  | in_doubt(order: Size)     // They meet this one, but some other possible set doesn't.
  | too_wide(WidePoint)

// A point whose range isn't within the limit. `rank` is how many points are below it.
pub data WidePoint { rank: Size, range: Range, limit: Percent }

// `one_more` is why there isn't another point, if there are moments for one.
pub data Choice { found: Ranged, one_more: Refusal? }

// Fails with the refusal for 1 point if every count is refused. A count can be within the limit
// though a smaller one isn't, so this tries them from the top.
pub fn most_points(moments: [Moment], digits: Digits, within: Percent?) -> Choice {
  var points: PointCount = max(moments.size / 2, 1), one_more: Refusal? = none
  loop {
    found = solve(moments, points, digits, within) catch refusal {
      fewer = match refusal {
        :unsupported(unsupported) => unsupported.order / 2
        :in_doubt(order) => order / 2
        :too_wide(_) => points - 1
      }

      points = PointCount.of(fewer) else fail refusal
      one_more = refusal
      continue
    }

    return Choice { found, one_more }
  }
}

pub fn solve(moments: [Moment], points: PointCount, digits: Digits, within: Percent?) -> Ranged {
  (lowest, highest) = extreme_families(moments, points)
  found = solution.solve(picked(moments, :written), points, :positive, digits) catch _ {
    panic("every possible set supports the points")
  }

  ranges = range.between(lowest, highest, found.rule.point_digits)
  if within is some(limit) { check_within(found.rule.nodes, ranges, limit) }
  Ranged { solution: found, ranges }
}

fn check_within(nodes: [Node], ranges: [Range], limit: Percent) {
  for rank, range in ranges {
    point = nodes[rank].point.value
    if not limit.allows(range.least.value, point) or not limit.allows(range.most.value, point) {
      fail Refusal.too_wide(WidePoint { rank, range, limit })
    }
  }
}

// If any possible set fails a condition, one of the extreme sets fails it or an earlier one.
fn extreme_families(moments: [Moment], points: PointCount) -> (Family, Family) {
  claim if succeeds {
    all_meet(moments, 2 * points)
      and is_family_of(result.0, moments, :least, points)
      and is_family_of(result.1, moments, :most, points)
  }

  claim if fails refusal { refusal.names_first_failure(moments, points) }

  highest = possible.family(moments, :most, points) catch e {
    fail refusal_at(moments, failure_up_to(moments, :least, e.order)?.order else e.order)
  }

  lowest = possible.family(moments, :least, points) catch e { fail refusal_at(moments, e.order) }
  proof possible.extremes_decide(moments, 2 * points)
  (lowest, highest)
}

// The condition of this order is the first that any possible set fails.
fn refusal_at(moments: [Moment], order: Size) -> Refusal {
  proved require meets(moments, :least, order),
    meets(moments, :most, order),
    any_fails(moments, order)
  claim result.names_first_failure(moments, order / 2 + 1)

  if failure_up_to(moments, :written, order) is some(unsupported) {
    proof possible.extremes_decide(moments, unsupported.order)
    :unsupported(unsupported)
  } else {
    proof possible.extremes_decide(moments, order)
    :in_doubt(order)
  }
}

// Returns the first condition that the set fails, unless that comes after this order.
fn failure_up_to(moments: [Moment], pick: Pick, order: Size) -> Unsupported? {
  claim match result {
    none => meets(moments, pick, order + 1)
    some(first) => first.order <= order
      and fails_first(moments, pick, first)
      and meets(moments, pick, first.order)
      and any_fails(moments, first.order)
  }

  _ = possible.family(moments, pick, order / 2 + 1) catch unsupported {
    return if unsupported.order <= order { unsupported } else { none }
  }

  none
}

spec fn Refusal.names_first_failure(self, moments: [Moment], points: Int) -> Bool {
  match self {
    :unsupported(first) => first.order < 2 * points
      and all_meet(moments, first.order)
      and fails_first(moments, :written, first)
    :in_doubt(order) => order < 2 * points
      and all_meet(moments, order)
      and any_fails(moments, order)
      and meets(moments, :written, order + 1)
    :too_wide(_) => false
  }
}
