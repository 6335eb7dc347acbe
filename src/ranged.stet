// Finds the rule for rounded moments, with the range that each point may lie in.
import ./numeral { Digits }
import ./orthogonal { Family, PointCount, Unsupported }
import ./percent { Percent }
import ./possible { Moment, Pick, all_meet, any_fails, fails_first, is_family_of, meets, picked }
import ./range { Range, are_between }
import ./ratio { ratio_of }
import ./solution { Solution }

// The solution is for the moments as they're written. `short_decimals` is the orders of those whose
// missing digits the ranges take to be zeros.
pub data Ranged { solution: Solution, ranges: List<Range>, short_decimals: List<Int> }
  where ranges.size == solution.rule.nodes.size

pub type Refusal =
  | unsupported(Unsupported)  // The moments fail this condition as they're written.
  | in_doubt(order: Size)     // They meet this one, but some other possible set doesn't.
  | too_wide(WidePoint)

// A point whose range isn't within the limit. `rank` is how many points are below it.
pub data WidePoint { rank: Size, range: Range, limit: Percent, short_decimals: List<Int> }

// `one_more` is why there isn't another point, if there are moments for one.
pub data Choice { found: Ranged, one_more: Refusal? }

// Fails with the refusal for 1 point if every count is refused. A count can be within the limit
// though a smaller one isn't, so this tries them from the top.
pub fn most_points(moments: [Moment], digits: Digits, within: Percent?) -> Choice {
  spec most = max(moments.size / 2, 1)
  claim if succeeds {
    points = result.found.ranges.size
    1 <= points <= most
      and result.found.is_for(moments, points, digits)
      and result.found.is_within(within)
      and are_refused(points + 1, most, moments, digits, within)
      and match result.one_more {
        none => points == most
        some(refusal) => points < most and refusal.is_justified(moments, points + 1, digits, within)
      }
  }

  claim if fails refusal {
    are_refused(1, most, moments, digits, within)
      and refusal.is_justified(moments, 1, digits, within)
  }

  var points: PointCount = max(moments.size / 2, 1), one_more: Refusal? = none
  loop {
    invariant points <= most and are_refused(points + 1, most, moments, digits, within)
    invariant match one_more {
      none => points == most
      some(refusal) => points < most and refusal.is_justified(moments, points + 1, digits, within)
    }

    found = solve(moments, points, digits, within) catch refusal {
      fewer = match refusal {
        :unsupported(unsupported) => unsupported.order / 2
        :in_doubt(order) => order / 2
        :too_wide(_) => points - 1
      }

      // The counts that are skipped need the moment that failed, and so get the same refusal.
      prove every count in fewer + 1..=points { is_refused(count, moments, digits, within) } by {
        prove refusal.is_justified(moments, count, digits, within)
      }

      points = PointCount.of(fewer) else fail refusal
      one_more = refusal
      continue
    }

    return Choice { found, one_more }
  }
}

pub fn solve(moments: [Moment], points: PointCount, digits: Digits, within: Percent?) -> Ranged {
  claim if succeeds {
    result.is_for(moments, points, digits) and result.is_within(within)
  }

  claim if fails refusal { refusal.is_justified(moments, points, digits, within) }

  // Rounding changes nothing in the rule or its errors.
  claim if succeeds {
    result.solution == solution.solve(picked(moments, :written), points, :positive, digits)
  }

  (lowest, highest) = extreme_families(moments, points)
  found = solution.solve(picked(moments, :written), points, :positive, digits) catch _ {
    panic("every possible set supports the points")
  }

  ranges = range.between(lowest, highest, found.rule.point_digits)
  short_decimals = possible.short_decimals(moments, points)
  ranged = Ranged { solution: found, ranges, short_decimals }
  prove ranged.is_for(moments, points, digits)
  if within is some(limit) and ranged.first_wide_point(limit) is some(rank) {
    fail Refusal.too_wide(WidePoint { rank, range: ranged.ranges[rank], limit, short_decimals })
  }

  ranged
}

fn Ranged.first_wide_point(self, limit: Percent) -> Size? {
  claim every rank in 0..(result else @ranges.size) { @is_narrow(rank, limit) }
  claim if result is some(rank) { rank < @ranges.size and not @is_narrow(rank, limit) }

  for rank, range in @ranges {
    point = @solution.rule.nodes[rank].point.value
    if not limit.allows(range.least.value, point) or not limit.allows(range.most.value, point) {
      return rank
    }
  }

  none
}

// If any possible set fails a condition, one of the extreme sets fails it or an earlier one.
fn extreme_families(moments: [Moment], points: PointCount) -> (Family, Family) {
  claim if succeeds {
    all_meet(moments, 2 * points)
      and is_family_of(result.0, moments, :least, points)
      and is_family_of(result.1, moments, :most, points)
  }

  claim if fails refusal { refusal.names_first_failure(moments, points) }

  highest = possible.family(moments, :most, points) catch e {
    fail refusal_at(moments, failure_up_to(moments, :least, e.order)?.order else e.order)
  }

  lowest = possible.family(moments, :least, points) catch e { fail refusal_at(moments, e.order) }
  proof possible.extremes_decide(moments, 2 * points)
  (lowest, highest)
}

// The condition of this order is the first that any possible set fails.
fn refusal_at(moments: [Moment], order: Size) -> Refusal {
  proved require meets(moments, :least, order),
    meets(moments, :most, order),
    any_fails(moments, order)
  claim result.names_first_failure(moments, order / 2 + 1)

  if failure_up_to(moments, :written, order) is some(unsupported) {
    proof possible.extremes_decide(moments, unsupported.order)
    :unsupported(unsupported)
  } else {
    // The extreme sets meet the earlier conditions, and so all the others do.
    proof possible.extremes_decide(moments, order)
    :in_doubt(order)
  }
}

// Returns the first condition that the set fails, unless that comes after this order.
fn failure_up_to(moments: [Moment], pick: Pick, order: Size) -> Unsupported? {
  claim match result {
    none => meets(moments, pick, order + 1)
    some(first) => first.order <= order
      and fails_first(moments, pick, first)
      and meets(moments, pick, first.order)
      and any_fails(moments, first.order)
  }

  _ = possible.family(moments, pick, order / 2 + 1) catch unsupported {
    return if unsupported.order <= order { unsupported } else { none }
  }

  none
}

// Every possible set supports the points, the rule is for the moments as they're written, and the
// ranges run between the extreme sets' points, to the digits that the printed points have.
spec fn Ranged.is_for(self, moments: [Moment], points: Int, digits: Int) -> Bool {
  rule = @solution.rule
  all_meet(moments, 2 * points)
    and @ranges.size == points
    and is_family_of(rule.family, moments, :written, points)
    and rule.weight_digits == digits
    and rule.point_digits >= digits
    and any lowest: Family, highest: Family {
      is_family_of(lowest, moments, :least, points)
        and is_family_of(highest, moments, :most, points)
        and are_between(@ranges, lowest, highest, rule.point_digits)
    }
}

spec fn Ranged.is_within(self, within: Percent?) -> Bool {
  limit = within else return true
  every rank in 0..@ranges.size { @is_narrow(rank, limit) }
}

spec fn Ranged.is_narrow(self, rank: Int, limit: Percent) -> Bool {
  node = @solution.rule.nodes.get(rank) else return false
  range = @ranges.get(rank) else return false
  limit.covers(ratio_of(range.least.value), ratio_of(node.point.value))
    and limit.covers(ratio_of(range.most.value), ratio_of(node.point.value))
}

spec fn are_refused(
  first: Int,
  last: Int,
  moments: [Moment],
  digits: Int,
  within: Percent?,
) -> Bool {
  every points in first..=last { is_refused(points, moments, digits, within) }
}

spec fn is_refused(points: Int, moments: [Moment], digits: Int, within: Percent?) -> Bool {
  opaque
  any refusal: Refusal { refusal.is_justified(moments, points, digits, within) }
}

spec fn Refusal.is_justified(
  self,
  moments: [Moment],
  points: Int,
  digits: Int,
  within: Percent?,
) -> Bool {
  :too_wide(wide) = self else return @names_first_failure(moments, points)
  within == some(wide.limit) and any found: Ranged {
    found.is_for(moments, points, digits) and wide.is_first_in(found)
  }
}

spec fn WidePoint.is_first_in(self, found: Ranged) -> Bool {
  @rank < found.ranges.size
    and found.ranges[@rank] == @range
    and not found.is_narrow(@rank, @limit)
    and every rank in 0..@rank { found.is_narrow(rank, @limit) }
}

spec fn Refusal.names_first_failure(self, moments: [Moment], points: Int) -> Bool {
  match self {
    :unsupported(first) => first.order < 2 * points
      and all_meet(moments, first.order)
      and fails_first(moments, :written, first)
    :in_doubt(order) => order < 2 * points
      and all_meet(moments, order)
      and any_fails(moments, order)
      and meets(moments, :written, order + 1)
    :too_wide(_) => false
  }
}
