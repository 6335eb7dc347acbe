part of possible

pub proof fn extremes_decide(moments: [Moment], count: Int) {
  require count >= 0, meets(moments, :least, count), meets(moments, :most, count)
  claim all_meet(moments, count)

  prove every set: Common, least: Common, most: Common {
    if is_possible(set, moments)
        and count <= set.numerators.size
        and begins(least, moments, :least)
        and meet_conditions(least.numerators, count, :positive)
        and begins(most, moments, :most)
        and meet_conditions(most.numerators, count, :positive) {
      meet_conditions(set.numerators, count, :positive)
    }
  } by {
    prove every order in 0..count {
      markov.leans_above(set, if order % 2 == 0 { most } else { least }, order)
    } by {
      leans_above_extreme(set, if order % 2 == 0 { most } else { least }, moments, order)
    }

    markov.between_meets_conditions(set, least, most, count)
  }
}

proof fn leans_above_extreme(set: Common, extreme: Common, moments: [Moment], order: Int) {
  spec pick = if order % 2 == 0 { Pick.most } else { Pick.least }

  require is_possible(set, moments), begins(extreme, moments, pick)
  require 0 <= order < set.numerators.size, order < extreme.numerators.size

  claim markov.leans_above(set, extreme, order)

  prove every k in 0..=order {
    if (order - k) % 2 == 0 {
      is_at_most(item(extreme, k), item(set, k))
    } else {
      is_at_most(item(set, k), item(extreme, k))
    }
  } by {
    end = ratio_of(value_in(pick, moments[k], k))
    if (order - k) % 2 == 0 {
      ratio.order_is_transitive(item(extreme, k), end, item(set, k))
    } else {
      ratio.order_is_transitive(item(set, k), end, item(extreme, k))
    }
  }
}

spec fn item(set: Common, k: Int) -> Ratio {
  Ratio { top: polynomial.coefficient_of(set.numerators, k), bottom: set.denominator.value() }
}

proof fn refusal_is_for_pick(
  refusal: Unsupported,
  values: [Fraction],
  moments: [Moment],
  pick: Pick,
  points: PointCount,
) {
  require values.size == moments.size, refusal.is_justified(values, points, :positive)
  require every k in 0..values.size { values[k] == value_in(pick, moments[k], k) }
  claim fails_first(moments, pick, refusal)
  claim meets(moments, pick, refusal.order) and any_fails(moments, refusal.order)

  prove every set: Common {
    if content.has_values(set, values[..min(2 * points, values.size)])
        and refusal.is_first_failure(set, :positive) {
      fails_first(moments, pick, refusal)
        and meets(moments, pick, refusal.order)
        and any_fails(moments, refusal.order)
    }
  } by {
    picked_is_possible(set, moments, pick)
  }
}

proof fn picked_is_possible(set: Common, moments: [Moment], pick: Pick) {
  require begins(set, moments, pick)
  claim is_possible(set, moments)

  prove every k in 0..set.numerators.size {
    is_between(item(set, k), ratio_of(moments[k].low), ratio_of(moments[k].high))
  } by {
    (low, high) = (ratio_of(moments[k].low), ratio_of(moments[k].high))
    value = ratio_of(value_in(pick, moments[k], k))
    ratio.order_is_transitive(low, ratio_of(moments[k].written), high)
    ratio.order_is_transitive(low, value, item(set, k))
  }
}

proof fn middle_is_between(x: Ratio, reach: Ratio) {
  require reach.top > 0
  claim is_between(x, minus(x, reach), plus(x, reach))
}
