part of weight

proof fn quotients_bound_weight(family: Family, around: Interval, divisor: Interval) {
  spec scale = ratio_of(family.weight_scale)

  require 0 < divisor.low.value() <= divisor.high.value(), scale.top > 0
  require every x: Ratio {
    if around.has(x) { divisor.has(divisor_at(family, x)) }
  }

  claim bound_weight(over(scale, divisor.greatest()), over(scale, divisor.least()), family, around)

  prove every x: Ratio {
    if around.has(x) {
      divisor_at(family, x).top > 0
        and is_between(
          over(scale, divisor_at(family, x)),
          over(scale, divisor.greatest()),
          over(scale, divisor.least()),
        )
    }
  } by {
    ratio.dividing_reverses_order(scale, divisor.least(), divisor_at(family, x))
  }
}

proof fn still_bound_weight(
  low: Ratio,
  high: Ratio,
  family: Family,
  wider: Interval,
  around: Interval,
) {
  require bound_weight(low, high, family, wider), around.is_inside(wider)
  claim bound_weight(low, high, family, around)

  prove every x: Ratio {
    if around.has(x) { wider.has(x) }
  }
}

proof fn terms_make_gap(gap: [Integer], associated: [Integer], weight: Ratio, family: Family) {
  spec slope_factor = weight.top * family.moments.denominator.value()

  require lagrange.is_associated(associated, family.last, family.moments.numerators),
    gap.size == family.slope.size,
    gap.size == associated.size
  require every j in 0..gap.size {
    gap[j].value() == weight.bottom * associated[j].value() - slope_factor * family.slope[j].value()
  }

  claim is_gap(gap, weight, family)

  terms = factors.Terms { scale: 1, p: weight.bottom, q: -slope_factor, gap: 0 }
  prove every x: Whole {
    value_of(values_of(gap), x.value)
      == weight.bottom * associated_at(
        values_of(family.last),
        family.moments.numerators,
        0,
        x.value,
      ) - slope_factor * value_of(values_of(family.slope), x.value)
  } by {
    factors.values_add(
      terms,
      values_of(gap),
      values_of(associated),
      values_of(family.slope),
      x.value,
    )
    lagrange.associated_has_its_values(associated, family.last, family.moments.numerators, x.value)
  }
}
