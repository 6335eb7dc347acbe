part of rule

proof fn stand_in_gives_point(
  node: Node,
  family: Family,
  stand_in: Ratio,
  narrowed: Interval,
  around: Interval,
  point_digits: Int,
  mark_digits: Int,
  weight_digits: Int,
) {
  require 1 <= point_digits < mark_digits, narrowed.is_inside(around)
  require any span: Span {
    span.has_root_of(family.last)
      and span.is_inside(narrowed)
      and span.is_like(stand_in, mark_digits)
  }

  require is_rounded(ratio_of(node.point.value), stand_in, point_digits, :half_even)
  require is_weight(ratio_of(node.weight.value), family, around, weight_digits)
  claim is_gaussian(node, family, point_digits, weight_digits)

  prove every span: Span {
    if span.is_inside(narrowed) and span.is_like(stand_in, mark_digits) {
      span.is_inside(around)
        and span.rounds_to(ratio_of(node.point.value), point_digits, :half_even)
    }
  } by {
    root.stand_in_rounds_alike(
      span,
      stand_in,
      ratio_of(node.point.value),
      narrowed,
      around,
      point_digits,
      mark_digits,
      :half_even,
    )
  }
}

proof fn point_is_positive(node: Node, family: Family, point_digits: Int, weight_digits: Int) {
  require has_only_positive_roots(family.last),
    is_gaussian(node, family, point_digits, weight_digits)
  claim node.point.value.numerator.value() > 0

  prove every span: Span {
    if span.has_root_of(family.last)
        and span.rounds_to(ratio_of(node.point.value), point_digits, :half_even) {
      node.point.value.numerator.value() > 0
    }
  } by {
    span_rounds_above_zero(span, family.last, ratio_of(node.point.value), point_digits)
  }
}

proof fn span_rounds_above_zero(span: Span, coefficients: [Integer], printed: Ratio, digits: Int) {
  require has_only_positive_roots(coefficients),
    span.has_root_of(coefficients),
    span.rounds_to(printed, digits, :half_even)
  claim printed.top > 0

  if span.low.top <= 0 { polynomial.keeps_sign_up_to_zero(coefficients, span.low) }
  if span.high.top <= 0 { polynomial.keeps_sign_up_to_zero(coefficients, span.high) }

  // The mediant of two fractions is between them.
  start = if span.low.top > 0 { span.low } else { ratio.whole(0) }
  x = Ratio { top: start.top + span.high.top, bottom: start.bottom + span.high.bottom }
  prove span.allows(x)  // So `printed` is x, rounded.
  significant.keeps_sign(printed, x, digits, :half_even)
}
