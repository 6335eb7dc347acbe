// Words the results: the rule, its errors, the notes on it, and why there's no rule.
import parallel
import unicode
import ./fraction { Fraction }
import ./notation { denotes }
import ./numeral
import ./orthogonal { Unsupported }
import ./range { Range }
import ./ranged { Choice, Refusal }
import ./ratio { Ratio, is_at_most, is_equal, magnitude, ratio_of }
import ./rule { Rule }
import ./significant { is_rounded }

const error_digits = 3

pub fn rule_table(rule: Rule, ranges: List<Range>?) -> Text {
  var rows: List<List<Text>> = [["point", "weight", "bracket-low", "bracket-high"]]
  for node in rule.nodes {
    rows.push([node.point.text, node.weight.text, node.low.text, node.high.text])
  }

  if ranges is some(columns) {
    rows[0].append(["least", "most"])
    for rank, range in columns { rows[rank + 1].append([range.least.text, range.most.text]) }
  }

  unicode.format_table(rows, [])
}

pub type ErrorStyle = short | exact

// `errors` has an item for each of the first moments.
pub fn error_table(errors: [Fraction], moments: [Fraction], style: ErrorStyle) -> Text {
  heading: List<Text> = ["moment", "error", "relative-error"]
  rows = parallel.filled_by(errors.size, k => error_row(k, errors[k], moments[k], style))
  unicode.format_table([heading] + rows, [])
}

fn error_row(order: Size, error: Fraction, moment: Fraction, style: ErrorStyle) -> List<Text> {
  claim result.size == 3 and result[0] == "m{order}" and reports(result[1], ratio_of(error), style)
  claim if moment.numerator.value() == 0 {
    result[2] == "-"
  } else {
    reports(result[2], ratio.over(ratio_of(error), magnitude(ratio_of(moment))), style)
  }

  relative = if moment.sign() == 0 { "-" } else { error_text(error.over(moment.abs()), style) }
  ["m{order}", error_text(error, style), relative]
}

spec fn reports(text: [u8], error: Ratio, style: ErrorStyle) -> Bool {
  any shown: Ratio {
    denotes(text, shown) and match style {
      :short => is_rounded(shown, error, 3, :up) and is_at_most(magnitude(error), magnitude(shown))
      :exact => is_equal(shown, error)
    }
  }
}

fn error_text(error: Fraction, style: ErrorStyle) -> Text {
  claim reports(result, ratio_of(error), style)

  match style {
    :short => short_text(error)
    :exact => error.exact_text()
  }
}

// This rounds away from 0, so that an error is never understated.
fn short_text(error: Fraction) -> Text {
  claim reports(result, ratio_of(error), :short)

  shown = numeral.rounded(error, error_digits, :up)
  proof significant.is_never_understated(ratio_of(shown.value), ratio_of(error), error_digits)
  shown.text
}

pub fn refusal(unsupported: Unsupported, points: Int) -> Text {
  order = unsupported.order
  condition = match unsupported.reason {
    :missing => "m{order} is missing"
    :short_by(amount) if amount.sign() == 0 => "{quantity(order)} must be positive, but is 0"
    :short_by(amount) =>
      "{quantity(order)} must be positive, but m{order} is about {short_text(amount)} too small"
  }

  too_few_points(order, points, condition)
}

pub fn ranged_refusal(refused: Refusal, points: Int) -> Text {
  match refused {
    :unsupported(unsupported) => refusal(unsupported, points)
    :in_doubt(order) => too_few_points(
      order,
      points,
      "{quantity(order)} must be positive, but rounding leaves that in doubt",
    )
    :too_wide(wide) => "point {wide.rank + 1} of {points} isn't within {wide.limit.typed}%: "
      + "it may be from {wide.range.least.text} to {wide.range.most.text}"
      + if wide.short_decimals.is_empty() {
        ""
      } else {
        " (taking the missing digits of {names(wide.short_decimals)} to be zeros)"
      }
  }
}

// What to say beside a rule, whose points were asked for with this many digits.
pub fn notes(rule: Rule, digits: Int) -> List<Text> {
  if rule.point_digits <= digits { return [] }
  ["two points would print alike, so the points have {rule.point_digits} digits"]
}

// The same, for moments that are rounded to `rounded` digits.
pub fn ranged_notes(choice: Choice, digits: Int, rounded: Int) -> List<Text> {
  found = choice.found
  var said = List<Text>()
  if choice.one_more is some(refused) { said.push(fewer_points(found.ranges.size, refused)) }
  said.append(notes(found.solution.rule, digits))
  if not found.short_decimals.is_empty() {
    said.push(too_few_digits(found.short_decimals, rounded))
  }

  said
}

fn fewer_points(points: Int, one_more: Refusal) -> Text {
  "using {points.with_noun("point", "points")}, since {ranged_refusal(one_more, points + 1)}"
}

fn too_few_digits(orders: [Int], rounded: Int) -> Text {
  "written with fewer than {rounded} digits: {names(orders)} "
    + "(the ranges take the missing digits to be zeros)"
}

fn names(orders: [Int]) -> Text { orders.map(order => "m{order}").join(" ") }

fn too_few_points(order: Size, points: Int, condition: Str) -> Text {
  asked = points.with_noun("point", "points")
  "the moments support only {order / 2} of {asked}: {condition}"
}

// Names what's positive just when this moment is above its bound.
fn quantity(order: Size) -> Text {
  match order {
    0 => "the total weight"
    1 => "the mean"
    2 => "the variance"
    else => "the Hankel determinant of m{order % 2} to m{order}"
  }
}
