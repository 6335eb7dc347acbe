import ./helpers { moments_of, number, numbers, uniform_moments }
import ./orthogonal

test "the errors are those of the printed digits" {
  // The points print as 0.21 and 0.79, and each weight as 0.50.
  moments = uniform_moments(4)
  errors = moment_errors(rule.gaussian(orthogonal.derive(moments, 2), 2).nodes, moments)
  for order, expected in numbers("0 0 23/30000 0.00115") {
    expect errors[order].compare(expected) == 0
  }
}

test "matches a plain sum of fractions" {
  count = each(1, 5, 32, 35)
  moments = uniform_moments(2 * count)
  nodes = rule.gaussian(orthogonal.derive(moments, count), 4).nodes
  sums =
    moments_of(nodes.map(node => (number(node.point.text), number(node.weight.text))), 2 * count)
  errors = moment_errors(nodes, moments)
  expect errors.size == moments.size
  for order, error in errors { expect error.compare(sums[order].sub(moments[order])) == 0 }
}
