// Builds the Gaussian rule as it will be printed, and checks it in exact arithmetic.
import big { Integer }
import parallel
import ./fraction { Fraction, is_below }
import ./interval { Interval }
import ./isolation
import ./numeral { Digits, Numeral }
import ./orthogonal { Family }
import ./polynomial { has_only_positive_roots, sign_of_value }
import ./ratio { Ratio, ratio_of }
import ./root { Root, Span }
import ./significant { is_rounded }
import ./weight { is_weight }

part proofs/rule

// A sample point and its weight. The bracket from `low` to `high` has both the printed point and
// the exact one.
pub data Node { point: Numeral, weight: Numeral, low: Numeral, high: Numeral }

pub type Rule {
  pub readonly nodes: List<Node>,
  pub readonly point_digits: Digits,
  pub readonly weight_digits: Digits,
  pub readonly family: ProofOnly<Family>,
}
  // There are as many brackets as the polynomial's degree, and none touches another. So if each has
  // a root, each has exactly one.
  claim @nodes.size == @family.last.size - 1
  claim every i in 1..@nodes.size { is_below(@nodes[i - 1].high.value, @nodes[i].low.value) }
  claim every node in @nodes { brackets_a_root(node, @family.last) }
  claim every node in @nodes { brackets_its_point(node) }
  claim every node in @nodes { node.weight.value.numerator.value() > 0 }
  claim every node in @nodes { is_gaussian(node, @family, @point_digits, @weight_digits) }

// The point is a root, rounded to nearest, and the weight is the one at that same root.
pub spec fn is_gaussian(node: Node, family: Family, point_digits: Int, weight_digits: Int) -> Bool {
  opaque
  any span: Span, around: Interval {
    span.has_root_of(family.last)
      and span.rounds_to(ratio_of(node.point.value), point_digits, :half_even)
      and span.is_inside(around)
      and is_weight(ratio_of(node.weight.value), family, around, weight_digits)
  }
}

// The polynomial changes sign across the bracket, or is 0 at an end.
spec fn brackets_a_root(node: Node, coefficients: [Integer]) -> Bool {
  sign_of_value(coefficients, ratio_of(node.low.value))
      * sign_of_value(coefficients, ratio_of(node.high.value))
    <= 0
}

spec fn brackets_its_point(node: Node) -> Bool {
  not is_below(node.point.value, node.low.value) and not is_below(node.high.value, node.point.value)
}

type WeightedRoot { root: Root, weight: Numeral }

spec fn WeightedRoot.is_of(self, family: Family, digits: Int) -> Bool {
  @root.coefficients == family.last
    and is_weight(ratio_of(@weight.value), family, @root.bounds, digits)
}

// The points have more than `digits` digits only if two of them would otherwise print alike.
pub fn gaussian(family: Family, digits: Digits) -> Rule {
  claim result.family == family and result.weight_digits == digits and result.point_digits >= digits
  claim if has_only_positive_roots(family.last) {
    every node in result.nodes { node.point.value.numerator.value() > 0 }
  }

  roots = weighted_roots(family, digits)
  var point_digits = digits, bracket_digits = digits
  loop {
    invariant digits <= point_digits <= bracket_digits

    nodes = parallel.map(roots, found => rounded_node(found, point_digits, bracket_digits))
    if are_separate(nodes) {
      if not are_sound(nodes, family.last) { panic("the rule failed its exact check") }
      prove every node in nodes { is_gaussian(node, family, point_digits, digits) }
      prove every node in nodes {
        if has_only_positive_roots(family.last) { node.point.value.numerator.value() > 0 }
      } by {
        point_is_positive(node, family, point_digits, digits)
      }

      return Rule { nodes, point_digits, weight_digits: digits, family: proof_only(family) }
    }

    bracket_digits += max(bracket_digits - digits, 1)
    if has_repeated_point(nodes) { point_digits = bracket_digits }
  }
}

fn weighted_roots(family: Family, digits: Digits) -> List<WeightedRoot> {
  claim every found in result { found.is_of(family, digits) }

  intervals = isolation.isolate(family.steps)
  parallel.filled_by(intervals.size, rank => {
    var found = Root(family.last, intervals[rank], rank)
    rounded = weight.rounded(family, edit found, digits)
    WeightedRoot { root: found, weight: rounded }
  })
}

fn rounded_node(found: WeightedRoot, point_digits: Digits, bracket_digits: Digits) -> Node {
  require point_digits <= bracket_digits
  claim every family: Family, digits: Digits {
    if found.is_of(family, digits) { is_gaussian(result, family, point_digits, digits) }
  }

  var narrowed = copy found.root
  exact = narrowed.stand_in(bracket_digits)
  point = numeral.rounded(exact, point_digits, :half_even)
  was_rounded_up = point.value.compare(exact) > 0
  low = numeral.rounded(if was_rounded_up { exact } else { point.value }, bracket_digits, :floor)
  high = numeral.rounded(if was_rounded_up { point.value } else { exact }, bracket_digits, :ceiling)
  node = Node { point, weight: found.weight, low, high }
  prove every family: Family, digits: Digits {
    if found.is_of(family, digits) { is_gaussian(node, family, point_digits, digits) }
  } by {
    stand_in_gives_point(
      node,
      family,
      ratio_of(exact),
      narrowed.bounds,
      found.root.bounds,
      point_digits,
      bracket_digits + 1,
      digits,
    )
  }

  node
}

fn has_repeated_point(nodes: [Node]) -> Bool {
  for i in 1..nodes.size {
    if nodes[i - 1].point.text == nodes[i].point.text { return true }
  }

  false
}

fn are_separate(nodes: [Node]) -> Bool {
  claim result == every i in 1..nodes.size { is_below(nodes[i - 1].high.value, nodes[i].low.value) }

  for i in 1..nodes.size {
    if nodes[i - 1].high.value.compare(nodes[i].low.value) >= 0 { return false }
  }

  true
}

// This takes nothing on trust from the search, and reads only the printed digits.
fn are_sound(nodes: [Node], coefficients: [Integer]) -> Bool {
  nodes.size == coefficients.size - 1
    and parallel.map(nodes, node => is_sound(node, coefficients)).all(passed => passed)
}

fn is_sound(node: Node, coefficients: [Integer]) -> Bool {
  claim result
    == (brackets_a_root(node, coefficients)
      and brackets_its_point(node)
      and node.weight.value.numerator.value() > 0)

  at_low = polynomial.sign_at(coefficients, node.low.value)
  at_high = polynomial.sign_at(coefficients, node.high.value)
  at_low * at_high <= 0
    and node.low.value.compare(node.point.value) <= 0
    and node.point.value.compare(node.high.value) <= 0
    and fraction.is_positive(node.weight.value.numerator)
}
