// Builds the Gaussian rule as it will be printed, and checks it in exact arithmetic.
import big { Integer }
import parallel
import ./fraction { Fraction, is_below }
import ./isolation
import ./numeral { Digits, Numeral }
import ./orthogonal { Family }
import ./polynomial { sign_of_value }
import ./ratio { ratio_of }
import ./root { Root }
import ./weight

// A sample point and its weight. The bracket from `low` to `high` has both the printed point and
// the exact one.
pub data Node { point: Numeral, weight: Numeral, low: Numeral, high: Numeral }

pub type Rule {
  pub readonly nodes: List<Node>,
  pub readonly point_digits: Digits,
  pub readonly polynomial: List<Integer>,
}
  // There are as many brackets as the polynomial's degree, and none touches another. So if each has
  // a root, each has exactly one.
  claim @nodes.size == @polynomial.size - 1
  claim every i in 1..@nodes.size { is_below(@nodes[i - 1].high.value, @nodes[i].low.value) }
  claim every node in @nodes { brackets_a_root(node, @polynomial) }
  claim every node in @nodes { brackets_its_point(node) }
  claim every node in @nodes { node.weight.value.numerator.value() > 0 }

// The polynomial changes sign across the bracket, or is 0 at an end.
spec fn brackets_a_root(node: Node, coefficients: [Integer]) -> Bool {
  sign_of_value(coefficients, ratio_of(node.low.value))
      * sign_of_value(coefficients, ratio_of(node.high.value))
    <= 0
}

spec fn brackets_its_point(node: Node) -> Bool {
  not is_below(node.point.value, node.low.value) and not is_below(node.high.value, node.point.value)
}

type WeightedRoot { root: Root, weight: Numeral }

// The points have more than `digits` digits only if two of them would otherwise print alike.
pub fn gaussian(family: Family, digits: Digits) -> Rule {
  claim result.polynomial == family.last

  roots = weighted_roots(family, digits)
  var point_digits = digits, bracket_digits = digits
  loop {
    nodes = parallel.map(roots, found => rounded_node(found, point_digits, bracket_digits))
    if are_separate(nodes) {
      if not are_sound(nodes, family.last) { panic("the rule failed its exact check") }
      return Rule { nodes, point_digits, polynomial: family.last }
    }

    bracket_digits += max(bracket_digits - digits, 1)
    if has_repeated_point(nodes) { point_digits = bracket_digits }
  }
}

fn weighted_roots(family: Family, digits: Digits) -> List<WeightedRoot> {
  intervals = isolation.isolate(family.steps)
  parallel.filled_by(intervals.size, rank => {
    var found = Root(family.last, intervals[rank], rank)
    rounded = weight.rounded(family, edit found, digits)
    WeightedRoot { root: found, weight: rounded }
  })
}

fn rounded_node(found: WeightedRoot, point_digits: Digits, bracket_digits: Digits) -> Node {
  require point_digits <= bracket_digits

  var narrowed = copy found.root
  exact = narrowed.stand_in(bracket_digits)
  point = numeral.rounded(exact, point_digits, :half_even)
  was_rounded_up = point.value.compare(exact) > 0
  low = numeral.rounded(if was_rounded_up { exact } else { point.value }, bracket_digits, :floor)
  high = numeral.rounded(if was_rounded_up { point.value } else { exact }, bracket_digits, :ceiling)
  Node { point, weight: found.weight, low, high }
}

fn has_repeated_point(nodes: [Node]) -> Bool {
  for i in 1..nodes.size {
    if nodes[i - 1].point.text == nodes[i].point.text { return true }
  }

  false
}

fn are_separate(nodes: [Node]) -> Bool {
  claim result == every i in 1..nodes.size { is_below(nodes[i - 1].high.value, nodes[i].low.value) }

  for i in 1..nodes.size {
    if nodes[i - 1].high.value.compare(nodes[i].low.value) >= 0 { return false }
  }

  true
}

// This takes nothing on trust from the search, and reads only the printed digits.
fn are_sound(nodes: [Node], coefficients: [Integer]) -> Bool {
  nodes.size == coefficients.size - 1
    and parallel.map(nodes, node => is_sound(node, coefficients)).all(passed => passed)
}

fn is_sound(node: Node, coefficients: [Integer]) -> Bool {
  claim result
    == (brackets_a_root(node, coefficients)
      and brackets_its_point(node)
      and node.weight.value.numerator.value() > 0)

  at_low = polynomial.sign_at(coefficients, node.low.value)
  at_high = polynomial.sign_at(coefficients, node.high.value)
  at_low * at_high <= 0
    and node.low.value.compare(node.point.value) <= 0
    and node.point.value.compare(node.high.value) <= 0
    and fraction.is_positive(node.weight.value.numerator)
}
