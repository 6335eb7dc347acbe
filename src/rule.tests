import ./helpers { fraction_of, integers, moments_at, moments_of, number, numbers }

fn rule_for(moments: [Fraction], digits: Digits) -> Rule {
  gaussian(orthogonal.derive(moments, moments.size / 2), digits)
}

fn rule_at(points: Str, digits: Digits) -> Rule { rule_for(moments_at(numbers(points)), digits) }

fn brackets(rule: Rule) -> Text {
  rule.nodes.map(node => "{node.point.text} in {node.low.text}..{node.high.text}").join(", ")
}

test "a bracket is one unit wide, or just the point if that's exact" {
  expect brackets(rule_for(numbers("1 0 1 0 3 0"), 5))
    == "-1.7321 in -1.7321..-1.7320, 0 in 0..0, 1.7321 in 1.7320..1.7321"
  expect brackets(rule_at("0.1 0.7", 3)) == "0.100 in 0.100..0.100, 0.700 in 0.700..0.700"
}

test "brackets that would touch get more digits, and still have the printed points" {
  expect brackets(rule_at("10/7 17/7", 1)) == "1 in 1.0..1.5, 2 in 2.0..2.5"
  expect brackets(rule_at("1.499 1.501", 1)) == "1 in 1.0000..1.4990, 2 in 1.5010..2.0000"
}

test "points that would print alike get more digits" {
  expect brackets(rule_at("1.001 1.002", 2)) == "1.001 in 1.001..1.001, 1.002 in 1.002..1.002"
  expect rule_at("-5 1 1.{"0".repeat(99)}1", 15).point_digits == 143
}

// Decimals with few digits give many ties, and the exponents give wide ranges.
data Atom { gap: u8, gap_exponent: i8, weight: u8, weight_exponent: i8 }

test "the rule for a distribution of n points is those points and weights, rounded" (
  first: Atom,
  others: List<Atom>,
  start: i16,
  in_thirds: Bool,
  extra_digits: u8,
) {
  var atoms = List<(Fraction, Fraction)>()
  var point = fraction_of(start, if in_thirds { 3 } else { 8 })
  for atom in [first] + others.first_items(5) {
    atoms.push((point, number("{Int(atom.weight) + 1}5e{atom.weight_exponent}")))
    point = point.add(number("{Int(atom.gap) + 1}e{atom.gap_exponent / 8}"))
  }

  digits = Int(extra_digits) % 20 + 1
  rule = rule_for(moments_of(atoms, 2 * atoms.size), digits)
  expect rule.nodes.size == atoms.size
  for i, node in rule.nodes {
    (exact_point, exact_weight) = atoms[i]
    expect node.point.text == numeral.rounded(exact_point, rule.point_digits, :half_even).text
    expect node.weight.text == numeral.rounded(exact_weight, digits, :half_even).text
    expect node.low.value.compare(exact_point) <= 0 and exact_point.compare(node.high.value) <= 0
  }
}

fn node_of(text: Str) -> Node {
  values = numbers(text).map(value => numeral.rounded(value, 5, :half_even))
  Node { point: values[0], weight: values[1], low: values[2], high: values[3] }
}

test "the check refuses a missed root, a stray point, a weight of 0 and a missing node" {
  line = integers([-3, 2])
  expect are_sound([node_of("1.5 1 1 2")], line)
  expect not are_sound([node_of(each("1.7 1 1.6 2", "3 1 1 2", "1.5 0 1 2"))], line)
  expect not are_sound([], line)
}
