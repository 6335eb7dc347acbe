// Works out exactly how far the printed rule is from each moment.
import big { Integer, power }
import parallel
import ./content { Common }
import ./fraction { Fraction }
import ./polynomial { coefficient_of }
import ./ratio { Ratio, is_equal, minus, plus, ratio_of, times }
import ./rule { Node }

// For each moment, returns the sum of weight * point^order over the nodes, less that moment.
pub fn moment_errors(nodes: [Node], moments: [Fraction]) -> List<Fraction> {
  claim result.size == moments.size
  claim every order in 0..moments.size { is_error(result[order], nodes, order, moments[order]) }

  // Over common denominators, the long sums are of whole numbers.
  points = content.over_common_denominator(nodes.map(node => node.point.value))
  var terms = content.over_common_denominator(nodes.map(node => node.weight.value))
  var errors = List<Fraction>()
  for order, moment in moments {
    // Each term is its node's weight * point^order.
    invariant are_terms(terms, nodes, order)
    invariant errors.size == order

    sum = total(terms)
    error = sum.sub(moment)
    proof total_is_moment(terms, nodes, order, nodes.size)
    proof ratio.differences_are_equal(ratio_of(sum), printed_moment(nodes, order), ratio_of(moment))
    errors.push(error)
    next = products(terms, points)
    prove every i in 0..nodes.size {
      is_equal(item(next, i), printed_term(nodes[i], order + 1))
    } by {
      prove is_equal(item(points, i), ratio_of(nodes[i].point.value))
      ratio.products_are_equal(
        item(terms, i),
        printed_term(nodes[i], order),
        item(points, i),
        ratio_of(nodes[i].point.value),
      )
    }

    terms = next
  }

  errors
}

pub spec fn is_error(error: Fraction, nodes: [Node], order: Int, moment: Fraction) -> Bool {
  opaque
  is_equal(ratio_of(error), minus(printed_moment(nodes, order), ratio_of(moment)))
}

spec fn printed_moment(nodes: [Node], order: Int) -> Ratio {
  last = nodes.last() else return Ratio { top: 0, bottom: 1 }
  plus(printed_moment(nodes[..nodes.size - 1], order), printed_term(last, order))
}

// weight * point^order, as they're printed.
spec fn printed_term(node: Node, order: Int) -> Ratio {
  weight = ratio_of(node.weight.value)
  point = ratio_of(node.point.value)
  Ratio {
    top: weight.top * power(point.top, order),
    bottom: weight.bottom * power(point.bottom, order),
  }
}

fn total(terms: Common) -> Fraction {
  claim ratio_of(result) == first_items(terms, terms.numerators.size)

  var numerator = Integer.from_int(0)
  for term in terms.numerators { numerator = numerator.add(term) }

  Fraction { numerator, denominator: terms.denominator }
}

fn products(a: Common, b: Common) -> Common {
  require a.numerators.size == b.numerators.size
  claim result.numerators.size == a.numerators.size
  claim every i in 0..a.numerators.size { item(result, i) == times(item(a, i), item(b, i)) }

  Common {
    numerators: parallel.filled_by(a.numerators.size, i => a.numerators[i].mul(b.numerators[i])),
    denominator: a.denominator.mul(b.denominator),
  }
}

spec fn item(common: Common, i: Int) -> Ratio {
  Ratio { top: coefficient_of(common.numerators, i), bottom: common.denominator.value() }
}

spec fn are_terms(terms: Common, nodes: [Node], order: Int) -> Bool {
  terms.numerators.size == nodes.size
    and every i in 0..nodes.size { is_equal(item(terms, i), printed_term(nodes[i], order)) }
}

// The sum of the first `count` items.
spec fn first_items(common: Common, count: Int) -> Ratio {
  claim result.bottom == common.denominator.value()

  top = if count <= 0 {
    0
  } else {
    first_items(common, count - 1).top + item(common, count - 1).top
  }

  Ratio { top, bottom: common.denominator.value() }
}

proof fn total_is_moment(terms: Common, nodes: [Node], order: Int, count: Int) {
  require are_terms(terms, nodes, order), 0 <= count <= nodes.size
  claim is_equal(first_items(terms, count), printed_moment(nodes[..count], order))

  if count > 0 { total_is_moment(terms, nodes, order, count - 1) }
}
