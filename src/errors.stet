// Works out exactly how far the printed rule is from each moment.
import big { Integer }
import parallel
import ./content { Common }
import ./fraction { Fraction }
import ./rule { Node }

// For each moment, returns the sum of weight * point^order over the nodes, less that moment.
pub fn moment_errors(nodes: [Node], moments: [Fraction]) -> List<Fraction> {
  // Over common denominators, the long sums are of whole numbers.
  points = content.over_common_denominator(nodes.map(node => node.point.value))
  var terms = content.over_common_denominator(nodes.map(node => node.weight.value))
  var errors = List<Fraction>()
  for moment in moments {
    errors.push(total(terms).sub(moment))
    terms = products(terms, points)
  }

  errors
}

fn total(terms: Common) -> Fraction {
  var numerator = Integer.from_int(0)
  for term in terms.numerators { numerator = numerator.add(term) }
  Fraction { numerator, denominator: terms.denominator }
}

fn products(a: Common, b: Common) -> Common {
  require a.numerators.size == b.numerators.size

  Common {
    numerators: parallel.filled_by(a.numerators.size, i => a.numerators[i].mul(b.numerators[i])),
    denominator: a.denominator.mul(b.denominator),
  }
}
