// Works out exactly how far the printed rule is from each moment.
import big { Integer }
import parallel
import ./content
import ./fraction { Fraction }
import ./rule { Node }

// The nodes are shared among the cores in groups of this many.
const group_size = 32

// For each moment, returns the sum of weight * point^order over the nodes, less that moment.
pub fn moment_errors(nodes: [Node], moments: [Fraction]) -> List<Fraction> {
  // Over common denominators, the long sums are of whole numbers.
  points = content.over_common_denominator(nodes.map(node => node.point.value))
  weights = content.over_common_denominator(nodes.map(node => node.weight.value))
  sums = power_sums(points.numerators, weights.numerators, moments.size)
  var errors = List<Fraction>(), denominator = weights.denominator
  for order, moment in moments {
    errors.push(Fraction { numerator: sums[order], denominator: copy denominator }.sub(moment))
    denominator = denominator.mul(points.denominator)
  }

  errors
}

// Returns the sum of weight * point^order, for each order below `count`.
fn power_sums(points: [Integer], weights: [Integer], count: Size) -> List<Integer> {
  require points.size == weights.size

  parts = parallel.filled_by(points.size.ceil_div(group_size), group => {
    start = group * group_size
    end = min(start + group_size, points.size)
    group_sums(points[start..end], weights[start..end], count)
  })

  List.filled_by(count, order => {
    var sum = Integer.from_int(0)
    for part in parts { sum = sum.add(part[order]) }
    sum
  })
}

fn group_sums(points: [Integer], weights: [Integer], count: Size) -> List<Integer> {
  var sums = List.filled(count, Integer.from_int(0))
  for i, point in points {
    var term = weights[i]
    for order in 0..count {
      sums[order] = sums[order].add(term)
      term = term.mul(point)
    }
  }

  sums
}
