// Separates the roots of the last orthogonal polynomial, by bisection with Sturm's counts.
//
// The roots are the eigenvalues of the symmetric tridiagonal matrix that has the recurrence's
// centers on its diagonal, and the square roots of its couplings beside them. Counting eigenvalues
// is stable, so it needs only enough bits to tell the roots apart, whatever cancels in the
// polynomial.
import big { Integer }
import ./content { divide }
import ./fraction { Fraction }
import ./interval { Interval, bit_length }
import ./orthogonal { Step }

// A count in fixed point is the exact count for a slightly different matrix. Rounding moves a
// diagonal entry by under 3 units, and each of the two beside it by under 1, so no eigenvalue moves
// by this many.
const blur = 6

// The first grid has about this many bits across the roots, and each later one adds twice as many
// as the one before.
const first_bits = 48

// One row of the matrix, in units of 2^exponent. The coupling is in squared units.
type Entry { center: Integer, coupling: Integer }

// An interval whose ends aren't roots, with the number of roots below each end.
type Cell { bounds: Interval, below_low: Size, below_high: Size }

// Returns an interval for each root, in order. It has no other root, and its ends aren't roots.
pub fn isolate(steps: [Step]) -> List<Interval> {
  require steps.size > 0

  var exponent = spread_length(steps) - first_bits, bits = first_bits
  var matrix = rounded_matrix(steps, exponent)
  var pending: List<Cell> = [around_all_roots(matrix, exponent)], isolated = List<Cell>()
  loop {
    crowded = split_all(matrix, pending, edit isolated)
    if crowded.is_empty() { break }
    bits *= 2
    exponent -= bits
    matrix = rounded_matrix(steps, exponent)
    pending = crowded.map(cell => Cell { ..cell, bounds: cell.bounds.on_finer_grid(bits) })
  }

  isolated.sort_by(cell => cell.below_low)
  isolated.map(cell => cell.bounds)
}

// Returns roughly log2 of the distance between the first root and the last. For a single root, it's
// that root's own size.
fn spread_length(steps: [Step]) -> Int {
  steps[1..].map(step => rough_log2(step.coupling) / 2).max() else rough_log2(steps[0].center)
}

fn rough_log2(x: Fraction) -> Int { bit_length(x.numerator) - bit_length(x.denominator) }

fn rounded_matrix(steps: [Step], exponent: Int) -> List<Entry> {
  steps.map(step => Entry {
    center: in_units(step.center, exponent),
    coupling: in_units(step.coupling, 2 * exponent),
  })
}

// Returns x / 2^exponent, rounded down.
fn in_units(x: Fraction, exponent: Int) -> Integer {
  divide(interval.shifted(x.numerator, -exponent), x.denominator).quotient
}

// By Gershgorin's theorem, each root is within two off-diagonal entries of a diagonal one.
fn around_all_roots(matrix: [Entry], exponent: Int) -> Cell {
  var low = matrix[0].center, high = matrix[0].center, coupling = matrix[0].coupling
  for entry in matrix {
    if entry.center.compare(low) < 0 { low = entry.center }
    if entry.center.compare(high) > 0 { high = entry.center }
    if entry.coupling.compare(coupling) > 0 { coupling = entry.coupling }
  }

  reach = coupling.magnitude.sqrt().to_integer().mul_int(2).add_int(blur)
  bounds = Interval { low: low.sub(reach), high: high.add(reach), exponent }
  Cell { bounds, below_low: 0, below_high: matrix.size }
}

// Splits the cells until each has one root. Returns those that this grid is too coarse for.
fn split_all(matrix: [Entry], take pending: List<Cell>, edit isolated: List<Cell>) -> List<Cell> {
  var crowded = List<Cell>()
  while pending.pop() is some(cell) {
    roots = cell.below_high - cell.below_low
    if roots == 1 { isolated.push(cell) }
    if roots <= 1 { continue }
    if find_cut(matrix, cell.bounds) is some((cut, below)) {
      pending.push(Cell {
        ..cell,
        bounds: Interval { ..cell.bounds, high: cut },
        below_high: below,
      })

      pending.push(Cell { ..cell, bounds: Interval { ..cell.bounds, low: cut }, below_low: below })
    } else {
      crowded.push(cell)
    }
  }

  crowded
}

// Returns a place near the middle that's certainly not a root, with the exact number of roots below
// it. Equal counts on each side show that, since the true count lies between them.
fn find_cut(matrix: [Entry], bounds: Interval) -> (Integer, Size)? {
  var cut = bounds.low.add(bounds.high).shr(1)
  while bounds.low.compare(cut) < 0 and cut.compare(bounds.high) < 0 {
    below = count_below(matrix, cut.sub_int(blur))
    if below == count_below(matrix, cut.add_int(blur)) { return (cut, below) }
    cut = cut.add_int(2 * blur)
  }

  none
}

// Counts the negative pivots of the matrix less x times the identity.
fn count_below(matrix: [Entry], x: Integer) -> Size {
  var pivot = Integer.from_int(1), count = 0
  for entry in matrix {
    pivot = entry.center.sub(x).sub(divide(entry.coupling, pivot).quotient)
    if pivot.is_zero() { pivot = Integer.from_int(1) }  // `blur` allows for this.
    if pivot.negative { count += 1 }
  }

  count
}
