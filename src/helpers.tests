// Short ways for tests to write numbers.
import big { Integer }
import ./fraction { Fraction }
import ./interval { Interval }

pub fn fraction_of(numerator: Int, denominator: Int) -> Fraction {
  Fraction { numerator: Integer.from_int(numerator), denominator: Integer.from_int(denominator) }
}

pub fn number(text: Str) -> Fraction { fraction.parse(text) else panic("not a number") }

pub fn integers(values: [Int]) -> List<Integer> { values.map(value => Integer.from_int(value)) }

pub fn numbers(text: Str) -> List<Fraction> { text.words().map(word => number(word)) }

pub fn interval_of(low: Int, high: Int, exponent: Int = 0) -> Interval {
  Interval { low: Integer.from_int(low), high: Integer.from_int(high), exponent }
}

// The first moments of the uniform distribution on 0 to 1.
pub fn uniform_moments(count: Size) -> List<Fraction> {
  List.filled_by(count, order => fraction_of(1, order + 1))
}

// The moments of a distribution that has these weights at these points.
pub fn moments_of(atoms: [(Fraction, Fraction)], count: Size) -> List<Fraction> {
  var terms = atoms.map(atom => atom.1), moments = List<Fraction>()
  for _ in 0..count {
    var sum = fraction_of(0, 1)
    for i, atom in atoms {
      sum = sum.add(terms[i])
      terms[i] = terms[i].mul(atom.0)
    }

    moments.push(sum)
  }

  moments
}

// The moments whose rule has a weight of 1 at each of these points.
pub fn moments_at(points: [Fraction]) -> List<Fraction> {
  moments_of(points.map(point => (point, fraction_of(1, 1))), 2 * points.size)
}
