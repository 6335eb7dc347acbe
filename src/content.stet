// Turns lists of numbers into the smallest whole numbers that are in the same proportions.
import big { Integer, Nat }
import parallel
import ./fraction { Fraction, is_positive }

// Fractions that share one denominator.
pub data Common { numerators: List<Integer>, denominator: Integer } where is_positive(denominator)

pub spec fn has_values(common: Common, fractions: [Fraction]) -> Bool {
  common.numerators.size == fractions.size and every i in 0..fractions.size {
    common.numerators[i].value() * fractions[i].denominator.value()
      == fractions[i].numerator.value() * common.denominator.value()
  }
}

pub fn over_common_denominator(fractions: [Fraction]) -> Common {
  claim has_values(result, fractions)

  var denominator = Integer.from_int(1)
  for each in fractions {
    shared = denominator.magnitude.gcd(each.denominator.magnitude).to_integer()
    denominator = denominator.mul(divide_exactly(each.denominator, shared))
  }

  numerators = fractions.map(each => numerator_over(denominator, each))
  Common { numerators, denominator }
}

fn numerator_over(denominator: Integer, x: Fraction) -> Integer {
  claim result.value() * x.denominator.value() == x.numerator.value() * denominator.value()

  x.numerator.mul(divide_exactly(denominator, x.denominator))
}

// `divisor` times each quotient is the number that it came from.
pub data Reduced { quotients: List<Integer>, divisor: Integer }

// Divides numbers by their greatest common divisor. The last mustn't be 0.
pub fn reduce(numbers: [Integer]) -> Reduced {
  require numbers.size > 0, not numbers[numbers.size - 1].is_zero()
  claim result.divisor.value() > 0 and result.quotients.size == numbers.size
  claim every i in 0..numbers.size {
    result.quotients[i].value() * result.divisor.value() == numbers[i].value()
  }

  // A gcd of long numbers costs many divisions. So this takes just one, which is nearly always the
  // answer times something small, and finds that small factor from the remainders.
  sample = numbers.first_where(number => not number.is_zero()) else panic("the last isn't 0")
  guess = sample.magnitude.gcd(numbers[numbers.size - 1].magnitude).to_integer()
  divisions = parallel.map(numbers, number => divide(number, guess))
  divisor = gcd_of_remainders(guess.magnitude, divisions).to_integer()
  excess = divide_exactly(guess, divisor)
  quotients = divisions.map(division => requotient(division, excess, divisor))
  Reduced { quotients, divisor }
}

fn gcd_of_remainders(start: Nat, divisions: [big.Division]) -> Nat {
  var divisor = start
  for division in divisions { divisor = divisor.gcd(division.remainder.magnitude) }
  divisor
}

// Turns a division by `excess * divisor` into the exact quotient by `divisor`.
fn requotient(division: big.Division, excess: Integer, divisor: Integer) -> Integer {
  claim result.value() * divisor.value()
    == division.quotient.value() * (excess.value() * divisor.value()) + division.remainder.value()

  division.quotient.mul(excess).add(divide_exactly(division.remainder, divisor))
}

pub fn divide(dividend: Integer, divisor: Integer) -> big.Division {
  dividend.div_rem_floor(divisor) else panic("a divisor is never 0")
}

pub fn divide_exactly(dividend: Integer, divisor: Integer) -> Integer {
  claim divisor.value() != 0 and result.value() * divisor.value() == dividend.value()

  division = divide(dividend, divisor)
  if not division.remainder.is_zero() { panic("a common divisor left a remainder") }
  division.quotient
}
