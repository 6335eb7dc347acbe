// Short ways for tests to write numbers.
import big { Integer }
import ./fraction { Fraction }

pub fn ratio(numerator: Int, denominator: Int) -> Fraction {
  Fraction { numerator: Integer.from_int(numerator), denominator: Integer.from_int(denominator) }
}

pub fn number(text: Str) -> Fraction { fraction.parse(text) else panic("not a number") }

pub fn integers(values: [Int]) -> List<Integer> { values.map(value => Integer.from_int(value)) }
