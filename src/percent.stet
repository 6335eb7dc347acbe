// A limit on how far a number may be from a point, as a percentage of that point.
import big { Integer }
import ./fraction { Fraction }
import ./notation { denotes }
import ./ratio { Ratio, is_at_most, magnitude, minus, ratio_of, times, whole }

// `typed` is kept so that messages can repeat it.
pub type Percent { pub readonly typed: Text, pub readonly value: Fraction }
  claim denotes(@typed, ratio_of(@value)) and @value.numerator.value() > 0

pub Percent is Shown {
  fn text(self) -> Text { @typed }
}

pub Percent is FromText {
  misfit = "must be a percentage above 0, such as 5 or 0.25"

  fn read(text: Str) -> Percent? { parse(text) }
}

// Reads digits with an optional decimal point.
pub fn parse(text: Str) -> Percent? {
  claim if result is some(percent) { percent.typed == text }

  if not text.bytes.all(c => c.is_digit() or c == '.') { return none }
  value = try fraction.parse(text)
  if value.sign() > 0 { Percent { typed: text, value } } else { none }
}

pub fn Percent.allows(self, other: Fraction, point: Fraction) -> Bool {
  claim result == @covers(ratio_of(other), ratio_of(point))

  hundred = fraction.whole(Integer.from_int(100))
  other.sub(point).abs().mul(hundred).compare(@value.mul(point)) <= 0
}

// `other` differs from the point by no more than this percentage of the point.
pub spec fn Percent.covers(self, other: Ratio, point: Ratio) -> Bool {
  opaque
  is_at_most(magnitude(minus(other, point)), ratio.over(times(ratio_of(@value), point), whole(100)))
}
