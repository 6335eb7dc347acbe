// A limit on how far a number may be from a point, as a percentage of that point.
import big { Integer }
import ./fraction { Fraction }

// `typed` is kept so that messages can repeat it.
pub type Percent { pub readonly typed: Text, pub readonly value: Fraction }

pub Percent is Shown {
  fn text(self) -> Text { @typed }
}

pub Percent is FromText {
  misfit = "must be a percentage above 0, such as 5 or 0.25"

  fn read(text: Str) -> Percent? { parse(text) }
}

// Reads digits with an optional decimal point.
pub fn parse(text: Str) -> Percent? {
  if not text.bytes.all(c => c.is_digit() or c == '.') { return none }
  value = try fraction.parse(text)
  if value.sign() > 0 { Percent { typed: text, value } } else { none }
}

pub fn Percent.allows(self, other: Fraction, point: Fraction) -> Bool {
  hundred = fraction.whole(Integer.from_int(100))
  other.sub(point).abs().mul(hundred).compare(@value.mul(point)) <= 0
}
