import ./helpers { moments_of, number, numbers, uniform_moments }
import ./isolation

fn weights(moments: [Fraction], digits: Digits) -> Text {
  family = orthogonal.derive(moments, moments.size / 2)
  var texts = List<Text>()
  for rank, bounds in isolation.isolate(family.steps) {
    var found = Root(family.last, bounds, rank)
    texts.push(rounded(family, edit found, digits).text)
  }

  texts.join(" ")
}

test "gives the weights of Legendre and Laguerre" {
  expect weights(uniform_moments(6), 20)
    == "0.27777777777777777778 0.44444444444444444444 0.27777777777777777778"
  expect weights(numbers("1 1 2 6 24 120"), 12) == "0.711093009929 0.278517733569 0.0103892565016"
}

test "a tie goes to the even digit, at rational and irrational points" {
  atoms = [(number("1/3"), number("0.125")), (number("0.7"), number("0.875"))]
  expect weights(moments_of(atoms, 4), 2) == "0.12 0.88"

  // The points are 0 and the square roots of 2.
  expect weights(numbers("1 0 0.5 0 1 0"), 2) == "0.12 0.75 0.12"
  expect weights(numbers("1 0 0.54 0 1.08 0"), 2) == "0.14 0.73 0.14"
}

test "a weight that's a hair from a tie isn't taken for one" {
  expect weights(numbers("0.25{"0".repeat(400)}1 0 0.5 0"), 2) == "0.13 0.13"

  // The weights are 1/8 plus and minus about 1e-401, at irrational points.
  expect weights(numbers("0.25 1e-400 0.5 2e-400"), 2) == "0.12 0.13"
}

test "a tiny weight has all its digits" {
  atoms = [(number("1"), number("1")), (number("2"), number("1.2345e-700"))]
  expect weights(moments_of(atoms, 4), 5) == "1.0000 1.2345e-700"
}
