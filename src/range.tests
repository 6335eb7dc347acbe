import ./helpers { interval_of, moments_at, numbers }
import ./orthogonal

fn family_at(points: Str) -> Family {
  moments = moments_at(numbers(points))
  orthogonal.derive(moments, moments.size / 2)
}

fn shown(ranges: [Range]) -> Text {
  ranges.map(range => "{range.least.text}..{range.most.text}").join(", ")
}

test "a range is rounded outward, and an end that's exact isn't moved" {
  hair = "0".repeat(60)
  (lowest, highest, expected) = each(
    ("1/3 2/3", "2/3 4/3", "0.33..0.67, 0.66..1.4"),
    ("0.1 0.7", "0.3 1", "0.10..0.30, 0.70..1.0"),
    ("0.{"9".repeat(60)} 2.{hair}1", "1.{hair}1 9.91", "0.99..1.1, 2.0..10"),
    ("1.001 1.002", "1.003 1.004", "1.0..1.1, 1.0..1.1"),
  )

  expect shown(between(family_at(lowest), family_at(highest), 2)) == expected
}

test "an irrational point is rounded outward too" {
  laguerre = orthogonal.derive(numbers("1 1 2 6"), 2)
  expect shown(between(laguerre, laguerre, 5)) == "0.58578..0.58579, 3.4142..3.4143"
}

test "the check lets intervals touch, but not overlap or change places" {
  expect are_in_order([interval_of(1, 2, 0), interval_of(4, 5, -1)])
  expect not are_in_order([interval_of(1, 2, 0), interval_of(3, 5, -1)])
  expect not are_in_order([interval_of(3, 4, 0), interval_of(1, 2, 0)])
}
