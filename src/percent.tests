import ./helpers { number }

fn percent(text: Str) -> Percent { parse(text) else panic("not a percentage") }

test "reads digits with an optional decimal point, and keeps them as they were typed" {
  text = each("5", "0.25", "002.50", ".5", "5.", "250", "0.{"0".repeat(9999)}1")
  expect percent(text).typed == text and percent(text).value == number(text)
}

test "refuses 0, and any other way to write a number" {
  text = each("", ".", "0", "0.00", "-5", "+5", "1e2", "1/2", "5%", "1.2.3", "1,5", " 5", "inf")
  expect parse(text) is none
}

test "allows just that share of the point, on either side" {
  hair = "0".repeat(40)
  expect percent("2.5").allows(number(each("1.95", "2", "2.05")), number("2"))
  expect not percent("2.5").allows(number(each("1.94{"9".repeat(40)}", "2.05{hair}1")), number("2"))
}
