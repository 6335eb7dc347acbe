import ./helpers { fraction_of, number }

test "reads decimals and fractions exactly" {
  (text, numerator, denominator) = each(
    ("12", 12, 1),
    ("+0.1", 1, 10),
    ("-.25", -1, 4),
    ("5.", 5, 1),
    ("-0", 0, 1),
    ("1.5e-6", 3, 2_000_000),
    ("1.25E+3", 1250, 1),
    ("-6/8", -3, 4),
    ("+007/014", 1, 2),
    ("-00.050e02", -5, 1),
  )

  expect number(text).compare(fraction_of(numerator, denominator)) == 0
}

test "refuses anything else" {
  text = each(
    "",
    ".",
    "-",
    ".-5",
    "--1",
    "+-1",
    "-+1/2",
    "1/+2",
    "1.+5",
    "1.2.3",
    "1,5",
    "1_000",
    "e5",
    "1e",
    "1e1.5",
    "1e2E3",
    "nan",
    "0x10",
    "1/0",
    "1/-2",
    "1/",
    "/2",
    "1/2/3",
    "1.5/2",
    "1e2147483648",
    "1e-99999999999999999999",
  )

  expect parse(text) is none
}

test "a number may be of any length" {
  expect number("0.{"0".repeat(9999)}1").compare(number("1/1{"0".repeat(10_000)}")) == 0
}

test "compares by value" (a: i16, b: u8, c: i16, d: u8) {
  expect fraction_of(a, Int(b) + 1).compare(fraction_of(c, Int(d) + 1))
    == (Int(a) * (Int(d) + 1) - Int(c) * (Int(b) + 1)).sign()
}

test "exact text is in lowest terms" {
  (given, text) = each(("-6/8", "-3/4"), ("0/7", "0"), ("12/4", "3"), ("2.5e-2", "1/40"))
  expect number(given).exact_text() == text
}
