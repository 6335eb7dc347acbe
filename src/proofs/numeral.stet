part of numeral

proof fn leading_digit_sets_units(x: Ratio, exponent: Int, digits: Int) {
  require digits >= 1
  require is_at_most(scaled(1, 10, exponent + digits - 1), magnitude(x))
  require is_less(magnitude(x), scaled(1, 10, exponent + digits))
  claim has_whole_digits(in_units(x, exponent), digits)

  ratio.same_in_smaller_units(1, 10, exponent + digits - 1, digits - 1)
  ratio.order_is_transitive(
    scaled(power(10, digits - 1), 10, exponent),
    scaled(1, 10, exponent + digits - 1),
    magnitude(x),
  )
  ratio.order_is_transitive(
    magnitude(x),
    scaled(1, 10, exponent + digits),
    scaled(power(10, digits), 10, exponent),
  )
}

proof fn significand_is_in_range(significand: Int, units: Ratio, digits: Int, rounding: Round) {
  require has_whole_digits(units, digits)
  require big.is_rounded_quotient(significand, units.top, units.bottom, rounding)
  claim power(10, digits - 1) <= max(significand, -significand) <= power(10, digits)
}

proof fn decimal_size(n: Int) {
  require n > 0
  claim power(10, decimal(n).size - 1) <= n < power(10, decimal(n).size)

  if n >= 10 { decimal_size(n / 10) }
}

proof fn only_a_zero_is_dropped(n: Int, digits: Int) {
  require digits >= 1, power(10, digits - 1) <= n <= power(10, digits)
  claim digits <= decimal(n).size
    and value_of_digits(decimal(n)[..digits], 10) * power(10, decimal(n).size - digits) == n

  size = decimal(n).size
  decimal_size(n)
  decimal_back(n)
  if size > digits + 1 { significant.powers_grow(digits, size - 1) }
}

proof fn zeros_add_nothing(zeros: [u8], figures: [u8]) {
  require every c in zeros { c == '0' }
  claim value_of_digits(zeros + figures, 10) == value_of_digits(figures, 10)
  decreases zeros.size + figures.size

  if figures.size > 0 {
    zeros_add_nothing(zeros, figures[..figures.size - 1])
  } else if zeros.size > 0 {
    zeros_add_nothing(zeros[..zeros.size - 1], figures)
  }
}

proof fn bits_are_enough(bits: Int, digits: Int) {
  require digits >= 0, 3 * bits >= 10 * digits
  claim power(2, bits) >= power(10, digits)
  decreases digits

  if digits >= 3 { bits_are_enough(bits - 10, digits - 3) }
}
