// What a Gaussian weight is, and why it equals the formula that the program bounds. None of this is
// in the built program.
//
// The weight at a root x of P is the average over t of the polynomial that's 1 at x and 0 at the
// other roots. That's P(t) / ((t - x) P'(x)), so the weight is associated(x) / P'(x).
import big { Integer }
import ./average { average_of }
import ./polynomial { coefficient_of }
import ./products { plain_average, product_average, value_of, values_of }

// The average over t of t^shift (A(t) - A(x)) / (t - x).
pub spec fn associated_at(a: [Int], moments: [Integer], shift: Int, x: Int) -> Int {
  if a.size == 0 { return 0 }
  plain_average(a[1..], moments, shift) + x * associated_at(a[1..], moments, shift, x)
}

// That's what it says it is: times t - x, it gives A(t) - A(x).
pub proof fn division_is_exact(a: [Int], moments: [Integer], shift: Int, x: Int) {
  claim associated_at(a, moments, shift + 1, x) - x * associated_at(a, moments, shift, x)
    == plain_average(a, moments, shift) - value_of(a, x) * coefficient_of(moments, shift)

  if a.size > 0 { division_is_exact(a[1..], moments, shift, x) }
}

pub spec fn is_associated(associated: [Integer], a: [Integer], moments: [Integer]) -> Bool {
  associated.size == a.size - 1 and every j in 0..associated.size {
    associated[j].value() == average_of(a[j + 1..], moments, 0)
  }
}

pub proof fn associated_has_its_values(
  associated: [Integer],
  a: [Integer],
  moments: [Integer],
  x: Int,
) {
  require is_associated(associated, a, moments)
  claim value_of(values_of(associated), x) == associated_at(values_of(a), moments, 0, x)
  decreases a.size

  products.averages_agree(a[1..], moments, 0)
  if associated.size > 0 {
    associated_has_its_values(associated[1..], a[1..], moments, x)
  }
}

// For two orthogonal polynomials in a row, this combination is the same for every x.
pub proof fn cross_product_is_constant(last: [Int], previous: [Int], moments: [Integer], x: Int) {
  require previous.size > 0, last.size == previous.size + 1
  require every shift in 0..previous.size { plain_average(last, moments, shift) == 0 }
  require every shift in 0..previous.size - 1 { plain_average(previous, moments, shift) == 0 }
  claim associated_at(last, moments, 0, x) * value_of(previous, x)
      - value_of(last, x) * associated_at(previous, moments, 0, x)
    == last[previous.size] * plain_average(previous, moments, previous.size - 1)

  by_last_orthogonality(previous, last, moments, 0, x)
  by_previous_orthogonality(previous, last, moments, x)
}

// The average over t of t^shift A(t) (B(t) - B(x)) / (t - x). The proof works it out in two ways.
spec fn weighted(a: [Int], b: [Int], moments: [Integer], shift: Int, x: Int) -> Int {
  if a.size == 0 { return 0 }
  a[0] * associated_at(b, moments, shift, x) + weighted(a[1..], b, moments, shift + 1, x)
}

proof fn by_last_orthogonality(a: [Int], last: [Int], moments: [Integer], shift: Int, x: Int) {
  require every s in shift..shift + a.size { plain_average(last, moments, s) == 0 }
  claim weighted(a, last, moments, shift, x)
    == value_of(a, x) * associated_at(last, moments, shift, x)
      - value_of(last, x) * associated_at(a, moments, shift, x)

  if a.size > 0 {
    by_last_orthogonality(a[1..], last, moments, shift + 1, x)
    division_is_exact(last, moments, shift, x)
    division_is_exact(a[1..], moments, shift, x)
    prove plain_average(last, moments, shift) == 0
  }
}

proof fn by_previous_orthogonality(previous: [Int], b: [Int], moments: [Integer], x: Int) {
  require previous.size > 0, b.size <= previous.size + 1
  require every shift in 0..previous.size - 1 { plain_average(previous, moments, shift) == 0 }
  claim weighted(previous, b, moments, 0, x)
    == if b.size <= previous.size {
      0
    } else {
      b[previous.size] * plain_average(previous, moments, previous.size - 1)
    }

  decreases b.size

  weighted_splits(previous, b, moments, 0, x)
  if b.size > 0 {
    by_previous_orthogonality(previous, b[1..], moments, x)
    products.products_commute(previous, b[1..], moments, 0)
  }

  if b.size > 1 {
    products.only_leading_term_counts(b[1..], previous, moments, 0)
  }
}

proof fn weighted_splits(a: [Int], b: [Int], moments: [Integer], shift: Int, x: Int) {
  claim weighted(a, b, moments, shift, x)
    == if b.size == 0 {
      0
    } else {
      product_average(a, b[1..], moments, shift) + x * weighted(a, b[1..], moments, shift, x)
    }

  if a.size > 0 { weighted_splits(a[1..], b, moments, shift + 1, x) }
}
