// What it means for one polynomial to be a factor of another. None of this is in the built program.
import big { Integer, power }
import ./products { value_of, values_of }

// A whole number with no limit.
pub spec data Whole { value: Int }

// factor * cofactor = scale * multiple, so each of the factor's roots is one of the multiple's.
pub spec fn divides(factor: [Integer], multiple: [Integer]) -> Bool {
  opaque
  any cofactor: Cofactor { cofactor.joins(values_of(factor), values_of(multiple)) }
}

spec data Cofactor { coefficients: List<Int>, scale: Int }

spec fn Cofactor.joins(self, factor: [Int], multiple: [Int]) -> Bool {
  @scale != 0 and every x: Whole {
    value_of(factor, x.value) * value_of(@coefficients, x.value)
      == @scale * value_of(multiple, x.value)
  }
}

pub proof fn divides_itself_and_zero(factor: [Integer], zero: [Integer]) {
  require zero.size == 0
  claim divides(factor, factor) and divides(factor, zero)

  prove Cofactor { coefficients: [1], scale: 1 }.joins(values_of(factor), values_of(factor))
  prove Cofactor { coefficients: [], scale: 1 }.joins(values_of(factor), values_of(zero))
}

// scale * sum = p A + q x^gap B
pub spec data Terms { scale: Int, p: Int, q: Int, gap: Int }

spec fn at(a: [Int], j: Int) -> Int {
  if 0 <= j < a.size { a[j] } else { 0 }
}

pub spec fn Terms.relate(self, sum: [Int], a: [Int], b: [Int]) -> Bool {
  @gap >= 0 and every j in 0..sum.size + a.size + b.size + @gap {
    @scale * at(sum, j) == @p * at(a, j) + @q * at(b, j - @gap)
  }
}

pub proof fn divides_sum(
  factor: [Integer],
  terms: Terms,
  sum: [Integer],
  a: [Integer],
  b: [Integer],
) {
  require terms.scale != 0, terms.relate(values_of(sum), values_of(a), values_of(b))
  require divides(factor, a), divides(factor, b)
  claim divides(factor, sum)

  prove every of_a: Cofactor, of_b: Cofactor {
    if of_a.joins(values_of(factor), values_of(a)) and of_b.joins(values_of(factor), values_of(b)) {
      divides(factor, sum)
    }
  } by {
    cofactors_add(values_of(factor), terms, values_of(sum), values_of(a), values_of(b), of_a, of_b)
  }
}

proof fn cofactors_add(
  factor: [Int],
  terms: Terms,
  sum: [Int],
  a: [Int],
  b: [Int],
  of_a: Cofactor,
  of_b: Cofactor,
) {
  require terms.scale != 0, terms.relate(sum, a, b), of_a.joins(factor, a), of_b.joins(factor, b)
  claim any cofactor: Cofactor { cofactor.joins(factor, sum) }

  (first, second) = (of_a.coefficients, of_b.coefficients)
  inner = Terms { scale: 1, p: terms.p * of_b.scale, q: terms.q * of_a.scale, gap: terms.gap }
  coefficients = range_list(0, first.size + second.size + terms.gap)
    .map(j => inner.p * at(first, j) + inner.q * at(second, j - terms.gap))
  prove inner.relate(coefficients, first, second)
  cofactor = Cofactor { coefficients, scale: terms.scale * of_a.scale * of_b.scale }
  prove every x: Whole {
    value_of(factor, x.value) * value_of(coefficients, x.value)
      == cofactor.scale * value_of(sum, x.value)
  } by {
    values_add(terms, sum, a, b, x.value)
  }

  // This is the cofactor that the claim asks for.
  prove cofactor.joins(factor, sum)
}

spec fn rest(a: [Int]) -> [Int] {
  if a.size == 0 { a } else { a[1..] }
}

pub proof fn values_add(terms: Terms, sum: [Int], a: [Int], b: [Int], x: Int) {
  require terms.relate(sum, a, b)
  claim terms.scale * value_of(sum, x)
    == terms.p * value_of(a, x) + terms.q * power(x, terms.gap) * value_of(b, x)
  decreases sum.size + a.size + b.size + terms.gap

  if sum.size + a.size + b.size + terms.gap > 0 {
    next = Terms { ..terms, gap: max(terms.gap - 1, 0) }
    next_b = if terms.gap > 0 { b } else { rest(b) }

    values_add(next, rest(sum), rest(a), next_b, x)
    prove terms.scale * at(sum, 0) == terms.p * at(a, 0) + terms.q * at(b, -terms.gap)
    prove value_of(sum, x) == at(sum, 0) + x * value_of(rest(sum), x)
    prove value_of(a, x) == at(a, 0) + x * value_of(rest(a), x)
  }
}
