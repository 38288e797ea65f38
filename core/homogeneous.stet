// Homogeneous polynomials in two variables, with whole coefficients. The terms [a, b, c] stand for
// a·d² + b·n·d + c·n², which is a + b·x + c·x² at x = n/d with its denominator multiplied out. So
// the inner loops of the package never have to reduce a fraction.

import big { Integer }
import ./fraction { exact_quotient }

// The values of a polynomial's two variables, which may be of any size.
pub spec data Pair { n: Int, d: Int }

pub spec fn value_at(terms: [Integer], at: Pair) -> Int {
  if terms.size == 0 { return 0 }
  last = terms.size - 1
  value_at(terms[..last], at) * at.d + terms[last].value() * at.n.power(last)
}

// Returns the polynomial's value at n and d.
pub fn evaluate(terms: [Integer], n: Integer, d: Integer) -> Integer {
  claim result.value() == value_at(terms, Pair { n: n.value(), d: d.value() })

  var total = Integer.from_int(0), power = Integer.from_int(1)
  for i, term in terms {
    invariant power.value() == n.value().power(i)

    total = total.mul(d).add(term.mul(power))
    power = power.mul(n)
  }

  total
}

fn zeros(size: Size) -> List<Integer> {
  claim result.size == size
  claim every at: Pair { value_at(result, at) == 0 }

  var terms = List<Integer>()
  for i in 0..size {
    invariant terms.size == i

    terms.push(Integer.from_int(0))
  }

  terms
}

// Adds a multiple of `terms` to the highest terms of `total`.
fn add_multiple(edit total: List<Integer>, terms: [Integer], factor: Integer) {
  require terms.size <= total.size
  claim total.size == old total.size
  claim every at: Pair {
    value_at(total, at)
      == value_at(old total, at)
        + factor.value() * at.n.power(total.size - terms.size) * value_at(terms, at)
  } by {
    adding_terms_adds_values(old total, total, terms, factor.value(), at)
  }

  offset = total.size - terms.size
  for i, term in terms {
    invariant every k in 0..total.size {
      total[k].value()
        == (old total)[k].value()
          + if offset <= k < offset + i { factor.value() * terms[k - offset].value() } else { 0 }
    }

    total[offset + i] = total[offset + i].add(factor.mul(term))
  }
}

// Returns a·left + b·right, for two polynomials of one size.
pub fn combination(a: Integer, left: [Integer], b: Integer, right: [Integer]) -> List<Integer> {
  require left.size == right.size
  claim result.size == left.size
  claim every at: Pair {
    value_at(result, at) == a.value() * value_at(left, at) + b.value() * value_at(right, at)
  }

  var total = List<Integer>()
  for i, term in left {
    invariant total.size == i
    invariant every at: Pair {
      value_at(total, at)
        == a.value() * value_at(left[..i], at) + b.value() * value_at(right[..i], at)
    }

    total.push(a.mul(term).add(b.mul(right[i])))
  }

  total
}

pub fn product(left: [Integer], right: [Integer]) -> List<Integer> {
  require right.size > 0
  claim result.size == left.size + right.size - 1
  claim every at: Pair {
    value_at(result, at) == value_at(left, at) * value_at(right, at)
  }

  var total = zeros(right.size - 1)
  for i, term in left {
    invariant total.size == i + right.size - 1
    invariant every at: Pair {
      value_at(total, at) == value_at(left[..i], at) * value_at(right, at)
    }

    pad(edit total, total.size + 1)
    add_multiple(edit total, right, term)
  }

  total
}

pub spec fn is_padding(terms: [Integer], longer: [Integer]) -> Bool {
  every i, term in longer {
    term.value() == if i < terms.size { terms[i].value() } else { 0 }
  }
}

// Adds zeros as the highest terms, until there are `size` terms.
fn pad(edit terms: List<Integer>, size: Int) {
  require terms.size <= size
  claim terms.size == size and is_padding(old terms, terms)
  claim every at: Pair {
    value_at(terms, at) == value_at(old terms, at) * at.d.power(size - old terms.size)
  }

  while terms.size < size {
    decreases size - terms.size

    terms.push(Integer.from_int(0))
  }
}

pub fn padded(take terms: List<Integer>, size: Int) -> List<Integer> {
  require terms.size <= size
  claim result.size == size and is_padding(old terms, result)
  claim every at: Pair {
    value_at(result, at) == value_at(old terms, at) * at.d.power(size - old terms.size)
  }

  pad(edit terms, size)
  terms
}

// Puts two linear polynomials in place of the variables n and d.
pub fn substituted(terms: [Integer], for_n: [Integer], for_d: [Integer]) -> List<Integer> {
  require for_n.size == 2, for_d.size == 2
  claim result.size == terms.size
  claim every at: Pair {
    value_at(result, at) == value_at(terms, Pair { n: value_at(for_n, at), d: value_at(for_d, at) })
  }

  var total = List<Integer>(), power = [Integer.from_int(1)].list()
  for i, term in terms {
    invariant total.size == i and power.size == i + 1
    invariant every at: Pair { value_at(power, at) == value_at(for_n, at).power(i) }
    invariant every at: Pair {
      value_at(total, at)
        == value_at(terms[..i], Pair { n: value_at(for_n, at), d: value_at(for_d, at) })
    }

    total = product(total, for_d)
    add_multiple(edit total, power, term)
    power = product(power, for_n)
  }

  total
}

// Divides each term by a factor that they all have.
pub fn divided(terms: [Integer], factor: Integer) -> List<Integer> {
  claim result.size == terms.size
  claim every i, term in terms { result[i].value() * factor.value() == term.value() }
  claim every at: Pair { value_at(result, at) * factor.value() == value_at(terms, at) }

  var quotients = List<Integer>()
  for i, term in terms {
    invariant quotients.size == i
    invariant every at: Pair {
      value_at(quotients, at) * factor.value() == value_at(terms[..i], at)
    }

    quotients.push(exact_quotient(term, factor))
  }

  quotients
}

proof fn adding_terms_adds_values(
  before: [Integer],
  after: [Integer],
  terms: [Integer],
  factor: Int,
  at: Pair,
) {
  require after.size == before.size, terms.size <= before.size

  spec offset = before.size - terms.size

  require every k in 0..after.size {
    after[k].value()
      == before[k].value() + if k >= offset { factor * terms[k - offset].value() } else { 0 }
  }

  decreases before.size

  claim value_at(after, at)
    == value_at(before, at) + factor * at.n.power(offset) * value_at(terms, at)

  if before.size > 0 {
    last = before.size - 1
    if terms.size > 0 {
      adding_terms_adds_values(before[..last], after[..last], terms[..terms.size - 1], factor, at)
      power_of_sum(at.n, offset, terms.size - 1)
    } else {
      adding_terms_adds_values(before[..last], after[..last], terms, factor, at)
    }
  }
}

// Multiplying both variables by a factor multiplies a polynomial by a power of it.
pub proof fn is_homogeneous(terms: [Integer], at: Pair, factor: Int) {
  require terms.size > 0
  decreases terms.size
  claim value_at(terms, Pair { n: at.n * factor, d: at.d * factor })
    == value_at(terms, at) * factor.power(terms.size - 1)

  power_of_product(at.n, factor, terms.size - 1)
  if terms.size > 1 { is_homogeneous(terms[..terms.size - 1], at, factor) }
}

// Where neither variable is negative, larger terms make a larger value.
pub proof fn order_carries_over(a: Int, small: [Integer], b: Int, large: [Integer], at: Pair) {
  require small.size == large.size, at.n >= 0, at.d >= 0
  require every i in 0..small.size { a * small[i].value() <= b * large[i].value() }
  decreases small.size
  claim a * value_at(small, at) <= b * value_at(large, at)

  if small.size > 0 {
    last = small.size - 1
    order_carries_over(a, small[..last], b, large[..last], at)
    mul_monotonic(a * small[last].value(), b * large[last].value(), at.n.power(last))
  }
}

pub proof fn linear_written_out(terms: [Integer], at: Pair) {
  require terms.size == 2
  claim value_at(terms, at) == terms[0].value() * at.d + terms[1].value() * at.n
}

pub proof fn cubic_written_out(terms: [Integer], at: Pair) {
  require terms.size == 4
  claim value_at(terms, at)
    == terms[0].value() * at.d * at.d * at.d
      + terms[1].value() * at.n * at.d * at.d
      + terms[2].value() * at.n * at.n * at.d
      + terms[3].value() * at.n * at.n * at.n

  prove value_at(terms, at)
      == terms[0].value() * at.d * at.d * at.d
        + terms[1].value() * at.n * at.d * at.d
        + terms[2].value() * at.n * at.n * at.d
        + terms[3].value() * at.n * at.n * at.n by {
    unfold value_at(terms, at) 5
  }
}
