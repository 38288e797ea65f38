// Polynomials with whole coefficients, in homogeneous form. The terms [a, b, c] stand for
// a·d² + b·n·d + c·n², which is a + b·x + c·x² at x = n/d with its denominator multiplied out. So
// the inner loops of the package never have to reduce a fraction.

import big { Integer }

pub spec fn form_at(terms: [Integer], n: Int, d: Int) -> Int {
  if terms.size == 0 { return 0 }
  last = terms.size - 1
  form_at(terms[..last], n, d) * d + terms[last].value() * n.power(last)
}

// Returns the form's value at n and d.
pub fn evaluate(terms: [Integer], n: Integer, d: Integer) -> Integer {
  claim result.value() == form_at(terms, n.value(), d.value())

  var total = Integer.from_int(0), power = Integer.from_int(1)
  for i, term in terms {
    invariant total.value() == form_at(terms[..i], n.value(), d.value())
    invariant power.value() == n.value().power(i)

    total = total.mul(d).add(term.mul(power))
    power = power.mul(n)
  }

  total
}

pub fn zeros(size: Size) -> List<Integer> {
  claim result.size == size
  claim every n: Int, d: Int { form_at(result, n, d) == 0 }

  var terms = List<Integer>()
  for i in 0..size {
    invariant terms.size == i
    invariant every n: Int, d: Int { form_at(terms, n, d) == 0 }

    terms.push(Integer.from_int(0))
  }

  terms
}

// Adds a multiple of `terms` to the highest terms of `total`.
pub fn add_multiple(edit total: List<Integer>, terms: [Integer], factor: Integer) {
  require terms.size <= total.size
  claim total.size == old total.size
  claim every n: Int, d: Int {
    form_at(total, n, d)
      == form_at(old total, n, d)
        + factor.value() * n.power(total.size - terms.size) * form_at(terms, n, d)
  } by {
    adding_terms_adds_forms(old total, total, terms, factor.value(), n, d)
  }

  offset = total.size - terms.size
  for i, term in terms {
    invariant total.size == old total.size
    invariant every k in 0..total.size {
      total[k].value()
        == (old total)[k].value()
          + if offset <= k < offset + i { factor.value() * terms[k - offset].value() } else { 0 }
    }

    total[offset + i] = total[offset + i].add(factor.mul(term))
  }
}

pub fn product(left: [Integer], right: [Integer]) -> List<Integer> {
  require right.size > 0
  claim result.size == left.size + right.size - 1
  claim every n: Int, d: Int {
    form_at(result, n, d) == form_at(left, n, d) * form_at(right, n, d)
  }

  var total = zeros(right.size - 1)
  for i, term in left {
    invariant total.size == i + right.size - 1
    invariant every n: Int, d: Int {
      form_at(total, n, d) == form_at(left[..i], n, d) * form_at(right, n, d)
    }

    pad(edit total, total.size + 1)
    add_multiple(edit total, right, term)
  }

  total
}

// Adds zeros as the highest terms, until there are `size` terms.
pub fn pad(edit terms: List<Integer>, size: Int) {
  require terms.size <= size
  claim terms.size == size
  claim every n: Int, d: Int {
    form_at(terms, n, d) == form_at(old terms, n, d) * d.power(size - old terms.size)
  }

  while terms.size < size {
    decreases size - terms.size
    invariant old terms.size <= terms.size <= size
    invariant every n: Int, d: Int {
      form_at(terms, n, d) == form_at(old terms, n, d) * d.power(terms.size - old terms.size)
    }

    terms.push(Integer.from_int(0))
  }
}

proof fn adding_terms_adds_forms(
  before: [Integer],
  after: [Integer],
  terms: [Integer],
  factor: Int,
  n: Int,
  d: Int,
) {
  require after.size == before.size, terms.size <= before.size

  spec offset = before.size - terms.size

  require every k in 0..after.size {
    after[k].value()
      == before[k].value() + if k >= offset { factor * terms[k - offset].value() } else { 0 }
  }

  decreases before.size

  claim form_at(after, n, d)
    == form_at(before, n, d) + factor * n.power(offset) * form_at(terms, n, d)

  if before.size > 0 {
    last = before.size - 1
    if terms.size > 0 {
      adding_terms_adds_forms(before[..last], after[..last], terms[..terms.size - 1], factor, n, d)
      power_of_sum(n, offset, terms.size - 1)
    } else {
      adding_terms_adds_forms(before[..last], after[..last], terms, factor, n, d)
    }
  }
}
