// Polynomials as claims see them, and their derivatives. Nothing here runs.

import ./ratio { Ratio }

// The terms run from the constant upward, over one denominator. They needn't be in lowest terms,
// the highest may be zero, and there may be none.
pub spec data Formula { terms: List<Int>, denominator: Int } where denominator > 0

pub spec fn Formula.value(self, x: Ratio) -> Ratio {
  Ratio { top: sum_at(@terms, x), bottom: @denominator * x.bottom.power(@terms.size - 1) }
}

// The sum of terms[i] · xⁱ, with the denominator of x multiplied out.
pub spec fn sum_at(terms: [Int], x: Ratio) -> Int {
  if terms.size == 0 { return 0 }
  last = terms.size - 1
  sum_at(terms[..last], x) * x.bottom + terms[last] * x.top.power(last)
}

// The power rule: the derivative of xⁱ⁺¹ is (i + 1) · xⁱ.
pub spec fn Formula.derivative(self) -> Formula {
  opaque

  claim result.denominator == @denominator and result.terms.size == max(@terms.size - 1, 0)
  claim every i in 0..result.terms.size { result.terms[i] == (i + 1) * @terms[i + 1] }

  Formula {
    terms: range_list(0, @terms.size - 1).map(i => (i + 1) * @terms[i + 1]),
    denominator: @denominator,
  }
}

pub spec fn Formula.slope(self, x: Ratio) -> Ratio { @derivative().value(x) }

pub spec fn Formula.term(self, i: Int) -> Int {
  if 0 <= i < @terms.size { @terms[i] } else { 0 }
}

// Says whether two formulas have the same coefficients.
pub spec fn Formula.same(self, other: Formula) -> Bool {
  opaque
  every i in 0..max(@terms.size, other.terms.size) {
    @term(i) * other.denominator == other.term(i) * @denominator
  }
}

// Adds zeros as the highest terms, until there are `size` terms.
pub spec fn Formula.padded(self, size: Int) -> Formula {
  opaque

  claim result.denominator == @denominator and result.terms.size == max(size, 0)
  claim every i in 0..size { result.terms[i] == @term(i) }

  Formula { terms: range_list(0, size).map(i => @term(i)), denominator: @denominator }
}

// a · left + b · right, over one denominator.
pub spec fn mixed(a: Int, left: [Int], b: Int, right: [Int]) -> [Int] {
  opaque

  require left.size == right.size
  claim result.size == left.size
  claim every i in 0..left.size { result[i] == a * left[i] + b * right[i] }

  range_list(0, left.size).map(i => a * left[i] + b * right[i])
}

pub proof fn sums_are_linear(total: [Int], a: Int, left: [Int], b: Int, right: [Int], x: Ratio) {
  require total.size == left.size, total.size == right.size
  require every i in 0..total.size { total[i] == a * left[i] + b * right[i] }
  decreases total.size
  claim sum_at(total, x) == a * sum_at(left, x) + b * sum_at(right, x)

  last = total.size - 1
  if last >= 0 {
    sums_are_linear(total[..last], a, left[..last], b, right[..last], x)
  }
}

pub proof fn zeros_add_nothing(terms: [Int], size: Int, x: Ratio) {
  require 0 <= size <= terms.size, every i in size..terms.size { terms[i] == 0 }
  decreases terms.size
  claim sum_at(terms, x) == sum_at(terms[..size], x) * x.bottom.power(terms.size - size)

  if size < terms.size { zeros_add_nothing(terms[..terms.size - 1], size, x) }
}

pub proof fn padding_keeps_value(formula: Formula, size: Int, x: Ratio) {
  require formula.terms.size <= size
  claim formula.padded(size).value(x).same(formula.value(x))

  zeros_add_nothing(formula.padded(size).terms, formula.terms.size, x)
  prove formula.padded(size).terms[..formula.terms.size] == formula.terms
  if formula.terms.size > 0 {
    power_of_sum(x.bottom, formula.terms.size - 1, size - formula.terms.size)
  }
}

// For formulas of one size, the powers of the denominator of x cancel.
pub proof fn values_compare_by_sums(a: Formula, b: Formula, x: Ratio) {
  require a.terms.size == b.terms.size
  claim a.value(x).same(b.value(x))
    == (sum_at(a.terms, x) * b.denominator == sum_at(b.terms, x) * a.denominator)

  ratio.common_factor_cancels(
    Ratio { top: sum_at(a.terms, x), bottom: a.denominator },
    Ratio { top: sum_at(b.terms, x), bottom: b.denominator },
    x.bottom.power(a.terms.size - 1),
  )
}

// The terms of a - b, over the product of their denominators.
spec fn gap(a: Formula, b: Formula) -> [Int] {
  size = max(a.terms.size, b.terms.size)
  mixed(b.denominator, a.padded(size).terms, -a.denominator, b.padded(size).terms)
}

proof fn values_agree_at_roots_of_gap(a: Formula, b: Formula, x: Ratio) {
  claim a.value(x).same(b.value(x)) == (sum_at(gap(a, b), x) == 0)

  size = max(a.terms.size, b.terms.size)
  left = a.padded(size)
  right = b.padded(size)
  sums_are_linear(gap(a, b), b.denominator, left.terms, -a.denominator, right.terms, x)
  values_compare_by_sums(left, right, x)
  padding_keeps_value(a, size, x)
  padding_keeps_value(b, size, x)
  ratio.same_carries_over(left.value(x), a.value(x), right.value(x), b.value(x))
}

pub proof fn same_terms_same_value(a: Formula, b: Formula, x: Ratio) {
  require a.same(b)
  claim a.value(x).same(b.value(x))

  values_agree_at_roots_of_gap(a, b, x)
  zeros_add_nothing(gap(a, b), 0, x)
}

pub proof fn same_values_same_terms(a: Formula, b: Formula) {
  require every x: Ratio { a.value(x).same(b.value(x)) }
  claim a.same(b)

  prove every x: Ratio { sum_at(gap(a, b), x) == 0 } by { values_agree_at_roots_of_gap(a, b, x) }

  only_zero_is_always_zero(gap(a, b))
}

// If the sum is zero at 1/d, then d divides the highest term. Only zero is divisible by every d.
proof fn only_zero_is_always_zero(terms: [Int]) {
  require every x: Ratio { sum_at(terms, x) == 0 }
  decreases terms.size
  claim every i in 0..terms.size { terms[i] == 0 }

  last = terms.size - 1
  if last >= 0 {
    small = Ratio { top: 1, bottom: max(terms[last], -terms[last]) + 1 }
    prove sum_at(terms, small) == 0
    powers_of_one(last)
    prove terms[last] == 0
    prove every x: Ratio { sum_at(terms[..last], x) == 0 } by { prove sum_at(terms, x) == 0 }
    only_zero_is_always_zero(terms[..last])
  }
}

proof fn powers_of_one(exponent: Int) {
  decreases exponent
  claim Int(1).power(exponent) == 1

  if exponent > 0 { powers_of_one(exponent - 1) }
}

pub proof fn same_terms_same_derivative(a: Formula, b: Formula) {
  require a.same(b)
  claim a.derivative().same(b.derivative())

  prove every i in 0..max(a.terms.size, b.terms.size) - 1 {
    a.derivative().term(i) * b.denominator == b.derivative().term(i) * a.denominator
  } by {
    prove a.term(i + 1) * b.denominator == b.term(i + 1) * a.denominator
    prove a.derivative().term(i) == (i + 1) * a.term(i + 1)
    prove b.derivative().term(i) == (i + 1) * b.term(i + 1)
  }
}

// Adding a constant doesn't change a slope.
pub proof fn shift_keeps_slope(shifted: Formula, formula: Formula, shift: Ratio, x: Ratio) {
  require formula.terms.size > 0
  require every y: Ratio { shifted.value(y).same(formula.value(y).plus(shift)) }
  claim shifted.slope(x).same(formula.slope(x))

  size = formula.terms.size
  one = Formula { terms: [1], denominator: 1 }.padded(size)
  sum = Formula {
    terms: mixed(shift.bottom, formula.terms, shift.top * formula.denominator, one.terms),
    denominator: formula.denominator * shift.bottom,
  }

  prove every y: Ratio { shifted.value(y).same(sum.value(y)) } by {
    sums_are_linear(
      sum.terms,
      shift.bottom,
      formula.terms,
      shift.top * formula.denominator,
      one.terms,
      y,
    )
    zeros_add_nothing(one.terms, 1, y)
    prove sum_at(one.terms[..1], y) == 1
    prove sum.value(y) == formula.value(y).plus(shift)
  }

  same_values_same_terms(shifted, sum)
  same_terms_same_derivative(shifted, sum)
  prove sum.derivative().same(formula.derivative()) by {
    unfold sum.derivative().same(formula.derivative())
  }

  same_terms_same_value(shifted.derivative(), sum.derivative(), x)
  same_terms_same_value(sum.derivative(), formula.derivative(), x)
  ratio.same_is_transitive(shifted.slope(x), sum.slope(x), formula.slope(x))
}
