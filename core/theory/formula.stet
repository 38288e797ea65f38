// Polynomials as claims see them, and their derivatives. Nothing here runs.

part formula_blossoms, formula_de_boor

import ../fraction { Fraction, repeats }
import ./ratio { Ratio }

// The terms run from the constant upward, over one denominator. They needn't be in lowest terms,
// the highest may be zero, and there may be none.
pub spec data Formula { terms: List<Int>, denominator: Int } where denominator > 0

pub spec fn Formula.value(self, x: Ratio) -> Ratio {
  Ratio { top: sum_at(@terms, x), bottom: @denominator * x.bottom.power(@terms.size - 1) }
}

// The sum of terms[i] · xⁱ, with the denominator of x multiplied out.
pub spec fn sum_at(terms: [Int], x: Ratio) -> Int {
  if terms.size == 0 { return 0 }
  last = terms.size - 1
  sum_at(terms[..last], x) * x.bottom + terms[last] * x.top.power(last)
}

// The power rule: the derivative of xⁱ⁺¹ is (i + 1) · xⁱ.
pub spec fn Formula.derivative(self) -> Formula {
  opaque

  claim result.denominator == @denominator and result.terms.size == max(@terms.size - 1, 0)
  claim every i in 0..result.terms.size { result.terms[i] == (i + 1) * @terms[i + 1] }

  Formula {
    terms: range_list(0, @terms.size - 1).map(i => (i + 1) * @terms[i + 1]),
    denominator: @denominator,
  }
}

pub spec fn Formula.slope(self, x: Ratio) -> Ratio { @derivative().value(x) }

pub spec fn Formula.derived(self, order: Int) -> Formula {
  claim result.denominator == @denominator
  claim if order >= 0 { result.terms.size == max(@terms.size - order, 0) }

  if order <= 0 { self } else { @derived(order - 1).derivative() }
}

// Says whether two formulas have the same value at x, and the same derivatives up to this order.
pub spec fn Formula.agrees(self, other: Formula, x: Ratio, order: Int) -> Bool {
  every k in 0..order + 1 { @derived(k).value(x).same(other.derived(k).value(x)) }
}

pub spec fn Formula.term(self, i: Int) -> Int {
  if 0 <= i < @terms.size { @terms[i] } else { 0 }
}

// Says whether two formulas have the same coefficients.
pub spec fn Formula.same(self, other: Formula) -> Bool {
  opaque
  every i in 0..max(@terms.size, other.terms.size) {
    @term(i) * other.denominator == other.term(i) * @denominator
  }
}

// Adds zeros as the highest terms, until there are `size` terms.
pub spec fn Formula.padded(self, size: Int) -> Formula {
  opaque

  claim result.denominator == @denominator and result.terms.size == max(size, 0)
  claim every i in 0..size { result.terms[i] == @term(i) }

  Formula { terms: range_list(0, size).map(i => @term(i)), denominator: @denominator }
}

// a · left + b · right, over one denominator.
pub spec fn mixed(a: Int, left: [Int], b: Int, right: [Int]) -> [Int] {
  opaque

  require left.size == right.size
  claim result.size == left.size
  claim every i in 0..left.size { result[i] == a * left[i] + b * right[i] }

  range_list(0, left.size).map(i => a * left[i] + b * right[i])
}

pub proof fn sums_are_linear(total: [Int], a: Int, left: [Int], b: Int, right: [Int], x: Ratio) {
  require total.size == left.size, total.size == right.size
  require every i in 0..total.size { total[i] == a * left[i] + b * right[i] }
  decreases total.size
  claim sum_at(total, x) == a * sum_at(left, x) + b * sum_at(right, x)

  last = total.size - 1
  if last >= 0 {
    sums_are_linear(total[..last], a, left[..last], b, right[..last], x)
  }
}

pub proof fn zeros_add_nothing(terms: [Int], size: Int, x: Ratio) {
  require 0 <= size <= terms.size, every i in size..terms.size { terms[i] == 0 }
  decreases terms.size
  claim sum_at(terms, x) == sum_at(terms[..size], x) * x.bottom.power(terms.size - size)

  if size < terms.size { zeros_add_nothing(terms[..terms.size - 1], size, x) }
}

pub proof fn padding_keeps_value(formula: Formula, size: Int, x: Ratio) {
  require formula.terms.size <= size
  claim formula.padded(size).value(x).same(formula.value(x))

  zeros_add_nothing(formula.padded(size).terms, formula.terms.size, x)
  prove formula.padded(size).terms[..formula.terms.size] == formula.terms
  if formula.terms.size > 0 {
    power_of_sum(x.bottom, formula.terms.size - 1, size - formula.terms.size)
  }
}

// For formulas of one size, the powers of the denominator of x cancel.
pub proof fn values_compare_by_sums(a: Formula, b: Formula, x: Ratio) {
  require a.terms.size == b.terms.size
  claim a.value(x).same(b.value(x))
    == (sum_at(a.terms, x) * b.denominator == sum_at(b.terms, x) * a.denominator)

  ratio.common_factor_cancels(
    Ratio { top: sum_at(a.terms, x), bottom: a.denominator },
    Ratio { top: sum_at(b.terms, x), bottom: b.denominator },
    x.bottom.power(a.terms.size - 1),
  )
}

spec fn Formula.minus(self, other: Formula) -> Formula {
  size = max(@terms.size, other.terms.size)
  Formula {
    terms: mixed(other.denominator, @padded(size).terms, -@denominator, other.padded(size).terms),
    denominator: @denominator * other.denominator,
  }
}

proof fn difference_has_value(a: Formula, b: Formula, x: Ratio) {
  claim a.minus(b).value(x).same(a.value(x).minus(b.value(x)))
  claim a.value(x).same(b.value(x)) == (sum_at(a.minus(b).terms, x) == 0)

  size = max(a.terms.size, b.terms.size)
  left = a.padded(size)
  right = b.padded(size)
  sums_are_linear(a.minus(b).terms, b.denominator, left.terms, -a.denominator, right.terms, x)
  prove a.minus(b).value(x).same(left.value(x).minus(right.value(x)))
  padding_keeps_value(a, size, x)
  ratio.sums_are_same(left.value(x), a.value(x), right.value(x), b.value(x))
  ratio.same_is_transitive(
    a.minus(b).value(x),
    left.value(x).minus(right.value(x)),
    a.value(x).minus(b.value(x)),
  )
  ratio.zero_difference(a.minus(b).value(x), a.value(x), b.value(x))
}

pub proof fn same_terms_same_value(a: Formula, b: Formula, x: Ratio) {
  require a.same(b)
  claim a.value(x).same(b.value(x))

  difference_has_value(a, b, x)
  zeros_add_nothing(a.minus(b).terms, 0, x)
}

pub proof fn same_values_same_terms(a: Formula, b: Formula) {
  require every x: Ratio { a.value(x).same(b.value(x)) }
  claim a.same(b)

  prove every x: Ratio { sum_at(a.minus(b).terms, x) == 0 } by { difference_has_value(a, b, x) }

  only_zero_is_always_zero(a.minus(b).terms)
}

// If the sum is zero at 1/d, then d divides the highest term. Only zero is divisible by every d.
proof fn only_zero_is_always_zero(terms: [Int]) {
  require every x: Ratio { sum_at(terms, x) == 0 }
  decreases terms.size
  claim every i in 0..terms.size { terms[i] == 0 }

  last = terms.size - 1
  if last >= 0 {
    small = Ratio { top: 1, bottom: max(terms[last], -terms[last]) + 1 }
    prove sum_at(terms, small) == 0
    powers_of_one(last)
    only_zero_is_always_zero(terms[..last])
  }
}

proof fn powers_of_one(exponent: Int) {
  decreases exponent
  claim Int(1).power(exponent) == 1

  if exponent > 0 { powers_of_one(exponent - 1) }
}

pub proof fn same_terms_same_derivative(a: Formula, b: Formula) {
  require a.same(b)
  claim a.derivative().same(b.derivative())

  prove every i in 0..max(a.terms.size, b.terms.size) - 1 {
    a.derivative().term(i) * b.denominator == b.derivative().term(i) * a.denominator
  }
}

pub proof fn same_values_same_slope(a: Formula, b: Formula, x: Ratio) {
  require every y: Ratio { a.value(y).same(b.value(y)) }
  claim a.slope(x).same(b.slope(x))

  same_values_same_terms(a, b)
  same_terms_same_value(a.derivative(), b.derivative(), x)
}

proof fn slopes_subtract(change: Formula, a: Formula, b: Formula, x: Ratio) {
  require every y: Ratio { change.value(y).same(a.value(y).minus(b.value(y))) }
  claim change.slope(x).same(a.slope(x).minus(b.slope(x)))

  prove every y: Ratio { change.value(y).same(a.minus(b).value(y)) } by {
    difference_has_value(a, b, y)
    ratio.same_is_transitive(change.value(y), a.value(y).minus(b.value(y)), a.minus(b).value(y))
  }

  same_values_same_slope(change, a.minus(b), x)
  slopes = a.derivative().minus(b.derivative())
  prove every i in 0..slopes.terms.size { a.minus(b).derivative().terms[i] == slopes.terms[i] } by {
    prove a.derivative().term(i) == (i + 1) * a.term(i + 1)
    prove b.derivative().term(i) == (i + 1) * b.term(i + 1)
  }

  difference_has_value(a.derivative(), b.derivative(), x)
}

pub proof fn derivatives_subtract(change: Formula, a: Formula, b: Formula, order: Int) {
  require every x: Ratio { change.value(x).same(a.value(x).minus(b.value(x))) }
  decreases order
  claim every x: Ratio {
    change.derived(order).value(x).same(a.derived(order).value(x).minus(b.derived(order).value(x)))
  }

  if order > 0 {
    derivatives_subtract(change, a, b, order - 1)
    prove every x: Ratio {
      change.derived(order)
        .value(x)
        .same(a.derived(order).value(x).minus(b.derived(order).value(x)))
    } by {
      slopes_subtract(change.derived(order - 1), a.derived(order - 1), b.derived(order - 1), x)
    }
  }
}

// Adding a constant doesn't change a slope.
pub proof fn shift_keeps_slope(shifted: Formula, formula: Formula, shift: Ratio, x: Ratio) {
  require every y: Ratio { shifted.value(y).same(formula.value(y).plus(shift)) }
  claim shifted.slope(x).same(formula.slope(x))

  level = Formula { terms: [shift.top], denominator: shift.bottom }

  slopes_subtract(level, shifted, formula, x)
  ratio.zero_difference(level.slope(x), shifted.slope(x), formula.slope(x))
}

// Two formulas that have the same derivative differ by a constant.
pub proof fn same_slope_same_change(a: Formula, b: Formula, from: Ratio, to: Ratio) {
  require a.derivative().same(b.derivative())
  claim a.value(to).minus(a.value(from)).same(b.value(to).minus(b.value(from)))

  gap = a.minus(b)
  level = Formula { terms: [gap.term(0)], denominator: gap.denominator }
  prove every i in 1..gap.terms.size { gap.terms[i] == 0 } by {
    prove i * a.term(i) * b.denominator == i * b.term(i) * a.denominator
  }

  prove every x: Ratio { a.value(x).minus(b.value(x)).same(level.value(x)) } by {
    difference_has_value(a, b, x)
    same_terms_same_value(gap, level, x)
  }

  prove level.value(from) == level.value(to)
  ratio.same_is_transitive(
    a.value(from).minus(b.value(from)),
    level.value(to),
    a.value(to).minus(b.value(to)),
  )
}

proof fn same_point_same_sum(terms: [Int], x: Ratio, y: Ratio) {
  require x.same(y)
  decreases terms.size
  claim sum_at(terms, x) * y.bottom.power(terms.size - 1)
    == sum_at(terms, y) * x.bottom.power(terms.size - 1)

  last = terms.size - 1
  if last > 0 {
    same_point_same_sum(terms[..last], x, y)
    power_of_product(x.top, y.bottom, last)
    power_of_product(y.top, x.bottom, last)
  }
}

pub proof fn same_point_same_value(formula: Formula, x: Ratio, y: Ratio) {
  require x.same(y)
  claim formula.value(x).same(formula.value(y))

  same_point_same_sum(formula.terms, x, y)
}

// Agreement doesn't depend on how the point is written.
pub proof fn same_point_agrees(a: Formula, b: Formula, x: Ratio, y: Ratio, order: Int) {
  require x.same(y), a.agrees(b, x, order)
  claim a.agrees(b, y, order)

  prove every k in 0..order + 1 { a.derived(k).value(y).same(b.derived(k).value(y)) } by {
    same_point_same_sum(a.derived(k).terms, x, y)
    ratio.same_carries_over(
      a.derived(k).value(x),
      a.derived(k).value(y),
      b.derived(k).value(x),
      b.derived(k).value(y),
    )
  }
}

// Formulas with the same coefficients can stand in for each other.
pub proof fn agreement_carries_over(
  a: Formula,
  like_a: Formula,
  b: Formula,
  like_b: Formula,
  x: Ratio,
  order: Int,
) {
  require a.same(like_a), b.same(like_b)
  claim a.agrees(b, x, order) == like_a.agrees(like_b, x, order)

  prove every k in 0..order + 1 {
    a.derived(k).value(x).same(b.derived(k).value(x))
      == like_a.derived(k).value(x).same(like_b.derived(k).value(x))
  } by {
    same_terms_same_derived(b, like_b, k)
    same_terms_same_value(a.derived(k), like_a.derived(k), x)
  }
}

pub proof fn slopes_add_an_order(a: Formula, b: Formula, x: Ratio, order: Int) {
  require a.value(x).same(b.value(x)), a.derivative().agrees(b.derivative(), x, order)
  claim a.agrees(b, x, order + 1)

  prove every k in 0..order + 2 { a.derived(k).value(x).same(b.derived(k).value(x)) } by {
    // On both sides, this derivative is the slope's of one order less.
    if k > 0 {
      derivative_can_be_first(a, k - 1)
      derivative_can_be_first(b, k - 1)
    }
  }
}

proof fn derivative_can_be_first(formula: Formula, order: Int) {
  require order >= 0
  decreases order
  claim formula.derived(order + 1) == formula.derivative().derived(order)

  if order > 0 { derivative_can_be_first(formula, order - 1) }
}

pub proof fn both_are_same_as(a: Formula, b: Formula, third: Formula) {
  require a.same(third), b.same(third)
  claim a.same(b)
}

proof fn same_terms_same_derived(a: Formula, b: Formula, order: Int) {
  require a.same(b)
  decreases order
  claim a.derived(order).same(b.derived(order))

  if order > 0 {
    same_terms_same_derived(a, b, order - 1)
    same_terms_same_derivative(a.derived(order - 1), b.derived(order - 1))
  }
}
