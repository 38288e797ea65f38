// Polynomials with fractions for coefficients.

part polynomial/hermite

import big { Integer }
import ./homogeneous { Pair, value_at }
import ./theory/formula { Formula, sum_at }
import ./fraction { Fraction, exact_quotient }
import ./theory/ratio { Ratio, expanding_keeps_value, same_is_transitive, sum_over_common_bottom }

// The terms run from the constant upward, over one denominator. They're in lowest terms, and the
// highest isn't zero unless it's the only one, so `==` compares polynomials.
pub type Polynomial { pub readonly terms: List<Integer>, pub readonly denominator: Integer }
  claim @terms.size > 0 and @denominator.value() > 0
  claim @terms.size == 1 or @terms[@terms.size - 1].value() != 0

pub spec fn Polynomial.value(self, x: Ratio) -> Ratio {
  quotient_at(@terms, @denominator.value(), x)
}

pub spec fn Polynomial.formula(self) -> Formula {
  claim every x: Ratio { result.value(x) == @value(x) } by { sums_agree(@terms, result.terms, x) }

  formula_of(@terms, @denominator.value())
}

spec fn formula_of(terms: [Integer], denominator: Int) -> Formula {
  opaque

  require denominator > 0
  claim result.denominator == denominator and result.terms.size == terms.size
  claim every i in 0..terms.size { result.terms[i] == terms[i].value() }

  Formula { terms: terms.map(term => term.value()), denominator }
}

spec fn formula_is(formula: Formula, terms: [Integer], denominator: Integer) -> Bool {
  formula.denominator == denominator.value()
    and formula.terms.size == terms.size
    and every i in 0..terms.size { formula.terms[i] == terms[i].value() }
}

spec fn quotient_at(terms: [Integer], denominator: Int, x: Ratio) -> Ratio {
  require denominator > 0

  Ratio {
    top: value_at(terms, Pair { n: x.top, d: x.bottom }),
    bottom: denominator * x.bottom.power(terms.size - 1),
  }
}

fn reduced(terms: [Integer], denominator: Integer) -> Polynomial {
  proved require terms.size > 0, denominator.value() > 0
  claim result.terms.size <= terms.size
  claim every x: Ratio {
    result.value(x).same(quotient_at(terms, denominator.value(), x))
  }

  kept = terms[..significant_size(terms)]
  var common = copy denominator.magnitude
  for term in kept { common = common.gcd(term.magnitude) }
  factor = common.to_integer()

  polynomial = Polynomial {
    terms: homogeneous.divided(kept, factor),
    denominator: exact_quotient(denominator, factor),
  }

  prove every x: Ratio {
    polynomial.value(x).same(quotient_at(terms, denominator.value(), x))
  } by {
    power_of_sum(x.bottom, kept.size - 1, terms.size - kept.size)
    expanding_keeps_value(
      polynomial.value(x),
      quotient_at(kept, denominator.value(), x),
      factor.value(),
    )
    expanding_keeps_value(
      quotient_at(kept, denominator.value(), x),
      quotient_at(terms, denominator.value(), x),
      x.bottom.power(terms.size - kept.size),
    )
  }

  polynomial
}

// Returns how many terms are left once the highest zeros are dropped.
fn significant_size(terms: [Integer]) -> Int {
  require terms.size > 0
  claim 1 <= result <= terms.size and (result == 1 or terms[result - 1].value() != 0)
  claim every at: Pair {
    value_at(terms, at) == value_at(terms[..result], at) * at.d.power(terms.size - result)
  }

  var size = terms.size
  while size > 1 and terms[size - 1].is_zero() { size -= 1 }

  size
}

pub fn Polynomial.constant(value: Fraction) -> Polynomial {
  claim result.terms.size == 1 and every x: Ratio { result.value(x) == value.value() }

  Polynomial { terms: [value.numerator], denominator: value.denominator }
}

// Returns the polynomial with these coefficients for the powers of x - origin, the constant first.
pub fn Polynomial.new(coefficients: [Fraction], origin: Fraction = "0") -> Polynomial {
  x = Polynomial.ramp(origin, origin.add("1"))
  var total = Polynomial.constant("0")
  for coefficient in reverse coefficients {
    total = total.mul(x).add(Polynomial.constant(coefficient))
  }

  total
}

// Returns the line that's 0 at `from` and 1 at `to`.
pub fn Polynomial.ramp(from: Fraction, to: Fraction) -> Polynomial {
  require from.is_below(to)
  claim result.terms.size <= 2
  claim every x: Ratio {
    result.value(x).same(ratio.ramp(from.value(), to.value(), x))
  }

  terms = [from.numerator.mul(to.denominator).neg(), from.denominator.mul(to.denominator)]
  width = to.numerator.mul(from.denominator).sub(from.numerator.mul(to.denominator))
  prove every x: Ratio {
    quotient_at(terms, width.value(), x) == ratio.ramp(from.value(), to.value(), x)
  }

  reduced(terms, width)
}

// A constant has degree 0, even if it's zero.
pub fn Polynomial.degree(self) -> Size { @terms.size - 1 }

pub fn Polynomial.at(self, x: Fraction) -> Fraction {
  claim result.value().same(@value(x.value()))

  proof powers_agree(x.denominator.value(), @terms.size - 1)
  Fraction.from_integers(
    homogeneous.evaluate(@terms, x.numerator, x.denominator),
    @denominator.mul(x.denominator.pow(@degree())),
  )
}

pub fn Polynomial.add(self, other: Polynomial) -> Polynomial {
  claim result.terms.size <= max(@terms.size, other.terms.size)
  claim every x: Ratio { result.value(x).same(@value(x).plus(other.value(x))) }

  size = max(@terms.size, other.terms.size)
  total = homogeneous.combination(
    other.denominator,
    homogeneous.padded(@terms, size),
    @denominator,
    homogeneous.padded(other.terms, size),
  )

  denominator = @denominator.mul(other.denominator)
  sum = reduced(total, denominator)

  prove every x: Ratio { sum.value(x).same(@value(x).plus(other.value(x))) } by {
    power_of_sum(x.bottom, @terms.size - 1, size - @terms.size)
    power_of_sum(x.bottom, other.terms.size - 1, size - other.terms.size)
    sum_over_common_bottom(
      @value(x),
      other.value(x),
      quotient_at(total, denominator.value(), x),
      other.denominator.value() * x.bottom.power(size - @terms.size),
      @denominator.value() * x.bottom.power(size - other.terms.size),
    )
    same_is_transitive(
      sum.value(x),
      quotient_at(total, denominator.value(), x),
      @value(x).plus(other.value(x)),
    )
  }

  sum
}

pub fn Polynomial.negated(self) -> Polynomial {
  claim every x: Ratio { result.value(x) == @value(x).negated() }

  Polynomial { terms: homogeneous.divided(@terms, Integer.from_int(-1)), denominator: @denominator }
}

pub fn Polynomial.sub(self, other: Polynomial) -> Polynomial {
  claim every x: Ratio { result.value(x).same(@value(x).minus(other.value(x))) }

  @add(other.negated())
}

pub fn Polynomial.mul(self, other: Polynomial) -> Polynomial {
  claim result.terms.size < @terms.size + other.terms.size
  claim every x: Ratio { result.value(x).same(@value(x).times(other.value(x))) }

  terms = homogeneous.product(@terms, other.terms)
  denominator = @denominator.mul(other.denominator)
  prove every x: Ratio {
    quotient_at(terms, denominator.value(), x) == @value(x).times(other.value(x))
  } by {
    power_of_sum(x.bottom, @terms.size - 1, other.terms.size - 1)
  }

  reduced(terms, denominator)
}

// Returns the polynomial that goes from this one at `from` to the other at `to`.
pub fn Polynomial.blended(self, other: Polynomial, from: Fraction, to: Fraction) -> Polynomial {
  claim result.terms.size <= max(@terms.size, other.terms.size) + 1
  claim every x: Ratio {
    result.value(x).same(@value(x).toward(other.value(x), ratio.ramp(from.value(), to.value(), x)))
  }

  share = Polynomial.ramp(from, to)
  gap = other.sub(self)
  step = gap.mul(share)
  blend = @add(step)

  prove every x: Ratio {
    blend.value(x).same(@value(x).toward(other.value(x), ratio.ramp(from.value(), to.value(), x)))
  } by {
    exact_gap = other.value(x).minus(@value(x))
    exact_share = ratio.ramp(from.value(), to.value(), x)
    ratio.products_are_same(gap.value(x), exact_gap, share.value(x), exact_share)
    ratio.sums_are_same(@value(x), @value(x), step.value(x), exact_gap.times(exact_share))
  }

  blend
}

pub fn Polynomial.derivative(self) -> Polynomial {
  claim every x: Ratio { result.value(x).same(@formula().slope(x)) }

  if @degree() == 0 { return Polynomial.constant(Fraction.whole(0)) }
  var terms = List<Integer>()
  for i in 0..@degree() { terms.push(@terms[i + 1].mul_int(i + 1)) }

  prove every x: Ratio {
    quotient_at(terms, @denominator.value(), x) == @formula().slope(x)
  } by {
    sums_agree(terms, @formula().derivative().terms, x)
  }

  reduced(terms, @denominator)
}

// Returns the antiderivative that has this value at x.
pub fn Polynomial.integral(self, x: Fraction, value: Fraction) -> Polynomial {
  claim every y: Ratio { result.formula().slope(y).same(@value(y)) }
  claim result.value(x.value()).same(value.value()) and result.terms.size <= @terms.size + 1

  through_zero = @antiderivative()
  reached = through_zero.at(x)
  shift = value.sub(reached)
  integral = through_zero.add(Polynomial.constant(shift))

  prove every y: Ratio { integral.formula().slope(y).same(@value(y)) } by {
    formula.shift_keeps_slope(integral.formula(), through_zero.formula(), shift.value(), y)
    same_is_transitive(integral.formula().slope(y), through_zero.formula().slope(y), @value(y))
  }

  proof ratio.difference_adds_back(
    value.value(),
    reached.value(),
    through_zero.value(x.value()),
    shift.value(),
    integral.value(x.value()),
  )
  integral
}

// Returns the definite integral from `from` to `to`.
pub fn Polynomial.area(self, from: Fraction, to: Fraction) -> Fraction {
  claim every integral: Formula {
    if integral.derivative().same(@formula()) {
      result.value().same(integral.value(to.value()).minus(integral.value(from.value())))
    }
  }

  antiderivative = @antiderivative()
  first = antiderivative.at(from)
  last = antiderivative.at(to)
  area = last.sub(first)

  spec own = antiderivative.formula()
  spec change = own.value(to.value()).minus(own.value(from.value()))
  proof {
    formula.same_values_same_terms(own.derivative(), @formula())
    ratio.sums_are_same(last.value(), own.value(to.value()), first.value(), own.value(from.value()))
    same_is_transitive(area.value(), last.value().minus(first.value()), change)
  }

  prove every integral: Formula {
    if integral.derivative().same(@formula()) {
      area.value().same(integral.value(to.value()).minus(integral.value(from.value())))
    }
  } by {
    // Any two integrals differ by a constant, which cancels.
    formula.same_slope_same_change(own, integral, from.value(), to.value())
  }

  area
}

fn Polynomial.antiderivative(self) -> Polynomial {
  claim result.terms.size <= @terms.size + 1
  claim every x: Ratio { result.formula().slope(x).same(@value(x)) }

  var factorial = Integer.from_int(1)
  for n in 1..=@terms.size {
    invariant factorial.value() > 0

    factorial = factorial.mul_int(n)
  }

  var terms = [Integer.from_int(0)].list()
  for i, term in @terms {
    invariant terms.size == i + 1
    invariant every k in 0..i {
      (k + 1) * terms[k + 1].value() == @terms[k].value() * factorial.value()
    }

    terms.push(term.mul(exact_quotient(factorial, Integer.from_int(i + 1))))
  }

  denominator = @denominator.mul(factorial)
  antiderivative = reduced(terms, denominator)

  spec unreduced = formula_of(terms, denominator.value())
  prove unreduced.derivative().same(@formula()) by {
    unfold unreduced.derivative().same(@formula())
  }

  prove every x: Ratio { antiderivative.formula().value(x).same(unreduced.value(x)) } by {
    sums_agree(terms, unreduced.terms, x)
  }

  prove every x: Ratio { antiderivative.formula().slope(x).same(@value(x)) } by {
    formula.same_values_same_slope(antiderivative.formula(), unreduced, x)
    formula.same_terms_same_value(unreduced.derivative(), @formula(), x)
    same_is_transitive(antiderivative.formula().slope(x), unreduced.slope(x), @value(x))
  }

  antiderivative
}

// Returns how many times x is a root: 0 if the value there isn't zero, 1 if the value is but the
// slope isn't, and so on. The polynomial mustn't be zero.
fn Polynomial.root_multiplicity(self, x: Fraction) -> Int {
  claim result >= 0 and @formula().derived(result).value(x.value()).top != 0
  claim every k in 0..result { @formula().derived(k).value(x.value()).top == 0 }

  var derivative = self
  for order in 0..=@degree() {
    // This is the derivative of that order, in lowest terms.
    invariant every y: Ratio {
      derivative.formula().value(y).same(@formula().derived(order).value(y))
    }

    proof ratio.zero_is_only_itself(
      derivative.formula().value(x.value()),
      @formula().derived(order).value(x.value()),
    )
    if not homogeneous.evaluate(derivative.terms, x.numerator, x.denominator).is_zero() {
      return order
    }

    next = derivative.derivative()
    prove every y: Ratio {
      next.formula().value(y).same(@formula().derived(order + 1).value(y))
    } by {
      formula.same_values_same_slope(derivative.formula(), @formula().derived(order), y)
      same_is_transitive(
        next.value(y),
        derivative.formula().slope(y),
        @formula().derived(order).slope(y),
      )
    }

    derivative = next
  }

  panic("only zero has more roots than its degree")
}

// Returns the highest order up to which two different polynomials have the same derivatives at x,
// or -1 if even their values differ.
pub fn Polynomial.contact(self, other: Polynomial, x: Fraction) -> Int {
  claim result >= -1 and @formula().agrees(other.formula(), x.value(), result)
  claim not @formula().agrees(other.formula(), x.value(), result + 1)

  change = @sub(other)
  prove every k: Int {
    (change.formula().derived(k).value(x.value()).top == 0)
      == @formula().derived(k).value(x.value()).same(other.formula().derived(k).value(x.value()))
  } by {
    formula.derivatives_subtract(change.formula(), @formula(), other.formula(), k)
    ratio.zero_difference(
      change.formula().derived(k).value(x.value()),
      @formula().derived(k).value(x.value()),
      other.formula().derived(k).value(x.value()),
    )
  }

  change.root_multiplicity(x) - 1
}

// Returns the polar form at these points. That's the one function which is symmetric, is linear in
// each point, and equals the polynomial when the points coincide.
pub fn Polynomial.blossom(self, points: [Fraction]) -> Fraction {
  require points.size >= @degree()
  claim result.value().same(@formula().blossom(points))

  var terms = homogeneous.padded(@terms, points.size + 1), denominator = @denominator
  spec whole = @formula().padded(points.size + 1)
  for done, point in points {
    invariant formula_is(whole.fixed_at_all(points[..done]), terms, denominator)

    spec before = whole.fixed_at_all(points[..done])
    degree = terms.size - 1
    for i in 0..degree {
      invariant every k in 0..i { terms[k].value() == before.fixed(point.value()).terms[k] }

      lower = terms[i].mul(point.denominator).mul_int(degree - i)
      terms[i] = lower.add(terms[i + 1].mul(point.numerator).mul_int(i + 1))
    }

    terms.truncate(degree)
    denominator = denominator.mul(point.denominator).mul_int(degree)
  }

  Fraction.from_integers(terms[0], denominator)
}

proof fn powers_agree(base: Int, exponent: Int) {
  claim big.power(base, exponent) == base.power(exponent)
}

// A value doesn't depend on how its point is written.
pub proof fn same_point_same_value(polynomial: Polynomial, x: Ratio, y: Ratio) {
  require x.same(y)
  claim polynomial.value(x).same(polynomial.value(y))

  homogeneous.is_homogeneous(polynomial.terms, Pair { n: x.top, d: x.bottom }, y.bottom)
  homogeneous.is_homogeneous(polynomial.terms, Pair { n: y.top, d: y.bottom }, x.bottom)
}

proof fn sums_agree(terms: [Integer], numbers: [Int], x: Ratio) {
  require terms.size == numbers.size, every i in 0..terms.size { numbers[i] == terms[i].value() }
  decreases terms.size
  claim value_at(terms, Pair { n: x.top, d: x.bottom }) == sum_at(numbers, x)

  last = terms.size - 1
  if last >= 0 { sums_agree(terms[..last], numbers[..last], x) }
}
