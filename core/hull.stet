// Bounds on a polynomial over a stretch. It's a weighted mean there of its Bernstein coefficients,
// so it stays between the lowest and the highest of them.

import big { Integer }
import ./homogeneous { Pair, value_at }
import ./fraction { Fraction }
import ./polynomial { Polynomial, same_point_same_value }
import ./theory/ratio { Ratio }

// The numbers from `low` to `high`, including both.
pub data Bounds { low: Fraction, high: Fraction }

pub spec fn Bounds.holds(self, value: Ratio) -> Bool {
  value.is_between(@low.value(), @high.value())
}

pub fn Bounds.contains(self, other: Bounds) -> Bool {
  @low.is_at_most(other.low) and other.high.is_at_most(@high)
}

pub fn Bounds.union(self, other: Bounds) -> Bounds {
  claim every value: Ratio {
    if @holds(value) or other.holds(value) { result.holds(value) }
  }

  Bounds { low: @low.min(other.low), high: @high.max(other.high) }
}

pub fn point(value: Fraction) -> Bounds {
  claim every other: Ratio {
    if value.value().same(other) { result.holds(other) }
  }

  Bounds { low: value, high: value }
}

pub fn of(polynomial: Polynomial, from: Fraction, to: Fraction) -> Bounds {
  claim every x: Ratio {
    if x.is_between(from.value(), to.value()) { result.holds(polynomial.value(x)) }
  }

  // The new variables are the weights of the stretch's two ends.
  tops = [from.numerator, to.numerator]
  bottoms = [from.denominator, to.denominator]
  divisor = homogeneous.padded([polynomial.denominator], polynomial.terms.size)
  values = homogeneous.substituted(polynomial.terms, tops, bottoms)
  weights = homogeneous.substituted(divisor, tops, bottoms)
  bounds = range_of_quotients(values, weights)

  prove every x: Ratio {
    if x.is_between(from.value(), to.value()) { bounds.holds(polynomial.value(x)) }
  } by {
    at = end_weights(from.value(), to.value(), x)
    y = blend(from.value(), to.value(), at)
    homogeneous.linear_written_out(tops, at)
    homogeneous.linear_written_out(bottoms, at)
    prove value_at(weights, at) == polynomial.value(y).bottom
    mean_is_bounded(values, weights, bounds, at, polynomial.value(y))
    same_point_same_value(polynomial, y, x)
    ratio.same_is_both_ways(polynomial.value(y), polynomial.value(x))
  }

  bounds
}

// Returns the lowest and the highest of values[i] / weights[i].
fn range_of_quotients(values: [Integer], weights: [Integer]) -> Bounds {
  require values.size == weights.size, values.size > 0
  claim holds_quotients(result, values, weights, values.size)

  var bounds = quotient(values[0], weights[0])
  for i in 1..values.size { bounds = bounds.union(quotient(values[i], weights[i])) }

  bounds
}

fn quotient(value: Integer, weight: Integer) -> Bounds {
  require weight.sign() > 0
  claim result.holds(Ratio { top: value.value(), bottom: weight.value() })

  point(Fraction.from_integers(value, weight))
}

spec fn holds_quotients(bounds: Bounds, values: [Integer], weights: [Integer], count: Int) -> Bool {
  require count <= values.size, count <= weights.size

  every i in 0..count {
    weights[i].value() > 0
      and bounds.holds(Ratio { top: values[i].value(), bottom: weights[i].value() })
  }
}

// The point that has the weight at.d at `from`, and at.n at `to`.
spec fn blend(from: Ratio, to: Ratio, at: Pair) -> Ratio {
  require from.bottom * at.d + to.bottom * at.n > 0

  Ratio { top: from.top * at.d + to.top * at.n, bottom: from.bottom * at.d + to.bottom * at.n }
}

spec fn end_weights(from: Ratio, to: Ratio, x: Ratio) -> Pair {
  require x.is_between(from, to)
  claim result.n >= 0 and result.d >= 0 and from.bottom * result.d + to.bottom * result.n > 0
  claim blend(from, to, result).same(x)

  if x.same(from) { return Pair { n: 0, d: 1 } }
  Pair { n: x.top * from.bottom - from.top * x.bottom, d: to.top * x.bottom - x.top * to.bottom }
}

proof fn mean_is_bounded(
  values: [Integer],
  weights: [Integer],
  bounds: Bounds,
  at: Pair,
  mean: Ratio,
) {
  require values.size == weights.size, holds_quotients(bounds, values, weights, values.size)
  require at.n >= 0,
    at.d >= 0,
    mean.top == value_at(values, at),
    mean.bottom == value_at(weights, at)
  claim bounds.holds(mean)

  homogeneous.order_carries_over(
    bounds.low.value().top,
    weights,
    bounds.low.value().bottom,
    values,
    at,
  )
  homogeneous.order_carries_over(
    bounds.high.value().bottom,
    values,
    bounds.high.value().top,
    weights,
    at,
  )
}
