// Overflow is reported just when the result has a coefficient that's too large. Every call here is
// linear, so its result for a magnified curve is known from its result for a small one.

import splines { Fraction, Spline }
import ./helpers/model { Sketch }
import ./helpers/powers { power_of_half, power_of_two }

// A Sketch's numerators need 4 bits and its denominators 2, so it always fits when magnified.
type Exponent = Int where 1014 <= it <= 1020

type Call =
  | add
  | sub
  | mul
  | scaled
  | offset
  | derivative
  | integral
  | restricted
  | with_knots
  | with_degree
  | simplified

fn magnified(spline: Spline, factor: Fraction) -> Spline {
  Spline.new(spline.degree(), spline.knots(), spline.coefficients().map(c => c.mul(factor)))
}

// Returns `factor` times the call's result, by magnifying what it's given.
fn Call.magnified(self, first: Spline, second: Spline, factor: Fraction) -> Spline {
  spline = magnified(first, factor)
  match self {
    :add => spline.add(magnified(second, factor))
    :sub => spline.sub(magnified(second, factor))
    :mul => spline.mul(second)
    :scaled => spline.scaled("5/3")
    :offset => spline.offset(factor.mul("5/3"))
    :derivative => spline.derivative_ignoring_jumps()
    :integral => spline.integral(factor.mul("5/3"))
    :restricted => spline.restricted("0", "3/2")
    :with_knots => spline.with_knots(["0", "3/2"])
    :with_degree => spline.with_degree(spline.degree() + 1)
    :simplified => spline.simplified()
  }
}

test "a call overflows just if its result does, and names the first such coefficient" (
  first: Sketch,
  second: Sketch,
  exponent: Exponent,
  shrinks: Bool,
) {
  factor = if shrinks { power_of_half(exponent) } else { power_of_two(exponent) }

  a = first.spline()
  b = second.spline()
  for call in Call.all {
    small = call.magnified(a, b, "1")
    if small.coefficients().find_where(c => c.mul(factor).bit_length() > 1024) is some(index) {
      expect call.magnified(a, b, factor) fails :overflow(index)
    } else {
      expect call.magnified(a, b, factor) == magnified(small, factor)
    }
  }
}
