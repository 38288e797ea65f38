// Dropping knots that matter less than a tolerance.

import ./bounds
import ./fraction { Fraction }
import ./hull { Bounds }
import ./piecewise { Piecewise }
import ./ratio { Ratio }
import ./thinning/search

pub data Approximation { curve: Piecewise, error: Fraction }

// Thins a merged curve, and then bounds the error afresh, so the claims don't rest on the search.
pub fn thin(original: Piecewise, tolerance: Fraction) -> Approximation {
  require not tolerance.is_negative()
  claim result.curve.has_domain_of(original) and result.error.value().at_most(tolerance.value())
  claim every x: Ratio {
    if x.is_between(original.start().value(), original.end.value()) {
      result.curve.value(x).is_within(result.error.value(), original.value(x))
    }
  }

  slack = tolerance.mul("1/100")
  curve = if tolerance.is_zero() { original } else { search.run(original, tolerance, slack) }

  difference = curve.combined(:sub, original)
  range = bounded_within(difference, tolerance, slack)
  error = range.high.max(range.low.negated())

  prove every x: Ratio {
    if x.is_between(original.start().value(), original.end.value()) {
      curve.value(x).is_within(error.value(), original.value(x))
    }
  } by {
    ratio.same_is_both_ways(difference.value(x), curve.value(x).minus(original.value(x)))
    prove error.value().negated().at_most(range.low.value())
  }

  Approximation { curve, error }
}

// Returns bounds on a thinned curve's error, which are within the tolerance. The gauge can show
// more than this slack does, so a bound that's just over is tried again with less.
fn bounded_within(difference: Piecewise, tolerance: Fraction, take slack: Fraction) -> Bounds {
  claim result.high.value().at_most(tolerance.value())
  claim result.low.value().negated().at_most(tolerance.value())
  claim every x: Ratio {
    if x.is_between(difference.start().value(), difference.end.value()) {
      result.holds(difference.value(x))
    }
  }

  loop {
    range = bounds.over(difference, difference.start(), difference.end, copy slack)
    error = range.high.max(range.low.negated())
    if error.is_at_most(tolerance) { return range }
    if tolerance.add(slack).is_below(error) { panic("each removal kept within the tolerance") }
    slack = slack.mul("1/100")
  }
}
