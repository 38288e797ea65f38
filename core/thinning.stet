// Dropping knots that matter less than a tolerance.

import ./bounds
import ./fraction { Fraction }
import ./piecewise { Piecewise }
import ./theory/ratio { Ratio }
import ./thinning/search

// At first, a bound on the error may be above the true error by this share of the tolerance.
const slack_share: Fraction = "1/100"

// A bound that's just over the tolerance is tried again, with this share of the slack that it had.
const retry_share: Fraction = "1/100"

pub data Approximation { curve: Piecewise, error: Fraction }

// Thins a merged curve, and then bounds the error afresh, so the claims don't rest on the search.
pub fn thin(original: Piecewise, tolerance: Fraction) -> Approximation {
  require not tolerance.is_negative()
  claim result.curve.has_domain_of(original) and result.error.value().at_most(tolerance.value())
  claim every x: Ratio {
    if x.is_between(original.start().value(), original.end.value()) {
      result.curve.value(x).is_within(result.error.value(), original.value(x))
    }
  }

  slack = tolerance.mul(slack_share)
  curve = if tolerance.is_zero() { original } else { search.run(original, tolerance, slack) }

  difference = curve.combined(:sub, original)
  error = error_bound(difference, tolerance, slack)

  prove every x: Ratio {
    if x.is_between(original.start().value(), original.end.value()) {
      curve.value(x).is_within(error.value(), original.value(x))
    }
  } by {
    ratio.same_is_both_ways(difference.value(x), curve.value(x).minus(original.value(x)))
  }

  Approximation { curve, error }
}

// Returns how far a difference can be from zero, which is within the tolerance. The search's gauge
// can show more than this slack does, so a bound that's just over is tried again with less.
fn error_bound(difference: Piecewise, tolerance: Fraction, take slack: Fraction) -> Fraction {
  claim result.value().at_most(tolerance.value())
  claim every x: Ratio {
    if x.is_between(difference.start().value(), difference.end.value()) {
      difference.value(x).is_between(result.value().negated(), result.value())
    }
  }

  loop {
    range = bounds.over(difference, difference.start(), difference.end, copy slack)
    error = range.high.max(range.low.negated())
    prove error.value().negated().at_most(range.low.value())
    if error.is_at_most(tolerance) { return error }
    if tolerance.add(slack).is_below(error) { panic("each removal kept within the tolerance") }
    slack = slack.mul(retry_share)
  }
}
