// Dropping knots that matter less than a tolerance.

import big { Integer }
import ./bounds
import ./bspline { BSpline }
import ./chain { Chain }
import ./fraction { Fraction, grid_for }
import ./gauge { Gauge }
import ./hull { Bounds }
import ./piecewise { Piecewise }
import ./ratio { Ratio }

pub data Approximation { curve: Piecewise, error: Fraction }

// Thins a merged curve, and then bounds the error afresh, so the claims don't rest on the search.
pub fn thin(original: Piecewise, tolerance: Fraction) -> Approximation {
  require not tolerance.is_negative()
  claim result.curve.has_domain_of(original) and result.error.value().at_most(tolerance.value())
  claim every x: Ratio {
    if x.is_between(original.start().value(), original.end.value()) {
      result.curve.value(x).is_within(result.error.value(), original.value(x))
    }
  }

  slack = tolerance.mul("1/100")
  curve = if tolerance.is_zero() { original } else { search(original, tolerance, slack) }

  difference = curve.combined(:sub, original)
  range = bounded_within(difference, tolerance, slack)
  error = range.high.max(range.low.negated())

  prove every x: Ratio {
    if x.is_between(original.start().value(), original.end.value()) {
      curve.value(x).is_within(error.value(), original.value(x))
    }
  } by {
    ratio.same_is_both_ways(difference.value(x), curve.value(x).minus(original.value(x)))
    prove error.value().negated().at_most(range.low.value())
  }

  Approximation { curve, error }
}

// Returns bounds on a thinned curve's error, which are within the tolerance. The gauge can show
// more than this slack does, so a bound that's just over is tried again with less.
fn bounded_within(difference: Piecewise, tolerance: Fraction, take slack: Fraction) -> Bounds {
  claim result.high.value().at_most(tolerance.value())
  claim result.low.value().negated().at_most(tolerance.value())
  claim every x: Ratio {
    if x.is_between(difference.start().value(), difference.end.value()) {
      result.holds(difference.value(x))
    }
  }

  loop {
    range = bounds.over(difference, difference.start(), difference.end, copy slack)
    error = range.high.max(range.low.negated())
    if error.is_at_most(tolerance) { return range }
    if tolerance.add(slack).is_below(error) { panic("each removal kept within the tolerance") }
    slack = slack.mul("1/100")
  }
}

// Each removal is compared with the original, so errors can't pile up. New coefficients are rounded
// to a grid, so they stay short.
fn search(original: Piecewise, tolerance: Fraction, slack: Fraction) -> Piecewise {
  grid = grid_for(tolerance)
  var gauge = Gauge.new(original, tolerance, slack)
  var chain = Chain.new(BSpline.simplest(original, original.degree()))
  var due = chain.places()
  while not due.is_empty() { due = sweep(edit chain, due, edit gauge, grid) }

  chain.part(chain.places()).piecewise()
}

// Tries the knots that are due from left to right, and passes over the one after each that's
// dropped. So the spans grow evenly from one sweep to the next, and one long span doesn't use up
// the tolerance. Returns those that are due next time: a knot that had to stay is only tried again
// once one near it has gone, since a sweep may drop just one knot of thousands.
fn sweep(edit chain: Chain, due: [Int], edit gauge: Gauge, grid: Integer) -> List<Int> {
  var waiting = due.reversed(), again = List<Int>(), reached = 0, just_dropped = false
  while waiting.pop() is some(place) {
    if place <= reached or not chain.has_joint(place) { continue }
    reached = place
    if just_dropped {
      just_dropped = false
      again.push(place)
      continue
    }

    // Dropping knot i changes the coefficients from i - degree - 1 to i at the most, and so the
    // spans that depend on the coefficients up to `degree` further on each side.
    near = chain.around(place, 2 * chain.degree() + 1)
    knot = near.partition_point(other => other < place)
    trial = without_knot(chain.part(near), knot, grid)
    if stays_near(trial, knot - 1, edit gauge) {
      chain.drop(place, near, trial)
      again.extend(near[..knot])
      waiting.extend(near[knot + 1..].reversed())
      just_dropped = true
    }
  }

  again.sorted()
}

// Says whether a part of a thinner curve is bounded within the tolerance of the original. It works
// outward from the span that lost a knot, which is the likeliest to fail.
fn stays_near(part: BSpline, middle: Int, edit gauge: Gauge) -> Bool {
  spans = List.filled_by(part.coefficients.size - part.degree, i => part.degree + i)
  for span in spans.sorted_by(span => (span - middle).abs()) {
    (from, to) = (part.knots[span], part.knots[span + 1])
    if from != to and not gauge.allows(part.polynomial_on(span), from, to) { return false }
  }

  true
}

// Returns a nearby form that lacks one knot, which has to be the last of its repeats.
fn without_knot(take form: BSpline, knot: Int, grid: Integer) -> BSpline {
  repeats = form.knots.count(other => other == form.knots[knot])
  first = knot - form.degree
  if repeats > form.degree {
    // The two sides of a jump meet halfway.
    middle = form.coefficients[first - 1].add(form.coefficients[first]).mul("1/2")
    form.coefficients[first - 1] = shortened(middle, grid)
    form.coefficients.remove(first)
  } else {
    for i, coefficient in refitted(form, knot, first, knot - repeats) {
      form.coefficients[first + i] = shortened(coefficient, grid)
    }

    form.coefficients.remove(knot - repeats)
  }

  form.knots.remove(knot)
  form
}

// Returns the coefficients that replace those from `first` to `last`, of which there's one fewer.
// Putting the knot back would make each old coefficient a blend of two new ones. That's one
// equation too many, so each is allowed to miss by the same amount, with alternating signs, which
// makes the largest miss as small as it can be (Eck and Hadenfeld, 1995).
fn refitted(form: BSpline, knot: Int, first: Int, last: Int) -> List<Fraction> {
  // Each new coefficient is exact + miss · per_miss.
  var exact = form.coefficients[first - 1], per_miss: Fraction = "0", sign = 1
  var solved = List<(Fraction, Fraction)>()
  for i in first..=last {
    width = form.knots[i + form.degree + 1].sub(form.knots[i])
    weight = form.knots[knot].sub(form.knots[i]).div(width)
    exact = exact.add(form.coefficients[i].sub(exact).div(weight))
    per_miss = per_miss.add(Fraction.whole(sign).sub(per_miss).div(weight))
    sign = -sign
    if i < last { solved.push((exact, per_miss)) }
  }

  // The last equation has to arrive at the next coefficient, which stays as it is.
  miss = form.coefficients[last + 1].sub(exact).div(per_miss)
  solved.map(((base, slope)) => base.add(miss.mul(slope)))
}

// Rounding uses up some of the tolerance, and here it only has to stop coefficients from growing.
// So unlike the smoothest curve, thinning keeps an exact value that's no longer than the rounded
// one.
fn shortened(value: Fraction, grid: Integer) -> Fraction { value.rounded_on(grid, free_bits: 0) }
