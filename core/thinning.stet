// Dropping knots that matter less than a tolerance.

import big { Integer }
import ./bounds
import ./bspline { BSpline }
import ./fraction { Fraction, grid_for }
import ./hull { Bounds }
import ./piecewise { Piecewise }
import ./ratio { Ratio }

pub data Approximation { curve: Piecewise, error: Fraction }

// What each removal is judged by. It's compared with the original, so errors can't pile up.
type Goal {
  original: read Piecewise,
  tolerance: Fraction,
  slack: Fraction,  // How far a bound on the error may be above the true error.
  grid: Integer,    // New coefficients are rounded to multiples of 1 / grid, so they stay short.
}

// Thins a merged curve, and then bounds the error afresh, so the claims don't rest on the search.
pub fn thin(original: Piecewise, tolerance: Fraction) -> Approximation {
  require not tolerance.is_negative()
  claim result.curve.has_domain_of(original) and result.error.value().at_most(tolerance.value())
  claim every x: Ratio {
    if x.is_between(original.start().value(), original.end.value()) {
      result.curve.value(x).is_within(result.error.value(), original.value(x))
    }
  }

  slack = tolerance.mul("1/100")
  curve = if tolerance.is_zero() {
    original
  } else {
    search(Goal { original, tolerance, slack, grid: grid_for(tolerance) })
  }

  difference = curve.combined(:sub, original)
  range = bounds.over(difference, original.start(), original.end, slack)
  error = range.high.max(range.low.negated())

  // Each piece of the difference has passed this same test, at the last removal that changed it.
  if tolerance.is_below(error) { panic("each removal kept within the tolerance") }

  prove every x: Ratio {
    if x.is_between(original.start().value(), original.end.value()) {
      curve.value(x).is_within(error.value(), original.value(x))
    }
  } by {
    ratio.same_is_both_ways(difference.value(x), curve.value(x).minus(original.value(x)))
    prove error.value().negated().at_most(range.low.value())
  }

  Approximation { curve, error }
}

fn search(goal: Goal) -> Piecewise {
  var form = BSpline.simplest(goal.original, goal.original.degree())
  loop {
    decreases form.knots.size

    thinner = sweep(form, goal)
    if thinner.knots.size >= form.knots.size { return form.piecewise() }
    form = thinner
  }
}

// Tries the knots from left to right, and passes over the one after each that's dropped. So the
// spans grow evenly from one sweep to the next, and one long span doesn't use up the tolerance.
fn sweep(form: BSpline, goal: Goal) -> BSpline {
  degree = form.degree

  // This only reaches as far as a removal has to see, so replacing its end is cheap.
  var thinner = form.part(0, 0), copied = 0, just_dropped = false
  for index in degree + 1..form.coefficients.size {
    if form.knots[index] == form.knots[index + 1] { continue }
    if just_dropped {
      just_dropped = false
      continue
    }

    // Dropping a knot changes the coefficients from index - degree - 1 to index at the most,
    // and so the spans that depend on the coefficients up to `degree` further on each side.
    reach = min(index + degree + 1, form.coefficients.size)
    thinner.coefficients.extend(form.coefficients[copied..reach])
    thinner.knots.extend(form.knots[copied + degree + 1..reach + degree + 1])
    copied = reach

    knot = index - (copied - thinner.coefficients.size)
    first = max(knot - 2 * degree - 1, 0)
    trial = without_knot(thinner.part(first, thinner.coefficients.size), knot - first, goal.grid)
    if goal.allows(trial.piecewise()) {
      thinner.coefficients.truncate(first)
      thinner.coefficients.extend(trial.coefficients)
      thinner.knots.remove(knot)
      just_dropped = true
    }
  }

  thinner.coefficients.extend(form.coefficients[copied..])
  thinner.knots.extend(form.knots[copied + degree + 1..])
  thinner
}

// Says whether a part of a thinner curve is bounded within the tolerance of the original.
fn Goal.allows(self, part: Piecewise) -> Bool {
  band = Bounds { low: @tolerance.negated(), high: @tolerance }
  difference = part.combined(:sub, @original.restricted(part.start(), part.end))
  for index, piece in difference.pieces {
    end = difference.end_of(index)
    if bounds.widened(copy band, piece.polynomial, piece.start, end, @slack) != band {
      return false
    }
  }

  true
}

// Returns a nearby form that lacks one knot, which has to be the last of its repeats.
fn without_knot(take form: BSpline, knot: Int, grid: Integer) -> BSpline {
  repeats = form.knots.count(other => other == form.knots[knot])
  first = knot - form.degree
  if repeats > form.degree {
    // The two sides of a jump meet halfway.
    middle = form.coefficients[first - 1].add(form.coefficients[first]).mul("1/2")
    form.coefficients[first - 1] = rounded(middle, grid)
    form.coefficients.remove(first)
  } else {
    for i, coefficient in refitted(form, knot, first, knot - repeats) {
      form.coefficients[first + i] = rounded(coefficient, grid)
    }

    form.coefficients.remove(knot - repeats)
  }

  form.knots.remove(knot)
  form
}

// Returns the coefficients that replace those from `first` to `last`, of which there's one fewer.
// Putting the knot back would make each old coefficient a blend of two new ones. That's one
// equation too many, so each is allowed to miss by the same amount, with alternating signs, which
// makes the largest miss as small as it can be (Eck and Hadenfeld, 1995).
fn refitted(form: BSpline, knot: Int, first: Int, last: Int) -> List<Fraction> {
  // Each new coefficient is exact + miss · per_miss.
  var exact = form.coefficients[first - 1], per_miss: Fraction = "0", sign = 1
  var solved = List<(Fraction, Fraction)>()
  for i in first..=last {
    width = form.knots[i + form.degree + 1].sub(form.knots[i])
    weight = form.knots[knot].sub(form.knots[i]).div(width)
    exact = exact.add(form.coefficients[i].sub(exact).div(weight))
    per_miss = per_miss.add(Fraction.whole(sign).sub(per_miss).div(weight))
    sign = -sign
    if i < last { solved.push((exact, per_miss)) }
  }

  // The last equation has to arrive at the next coefficient, which stays as it is.
  miss = form.coefficients[last + 1].sub(exact).div(per_miss)
  solved.map(((base, slope)) => base.add(miss.mul(slope)))
}

// Rounds to the grid, unless the exact value is no longer.
fn rounded(value: Fraction, grid: Integer) -> Fraction {
  nearest = value.nearest_on(grid)
  if nearest.bit_length() < value.bit_length() { nearest } else { value }
}
