// Generated curves, and the textbook definition of a B-spline to judge them by. It shares only
// Fraction with the package.

import splines { Fraction, Joint, Spline }

type Degree = Int where 0 <= it <= 3
type Repeats = Int where 0 <= it <= 4
type Top = Int where -9 <= it <= 9
type Bottom = Int where 1 <= it <= 3
pub type Place = Int where 0 <= it <= 12

// A curve from -1 to 2. There are only three places for its inner knots, so that two curves often
// share one. If `is_clamped` is false, the outer knots lie beyond the domain.
pub data Sketch {
  degree: Degree,
  is_clamped: Bool,
  repeats: [Repeats; 3],
  coefficients: [(Top, Bottom); 16],
}

pub fn breaks() -> List<Fraction> { ["-1", "-1/2", "1/3", "1", "2"] }

// Returns a point of the domain, which may be an end, a place for a knot, or neither.
pub fn point(place: Place) -> Fraction {
  if place == 5 { "1/3" } else { Fraction.new(place - 4, 4) }
}

pub fn Sketch.spline(self) -> Spline {
  step = if @is_clamped { 0 } else { 1 }
  var knots = List.filled_by(@degree + 1, i => Fraction.whole(-1 - step * (@degree - i)))
  for i, repeats in @repeats { knots.grow_by(min(repeats, @degree + 1), breaks()[i + 1]) }
  count = knots.size
  for i in 0..=@degree { knots.push(Fraction.whole(2 + step * i)) }
  Spline.new(
    @degree,
    knots,
    @coefficients[..count].map(((top, bottom)) => Fraction.new(top, bottom)),
  )
}

// Returns the end, and `count` points in each stretch between two breaks, from its start on. Two
// curves whose degrees are below `count` are the same if they agree at all of these.
pub fn samples(count: Int) -> List<Fraction> {
  ends = breaks()
  var points = List<Fraction>()
  for i in 1..ends.size {
    width = ends[i].sub(ends[i - 1])
    for k in 0..count {
      points.push(ends[i - 1].add(width.mul(Fraction.new(k, count))))
    }
  }

  points.push("2")
  points
}

pub fn value(spline: Spline, x: Fraction) -> Fraction {
  derivative(spline, 0, x, from_left: x == spline.knots()[spline.coefficients().size])
}

// Returns a derivative's limit at x, from one side.
pub fn derivative(spline: Spline, order: Int, x: Fraction, from_left: Bool) -> Fraction {
  var total: Fraction = "0"
  for i, coefficient in spline.coefficients() {
    knots = spline.knots()[i..i + spline.degree() + 2]
    total = total.add(coefficient.mul(basis(knots, order, x, from_left)))
  }

  total
}

// The Cox-de Boor recurrence, for a derivative of the one B-spline that has these knots.
fn basis(knots: [Fraction], order: Int, x: Fraction, from_left: Bool) -> Fraction {
  degree = knots.size - 2
  first = knots[0]
  last = knots[degree + 1]
  is_inside = if from_left {
    first.is_below(x) and x.is_at_most(last)
  } else {
    first.is_at_most(x) and x.is_below(last)
  }

  if not is_inside or order > degree { return "0" }
  if degree == 0 { return "1" }

  rise = if order == 0 { x.sub(first) } else { Fraction.whole(degree) }
  fall = if order == 0 { last.sub(x) } else { Fraction.whole(-degree) }
  var total: Fraction = "0"
  for (weight, part) in [(rise, knots[..degree + 1]), (fall, knots[1..])] {
    lower = basis(part, max(order - 1, 0), x, from_left)
    if not lower.is_zero() {
      total = total.add(weight.mul(lower).div(part[degree].sub(part[0])))
    }
  }

  total
}

// Finds the joints by comparing the derivatives on both sides of each break.
pub fn joints(spline: Spline) -> List<Joint> {
  var found = List<Joint>()
  for at in breaks()[1..4] {
    for order in 0..=spline.degree() {
      if derivative(spline, order, at, true) != derivative(spline, order, at, false) {
        found.push(Joint { at, smoothness: order - 1 })
        break
      }
    }
  }

  found
}

// Checks that a spline's knots and coefficients describe the curve that it evaluates to, and that
// `Spline.new` accepts them.
pub fn is_consistent(spline: Spline) -> Bool {
  Spline.new(spline.degree(), spline.knots(), spline.coefficients()) == spline
}

// Checks that no knot is repeated more often than its joint needs, and that the degree is needed.
pub fn is_simplest(spline: Spline) -> Bool {
  degree = spline.degree()
  needed = joints(spline).sum(joint => degree - joint.smoothness)
  spline.knots().size == needed + 2 * (degree + 1)
    and (degree == 0 or breaks()[..4].any(x => not derivative(spline, degree, x, false).is_zero()))
}
