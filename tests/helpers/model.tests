// Generated curves, and the textbook definition of a B-spline to judge them by. It shares only
// Fraction with the package.

import splines { Fraction, Joint, Spline }

type Degree = Int where 0 <= it <= 3
type Repeats = Int where 0 <= it <= 4
type Top = Int where -9 <= it <= 9
type Bottom = Int where 1 <= it <= 3
pub type Place = Int where 0 <= it <= 12

// A curve from -1 to 2. There are only three places for its inner knots, so that two curves often
// share one. If `is_clamped` is false, the outer knots lie beyond the domain.
pub data Sketch {
  degree: Degree,
  is_clamped: Bool,
  repeats: [Repeats; 3],
  coefficients: [(Top, Bottom); 16],
}

pub fn breaks() -> List<Fraction> { ["-1", "-1/2", "1/3", "1", "2"] }

// Returns a point of the domain, which may be an end, a place for a knot, or neither.
pub fn point(place: Place) -> Fraction {
  if place == 5 { "1/3" } else { Fraction.new(place - 4, 4) }
}

pub fn Sketch.spline(self) -> Spline {
  step = if @is_clamped { 0 } else { 1 }
  var knots = List.filled_by(@degree + 1, i => Fraction.whole(-1 - step * (@degree - i)))
  for i, repeats in @repeats { knots.grow_by(min(repeats, @degree + 1), breaks()[i + 1]) }
  count = knots.size
  for i in 0..=@degree { knots.push(Fraction.whole(2 + step * i)) }
  Spline.new(
    @degree,
    knots,
    @coefficients[..count].map(((top, bottom)) => Fraction.new(top, bottom)),
  )
}

// Returns the end, and `count` points in each stretch between two breaks, from its start on. Two
// curves whose degrees are below `count` are the same if they agree at all of these.
pub fn samples(count: Int) -> List<Fraction> {
  ends = breaks()
  var points = List<Fraction>()
  for i in 1..ends.size {
    width = ends[i].sub(ends[i - 1])
    for k in 0..count {
      points.push(ends[i - 1].add(width.mul(Fraction.new(k, count))))
    }
  }

  points.push("2")
  points
}

pub fn value(spline: Spline, x: Fraction) -> Fraction {
  derivative(spline, 0, x, from_left: x == spline.knots()[spline.coefficients().size])
}

// Returns a derivative's limit at x, from one side, by the Cox-de Boor recurrence.
pub fn derivative(spline: Spline, order: Int, x: Fraction, from_left: Bool) -> Fraction {
  knots = spline.knots()
  if order > spline.degree() { return "0" }

  // A B-spline of degree 0 is 1 on its span.
  var basis = List.filled_by(knots.size - 1, i => {
    is_inside = if from_left {
      knots[i].is_below(x) and x.is_at_most(knots[i + 1])
    } else {
      knots[i].is_at_most(x) and x.is_below(knots[i + 1])
    }

    Fraction.whole(Int(is_inside))
  })

  // Each one passes a share to two of the next degree. The last `order` rounds differentiate.
  for degree in 1..=spline.degree() {
    is_slope = degree > spline.degree() - order
    var higher = List.filled(basis.size - 1, Fraction.whole(0))
    for i, lower in basis {
      if lower.is_zero() { continue }
      share = lower.div(knots[i + degree].sub(knots[i]))
      rise = if is_slope { Fraction.whole(degree) } else { x.sub(knots[i]) }
      fall = if is_slope { Fraction.whole(-degree) } else { knots[i + degree].sub(x) }
      if i < higher.size { higher[i] = higher[i].add(share.mul(rise)) }
      if i > 0 { higher[i - 1] = higher[i - 1].add(share.mul(fall)) }
    }

    basis = higher
  }

  var total: Fraction = "0"
  for i, coefficient in spline.coefficients() { total = total.add(coefficient.mul(basis[i])) }
  total
}

// Returns the ends of the domain and the knots between them, once each.
pub fn breaks_of(spline: Spline) -> List<Fraction> {
  var found = copy spline.knots()[spline.degree()..=spline.coefficients().size]
  found.dedup()
  found
}

// Finds the joints by comparing the derivatives on both sides of each break.
pub fn joints(spline: Spline) -> List<Joint> {
  ends = breaks_of(spline)
  var found = List<Joint>()
  for at in ends[1..ends.size - 1] {
    for order in 0..=spline.degree() {
      if derivative(spline, order, at, true) != derivative(spline, order, at, false) {
        found.push(Joint { at, smoothness: order - 1 })
        break
      }
    }
  }

  found
}

// Checks that a spline's knots and coefficients describe the curve that it evaluates to, and that
// `Spline.new` accepts them.
pub fn is_consistent(spline: Spline) -> Bool {
  Spline.new(spline.degree(), spline.knots(), spline.coefficients()) == spline
}

// Checks that no knot is repeated more often than its joint needs, and that the knots at each end
// are all the same.
pub fn has_fewest_knots(spline: Spline) -> Bool {
  degree = spline.degree()
  ends = breaks_of(spline)
  spline.knots().size == joints(spline).sum(joint => degree - joint.smoothness) + 2 * (degree + 1)
    and spline.knots().first() == ends.first()
    and spline.knots().last() == ends.last()
}

// Checks that the degree is needed too.
pub fn is_simplest(spline: Spline) -> Bool {
  degree = spline.degree()
  ends = breaks_of(spline)
  starts = ends[..ends.size - 1]
  has_fewest_knots(spline)
    and (degree == 0 or starts.any(x => not derivative(spline, degree, x, false).is_zero()))
}
