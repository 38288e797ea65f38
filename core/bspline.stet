// The B-spline form of a curve, and its conversions to and from polynomial pieces.

import ./fraction { Fraction }
import ./piecewise { Piece, Piecewise }
import ./polynomial { Polynomial }
import ./problem { Count, Problem }

// Span i is the stretch from knots[i] to knots[i + 1], where the curve depends on the coefficients
// from i - degree to i. The curve is defined from knots[degree] to knots[coefficients.size].
pub data BSpline { degree: Size, knots: List<Fraction>, coefficients: List<Fraction> }

// Returns the form of a merged curve that has the fewest knots for this degree.
pub fn BSpline.simplest(curve: Piecewise, degree: Size) -> BSpline {
  var knots = List.filled(degree + 1, curve.start())
  for joint in curve.joints() { knots.grow_by(degree - joint.smoothness, joint.at) }
  knots.grow_by(degree + 1, curve.end)
  BSpline.on_knots(curve, degree, knots)
}

// Returns a curve's form on knots that allow for all of its joints. A coefficient is the blossom,
// at its inner knots, of any piece that it acts on.
pub fn BSpline.on_knots(curve: Piecewise, degree: Size, take knots: List<Fraction>) -> BSpline {
  coefficients = List.filled_by(knots.size - degree - 1, i => {
    curve.pieces[curve.index_at(knots[i])].polynomial.blossom(knots[i + 1..i + degree + 1])
  })

  BSpline { degree, knots, coefficients }
}

pub fn BSpline.check(self) fails Problem {
  expected = @coefficients.size + @degree + 1
  if @knots.size != expected { fail :wrong_count(Count { expected, found: @knots.size }) }
  for i in 1..@knots.size {
    if @knots[i].is_below(@knots[i - 1]) { fail :out_of_order(@knots[i]) }
  }

  if @end().is_at_most(@knots[@degree]) { fail :empty_domain }
  check_repeats(@degree, @knots)
}

// A knot that's repeated more often would leave a coefficient with no effect on the curve.
pub fn check_repeats(degree: Size, knots: [Fraction]) fails Problem {
  for i in degree + 1..knots.size {
    if knots[i] == knots[i - degree - 1] { fail :repeated_too_often(knots[i]) }
  }
}

pub fn BSpline.end(self) -> Fraction { @knots[@coefficients.size] }

// Returns the coefficients from `first` up to `end`, with the knots that they rest on.
pub fn BSpline.part(self, first: Int, end: Int) -> BSpline {
  BSpline {
    degree: @degree,
    knots: @knots[first..end + @degree + 1],
    coefficients: @coefficients[first..end],
  }
}

// Returns a piece for each span that isn't empty.
pub fn BSpline.piecewise(self) -> Piecewise {
  var pieces = List<Piece>()
  for span in @degree..@coefficients.size {
    if @knots[span] == @knots[span + 1] { continue }
    pieces.push(Piece { start: @knots[span], polynomial: @polynomial_on(span) })
  }

  Piecewise.new(pieces, @end())
}

// This is de Boor's algorithm, with x left as a variable.
fn BSpline.polynomial_on(self, span: Int) -> Polynomial {
  first = span - @degree
  var blends = @coefficients[first..span + 1].map(Polynomial.constant)
  for level in 1..=@degree {
    for j in reverse level..@degree + 1 {
      weight = Polynomial.ramp(@knots[first + j], @knots[span + j + 1 - level])
      blends[j] = blends[j - 1].add(blends[j].sub(blends[j - 1]).mul(weight))
    }
  }

  blends[@degree]
}
