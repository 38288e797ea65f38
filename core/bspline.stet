// The B-spline form of a curve, and its conversions to and from polynomial pieces.

import ./fraction { Fraction }
import ./piecewise { Piece, Piecewise }
import ./polynomial { Polynomial }
import ./problem { Count, Problem }
import ./ratio { Ratio }

// Span i is the stretch from knots[i] to knots[i + 1], where the curve depends on the coefficients
// from i - degree to i. The curve is defined from knots[degree] to knots[coefficients.size].
pub data BSpline { degree: Size, knots: List<Fraction>, coefficients: List<Fraction> }

pub spec fn in_order(knots: [Fraction]) -> Bool {
  every j in 0..knots.size {
    every i in 0..j { knots[i].value().at_most(knots[j].value()) }
  }
}

pub spec fn repeats(knots: [Fraction], x: Ratio) -> Int {
  knots.count(knot => knot.value().same(x))
}

pub fn sorted(take knots: List<Fraction>) -> List<Fraction> {
  claim is_permutation(result, old knots) and in_order(result)
  claim every x: Ratio { repeats(result, x) == repeats(old knots, x) }

  knots.sort_with((a, b) => a.is_below(b))

  // A sort's own claim needs a comparison that's proved to return, and this one allocates.
  if first_out_of_order(knots) is not none { panic("a sort leaves the knots in order") }
  knots
}

fn first_out_of_order(knots: [Fraction]) -> Fraction? {
  claim (result is none) == in_order(knots)

  for i in 1..knots.size {
    invariant every k in 0..min(i, knots.size) {
      every j in 0..k { knots[j].value().at_most(knots[k].value()) }
    }

    if knots[i].is_below(knots[i - 1]) { return knots[i] }
  }

  none
}

// Returns the form of a merged curve that has the fewest knots for this degree.
pub fn BSpline.simplest(curve: Piecewise, degree: Size) -> BSpline {
  var knots = List.filled(degree + 1, curve.start())
  for joint in curve.joints() { knots.grow_by(degree - joint.smoothness, joint.at) }
  knots.grow_by(degree + 1, curve.end)
  BSpline.on_knots(curve, degree, knots)
}

// Returns a curve's form on knots that allow for all of its joints. A coefficient is the blossom,
// at its inner knots, of any piece that it acts on.
pub fn BSpline.on_knots(curve: Piecewise, degree: Size, take knots: List<Fraction>) -> BSpline {
  coefficients = List.filled_by(knots.size - degree - 1, i => {
    curve.pieces[curve.index_at(knots[i])].polynomial.blossom(knots[i + 1..i + degree + 1])
  })

  BSpline { degree, knots, coefficients }
}

pub fn BSpline.check(self) fails Problem {
  expected = @coefficients.size + @degree + 1
  if @knots.size != expected { fail :wrong_count(Count { expected, found: @knots.size }) }
  if first_out_of_order(@knots) is some(knot) { fail :out_of_order(knot) }
  if @end().is_at_most(@knots[@degree]) { fail :empty_domain }
  check_repeats(@degree, @knots)
}

// A knot that's repeated more often would leave a coefficient with no effect on the curve.
pub fn check_repeats(degree: Size, knots: [Fraction]) fails Problem {
  claim if fails and in_order(knots) {
    fails :repeated_too_often(knot) and repeats(knots, knot.value()) > degree + 1
  }

  for i in degree + 1..knots.size {
    proof if in_order(knots) and knots[i] == knots[i - degree - 1] {
      run_repeats(knots, i - degree - 1, i, knots[i].value())
    }

    if knots[i] == knots[i - degree - 1] { fail :repeated_too_often(knots[i]) }
  }
}

pub fn BSpline.end(self) -> Fraction { @knots[@coefficients.size] }

// Returns the coefficients from `first` up to `end`, with the knots that they rest on.
pub fn BSpline.part(self, first: Int, end: Int) -> BSpline {
  BSpline {
    degree: @degree,
    knots: @knots[first..end + @degree + 1],
    coefficients: @coefficients[first..end],
  }
}

// Returns a piece for each span that isn't empty.
pub fn BSpline.piecewise(self) -> Piecewise {
  var pieces = List<Piece>()
  for span in @degree..@coefficients.size {
    if @knots[span] == @knots[span + 1] { continue }
    pieces.push(Piece { start: @knots[span], polynomial: @polynomial_on(span) })
  }

  Piecewise.new(pieces, @end())
}

// This is de Boor's algorithm, with x left as a variable.
fn BSpline.polynomial_on(self, span: Int) -> Polynomial {
  first = span - @degree
  var blends = @coefficients[first..span + 1].map(Polynomial.constant)
  for level in 1..=@degree {
    for j in reverse level..@degree + 1 {
      weight = Polynomial.ramp(@knots[first + j], @knots[span + j + 1 - level])
      blends[j] = blends[j - 1].add(blends[j].sub(blends[j - 1]).mul(weight))
    }
  }

  blends[@degree]
}

// Between two knots at x, there are only knots at x.
proof fn run_repeats(knots: [Fraction], first: Int, last: Int, x: Ratio) {
  require in_order(knots), 0 <= first <= last < knots.size
  require knots[first].value().same(x), knots[last].value().same(x)
  claim repeats(knots, x) > last - first

  prove every i in first..last + 1 { knots[i].value().same(x) } by {
    ratio.same_is_both_ways(knots[first].value(), x)
    ratio.same_is_both_ways(knots[last].value(), x)
    ratio.same_is_both_ways(knots[i].value(), x)
  }

  prove repeats(knots[first..last + 1], x) == last + 1 - first
}
