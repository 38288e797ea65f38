// The cubic curve through a table whose second derivative is continuous.

import ./bspline { BSpline }
import ./fraction { Fraction }
import ./piecewise { Piecewise }
import ./table { Point, Table, secant, width }

// The slopes that are asked for. An end with none is free, and has a second derivative of zero.
pub data Ends { start: Fraction?, end: Fraction? }

// One point's equation: before · slopes[i - 1] + 2 · slopes[i] + after · slopes[i + 1] = total.
data Equation { before: Fraction = "0", after: Fraction = "0", total: Fraction }

pub fn curve(table: Table, ends: Ends) -> Piecewise {
  sides = table.sides()
  var coefficients = List<Fraction>()
  for i, side in sides {
    start = if i == 0 { ends.start } else { none }
    end = if i == sides.size - 1 { ends.end } else { none }
    coefficients.append(coefficients_for(side, slopes_for(side, Ends { start, end })))
  }

  BSpline { degree: 3, knots: knots_for(table), coefficients }.piecewise()
}

// An inner point has one knot, so the curve is smooth there whatever its coefficients are. Each end
// has four, and the two points of a split have four between them.
fn knots_for(table: Table) -> List<Fraction> {
  var knots = List<Fraction>()
  for i, point in table.points {
    is_outer = i == 0 or i == table.points.size - 1
    knots.grow_by(if table.is_inner(i) { 1 } else if is_outer { 4 } else { 2 }, point.x)
  }

  knots
}

// At an inner point, the equation says that both pieces have the same second derivative.
fn equation_at(side: [Point], ends: Ends, i: Int) -> Equation {
  if i == 0 {
    if ends.start is some(slope) { return Equation { total: slope.mul("2") } }
    return Equation { after: "1", total: secant(side[0], side[1]).mul("3") }
  }

  if i == side.size - 1 {
    if ends.end is some(slope) { return Equation { total: slope.mul("2") } }
    return Equation { before: "1", total: secant(side[i - 1], side[i]).mul("3") }
  }

  before = width(side[i], side[i + 1]).div(width(side[i - 1], side[i + 1]))
  after = Fraction.whole(1).sub(before)
  mean = before.mul(secant(side[i - 1], side[i])).add(after.mul(secant(side[i], side[i + 1])))
  Equation { before, after, total: mean.mul("3") }
}

// Solves for the slope at each point, by elimination. Each pivot is at least 1.
fn slopes_for(side: [Point], ends: Ends) -> List<Fraction> {
  // Going forward, each slope is found to be base - share · the next slope.
  var steps = List<(Fraction, Fraction)>(), base: Fraction = "0", share: Fraction = "0"
  for i in 0..side.size {
    equation = equation_at(side, ends, i)
    pivot = Fraction.whole(2).sub(equation.before.mul(share))
    base = equation.total.sub(equation.before.mul(base)).div(pivot)
    share = equation.after.div(pivot)
    steps.push((base, share))
  }

  var slopes = List<Fraction>(), slope: Fraction = "0"
  for (own, weight) in reverse steps {
    slope = own.sub(weight.mul(slope))
    slopes.push(slope)
  }

  slopes.reversed()
}

// Returns a side's coefficients, which are one for each point and one more beside each end.
fn coefficients_for(side: [Point], slopes: [Fraction]) -> List<Fraction> {
  last = side.size - 1
  var coefficients = [side[0].y, along(side[0], slopes[0], width(side[0], side[1]))].list()
  for i in 1..last {
    // It's on the line through the two inner Bézier points of the piece that follows.
    near = along(side[i], slopes[i], width(side[i], side[i + 1]))
    far = along(side[i + 1], slopes[i + 1], width(side[i + 1], side[i]))
    ratio = width(side[i - 1], side[i]).div(width(side[i], side[i + 1]))
    coefficients.push(near.add(near.sub(far).mul(ratio)))
  }

  coefficients.push(along(side[last], slopes[last], width(side[last], side[last - 1])))
  coefficients.push(side[last].y)
  coefficients
}

// Returns the height of a point's tangent, a third of `reach` to its right.
fn along(point: Point, slope: Fraction, reach: Fraction) -> Fraction {
  point.y.add(slope.mul(reach.div("3")))
}
