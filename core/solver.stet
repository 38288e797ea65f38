// Works out the smoothest curve's coefficients, exactly or rounded. No proof rests on them, since
// the curve that they make is measured afterward. An overflow that's reported here is only tested.

part exact

import big { Integer }
import ./fraction { Fraction, grid_for }
import ./problem { Problem, max_coefficient_bits }
import ./table { Ends, Point, Table, secant, width }

// One point's equation: before · slopes[i - 1] + 2 · slopes[i] + after · slopes[i + 1] = total.
data Equation { before: Fraction = "0", after: Fraction = "0", total: Fraction }

// Returns the coefficients of each side in turn. An end with no slope is free, and has a second
// derivative of zero.
pub fn coefficients_for(table: Table, ends: Ends, tolerance: Fraction) -> List<Fraction>
    fails Problem {
  claim succeeds or (fails :overflow(_) and tolerance.value().top == 0)

  sides = table.sides()
  var coefficients = List<Fraction>(), draft = Draft.new(table.points[0].x)
  for i, side in sides {
    var own = Ends { start: none, end: none }
    if i == 0 { own.start = copy ends.start }
    if i == sides.size - 1 { own.end = copy ends.end }
    coefficients.append(draw_side(side, own, tolerance, edit draft))
  }

  coefficients
}

// The draft only follows the exact curve, and isn't used with a tolerance.
fn draw_side(side: [Point], ends: Ends, tolerance: Fraction, edit draft: Draft) -> List<Fraction>
    fails Problem {
  lines = List.filled_by(side.size - 1, i => secant(side[i], side[i + 1]))
  asked = lines + [ends.start else lines[0], ends.end else lines[0]]

  // A straight line is one piece from end to end, and rounding would only put joints in it.
  if asked.all(slope => slope == lines[0]) {
    if tolerance.is_zero() { _ = draft.add_side([side[0], side[side.size - 1]], ends) }
    return with_slopes(side, List.filled(side.size, lines[0]))
  }

  if tolerance.is_zero() { return with_slopes(side, draft.add_side(side, ends)) }
  if side.size == 2 { return with_slopes(side, first_slopes(side, ends)) }

  // No slope is over 3 times the steepest that's asked for. So the solver's are off by at most
  // 3 · (1 + steepest) steps of its grid, and a coefficient by at most that times the side's width.
  var steepest: Fraction = "0"
  for slope in asked { steepest = steepest.max(slope.abs()) }
  growth = steepest.add("1").mul("3").mul(width(side[0], side[side.size - 1]))
  rounded_side(side, ends, solve(side, ends, grid_for(tolerance.div(growth))), grid_for(tolerance))
}

// Returns short coefficients that meet the end conditions exactly. A value is a weighted mean of
// coefficients, so it moves no further than they do.
fn rounded_side(
  side: [Point],
  ends: Ends,
  take slopes: List<Fraction>,
  grid: Integer,
) -> List<Fraction> {
  last = side.size - 1

  // A free end stays free if its first three coefficients lie along its tangent. Working them out
  // from its rounded slope keeps the widths out of their denominators, which would otherwise pile
  // up in an integral, one split after another.
  from_start = width(side[0], side[1]).add(width(side[0], side[2]))
  from_end = width(side[last], side[last - 1]).add(width(side[last], side[last - 2]))
  if last == 2 and ends.start is none and ends.end is none {
    // Both ends set the middle coefficient, so their tangents are turned until they agree on it.
    apart = along(side[2], slopes[2], from_end).sub(along(side[0], slopes[0], from_start))
    turn = apart.div(width(side[0], side[2]))
    slopes[0] = slopes[0].add(turn)
    slopes[2] = slopes[2].add(turn)
  }

  if ends.start is some(slope) { slopes[0] = slope }
  if ends.end is some(slope) { slopes[last] = slope }
  var coefficients = with_slopes(side, slopes)
  for i in 2..=last { coefficients[i] = rounded(coefficients[i], grid) }
  if ends.start is none { coefficients[2] = along(side[0], slopes[0], from_start) }
  if ends.end is none {
    coefficients[last] = along(side[last], slopes[last], from_end)
  }

  coefficients
}

// Unlike thinning, this rounds even a short value such as 1/7. The coefficients then share a
// denominator, so an integral's running totals stay short. But a grid can be so fine that rounding
// would bring on an overflow, so a long result is only used if it's shorter than the exact value.
fn rounded(value: Fraction, grid: Integer) -> Fraction {
  value.rounded_on(grid, free_bits: max_coefficient_bits / 2)
}

// At an inner point, the equation says that both pieces have the same second derivative.
fn equation_at(side: [Point], ends: Ends, i: Int) -> Equation {
  if i == 0 {
    if ends.start is some(slope) { return Equation { total: slope.mul("2") } }
    return Equation { after: "1", total: secant(side[0], side[1]).mul("3") }
  }

  if i == side.size - 1 {
    if ends.end is some(slope) { return Equation { total: slope.mul("2") } }
    return Equation { before: "1", total: secant(side[i - 1], side[i]).mul("3") }
  }

  before = width(side[i], side[i + 1]).div(width(side[i - 1], side[i + 1]))
  after = Fraction.whole(1).sub(before)
  mean = before.mul(secant(side[i - 1], side[i])).add(after.mul(secant(side[i], side[i + 1])))
  Equation { before, after, total: mean.mul("3") }
}

// Solves for the slope at each point, by elimination, and rounds as it goes. Each pivot is at
// least 1.
fn solve(side: [Point], ends: Ends, grid: Integer) -> List<Fraction> {
  // Going forward, each slope is found to be base - share · the next slope.
  var steps = List<(Fraction, Fraction)>(), base: Fraction = "0", share: Fraction = "0"
  for i in 0..side.size {
    equation = equation_at(side, ends, i)
    pivot = Fraction.whole(2).sub(equation.before.mul(share))
    base = rounded(equation.total.sub(equation.before.mul(base)).div(pivot), grid)
    share = rounded(equation.after.div(pivot), grid)
    steps.push((base, share))
  }

  var slopes = List<Fraction>(), slope: Fraction = "0"
  for (own, weight) in reverse steps {
    slope = rounded(own.sub(weight.mul(slope)), grid)
    slopes.push(slope)
  }

  slopes.reversed()
}

// Returns a side's coefficients, which are one for each point and one more beside each end.
fn with_slopes(side: [Point], slopes: [Fraction]) -> List<Fraction> {
  last = side.size - 1
  var coefficients = [side[0].y, along(side[0], slopes[0], width(side[0], side[1]))].list()
  for i in 1..last {
    // It's on the line through the two inner Bézier points of the piece that follows.
    near = along(side[i], slopes[i], width(side[i], side[i + 1]))
    far = along(side[i + 1], slopes[i + 1], width(side[i + 1], side[i]))
    ratio = width(side[i - 1], side[i]).div(width(side[i], side[i + 1]))
    coefficients.push(near.add(near.sub(far).mul(ratio)))
  }

  coefficients.push(along(side[last], slopes[last], width(side[last], side[last - 1])))
  coefficients.push(side[last].y)
  coefficients
}

// Returns the height of a point's tangent, a third of `reach` to its right.
fn along(point: Point, slope: Fraction, reach: Fraction) -> Fraction {
  point.y.add(slope.mul(reach.div("3")))
}
