// The cubic curve through a table whose second derivative is continuous.

import big { Integer }
import ./bspline { BSpline }
import ./fraction { Fraction, grid_for, repeats }
import ./piecewise { Piecewise }
import ./problem { max_coefficient_bits }
import ./ratio { Ratio }
import ./table {
  Point, Table, is_inside, is_smooth_but_for_splits, is_split, reached, secant, spans, width,
}

// The slopes that are asked for. An end with none is free, and has a second derivative of zero.
pub data Ends { start: Fraction?, end: Fraction? }

// A curve, and the most by which it misses a point.
pub data Fit { curve: Piecewise, miss: Fraction }

// One point's equation: before · slopes[i - 1] + 2 · slopes[i] + after · slopes[i + 1] = total.
data Equation { before: Fraction = "0", after: Fraction = "0", total: Fraction }

// Says whether this is a smooth cubic that keeps within `allowed` of the points.
pub spec fn is_fit(curve: Piecewise, points: [Point], allowed: Ratio) -> Bool {
  opaque
  spans(curve, points)
    and curve.fits_degree(3)
    and is_smooth_but_for_splits(curve, points, 2)
    and keeps_within(curve, points, allowed)
}

// Only an inner point may be missed at all.
pub spec fn keeps_within(curve: Piecewise, points: [Point], allowed: Ratio) -> Bool {
  every i in 0..points.size {
    gap(curve, points, i).at_most(allowed)
      and (is_inside(points, i) or gap(curve, points, i).top == 0)
  }
}

pub spec fn misses_by(curve: Piecewise, points: [Point], miss: Ratio) -> Bool {
  any i in 0..points.size { gap(curve, points, i).same(miss) }
}

pub spec fn gap(curve: Piecewise, points: [Point], index: Int) -> Ratio {
  opaque

  require 0 <= index < points.size

  reached(curve, points, index).minus(points[index].y.value()).abs()
}

// Draws the curve, and then measures it at each point, so its miss doesn't rest on the solver.
pub fn fit(table: Table, ends: Ends, tolerance: Fraction) -> Fit {
  require not tolerance.is_negative()
  claim is_fit(result.curve, table.points, result.miss.value())
  claim misses_by(result.curve, table.points, result.miss.value())
  claim result.miss.value().at_most(tolerance.value())

  curve = curve_of(table, coefficients_for(table, ends, tolerance))
  miss = largest_miss(table, curve)
  if tolerance.is_below(miss) { panic("rounding keeps within the tolerance") }
  Fit { curve, miss }
}

fn largest_miss(table: Table, curve: Piecewise) -> Fraction {
  spec points = table.points

  claim keeps_within(curve, points, result.value()) and misses_by(curve, points, result.value())

  var largest = miss_at(table, curve, 0)
  spec var worst = 0
  for i in 1..table.points.size {
    // Some point really is missed by that much.
    invariant 0 <= worst < i and gap(curve, points, worst).same(largest.value())
    invariant every k in 0..i { gap(curve, points, k).at_most(largest.value()) }
    invariant every k in 0..i { is_inside(points, k) or gap(curve, points, k).top == 0 }

    miss = miss_at(table, curve, i)
    if largest.is_below(miss) {
      largest = miss
      spec worst = i
    }
  }

  largest
}

fn miss_at(table: Table, curve: Piecewise, index: Size) -> Fraction {
  require index < table.points.size

  spec exact = gap(curve, table.points, index)

  claim exact.same(result.value()) and exact.at_most(result.value())
  claim is_inside(table.points, index) or exact.top == 0

  point = table.points[index]
  value = if table.splits_after(index) { curve.arriving_at(point.x) } else { curve.at(point.x) }
  error = value.sub(point.y)
  miss = error.abs()
  if not table.is_inner(index) and not miss.is_zero() { panic("the ends of a side aren't rounded") }

  proof {
    y = point.y.value()
    ratio.sums_are_same(value.value(), reached(curve, table.points, index), y, y)
    ratio.same_is_transitive(
      error.value(),
      value.value().minus(y),
      reached(curve, table.points, index).minus(y),
    )
    ratio.sizes_are_same(error.value(), reached(curve, table.points, index).minus(y))
    ratio.zero_is_only_itself(exact, miss.value())
  }

  miss
}

// Returns the cubic that has these coefficients on the table's knots.
fn curve_of(table: Table, take coefficients: List<Fraction>) -> Piecewise {
  claim spans(result, table.points) and result.fits_degree(3)
  claim is_smooth_but_for_splits(result, table.points, 2)

  knots = knots_for(table)
  if knots.size != coefficients.size + 4 { panic("a cubic has four more knots than coefficients") }
  form = BSpline { degree: 3, knots, coefficients }
  prove form.is_valid()
  curve = form.piecewise()

  prove every x: Ratio { is_split(table.points, x) or curve.is_smooth_at(x, 2) } by {
    if curve.pieces[0].start.value().same(x) or curve.end.value().same(x) {
      piecewise.ends_are_smooth(curve, x, 2)
    } else {
      ratio.same_carries_over(form.knot(3), curve.pieces[0].start.value(), x, x)
      ratio.same_carries_over(form.knot(form.coefficients.size), curve.end.value(), x, x)
      prove curve.is_smooth_at(x, 3 - repeats(form.knots, x))
    }
  }

  curve
}

// Says whether a side of the table starts or ends at x.
spec fn is_end(points: [Point], x: Ratio) -> Bool {
  require points.size > 0

  points[0].x.value().same(x) or points[points.size - 1].x.value().same(x) or is_split(points, x)
}

// An inner point has one knot, so the curve is smooth there whatever its coefficients are. Each end
// has four, and the two points of a split have four between them.
fn knots_for(table: Table) -> List<Fraction> {
  spec points = table.points
  spec first = points[0].x
  spec last = points[points.size - 1].x

  claim bspline.in_order(result) and result.size >= 8
  claim result[3] == first and result[result.size - 4] == last
  claim every x: Ratio { repeats(result, x) <= 1 or is_end(points, x) }

  var knots = List<Fraction>()
  for i, point in table.points {
    invariant if i == 0 { knots.size == 0 } else { knots[3] == first }
    invariant if i == points.size { knots[knots.size - 4] == last }
    invariant every x: Ratio { repeats(knots, x) <= 1 or is_end(points, x) }

    is_outer = i == 0 or i == table.points.size - 1
    count = if table.is_inner(i) { 1 } else if is_outer { 4 } else { 2 }
    spec before = knots
    bspline.repeat(edit knots, count, point.x)

    prove every x: Ratio { repeats(knots, x) <= 1 or is_end(points, x) } by {
      bspline.repeats_after_adding(before, knots, point.x, x)
      ratio.same_is_both_ways(point.x.value(), x)
      if point.x.value().same(x) {
        if is_inside(points, i) {
          bspline.nothing_repeats_beyond(before, points[i - 1].x.value(), x)
        } else if not is_outer {
          ratio.same_is_both_ways(points[i + 1].x.value(), x)
          prove is_split(points, x)
        }
      }
    }
  }

  knots
}

fn coefficients_for(table: Table, ends: Ends, tolerance: Fraction) -> List<Fraction> {
  sides = table.sides()
  var coefficients = List<Fraction>()
  for i, side in sides {
    var own = Ends { start: none, end: none }
    if i == 0 { own.start = copy ends.start }
    if i == sides.size - 1 { own.end = copy ends.end }
    coefficients.append(draw_side(side, own, tolerance))
  }

  coefficients
}

fn draw_side(side: [Point], ends: Ends, tolerance: Fraction) -> List<Fraction> {
  lines = List.filled_by(side.size - 1, i => secant(side[i], side[i + 1]))
  asked = lines + [ends.start else lines[0], ends.end else lines[0]]

  // Rounding would only put joints in a straight line.
  if asked.all(slope => slope == lines[0]) {
    return with_slopes(side, List.filled(side.size, lines[0]))
  }

  if tolerance.is_zero() or side.size == 2 { return with_slopes(side, solve(side, ends, none)) }

  // No slope is over 3 times the steepest that's asked for. So the solver's are off by at most
  // 3 · (1 + steepest) steps of its grid, and a coefficient by at most that times the side's width.
  var steepest: Fraction = "0"
  for slope in asked { steepest = steepest.max(slope.abs()) }
  growth = steepest.add("1").mul("3").mul(width(side[0], side[side.size - 1]))
  rounded_side(side, ends, solve(side, ends, grid_for(tolerance.div(growth))), grid_for(tolerance))
}

// Returns short coefficients that meet the end conditions exactly. A value is a weighted mean of
// coefficients, so it moves no further than they do.
fn rounded_side(
  side: [Point],
  ends: Ends,
  take slopes: List<Fraction>,
  grid: Integer,
) -> List<Fraction> {
  last = side.size - 1

  // A free end stays free if its first three coefficients lie along its tangent. Working them out
  // from its rounded slope keeps the widths out of their denominators, which would otherwise pile
  // up in an integral, one split after another.
  from_start = width(side[0], side[1]).add(width(side[0], side[2]))
  from_end = width(side[last], side[last - 1]).add(width(side[last], side[last - 2]))
  if last == 2 and ends.start is none and ends.end is none {
    // Both ends set the middle coefficient, so their tangents are turned until they agree on it.
    apart = along(side[2], slopes[2], from_end).sub(along(side[0], slopes[0], from_start))
    turn = apart.div(width(side[0], side[2]))
    slopes[0] = slopes[0].add(turn)
    slopes[2] = slopes[2].add(turn)
  }

  if ends.start is some(slope) { slopes[0] = slope }
  if ends.end is some(slope) { slopes[last] = slope }
  var coefficients = with_slopes(side, slopes)
  for i in 2..=last { coefficients[i] = shortened(coefficients[i], grid) }
  if ends.start is none { coefficients[2] = along(side[0], slopes[0], from_start) }
  if ends.end is none {
    coefficients[last] = along(side[last], slopes[last], from_end)
  }

  coefficients
}

// Rounds to the grid, if there is one. A grid can be so fine that rounding would bring on an
// overflow, so a long result is only used if it's shorter than the exact value.
fn shortened(value: Fraction, grid: Integer?) -> Fraction {
  nearest = value.nearest_on(grid else return value)
  if nearest.bit_length() < max(value.bit_length(), max_coefficient_bits / 2) {
    nearest
  } else {
    value
  }
}

// At an inner point, the equation says that both pieces have the same second derivative.
fn equation_at(side: [Point], ends: Ends, i: Int) -> Equation {
  if i == 0 {
    if ends.start is some(slope) { return Equation { total: slope.mul("2") } }
    return Equation { after: "1", total: secant(side[0], side[1]).mul("3") }
  }

  if i == side.size - 1 {
    if ends.end is some(slope) { return Equation { total: slope.mul("2") } }
    return Equation { before: "1", total: secant(side[i - 1], side[i]).mul("3") }
  }

  before = width(side[i], side[i + 1]).div(width(side[i - 1], side[i + 1]))
  after = Fraction.whole(1).sub(before)
  mean = before.mul(secant(side[i - 1], side[i])).add(after.mul(secant(side[i], side[i + 1])))
  Equation { before, after, total: mean.mul("3") }
}

// Solves for the slope at each point, by elimination. Each pivot is at least 1.
fn solve(side: [Point], ends: Ends, grid: Integer?) -> List<Fraction> {
  // Going forward, each slope is found to be base - share · the next slope.
  var steps = List<(Fraction, Fraction)>(), base: Fraction = "0", share: Fraction = "0"
  for i in 0..side.size {
    equation = equation_at(side, ends, i)
    pivot = Fraction.whole(2).sub(equation.before.mul(share))
    base = shortened(equation.total.sub(equation.before.mul(base)).div(pivot), grid)
    share = shortened(equation.after.div(pivot), grid)
    steps.push((base, share))
  }

  var slopes = List<Fraction>(), slope: Fraction = "0"
  for (own, weight) in reverse steps {
    slope = shortened(own.sub(weight.mul(slope)), grid)
    slopes.push(slope)
  }

  slopes.reversed()
}

// Returns a side's coefficients, which are one for each point and one more beside each end.
fn with_slopes(side: [Point], slopes: [Fraction]) -> List<Fraction> {
  last = side.size - 1
  var coefficients = [side[0].y, along(side[0], slopes[0], width(side[0], side[1]))].list()
  for i in 1..last {
    // It's on the line through the two inner Bézier points of the piece that follows.
    near = along(side[i], slopes[i], width(side[i], side[i + 1]))
    far = along(side[i + 1], slopes[i + 1], width(side[i + 1], side[i]))
    ratio = width(side[i - 1], side[i]).div(width(side[i], side[i + 1]))
    coefficients.push(near.add(near.sub(far).mul(ratio)))
  }

  coefficients.push(along(side[last], slopes[last], width(side[last], side[last - 1])))
  coefficients.push(side[last].y)
  coefficients
}

// Returns the height of a point's tangent, a third of `reach` to its right.
fn along(point: Point, slope: Fraction, reach: Fraction) -> Fraction {
  point.y.add(slope.mul(reach.div("3")))
}

// Merging its pieces doesn't change how a curve fits.
pub proof fn fit_carries_over(
  curve: Piecewise,
  like: Piecewise,
  points: [Point],
  miss: Ratio,
  allowed: Ratio,
) {
  require like.is_merged_from(curve), miss.at_most(allowed)
  require is_fit(curve, points, miss), misses_by(curve, points, miss)
  claim is_fit(like, points, miss)
    and is_fit(like, points, allowed)
    and misses_by(like, points, miss)

  prove every i in 0..points.size { gap(like, points, i) == gap(curve, points, i) }
  prove is_smooth_but_for_splits(like, points, 2)
  prove like.fits_degree(3)
}
