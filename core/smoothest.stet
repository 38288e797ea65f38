// The cubic curve through a table whose second derivative is continuous.

import ./bspline { BSpline }
import ./fraction { Fraction, repeats }
import ./piecewise { Piecewise }
import ./problem { Problem }
import ./theory/ratio { Ratio }
import ./smoothest/exact
import ./smoothest/rounded
import ./smoothest/side { sides_of }
import ./table { Ends, Point, Table, is_inside, is_smooth_but_for_splits, is_split, reached, spans }

// A curve, and the most by which it misses a point.
pub data Fit { curve: Piecewise, miss: Fraction }

// Says whether this is a smooth cubic that keeps within `allowed` of the points.
pub spec fn is_fit(curve: Piecewise, points: [Point], allowed: Ratio) -> Bool {
  opaque
  spans(curve, points)
    and curve.fits_degree(3)
    and is_smooth_but_for_splits(curve, points, 2)
    and keeps_within(curve, points, allowed)
}

// Only an inner point may be missed at all.
pub spec fn keeps_within(curve: Piecewise, points: [Point], allowed: Ratio) -> Bool {
  every i in 0..points.size {
    gap(curve, points, i).at_most(allowed)
      and (is_inside(points, i) or gap(curve, points, i).top == 0)
  }
}

pub spec fn misses_by(curve: Piecewise, points: [Point], miss: Ratio) -> Bool {
  any i in 0..points.size { gap(curve, points, i).same(miss) }
}

pub spec fn gap(curve: Piecewise, points: [Point], index: Int) -> Ratio {
  opaque

  require 0 <= index < points.size

  reached(curve, points, index).minus(points[index].y.value()).abs()
}

// Draws the curve, and then measures it at each point, so no claim rests on how it was drawn.
pub fn fit(table: Table, ends: Ends, tolerance: Fraction) -> Fit fails Problem {
  require not tolerance.is_negative()
  claim if succeeds {
    is_fit(result.curve, table.points, result.miss.value())
      and misses_by(result.curve, table.points, result.miss.value())
      and result.miss.value().at_most(tolerance.value())
  } else {
    fails :overflow(_) and tolerance.value().top == 0
  }

  curve = curve_of(table, coefficients_for(table, ends, tolerance))
  miss = largest_miss(table, curve)
  if tolerance.is_below(miss) { panic("rounding keeps within the tolerance") }
  Fit { curve, miss }
}

fn coefficients_for(table: Table, ends: Ends, tolerance: Fraction) -> List<Fraction> fails Problem {
  claim succeeds or (fails :overflow(_) and tolerance.value().top == 0)

  sides = sides_of(table, ends)
  if tolerance.is_zero() {
    exact.coefficients(sides)
  } else {
    rounded.coefficients(sides, tolerance)
  }
}

fn largest_miss(table: Table, curve: Piecewise) -> Fraction {
  spec points = table.points

  claim keeps_within(curve, points, result.value()) and misses_by(curve, points, result.value())

  var largest = miss_at(table, curve, 0)
  spec var worst = 0
  for i in 1..table.points.size {
    // Some point really is missed by that much.
    invariant 0 <= worst < i and gap(curve, points, worst).same(largest.value())
    invariant every k in 0..i { gap(curve, points, k).at_most(largest.value()) }
    invariant every k in 0..i { is_inside(points, k) or gap(curve, points, k).top == 0 }

    miss = miss_at(table, curve, i)
    if largest.is_below(miss) {
      largest = miss
      spec worst = i
    }
  }

  largest
}

fn miss_at(table: Table, curve: Piecewise, index: Size) -> Fraction {
  require index < table.points.size

  spec exact = gap(curve, table.points, index)

  claim exact.same(result.value()) and exact.at_most(result.value())
  claim is_inside(table.points, index) or exact.top == 0

  point = table.points[index]
  value = if table.splits_after(index) { curve.arriving_at(point.x) } else { curve.at(point.x) }
  error = value.sub(point.y)
  miss = error.abs()
  if not table.is_inner(index) and not miss.is_zero() { panic("the ends of a side aren't rounded") }

  proof {
    y = point.y.value()
    ratio.sums_are_same(value.value(), reached(curve, table.points, index), y, y)
    ratio.same_is_transitive(
      error.value(),
      value.value().minus(y),
      reached(curve, table.points, index).minus(y),
    )
    ratio.sizes_are_same(error.value(), reached(curve, table.points, index).minus(y))
    ratio.zero_is_only_itself(exact, miss.value())
  }

  miss
}

// Returns the cubic that has these coefficients on the table's knots.
fn curve_of(table: Table, take coefficients: List<Fraction>) -> Piecewise {
  claim spans(result, table.points) and result.fits_degree(3)
  claim is_smooth_but_for_splits(result, table.points, 2)

  knots = knots_for(table)
  if knots.size != coefficients.size + 4 { panic("a cubic has four more knots than coefficients") }
  form = BSpline { degree: 3, knots, coefficients }
  prove form.is_valid()
  curve = form.piecewise()

  prove every x: Ratio { is_split(table.points, x) or curve.is_smooth_at(x, 2) } by {
    if curve.pieces[0].start.value().same(x) or curve.end.value().same(x) {
      piecewise.ends_are_smooth(curve, x, 2)
    } else {
      ratio.same_carries_over(form.knot(3), curve.pieces[0].start.value(), x, x)
      ratio.same_carries_over(form.knot(form.coefficients.size), curve.end.value(), x, x)

      // Each knot at x costs the cubic one derivative.
      prove curve.is_smooth_at(x, 3 - repeats(form.knots, x))
    }
  }

  curve
}

// Says whether a side of the table starts or ends at x.
spec fn is_end(points: [Point], x: Ratio) -> Bool {
  require points.size > 0

  points[0].x.value().same(x) or points[points.size - 1].x.value().same(x) or is_split(points, x)
}

// An inner point has one knot, so the curve is smooth there whatever its coefficients are. Each end
// has four, and the two points of a split have four between them.
fn knots_for(table: Table) -> List<Fraction> {
  spec points = table.points
  spec first = points[0].x
  spec last = points[points.size - 1].x

  claim bspline.in_order(result) and result.size >= 8
  claim result[3] == first and result[result.size - 4] == last
  claim every x: Ratio { repeats(result, x) <= 1 or is_end(points, x) }

  var knots = List<Fraction>()
  for i, point in table.points {
    invariant if i == 0 { knots.size == 0 } else { knots[3] == first }
    invariant if i == points.size { knots[knots.size - 4] == last }
    invariant every x: Ratio { repeats(knots, x) <= 1 or is_end(points, x) }

    is_outer = i == 0 or i == table.points.size - 1
    count = if table.is_inner(i) { 1 } else if is_outer { 4 } else { 2 }
    spec before = knots
    bspline.repeat(edit knots, count, point.x)

    prove every x: Ratio { repeats(knots, x) <= 1 or is_end(points, x) } by {
      bspline.repeats_after_adding(before, knots, point.x, x)
      ratio.same_is_both_ways(point.x.value(), x)
      if point.x.value().same(x) {
        if is_inside(points, i) {
          bspline.nothing_repeats_beyond(before, points[i - 1].x.value(), x)
        } else if not is_outer {
          ratio.same_is_both_ways(points[i + 1].x.value(), x)
          prove is_split(points, x)
        }
      }
    }
  }

  knots
}

// Merging its pieces doesn't change how a curve fits.
pub proof fn fit_carries_over(
  curve: Piecewise,
  like: Piecewise,
  points: [Point],
  miss: Ratio,
  allowed: Ratio,
) {
  require like.is_merged_from(curve), miss.at_most(allowed)
  require is_fit(curve, points, miss), misses_by(curve, points, miss)
  claim is_fit(like, points, miss)
    and is_fit(like, points, allowed)
    and misses_by(like, points, miss)

  prove every i in 0..points.size { gap(like, points, i) == gap(curve, points, i) }
  prove is_smooth_but_for_splits(like, points, 2)
  prove like.fits_degree(3)
}
