// Tables of points that a curve can be drawn through.

import ./bspline { BSpline, is_short_enough }
import ./theory/cubic { is_secant }
import ./fraction { Fraction }
import ./piecewise { Piecewise }
import ./problem { Problem }
import ./theory/ratio { Ratio }

pub data Point { x: Fraction, y: Fraction }

// The slopes that are asked for at a table's lowest and highest x.
pub data Ends { start: Fraction?, end: Fraction? }

pub type Table { pub readonly points: List<Point> }
  claim is_table(@points)
  // A curve may have a corner at a split, so only a real jump may make one.
  claim every i in 1..@points.size { @points[i] != @points[i - 1] }

// The points are in rising order of x. Two with the same x split the table, and each side of a
// split has two points or more.
pub spec fn is_table(points: [Point]) -> Bool {
  points.size >= 2
    and in_order(points)
    and every i in 0..points.size { rises_to(points, i) or rises_to(points, i + 1) }
}

// Says whether x never falls. Neighbors may share one.
pub spec fn in_order(points: [Point]) -> Bool {
  every j in 0..points.size {
    every i in 0..j { points[i].x.value().at_most(points[j].x.value()) }
  }
}

// Says whether there's a stretch between the point at this index and the one before it.
pub spec fn rises_to(points: [Point], index: Int) -> Bool {
  0 < index < points.size and not points[index].x.value().at_most(points[index - 1].x.value())
}

pub spec fn is_inside(points: [Point], index: Int) -> Bool {
  rises_to(points, index) and rises_to(points, index + 1)
}

// The slope of the straight line between two points, or 0 if they aren't in order.
pub spec fn line(from: Point, to: Point) -> Ratio {
  opaque

  claim to.x.value().at_most(from.x.value())
    or is_secant(result, from.x.value(), from.y.value(), to.x.value(), to.y.value())

  run = to.x.value().minus(from.x.value())
  rise = to.y.value().minus(from.y.value())
  if run.top <= 0 { return Ratio { top: 0, bottom: 1 } }
  Ratio { top: rise.top * run.bottom, bottom: rise.bottom * run.top }
}

// The points in the order that they're read. Neighboring rows that are the same count as one.
pub spec fn as_read(rows: [(Fraction, Fraction)]) -> [Point] {
  points = rows.map(((x, y)) => Point { x, y }).deduped()
  is_falling =
    points.size > 0 and not points[0].x.value().at_most(points[points.size - 1].x.value())
  if is_falling { points.reversed() } else { points }
}

// Entering a row again, next to itself, doesn't change the points that are read.
pub proof fn doubling_changes_nothing(
  before: [(Fraction, Fraction)],
  row: (Fraction, Fraction),
  after: [(Fraction, Fraction)],
) {
  claim as_read(before + [row, row] + after) == as_read(before + [row] + after)

  spec first = before.map(((x, y)) => Point { x, y })
  spec rest = after.map(((x, y)) => Point { x, y })
  spec point = Point { x: row.0, y: row.1 }
  prove (before + [row, row] + after).map(((x, y)) => Point { x, y })
    == first + [point, point] + rest
  prove (before + [row] + after).map(((x, y)) => Point { x, y }) == first + [point] + rest
  double_is_dropped(first, point, rest)
}

proof fn double_is_dropped(before: [Point], point: Point, after: [Point]) {
  decreases after.size
  claim (before + [point, point] + after).deduped() == (before + [point] + after).deduped()

  if after.size > 0 { double_is_dropped(before, point, after[..after.size - 1]) }
}

pub spec fn is_accepted(points: [Point]) -> Bool {
  is_table(points) and every point in points { is_short_enough(point.y) }
}

pub spec fn is_split(points: [Point], x: Ratio) -> Bool {
  any i in 1..points.size { not rises_to(points, i) and points[i].x.value().same(x) }
}

// Says whether a curve runs from the table's first x to its last.
pub spec fn spans(curve: Piecewise, points: [Point]) -> Bool {
  points.size > 0
    and curve.pieces[0].start.value().same(points[0].x.value())
    and curve.end.value().same(points[points.size - 1].x.value())
}

// A curve's value at a point's x. For the earlier point of a split, that's the value from the left.
pub spec fn reached(curve: Piecewise, points: [Point], index: Int) -> Ratio {
  require 0 <= index < points.size

  x = points[index].x.value()
  is_before_split = index + 1 < points.size and not rises_to(points, index + 1)
  curve.polynomial(if is_before_split { :before } else { :after }, x).value(x)
}

pub spec fn is_smooth_but_for_splits(curve: Piecewise, points: [Point], order: Int) -> Bool {
  every x: Ratio { is_split(points, x) or curve.is_smooth_at(x, order) }
}

pub spec fn has_long_y(points: [Point], index: Int) -> Bool {
  0 <= index < points.size and not is_short_enough(points[index].y)
}

// Reads a table without its doubled rows, and in reverse if it falls. It's then refused just as the
// B-spline form of its polyline would be.
pub fn Table.new(rows: [(Fraction, Fraction)]) -> Table fails Problem {
  claim succeeds == is_accepted(as_read(rows))
  claim if fails :overflow(index) { has_long_y(as_read(rows), index) }
  claim if succeeds { result.points == as_read(rows) }

  var points = rows.map(((x, y)) => Point { x, y })
  points.dedup()
  if points.size < 2 { fail :empty_domain }
  if points[points.size - 1].x.is_below(points[0].x) { points.reverse() }

  check(points)
  Table { points }
}

fn check(points: [Point]) fails Problem {
  require points.size >= 2
  claim succeeds == is_accepted(points)
  claim if fails :overflow(index) { has_long_y(points, index) }

  for i in 1..points.size {
    if points[i].x.is_below(points[i - 1].x) { fail :out_of_order(points[i].x) }
  }

  if points[points.size - 1].x.is_at_most(points[0].x) { fail :empty_domain }
  for i, point in points {
    if not has_stretch(points, i) and not has_stretch(points, i + 1) {
      fail :repeated_too_often(point.x)
    }
  }

  for i, point in points { bspline.check_length(i, point.y) }
}

fn has_stretch(points: [Point], index: Int) -> Bool {
  claim result == rises_to(points, index)

  0 < index < points.size and points[index - 1].x.is_below(points[index].x)
}

pub fn Table.polyline(self) -> BSpline {
  var knots = [@points[0].x].list()
  for point in @points { knots.push(point.x) }
  knots.push(@points[@points.size - 1].x)
  BSpline { degree: 1, knots, coefficients: @points.map(point => point.y) }
}

pub fn width(from: Point, to: Point) -> Fraction { to.x.sub(from.x) }

// Returns the slope of the straight line between two points.
pub fn secant(from: Point, to: Point) -> Fraction {
  require from.x.is_below(to.x)
  claim result.value().same(line(from, to))

  rise = to.y.sub(from.y)
  run = width(from, to)
  slope = rise.div(run)

  proof {
    exact_run = to.x.value().minus(from.x.value())
    exact_rise = to.y.value().minus(from.y.value())
    ratio.same_carries_over(
      slope.value().times(run.value()),
      slope.value().times(exact_run),
      rise.value(),
      exact_rise,
    )
    ratio.same_is_transitive(
      slope.value().times(exact_run),
      exact_rise,
      line(from, to).times(exact_run),
    )
    ratio.factor_cancels(slope.value(), line(from, to), exact_run)
  }

  slope
}

// Says whether the point at this index has a neighbor on each side, with no split between them.
pub fn Table.is_inner(self, index: Size) -> Bool {
  has_stretch(@points, index) and has_stretch(@points, index + 1)
}

// Says whether the point at this index is the earlier one of a split.
pub fn Table.splits_after(self, index: Size) -> Bool {
  index + 1 < @points.size and not has_stretch(@points, index + 1)
}

// Returns the points of each stretch that has no split.
pub fn Table.sides(self) -> List<List<Point>> {
  var sides = List<List<Point>>(), first = 0
  for i in 1..@points.size {
    if @splits_after(i) or i == @points.size - 1 {
      sides.push(@points[first..=i])
      first = i + 1
    }
  }

  sides
}
