// Tables of points that a curve can be drawn through.

import ./bspline { BSpline }
import ./fraction { Fraction }
import ./problem { Problem }

pub data Point { x: Fraction, y: Fraction }

// The points are in rising order of x. Two with the same x split the table, and each side of a
// split has two points or more.
pub type Table { pub readonly points: List<Point> }

// Reads a table, in reverse if it falls. It's refused unless its polyline is a valid curve.
pub fn Table.new(rows: [(Fraction, Fraction)]) -> Table fails Problem {
  [(first, _), .., (last, _)] = rows else fail :empty_domain
  var points = rows.map(((x, y)) => Point { x, y })
  if last.is_below(first) { points.reverse() }

  straight_lines(points).check()
  for index, point in points { bspline.check_length(index, point.y) }
  Table { points }
}

pub fn Table.polyline(self) -> BSpline { straight_lines(@points) }

fn straight_lines(points: [Point]) -> BSpline {
  var knots = [points[0].x].list()
  for point in points { knots.push(point.x) }
  knots.push(points[points.size - 1].x)
  BSpline { degree: 1, knots, coefficients: points.map(point => point.y) }
}

pub fn width(from: Point, to: Point) -> Fraction { to.x.sub(from.x) }

// Returns the slope of the straight line between two points.
pub fn secant(from: Point, to: Point) -> Fraction { to.y.sub(from.y).div(width(from, to)) }

// Says whether the point at this index has a neighbor on each side, with no split between them.
pub fn Table.is_inner(self, index: Int) -> Bool {
  0 < index < @points.size - 1
    and @points[index - 1].x.is_below(@points[index].x)
    and @points[index].x.is_below(@points[index + 1].x)
}

// Says whether the point at this index is the earlier one of a split, or the last of all.
pub fn Table.ends_side(self, index: Int) -> Bool {
  index == @points.size - 1 or @points[index + 1].x.is_at_most(@points[index].x)
}

// Returns the points of each stretch that has no split.
pub fn Table.sides(self) -> List<List<Point>> {
  var sides = List<List<Point>>(), first = 0
  for i in 1..@points.size {
    if @ends_side(i) {
      sides.push(@points[first..=i])
      first = i + 1
    }
  }

  sides
}
