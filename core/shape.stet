// The shape-keeping curve through a table (Fritsch and Butland, 1984).

import ./fraction { Fraction }
import ./piecewise { Piece, Piecewise }
import ./polynomial { Polynomial }
import ./table { Point, Table, secant, width }

pub fn curve(table: Table) -> Piecewise {
  points = table.points[..]
  var pieces = List<Piece>(), leaving: Fraction? = none
  for i in 1..points.size {
    arriving: Fraction? = if table.is_inner(i) {
      inner_slope(points[i - 1], points[i], points[i + 1])
    } else {
      none
    }

    if points[i - 1].x.is_below(points[i].x) {
      polynomial = between(points[i - 1], points[i], leaving, arriving)
      pieces.push(Piece { start: points[i - 1].x, polynomial })
    }

    leaving = arriving
  }

  Piecewise.new(pieces, points[points.size - 1].x)
}

// Returns the piece between two neighbors. An inner point has its slope given, and an end has none.
fn between(from: Point, to: Point, leaving: Fraction?, arriving: Fraction?) -> Polynomial {
  line = secant(from, to)
  first = leaving else end_slope(line, arriving else line)
  last = arriving else end_slope(line, leaving else line)
  cubic(from, to, first, last)
}

// Returns a weighted harmonic mean of the two lines' slopes, or zero where the table turns.
fn inner_slope(before: Point, point: Point, after: Point) -> Fraction {
  a = secant(before, point)
  b = secant(point, after)
  if not a.mul(b).is_positive() { return "0" }

  g = width(before, point)
  h = width(point, after)
  span = g.add(h)
  span.mul("3").div(span.add(h).div(a).add(span.add(g).div(b)))
}

fn end_slope(line: Fraction, neighbor: Fraction) -> Fraction {
  slope = line.mul("2").sub(neighbor)
  if slope.mul(line).is_negative() { "0" } else { slope }
}

// Returns the cubic through two points that has these slopes at them.
fn cubic(from: Point, to: Point, first: Fraction, last: Fraction) -> Polynomial {
  h = width(from, to)
  line = secant(from, to)
  excess = first.add(last).sub(line.mul("2"))
  Polynomial.new([from.y, first, line.sub(first).sub(excess).div(h), excess.div(h).div(h)], from.x)
}
