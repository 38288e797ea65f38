// The shape-keeping curve through a table (Fritsch and Butland, 1984).

part monotony

import ./cubic { go_one_way, is_gentle }
import ./fraction { Fraction }
import ./piecewise { Piece, Piecewise }
import ./polynomial { Polynomial, Tangent }
import ./ratio { Ratio }
import ./table {
  Point, Table, is_inside, is_smooth_but_for_splits, is_split, is_table, line, reached, rises_to,
  secant, spans, width,
}

// Says whether this is a cubic through the points, with no corner, that goes one way between them.
pub spec fn keeps_shape(curve: Piecewise, points: [Point]) -> Bool {
  opaque
  spans(curve, points)
    and curve.fits_degree(3)
    and is_smooth_but_for_splits(curve, points, 1)
    and every i, point in points { reached(curve, points, i).same(point.y.value()) }
    and every i in 1..points.size { goes_one_way(curve, points[i - 1], points[i]) }
}

pub spec fn goes_one_way(curve: Piecewise, from: Point, to: Point) -> Bool {
  opaque
  every u: Ratio {
    every v: Ratio {
      if from.x.value().at_most(u) and u.at_most(v) and not to.x.value().at_most(v) {
        go_one_way(from.y.value(), curve.value(u), curve.value(v), to.y.value())
      }
    }
  }
}

pub fn curve(table: Table) -> Piecewise {
  claim keeps_shape(result, table.points)

  points = table.points[..]
  var pieces = List<Piece>(), leaving: Fraction? = none
  for i in 1..points.size {
    // `leaving` is the slope at the last point drawn, unless that's the end of a side.
    invariant is_drawn(pieces, points, i)
    invariant (leaving is not none) == is_inside(points, i - 1)
    invariant if leaving is some(slope) {
      is_gentle(slope.value(), line(points[i - 1], points[i]))
        and pieces.size > 0
        and has_slope(pieces[pieces.size - 1].polynomial, points[i - 1], slope)
    }

    arriving: Fraction? = if table.is_inner(i) {
      inner_slope(points[i - 1], points[i], points[i + 1])
    } else {
      none
    }

    spec before = pieces
    if points[i - 1].x.is_below(points[i].x) {
      polynomial = between(points[i - 1], points[i], leaving, arriving)
      pieces.push(Piece { start: points[i - 1].x, polynomial })
      proof if leaving is some(slope) {
        same_slopes_meet(before[before.size - 1], pieces[before.size], points[i - 1], slope)
      }

      proof piece_is_drawn(before, pieces, points, i)
    } else {
      proof split_is_drawn(pieces, points, i)
    }

    leaving = arriving
  }

  drawn = Piecewise.new(pieces, points[points.size - 1].x)
  proof drawing_keeps_shape(drawn, points)
  drawn
}

// Returns the piece between two neighbors. An inner point has its slope given, and an end has none.
fn between(from: Point, to: Point, leaving: Fraction?, arriving: Fraction?) -> Polynomial {
  require from.x.is_below(to.x)
  proved require if leaving is some(slope) { is_gentle(slope.value(), line(from, to)) }
  proved require if arriving is some(slope) { is_gentle(slope.value(), line(from, to)) }
  claim joins(result, from, to)
  claim if leaving is some(slope) { has_slope(result, from, slope) }
  claim if arriving is some(slope) { has_slope(result, to, slope) }

  straight = secant(from, to)
  proof {
    if leaving is some(slope) {
      cubic.gentleness_carries_over(slope.value(), slope.value(), line(from, to), straight.value())
    }

    if arriving is some(slope) {
      cubic.gentleness_carries_over(slope.value(), slope.value(), line(from, to), straight.value())
    }
  }

  first = leaving else end_slope(straight, arriving else straight)
  last = arriving else end_slope(straight, leaving else straight)
  piece = Polynomial.hermite(
    Tangent { x: from.x, y: from.y, slope: first },
    Tangent { x: to.x, y: to.y, slope: last },
  )
  proof gentle_cubic_joins(piece, from, to, first, last, straight.value())
  piece
}

fn inner_slope(before: Point, point: Point, after: Point) -> Fraction {
  require before.x.is_below(point.x), point.x.is_below(after.x)
  claim is_gentle(result.value(), line(before, point))
    and is_gentle(result.value(), line(point, after))

  a = secant(before, point)
  b = secant(point, after)
  slope = harmonic_mean(a, b, width(before, point), width(point, after))
  proof cubic.gentleness_carries_over(slope.value(), slope.value(), a.value(), line(before, point))
  slope
}

// Returns 3(g + h) / ((g + 2h)/a + (2g + h)/b), or zero where the table turns or is level.
fn harmonic_mean(a: Fraction, b: Fraction, g: Fraction, h: Fraction) -> Fraction {
  require g.is_positive(), h.is_positive()
  claim is_gentle(result.value(), a.value()) and is_gentle(result.value(), b.value())

  if a.is_zero() or b.is_zero() or a.is_negative() != b.is_negative() { return Fraction.whole(0) }
  span = g.add(h)
  (a_weight, b_weight) = (span.add(h), span.add(g))
  (a_part, b_part) = (a_weight.div(a), b_weight.div(b))
  (weights, parts) = (span.mul(Fraction.whole(3)), a_part.add(b_part))
  mean = weights.div(parts)

  proof {
    ratio.signs_are_same(span.value(), g.value().plus(h.value()))
    quotient_has_sign(a_part.value(), a.value(), a_weight.value(), span.value(), h.value())
    quotient_has_sign(b_part.value(), b.value(), b_weight.value(), span.value(), g.value())
    mean_is_gentle(
      mean.value(),
      a.value(),
      a_part.value(),
      b_part.value(),
      parts.value(),
      a_weight.value(),
      weights.value(),
      span.value(),
    )
    mean_is_gentle(
      mean.value(),
      b.value(),
      b_part.value(),
      a_part.value(),
      parts.value(),
      b_weight.value(),
      weights.value(),
      span.value(),
    )
  }

  mean
}

// Returns the slope that makes the end's piece a parabola, or zero if that sets off the wrong way.
fn end_slope(straight: Fraction, neighbor: Fraction) -> Fraction {
  proved require is_gentle(neighbor.value(), straight.value())
  claim is_gentle(result.value(), straight.value())

  twice = straight.add(straight)
  slope = twice.sub(neighbor)
  if slope.is_negative() != straight.is_negative() { return Fraction.whole(0) }

  proof reflection_is_gentle(slope.value(), twice.value(), straight.value(), neighbor.value())
  slope
}
