// The shape-keeping curve through a table (Fritsch and Butland, 1984).

part monotony

import big { Integer }
import ./cubic { go_one_way, is_gentle, slopes_suit, stays_up }
import ./fraction { Fraction }
import ./piecewise { Piece, Piecewise }
import ./polynomial { Polynomial, Tangent }
import ./problem { Problem }
import ./ratio { Ratio }
import ./table {
  Ends, Point, Table, is_inside, is_smooth_but_for_splits, is_split, is_table, line, reached,
  rises_to, secant, spans, width,
}

// Says whether this is a cubic through the points, with no corner, that goes one way between them.
pub spec fn keeps_shape(curve: Piecewise, points: [Point]) -> Bool {
  opaque
  spans(curve, points)
    and curve.fits_degree(3)
    and is_smooth_but_for_splits(curve, points, 1)
    and every i, point in points { reached(curve, points, i).same(point.y.value()) }
    and every i in 1..points.size { goes_one_way(curve, points[i - 1], points[i]) }
}

pub spec fn goes_one_way(curve: Piecewise, from: Point, to: Point) -> Bool {
  opaque
  every u: Ratio {
    every v: Ratio {
      if from.x.value().at_most(u) and u.at_most(v) and not to.x.value().at_most(v) {
        go_one_way(from.y.value(), curve.value(u), curve.value(v), to.y.value())
      }
    }
  }
}

pub spec fn has_end_slopes(curve: Piecewise, points: [Point], ends: Ends) -> Bool {
  points.size > 0
    and has_slope_at(curve, points[0], ends.start)
    and has_slope_at(curve, points[points.size - 1], ends.end)
}

spec fn has_slope_at(curve: Piecewise, point: Point, given: Fraction?) -> Bool {
  if given is some(slope) { curve.slope(point.x.value()).same(slope.value()) } else { true }
}

// Says whether a slope is given that isn't between zero and three times that of the points' line.
spec fn is_risky(given: Fraction?, from: Point, to: Point) -> Bool {
  given is some(slope) and not is_gentle(slope.value(), line(from, to))
}

// Says whether the stretch that starts at x is an outer one, whose end is given a risky slope.
pub spec fn has_risky_slope(points: [Point], ends: Ends, x: Fraction) -> Bool {
  last = points.size - 1
  last > 0
    and ((x == points[0].x and is_risky(ends.start, points[0], points[1]))
      or (x == points[last - 1].x and is_risky(ends.end, points[last - 1], points[last])))
}

pub fn curve(table: Table, ends: Ends) -> Piecewise fails Problem {
  claim if succeeds {
    keeps_shape(result, table.points) and has_end_slopes(result, table.points, ends)
  } else {
    fails :turns_back(x) and has_risky_slope(table.points, ends, x)
  }

  points = table.points[..]
  var pieces = List<Piece>(), leaving = ends.start
  for i in 1..points.size {
    // `leaving` is the slope at the last point drawn, unless that's an end with none given.
    invariant is_drawn(pieces, points, i)
    invariant if i == 1 {
      leaving == ends.start
    } else if i == points.size {
      leaving == ends.end
    } else {
      (leaving is not none) == is_inside(points, i - 1)
        and not is_risky(leaving, points[i - 1], points[i])
    }

    invariant if i > 1 and leaving is some(slope) {
      pieces.size > 0 and has_slope(pieces[pieces.size - 1].polynomial, points[i - 1], slope)
    }

    invariant if i > 1 and ends.start is some(slope) {
      pieces.size > 0 and has_slope(pieces[0].polynomial, points[0], slope)
    }

    arriving: Fraction? = if table.is_inner(i) {
      inner_slope(points[i - 1], points[i], points[i + 1])
    } else if i == points.size - 1 {
      ends.end
    } else {
      none
    }

    spec before = pieces
    (from, to) = (points[i - 1], points[i])
    if from.x.is_below(to.x) {
      (first, last) = slopes_between(from, to, leaving, arriving)

      // Only a slope that's given can turn the curve back.
      is_outer = i == 1 or i == points.size - 1
      if is_outer and not allow_one_way(from, to, first, last) { fail :turns_back(from.x) }
      pieces.push(Piece { start: from.x, polynomial: between(from, to, first, last) })
      proof if i > 1 and leaving is some(slope) {
        same_slopes_meet(before[before.size - 1], pieces[before.size], from, slope)
      }

      proof piece_is_drawn(before, pieces, points, i)
    } else {
      proof split_is_drawn(pieces, points, i)
    }

    leaving = arriving
  }

  drawn = Piecewise.new(pieces, points[points.size - 1].x)
  proof drawing_keeps_shape(drawn, points)
  proof drawing_has_end_slopes(drawn, points, ends)
  drawn
}

// Returns the slopes at two neighbors, by working out any that isn't known yet.
fn slopes_between(
  from: Point,
  to: Point,
  leaving: Fraction?,
  arriving: Fraction?,
) -> (Fraction, Fraction) {
  require from.x.is_below(to.x)
  claim if leaving is some(slope) { result.0 == slope }
  claim if arriving is some(slope) { result.1 == slope }
  claim is_risky(leaving, from, to)
    or is_risky(arriving, from, to)
    or slopes_suit(result.0.value(), result.1.value(), line(from, to))

  straight = secant(from, to)
  first = leaving else end_slope(straight, arriving else straight)
  last = arriving else end_slope(straight, leaving else straight)

  proof if not is_risky(leaving, from, to) and not is_risky(arriving, from, to) {
    if leaving is some(slope) {
      cubic.gentleness_carries_over(slope.value(), slope.value(), line(from, to), straight.value())
    }

    if arriving is some(slope) {
      cubic.gentleness_carries_over(slope.value(), slope.value(), line(from, to), straight.value())
    }

    (a, b) = (first.value(), last.value())
    cubic.gentle_slopes_suit(a, b, straight.value())
    cubic.suiting_carries_over(a, b, straight.value(), a, b, line(from, to))
  }

  (first, last)
}

// Says whether the cubic that has these slopes at two points never turns back between them. Its
// slope is a quadratic with the Bernstein coefficients first, 3 · straight - first - last and last.
fn allow_one_way(from: Point, to: Point, first: Fraction, last: Fraction) -> Bool {
  require from.x.is_below(to.x)
  claim result == slopes_suit(first.value(), last.value(), line(from, to))

  straight = secant(from, to)
  scale = first.denominator.mul(last.denominator).mul(straight.denominator)
  (a, b) = (first.numerator_over(scale), last.numerator_over(scale))
  rise = straight.numerator_over(scale)
  middle = rise.mul_int(3).sub(a).sub(b)

  proof {
    (m0, m1, m) = (first.value(), last.value(), straight.value())
    cubic.suiting_over_one_bottom(m0, m1, m, a.value(), b.value(), rise.value(), scale.value())
    cubic.suiting_carries_over(m0, m1, m, m0, m1, line(from, to))
    prove (rise.value() < 0) == (m.top < 0)
  }

  if straight.is_negative() {
    is_never_negative(a.neg(), middle.neg(), b.neg())
  } else {
    is_never_negative(a, middle, b)
  }
}

// Says whether the quadratic with these Bernstein coefficients is at least zero over its stretch.
fn is_never_negative(first: Integer, middle: Integer, last: Integer) -> Bool {
  claim result == stays_up(first.value(), middle.value(), last.value())

  first.sign() >= 0
    and last.sign() >= 0
    and (middle.sign() >= 0 or middle.mul(middle).compare(first.mul(last)) <= 0)
}

// Returns the piece between two neighbors.
fn between(from: Point, to: Point, first: Fraction, last: Fraction) -> Polynomial {
  require from.x.is_below(to.x)
  proved require slopes_suit(first.value(), last.value(), line(from, to))
  claim joins(result, from, to) and has_slope(result, from, first) and has_slope(result, to, last)

  piece = Polynomial.hermite(
    Tangent { x: from.x, y: from.y, slope: first },
    Tangent { x: to.x, y: to.y, slope: last },
  )
  proof cubic_joins(piece, from, to, first, last)
  piece
}

fn inner_slope(before: Point, point: Point, after: Point) -> Fraction {
  require before.x.is_below(point.x), point.x.is_below(after.x)
  claim is_gentle(result.value(), line(before, point))
    and is_gentle(result.value(), line(point, after))

  a = secant(before, point)
  b = secant(point, after)
  slope = harmonic_mean(a, b, width(before, point), width(point, after))
  proof cubic.gentleness_carries_over(slope.value(), slope.value(), a.value(), line(before, point))
  slope
}

// Returns 3(g + h) / ((g + 2h)/a + (2g + h)/b), or zero where the table turns or is level.
fn harmonic_mean(a: Fraction, b: Fraction, g: Fraction, h: Fraction) -> Fraction {
  require g.is_positive(), h.is_positive()
  claim is_gentle(result.value(), a.value()) and is_gentle(result.value(), b.value())

  if a.is_zero() or b.is_zero() or a.is_negative() != b.is_negative() { return Fraction.whole(0) }
  span = g.add(h)
  (a_weight, b_weight) = (span.add(h), span.add(g))
  (a_part, b_part) = (a_weight.div(a), b_weight.div(b))
  (weights, parts) = (span.mul(Fraction.whole(3)), a_part.add(b_part))
  mean = weights.div(parts)

  proof {
    ratio.signs_are_same(span.value(), g.value().plus(h.value()))
    quotient_has_sign(a_part.value(), a.value(), a_weight.value(), span.value(), h.value())
    quotient_has_sign(b_part.value(), b.value(), b_weight.value(), span.value(), g.value())
    mean_is_gentle(
      mean.value(),
      a.value(),
      a_part.value(),
      b_part.value(),
      parts.value(),
      a_weight.value(),
      weights.value(),
      span.value(),
    )
    mean_is_gentle(
      mean.value(),
      b.value(),
      b_part.value(),
      a_part.value(),
      parts.value(),
      b_weight.value(),
      weights.value(),
      span.value(),
    )
  }

  mean
}

// Returns the slope that makes the end's piece a parabola, or zero if that sets off the wrong way.
fn end_slope(straight: Fraction, neighbor: Fraction) -> Fraction {
  spec has_gentle_neighbor = is_gentle(neighbor.value(), straight.value())

  claim if has_gentle_neighbor { is_gentle(result.value(), straight.value()) }

  twice = straight.add(straight)
  slope = twice.sub(neighbor)
  if slope.is_negative() != straight.is_negative() { return Fraction.whole(0) }

  proof if has_gentle_neighbor {
    reflection_is_gentle(slope.value(), twice.value(), straight.value(), neighbor.value())
  }

  slope
}
