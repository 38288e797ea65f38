// The shape-keeping curve through a table (Fritsch and Butland, 1984).

part theory/shape_is_kept, shape/refusal, shape/slopes

import big { Integer }
import ./theory/cubic { go_one_way, is_gentle, slopes_suit, stays_up }
import ./fraction { Fraction }
import ./piecewise { Piece, Piecewise }
import ./polynomial { Polynomial, Tangent }
import ./problem { Problem }
import ./theory/ratio { Ratio }
import ./table {
  Ends, Point, Table, is_inside, is_smooth_but_for_splits, is_split, is_table, line, reached,
  rises_to, secant, spans, width,
}

// Says whether this is a cubic through the points, with no corner, that goes one way between them.
pub spec fn keeps_shape(curve: Piecewise, points: [Point]) -> Bool {
  opaque
  spans(curve, points)
    and curve.fits_degree(3)
    and is_smooth_but_for_splits(curve, points, 1)
    and every i, point in points { reached(curve, points, i).same(point.y.value()) }
    and every i in 1..points.size { goes_one_way(curve, points[i - 1], points[i]) }
}

pub spec fn goes_one_way(curve: Piecewise, from: Point, to: Point) -> Bool {
  opaque
  every u: Ratio {
    every v: Ratio {
      if from.x.value().at_most(u) and u.at_most(v) and not to.x.value().at_most(v) {
        go_one_way(from.y.value(), curve.value(u), curve.value(v), to.y.value())
      }
    }
  }
}

pub spec fn has_end_slopes(curve: Piecewise, points: [Point], ends: Ends) -> Bool {
  points.size > 0
    and has_slope_at(curve, points[0], ends.start)
    and has_slope_at(curve, points[points.size - 1], ends.end)
}

spec fn has_slope_at(curve: Piecewise, point: Point, given: Fraction?) -> Bool {
  if given is some(slope) { curve.slope(point.x.value()).same(slope.value()) } else { true }
}

// Says whether a slope is given that isn't between zero and three times that of the points' line.
spec fn is_risky(given: Fraction?, from: Point, to: Point) -> Bool {
  given is some(slope) and not is_gentle(slope.value(), line(from, to))
}

// Says whether the stretch that starts at x is an outer one, whose end is given a risky slope.
pub spec fn has_risky_slope(points: [Point], ends: Ends, x: Fraction) -> Bool {
  last = points.size - 1
  last > 0
    and ((x == points[0].x and is_risky(ends.start, points[0], points[1]))
      or (x == points[last - 1].x and is_risky(ends.end, points[last - 1], points[last])))
}

// Says whether these slopes at the points let the stretch that ends at this index go one way.
spec fn suit_stretch(slopes: [Fraction], points: [Point], index: Int) -> Bool {
  require 0 < index < points.size, index < slopes.size

  slopes_suit(
    slopes[index - 1].value(),
    slopes[index].value(),
    line(points[index - 1], points[index]),
  )
}

// Picks a slope for each point, refuses them if the curve would turn back, and draws it.
pub fn curve(table: Table, ends: Ends) -> Piecewise fails Problem {
  claim if succeeds {
    keeps_shape(result, table.points) and has_end_slopes(result, table.points, ends)
  } else {
    fails :turns_back(x) and has_risky_slope(table.points, ends, x)
  }

  points = table.points[..]
  last = points.size - 1

  // The first stretch is checked ahead of the rest, so a bad start is refused without a wait.
  opening = opening_slopes(table, ends)
  check_one_way(points[0], points[1], opening.0, opening.1)

  // Only a slope that's given can turn the curve back, so the inner stretches need no check.
  slopes = all_slopes(table, ends, opening)
  if last > 1 {
    check_one_way(points[last - 1], points[last], slopes[last - 1], slopes[last])
  }

  draw(table, slopes)
}

// Returns the curve that has a cubic on each stretch, with these slopes at the points.
fn draw(table: Table, slopes: [Fraction]) -> Piecewise {
  spec last = table.points.size - 1

  proved require slopes.size == table.points.size
  proved require every i in 1..slopes.size {
    if rises_to(table.points, i) { suit_stretch(slopes, table.points, i) }
  }

  claim keeps_shape(result, table.points)
  claim has_end_slopes(result, table.points, Ends { start: slopes[0], end: slopes[last] })

  points = table.points[..]
  var pieces = List<Piece>()
  for i in 1..points.size {
    // Each stretch so far has its piece, and those meet without a corner except at a split.
    invariant is_drawn(pieces, points, i)
    invariant if i > 1 {
      pieces.size > 0 and has_slope(pieces[0].polynomial, points[0], slopes[0])
    }

    invariant if rises_to(points, i - 1) {
      pieces.size > 0
        and has_slope(pieces[pieces.size - 1].polynomial, points[i - 1], slopes[i - 1])
    }

    if table.splits_after(i - 1) {
      proof split_is_drawn(pieces, points, i)
      continue
    }

    spec before = pieces
    pieces.push(piece_between(points[i - 1], points[i], slopes[i - 1], slopes[i]))
    proof if rises_to(points, i - 1) {
      same_slopes_meet(before[before.size - 1], pieces[before.size], points[i - 1], slopes[i - 1])
    }

    proof piece_is_drawn(before, pieces, points, i)
  }

  drawn = Piecewise.new(pieces, points[points.size - 1].x)
  proof drawing_keeps_shape(drawn, points)
  proof drawing_has_end_slopes(drawn, points, Ends { start: slopes[0], end: slopes[last] })
  drawn
}

// Returns the cubic from one point to the next, which has these slopes at them.
fn piece_between(from: Point, to: Point, first: Fraction, last: Fraction) -> Piece {
  require from.x.is_below(to.x)
  proved require slopes_suit(first.value(), last.value(), line(from, to))
  claim result.start == from.x and joins(result.polynomial, from, to)
  claim has_slope(result.polynomial, from, first) and has_slope(result.polynomial, to, last)

  polynomial = Polynomial.hermite(
    Tangent { x: from.x, y: from.y, slope: first },
    Tangent { x: to.x, y: to.y, slope: last },
  )
  proof cubic_joins(polynomial, from, to, first, last)
  Piece { start: from.x, polynomial }
}
