// Why the shape-keeping curve keeps its shape. Nothing here runs.

part of shape

import ./formula

// Says whether a cubic goes from one point to the other, and never turns back.
spec fn joins(piece: Polynomial, from: Point, to: Point) -> Bool {
  opaque
  piece.terms.size <= 4
    and piece.value(from.x.value()).same(from.y.value())
    and piece.value(to.x.value()).same(to.y.value())
    and every u: Ratio {
      every v: Ratio {
        if from.x.value().at_most(u) and u.at_most(v) and v.at_most(to.x.value()) {
          go_one_way(from.y.value(), piece.value(u), piece.value(v), to.y.value())
        }
      }
    }
}

spec fn has_slope(piece: Polynomial, point: Point, slope: Fraction) -> Bool {
  cubic.touches(piece.formula(), point.x.value(), point.y.value(), slope.value())
}

// How many stretches end before the point at this index.
spec fn stretches_before(points: [Point], index: Int) -> Int {
  claim result >= 0

  if index <= 1 {
    0
  } else {
    stretches_before(points, index - 1) + Int(rises_to(points, index - 1))
  }
}

// Says whether the stretch that ends at this point has its piece, among pieces that stop at `end`.
spec fn has_piece(pieces: [Piece], end: Ratio, points: [Point], index: Int) -> Bool {
  opaque
  k = stretches_before(points, index)
  0 < index < points.size
    and k < pieces.size
    and pieces[k].start == points[index - 1].x
    and joins(pieces[k].polynomial, points[index - 1], points[index])
    and points[index].x.value()
      .same(if k + 1 < pieces.size { pieces[k + 1].start.value() } else { end })
}

// Says whether these are the pieces through the first `count` points.
spec fn is_drawn(pieces: [Piece], points: [Point], count: Int) -> Bool {
  1 <= count <= points.size
    and pieces.size == stretches_before(points, count)
    and every piece in pieces { piece.polynomial.terms.size <= 4 }
    and every i in 1..count {
      not rises_to(points, i) or has_piece(pieces, points[count - 1].x.value(), points, i)
    }
    and every k in 1..pieces.size {
      is_split(points, pieces[k].start.value()) or pieces[k - 1].meets(pieces[k], 1)
    }
}

proof fn piece_is_drawn(before: [Piece], pieces: [Piece], points: [Point], i: Int) {
  require is_drawn(before, points, i), rises_to(points, i)
  require pieces.size == before.size + 1, pieces[..before.size] == before

  spec piece = pieces[before.size]

  require piece.start == points[i - 1].x, joins(piece.polynomial, points[i - 1], points[i])
  require if rises_to(points, i - 1) { before.size > 0 and before[before.size - 1].meets(piece, 1) }

  claim is_drawn(pieces, points, i + 1)
}

proof fn split_is_drawn(pieces: [Piece], points: [Point], i: Int) {
  require is_table(points), is_drawn(pieces, points, i), i < points.size, not rises_to(points, i)
  claim is_drawn(pieces, points, i + 1)

  ratio.same_is_both_ways(points[i - 1].x.value(), points[i].x.value())
  prove every k in 1..i {
    not rises_to(points, k) or has_piece(pieces, points[i].x.value(), points, k)
  } by {
    ratio.same_carries_over(
      points[k].x.value(),
      points[k].x.value(),
      points[i - 1].x.value(),
      points[i].x.value(),
    )
  }
}

proof fn same_slopes_meet(left: Piece, right: Piece, point: Point, slope: Fraction) {
  require right.start == point.x,
    has_slope(left.polynomial, point, slope),
    has_slope(right.polynomial, point, slope)
  claim left.meets(right, 1)

  x = point.x.value()
  a = left.polynomial.formula()
  b = right.polynomial.formula()
  formula.slopes_add_an_order(a, b, x, 0)
}

// Over its stretch, a piece is the curve.
proof fn stretch_has_piece(curve: Piecewise, points: [Point], i: Int) {
  require has_piece(curve.pieces, curve.end.value(), points, i), rises_to(points, i)

  spec from = points[i - 1]
  spec to = points[i]

  claim goes_one_way(curve, from, to)
  claim curve.value(from.x.value()).same(from.y.value())
  claim curve.polynomial(:before, to.x.value()).value(to.x.value()).same(to.y.value())
  claim if to.x == curve.end { curve.value(to.x.value()).same(to.y.value()) }

  k = stretches_before(points, i)
  piece = curve.pieces[k].polynomial
  if k + 1 < curve.pieces.size {
    ratio.same_is_both_ways(to.x.value(), curve.pieces[k + 1].start.value())
    piecewise.starts_rise(curve.pieces, k + 1, curve.pieces.size - 1)
  }

  prove every x: Ratio {
    if from.x.value().at_most(x) and not to.x.value().at_most(x) {
      curve.value(x) == piece.value(x)
    }
  } by {
    piecewise.piece_holds(curve.pieces, k, :after, x)
  }

  piecewise.piece_holds(curve.pieces, k, :before, to.x.value())
}

proof fn drawing_keeps_shape(curve: Piecewise, points: [Point]) {
  require is_table(points),
    is_drawn(curve.pieces, points, points.size),
    curve.end == points[points.size - 1].x
  claim keeps_shape(curve, points)

  prove rises_to(points, 1) and has_piece(curve.pieces, curve.end.value(), points, 1)
  prove spans(curve, points)
  prove every i in 1..points.size { goes_one_way(curve, points[i - 1], points[i]) } by {
    if rises_to(points, i) { stretch_has_piece(curve, points, i) }
  }

  prove every i, point in points { reached(curve, points, i).same(point.y.value()) } by {
    stretch_has_piece(curve, points, if rises_to(points, i + 1) { i + 1 } else { i })
  }

  prove every x: Ratio { is_split(points, x) or curve.is_smooth_at(x, 1) } by {
    if not is_split(points, x) { piecewise.is_as_smooth_as_pieces(curve, x, 1) }
  }
}

proof fn drawing_has_end_slopes(curve: Piecewise, points: [Point], ends: Ends) {
  spec pieces = curve.pieces
  spec last = points.size - 1

  require is_table(points), is_drawn(pieces, points, points.size), curve.end == points[last].x
  require if ends.start is some(slope) { has_slope(pieces[0].polynomial, points[0], slope) }
  require if ends.end is some(slope) {
    has_slope(pieces[pieces.size - 1].polynomial, points[last], slope)
  }

  claim has_end_slopes(curve, points, ends)

  prove rises_to(points, 1) and has_piece(pieces, curve.end.value(), points, 1)
  piecewise.piece_holds(pieces, 0, :after, points[0].x.value())
  piecewise.piece_holds(pieces, pieces.size - 1, :after, points[last].x.value())
}

// Merging its pieces doesn't change a curve's shape.
pub proof fn shape_carries_over(curve: Piecewise, like: Piecewise, points: [Point]) {
  require like.is_merged_from(curve), keeps_shape(curve, points)
  claim keeps_shape(like, points)

  prove is_smooth_but_for_splits(like, points, 1)
  prove like.fits_degree(3)
  prove every x: Ratio { like.value(x) == curve.value(x) }
  prove every i in 1..points.size { goes_one_way(like, points[i - 1], points[i]) }
}

proof fn cubic_joins(piece: Polynomial, from: Point, to: Point, first: Fraction, last: Fraction) {
  require not to.x.value().at_most(from.x.value()), piece.terms.size <= 4
  require has_slope(piece, from, first), has_slope(piece, to, last)
  require slopes_suit(first.value(), last.value(), line(from, to))
  claim joins(piece, from, to)

  (x0, y0, x1, y1) = (from.x.value(), from.y.value(), to.x.value(), to.y.value())
  whole = piece.formula().padded(4)
  prove every x: Ratio { piece.formula().value(x).same(whole.value(x)) } by {
    formula.padding_keeps_value(piece.formula(), 4, x)
  }

  cubic.same_values_touch(piece.formula(), whole, x0, y0, first.value())

  prove every u: Ratio {
    every v: Ratio {
      if x0.at_most(u) and u.at_most(v) and v.at_most(x1) {
        go_one_way(y0, piece.value(u), piece.value(v), y1)
      }
    }
  } by {
    cubic.never_turns_back(whole, x0, y0, first.value(), x1, y1, last.value(), line(from, to), u, v)
    cubic.one_way_carries_over(
      y0,
      whole.value(u),
      whole.value(v),
      y1,
      y0,
      piece.value(u),
      piece.value(v),
      y1,
    )
  }
}

proof fn quotient_has_sign(part: Ratio, slope: Ratio, weight: Ratio, span: Ratio, extra: Ratio) {
  require span.top > 0, extra.top > 0, weight.same(span.plus(extra)), part.times(slope).same(weight)
  claim span.at_most(weight) and part.top != 0 and (part.top > 0) == (slope.top > 0)
}

// A slope's weight is at least a third of both, so the mean is at most three times that slope.
proof fn mean_is_gentle(
  mean: Ratio,
  slope: Ratio,
  part: Ratio,
  other: Ratio,
  parts: Ratio,
  weight: Ratio,
  weights: Ratio,
  span: Ratio,
) {
  require span.top > 0, span.at_most(weight), weights.same(span.times(Ratio { top: 3, bottom: 1 }))
  require part.times(slope).same(weight),
    parts.same(part.plus(other)),
    mean.times(parts).same(weights)
  require (slope.top > 0 and part.top > 0 and other.top > 0)
    or (slope.top < 0 and part.top < 0 and other.top < 0)
  claim is_gentle(mean, slope)

  if slope.top > 0 {
    rising_mean_is_gentle(mean, slope, part, other, parts, weight, weights, span)
  } else {
    rising_mean_is_gentle(
      mean.negated(),
      slope.negated(),
      part.negated(),
      other.negated(),
      parts.negated(),
      weight,
      weights,
      span,
    )
  }
}

proof fn rising_mean_is_gentle(
  mean: Ratio,
  slope: Ratio,
  part: Ratio,
  other: Ratio,
  parts: Ratio,
  weight: Ratio,
  weights: Ratio,
  span: Ratio,
) {
  spec three = Ratio { top: 3, bottom: 1 }

  require span.top > 0, span.at_most(weight), weights.same(span.times(three))
  require part.times(slope).same(weight),
    parts.same(part.plus(other)),
    mean.times(parts).same(weights)
  require slope.top > 0, part.top > 0, other.top > 0

  claim is_gentle(mean, slope)

  ratio.signs_are_same(weights, span.times(three))

  // part · mean ≤ parts · mean = 3 · span ≤ 3 · weight = 3 · slope · part
  ratio.same_is_both_ways(parts, part.plus(other))
  prove part.at_most(part.plus(other))
  ratio.factor_keeps_order(part, parts, mean)
  ratio.same_is_both_ways(mean.times(parts), weights)
  ratio.same_is_both_ways(weights, span.times(three))
  ratio.same_is_both_ways(part.times(slope), weight)
  ratio.factor_keeps_order(span, part.times(slope), three)
  prove mean.times(part).at_most(slope.times(three).times(part))
  ratio.factor_keeps_order(mean, slope.times(three), part)
}

proof fn reflection_is_gentle(slope: Ratio, twice: Ratio, straight: Ratio, neighbor: Ratio) {
  require twice.same(straight.plus(straight)), slope.same(twice.minus(neighbor))
  require is_gentle(neighbor, straight), (slope.top < 0) == (straight.top < 0)
  claim is_gentle(slope, straight)

  exact = Ratio {
    top: 2 * straight.top * neighbor.bottom - neighbor.top * straight.bottom,
    bottom: straight.bottom * neighbor.bottom,
  }

  ratio.same_is_transitive(slope, twice.minus(neighbor), straight.plus(straight).minus(neighbor))
  ratio.signs_are_same(slope, exact)
}
