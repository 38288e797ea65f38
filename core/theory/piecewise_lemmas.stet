// Which piece holds at a point, and why a curve is as smooth as the pieces that meet there. Nothing
// here runs.

part of piecewise

pub proof fn piece_holds(pieces: [Piece], index: Int, side: Side, x: Ratio) {
  require strictly_in_order(pieces), 0 <= index < pieces.size, holds_at(pieces, index, side, x)
  decreases pieces.size
  claim polynomial_of(pieces, side, x) == pieces[index].polynomial

  last = pieces.size - 1
  if index < last {
    starts_rise(pieces, index + 1, last)

    piece_holds(pieces[..last], index, side, x)
  }
}

pub proof fn integral_piece_holds(
  integral: Piecewise,
  curve: Piecewise,
  index: Int,
  side: Side,
  x: Ratio,
) {
  require integral.integrates(curve), 0 <= index < curve.pieces.size
  require holds_at(curve.pieces, index, side, x)
  claim integral.polynomial(side, x) == integral.pieces[index].polynomial
  claim holds_at(integral.pieces, index, side, x)

  piece_holds(integral.pieces, index, side, x)
}

pub proof fn integral_is_smoother(integral: Piecewise, curve: Piecewise, x: Ratio, order: Int) {
  require integral.integrates(curve), integral.is_continuous(), curve.is_smooth_at(x, order)
  claim integral.is_smooth_at(x, order + 1)

  integral_piece_holds(integral, curve, index_of(curve.pieces, :before, x), :before, x)
  integral_piece_holds(integral, curve, index_of(curve.pieces, :after, x), :after, x)
  before = integral.polynomial(:before, x).formula()
  after = integral.polynomial(:after, x).formula()
  formula.agreement_carries_over(
    before.derivative(),
    curve.polynomial(:before, x).formula(),
    after.derivative(),
    curve.polynomial(:after, x).formula(),
    x,
    order,
  )
  formula.slopes_add_an_order(before, after, x, order)
}

// Where the two sides of x have different pieces, the second one starts at x.
pub proof fn sides_meet_at_start(pieces: [Piece], x: Ratio) {
  require pieces.size > 0, strictly_in_order(pieces)

  spec before = index_of(pieces, :before, x)
  spec after = index_of(pieces, :after, x)

  claim before == after or (before + 1 == after and pieces[after].start.value().same(x))

  if before > after { starts_rise(pieces, after + 1, before) }
  if before < after {
    starts_rise(pieces, before + 1, after)
    if before + 1 < after { starts_rise(pieces, before + 1, after - 1) }
  }
}

pub proof fn starts_rise(pieces: [Piece], i: Int, j: Int) {
  require strictly_in_order(pieces), 0 <= i <= j < pieces.size
  decreases j
  claim pieces[i].start.value().at_most(pieces[j].start.value())

  if i < j { starts_rise(pieces, i, j - 1) }
}

// A curve is as smooth at x as the pieces that meet there, and smooth to any order if none do.
pub proof fn is_as_smooth_as_pieces(curve: Piecewise, x: Ratio, order: Int) {
  require every k in 1..curve.pieces.size {
    if curve.pieces[k].start.value().same(x) { curve.pieces[k - 1].meets(curve.pieces[k], order) }
  }

  claim curve.is_smooth_at(x, order)

  sides_meet_at_start(curve.pieces, x)
  before = index_of(curve.pieces, :before, x)
  after = index_of(curve.pieces, :after, x)
  if before != after {
    formula.same_point_agrees(
      curve.pieces[before].polynomial.formula(),
      curve.pieces[after].polynomial.formula(),
      curve.pieces[after].start.value(),
      x,
      order,
    )
  }
}

// No two pieces meet at the start or the end.
pub proof fn ends_are_smooth(curve: Piecewise, x: Ratio, order: Int) {
  require curve.pieces[0].start.value().same(x) or curve.end.value().same(x)
  claim curve.is_smooth_at(x, order)

  ratio.same_is_both_ways(curve.pieces[0].start.value(), x)
  ratio.same_is_both_ways(curve.end.value(), x)
  prove every k in 1..curve.pieces.size { not curve.pieces[k].start.value().same(x) } by {
    starts_rise(curve.pieces, 1, k)
    starts_rise(curve.pieces, k, curve.pieces.size - 1)
    ratio.same_is_both_ways(curve.pieces[k].start.value(), x)
  }

  is_as_smooth_as_pieces(curve, x, order)
}

// Agreement doesn't depend on how the point is written, and nor do the pieces on its two sides.
pub proof fn same_point_is_smooth(curve: Piecewise, x: Ratio, y: Ratio, order: Int) {
  require x.same(y), curve.is_smooth_at(x, order)
  claim curve.is_smooth_at(y, order)

  ratio.same_is_both_ways(x, y)
  piece_holds(curve.pieces, index_of(curve.pieces, :before, x), :before, y)
  piece_holds(curve.pieces, index_of(curve.pieces, :after, x), :after, y)
  formula.same_point_agrees(
    curve.polynomial(:before, x).formula(),
    curve.polynomial(:after, x).formula(),
    x,
    y,
    order,
  )
}

// A curve is continuous just if none of its joints is a jump.
pub proof fn only_jumps_break_continuity(curve: Piecewise, joints: [Joint]) {
  require joints.size == curve.pieces.size - 1
  require every i, joint in joints {
    joint.at == curve.pieces[i + 1].start and curve.has_joint(joint)
  }

  claim curve.is_continuous() == every joint in joints { joint.smoothness >= 0 }

  prove every joint in joints {
    curve.is_smooth_at(joint.at.value(), 0) == (joint.smoothness >= 0)
  }

  if every joint in joints { joint.smoothness >= 0 } {
    prove every x: Ratio { curve.is_smooth_at(x, 0) } by {
      sides_meet_at_start(curve.pieces, x)
      after = index_of(curve.pieces, :after, x)
      if index_of(curve.pieces, :before, x) != after {
        same_point_is_smooth(curve, joints[after - 1].at.value(), x, 0)
      }
    }
  }
}
