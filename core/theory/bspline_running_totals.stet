// Why running totals are the B-spline coefficients of an integral. Nothing here runs.

part of bspline

// `initial`, and the areas under the first `count` B-splines. Each area is the coefficient times
// the width of its knots, over degree + 1.
pub spec fn BSpline.total(self, initial: Fraction, count: Int) -> Ratio {
  opaque
  if count <= 0 {
    initial.value()
  } else {
    @total(initial, count - 1).plus(item(@coefficients, count - 1).times(@share(count - 1)))
  }
}

spec fn BSpline.share(self, index: Int) -> Ratio {
  @knot(index + @degree + 1).minus(@knot(index)).times(Ratio { top: 1, bottom: @degree + 1 })
}

// Says whether this form has the other's running totals, and one more knot at each end.
pub spec fn BSpline.is_integral_of(self, other: BSpline, initial: Fraction) -> Bool {
  @degree == other.degree + 1
    and other.knots.size > 0
    and @knots == [other.knots[0]] + other.knots + [other.knots[other.knots.size - 1]]
    and @coefficients.size == other.coefficients.size + 1
    and every i, coefficient in @coefficients { coefficient.value().same(other.total(initial, i)) }
}

proof fn total_grows(
  form: BSpline,
  initial: Fraction,
  i: Int,
  before: Ratio,
  width: Ratio,
  share: Ratio,
  area: Ratio,
  after: Ratio,
) {
  spec coefficient = item(form.coefficients, i)

  require i >= 0, before.same(form.total(initial, i))
  require width.same(form.knot(i + form.degree + 1).minus(form.knot(i)))
  require share.times(Ratio { top: form.degree + 1, bottom: 1 }).same(width)
  require area.same(coefficient.times(share)), after.same(before.plus(area))

  claim after.same(form.total(initial, i + 1))

  ratio.same_is_transitive(
    share.times(Ratio { top: form.degree + 1, bottom: 1 }),
    width,
    form.knot(i + form.degree + 1).minus(form.knot(i)),
  )
  ratio.sums_are_same(before, form.total(initial, i), area, coefficient.times(form.share(i)))
}

// The running totals of a curve's form describe the curve's integral.
pub proof fn integral_describes(
  form: BSpline,
  integral: Piecewise,
  slopes: BSpline,
  curve: Piecewise,
  initial: Fraction,
) {
  require slopes.has_blossoms_of(curve),
    suit(slopes.knots, slopes.degree, curve),
    is_clamped(slopes.knots, slopes.degree)
  require form.is_integral_of(slopes, initial)
  require integral.integrates(curve),
    integral.has_domain_of(curve),
    integral.is_continuous(),
    integral.fits_degree(form.degree)
  require integral.value(curve.pieces[0].start.value()).same(initial.value())
  claim form.describes(integral) and allow_for(form.knots, form.degree, integral)

  knots_suit_integral(form.knots, integral, slopes.knots, slopes.degree, curve)
  piecewise.starts_rise(curve.pieces, 0, curve.pieces.size - 1)
  ratio.same_is_both_ways(form.knot(form.degree), curve.pieces[0].start.value())
  ratio.same_is_both_ways(form.knot(form.coefficients.size), curve.end.value())
  prove form.is_valid()
  prove every i, coefficient in form.coefficients {
    coefficient.value().same(form.blossom_of(integral, i))
  } by {
    total_is_blossom(form, integral, slopes, curve, initial, i)
    ratio.same_is_transitive(
      coefficient.value(),
      slopes.total(initial, i),
      form.blossom_of(integral, i),
    )
  }

  blossoms_describe(form, integral)
}

// An integral is one order smoother than its curve, so it needs the same inner knots.
proof fn knots_suit_integral(
  more: [Fraction],
  integral: Piecewise,
  knots: [Fraction],
  degree: Int,
  curve: Piecewise,
) {
  require suit(knots, degree, curve), more == [knots[0]] + knots + [knots[knots.size - 1]]
  require integral.integrates(curve),
    integral.has_domain_of(curve),
    integral.is_continuous(),
    integral.fits_degree(degree + 1)
  claim suit(more, degree + 1, integral)

  prove every x: Ratio { integral.is_smooth_at(x, degree + 1 - repeats(more, x)) } by {
    inner_repeats(more, knots, x)
    piecewise.integral_is_smoother(integral, curve, x, degree - repeats(knots, x))
  }
}

proof fn inner_repeats(more: [Fraction], knots: [Fraction], x: Ratio) {
  require more.size == knots.size + 2, more[1..more.size - 1] == knots
  claim repeats(more, x) >= repeats(knots, x)

  prove repeats(more[..more.size - 1], x) >= repeats(more[1..more.size - 1], x)
}

proof fn total_is_blossom(
  form: BSpline,
  integral: Piecewise,
  slopes: BSpline,
  curve: Piecewise,
  initial: Fraction,
  count: Int,
) {
  require slopes.has_blossoms_of(curve),
    suit(slopes.knots, slopes.degree, curve),
    is_clamped(slopes.knots, slopes.degree)
  require form.is_integral_of(slopes, initial),
    form.is_valid(),
    allow_for(form.knots, form.degree, integral)
  require integral.integrates(curve),
    integral.value(curve.pieces[0].start.value()).same(initial.value())
  require 0 <= count < form.coefficients.size
  decreases count
  claim slopes.total(initial, count).same(form.blossom_of(integral, count))

  if count == 0 {
    first_blossom_is_value(
      integral,
      form.window(0, 0),
      slopes.knots[0],
      curve.pieces[0].start.value(),
    )
    ratio.same_is_transitive(
      initial.value(),
      integral.value(curve.pieces[0].start.value()),
      form.blossom_of(integral, 0),
    )
  } else {
    i = count - 1
    area = item(slopes.coefficients, i).times(slopes.share(i))
    total_is_blossom(form, integral, slopes, curve, initial, i)
    blossom_grows(form, integral, slopes, curve, initial, i)
    ratio.sums_are_same(slopes.total(initial, i), form.blossom_of(integral, i), area, area)
    ratio.same_is_transitive(
      slopes.total(initial, count),
      form.blossom_of(integral, i).plus(area),
      form.blossom_of(integral, count),
    )
  }
}

proof fn first_blossom_is_value(curve: Piecewise, points: [Fraction], knot: Fraction, x: Ratio) {
  require curve.fits_degree(points.size),
    knot.value().same(x),
    every point in points { point == knot }
  claim curve.polynomial(:after, knot.value()).formula().blossom(points).same(curve.value(x))

  index = piecewise.index_of(curve.pieces, :after, knot.value())
  piece = curve.pieces[index].polynomial
  whole = piece.formula().padded(points.size + 1)
  ratio.same_is_both_ways(knot.value(), x)
  piecewise.piece_holds(curve.pieces, index, :after, x)
  formula.fixing_at_x_keeps_value(whole, points, knot.value())
  prove whole.fixed_at_all(points).value(knot.value()) == piece.formula().blossom(points)
  formula.padding_keeps_value(piece.formula(), points.size + 1, knot.value())
  polynomial.same_point_same_value(piece, knot.value(), x)
  ratio.same_carries_over(
    whole.value(knot.value()),
    piece.formula().blossom(points),
    piece.value(knot.value()),
    piece.value(x),
  )
}

// Two neighboring coefficients are blossoms of one piece, at points that differ in just one knot.
proof fn blossom_grows(
  form: BSpline,
  integral: Piecewise,
  slopes: BSpline,
  curve: Piecewise,
  initial: Fraction,
  i: Int,
) {
  require slopes.has_blossoms_of(curve),
    curve.fits_degree(slopes.degree),
    is_clamped(slopes.knots, slopes.degree)
  require form.is_integral_of(slopes, initial),
    form.is_valid(),
    allow_for(form.knots, form.degree, integral)
  require integral.integrates(curve), 0 <= i < slopes.coefficients.size
  claim form.blossom_of(integral, i + 1)
    .same(form.blossom_of(integral, i).plus(item(slopes.coefficients, i).times(slopes.share(i))))

  knot = slopes.knot(i)
  prove form.knot(i + 1) == knot and form.knot(i + form.degree + 1) == slopes.knot(i + form.degree)
  prove form.knot(i).at_most(knot) and not form.knot(i + form.degree + 1).at_most(knot)
  first = piecewise.index_of(integral.pieces, :after, form.knot(i))
  index = piecewise.index_of(curve.pieces, :after, knot)
  piece = integral.pieces[index].polynomial.formula()
  slope = curve.pieces[index].polynomial.formula()
  piecewise.integral_piece_holds(integral, curve, index, :after, knot)
  if first > index { piecewise.starts_rise(integral.pieces, index + 1, first) }
  pieces_share_blossom(form, integral, i, first, index)

  inner = slopes.window(0, i)
  prove form.window(0, i) == slopes.knots[i..i + form.degree]
  prove form.window(0, i + 1) == slopes.knots[i + 1..i + form.degree + 1]
  prove form.window(0, i)[1..] == inner and form.window(0, i + 1)[..inner.size] == inner
  formula.blossom_moves_by_slope(piece, slope, form.window(0, i), form.window(0, i + 1))

  coefficient = item(slopes.coefficients, i)
  share = slopes.share(i)
  prove coefficient.same(slope.blossom(inner))
  ratio.sums_are_same(
    piece.blossom(form.window(0, i)),
    form.blossom_of(integral, i),
    slope.blossom(inner).times(share),
    coefficient.times(share),
  )
  ratio.same_is_transitive(
    form.blossom_of(integral, i + 1),
    piece.blossom(form.window(0, i)).plus(slope.blossom(inner).times(share)),
    form.blossom_of(integral, i).plus(coefficient.times(share)),
  )
}
