// Why the blossoms of a curve's pieces are its B-spline coefficients. Nothing here runs.

part of bspline

// The inner knots of an entry of de Boor's triangle. At level 0, they're a coefficient's.
spec fn BSpline.window(self, level: Int, index: Int) -> [Fraction] {
  require 0 <= level <= @degree, 0 <= index, index + @degree < @knots.size

  @knots[index + 1..index + @degree + 1 - level]
}

spec fn BSpline.blossom_of(self, curve: Piecewise, index: Int) -> Ratio {
  require 0 <= index, index + @degree < @knots.size

  curve.polynomial(:after, @knot(index)).formula().blossom(@window(0, index))
}

pub spec fn BSpline.has_blossoms_of(self, curve: Piecewise) -> Bool {
  @knots.size == @coefficients.size + @degree + 1
    and every i, coefficient in @coefficients { coefficient.value().same(@blossom_of(curve, i)) }
}

proof fn blossoms_describe(form: BSpline, curve: Piecewise) {
  require form.has_blossoms_of(curve), suit(form.knots, form.degree, curve)
  claim form.describes(curve)

  start = curve.pieces[0].start.value()
  end = curve.end.value()
  piecewise.starts_rise(curve.pieces, 0, curve.pieces.size - 1)
  ratio.same_is_both_ways(form.knot(form.degree), start)
  ratio.same_is_both_ways(form.knot(form.coefficients.size), end)
  prove form.is_valid()
  prove every x: Ratio {
    if x.is_between(start, end) { curve.value(x).same(form.value(x)) }
  } by {
    blossoms_give_value(form, curve, x)
  }
}

proof fn blossoms_give_value(form: BSpline, curve: Piecewise, x: Ratio) {
  require form.is_valid(), form.has_blossoms_of(curve), allow_for(form.knots, form.degree, curve)
  require form.knot(form.degree).at_most(x), curve.pieces[0].start.value().at_most(x)
  require curve.end.value().at_most(form.knot(form.coefficients.size))
  claim curve.value(x).same(form.value(x))

  span = form.span_at(x, form.coefficients.size)
  index = piecewise.index_of(curve.pieces, :after, x)
  piece = curve.pieces[index].polynomial.formula()
  span_holds(form, x, form.coefficients.size)
  prove not form.knot(span + 1).at_most(curve.pieces[index].start.value())
  prove every i in span - form.degree..span + 1 {
    item(form.coefficients, i).same(piece.blossom(form.window(0, i)))
  } by {
    first = piecewise.index_of(curve.pieces, :after, form.knot(i))
    prove form.knot(i).at_most(x) and form.knot(span + 1).at_most(form.knot(i + form.degree + 1))
    if first > index { piecewise.starts_rise(curve.pieces, index + 1, first) }
    pieces_share_blossom(form, curve, i, first, index)
    ratio.same_is_transitive(
      item(form.coefficients, i),
      curve.pieces[first].polynomial.formula().blossom(form.window(0, i)),
      piece.blossom(form.window(0, i)),
    )
  }

  blend_of_blossoms(form, piece, form.degree, span, x)
  prove form.value(x).same(piece.padded(form.degree + 1).value(x))
  formula.padding_keeps_value(piece, form.degree + 1, x)
}

proof fn span_holds(form: BSpline, x: Ratio, count: Int) {
  spec span = form.span_at(x, count)

  require form.is_valid(),
    form.knot(form.degree).at_most(x),
    form.degree <= count <= form.coefficients.size
  decreases count

  claim form.knot(count).at_most(form.knot(form.degree))
    or (form.degree <= span < count
      and form.is_wide(span)
      and form.knot(span).at_most(x)
      and (not form.knot(span + 1).at_most(x) or form.knot(count).at_most(form.knot(span + 1))))

  if count > form.degree { span_holds(form, x, count - 1) }
}

// The pieces that a coefficient acts on all have the same blossom at its inner knots.
proof fn pieces_share_blossom(form: BSpline, curve: Piecewise, i: Int, first: Int, last: Int) {
  require form.is_valid(),
    allow_for(form.knots, form.degree, curve),
    0 <= i < form.coefficients.size
  require 0 <= first <= last < curve.pieces.size
  require first == last or not curve.pieces[first + 1].start.value().at_most(form.knot(i))
  require first == last
    or not form.knot(i + form.degree + 1).at_most(curve.pieces[last].start.value())
  decreases last
  claim curve.pieces[first].polynomial.formula()
    .blossom(form.window(0, i))
    .same(curve.pieces[last].polynomial.formula().blossom(form.window(0, i)))

  if first < last {
    window = form.window(0, i)
    joint = curve.pieces[last].start.value()
    before = curve.pieces[last - 1].polynomial.formula()
    after = curve.pieces[last].polynomial.formula()
    piecewise.starts_rise(curve.pieces, first + 1, last)
    pieces_share_blossom(form, curve, i, first, last - 1)
    repeats_lie_between(form.knots, i, i + form.degree + 1, joint)
    piecewise.piece_holds(curve.pieces, last - 1, :before, joint)
    piecewise.piece_holds(curve.pieces, last, :after, joint)
    prove curve.is_smooth_at(joint, form.degree - repeats(form.knots, joint))
    formula.smooth_joint_shares_blossom(before, after, window, joint)
    ratio.same_is_transitive(
      curve.pieces[first].polynomial.formula().blossom(window),
      before.blossom(window),
      after.blossom(window),
    )
  }
}

proof fn repeats_lie_between(knots: [Fraction], low: Int, high: Int, x: Ratio) {
  require in_order(knots), 0 <= low < high < knots.size
  require not x.at_most(knots[low].value()), not knots[high].value().at_most(x)
  claim repeats(knots[low + 1..high], x) == repeats(knots, x)

  prove every i, knot in knots {
    if knot.value().same(x) { low < i < high }
  } by {
    ratio.same_is_both_ways(knot.value(), x)
  }

  prove repeats(knots[..low + 1], x) == 0 and repeats(knots[high..], x) == 0
}

// Each level of de Boor's triangle puts x in place of one more of the blossom's knots.
proof fn blend_of_blossoms(form: BSpline, piece: Formula, level: Int, index: Int, x: Ratio) {
  require form.is_valid(), form.has_entry(level, index)
  require every i in index - level..index + 1 {
    item(form.coefficients, i).same(piece.blossom(form.window(0, i)))
  }

  decreases level
  claim form.blend(level, index, x)
    .same(piece.padded(form.degree + 1).fixed_at_all(form.window(level, index)).value(x))

  whole = piece.padded(form.degree + 1)
  inner = whole.fixed_at_all(form.window(level, index))
  if level == 0 {
    prove inner.value(x) == piece.blossom(form.window(0, index))
  } else {
    from = form.knot(index)
    to = form.knot(index + form.degree + 1 - level)
    share = ratio.ramp(from, to, x)
    blend_of_blossoms(form, piece, level - 1, index - 1, x)
    blend_of_blossoms(form, piece, level - 1, index, x)
    formula.first_point_can_be_last(whole, form.window(level - 1, index - 1))
    prove form.window(level - 1, index - 1)[1..] == form.window(level, index)
    prove form.window(level - 1, index)[..form.degree - level] == form.window(level, index)
    formula.value_is_blend(inner, from, to, x)
    ratio.blends_are_same(
      form.blend(level - 1, index - 1, x),
      inner.fixed(from).value(x),
      form.blend(level - 1, index, x),
      inner.fixed(to).value(x),
      share,
    )
    ratio.same_is_transitive(
      form.blend(level, index, x),
      inner.fixed(from).value(x).toward(inner.fixed(to).value(x), share),
      inner.value(x),
    )
  }
}
