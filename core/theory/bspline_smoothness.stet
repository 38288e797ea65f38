// Why the pieces of a B-spline are as smooth as its knots promise. Nothing here runs.

part of bspline

// An entry of de Boor's triangle, as a polynomial.
spec fn BSpline.entry(self, level: Int, index: Int) -> Formula {
  opaque

  claim result.terms.size == max(level, 0) + 1

  if level <= 0 {
    coefficient = item(@coefficients, index)
    return Formula { terms: [coefficient.top], denominator: coefficient.bottom }
  }

  @entry(level - 1, index - 1)
    .glued(@entry(level - 1, index), @knot(index), @knot(index + @degree + 1 - level))
}

// Says whether an entry is in the triangle of some span that isn't empty.
spec fn BSpline.has_entry(self, level: Int, index: Int) -> Bool {
  0 <= level <= min(@degree, index)
    and index < @coefficients.size
    and not @knot(index + @degree + 1 - level).at_most(@knot(index))
}

proof fn entry_has_parents(form: BSpline, level: Int, index: Int) {
  require form.is_valid(), form.has_entry(level, index), level > 0
  claim form.has_entry(level - 1, index - 1) and form.has_entry(level - 1, index)
}

proof fn entry_has_value(form: BSpline, level: Int, index: Int, x: Ratio) {
  require form.is_valid(), form.has_entry(level, index)
  decreases level
  claim form.entry(level, index).value(x).same(form.blend(level, index, x))

  unfold form.entry(level, index)
  unfold form.blend(level, index, x)
  if level > 0 {
    left = form.entry(level - 1, index - 1)
    right = form.entry(level - 1, index)
    from = form.knot(index)
    to = form.knot(index + form.degree + 1 - level)
    share = ratio.ramp(from, to, x)
    entry_has_parents(form, level, index)
    entry_has_value(form, level - 1, index - 1, x)
    entry_has_value(form, level - 1, index, x)
    formula.gluing_blends_values(left, right, from, to, x)
    ratio.blends_are_same(
      left.value(x),
      form.blend(level - 1, index - 1, x),
      right.value(x),
      form.blend(level - 1, index, x),
      share,
    )
    ratio.same_is_transitive(
      form.entry(level, index).value(x),
      left.value(x).toward(right.value(x), share),
      form.blend(level, index, x),
    )
  }
}

// Fixing a point at one of an entry's two knots goes back up the triangle on that side.
proof fn fixing_gives_parent(form: BSpline, level: Int, index: Int) {
  spec entry = form.entry(level, index)

  require form.is_valid(), form.has_entry(level, index), level > 0
  decreases level

  claim entry.fixed(form.knot(index)).same(form.entry(level - 1, index - 1))
  claim entry.fixed(form.knot(index + form.degree + 1 - level)).same(form.entry(level - 1, index))

  left = form.entry(level - 1, index - 1)
  right = form.entry(level - 1, index)
  from = form.knot(index)
  to = form.knot(index + form.degree + 1 - level)
  if level > 1 {
    fixing_gives_parent(form, level - 1, index - 1)
    fixing_gives_parent(form, level - 1, index)
    formula.both_are_same_as(left.fixed(to), right.fixed(from), form.entry(level - 2, index - 1))
  }

  formula.gluing_is_undone(left, right, from, to)
}

// The triangles of two neighboring spans meet in one entry, once the knots between them are fixed.
proof fn entries_agree(form: BSpline, before: Int, after: Int, fixed: Int) {
  require form.is_valid(), form.are_neighbors(before, after)
  require 0 <= fixed <= after - before <= form.degree
  decreases after - before - fixed
  claim form.entry(form.degree - fixed, before).agrees(
    form.entry(form.degree - fixed, after - fixed),
    form.knot(after),
    form.degree - (after - before),
  )

  if fixed < after - before {
    level = form.degree - fixed
    order = form.degree - (after - before)
    x = form.knot(after)
    left = form.entry(level, before)
    right = form.entry(level, after - fixed)
    p = form.knot(before + 1 + fixed)
    q = form.knot(after - fixed)
    run_is_level(form.knots, before + 1, after, after - fixed)
    entries_agree(form, before, after, fixed + 1)
    fixing_gives_parent(form, level, before)
    fixing_gives_parent(form, level, after - fixed)
    formula.agreement_carries_over(
      left.fixed(p),
      form.entry(level - 1, before),
      right.fixed(q),
      form.entry(level - 1, after - fixed - 1),
      x,
      order,
    )
    formula.unfixing_keeps_agreement(left, right, p, q, x, order)
  }
}

// Says whether two spans aren't empty, and those between them are.
spec fn BSpline.are_neighbors(self, before: Int, after: Int) -> Bool {
  @degree <= before < after < @coefficients.size
    and @is_wide(before)
    and @is_wide(after)
    and @knot(before + 1).same(@knot(after))
}

proof fn neighbors_meet(form: BSpline, before: Int, after: Int, left: Piece, right: Piece) {
  require form.is_valid(), form.are_neighbors(before, after), right.start == form.knots[after]
  require form.is_blend(left.polynomial, form.degree, before)
  require form.is_blend(right.polynomial, form.degree, after)
  claim left.meets(right, form.degree - repeats(form.knots, right.start.value()))

  x = form.knot(after)
  run_repeats(form.knots, before + 1, after, x)
  if after - before <= form.degree {
    entries_agree(form, before, after, 0)
    piece_is_entry(form, before, left.polynomial)
    formula.agreement_carries_over(
      left.polynomial.formula(),
      form.entry(form.degree, before),
      right.polynomial.formula(),
      form.entry(form.degree, after),
      x,
      form.degree - (after - before),
    )
  }
}

proof fn piece_is_entry(form: BSpline, span: Int, polynomial: Polynomial) {
  require form.is_valid(),
    form.has_entry(form.degree, span),
    form.is_blend(polynomial, form.degree, span)
  claim polynomial.formula().same(form.entry(form.degree, span))

  entry = form.entry(form.degree, span)
  prove every x: Ratio { polynomial.formula().value(x).same(entry.value(x)) } by {
    entry_has_value(form, form.degree, span, x)
    ratio.same_is_transitive(polynomial.value(x), form.blend(form.degree, span, x), entry.value(x))
  }

  formula.same_values_same_terms(polynomial.formula(), entry)
}

proof fn run_is_level(knots: [Fraction], first: Int, last: Int, i: Int) {
  require in_order(knots), 0 <= first <= i <= last < knots.size
  require knots[first].value().same(knots[last].value())
  claim knots[i].value().same(knots[last].value())
}
