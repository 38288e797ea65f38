// One step of de Boor's algorithm, as it acts on polar forms. Nothing here runs.

part of formula

// The polynomial that goes from this one at `from` to the other at `to`.
pub spec fn Formula.glued(self, other: Formula, from: Ratio, to: Ratio) -> Formula {
  opaque

  require @terms.size == other.terms.size
  claim result.terms.size == @terms.size + 1
  claim result.denominator == @denominator * other.denominator * max(to.minus(from).top, 1)
  claim every i, term in result.terms {
    term
      == from.bottom * other.denominator * (to.top * @term(i) - to.bottom * @term(i - 1))
        + to.bottom * @denominator * (from.bottom * other.term(i - 1) - from.top * other.term(i))
  }

  Formula {
    terms: mixed(
      from.bottom * other.denominator,
      @times_line(to.top, -to.bottom),
      to.bottom * @denominator,
      other.times_line(-from.top, from.bottom),
    ),
    denominator: @denominator * other.denominator * max(to.minus(from).top, 1),
  }
}

// The terms, multiplied by level + slope · x.
spec fn Formula.times_line(self, level: Int, slope: Int) -> [Int] {
  opaque

  claim result.size == @terms.size + 1
  claim every i, term in result { term == level * @term(i) + slope * @term(i - 1) }

  range_list(0, @terms.size + 1).map(i => level * @term(i) + slope * @term(i - 1))
}

proof fn line_multiplies_sum(formula: Formula, level: Int, slope: Int, x: Ratio, count: Int) {
  require 0 <= count <= formula.terms.size
  decreases count
  claim sum_at(formula.times_line(level, slope)[..count + 1], x)
    == (level * x.bottom + slope * x.top) * sum_at(formula.terms[..count], x)
      + level * formula.term(count) * x.top.power(count)

  if count > 0 { line_multiplies_sum(formula, level, slope, x, count - 1) }
}

pub proof fn gluing_blends_values(a: Formula, b: Formula, from: Ratio, to: Ratio, x: Ratio) {
  require a.terms.size == b.terms.size, a.terms.size > 0, not to.at_most(from)
  claim a.glued(b, from, to).value(x).same(a.value(x).toward(b.value(x), ratio.ramp(from, to, x)))

  size = a.terms.size
  glued = a.glued(b, from, to)
  falling = a.times_line(to.top, -to.bottom)
  rising = b.times_line(-from.top, from.bottom)
  prove to.minus(from).top > 0
  sums_are_linear(
    glued.terms,
    from.bottom * b.denominator,
    falling,
    to.bottom * a.denominator,
    rising,
    x,
  )
  line_multiplies_sum(a, to.top, -to.bottom, x, size)
  line_multiplies_sum(b, -from.top, from.bottom, x, size)
  prove sum_at(falling, x) == to.minus(x).top * a.value(x).top
  prove sum_at(rising, x) == x.minus(from).top * b.value(x).top

  common = a.denominator * b.denominator * x.bottom.power(size - 1)
  left = Ratio { top: a.value(x).top * b.denominator * from.bottom, bottom: common * from.bottom }
  right = Ratio { top: b.value(x).top * a.denominator * to.bottom, bottom: common * to.bottom }
  share = ratio.ramp(from, to, x)
  ratio.blend_over_common_bottom(left, right, from, to, x, common, glued.value(x))
  ratio.blends_are_same(left, a.value(x), right, b.value(x), share)
  ratio.same_is_transitive(
    glued.value(x),
    left.toward(right, share),
    a.value(x).toward(b.value(x), share),
  )
}

// If the two sides share a polar form, fixing a point at either end gives back that side.
pub proof fn gluing_is_undone(a: Formula, b: Formula, from: Ratio, to: Ratio) {
  require a.terms.size == b.terms.size, a.terms.size > 0, not to.at_most(from)
  require a.fixed(to).same(b.fixed(from))
  claim a.glued(b, from, to).fixed(from).same(a) and a.glued(b, from, to).fixed(to).same(b)

  size = a.terms.size
  width = to.minus(from).top
  glued = a.glued(b, from, to)
  prove every i in -1..size { mismatch(a, b, from, to, i) == 0 } by {
    if 0 <= i < size - 1 { shared_form_has_no_mismatch(a, b, from, to, i) }
  }

  prove every i in 0..size {
    glued.fixed(from).terms[i] == a.terms[i] * (b.denominator * width * from.bottom * size)
      and glued.fixed(to).terms[i] == b.terms[i] * (a.denominator * width * to.bottom * size)
  } by {
    glued_term(a, b, from, to, i)
  }

  expanding_keeps_terms(a, glued.fixed(from), b.denominator * width * from.bottom * size)
  expanding_keeps_terms(b, glued.fixed(to), a.denominator * width * to.bottom * size)
}

// How a term of a.fixed(to) differs from that of b.fixed(from), over one denominator.
spec fn mismatch(a: Formula, b: Formula, from: Ratio, to: Ratio, i: Int) -> Int {
  rest = a.terms.size - 1 - i
  from.bottom * b.denominator * (rest * to.bottom * a.term(i) + (i + 1) * to.top * a.term(i + 1))
    - to.bottom * a.denominator * (
      rest * from.bottom * b.term(i) + (i + 1) * from.top * b.term(i + 1)
    )
}

proof fn shared_form_has_no_mismatch(a: Formula, b: Formula, from: Ratio, to: Ratio, i: Int) {
  require a.terms.size == b.terms.size, 0 <= i < a.terms.size - 1, a.fixed(to).same(b.fixed(from))
  claim mismatch(a, b, from, to, i) == 0

  prove a.fixed(to).term(i) * b.fixed(from).denominator
    == b.fixed(from).term(i) * a.fixed(to).denominator
  prove mismatch(a, b, from, to, i) * (a.terms.size - 1) == 0
}

proof fn glued_term(a: Formula, b: Formula, from: Ratio, to: Ratio, i: Int) {
  spec size = a.terms.size
  spec width = to.minus(from).top

  require size == b.terms.size, 0 <= i < size

  claim a.glued(b, from, to).fixed(from).terms[i]
    == a.term(i) * (b.denominator * width * from.bottom * size)
      + from.top * mismatch(a, b, from, to, i)
      - from.bottom * mismatch(a, b, from, to, i - 1)
  claim a.glued(b, from, to).fixed(to).terms[i]
    == b.term(i) * (a.denominator * width * to.bottom * size)
      + to.top * mismatch(a, b, from, to, i)
      - to.bottom * mismatch(a, b, from, to, i - 1)
}

proof fn expanding_keeps_terms(formula: Formula, expanded: Formula, factor: Int) {
  require expanded.terms.size == formula.terms.size
  require expanded.denominator == formula.denominator * factor
  require every i, term in formula.terms { expanded.terms[i] == term * factor }
  claim expanded.same(formula)
}

// Fixing a point at x loses nothing about the derivatives there, apart from the highest.
pub proof fn unfixing_keeps_agreement(
  a: Formula,
  b: Formula,
  p: Ratio,
  q: Ratio,
  x: Ratio,
  order: Int,
) {
  require a.terms.size == b.terms.size, order < a.terms.size - 1, p.same(x), q.same(x)
  require a.fixed(p).agrees(b.fixed(q), x, order)
  claim a.agrees(b, x, order)

  degree = a.terms.size - 1
  prove every k in 0..order + 1 { a.derived(k).value(x).same(b.derived(k).value(x)) } by {
    left = leaned(a.derived(k).value(x), a.derived(k + 1).value(x), p.minus(x), degree - k, degree)
    right = leaned(b.derived(k).value(x), b.derived(k + 1).value(x), q.minus(x), degree - k, degree)
    fixed_derivative(a, p, x, k)
    fixed_derivative(b, q, x, k)
    ratio.same_carries_over(
      a.fixed(p).derived(k).value(x),
      left,
      b.fixed(q).derived(k).value(x),
      right,
    )
    upright_values_are_same(
      a.derived(k).value(x),
      b.derived(k).value(x),
      a.derived(k + 1).value(x),
      b.derived(k + 1).value(x),
      p.minus(x),
      q.minus(x),
      degree - k,
      degree,
    )
  }
}

proof fn upright_values_are_same(
  a: Ratio,
  b: Ratio,
  a_slope: Ratio,
  b_slope: Ratio,
  a_offset: Ratio,
  b_offset: Ratio,
  weight: Int,
  degree: Int,
) {
  require degree > 0, weight > 0, a_offset.top == 0, b_offset.top == 0
  require leaned(a, a_slope, a_offset, weight, degree)
    .same(leaned(b, b_slope, b_offset, weight, degree))
  claim a.same(b)

  share = Ratio { top: weight, bottom: degree }
  ratio.same_carries_over(
    a.times(share),
    leaned(a, a_slope, a_offset, weight, degree),
    b.times(share),
    leaned(b, b_slope, b_offset, weight, degree),
  )
  ratio.common_factor_cancels(a, b, weight * degree)
}
