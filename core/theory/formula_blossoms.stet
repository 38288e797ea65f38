// The polar form, or blossom, of a polynomial of degree n. It takes n points, is symmetric, is
// linear in each point, and equals the polynomial where they coincide. Nothing here runs.

part of formula

// Fixes one of the polar form's points, which leaves a polynomial with one term fewer.
pub spec fn Formula.fixed(self, point: Ratio) -> Formula {
  opaque

  claim result.terms.size == max(@terms.size - 1, 0)
  claim result.denominator == @denominator * point.bottom * max(@terms.size - 1, 1)
  claim every i, term in result.terms {
    term == (@terms.size - 1 - i) * point.bottom * @terms[i] + (i + 1) * point.top * @terms[i + 1]
  }

  degree = @terms.size - 1
  Formula {
    terms: range_list(0, degree)
      .map(i => (degree - i) * point.bottom * @terms[i] + (i + 1) * point.top * @terms[i + 1]),
    denominator: @denominator * point.bottom * max(degree, 1),
  }
}

pub spec fn Formula.fixed_at_all(self, points: [Fraction]) -> Formula {
  claim result.terms.size == max(@terms.size - points.size, 0)

  if points.size == 0 { return self }
  last = points.size - 1
  @fixed_at_all(points[..last]).fixed(points[last].value())
}

// With every point fixed, just a constant is left.
pub spec fn Formula.blossom(self, points: [Fraction]) -> Ratio {
  constant = @padded(points.size + 1).fixed_at_all(points)
  Ratio { top: constant.terms[0], bottom: constant.denominator }
}

proof fn fixing_commutes(formula: Formula, p: Ratio, q: Ratio) {
  claim formula.fixed(p).fixed(q) == formula.fixed(q).fixed(p)
}

pub proof fn first_point_can_be_last(formula: Formula, points: [Fraction]) {
  require points.size > 0
  decreases points.size
  claim formula.fixed_at_all(points) == formula.fixed_at_all(points[1..]).fixed(points[0].value())

  last = points.size - 1
  if last > 0 {
    first_point_can_be_last(formula, points[..last])
    fixing_commutes(
      formula.fixed_at_all(points[..last][1..]),
      points[0].value(),
      points[last].value(),
    )
  }
}

// Euler's identity, for the first `count` terms.
proof fn fixed_part(formula: Formula, point: Ratio, x: Ratio, count: Int) {
  spec degree = formula.terms.size - 1

  require 0 <= count <= degree
  decreases count

  claim sum_at(formula.fixed(point).terms[..count], x) * x.bottom
    == point.bottom * (
      degree * sum_at(formula.terms[..count], x) * x.bottom
        + count * formula.terms[count] * x.top.power(count)
    ) + point.minus(x).top * sum_at(formula.derivative().terms[..count], x)

  if count > 0 { fixed_part(formula, point, x, count - 1) }
}

proof fn fixed_sum(formula: Formula, point: Ratio, x: Ratio) {
  require formula.terms.size > 0
  claim sum_at(formula.fixed(point).terms, x) * x.bottom
    == point.bottom * (formula.terms.size - 1) * sum_at(formula.terms, x)
      + point.minus(x).top * sum_at(formula.derivative().terms, x)

  degree = formula.terms.size - 1
  fixed_part(formula, point, x, degree)
}

// value + (point - x) · slope / degree, with `weight` of the degree's shares of the value.
spec fn leaned(value: Ratio, slope: Ratio, offset: Ratio, weight: Int, degree: Int) -> Ratio {
  require degree > 0

  value.times(Ratio { top: weight, bottom: 1 })
    .plus(slope.times(offset))
    .times(Ratio { top: 1, bottom: degree })
}

proof fn derivative_commutes(formula: Formula, point: Ratio, order: Int) {
  decreases order
  claim formula.fixed(point).derived(order).terms == formula.derived(order).fixed(point).terms

  if order > 0 {
    derivative_commutes(formula, point, order - 1)
    lower = formula.derived(order - 1)
    prove every i in 0..lower.terms.size - 2 {
      (i + 1) * lower.fixed(point).terms[i + 1] == lower.derivative().fixed(point).terms[i]
    }
  }
}

// Fixing a point gives each derivative at x from two of the polynomial's own.
proof fn fixed_derivative(formula: Formula, point: Ratio, x: Ratio, order: Int) {
  spec degree = formula.terms.size - 1

  require 0 <= order < degree

  claim formula.fixed(point)
    .derived(order)
    .value(x)
    .same(
      leaned(
        formula.derived(order).value(x),
        formula.derived(order + 1).value(x),
        point.minus(x),
        degree - order,
        degree,
      )
    )

  derived = formula.derived(order)
  left = degree - order
  derivative_commutes(formula, point, order)
  fixed_sum(derived, point, x)
  prove x.bottom.power(left) == x.bottom * x.bottom.power(left - 1)
  denominators_cancel(
    formula.fixed(point).derived(order).value(x),
    derived.value(x),
    derived.slope(x),
    point,
    x,
    left,
    degree,
  )
}

proof fn denominators_cancel(
  fixed: Ratio,
  value: Ratio,
  slope: Ratio,
  point: Ratio,
  x: Ratio,
  weight: Int,
  degree: Int,
) {
  require degree > 0, value.bottom == slope.bottom * x.bottom
  require fixed.bottom == slope.bottom * point.bottom * degree
  require fixed.top * x.bottom == point.bottom * weight * value.top + point.minus(x).top * slope.top
  claim fixed.same(leaned(value, slope, point.minus(x), weight, degree))

  ratio.expanding_keeps_value(
    fixed,
    leaned(value, slope, point.minus(x), weight, degree),
    slope.bottom * x.bottom * x.bottom,
  )
}

// The polar form is linear in each point, and equals the polynomial where they coincide.
pub proof fn value_is_blend(formula: Formula, from: Ratio, to: Ratio, x: Ratio) {
  require formula.terms.size > 1, not to.at_most(from)
  claim formula.value(x)
    .same(formula.fixed(from).value(x).toward(formula.fixed(to).value(x), ratio.ramp(from, to, x)))

  degree = formula.terms.size - 1
  value = formula.value(x)
  slope = formula.slope(x)
  left = formula.fixed(from).value(x)
  right = formula.fixed(to).value(x)
  share = ratio.ramp(from, to, x)
  fixed_sum(formula, from, x)
  fixed_sum(formula, to, x)
  prove value.bottom == slope.bottom * x.bottom
  prove left.bottom == slope.bottom * degree * from.bottom
    and right.bottom == slope.bottom * degree * to.bottom
  slopes_cancel(value, slope, left, right, from, to, x, degree)
}

proof fn slopes_cancel(
  value: Ratio,
  slope: Ratio,
  left: Ratio,
  right: Ratio,
  from: Ratio,
  to: Ratio,
  x: Ratio,
  degree: Int,
) {
  require degree > 0, to.minus(from).top > 0, value.bottom == slope.bottom * x.bottom
  require left.bottom == slope.bottom * degree * from.bottom,
    right.bottom == slope.bottom * degree * to.bottom
  require left.top * x.bottom == from.bottom * degree * value.top + from.minus(x).top * slope.top
  require right.top * x.bottom == to.bottom * degree * value.top + to.minus(x).top * slope.top
  claim value.same(left.toward(right, ratio.ramp(from, to, x)))

  width = to.minus(from).top
  top = to.minus(x).top * left.top + x.minus(from).top * right.top
  prove top * x.bottom == degree * width * value.top * x.bottom
  blend = Ratio { top, bottom: slope.bottom * degree * x.bottom * width }
  ratio.blend_over_common_bottom(left, right, from, to, x, slope.bottom * degree, blend)
  ratio.same_is_transitive(value, blend, left.toward(right, ratio.ramp(from, to, x)))
}

// Fixing a point costs one order of agreement at x, unless the point is x.
proof fn fixing_keeps_agreement(a: Formula, b: Formula, point: Ratio, x: Ratio, order: Int) {
  require a.terms.size == b.terms.size, a.agrees(b, x, order)
  claim a.fixed(point).agrees(b.fixed(point), x, if point.same(x) { order } else { order - 1 })

  degree = a.terms.size - 1
  offset = point.minus(x)
  prove every k in 0..if point.same(x) { order + 1 } else { order } {
    a.fixed(point).derived(k).value(x).same(b.fixed(point).derived(k).value(x))
  } by {
    if k < degree {
      fixed_derivative(a, point, x, k)
      fixed_derivative(b, point, x, k)
      leanings_are_same(
        a.derived(k).value(x),
        b.derived(k).value(x),
        a.derived(k + 1).value(x),
        b.derived(k + 1).value(x),
        offset,
        degree - k,
        degree,
      )
      ratio.same_carries_over(
        a.fixed(point).derived(k).value(x),
        leaned(a.derived(k).value(x), a.derived(k + 1).value(x), offset, degree - k, degree),
        b.fixed(point).derived(k).value(x),
        leaned(b.derived(k).value(x), b.derived(k + 1).value(x), offset, degree - k, degree),
      )
    }
  }
}

proof fn leanings_are_same(
  a: Ratio,
  b: Ratio,
  a_slope: Ratio,
  b_slope: Ratio,
  offset: Ratio,
  weight: Int,
  degree: Int,
) {
  require degree > 0, a.same(b), offset.top == 0 or a_slope.same(b_slope)
  claim leaned(a, a_slope, offset, weight, degree).same(leaned(b, b_slope, offset, weight, degree))

  factor = Ratio { top: weight, bottom: 1 }
  share = Ratio { top: 1, bottom: degree }
  ratio.products_are_same(
    a.times(factor).plus(a_slope.times(offset)),
    b.times(factor).plus(b_slope.times(offset)),
    share,
    share,
  )
}

proof fn fixing_all_keeps_agreement(
  a: Formula,
  b: Formula,
  points: [Fraction],
  x: Ratio,
  order: Int,
) {
  require a.terms.size == b.terms.size, a.agrees(b, x, order)
  decreases points.size
  claim a.fixed_at_all(points)
    .agrees(b.fixed_at_all(points), x, order - points.size + repeats(points, x))

  last = points.size - 1
  if last >= 0 {
    fixing_all_keeps_agreement(a, b, points[..last], x, order)
    fixing_keeps_agreement(
      a.fixed_at_all(points[..last]),
      b.fixed_at_all(points[..last]),
      points[last].value(),
      x,
      order - last + repeats(points[..last], x),
    )
  }
}

// Two polynomials that meet smoothly at x have the same blossom at points that repeat x often
// enough.
pub proof fn smooth_joint_shares_blossom(a: Formula, b: Formula, points: [Fraction], x: Ratio) {
  require a.terms.size <= points.size + 1, b.terms.size <= points.size + 1
  require a.agrees(b, x, points.size - repeats(points, x))
  claim a.blossom(points).same(b.blossom(points))

  left = a.padded(points.size + 1)
  right = b.padded(points.size + 1)
  prove a.same(left) by { unfold a.same(left) }
  prove b.same(right) by { unfold b.same(right) }
  agreement_carries_over(a, left, b, right, x, points.size - repeats(points, x))
  fixing_all_keeps_agreement(left, right, points, x, points.size - repeats(points, x))
  prove left.fixed_at_all(points)
    .derived(0)
    .value(x)
    .same(right.fixed_at_all(points).derived(0).value(x))
  prove left.fixed_at_all(points).value(x) == a.blossom(points)
  prove right.fixed_at_all(points).value(x) == b.blossom(points)
}

// Fixing points at x leaves the value at x as it was.
pub proof fn fixing_at_x_keeps_value(formula: Formula, points: [Fraction], x: Ratio) {
  require points.size < formula.terms.size, every point in points { point.value() == x }
  decreases points.size
  claim formula.fixed_at_all(points).value(x).same(formula.value(x))

  last = points.size - 1
  if last >= 0 {
    before = formula.fixed_at_all(points[..last])
    degree = before.terms.size - 1
    fixing_at_x_keeps_value(formula, points[..last], x)
    fixed_sum(before, x, x)
    prove x.bottom.power(degree) == x.bottom * x.bottom.power(degree - 1)
    ratio.same_is_transitive(before.fixed(x).value(x), before.value(x), formula.value(x))
  }
}

// Fixing points commutes with the derivative, but for a factor.
proof fn derivative_commutes_with_all(formula: Formula, points: [Fraction]) {
  spec degree = formula.terms.size - 1

  require points.size < degree
  decreases points.size

  claim formula.fixed_at_all(points).derivative().terms
    == formula.derivative().fixed_at_all(points).terms
  claim formula.fixed_at_all(points).denominator * (degree - points.size)
    == formula.derivative().fixed_at_all(points).denominator * degree

  last = points.size - 1
  if last >= 0 {
    before = formula.fixed_at_all(points[..last])
    slope = formula.derivative().fixed_at_all(points[..last])
    point = points[last].value()
    derivative_commutes_with_all(formula, points[..last])
    derivative_commutes(before, point, 1)
    prove before.derivative().fixed(point).terms == slope.fixed(point).terms
  }
}

// Swapping one point for another moves a blossom by that of the slope at the other points.
pub proof fn blossom_moves_by_slope(
  formula: Formula,
  slope: Formula,
  from: [Fraction],
  to: [Fraction],
) {
  spec degree = from.size

  require degree > 0, to.size == degree, from[1..] == to[..degree - 1]
  require formula.terms.size <= degree + 1,
    slope.terms.size <= degree,
    formula.derivative().same(slope)

  claim formula.blossom(to)
    .same(
      formula.blossom(from)
        .plus(
          slope.blossom(from[1..]).times(to[degree - 1].value()
            .minus(from[0].value())
            .times(Ratio { top: 1, bottom: degree }))
        )
    )

  inner = from[1..]
  whole = formula.padded(degree + 1)
  line = whole.fixed_at_all(inner)
  a = from[0].value()
  b = to[degree - 1].value()
  share = b.minus(a).times(Ratio { top: 1, bottom: degree })
  own = formula.derivative().blossom(inner)
  first_point_can_be_last(whole, from)
  derivative_commutes_with_all(whole, inner)
  prove every i in 0..degree {
    whole.derivative().terms[i] == formula.derivative().padded(degree).terms[i]
  }

  prove whole.derivative() == formula.derivative().padded(degree)
  prove own.top == line.terms[1] and line.denominator == own.bottom * degree
  prove whole.fixed_at_all(to) == line.fixed(b)
  line_moves_by_slope(formula.blossom(from), formula.blossom(to), line.terms[0], own, a, b, degree)

  agreement_carries_over(
    formula.derivative(),
    slope,
    slope,
    slope,
    a,
    inner.size - repeats(inner, a),
  )
  smooth_joint_shares_blossom(formula.derivative(), slope, inner, a)
  ratio.products_are_same(own, slope.blossom(inner), share, share)
  ratio.sums_are_same(
    formula.blossom(from),
    formula.blossom(from),
    own.times(share),
    slope.blossom(inner).times(share),
  )
  ratio.same_is_transitive(
    formula.blossom(to),
    formula.blossom(from).plus(own.times(share)),
    formula.blossom(from).plus(slope.blossom(inner).times(share)),
  )
}

proof fn line_moves_by_slope(
  at_a: Ratio,
  at_b: Ratio,
  constant: Int,
  slope: Ratio,
  a: Ratio,
  b: Ratio,
  degree: Int,
) {
  require degree > 0
  require at_a.top == a.bottom * constant + a.top * slope.top,
    at_a.bottom == slope.bottom * degree * a.bottom
  require at_b.top == b.bottom * constant + b.top * slope.top,
    at_b.bottom == slope.bottom * degree * b.bottom
  claim at_b.same(at_a.plus(slope.times(b.minus(a).times(Ratio { top: 1, bottom: degree }))))

  ratio.expanding_keeps_value(
    at_b,
    at_a.plus(slope.times(b.minus(a).times(Ratio { top: 1, bottom: degree }))),
    slope.bottom * degree * a.bottom * a.bottom,
  )
}
