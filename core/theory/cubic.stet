// Cubics that are given by their values and slopes at two points, and when one never turns back.
// Nothing here runs.

import ./formula { Formula }
import ./ratio { Ratio }

// A cubic's value at n/d, times d³ and its denominator.
pub spec fn height(cubic: Formula, n: Int, d: Int) -> Int {
  cubic.term(0) * d * d * d
    + cubic.term(1) * n * d * d
    + cubic.term(2) * n * n * d
    + cubic.term(3) * n * n * n
}

// A cubic's slope at n/d, times d² and its denominator.
pub spec fn steepness(cubic: Formula, n: Int, d: Int) -> Int {
  cubic.term(1) * d * d + 2 * cubic.term(2) * n * d + 3 * cubic.term(3) * n * n
}

pub proof fn written_out(cubic: Formula, x: Ratio) {
  require cubic.terms.size == 4
  claim cubic.value(x) == Ratio {
    top: height(cubic, x.top, x.bottom),
    bottom: cubic.denominator * x.bottom * x.bottom * x.bottom,
  }

  claim cubic.slope(x) == Ratio {
    top: steepness(cubic, x.top, x.bottom),
    bottom: cubic.denominator * x.bottom * x.bottom,
  }

  prove formula.sum_at(cubic.terms, x) == height(cubic, x.top, x.bottom)
  prove formula.sum_at(cubic.derivative().terms, x) == steepness(cubic, x.top, x.bottom)
}

// Says whether a slope is between zero and three times a line's.
pub spec fn is_gentle(slope: Ratio, line: Ratio) -> Bool {
  opaque
  own = slope.top * line.bottom
  most = 3 * line.top * slope.bottom
  0 <= own <= most or most <= own <= 0
}

// Says whether the quadratic with these Bernstein coefficients is at least zero over its stretch.
pub spec fn stays_up(first: Int, middle: Int, last: Int) -> Bool {
  first >= 0 and last >= 0 and (middle >= 0 or middle * middle <= first * last)
}

spec fn whole_slopes_suit(first: Int, last: Int, line: Int) -> Bool {
  middle = 3 * line - first - last
  if line < 0 { stays_up(-first, -middle, -last) } else { stays_up(first, middle, last) }
}

// Says whether a cubic with these slopes at the ends of a line keeps to that line's direction.
pub spec fn slopes_suit(first: Ratio, last: Ratio, line: Ratio) -> Bool {
  opaque
  whole_slopes_suit(
    first.top * last.bottom * line.bottom,
    last.top * first.bottom * line.bottom,
    line.top * first.bottom * last.bottom,
  )
}

// Says whether the line through (x0, y0) and (x1, y1) has this slope.
pub spec fn is_secant(line: Ratio, x0: Ratio, y0: Ratio, x1: Ratio, y1: Ratio) -> Bool {
  line.times(x1.minus(x0)).same(y1.minus(y0))
}

// Says whether four numbers never fall, or never rise.
pub spec fn go_one_way(a: Ratio, b: Ratio, c: Ratio, d: Ratio) -> Bool {
  opaque
  (a.at_most(b) and b.at_most(c) and c.at_most(d))
    or (d.at_most(c) and c.at_most(b) and b.at_most(a))
}

// The slope is a quadratic with the Bernstein coefficients first, middle and last.
proof fn quadratic_keeps_sign(first: Int, middle: Int, last: Int, n: Int, d: Int) {
  require stays_up(first, middle, last), n >= 0, d >= 0
  claim first * d * d + 2 * middle * n * d + last * n * n >= 0

  if middle < 0 {
    // Times `first`, it's the sum of these two products.
    prove first > 0
    mul_nonnegative(first * last - middle * middle, n * n)  // The first of the two.
    prove (first * d + middle * n) * (first * d + middle * n) >= 0
  }
}

proof fn whole_slope_keeps_sign(k1: Int, k2: Int, k3: Int, a: Int, b: Int, x: Int) {
  spec first = k1 + 2 * k2 * a + 3 * k3 * a * a
  spec last = k1 + 2 * k2 * b + 3 * k3 * b * b
  spec middle = k1 + k2 * (a + b) + 3 * k3 * a * b

  require a < b, a <= x <= b, stays_up(first, middle, last)

  claim k1 + 2 * k2 * x + 3 * k3 * x * x >= 0

  quadratic_keeps_sign(first, middle, last, x - a, b - x)
}

// By Simpson's rule, a cubic's rise is a weighted sum of three of its slopes.
proof fn whole_cubic_rises(k1: Int, k2: Int, k3: Int, a: Int, b: Int, u: Int, v: Int) {
  spec first = k1 + 2 * k2 * a + 3 * k3 * a * a
  spec last = k1 + 2 * k2 * b + 3 * k3 * b * b
  spec line = k1 + k2 * (a + b) + k3 * (a * a + a * b + b * b)

  require a < b, a <= u <= v <= b, stays_up(first, 3 * line - first - last, last)

  claim k1 * u + k2 * u * u + k3 * u * u * u <= k1 * v + k2 * v * v + k3 * v * v * v

  whole_slope_keeps_sign(k1, k2, k3, a, b, u)
  whole_slope_keeps_sign(k1, k2, k3, a, b, v)
  whole_slope_keeps_sign(4 * k1, 2 * k2, k3, 2 * a, 2 * b, u + v)

  // The rise is this product.
  mul_nonnegative(v - u, k1 + k2 * (u + v) + k3 * (u * u + u * v + v * v))
}

// Says whether a cubic has this value and this slope at x.
pub spec fn touches(cubic: Formula, x: Ratio, y: Ratio, slope: Ratio) -> Bool {
  cubic.value(x).same(y) and cubic.slope(x).same(slope)
}

pub proof fn gentleness_carries_over(
  slope: Ratio,
  like_slope: Ratio,
  line: Ratio,
  like_line: Ratio,
) {
  require slope.same(like_slope), line.same(like_line), is_gentle(slope, line)
  claim is_gentle(like_slope, like_line)
}

proof fn scale_keeps_suiting(first: Int, last: Int, line: Int, scale: Int) {
  require scale > 0
  claim whole_slopes_suit(first * scale, last * scale, line * scale)
    == whole_slopes_suit(first, last, line)
}

// The three slopes can be written over any common denominator.
pub proof fn suiting_over_one_bottom(
  first: Ratio,
  last: Ratio,
  line: Ratio,
  first_top: Int,
  last_top: Int,
  line_top: Int,
  bottom: Int,
) {
  require bottom > 0, first_top * first.bottom == first.top * bottom
  require last_top * last.bottom == last.top * bottom, line_top * line.bottom == line.top * bottom
  claim slopes_suit(first, last, line) == whole_slopes_suit(first_top, last_top, line_top)

  own = first.bottom * last.bottom * line.bottom
  a = first.top * last.bottom * line.bottom
  b = last.top * first.bottom * line.bottom
  c = line.top * first.bottom * last.bottom
  scale_keeps_suiting(a, b, c, bottom)
  scale_keeps_suiting(first_top, last_top, line_top, own)
}

pub proof fn suiting_carries_over(
  first: Ratio,
  last: Ratio,
  line: Ratio,
  like_first: Ratio,
  like_last: Ratio,
  like_line: Ratio,
) {
  require first.same(like_first), last.same(like_last), line.same(like_line)
  claim slopes_suit(first, last, line) == slopes_suit(like_first, like_last, like_line)

  suiting_over_one_bottom(
    like_first,
    like_last,
    like_line,
    first.top * last.bottom * line.bottom,
    last.top * first.bottom * line.bottom,
    line.top * first.bottom * last.bottom,
    first.bottom * last.bottom * line.bottom,
  )
}

proof fn gentle_quadratic_stays_up(first: Int, middle: Int, last: Int) {
  require first >= 0, last >= 0, first + middle >= 0, last + middle >= 0
  claim stays_up(first, middle, last)
}

pub proof fn gentle_slopes_suit(first: Ratio, last: Ratio, line: Ratio) {
  require is_gentle(first, line), is_gentle(last, line)
  claim slopes_suit(first, last, line)

  a = first.top * last.bottom * line.bottom
  b = last.top * first.bottom * line.bottom
  c = line.top * first.bottom * last.bottom

  // A falling line is the mirror image of a rising one.
  if c < 0 {
    gentle_quadratic_stays_up(-a, a + b - 3 * c, -b)
  } else {
    gentle_quadratic_stays_up(a, 3 * c - a - b, b)
  }
}

pub proof fn secant_carries_over(
  line: Ratio,
  x0: Ratio,
  y0: Ratio,
  x1: Ratio,
  y1: Ratio,
  like_line: Ratio,
  like_x0: Ratio,
  like_y0: Ratio,
  like_x1: Ratio,
  like_y1: Ratio,
) {
  require x0.same(like_x0), x1.same(like_x1), y0.same(like_y0), y1.same(like_y1), not x1.at_most(x0)
  require is_secant(line, x0, y0, x1, y1), is_secant(like_line, like_x0, like_y0, like_x1, like_y1)
  claim line.same(like_line)

  ratio.same_carries_over(
    like_line.times(x1.minus(x0)),
    like_line.times(like_x1.minus(like_x0)),
    y1.minus(y0),
    like_y1.minus(like_y0),
  )
  ratio.factor_cancels(line, like_line, x1.minus(x0))
}

// The slope of the line between a cubic's values at a/d and b/d.
spec fn chord(cubic: Formula, a: Int, b: Int, d: Int) -> Ratio {
  require d > 0

  Ratio {
    top: cubic.term(1) * d * d
      + cubic.term(2) * d * (a + b)
      + cubic.term(3) * (a * a + a * b + b * b),
    bottom: cubic.denominator * d * d,
  }
}

proof fn chord_is_secant(cubic: Formula, from: Ratio, to: Ratio) {
  require cubic.terms.size == 4, from.bottom == to.bottom
  claim is_secant(
    chord(cubic, from.top, to.top, from.bottom),
    from,
    cubic.value(from),
    to,
    cubic.value(to),
  )

  written_out(cubic, from)
  written_out(cubic, to)
  line = chord(cubic, from.top, to.top, from.bottom)
  secant_over_one_bottom(line, from, cubic.value(from), to, cubic.value(to))
}

proof fn secant_over_one_bottom(line: Ratio, x0: Ratio, y0: Ratio, x1: Ratio, y1: Ratio) {
  require x1.bottom == x0.bottom, y0.bottom == line.bottom * x0.bottom, y1.bottom == y0.bottom
  require y1.top - y0.top == line.top * (x1.top - x0.top)
  claim is_secant(line, x0, y0, x1, y1)
}

proof fn order_over_one_bottom(a: Ratio, b: Ratio) {
  require a.bottom == b.bottom
  claim a.at_most(b) == (a.top <= b.top)
}

proof fn follows_chord(cubic: Formula, from: Ratio, to: Ratio, u: Ratio, v: Ratio) {
  spec d = from.bottom
  spec line = chord(cubic, from.top, to.top, d)

  require cubic.terms.size == 4, to.bottom == d, u.bottom == d, v.bottom == d
  require from.top < to.top, from.top <= u.top <= v.top <= to.top
  require slopes_suit(cubic.slope(from), cubic.slope(to), line)

  claim if line.top >= 0 {
    cubic.value(u).at_most(cubic.value(v))
  } else {
    cubic.value(v).at_most(cubic.value(u))
  }

  written_out(cubic, from)
  written_out(cubic, to)
  written_out(cubic, u)
  written_out(cubic, v)
  (first, last) = (cubic.slope(from), cubic.slope(to))
  suiting_over_one_bottom(first, last, line, first.top, last.top, line.top, line.bottom)
  k1 = cubic.term(1) * d * d
  k2 = cubic.term(2) * d
  k3 = cubic.term(3)
  if line.top >= 0 {
    whole_cubic_rises(k1, k2, k3, from.top, to.top, u.top, v.top)
    order_over_one_bottom(cubic.value(u), cubic.value(v))
  } else {
    whole_cubic_rises(-k1, -k2, -k3, from.top, to.top, u.top, v.top)
  }
}

// Writes x over a multiple of its denominator.
spec fn expanded(x: Ratio, factor: Int) -> Ratio {
  opaque

  require factor > 0
  claim result.bottom == x.bottom * factor and result.same(x)
  claim result.at_most(x) and x.at_most(result)

  Ratio { top: x.top * factor, bottom: x.bottom * factor }
}

// A cubic whose slopes at two points suit their line never turns back between them (Fritsch and
// Carlson, 1980).
pub proof fn never_turns_back(
  cubic: Formula,
  x0: Ratio,
  y0: Ratio,
  first: Ratio,
  x1: Ratio,
  y1: Ratio,
  last: Ratio,
  line: Ratio,
  u: Ratio,
  v: Ratio,
) {
  require cubic.terms.size == 4, touches(cubic, x0, y0, first), touches(cubic, x1, y1, last)
  require is_secant(line, x0, y0, x1, y1), slopes_suit(first, last, line)
  require not x1.at_most(x0), x0.at_most(u), u.at_most(v), v.at_most(x1)
  claim go_one_way(y0, cubic.value(u), cubic.value(v), y1)

  from = expanded(x0, x1.bottom * u.bottom * v.bottom)
  to = expanded(x1, x0.bottom * u.bottom * v.bottom)
  near = expanded(u, x0.bottom * x1.bottom * v.bottom)
  far = expanded(v, x0.bottom * x1.bottom * u.bottom)
  order_over_one_bottom(from, near)
  order_over_one_bottom(near, far)
  order_over_one_bottom(far, to)

  touch_carries_over(cubic, x0, from, y0, first)
  touch_carries_over(cubic, x1, to, y1, last)
  own = chord(cubic, from.top, to.top, from.bottom)
  chord_is_secant(cubic, from, to)
  secant_carries_over(line, x0, y0, x1, y1, own, from, cubic.value(from), to, cubic.value(to))
  suiting_carries_over(first, last, line, cubic.slope(from), cubic.slope(to), own)
  follows_chord(cubic, from, to, from, near)
  follows_chord(cubic, from, to, near, far)
  follows_chord(cubic, from, to, far, to)

  formula.same_point_same_value(cubic, near, u)
  one_way_carries_over(
    cubic.value(from),
    cubic.value(near),
    cubic.value(far),
    cubic.value(to),
    y0,
    cubic.value(u),
    cubic.value(v),
    y1,
  )
}

pub proof fn one_way_carries_over(
  a: Ratio,
  b: Ratio,
  c: Ratio,
  d: Ratio,
  like_a: Ratio,
  like_b: Ratio,
  like_c: Ratio,
  like_d: Ratio,
) {
  require go_one_way(a, b, c, d), a.same(like_a), b.same(like_b), c.same(like_c), d.same(like_d)
  claim go_one_way(like_a, like_b, like_c, like_d)

  ratio.same_is_both_ways(a, like_a)
  ratio.same_is_both_ways(b, like_b)
  ratio.same_is_both_ways(c, like_c)
  ratio.same_is_both_ways(d, like_d)
}

pub proof fn touch_carries_over(cubic: Formula, x: Ratio, like_x: Ratio, y: Ratio, slope: Ratio) {
  require touches(cubic, x, y, slope), x.same(like_x)
  claim touches(cubic, like_x, y, slope)

  formula.same_point_same_value(cubic, like_x, x)
}

pub proof fn same_values_touch(a: Formula, b: Formula, x: Ratio, y: Ratio, slope: Ratio) {
  require every at: Ratio { a.value(at).same(b.value(at)) }, touches(a, x, y, slope)
  claim touches(b, x, y, slope)

  formula.same_values_same_slope(a, b, x)
}
