// Piecewise polynomial curves in B-spline form, with exact fractions for coefficients.
//
// A curve is a value, and no method changes it. Its domain includes both ends. Where it jumps, its
// value is the one after the jump.

pub module

import ./core/bounds
import ./core/bspline { BSpline, is_short_enough }
import ./core/fraction
import ./core/hull
import ./core/piecewise { Operation, Piece, Piecewise }
import ./core/polynomial { Polynomial }
import ./core/problem
import ./core/theory/ratio
import ./core/shape
import ./core/smoothest
import ./core/table { Ends, Table }
import ./core/thinning

pub type Fraction = fraction.Fraction
pub type Bounds = hull.Bounds
pub type Joint = piecewise.Joint
pub type Problem = problem.Problem
pub type Count = problem.Count
pub type Ratio = ratio.Ratio  // Only claims use this.

// A call fails with :overflow if the curve that it would return has a coefficient whose numerator
// or denominator needs more bits than this, or if a y in its table does. Other numbers, such as
// values and bounds, have no limit.
pub const max_coefficient_bits = problem.max_coefficient_bits

// Both fields describe the same curve, so a claim about its values holds for the knots and
// coefficients too. `form` is what callers give and see, and `curve` is what's evaluated and
// combined. It's always merged, so it has a piece for each real joint.
pub type Spline { form: BSpline, curve: Piecewise }
  claim @form.describes(@curve) and bspline.allow_for(@form.knots, @form.degree, @curve)
  claim every coefficient in @form.coefficients { is_short_enough(coefficient) }

// `==` compares degrees, knots and coefficients. To ignore those, use `is_same_curve`.
pub Spline is Equal

// A curve with fewer knots, which is nowhere further than `error` from the one that it came from.
pub data Thinned { spline: Spline, error: Fraction }

// A curve through a table, and the largest amount by which it misses a point's y.
pub data Fitted { spline: Spline, miss: Fraction }

// The exact value that claims speak of, and that `at` returns.
pub spec fn Spline.value(self, x: Ratio) -> Ratio { @curve.value(x) }

// The slope of the polynomial that holds at x, by the power rule.
pub spec fn Spline.slope(self, x: Ratio) -> Ratio { @curve.slope(x) }

// The value that the curve comes to from the left.
pub spec fn Spline.value_before(self, x: Ratio) -> Ratio { @curve.polynomial(:before, x).value(x) }

// Says whether the two sides of x have the same value, and the same derivatives up to this order.
pub spec fn Spline.is_smooth_at(self, x: Ratio, order: Int) -> Bool {
  @curve.is_smooth_at(x, order)
}

pub spec fn Spline.is_continuous(self) -> Bool { @curve.is_continuous() }

pub spec fn Spline.covers(self, x: Ratio) -> Bool {
  x.is_between(@curve.pieces[0].start.value(), @curve.end.value())
}

pub spec fn Spline.has_domain_of(self, other: Spline) -> Bool {
  @curve.pieces[0].start == other.curve.pieces[0].start and @curve.end == other.curve.end
}

pub spec fn Spline.is_unchanged_from(self, other: Spline) -> Bool {
  @has_domain_of(other) and every x: Ratio { @value(x) == other.value(x) }
}

// Makes a curve from its B-spline form, which has coefficients.size + degree + 1 knots, in order.
// Its domain is from knots[degree] to knots[coefficients.size]. So to have it span all the knots,
// repeat the first and the last degree + 1 times.
pub fn Spline.new(degree: Size, knots: [Fraction], coefficients: [Fraction]) -> Spline
    fails Problem {
  claim if succeeds {
    result.degree() == degree and result.knots() == knots and result.coefficients() == coefficients
  } else if fails :repeated_too_often(knot) {
    fraction.repeats(knots, knot.value()) > degree + 1
  } else if fails :overflow(_) {
    assemble failed _
  } else {
    not BSpline { degree, knots, coefficients }.is_valid()
  }

  claim before assemble(form, _) { form == BSpline { degree, knots, coefficients } }

  form = BSpline { degree, knots, coefficients }
  form.check()
  assemble(form, form.piecewise().merged())
}

// Makes a curve of straight lines through (x, y) points, which are in order of x. They're read in
// reverse if the last x is below the first. Neighboring points that are the same count as one, and
// two that only share their x make a jump.
pub fn Spline.polyline(points: [(Fraction, Fraction)]) -> Spline fails Problem {
  form = Table.new(points).polyline()
  Spline.new(form.degree, form.knots, form.coefficients)
}

// Draws a curve with no corners through a table, which is read as `polyline` reads it. Between two
// neighboring points, it goes from one value to the other without overshooting or turning back.
// A jump splits the table, and each side is drawn by itself.
//
// The slopes that are given are met exactly, at the lowest x and the highest. If the curve would
// then have to overshoot or turn back, the call fails with :turns_back. That never happens if each
// slope is between zero and three times that of its end's straight line.
pub fn Spline.shape_keeping(
  points: [(Fraction, Fraction)],
  start_slope: Fraction? = none,
  end_slope: Fraction? = none,
) -> Spline fails Problem {
  spec rows = table.as_read(points)
  spec ends = Ends { start: start_slope, end: end_slope }

  claim if table.is_accepted(rows) {
    succeeds
      or (fails :overflow(_) and assemble failed _)
      or (fails :turns_back(x) and shape.has_risky_slope(rows, ends, x))
  } else if fails :overflow(index) {
    table.has_long_y(rows, index)
  } else {
    fails
  }

  claim before assemble(_, curve) { shape.keeps_shape(curve, rows) }
  claim before assemble(_, curve) { shape.has_end_slopes(curve, rows, ends) }
  claim if succeeds { shape.keeps_shape(result.curve, rows) }
  claim if succeeds { shape.has_end_slopes(result.curve, rows, ends) }

  drawn = shape.curve(Table.new(points), Ends { start: start_slope, end: end_slope })
  prove every merged: Piecewise {
    if merged.is_merged_from(drawn) { shape.keeps_shape(merged, rows) }
  } by {
    shape.shape_carries_over(drawn, merged, rows)
  }

  from_curve(drawn)
}

// Draws the cubic curve through a table whose slope and second derivative are continuous, except at
// a split. The table is read as `polyline` reads it, so its start is the lowest x. An end with no
// slope given has a second derivative of zero, and so has each side of a split.
//
// A tolerance of zero asks for the exact curve, which overflows on a few dozen uneven points. A
// positive one lets it miss each inner point by that much, and everything else stays exact.
pub fn Spline.smoothest(
  points: [(Fraction, Fraction)],
  tolerance: Fraction,
  start_slope: Fraction? = none,
  end_slope: Fraction? = none,
) -> Fitted fails Problem {
  spec rows = table.as_read(points)

  claim if tolerance.value().top < 0 {
    fails :negative_tolerance
  } else if table.is_accepted(rows) {
    succeeds or (fails :overflow(_) and (assemble failed _ or tolerance.value().top == 0))
  } else if fails :overflow(index) {
    table.has_long_y(rows, index)
  } else {
    fails
  }

  claim before assemble(_, curve) { smoothest.is_fit(curve, rows, tolerance.value()) }
  claim if succeeds {
    smoothest.is_fit(result.spline.curve, rows, result.miss.value())
      and smoothest.misses_by(result.spline.curve, rows, result.miss.value())
      and result.miss.value().at_most(tolerance.value())
  }

  if tolerance.is_negative() { fail :negative_tolerance }
  fit = smoothest.fit(Table.new(points), Ends { start: start_slope, end: end_slope }, tolerance)
  prove every merged: Piecewise {
    if merged.is_merged_from(fit.curve) {
      smoothest.is_fit(merged, rows, fit.miss.value())
        and smoothest.is_fit(merged, rows, tolerance.value())
        and smoothest.misses_by(merged, rows, fit.miss.value())
    }
  } by {
    smoothest.fit_carries_over(fit.curve, merged, rows, fit.miss.value(), tolerance.value())
  }

  Fitted { spline: from_curve(fit.curve), miss: fit.miss }
}

// Makes a curve from a polynomial for each stretch between two breaks, which have to rise. Each is
// given by its coefficients for the powers of x - its first break, the constant first.
pub fn Spline.from_pieces(breaks: [Fraction], polynomials: [List<Fraction>]) -> Spline
    fails Problem {
  expected = polynomials.size + 1
  if breaks.size != expected { fail :wrong_count(Count { expected, found: breaks.size }) }
  if polynomials.is_empty() { fail :empty_domain }

  var pieces = List<Piece>()
  for i, coefficients in polynomials {
    if breaks[i + 1].is_at_most(breaks[i]) { fail :out_of_order(breaks[i + 1]) }
    pieces.push(Piece { start: breaks[i], polynomial: Polynomial.new(coefficients, breaks[i]) })
  }

  from_curve(Piecewise.new(pieces, breaks[polynomials.size]))
}

// Makes every Spline, and fails with :overflow at the form's first coefficient that's too long. A
// call only hands it the curve that it's about to return, never one along the way. Each call's
// claims list where its overflows can come from.
fn assemble(take form: BSpline, take curve: Piecewise) -> Spline fails Problem {
  spec coefficients = old form.coefficients

  proved require form.describes(curve), bspline.allow_for(form.knots, form.degree, curve)
  claim if succeeds {
    result.form == old form and result.curve == old curve
  } else {
    fails :overflow(index)
      and 0 <= index < coefficients.size
      and not is_short_enough(coefficients[index])
  }

  for index, coefficient in form.coefficients { bspline.check_length(index, coefficient) }
  Spline { form, curve }
}

// Returns the simplest spline for a curve.
fn from_curve(curve: Piecewise) -> Spline fails Problem {
  claim if succeeds {
    result.curve.has_domain_of(curve) and every x: Ratio { result.value(x) == curve.value(x) }
  }

  claim if succeeds { result.curve.is_merged_from(curve) }

  merged = curve.merged()
  prove merged.is_merged_from(curve)
  assemble(BSpline.simplest(merged, merged.degree()), merged)
}

pub fn Spline.degree(self) -> Size { @form.degree }

pub fn Spline.knots(self) -> [Fraction] { @form.knots }

pub fn Spline.coefficients(self) -> [Fraction] { @form.coefficients }

pub fn Spline.start(self) -> Fraction {
  claim result.value().same(@form.knot(@form.degree))

  @curve.start()
}

pub fn Spline.end(self) -> Fraction {
  claim result.value().same(@form.knot(@form.coefficients.size))

  @curve.end
}

// Whoever takes the knots and coefficients away has the same curve.
pub proof fn export_is_the_curve(spline: Spline) {
  claim BSpline {
    degree: spline.degree(),
    knots: spline.knots(),
    coefficients: spline.coefficients(),
  }.describes(spline.curve)
}

// Returns the curve's exact value at x.
pub fn Spline.at(self, x: Fraction) -> Fraction fails Problem {
  claim succeeds == @covers(x.value())
  claim if succeeds { result.value().same(@value(x.value())) }

  @check_covers(x)
  @curve.at(x)
}

// Lists the points where the curve changes from one polynomial to another, in order, and how smooth
// it really is there. That may be smoother than its knots promise, and a knot that doesn't matter
// isn't listed.
pub fn Spline.joints(self) -> List<Joint> {
  claim every joint in result {
    @is_smooth_at(joint.at.value(), joint.smoothness)
      and not @is_smooth_at(joint.at.value(), joint.smoothness + 1)
  }

  // None is left out.
  claim every x: Ratio {
    @curve.polynomial(:before, x) == @curve.polynomial(:after, x)
      or any joint in result { joint.at.value().same(x) }
  } by {
    piecewise.sides_meet_at_start(@curve.pieces, x)
  }

  claim every i in 1..result.size { not result[i].at.value().at_most(result[i - 1].at.value()) }

  @curve.joints()
}

// Says whether two curves have the same domain and values, whatever their knots and degrees.
pub fn Spline.is_same_curve(self, other: Spline) -> Bool {
  claim if result { @is_unchanged_from(other) }

  @curve == other.curve
}

// Returns the same curve with a knot added at each point. They can be in any order, and can repeat.
pub fn Spline.with_knots(self, points: [Fraction]) -> Spline fails Problem {
  spec wanted = @knots() + points

  claim if not every point in points { @covers(point.value()) } {
    fails :outside_domain(_)
  } else if fails :repeated_too_often(knot) {
    fraction.repeats(wanted, knot.value()) > @degree() + 1
  } else {
    succeeds or (fails :overflow(_) and assemble failed _)
  }

  claim before assemble(form, curve) {
    curve == @curve and form.degree == @degree() and is_permutation(form.knots, wanted)
  }

  claim if succeeds {
    result.is_unchanged_from(self) and result.degree() == @degree()
  }

  claim if succeeds {
    is_permutation(result.knots(), wanted) and bspline.in_order(result.knots())
  }

  for point in points { @check_covers(point) }
  knots = bspline.sorted(@form.knots + points)
  bspline.check_repeats(@degree(), knots)
  proof bspline.more_knots_suit(@form.knots, points, knots, @degree(), @curve)
  assemble(BSpline.on_knots(@curve, @degree(), knots), @curve)
}

// Returns the same curve in this degree, with no more knots than it then needs.
pub fn Spline.with_degree(self, degree: Size) -> Spline fails Problem {
  claim if @curve.fits_degree(degree) {
    succeeds or (fails :overflow(_) and assemble failed _)
  } else {
    fails :degree_too_low(_)
  }

  claim before assemble(form, curve) { curve == @curve and form.degree == degree }
  claim if succeeds { result.is_unchanged_from(self) and result.degree() == degree }

  if degree < @curve.degree() { fail :degree_too_low(@curve.degree()) }
  assemble(BSpline.simplest(@curve, degree), @curve)
}

// Returns the same curve in its lowest degree, without the knots that don't matter. The curves that
// arithmetic and calculus return are already in this form.
pub fn Spline.simplified(self) -> Spline fails Problem {
  claim succeeds or (fails :overflow(_) and assemble failed _)
  claim before assemble(form, curve) { curve == @curve and not curve.fits_degree(form.degree - 1) }
  claim if succeeds {
    result.is_unchanged_from(self) and not @curve.fits_degree(result.degree() - 1)
  }

  @with_degree(@curve.degree())
}

// Returns the part of the curve from `from` to `to`. If the curve jumps at `to`, the part ends with
// the value before the jump.
pub fn Spline.restricted(self, from: Fraction, to: Fraction) -> Spline fails Problem {
  claim if not @covers(from.value()) or not @covers(to.value()) {
    fails :outside_domain(_)
  } else if to.value().at_most(from.value()) {
    fails :empty_domain
  } else {
    succeeds or (fails :overflow(_) and assemble failed _)
  }

  claim before assemble(_, curve) { curve.is_part_of(@curve, from, to) }
  claim if succeeds { result.start() == from and result.end() == to }
  claim if succeeds { result.value(to.value()) == @value_before(to.value()) }
  claim if succeeds {
    every x: Ratio {
      if from.value().at_most(x) and not to.value().at_most(x) { result.value(x) == @value(x) }
    }
  }

  @check_covers(from)
  @check_covers(to)
  if to.is_at_most(from) { fail :empty_domain }
  from_curve(@curve.restricted(from, to))
}

// Returns the pointwise sum. The two curves may have any knots and degrees, but need the same
// domain.
pub fn Spline.add(self, other: Spline) -> Spline fails Problem {
  claim if @has_domain_of(other) {
    succeeds or (fails :overflow(_) and assemble failed _)
  } else {
    fails :different_domains
  }

  claim before assemble(_, curve) { curve.combines(:add, @curve, other.curve) }
  claim if succeeds { result.has_domain_of(self) }
  claim if succeeds {
    every x: Ratio { result.value(x).same(@value(x).plus(other.value(x))) }
  }

  @combined(:add, other)
}

// Returns the pointwise difference of two curves that have the same domain.
pub fn Spline.sub(self, other: Spline) -> Spline fails Problem {
  claim if @has_domain_of(other) {
    succeeds or (fails :overflow(_) and assemble failed _)
  } else {
    fails :different_domains
  }

  claim before assemble(_, curve) { curve.combines(:sub, @curve, other.curve) }
  claim if succeeds { result.has_domain_of(self) }
  claim if succeeds {
    every x: Ratio { result.value(x).same(@value(x).minus(other.value(x))) }
  }

  @combined(:sub, other)
}

// Returns the pointwise product of two curves that have the same domain. Their degrees add up.
pub fn Spline.mul(self, other: Spline) -> Spline fails Problem {
  claim if @has_domain_of(other) {
    succeeds or (fails :overflow(_) and assemble failed _)
  } else {
    fails :different_domains
  }

  claim before assemble(_, curve) { curve.combines(:mul, @curve, other.curve) }
  claim if succeeds { result.has_domain_of(self) }
  claim if succeeds {
    every x: Ratio { result.value(x).same(@value(x).times(other.value(x))) }
  }

  @combined(:mul, other)
}

// Returns the curve with each value multiplied by `factor`.
pub fn Spline.scaled(self, factor: Fraction) -> Spline fails Problem {
  claim succeeds or (fails :overflow(_) and assemble failed _)
  claim before assemble(_, curve) { curve.adjusts(:mul, @curve, factor) }
  claim if succeeds { result.has_domain_of(self) }
  claim if succeeds {
    every x: Ratio { result.value(x).same(@value(x).times(factor.value())) }
  }

  from_curve(@curve.combined(:mul, @curve.constant(factor)))
}

// Returns the curve with `amount` added to each value.
pub fn Spline.offset(self, amount: Fraction) -> Spline fails Problem {
  claim succeeds or (fails :overflow(_) and assemble failed _)
  claim before assemble(_, curve) { curve.adjusts(:add, @curve, amount) }
  claim if succeeds { result.has_domain_of(self) }
  claim if succeeds {
    every x: Ratio { result.value(x).same(@value(x).plus(amount.value())) }
  }

  from_curve(@curve.combined(:add, @curve.constant(amount)))
}

// Returns the derivative, which jumps wherever the curve has a corner. It fails if the curve itself
// jumps, since the slope there is infinite.
pub fn Spline.derivative(self) -> Spline fails Problem {
  claim if @is_continuous() {
    succeeds or (fails :overflow(_) and assemble failed _)
  } else {
    fails :jump(at) and not @is_smooth_at(at.value(), 0)
  }

  claim before assemble(_, curve) { curve.is_derivative_of(@curve) }
  claim if succeeds {
    result.has_domain_of(self) and every x: Ratio { result.value(x).same(@slope(x)) }
  }

  joints = @curve.joints()
  proof piecewise.only_jumps_break_continuity(@curve, joints)
  if joints.first_where(joint => joint.smoothness < 0) is some(jump) { fail :jump(jump.at) }
  @derivative_ignoring_jumps()
}

// Returns the derivative of each piece. Integrating that doesn't bring the jumps back.
pub fn Spline.derivative_ignoring_jumps(self) -> Spline fails Problem {
  claim succeeds or (fails :overflow(_) and assemble failed _)
  claim before assemble(_, curve) { curve.is_derivative_of(@curve) }
  claim if succeeds {
    result.has_domain_of(self) and every x: Ratio { result.value(x).same(@slope(x)) }
  }

  from_curve(@curve.derivative())
}

// Returns the antiderivative whose value at the start is `initial`.
pub fn Spline.integral(self, initial: Fraction = "0") -> Spline fails Problem {
  claim succeeds or (fails :overflow(_) and (assemble failed _ or BSpline.integral failed _))
  claim before assemble(_, curve) { curve.is_integral_from(initial, @curve) }
  claim before BSpline.integral(form, first) {
    form.describes(@curve) and bspline.is_clamped(form.knots, form.degree) and first == initial
  }

  claim if succeeds { result.has_domain_of(self) and result.is_continuous() }
  claim if succeeds { result.value(@start().value()).same(initial.value()) }
  claim if succeeds {
    every x: Ratio { result.slope(x).same(@value(x)) }
  }

  // Zero is the one curve whose integral needs no higher degree.
  if @curve == @curve.constant("0") { return from_curve(@curve.integral(initial)) }

  // The form comes first, since it stops at an overflow. The pieces could go on growing to the end.
  slopes = BSpline.simplest(@curve, @curve.degree())
  form = slopes.integral(initial)
  curve = @curve.integral(initial)
  proof bspline.integral_describes(form, curve, slopes, @curve, initial)
  assemble(form, curve)
}

// Returns the definite integral from `from` to `to`. Swapping them changes its sign.
pub fn Spline.integral_over(self, from: Fraction, to: Fraction) -> Fraction fails Problem {
  claim succeeds == (@covers(from.value()) and @covers(to.value()))
  claim if succeeds {
    every integral: Piecewise {
      if integral.integrates(@curve) {
        result.value().same(integral.value(to.value()).minus(integral.value(from.value())))
      }
    }
  }

  @check_covers(from)
  @check_covers(to)
  @curve.area(from, to)
}

// Returns bounds that the curve stays within from `from` to `to`, including both. With a slack,
// each bound is at most that far from the true extreme. With none, they're found sooner, and may be
// loose where the curve bends.
pub fn Spline.bounds(self, from: Fraction, to: Fraction, slack: Fraction? = none) -> Bounds
    fails Problem {
  claim succeeds
    == (@start().value().at_most(from.value())
      and to.value().is_between(from.value(), @end().value())
      and if slack is some(allowed) { allowed.value().top > 0 } else { true })

  claim if succeeds {
    every x: Ratio {
      if x.is_between(from.value(), to.value()) { result.holds(@value(x)) }
    }
  }

  @check_covers(from)
  @check_covers(to)
  if to.is_below(from) { fail :out_of_order(to) }

  // An extreme may be irrational, so there'd be no end to a search for it with no slack.
  if slack is some(allowed) and not allowed.is_positive() { fail :slack_not_positive }
  bounds.over(@curve, from, to, slack)
}

// Drops knots for as long as the curve can be shown to stay within `tolerance` of this one at every
// point. No joint gets rougher, and the values at the ends are kept, unless the curve is made of
// level steps. The search is greedy, so a curve with still fewer knots may exist.
pub fn Spline.thinned(self, tolerance: Fraction) -> Thinned fails Problem {
  claim if tolerance.value().top < 0 {
    fails :negative_tolerance
  } else {
    succeeds or (fails :overflow(_) and assemble failed _)
  }

  claim before assemble(_, curve) { curve.is_near(@curve, tolerance) }
  claim if succeeds {
    result.spline.has_domain_of(self) and result.error.value().at_most(tolerance.value())
  }

  claim if succeeds {
    every x: Ratio {
      if x.is_between(@start().value(), @end().value()) {
        result.spline.value(x).is_within(result.error.value(), @value(x))
      }
    }
  }

  if tolerance.is_negative() { fail :negative_tolerance }
  approximation = thinning.thin(@curve, tolerance)
  prove tolerance.value().negated().at_most(approximation.error.value().negated())
  Thinned { spline: from_curve(approximation.curve), error: approximation.error }
}

fn Spline.combined(self, operation: Operation, other: Spline) -> Spline fails Problem {
  if not @curve.has_domain_of(other.curve) { fail :different_domains }
  from_curve(@curve.combined(operation, other.curve))
}

fn Spline.check_covers(self, x: Fraction) fails Problem {
  if not @curve.covers(x) { fail :outside_domain(x) }
}
