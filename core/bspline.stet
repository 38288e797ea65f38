// The B-spline form of a curve, and its conversions to and from polynomial pieces.

part theory/bspline_blossoms
part theory/bspline_more_knots
part theory/bspline_running_totals
part theory/bspline_smoothness

import ./theory/formula { Formula }
import ./fraction { Fraction, repeats }
import ./piecewise { Piece, Piecewise, value_of }
import ./polynomial { Polynomial }
import ./problem { Count, Problem, max_coefficient_bits }
import ./theory/ratio { Ratio }

// Span i is the stretch from knots[i] to knots[i + 1], where the curve depends on the coefficients
// from i - degree to i. The curve is defined from knots[degree] to knots[coefficients.size].
pub data BSpline { degree: Size, knots: List<Fraction>, coefficients: List<Fraction> }

// The value that anyone would work out from the knots and coefficients, by de Boor's algorithm.
pub spec fn BSpline.value(self, x: Ratio) -> Ratio {
  @blend(@degree, @span_at(x, @coefficients.size), x)
}

// The last of the first `count` spans that isn't empty and has started by x.
pub spec fn BSpline.span_at(self, x: Ratio, count: Int) -> Int {
  last = count - 1
  if last <= @degree { return @degree }
  if @is_wide(last) and @knot(last).at_most(x) { last } else { @span_at(x, last) }
}

// An entry of de Boor's triangle, which blends the coefficients from index - level to index.
pub spec fn BSpline.blend(self, level: Int, index: Int, x: Ratio) -> Ratio {
  opaque
  if level <= 0 { return item(@coefficients, index) }
  share = ratio.ramp(@knot(index), @knot(index + @degree + 1 - level), x)
  @blend(level - 1, index - 1, x).toward(@blend(level - 1, index, x), share)
}

pub spec fn BSpline.is_wide(self, span: Int) -> Bool { not @knot(span + 1).at_most(@knot(span)) }

pub spec fn BSpline.knot(self, index: Int) -> Ratio { item(@knots, index) }

spec fn item(numbers: [Fraction], index: Int) -> Ratio {
  if 0 <= index < numbers.size { numbers[index].value() } else { Ratio { top: 0, bottom: 1 } }
}

pub spec fn BSpline.is_valid(self) -> Bool {
  @knots.size == @coefficients.size + @degree + 1
    and in_order(@knots)
    and not @knot(@coefficients.size).at_most(@knot(@degree))
}

// Says whether this form has the curve's domain, and the curve's value at every point of it.
pub spec fn BSpline.describes(self, curve: Piecewise) -> Bool {
  start = curve.pieces[0].start.value()
  end = curve.end.value()
  @is_valid()
    and @knot(@degree).same(start)
    and @knot(@coefficients.size).same(end)
    and every x: Ratio {
      if x.is_between(start, end) { curve.value(x).same(@value(x)) }
    }
}

// Says whether a curve is as smooth as these knots promise, where each repeat costs a derivative.
pub spec fn allow_for(knots: [Fraction], degree: Int, curve: Piecewise) -> Bool {
  curve.fits_degree(degree) and every x: Ratio { curve.is_smooth_at(x, degree - repeats(knots, x)) }
}

// Says whether a curve has a form on these knots.
pub spec fn suit(knots: [Fraction], degree: Int, curve: Piecewise) -> Bool {
  0 <= degree < knots.size
    and in_order(knots)
    and knots[degree].value().same(curve.pieces[0].start.value())
    and knots[knots.size - degree - 1].value().same(curve.end.value())
    and allow_for(knots, degree, curve)
}

// Says whether the first knot is repeated degree + 1 times, and none is repeated more often.
pub spec fn is_clamped(knots: [Fraction], degree: Int) -> Bool {
  0 <= degree < knots.size
    and every i in 0..degree + 1 { knots[i] == knots[0] }
    and every i in degree + 1..knots.size {
      not knots[i].value().at_most(knots[i - degree - 1].value())
    }
}

// Says whether the knots never fall. Neighbors may be equal.
pub spec fn in_order(knots: [Fraction]) -> Bool {
  every j in 0..knots.size {
    every i in 0..j { knots[i].value().at_most(knots[j].value()) }
  }
}

pub spec fn is_short_enough(coefficient: Fraction) -> Bool {
  coefficient.fits_in(max_coefficient_bits)
}

pub fn sorted(take knots: List<Fraction>) -> List<Fraction> {
  claim is_permutation(result, old knots) and in_order(result)
  claim every x: Ratio { repeats(result, x) == repeats(old knots, x) }

  knots.sort_with((a, b) => a.is_below(b))

  // A sort's own claim needs a comparison that's proved to return, and this one allocates.
  if first_out_of_order(knots) is not none { panic("a sort leaves the knots in order") }
  knots
}

fn first_out_of_order(knots: [Fraction]) -> Fraction? {
  claim (result is none) == in_order(knots)

  for i in 1..knots.size {
    if knots[i].is_below(knots[i - 1]) { return knots[i] }
  }

  none
}

// Returns the form of a merged curve that has the fewest knots for this degree.
pub fn BSpline.simplest(curve: Piecewise, degree: Size) -> BSpline {
  claim result.degree == degree
  claim if curve.fits_degree(degree) {
    result.describes(curve) and allow_for(result.knots, degree, curve)
  }

  claim result.has_blossoms_of(curve) and is_clamped(result.knots, degree)

  BSpline.on_knots(curve, degree, fewest_knots(curve, degree))
}

fn fewest_knots(curve: Piecewise, degree: Size) -> List<Fraction> {
  claim if curve.fits_degree(degree) { suit(result, degree, curve) }
  claim is_clamped(result, degree)

  var knots = List<Fraction>()
  repeat(edit knots, degree + 1, curve.start())
  joints = curve.joints()
  for i, joint in joints {
    invariant is_clamped(knots, degree)
    invariant every knot in knots { knot.value().at_most(curve.pieces[i].start.value()) }
    invariant every k in 0..i {
      repeats(knots, joints[k].at.value()) >= degree - joints[k].smoothness
    }

    repeat(edit knots, degree - joint.smoothness, joint.at)
  }

  repeat(edit knots, degree + 1, curve.end)
  prove every k in 1..curve.pieces.size {
    curve.pieces[k - 1].meets(
      curve.pieces[k],
      degree - repeats(knots, curve.pieces[k].start.value()),
    )
  } by {
    joint = joints[k - 1]
    unfold curve.has_joint(joint)
    piecewise.piece_holds(curve.pieces, k - 1, :before, joint.at.value())
    piecewise.piece_holds(curve.pieces, k, :after, joint.at.value())
  }

  proof if curve.fits_degree(degree) { joints_are_allowed_for(knots, degree, curve) }
  knots
}

// Adds a knot at the end, this many times.
pub fn repeat(edit knots: List<Fraction>, count: Int, knot: Fraction) {
  proved require in_order(knots), every other in knots { other.value().at_most(knot.value()) }
  claim knots.size == old knots.size + max(count, 0) and knots[..old knots.size] == old knots
  claim every i in old knots.size..knots.size { knots[i] == knot }
  claim in_order(knots) and every other in knots { other.value().at_most(knot.value()) }
  claim repeats(knots, knot.value()) >= count
  claim every x: Ratio { repeats(knots, x) >= repeats(old knots, x) }

  spec size = knots.size
  knots.grow_by(count, knot)
  proof if count > 0 { run_repeats(knots, size, knots.size - 1, knot.value()) }
}

// Returns a curve's form on knots that allow for all of its joints. A coefficient is the blossom,
// at its inner knots, of any piece that it acts on.
pub fn BSpline.on_knots(curve: Piecewise, degree: Size, take knots: List<Fraction>) -> BSpline {
  require knots.size > degree
  claim result.degree == degree and result.knots == old knots and result.has_blossoms_of(curve)
  claim if suit(old knots, degree, curve) { result.describes(curve) }

  var coefficients = List<Fraction>()
  for i in 0..knots.size - degree - 1 {
    index = curve.index_at(knots[i])
    proof piecewise.piece_holds(curve.pieces, index, :after, knots[i].value())
    coefficients.push(curve.pieces[index].polynomial.blossom(knots[i + 1..i + degree + 1]))
  }

  form = BSpline { degree, knots, coefficients }
  proof if suit(form.knots, degree, curve) { blossoms_describe(form, curve) }
  form
}

pub fn BSpline.check(self) fails Problem {
  claim if succeeds {
    @is_valid()
  } else if fails :repeated_too_often(knot) {
    repeats(@knots, knot.value()) > @degree + 1
  } else {
    not @is_valid() and not fails :overflow(_)
  }

  expected = @coefficients.size + @degree + 1
  if @knots.size != expected { fail :wrong_count(Count { expected, found: @knots.size }) }
  if first_out_of_order(@knots) is some(knot) { fail :out_of_order(knot) }
  if @end().is_at_most(@knots[@degree]) { fail :empty_domain }
  check_repeats(@degree, @knots)
}

// A knot that's repeated more often would leave a coefficient with no effect on the curve.
pub fn check_repeats(degree: Size, knots: [Fraction]) fails Problem {
  claim if fails and in_order(knots) {
    fails :repeated_too_often(knot) and repeats(knots, knot.value()) > degree + 1
  }

  for i in degree + 1..knots.size {
    proof if in_order(knots) and knots[i] == knots[i - degree - 1] {
      run_repeats(knots, i - degree - 1, i, knots[i].value())
    }

    if knots[i] == knots[i - degree - 1] { fail :repeated_too_often(knots[i]) }
  }
}

pub fn check_length(index: Int, coefficient: Fraction) fails Problem {
  claim if is_short_enough(coefficient) { succeeds } else { fails :overflow(at) and at == index }

  if is_too_long(coefficient) { fail :overflow(index) }
}

pub fn is_too_long(coefficient: Fraction) -> Bool {
  claim result == not is_short_enough(coefficient)

  coefficient.bit_length() > max_coefficient_bits
}

// Returns the form of the integral, for a form that repeats its end knots. Its coefficients are
// running totals, which can get longer with each span, so this stops at the first that's too long.
pub fn BSpline.integral(self, initial: Fraction) -> BSpline fails Problem {
  require @knots.size == @coefficients.size + @degree + 1
  claim if succeeds {
    result.is_integral_of(self, initial)
  } else {
    fails :overflow(_) and check_length failed _
  }

  claim before check_length(index, coefficient) { coefficient.value().same(@total(initial, index)) }

  order = @degree + 1
  check_length(0, initial)
  var totals = [initial].list()
  for i, coefficient in @coefficients {
    invariant totals.size == i + 1
    invariant every k in 0..i + 1 { totals[k].value().same(@total(initial, k)) }

    width = @knots[i + order].sub(@knots[i])
    share = width.div(Fraction.whole(order))
    area = coefficient.mul(share)
    total = totals[i].add(area)
    proof total_grows(
      self,
      initial,
      i,
      totals[i].value(),
      width.value(),
      share.value(),
      area.value(),
      total.value(),
    )
    check_length(i + 1, total)
    totals.push(total)
  }

  var knots = [@knots[0]].list()
  knots.extend(@knots)
  knots.push(@knots[@knots.size - 1])
  BSpline { degree: order, knots, coefficients: totals }
}

pub fn BSpline.end(self) -> Fraction { @knots[@coefficients.size] }

// Returns a piece for each span that isn't empty.
pub fn BSpline.piecewise(self) -> Piecewise {
  claim result.fits_degree(@degree)
  claim if @is_valid() { @describes(result) and allow_for(@knots, @degree, result) }

  var pieces = List<Piece>()
  spec var previous = 0
  for span in @degree..@coefficients.size {
    invariant if @is_valid() and pieces.size > 0 {
      @degree <= previous < span
        and @is_wide(previous)
        and @knot(previous + 1).same(@knot(span))
        and @is_blend(pieces[pieces.size - 1].polynomial, @degree, previous)
    }

    invariant if @is_valid() {
      every k in 1..pieces.size {
        pieces[k - 1].meets(pieces[k], @degree - repeats(@knots, pieces[k].start.value()))
      }
    }

    invariant if @is_valid() {
      if pieces.size == 0 {
        @knot(span).same(@knot(@degree))
      } else {
        pieces[0].start.value().same(@knot(@degree))
      }
    }

    invariant if @is_valid() and pieces.size > 0 {
      every x: Ratio {
        if pieces[0].start.value().at_most(x) {
          value_of(pieces, x).same(@blend(@degree, @span_at(x, span), x))
        }
      }
    }

    if @knots[span + 1].is_at_most(@knots[span]) {
      proof ratio.same_is_both_ways(@knot(span), @knot(span + 1))
      continue
    }

    piece = Piece { start: @knots[span], polynomial: @polynomial_on(span) }
    proof if @is_valid() and pieces.size > 0 {
      neighbors_meet(self, previous, span, pieces[pieces.size - 1], piece)
    }

    spec previous = span
    pieces.push(piece)
  }

  curve = Piecewise.new(pieces, @end())
  proof if @is_valid() { joints_are_allowed_for(@knots, @degree, curve) }
  curve
}

// This is de Boor's algorithm, with x left as a variable.
pub fn BSpline.polynomial_on(self, span: Int) -> Polynomial {
  claim @is_blend(result, @degree, span)

  first = span - @degree
  var blends = List<Polynomial>()
  for j, coefficient in @coefficients[first..span + 1] {
    invariant blends.size == j and every k in 0..j { @is_blend(blends[k], 0, first + k) }

    blends.push(Polynomial.constant(coefficient))
  }

  for level in 1..@degree + 1 {
    invariant every k in level - 1..@degree + 1 { @is_blend(blends[k], level - 1, first + k) }

    for j in reverse level..@degree + 1 {
      invariant every k in level - 1..j { @is_blend(blends[k], level - 1, first + k) }
      invariant every k in j..@degree + 1 { @is_blend(blends[k], level, first + k) }

      blend = blends[j - 1].blended(blends[j], @knots[first + j], @knots[span + j + 1 - level])
      proof blends_make_blend(self, level, first + j, blends[j - 1], blends[j], blend)
      blends[j] = blend
    }
  }

  blends[@degree]
}

pub spec fn BSpline.is_blend(self, polynomial: Polynomial, level: Int, index: Int) -> Bool {
  opaque
  polynomial.terms.size <= level + 1
    and every x: Ratio { polynomial.value(x).same(@blend(level, index, x)) }
}

proof fn blends_make_blend(
  form: BSpline,
  level: Int,
  index: Int,
  left: Polynomial,
  right: Polynomial,
  blend: Polynomial,
) {
  spec from = form.knot(index)
  spec to = form.knot(index + form.degree + 1 - level)

  require level > 0, blend.terms.size <= max(left.terms.size, right.terms.size) + 1
  require form.is_blend(left, level - 1, index - 1), form.is_blend(right, level - 1, index)
  require every x: Ratio {
    blend.value(x).same(left.value(x).toward(right.value(x), ratio.ramp(from, to, x)))
  }

  claim form.is_blend(blend, level, index)

  prove every x: Ratio { blend.value(x).same(form.blend(level, index, x)) } by {
    share = ratio.ramp(from, to, x)
    ratio.blends_are_same(
      left.value(x),
      form.blend(level - 1, index - 1, x),
      right.value(x),
      form.blend(level - 1, index, x),
      share,
    )
  }
}

// Between two knots at x, there are only knots at x.
proof fn run_repeats(knots: [Fraction], first: Int, last: Int, x: Ratio) {
  require in_order(knots), 0 <= first <= last < knots.size
  require knots[first].value().same(x), knots[last].value().same(x)
  claim repeats(knots, x) > last - first

  prove every i in first..last + 1 { knots[i].value().same(x) } by {
    ratio.same_is_both_ways(knots[first].value(), x)
    ratio.same_is_both_ways(knots[last].value(), x)
    ratio.same_is_both_ways(knots[i].value(), x)
  }

  prove repeats(knots[first..last + 1], x) == last + 1 - first
}

pub proof fn repeats_after_adding(knots: [Fraction], more: [Fraction], knot: Fraction, x: Ratio) {
  require knots.size <= more.size, more[..knots.size] == knots
  require every i in knots.size..more.size { more[i] == knot }
  decreases more.size
  claim repeats(more, x)
    == repeats(knots, x) + if knot.value().same(x) { more.size - knots.size } else { 0 }

  if knots.size < more.size { repeats_after_adding(knots, more[..more.size - 1], knot, x) }
}

pub proof fn nothing_repeats_beyond(knots: [Fraction], highest: Ratio, x: Ratio) {
  require every knot in knots { knot.value().at_most(highest) }, not x.at_most(highest)
  decreases knots.size
  claim repeats(knots, x) == 0

  if knots.size > 0 { nothing_repeats_beyond(knots[..knots.size - 1], highest, x) }
}

proof fn joints_are_allowed_for(knots: [Fraction], degree: Int, curve: Piecewise) {
  require curve.fits_degree(degree)
  require every k in 1..curve.pieces.size {
    curve.pieces[k - 1].meets(
      curve.pieces[k],
      degree - repeats(knots, curve.pieces[k].start.value()),
    )
  }

  claim allow_for(knots, degree, curve)

  prove every x: Ratio { curve.is_smooth_at(x, degree - repeats(knots, x)) } by {
    prove every piece in curve.pieces {
      if piece.start.value().same(x) { repeats(knots, piece.start.value()) == repeats(knots, x) }
    }

    piecewise.is_as_smooth_as_pieces(curve, x, degree - repeats(knots, x))
  }
}
