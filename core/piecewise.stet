// Curves as lists of polynomials, which is the form that they're evaluated and combined in.

import ./theory/formula
import ./fraction { Fraction }
import ./polynomial { Polynomial }
import ./theory/ratio { Ratio }

// A piece holds from its start up to, but not at, the start of the next.
pub data Piece { start: Fraction, polynomial: Polynomial }

// The last piece holds up to the end, and at it.
pub type Piecewise { pub readonly pieces: List<Piece>, pub readonly end: Fraction }
  claim @pieces.size > 0 and in_order(@pieces)
  claim not @end.value().at_most(@pieces[@pieces.size - 1].start.value())

// A point where one polynomial gives way to another. `smoothness` is the highest derivative that's
// continuous there: -1 at a jump, 0 at a corner, 1 if the slope carries on too, and so on.
pub data Joint { at: Fraction, smoothness: Int }

pub type Operation = add | sub | mul

// The two sides of a point. They only differ where a piece starts.
pub spec type Side = before | after

pub spec fn Piecewise.value(self, x: Ratio) -> Ratio { value_of(@pieces, x) }

pub spec fn Piecewise.slope(self, x: Ratio) -> Ratio { @polynomial(:after, x).formula().slope(x) }

pub spec fn Piecewise.polynomial(self, side: Side, x: Ratio) -> Polynomial {
  polynomial_of(@pieces, side, x)
}

// Says whether the two sides of x have the same value, and the same derivatives up to this order.
pub spec fn Piecewise.is_smooth_at(self, x: Ratio, order: Int) -> Bool {
  @polynomial(:before, x).formula().agrees(@polynomial(:after, x).formula(), x, order)
}

pub spec fn Piecewise.is_continuous(self) -> Bool {
  every x: Ratio {
    @polynomial(:before, x).value(x).same(@polynomial(:after, x).value(x))
  }
}

// Says whether this curve is continuous, and each of its pieces has the other's for its slope.
pub spec fn Piecewise.integrates(self, other: Piecewise) -> Bool {
  @pieces.size == other.pieces.size
    and every k, piece in @pieces { piece.integrates(other.pieces[k]) }
    and every k in 1..@pieces.size { @pieces[k - 1].meets(@pieces[k], 0) }
}

pub spec fn Piece.integrates(self, other: Piece) -> Bool {
  @start == other.start
    and @polynomial.terms.size <= other.polynomial.terms.size + 1
    and @polynomial.formula().derivative().same(other.polynomial.formula())
}

pub spec fn Piecewise.is_integral_from(self, initial: Fraction, other: Piecewise) -> Bool {
  other.is_derivative_of(self)
    and @is_continuous()
    and @value(@pieces[0].start.value()).same(initial.value())
}

pub spec fn Piecewise.is_derivative_of(self, other: Piecewise) -> Bool {
  @has_domain_of(other) and every x: Ratio { @value(x).same(other.slope(x)) }
}

pub spec fn Piecewise.combines(self, operation: Operation, a: Piecewise, b: Piecewise) -> Bool {
  @has_domain_of(a) and every x: Ratio { @value(x).same(operation.exact(a.value(x), b.value(x))) }
}

pub spec fn Piecewise.adjusts(self, operation: Operation, a: Piecewise, b: Fraction) -> Bool {
  @has_domain_of(a) and every x: Ratio { @value(x).same(operation.exact(a.value(x), b.value())) }
}

pub spec fn Piecewise.is_part_of(self, whole: Piecewise, from: Fraction, to: Fraction) -> Bool {
  @pieces[0].start == from and @end == to and every x: Ratio {
    if from.value().at_most(x) and not to.value().at_most(x) { @value(x) == whole.value(x) }
  }
}

pub spec fn Piecewise.is_merged_from(self, other: Piecewise) -> Bool {
  @has_domain_of(other)
    and every x: Ratio { @polynomial(:before, x) == other.polynomial(:before, x) }
    and every x: Ratio { @polynomial(:after, x) == other.polynomial(:after, x) }
    and every piece in @pieces { other.pieces.has(piece) }
}

pub spec fn Piecewise.is_near(self, other: Piecewise, tolerance: Fraction) -> Bool {
  @has_domain_of(other) and every x: Ratio {
    if x.is_between(@pieces[0].start.value(), @end.value()) {
      @value(x).is_within(tolerance.value(), other.value(x))
    }
  }
}

pub spec fn value_of(pieces: [Piece], x: Ratio) -> Ratio {
  require pieces.size > 0

  polynomial_of(pieces, :after, x).value(x)
}

// The polynomial of the last piece that has started on that side of x, or of the first if none has.
spec fn polynomial_of(pieces: [Piece], side: Side, x: Ratio) -> Polynomial {
  require pieces.size > 0

  last = pieces.size - 1
  if last == 0 or pieces[last].has_started(side, x) { return pieces[last].polynomial }
  polynomial_of(pieces[..last], side, x)
}

pub spec fn Piece.has_started(self, side: Side, x: Ratio) -> Bool {
  match side {
    :before => not x.at_most(@start.value())
    :after => @start.value().at_most(x)
  }
}

spec fn in_order(pieces: [Piece]) -> Bool {
  every i in 1..pieces.size {
    not pieces[i].start.value().at_most(pieces[i - 1].start.value())
  }
}

pub fn Piecewise.new(take pieces: List<Piece>, end: Fraction) -> Piecewise {
  require pieces.size > 0, pieces[pieces.size - 1].start.is_below(end)
  claim result.pieces == old pieces and result.end == end

  for i in 1..pieces.size {
    if pieces[i].start.is_at_most(pieces[i - 1].start) { panic("the pieces are in order") }
  }

  Piecewise { pieces, end }
}

// Merges neighbors that are the same polynomial, after which `==` compares curves.
pub fn Piecewise.merged(self) -> Piecewise {
  claim every x: Ratio { result.polynomial(:before, x) == @polynomial(:before, x) }
  claim every x: Ratio { result.polynomial(:after, x) == @polynomial(:after, x) }
  claim every piece in result.pieces { @pieces.has(piece) }
  claim result.has_domain_of(self)

  var kept = [@pieces[0]].list()
  for i in 1..@pieces.size {
    invariant kept[kept.size - 1].start.value().at_most(@pieces[i - 1].start.value())
    invariant every x: Ratio {
      polynomial_of(kept, :before, x) == polynomial_of(@pieces[..i], :before, x)
    }

    invariant every x: Ratio {
      polynomial_of(kept, :after, x) == polynomial_of(@pieces[..i], :after, x)
    }

    piece = @pieces[i]
    if piece.polynomial != kept[kept.size - 1].polynomial { kept.push(piece) }
  }

  Piecewise.new(kept, @end)
}

// Returns a level curve over the same domain.
pub fn Piecewise.constant(self, level: Fraction) -> Piecewise {
  claim every x: Ratio { result.value(x) == level.value() }

  Piecewise.new([Piece { start: @start(), polynomial: Polynomial.constant(level) }], @end)
}

pub fn Piecewise.has_domain_of(self, other: Piecewise) -> Bool {
  @pieces[0].start == other.pieces[0].start and @end == other.end
}

pub fn Piecewise.start(self) -> Fraction { @pieces[0].start }

pub spec fn Piecewise.fits_degree(self, degree: Int) -> Bool {
  every piece in @pieces { piece.polynomial.terms.size <= degree + 1 }
}

pub fn Piecewise.degree(self) -> Size {
  claim @fits_degree(result) and not @fits_degree(result - 1)

  var degree = 0
  for piece in @pieces { degree = max(degree, piece.polynomial.degree()) }
  degree
}

pub fn Piecewise.covers(self, x: Fraction) -> Bool { @start().is_at_most(x) and x.is_at_most(@end) }

// Returns the index of the piece that holds at x, or of the nearest one if x is outside the curve.
pub fn Piecewise.index_at(self, x: Fraction) -> Int {
  claim 0 <= result < @pieces.size and holds_at(@pieces, result, :after, x.value())

  var low = 0, high = @pieces.size
  while high - low > 1 {
    decreases high - low
    invariant low == 0 or @pieces[low].start.value().at_most(x.value())
    invariant high == @pieces.size or not @pieces[high].start.value().at_most(x.value())

    middle = (low + high) / 2
    if @pieces[middle].start.is_at_most(x) { low = middle } else { high = middle }
  }

  low
}

pub spec fn holds_at(pieces: [Piece], index: Int, side: Side, x: Ratio) -> Bool {
  require 0 <= index < pieces.size

  (index == 0 or pieces[index].has_started(side, x))
    and (index == pieces.size - 1 or not pieces[index + 1].has_started(side, x))
}

pub spec fn index_of(pieces: [Piece], side: Side, x: Ratio) -> Int {
  opaque

  require pieces.size > 0
  claim 0 <= result < pieces.size and holds_at(pieces, result, side, x)
  claim pieces[result].polynomial == polynomial_of(pieces, side, x)

  last = pieces.size - 1
  if last == 0 or pieces[last].has_started(side, x) {
    last
  } else {
    index_of(pieces[..last], side, x)
  }
}

pub fn Piecewise.at(self, x: Fraction) -> Fraction {
  claim result.value().same(@value(x.value()))

  index = @index_at(x)
  proof piece_holds(@pieces, index, :after, x.value())
  @pieces[index].polynomial.at(x)
}

// Returns the value that the curve comes to from the left.
pub fn Piecewise.arriving_at(self, x: Fraction) -> Fraction {
  claim result.value().same(@polynomial(:before, x.value()).value(x.value()))

  after = @index_at(x)
  index = if after > 0 and x.is_at_most(@pieces[after].start) { after - 1 } else { after }
  proof piece_holds(@pieces, index, :before, x.value())
  @pieces[index].polynomial.at(x)
}

// Returns the part from `from` to `to`, which have to be in the domain and in order. A piece that
// starts at `to` is left out.
pub fn Piecewise.restricted(self, from: Fraction, to: Fraction) -> Piecewise {
  claim result.pieces[0].start == from and result.end == to
  claim every x: Ratio {
    if from.value().at_most(x) and not to.value().at_most(x) {
      result.polynomial(:after, x) == @polynomial(:after, x)
    }
  }

  claim result.polynomial(:after, to.value()) == @polynomial(:before, to.value())

  first = @index_at(from)
  last = @index_at(to)
  var pieces = copy @pieces[first..if @pieces[last].start == to { last } else { last + 1 }]
  pieces[0].start = from
  part = Piecewise.new(pieces, to)

  prove every x: Ratio {
    if from.value().at_most(x) and not to.value().at_most(x) {
      part.polynomial(:after, x) == @polynomial(:after, x)
    }
  } by {
    piece_holds(@pieces, first + index_of(part.pieces, :after, x), :after, x)
  }

  proof piece_holds(part.pieces, part.pieces.size - 1, :after, to.value())
  proof piece_holds(@pieces, first + part.pieces.size - 1, :before, to.value())
  part
}

// Returns where the piece at this index gives way to the next, or where the curve ends.
pub fn Piecewise.end_of(self, index: Int) -> Fraction {
  if index + 1 < @pieces.size { @pieces[index + 1].start } else { @end }
}

// Differentiates each piece by itself.
pub fn Piecewise.derivative(self) -> Piecewise {
  claim result.has_domain_of(self) and every x: Ratio { result.value(x).same(@slope(x)) }

  var pieces = List<Piece>()
  for i, piece in @pieces {
    invariant pieces.size == i and every k in 0..i { pieces[k].start == @pieces[k].start }
    invariant every k in 0..i {
      every x: Ratio {
        pieces[k].polynomial.value(x).same(@pieces[k].polynomial.formula().slope(x))
      }
    }

    pieces.push(Piece { start: piece.start, polynomial: piece.polynomial.derivative() })
  }

  prove every x: Ratio { value_of(pieces, x).same(@slope(x)) } by {
    piece_holds(pieces, index_of(@pieces, :after, x), :after, x)
  }

  Piecewise.new(pieces, @end)
}

// Returns the continuous antiderivative that starts at `initial`.
pub fn Piecewise.integral(self, initial: Fraction) -> Piecewise {
  claim result.has_domain_of(self) and result.is_continuous() and result.integrates(self)
  claim every x: Ratio { result.slope(x).same(@value(x)) }
  claim result.value(@pieces[0].start.value()).same(initial.value())

  var pieces = List<Piece>(), reached = initial
  for index, piece in @pieces {
    invariant pieces.size == index and every k in 0..index { pieces[k].start == @pieces[k].start }
    invariant every k in 0..index {
      every x: Ratio {
        pieces[k].polynomial.formula().slope(x).same(@pieces[k].polynomial.value(x))
      }
    }

    // Each piece so far has the curve's for its slope.
    invariant every k in 0..index { pieces[k].integrates(@pieces[k]) }
    invariant every k in 1..index { pieces[k - 1].meets(pieces[k], 0) }
    invariant if index == 0 {
      reached == initial
    } else {
      pieces[0].polynomial.value(@pieces[0].start.value()).same(initial.value())
    }

    // Each piece starts at the value where the one before it ended.
    invariant if 0 < index < @pieces.size {
      reached.value().same(pieces[index - 1].polynomial.value(@pieces[index].start.value()))
    }

    polynomial = piece.polynomial.integral(piece.start, reached)
    proof if index > 0 {
      ratio.same_is_transitive(
        polynomial.value(piece.start.value()),
        reached.value(),
        pieces[index - 1].polynomial.value(piece.start.value()),
      )
    }

    proof formula.same_values_same_terms(
      polynomial.formula().derivative(),
      piece.polynomial.formula(),
    )
    reached = polynomial.at(@end_of(index))
    pieces.push(Piece { start: piece.start, polynomial })
  }

  integral = Piecewise.new(pieces, @end)
  prove every x: Ratio { integral.is_smooth_at(x, 0) } by { is_as_smooth_as_pieces(integral, x, 0) }
  proof piece_holds(integral.pieces, 0, :after, @pieces[0].start.value())
  prove every x: Ratio { integral.slope(x).same(@value(x)) } by {
    piece_holds(integral.pieces, index_of(@pieces, :after, x), :after, x)
  }

  integral
}

// Returns the definite integral from `from` to `to`, which may be in either order.
pub fn Piecewise.area(self, from: Fraction, to: Fraction) -> Fraction {
  claim every integral: Piecewise {
    if integral.integrates(self) {
      result.value().same(integral.value(to.value()).minus(integral.value(from.value())))
    }
  }

  first = @index_at(from)
  last = @index_at(to)
  area = if first <= last {
    @area_of(first, from, last, to)
  } else {
    @area_of(last, to, first, from).negated()
  }

  prove every integral: Piecewise {
    if integral.integrates(self) {
      area.value().same(integral.value(to.value()).minus(integral.value(from.value())))
    }
  } by {
    integral_piece_holds(integral, self, first, :after, from.value())
    integral_piece_holds(integral, self, last, :after, to.value())
    ratio.negation_swaps(area.value(), integral.value(to.value()), integral.value(from.value()))
  }

  area
}

// Returns the area from a point of one piece to a point of the same or a later one. A total can be
// as long as all of its pieces' areas together, and reducing a long fraction is slow. So it adds
// the two halves, which keeps most of the sums short.
fn Piecewise.area_of(self, first: Int, from: Fraction, last: Int, to: Fraction) -> Fraction {
  require 0 <= first <= last < @pieces.size
  decreases last - first
  claim every integral: Piecewise {
    if integral.integrates(self) {
      result.value().same(integral.rise(first, from.value(), last, to.value()))
    }
  }

  if first == last { return @pieces[first].polynomial.area(from, to) }
  middle = (first + last + 1) / 2
  at = @pieces[middle].start
  left = @area_of(first, from, middle - 1, at)
  right = @area_of(middle, at, last, to)
  area = left.add(right)

  prove every integral: Piecewise {
    if integral.integrates(self) {
      area.value().same(integral.rise(first, from.value(), last, to.value()))
    }
  } by {
    prove integral.pieces[middle - 1].polynomial.formula()
      .derived(0)
      .value(at.value())
      .same(integral.pieces[middle].polynomial.formula().derived(0).value(at.value()))
    ratio.changes_add_up(
      integral.pieces[first].polynomial.value(from.value()),
      integral.pieces[middle - 1].polynomial.value(at.value()),
      integral.pieces[middle].polynomial.value(at.value()),
      integral.pieces[last].polynomial.value(to.value()),
      left.value(),
      right.value(),
      area.value(),
    )
  }

  area
}

spec fn Piecewise.rise(self, first: Int, from: Ratio, last: Int, to: Ratio) -> Ratio {
  require 0 <= first <= last < @pieces.size

  @pieces[last].polynomial.value(to).minus(@pieces[first].polynomial.value(from))
}

pub spec fn Piece.meets(self, next: Piece, order: Int) -> Bool {
  opaque
  @polynomial.formula().agrees(next.polynomial.formula(), next.start.value(), order)
}

// The curve has to be merged.
pub fn Piecewise.joints(self) -> List<Joint> {
  claim result.size == @pieces.size - 1
  claim every i, joint in result { joint.at == @pieces[i + 1].start and @has_joint(joint) }

  var joints = List<Joint>()
  for i in 1..@pieces.size {
    at = @pieces[i].start
    joint = Joint { at, smoothness: @pieces[i - 1].polynomial.contact(@pieces[i].polynomial, at) }
    prove @has_joint(joint) by {
      piece_holds(@pieces, i - 1, :before, at.value())
      piece_holds(@pieces, i, :after, at.value())
    }

    joints.push(joint)
  }

  joints
}

// Says whether the curve is just as smooth there as the joint says, and no smoother.
pub spec fn Piecewise.has_joint(self, joint: Joint) -> Bool {
  opaque
  joint.smoothness >= -1
    and @is_smooth_at(joint.at.value(), joint.smoothness)
    and not @is_smooth_at(joint.at.value(), joint.smoothness + 1)
}

// Adds, subtracts or multiplies two curves. The result has a piece wherever either of them starts
// one, and isn't merged.
pub fn Piecewise.combined(self, operation: Operation, other: Piecewise) -> Piecewise {
  require @has_domain_of(other)
  claim every x: Ratio {
    result.value(x).same(operation.exact(@value(x), other.value(x)))
  }

  claim result.has_domain_of(self)

  left = @pieces[..]
  right = other.pieces[..]
  var pieces = [operation.apply(left[0], right[0])].list(), i = 1, j = 1
  while i < left.size or j < right.size {
    decreases left.size - i + right.size - j
    invariant 1 <= i <= left.size and 1 <= j <= right.size
    invariant every x: Ratio {
      value_of(pieces, x).same(operation.exact(value_of(left[..i], x), value_of(right[..j], x)))
    }

    invariant i == left.size or right[j - 1].start.value().at_most(left[i].start.value())
    invariant j == right.size or left[i - 1].start.value().at_most(right[j].start.value())

    // Both move on where they share a joint.
    moves_left = j == right.size or (i < left.size and left[i].start.is_at_most(right[j].start))
    moves_right = i == left.size or (j < right.size and right[j].start.is_at_most(left[i].start))
    if moves_left { i += 1 }
    if moves_right { j += 1 }
    pieces.push(operation.apply(left[i - 1], right[j - 1]))
  }

  Piecewise.new(pieces, @end)
}

// Returns the piece that holds once both of these have started.
fn Operation.apply(self, left: Piece, right: Piece) -> Piece {
  claim every x: Ratio {
    result.polynomial.value(x).same(@exact(left.polynomial.value(x), right.polynomial.value(x)))
  }

  claim every x: Ratio {
    result.start.value().at_most(x)
      == (left.start.value().at_most(x) and right.start.value().at_most(x))
  }

  claim result.start == left.start or result.start == right.start

  polynomial = match self {
    :add => left.polynomial.add(right.polynomial)
    :sub => left.polynomial.sub(right.polynomial)
    :mul => left.polynomial.mul(right.polynomial)
  }

  Piece { start: left.start.max(right.start), polynomial }
}

pub spec fn Operation.exact(self, left: Ratio, right: Ratio) -> Ratio {
  match self {
    :add => left.plus(right)
    :sub => left.minus(right)
    :mul => left.times(right)
  }
}

pub proof fn piece_holds(pieces: [Piece], index: Int, side: Side, x: Ratio) {
  require in_order(pieces), 0 <= index < pieces.size, holds_at(pieces, index, side, x)
  decreases pieces.size
  claim polynomial_of(pieces, side, x) == pieces[index].polynomial

  last = pieces.size - 1
  if index < last {
    starts_rise(pieces, index + 1, last)

    piece_holds(pieces[..last], index, side, x)
  }
}

pub proof fn integral_piece_holds(
  integral: Piecewise,
  curve: Piecewise,
  index: Int,
  side: Side,
  x: Ratio,
) {
  require integral.integrates(curve), 0 <= index < curve.pieces.size
  require holds_at(curve.pieces, index, side, x)
  claim integral.polynomial(side, x) == integral.pieces[index].polynomial
  claim holds_at(integral.pieces, index, side, x)

  piece_holds(integral.pieces, index, side, x)
}

pub proof fn integral_is_smoother(integral: Piecewise, curve: Piecewise, x: Ratio, order: Int) {
  require integral.integrates(curve), integral.is_continuous(), curve.is_smooth_at(x, order)
  claim integral.is_smooth_at(x, order + 1)

  integral_piece_holds(integral, curve, index_of(curve.pieces, :before, x), :before, x)
  integral_piece_holds(integral, curve, index_of(curve.pieces, :after, x), :after, x)
  before = integral.polynomial(:before, x).formula()
  after = integral.polynomial(:after, x).formula()
  formula.agreement_carries_over(
    before.derivative(),
    curve.polynomial(:before, x).formula(),
    after.derivative(),
    curve.polynomial(:after, x).formula(),
    x,
    order,
  )
  formula.slopes_add_an_order(before, after, x, order)
}

// Where the two sides of x have different pieces, the second one starts at x.
pub proof fn sides_meet_at_start(pieces: [Piece], x: Ratio) {
  require pieces.size > 0, in_order(pieces)

  spec before = index_of(pieces, :before, x)
  spec after = index_of(pieces, :after, x)

  claim before == after or (before + 1 == after and pieces[after].start.value().same(x))

  if before > after { starts_rise(pieces, after + 1, before) }
  if before < after {
    starts_rise(pieces, before + 1, after)
    if before + 1 < after { starts_rise(pieces, before + 1, after - 1) }
  }
}

pub proof fn starts_rise(pieces: [Piece], i: Int, j: Int) {
  require in_order(pieces), 0 <= i <= j < pieces.size
  decreases j
  claim pieces[i].start.value().at_most(pieces[j].start.value())

  if i < j { starts_rise(pieces, i, j - 1) }
}

// A curve is as smooth at x as the pieces that meet there, and smooth to any order if none do.
pub proof fn is_as_smooth_as_pieces(curve: Piecewise, x: Ratio, order: Int) {
  require every k in 1..curve.pieces.size {
    if curve.pieces[k].start.value().same(x) { curve.pieces[k - 1].meets(curve.pieces[k], order) }
  }

  claim curve.is_smooth_at(x, order)

  sides_meet_at_start(curve.pieces, x)
  before = index_of(curve.pieces, :before, x)
  after = index_of(curve.pieces, :after, x)
  if before != after {
    formula.same_point_agrees(
      curve.pieces[before].polynomial.formula(),
      curve.pieces[after].polynomial.formula(),
      curve.pieces[after].start.value(),
      x,
      order,
    )
  }
}

// No two pieces meet at the start or the end.
pub proof fn ends_are_smooth(curve: Piecewise, x: Ratio, order: Int) {
  require curve.pieces[0].start.value().same(x) or curve.end.value().same(x)
  claim curve.is_smooth_at(x, order)

  ratio.same_is_both_ways(curve.pieces[0].start.value(), x)
  ratio.same_is_both_ways(curve.end.value(), x)
  prove every k in 1..curve.pieces.size { not curve.pieces[k].start.value().same(x) } by {
    starts_rise(curve.pieces, 1, k)
    starts_rise(curve.pieces, k, curve.pieces.size - 1)
    ratio.same_is_both_ways(curve.pieces[k].start.value(), x)
  }

  is_as_smooth_as_pieces(curve, x, order)
}

// Agreement doesn't depend on how the point is written, and nor do the pieces on its two sides.
pub proof fn same_point_is_smooth(curve: Piecewise, x: Ratio, y: Ratio, order: Int) {
  require x.same(y), curve.is_smooth_at(x, order)
  claim curve.is_smooth_at(y, order)

  ratio.same_is_both_ways(x, y)
  piece_holds(curve.pieces, index_of(curve.pieces, :before, x), :before, y)
  piece_holds(curve.pieces, index_of(curve.pieces, :after, x), :after, y)
  formula.same_point_agrees(
    curve.polynomial(:before, x).formula(),
    curve.polynomial(:after, x).formula(),
    x,
    y,
    order,
  )
}

// A curve is continuous just if none of its joints is a jump.
pub proof fn only_jumps_break_continuity(curve: Piecewise, joints: [Joint]) {
  require joints.size == curve.pieces.size - 1
  require every i, joint in joints {
    joint.at == curve.pieces[i + 1].start and curve.has_joint(joint)
  }

  claim curve.is_continuous() == every joint in joints { joint.smoothness >= 0 }

  prove every joint in joints {
    curve.is_smooth_at(joint.at.value(), 0) == (joint.smoothness >= 0)
  }

  if every joint in joints { joint.smoothness >= 0 } {
    prove every x: Ratio { curve.is_smooth_at(x, 0) } by {
      sides_meet_at_start(curve.pieces, x)
      after = index_of(curve.pieces, :after, x)
      if index_of(curve.pieces, :before, x) != after {
        same_point_is_smooth(curve, joints[after - 1].at.value(), x, 0)
      }
    }
  }
}
