// Curves as lists of polynomials, which is the form that they're evaluated and combined in.

import ./fraction { Fraction }
import ./polynomial { Polynomial }
import ./ratio { Ratio, at_most_is_transitive }

// A piece holds from its start up to, but not at, the start of the next.
pub data Piece { start: Fraction, polynomial: Polynomial }

// The last piece holds up to the end, and at it.
pub type Piecewise { pub readonly pieces: List<Piece>, pub readonly end: Fraction }
  claim @pieces.size > 0 and in_order(@pieces)
  claim not @end.value().at_most(@pieces[@pieces.size - 1].start.value())

// A point where one polynomial gives way to another. `smoothness` is the highest derivative that's
// continuous there: -1 at a jump, 0 at a corner, 1 if the slope carries on too, and so on.
pub data Joint { at: Fraction, smoothness: Int }

pub type Operation = add | sub | mul

pub spec fn Piecewise.value(self, x: Ratio) -> Ratio { value_of(@pieces, x) }

// The value of the last piece that has started by x, or of the first if none has.
spec fn value_of(pieces: [Piece], x: Ratio) -> Ratio {
  last = pieces.last() else return Ratio { top: 0, bottom: 1 }
  if pieces.size == 1 or last.start.value().at_most(x) { return last.polynomial.value(x) }
  value_of(pieces[..pieces.size - 1], x)
}

spec fn in_order(pieces: [Piece]) -> Bool {
  every i in 1..pieces.size {
    not pieces[i].start.value().at_most(pieces[i - 1].start.value())
  }
}

pub fn Piecewise.new(take pieces: List<Piece>, end: Fraction) -> Piecewise {
  require pieces.size > 0, pieces[pieces.size - 1].start.is_below(end)
  claim result.pieces == old pieces and result.end == end

  for i in 1..pieces.size {
    if pieces[i].start.is_at_most(pieces[i - 1].start) { panic("the pieces are in order") }
  }

  Piecewise { pieces, end }
}

// Merges neighbors that are the same polynomial, after which `==` compares curves.
pub fn Piecewise.merged(self) -> Piecewise {
  claim every x: Ratio { result.value(x) == @value(x) }
  claim result.has_domain_of(self)

  var kept = [@pieces[0]].list()
  for i in 1..@pieces.size {
    invariant every x: Ratio { value_of(kept, x) == value_of(@pieces[..i], x) }

    piece = @pieces[i]
    spec previous = kept[kept.size - 1].start.value()
    proof at_most_is_transitive(previous, @pieces[i - 1].start.value(), piece.start.value())

    if piece.polynomial != kept[kept.size - 1].polynomial { kept.push(piece) }
  }

  Piecewise.new(kept, @end)
}

// Returns a level curve over the same domain.
pub fn Piecewise.constant(self, level: Fraction) -> Piecewise {
  claim every x: Ratio { result.value(x) == level.value() }

  Piecewise.new([Piece { start: @start(), polynomial: Polynomial.constant(level) }], @end)
}

pub fn Piecewise.has_domain_of(self, other: Piecewise) -> Bool {
  @pieces[0].start == other.pieces[0].start and @end == other.end
}

pub fn Piecewise.start(self) -> Fraction { @pieces[0].start }

pub spec fn Piecewise.fits_degree(self, degree: Int) -> Bool {
  every piece in @pieces { piece.polynomial.terms.size <= degree + 1 }
}

pub fn Piecewise.degree(self) -> Size {
  claim @fits_degree(result) and not @fits_degree(result - 1)

  var degree = 0
  for piece in @pieces { degree = max(degree, piece.polynomial.degree()) }
  degree
}

pub fn Piecewise.covers(self, x: Fraction) -> Bool { @start().is_at_most(x) and x.is_at_most(@end) }

// Returns the index of the piece that holds at x, or of the nearest one if x is outside the curve.
pub fn Piecewise.index_at(self, x: Fraction) -> Int {
  claim 0 <= result < @pieces.size and holds_at(@pieces, result, x.value())

  var low = 0, high = @pieces.size
  while high - low > 1 {
    decreases high - low
    invariant low == 0 or @pieces[low].start.value().at_most(x.value())
    invariant high == @pieces.size or not @pieces[high].start.value().at_most(x.value())

    middle = (low + high) / 2
    if @pieces[middle].start.is_at_most(x) { low = middle } else { high = middle }
  }

  low
}

spec fn holds_at(pieces: [Piece], index: Int, x: Ratio) -> Bool {
  require 0 <= index < pieces.size

  (index == 0 or pieces[index].start.value().at_most(x))
    and (index == pieces.size - 1 or not pieces[index + 1].start.value().at_most(x))
}

pub fn Piecewise.at(self, x: Fraction) -> Fraction {
  claim result.value().same(@value(x.value()))

  index = @index_at(x)
  proof value_is_of_piece(@pieces, index, x.value())
  @pieces[index].polynomial.at(x)
}

// Returns the part from `from` to `to`, which have to be in the domain and in order. A piece that
// starts at `to` is left out.
pub fn Piecewise.restricted(self, from: Fraction, to: Fraction) -> Piecewise {
  var pieces = copy @pieces[@index_at(from)..@index_at(to) + 1]
  pieces[0].start = from
  pieces.retain(piece => piece.start != to)
  Piecewise.new(pieces, to)
}

// Returns where the piece at this index gives way to the next, or where the curve ends.
pub fn Piecewise.end_of(self, index: Int) -> Fraction {
  if index + 1 < @pieces.size { @pieces[index + 1].start } else { @end }
}

// Differentiates each piece by itself.
pub fn Piecewise.derivative(self) -> Piecewise {
  pieces =
    @pieces.map(piece => Piece { start: piece.start, polynomial: piece.polynomial.derivative() })
  Piecewise.new(pieces, @end)
}

// Returns the continuous antiderivative that starts at `initial`.
pub fn Piecewise.integral(self, initial: Fraction) -> Piecewise {
  var pieces = List<Piece>(), reached = initial
  for index, piece in @pieces {
    polynomial = piece.polynomial.integral(piece.start, reached)
    reached = polynomial.at(@end_of(index))
    pieces.push(Piece { start: piece.start, polynomial })
  }

  Piecewise.new(pieces, @end)
}

// The curve has to be merged.
pub fn Piecewise.joints(self) -> List<Joint> {
  List.filled_by(@pieces.size - 1, i => {
    after = @pieces[i + 1]
    change = after.polynomial.sub(@pieces[i].polynomial)
    Joint { at: after.start, smoothness: change.root_multiplicity(after.start) - 1 }
  })
}

// Adds, subtracts or multiplies two curves. The result has a piece wherever either of them starts
// one, and isn't merged.
pub fn Piecewise.combined(self, operation: Operation, other: Piecewise) -> Piecewise {
  require @has_domain_of(other)
  claim every x: Ratio {
    result.value(x).same(operation.exact(@value(x), other.value(x)))
  }

  claim result.has_domain_of(self)

  left = @pieces[..]
  right = other.pieces[..]
  var pieces = [operation.apply(left[0], right[0])].list(), i = 1, j = 1
  while i < left.size or j < right.size {
    decreases left.size - i + right.size - j
    invariant 1 <= i <= left.size and 1 <= j <= right.size
    invariant every x: Ratio {
      value_of(pieces, x).same(operation.exact(value_of(left[..i], x), value_of(right[..j], x)))
    }

    invariant i == left.size or right[j - 1].start.value().at_most(left[i].start.value())
    invariant j == right.size or left[i - 1].start.value().at_most(right[j].start.value())

    // Both move on where they share a joint.
    moves_left = j == right.size or (i < left.size and left[i].start.is_at_most(right[j].start))
    moves_right = i == left.size or (j < right.size and right[j].start.is_at_most(left[i].start))
    if moves_left { i += 1 }
    if moves_right { j += 1 }
    pieces.push(operation.apply(left[i - 1], right[j - 1]))
  }

  Piecewise.new(pieces, @end)
}

// Returns the piece that holds once both of these have started.
fn Operation.apply(self, left: Piece, right: Piece) -> Piece {
  claim every x: Ratio {
    result.polynomial.value(x).same(@exact(left.polynomial.value(x), right.polynomial.value(x)))
  }

  claim every x: Ratio {
    result.start.value().at_most(x)
      == (left.start.value().at_most(x) and right.start.value().at_most(x))
  }

  claim result.start == left.start or result.start == right.start

  polynomial = match self {
    :add => left.polynomial.add(right.polynomial)
    :sub => left.polynomial.sub(right.polynomial)
    :mul => left.polynomial.mul(right.polynomial)
  }

  Piece { start: left.start.max(right.start), polynomial }
}

pub spec fn Operation.exact(self, left: Ratio, right: Ratio) -> Ratio {
  match self {
    :add => left.plus(right)
    :sub => left.minus(right)
    :mul => left.times(right)
  }
}

pub proof fn value_is_of_piece(pieces: [Piece], index: Int, x: Ratio) {
  require in_order(pieces), 0 <= index < pieces.size, holds_at(pieces, index, x)
  decreases pieces.size
  claim value_of(pieces, x) == pieces[index].polynomial.value(x)

  last = pieces.size - 1
  if index < last {
    starts_rise(pieces, index + 1, last)

    value_is_of_piece(pieces[..last], index, x)
  }
}

proof fn starts_rise(pieces: [Piece], i: Int, j: Int) {
  require in_order(pieces), 0 <= i <= j < pieces.size
  decreases j
  claim pieces[i].start.value().at_most(pieces[j].start.value())

  if i < j { starts_rise(pieces, i, j - 1) }
}
