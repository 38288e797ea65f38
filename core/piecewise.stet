// Curves as lists of polynomials, which is the form that they're evaluated and combined in.

import ./fraction { Fraction }
import ./polynomial { Polynomial }
import ./ratio { Ratio, at_most_is_transitive }

// A piece holds from its start up to, but not at, the start of the next.
pub data Piece { start: Fraction, polynomial: Polynomial }

// The last piece holds up to the end, and at it.
pub type Piecewise { pub readonly pieces: List<Piece>, pub readonly end: Fraction }
  claim @pieces.size > 0 and in_order(@pieces)
  claim not @end.value().at_most(@pieces[@pieces.size - 1].start.value())

// A point where one polynomial gives way to another. `smoothness` is the highest derivative that's
// continuous there: -1 at a jump, 0 at a corner, 1 if the slope carries on too, and so on.
pub data Joint { at: Fraction, smoothness: Int }

pub spec fn Piecewise.value(self, x: Ratio) -> Ratio { value_of(@pieces, x) }

// The value of the last piece that has started by x, or of the first if none has.
spec fn value_of(pieces: [Piece], x: Ratio) -> Ratio {
  last = pieces.last() else return Ratio { top: 0, bottom: 1 }
  if pieces.size == 1 or last.start.value().at_most(x) { return last.polynomial.value(x) }
  value_of(pieces[..pieces.size - 1], x)
}

spec fn in_order(pieces: [Piece]) -> Bool {
  every i in 1..pieces.size {
    not pieces[i].start.value().at_most(pieces[i - 1].start.value())
  }
}

pub fn Piecewise.new(take pieces: List<Piece>, end: Fraction) -> Piecewise {
  require pieces.size > 0, pieces[pieces.size - 1].start.is_below(end)
  claim result.pieces == old pieces and result.end == end

  for i in 1..pieces.size {
    invariant in_order(pieces[..i])

    if pieces[i].start.is_at_most(pieces[i - 1].start) { panic("the pieces are in order") }
  }

  Piecewise { pieces, end }
}

// Merges neighbors that are the same polynomial, after which `==` compares curves.
pub fn Piecewise.merged(self) -> Piecewise {
  claim every x: Ratio { result.value(x) == @value(x) }
  claim result.has_domain_of(self)

  var kept = [@pieces[0]].list()
  for i in 1..@pieces.size {
    invariant kept.size > 0 and kept[0] == @pieces[0]
    invariant kept[kept.size - 1].start.value().at_most(@pieces[i - 1].start.value())
    invariant every x: Ratio { value_of(kept, x) == value_of(@pieces[..i], x) }

    piece = @pieces[i]
    spec previous = kept[kept.size - 1].start.value()
    proof at_most_is_transitive(previous, @pieces[i - 1].start.value(), piece.start.value())
    prove every x: Ratio {
      if piece.start.value().at_most(x) { previous.at_most(x) }
    } by {
      at_most_is_transitive(previous, piece.start.value(), x)
    }

    if piece.polynomial != kept[kept.size - 1].polynomial { kept.push(piece) }
  }

  Piecewise.new(kept, @end)
}

pub fn Piecewise.has_domain_of(self, other: Piecewise) -> Bool {
  @pieces[0].start == other.pieces[0].start and @end == other.end
}

pub fn Piecewise.start(self) -> Fraction { @pieces[0].start }

pub fn Piecewise.degree(self) -> Size {
  var degree = 0
  for piece in @pieces { degree = max(degree, piece.polynomial.degree()) }
  degree
}

pub fn Piecewise.covers(self, x: Fraction) -> Bool { @start().is_at_most(x) and x.is_at_most(@end) }

// Returns the index of the piece that holds at x, or of the nearest one if x is outside the curve.
pub fn Piecewise.index_at(self, x: Fraction) -> Int {
  claim 0 <= result < @pieces.size and holds_at(@pieces, result, x.value())

  var low = 0, high = @pieces.size
  while high - low > 1 {
    decreases high - low
    invariant 0 <= low < high <= @pieces.size
    invariant low == 0 or @pieces[low].start.value().at_most(x.value())
    invariant high == @pieces.size or not @pieces[high].start.value().at_most(x.value())

    middle = (low + high) / 2
    if @pieces[middle].start.is_at_most(x) { low = middle } else { high = middle }
  }

  low
}

spec fn holds_at(pieces: [Piece], index: Int, x: Ratio) -> Bool {
  require 0 <= index < pieces.size

  (index == 0 or pieces[index].start.value().at_most(x))
    and (index == pieces.size - 1 or not pieces[index + 1].start.value().at_most(x))
}

pub fn Piecewise.at(self, x: Fraction) -> Fraction {
  claim result.value().same(@value(x.value()))

  index = @index_at(x)
  proof value_is_of_piece(@pieces, index, x.value())
  @pieces[index].polynomial.at(x)
}

// The curve has to be merged.
pub fn Piecewise.joints(self) -> List<Joint> {
  List.filled_by(@pieces.size - 1, i => {
    after = @pieces[i + 1]
    change = after.polynomial.sub(@pieces[i].polynomial)
    Joint { at: after.start, smoothness: change.root_multiplicity(after.start) - 1 }
  })
}

proof fn value_is_of_piece(pieces: [Piece], index: Int, x: Ratio) {
  require in_order(pieces), 0 <= index < pieces.size, holds_at(pieces, index, x)
  decreases pieces.size
  claim value_of(pieces, x) == pieces[index].polynomial.value(x)

  last = pieces.size - 1
  if index < last {
    starts_rise(pieces, index + 1, last)
    if pieces[last].start.value().at_most(x) {
      at_most_is_transitive(pieces[index + 1].start.value(), pieces[last].start.value(), x)
    }

    value_is_of_piece(pieces[..last], index, x)
  }
}

proof fn starts_rise(pieces: [Piece], i: Int, j: Int) {
  require in_order(pieces), 0 <= i <= j < pieces.size
  decreases j
  claim pieces[i].start.value().at_most(pieces[j].start.value())

  if i < j {
    starts_rise(pieces, i, j - 1)
    at_most_is_transitive(
      pieces[i].start.value(),
      pieces[j - 1].start.value(),
      pieces[j].start.value(),
    )
  }
}
