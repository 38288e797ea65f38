// Curves as lists of polynomials, which is how they're evaluated and combined. This file makes,
// evaluates and cuts them, and its parts do the rest.

part piecewise/arithmetic, piecewise/calculus, piecewise/joints, theory/piecewise_lemmas

import ./theory/formula
import ./fraction { Fraction }
import ./polynomial { Polynomial }
import ./theory/ratio { Ratio }

// A piece holds from its start up to, but not at, the start of the next.
pub data Piece { start: Fraction, polynomial: Polynomial }

// The last piece holds up to the end, and at it.
pub type Piecewise { pub readonly pieces: List<Piece>, pub readonly end: Fraction }
  claim @pieces.size > 0 and strictly_in_order(@pieces)
  claim not @end.value().at_most(@pieces[@pieces.size - 1].start.value())

// The two sides of a point. They only differ where a piece starts.
pub spec type Side = before | after

pub spec fn Piecewise.value(self, x: Ratio) -> Ratio { value_of(@pieces, x) }

pub spec fn Piecewise.slope(self, x: Ratio) -> Ratio { @polynomial(:after, x).formula().slope(x) }

pub spec fn Piecewise.polynomial(self, side: Side, x: Ratio) -> Polynomial {
  polynomial_of(@pieces, side, x)
}

pub spec fn Piecewise.is_part_of(self, whole: Piecewise, from: Fraction, to: Fraction) -> Bool {
  @pieces[0].start == from and @end == to and every x: Ratio {
    if from.value().at_most(x) and not to.value().at_most(x) { @value(x) == whole.value(x) }
  }
}

pub spec fn Piecewise.is_merged_from(self, other: Piecewise) -> Bool {
  @has_domain_of(other)
    and every x: Ratio { @polynomial(:before, x) == other.polynomial(:before, x) }
    and every x: Ratio { @polynomial(:after, x) == other.polynomial(:after, x) }
    and every piece in @pieces { other.pieces.has(piece) }
}

pub spec fn Piecewise.is_near(self, other: Piecewise, tolerance: Fraction) -> Bool {
  @has_domain_of(other) and every x: Ratio {
    if x.is_between(@pieces[0].start.value(), @end.value()) {
      @value(x).is_within(tolerance.value(), other.value(x))
    }
  }
}

pub spec fn value_of(pieces: [Piece], x: Ratio) -> Ratio {
  require pieces.size > 0

  polynomial_of(pieces, :after, x).value(x)
}

// The polynomial of the last piece that has started on that side of x, or of the first if none has.
spec fn polynomial_of(pieces: [Piece], side: Side, x: Ratio) -> Polynomial {
  require pieces.size > 0

  last = pieces.size - 1
  if last == 0 or pieces[last].has_started(side, x) { return pieces[last].polynomial }
  polynomial_of(pieces[..last], side, x)
}

pub spec fn Piece.has_started(self, side: Side, x: Ratio) -> Bool {
  match side {
    :before => not x.at_most(@start.value())
    :after => @start.value().at_most(x)
  }
}

// Says whether each piece starts after the one before it. Unlike knots, no two may share an x.
spec fn strictly_in_order(pieces: [Piece]) -> Bool {
  every i in 1..pieces.size {
    not pieces[i].start.value().at_most(pieces[i - 1].start.value())
  }
}

pub fn Piecewise.new(take pieces: List<Piece>, end: Fraction) -> Piecewise {
  require pieces.size > 0, pieces[pieces.size - 1].start.is_below(end)
  claim result.pieces == old pieces and result.end == end

  for i in 1..pieces.size {
    if pieces[i].start.is_at_most(pieces[i - 1].start) { panic("the pieces are in order") }
  }

  Piecewise { pieces, end }
}

// Merges neighbors that are the same polynomial, after which `==` compares curves.
pub fn Piecewise.merged(self) -> Piecewise {
  claim every x: Ratio { result.polynomial(:before, x) == @polynomial(:before, x) }
  claim every x: Ratio { result.polynomial(:after, x) == @polynomial(:after, x) }
  claim every piece in result.pieces { @pieces.has(piece) }
  claim result.has_domain_of(self)

  var kept = [@pieces[0]].list()
  for i in 1..@pieces.size {
    invariant kept[kept.size - 1].start.value().at_most(@pieces[i - 1].start.value())
    invariant every x: Ratio {
      polynomial_of(kept, :before, x) == polynomial_of(@pieces[..i], :before, x)
    }

    invariant every x: Ratio {
      polynomial_of(kept, :after, x) == polynomial_of(@pieces[..i], :after, x)
    }

    piece = @pieces[i]
    if piece.polynomial != kept[kept.size - 1].polynomial { kept.push(piece) }
  }

  Piecewise.new(kept, @end)
}

pub fn Piecewise.has_domain_of(self, other: Piecewise) -> Bool {
  @pieces[0].start == other.pieces[0].start and @end == other.end
}

pub fn Piecewise.start(self) -> Fraction { @pieces[0].start }

pub spec fn Piecewise.fits_degree(self, degree: Int) -> Bool {
  every piece in @pieces { piece.polynomial.terms.size <= degree + 1 }
}

pub fn Piecewise.degree(self) -> Size {
  claim @fits_degree(result) and not @fits_degree(result - 1)

  var degree = 0
  for piece in @pieces { degree = max(degree, piece.polynomial.degree()) }
  degree
}

pub fn Piecewise.covers(self, x: Fraction) -> Bool { @start().is_at_most(x) and x.is_at_most(@end) }

// Returns the index of the piece that holds at x, or of the nearest one if x is outside the curve.
pub fn Piecewise.index_at(self, x: Fraction) -> Int {
  claim 0 <= result < @pieces.size and holds_at(@pieces, result, :after, x.value())

  var low = 0, high = @pieces.size
  while high - low > 1 {
    decreases high - low
    invariant low == 0 or @pieces[low].start.value().at_most(x.value())
    invariant high == @pieces.size or not @pieces[high].start.value().at_most(x.value())

    middle = (low + high) / 2
    if @pieces[middle].start.is_at_most(x) { low = middle } else { high = middle }
  }

  low
}

pub spec fn holds_at(pieces: [Piece], index: Int, side: Side, x: Ratio) -> Bool {
  require 0 <= index < pieces.size

  (index == 0 or pieces[index].has_started(side, x))
    and (index == pieces.size - 1 or not pieces[index + 1].has_started(side, x))
}

pub spec fn index_of(pieces: [Piece], side: Side, x: Ratio) -> Int {
  opaque

  require pieces.size > 0
  claim 0 <= result < pieces.size and holds_at(pieces, result, side, x)
  claim pieces[result].polynomial == polynomial_of(pieces, side, x)

  last = pieces.size - 1
  if last == 0 or pieces[last].has_started(side, x) {
    last
  } else {
    index_of(pieces[..last], side, x)
  }
}

pub fn Piecewise.at(self, x: Fraction) -> Fraction {
  claim result.value().same(@value(x.value()))

  index = @index_at(x)
  proof piece_holds(@pieces, index, :after, x.value())
  @pieces[index].polynomial.at(x)
}

// Returns the value that the curve comes to from the left.
pub fn Piecewise.arriving_at(self, x: Fraction) -> Fraction {
  claim result.value().same(@polynomial(:before, x.value()).value(x.value()))

  after = @index_at(x)
  index = if after > 0 and x.is_at_most(@pieces[after].start) { after - 1 } else { after }
  proof piece_holds(@pieces, index, :before, x.value())
  @pieces[index].polynomial.at(x)
}

// Returns the part from `from` to `to`, which have to be in the domain and in order. A piece that
// starts at `to` is left out.
pub fn Piecewise.restricted(self, from: Fraction, to: Fraction) -> Piecewise {
  claim result.pieces[0].start == from and result.end == to
  claim every x: Ratio {
    if from.value().at_most(x) and not to.value().at_most(x) {
      result.polynomial(:after, x) == @polynomial(:after, x)
    }
  }

  claim result.polynomial(:after, to.value()) == @polynomial(:before, to.value())

  first = @index_at(from)
  last = @index_at(to)
  var pieces = copy @pieces[first..if @pieces[last].start == to { last } else { last + 1 }]
  pieces[0].start = from
  part = Piecewise.new(pieces, to)

  prove every x: Ratio {
    if from.value().at_most(x) and not to.value().at_most(x) {
      part.polynomial(:after, x) == @polynomial(:after, x)
    }
  } by {
    piece_holds(@pieces, first + index_of(part.pieces, :after, x), :after, x)
  }

  proof piece_holds(part.pieces, part.pieces.size - 1, :after, to.value())
  proof piece_holds(@pieces, first + part.pieces.size - 1, :before, to.value())
  part
}

// Returns where the piece at this index gives way to the next, or where the curve ends.
pub fn Piecewise.end_of(self, index: Int) -> Fraction {
  if index + 1 < @pieces.size { @pieces[index + 1].start } else { @end }
}
