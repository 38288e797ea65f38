// Derivatives, integrals and areas.

part of piecewise

pub spec fn Piecewise.is_derivative_of(self, other: Piecewise) -> Bool {
  @has_domain_of(other) and every x: Ratio { @value(x).same(other.slope(x)) }
}

pub spec fn Piecewise.is_integral_from(self, initial: Fraction, other: Piecewise) -> Bool {
  other.is_derivative_of(self)
    and @is_continuous()
    and @value(@pieces[0].start.value()).same(initial.value())
}

// Says whether this curve is continuous, and each of its pieces has the other's for its slope.
pub spec fn Piecewise.integrates(self, other: Piecewise) -> Bool {
  @pieces.size == other.pieces.size
    and every k, piece in @pieces { piece.integrates(other.pieces[k]) }
    and every k in 1..@pieces.size { @pieces[k - 1].meets(@pieces[k], 0) }
}

pub spec fn Piece.integrates(self, other: Piece) -> Bool {
  @start == other.start
    and @polynomial.terms.size <= other.polynomial.terms.size + 1
    and @polynomial.formula().derivative().same(other.polynomial.formula())
}

// Differentiates each piece by itself.
pub fn Piecewise.derivative(self) -> Piecewise {
  claim result.has_domain_of(self) and every x: Ratio { result.value(x).same(@slope(x)) }

  var pieces = List<Piece>()
  for i, piece in @pieces {
    invariant pieces.size == i and every k in 0..i { pieces[k].start == @pieces[k].start }
    invariant every k in 0..i {
      every x: Ratio {
        pieces[k].polynomial.value(x).same(@pieces[k].polynomial.formula().slope(x))
      }
    }

    pieces.push(Piece { start: piece.start, polynomial: piece.polynomial.derivative() })
  }

  prove every x: Ratio { value_of(pieces, x).same(@slope(x)) } by {
    piece_holds(pieces, index_of(@pieces, :after, x), :after, x)
  }

  Piecewise.new(pieces, @end)
}

// Returns the continuous antiderivative that starts at `initial`.
pub fn Piecewise.integral(self, initial: Fraction) -> Piecewise {
  claim result.has_domain_of(self) and result.is_continuous() and result.integrates(self)
  claim every x: Ratio { result.slope(x).same(@value(x)) }
  claim result.value(@pieces[0].start.value()).same(initial.value())

  var pieces = List<Piece>(), reached = initial
  for index, piece in @pieces {
    invariant pieces.size == index and every k in 0..index { pieces[k].start == @pieces[k].start }
    invariant every k in 0..index {
      every x: Ratio {
        pieces[k].polynomial.formula().slope(x).same(@pieces[k].polynomial.value(x))
      }
    }

    // Each piece so far has the curve's for its slope.
    invariant every k in 0..index { pieces[k].integrates(@pieces[k]) }
    invariant every k in 1..index { pieces[k - 1].meets(pieces[k], 0) }
    invariant if index == 0 {
      reached == initial
    } else {
      pieces[0].polynomial.value(@pieces[0].start.value()).same(initial.value())
    }

    // Each piece starts at the value where the one before it ended.
    invariant if 0 < index < @pieces.size {
      reached.value().same(pieces[index - 1].polynomial.value(@pieces[index].start.value()))
    }

    polynomial = piece.polynomial.integral(piece.start, reached)
    proof if index > 0 {
      ratio.same_is_transitive(
        polynomial.value(piece.start.value()),
        reached.value(),
        pieces[index - 1].polynomial.value(piece.start.value()),
      )
    }

    proof formula.same_values_same_terms(
      polynomial.formula().derivative(),
      piece.polynomial.formula(),
    )
    reached = polynomial.at(@end_of(index))
    pieces.push(Piece { start: piece.start, polynomial })
  }

  integral = Piecewise.new(pieces, @end)
  prove every x: Ratio { integral.is_smooth_at(x, 0) } by { is_as_smooth_as_pieces(integral, x, 0) }
  proof piece_holds(integral.pieces, 0, :after, @pieces[0].start.value())
  prove every x: Ratio { integral.slope(x).same(@value(x)) } by {
    piece_holds(integral.pieces, index_of(@pieces, :after, x), :after, x)
  }

  integral
}

// Returns the definite integral from `from` to `to`, which may be in either order.
pub fn Piecewise.area(self, from: Fraction, to: Fraction) -> Fraction {
  claim every integral: Piecewise {
    if integral.integrates(self) {
      result.value().same(integral.value(to.value()).minus(integral.value(from.value())))
    }
  }

  first = @index_at(from)
  last = @index_at(to)
  area = if first <= last {
    @area_of(first, from, last, to)
  } else {
    @area_of(last, to, first, from).negated()
  }

  prove every integral: Piecewise {
    if integral.integrates(self) {
      area.value().same(integral.value(to.value()).minus(integral.value(from.value())))
    }
  } by {
    integral_piece_holds(integral, self, first, :after, from.value())
    integral_piece_holds(integral, self, last, :after, to.value())
    ratio.negation_swaps(area.value(), integral.value(to.value()), integral.value(from.value()))
  }

  area
}

// Returns the area from a point of one piece to a point of the same or a later one. A total can be
// as long as all of its pieces' areas together, and reducing a long fraction is slow. So it adds
// the two halves, which keeps most of the sums short.
fn Piecewise.area_of(self, first: Int, from: Fraction, last: Int, to: Fraction) -> Fraction {
  require 0 <= first <= last < @pieces.size
  decreases last - first
  claim every integral: Piecewise {
    if integral.integrates(self) {
      result.value().same(integral.rise(first, from.value(), last, to.value()))
    }
  }

  if first == last { return @pieces[first].polynomial.area(from, to) }
  middle = (first + last + 1) / 2
  at = @pieces[middle].start
  left = @area_of(first, from, middle - 1, at)
  right = @area_of(middle, at, last, to)
  area = left.add(right)

  prove every integral: Piecewise {
    if integral.integrates(self) {
      area.value().same(integral.rise(first, from.value(), last, to.value()))
    }
  } by {
    prove integral.pieces[middle - 1].polynomial.formula()
      .derived(0)
      .value(at.value())
      .same(integral.pieces[middle].polynomial.formula().derived(0).value(at.value()))
    ratio.changes_add_up(
      integral.pieces[first].polynomial.value(from.value()),
      integral.pieces[middle - 1].polynomial.value(at.value()),
      integral.pieces[middle].polynomial.value(at.value()),
      integral.pieces[last].polynomial.value(to.value()),
      left.value(),
      right.value(),
      area.value(),
    )
  }

  area
}

spec fn Piecewise.rise(self, first: Int, from: Ratio, last: Int, to: Ratio) -> Ratio {
  require 0 <= first <= last < @pieces.size

  @pieces[last].polynomial.value(to).minus(@pieces[first].polynomial.value(from))
}
