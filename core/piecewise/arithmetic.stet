// Sums, differences and products of curves.

part of piecewise

pub type Operation = add | sub | mul

pub spec fn Operation.exact(self, left: Ratio, right: Ratio) -> Ratio {
  match self {
    :add => left.plus(right)
    :sub => left.minus(right)
    :mul => left.times(right)
  }
}

pub spec fn Piecewise.combines(self, operation: Operation, a: Piecewise, b: Piecewise) -> Bool {
  @has_domain_of(a) and every x: Ratio { @value(x).same(operation.exact(a.value(x), b.value(x))) }
}

pub spec fn Piecewise.adjusts(self, operation: Operation, a: Piecewise, b: Fraction) -> Bool {
  @has_domain_of(a) and every x: Ratio { @value(x).same(operation.exact(a.value(x), b.value())) }
}

// Returns a level curve over the same domain.
pub fn Piecewise.constant(self, level: Fraction) -> Piecewise {
  claim every x: Ratio { result.value(x) == level.value() }

  Piecewise.new([Piece { start: @start(), polynomial: Polynomial.constant(level) }], @end)
}

// Adds, subtracts or multiplies two curves. The result has a piece wherever either of them starts
// one, and isn't merged.
pub fn Piecewise.combined(self, operation: Operation, other: Piecewise) -> Piecewise {
  require @has_domain_of(other)
  claim every x: Ratio {
    result.value(x).same(operation.exact(@value(x), other.value(x)))
  }

  claim result.has_domain_of(self)

  left = @pieces[..]
  right = other.pieces[..]
  var pieces = [operation.apply(left[0], right[0])].list(), i = 1, j = 1
  while i < left.size or j < right.size {
    decreases left.size - i + right.size - j
    invariant 1 <= i <= left.size and 1 <= j <= right.size
    invariant every x: Ratio {
      value_of(pieces, x).same(operation.exact(value_of(left[..i], x), value_of(right[..j], x)))
    }

    invariant i == left.size or right[j - 1].start.value().at_most(left[i].start.value())
    invariant j == right.size or left[i - 1].start.value().at_most(right[j].start.value())

    // Both move on where they share a joint.
    moves_left = j == right.size or (i < left.size and left[i].start.is_at_most(right[j].start))
    moves_right = i == left.size or (j < right.size and right[j].start.is_at_most(left[i].start))
    if moves_left { i += 1 }
    if moves_right { j += 1 }
    pieces.push(operation.apply(left[i - 1], right[j - 1]))
  }

  Piecewise.new(pieces, @end)
}

// Returns the piece that holds once both of these have started.
fn Operation.apply(self, left: Piece, right: Piece) -> Piece {
  claim every x: Ratio {
    result.polynomial.value(x).same(@exact(left.polynomial.value(x), right.polynomial.value(x)))
  }

  claim every x: Ratio {
    result.start.value().at_most(x)
      == (left.start.value().at_most(x) and right.start.value().at_most(x))
  }

  claim result.start == left.start or result.start == right.start

  polynomial = match self {
    :add => left.polynomial.add(right.polynomial)
    :sub => left.polynomial.sub(right.polynomial)
    :mul => left.polynomial.mul(right.polynomial)
  }

  Piece { start: left.start.max(right.start), polynomial }
}
