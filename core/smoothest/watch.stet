// Follows a curve as it's drawn, and reports the overflow that it would have when it was finished.
// No proof covers this report, so it's only tested.

import ../bspline
import ../fraction { Fraction }
import ../polynomial { Polynomial, Tangent }
import ../problem { Problem }

// It works out the curve's coefficients as a cubic with the fewest knots. Each is the blossom of a
// piece at three knots in a row.
pub type OverflowWatch {
  knots: List<Fraction>,  // The latest three.
  piece: Polynomial? = none,
  count: Int = 0,
  first_too_long: Int? = none,
  is_cubic: Bool = false,
}

pub fn OverflowWatch.new(start: Fraction) -> OverflowWatch {
  OverflowWatch { knots: List.filled(3, start) }
}

// Takes in the cubic between two points. It only needs a knot if it differs from the one before.
pub fn OverflowWatch.add_stretch(edit self, from: Tangent, to: Tangent) fails Problem {
  piece = Polynomial.hermite(from, to)
  if @piece == piece { return }
  if piece.degree() == 3 { @is_cubic = true }
  @piece = piece
  @add_knot(from.x)
}

pub fn OverflowWatch.end_side(edit self, end: Fraction) fails Problem {
  for _ in 0..3 { @add_knot(end) }
}

fn OverflowWatch.add_knot(edit self, knot: Fraction) fails Problem {
  @knots.remove(0)
  @knots.push(knot)
  piece = @piece else panic("a side starts with a piece")
  if @first_too_long is none and bspline.is_too_long(piece.blossom(@knots)) {
    @first_too_long = @count
  }

  @count += 1

  // A curve with no cubic piece is returned in a lower degree, so it has other coefficients.
  if @is_cubic and @first_too_long is some(index) { fail :overflow(index) }
}
