// Works out the exact smoothest curve from left to right, and stops at an overflow. Each slope can
// be as long as the whole table, so it would take minutes to find them all first.

part of solver

import ./polynomial { Polynomial, Tangent }

// The coefficients of the curve so far, as a cubic with the fewest knots. Each is the blossom of a
// piece at three knots in a row.
type Draft {
  knots: List<Fraction>,  // The latest three.
  piece: Polynomial? = none,
  count: Int = 0,
  first_too_long: Int? = none,
  is_cubic: Bool = false,
}

// What the equations from point i on come down to, which is:
// before · slopes[i - 1] + own · slopes[i] = total.
data Rest { before: Integer, own: Integer, total: Integer }

fn Draft.new(start: Fraction) -> Draft { Draft { knots: List.filled(3, start) } }

// Draws a side, and returns the slope at each of its points.
fn Draft.add_side(edit self, side: [Point], ends: Ends) -> List<Fraction> fails Problem {
  var slopes = first_slopes(side, ends)
  for i in 1..side.size {
    if i > 1 {
      equation = equation_at(side, ends, i - 1)
      known = equation.before.mul(slopes[i - 2]).add(slopes[i - 1].mul("2"))
      slopes.push(equation.total.sub(known).div(equation.after))
    }

    from = Tangent { x: side[i - 1].x, y: side[i - 1].y, slope: slopes[i - 1] }
    to = Tangent { x: side[i].x, y: side[i].y, slope: slopes[i] }
    @add_piece(from.x, Polynomial.hermite(from, to))
  }

  for _ in 0..3 { @add_knot(side[side.size - 1].x) }
  slopes
}

fn Draft.add_piece(edit self, start: Fraction, take piece: Polynomial) fails Problem {
  if @piece == piece { return }
  if piece.degree() == 3 { @is_cubic = true }
  @piece = piece
  @add_knot(start)
}

fn Draft.add_knot(edit self, knot: Fraction) fails Problem {
  @knots.remove(0)
  @knots.push(knot)
  piece = @piece else panic("a side starts with a piece")
  if @first_too_long is none and piece.blossom(@knots).bit_length() > max_coefficient_bits {
    @first_too_long = @count
  }

  @count += 1

  // A curve with no cubic piece is returned in a lower degree, so it has other coefficients.
  if @is_cubic and @first_too_long is some(index) { fail :overflow(index) }
}

// Returns the slopes at a side's first two points, by elimination from its far end.
fn first_slopes(side: [Point], ends: Ends) -> List<Fraction> {
  zero = Integer.from_int(0)
  var rest = Rest { before: zero, own: Integer.from_int(1), total: zero }
  for i in reverse 1..side.size { rest = rest.preceded_by(equation_at(side, ends, i)) }

  whole = rest.preceded_by(equation_at(side, ends, 0))
  first = Fraction.from_integers(whole.total, whole.own)
  second = Fraction.from_integers(
    rest.total.mul(first.denominator).sub(rest.before.mul(first.numerator)),
    rest.own.mul(first.denominator),
  )

  [first, second]
}

// Takes in the equation of the point before. The long numbers here are only multiplied by short
// ones, and aren't reduced, since a divisor of two long numbers is slow to find.
fn Rest.preceded_by(self, equation: Equation) -> Rest {
  // `before` and `after` have the same denominator.
  bottom = equation.before.denominator
  after = equation.after.numerator

  // `scale` is just the part of the total's denominator that `own` doesn't have yet.
  total = equation.total.mul(Fraction.from_integers(@own.mul(bottom), Integer.from_int(1)))
  scale = total.denominator
  Rest {
    before: @own.mul(equation.before.numerator.mul(scale)),
    own: @own.mul(bottom.mul_int(2)).sub(@before.mul(after)).mul(scale),
    total: total.numerator.sub(@total.mul(after.mul(scale))),
  }
}
