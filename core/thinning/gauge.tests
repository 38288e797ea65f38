import ../piecewise { Piece }

type Height = Int where -3 <= it <= 3
type Place = Int where 0 <= it <= 18

// A parabola that has these values at 0, 9 and 18.
data Trial { heights: [Height; 3], from: Place, to: Place }

fn Trial.polynomial(self) -> Polynomial {
  (a, b, c) = (Int(@heights[0]), Int(@heights[1]), Int(@heights[2]))
  Polynomial.new([
    Fraction.new(a, 4),
    Fraction.new(4 * b - 3 * a - c, 4 * 18),
    Fraction.new(a - 2 * b + c, 4 * 162),
  ])
}

// Returns the largest error of a parabola from `from` to `to`, which is at an end or at its vertex.
fn largest(error: Polynomial, from: Fraction, to: Fraction) -> Fraction {
  var found = error.at(from).abs().max(error.at(to).abs())
  if error.degree() == 2 {
    vertex = Fraction.from_integers(error.terms[1].neg(), error.terms[2].mul_int(2))
    found = found.max(error.at(vertex.max(from).min(to)).abs())
  }

  found
}

test "a gauge's answer is right, whatever it was asked before" (
  steps: [Height; 18],
  trials: [Trial; 12],
) {
  pieces = List.filled_by(18, i => Piece {
    start: Fraction.whole(i),
    polynomial: Polynomial.constant(Fraction.new(steps[i], 6)),
  })

  curve = Piecewise.new(pieces, "18")
  var gauge = Gauge.new(curve, tolerance: "1", slack: "0.01")
  for trial in trials {
    polynomial = trial.polynomial()
    for (first, end) in [(0, 18), (min(trial.from, trial.to), max(trial.from, trial.to))] {
      if first == end { continue }
      var error: Fraction = "0"
      for i in first..end {
        piece = curve.pieces[i]
        error = error.max(largest(polynomial.sub(piece.polynomial), piece.start, curve.end_of(i)))
      }

      if gauge.allows(polynomial, Fraction.whole(first), Fraction.whole(end)) {
        expect error.is_at_most("1")
      } else {
        expect not error.is_at_most("0.99")
      }
    }
  }
}
