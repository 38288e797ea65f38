import ./piecewise { Piece }
import ./polynomial { Polynomial }

test "an error that's just within the tolerance is bounded with as little slack as that takes" {
  // This arch is 1 at its top, which is at 1/3.
  arch = Polynomial.new(["1", "0", "-1"], origin: "1/3")
  error = Piecewise.new([Piece { start: "0", polynomial: arch }], "1")
  tolerance: Fraction = "1.000000001"
  expect tolerance.is_below(bounds.over(error, "0", "1", "0.01").high)

  bound = error_bound(error, tolerance, "0.01")
  expect not bound.is_below("1") and bound.is_at_most(tolerance)
}
