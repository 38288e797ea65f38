// The tables that every way of drawing one refuses.

import splines { Fraction, Spline }
import ./helpers/tables { Kind }

type Few = Int where 0 <= it <= 4

// No two rows are the same, so each repeat of an x counts.
fn unlike(xs: [Fraction]) -> List<(Fraction, Fraction)> {
  List.filled_by(xs.size, i => (xs[i], Fraction.whole(i)))
}

test "a table needs two points or more, in order, with a side on each hand of a split" {
  kind = each(Kind.all)
  empty = "a curve has to start before it ends"
  expect kind.refusal([]) == empty and kind.refusal(tables.level(["1"])) == empty
  expect kind.refusal(tables.level(["1", "1"])) == empty
    and kind.refusal(unlike(["1", "1"])) == empty
  expect kind.refusal(tables.level(["0", "2", "1"])) == "1 is out of order"
  expect kind.refusal(tables.level(["0", "2", "1", "3"])) == "1 is out of order"
  expect kind.refusal(tables.level(["3", "1", "2", "0"])) == "1 is out of order"

  repeated = "the knot at 0 is repeated more than degree + 1 times"
  expect kind.refusal(unlike(["0", "0", "1"])) == repeated
  expect kind.refusal(unlike(["-1", "0", "0"])) == repeated
  expect kind.refusal(unlike(["-1", "0", "0", "0", "1"])) == repeated
}

test "every kind refuses just the tables that a polyline does" (xs: [Few; 5], size: Few) {
  points = unlike(xs[..=size].map(x => Fraction.whole(x)))
  for kind in Kind.all { expect kind.refusal(points) == Kind.polyline.refusal(points) }
}

test "a table is refused for the same reason as its polyline's knots" (xs: [Few; 6], size: Few) {
  var knots = xs[..size + 2].map(x => Fraction.whole(x))
  refusal = Kind.polyline.refusal(unlike(knots))
  if xs[size + 1] < xs[0] { knots.reverse() }

  ys = knots.map(_ => Fraction.whole(0))
  _ = Spline.new(1, knots[..1] + knots + knots[size + 1..], ys) catch problem {
    expect refusal == "{problem}"
    return
  }

  expect refusal == ""
}
