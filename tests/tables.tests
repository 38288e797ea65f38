// Generated tables, and the tables that every way of drawing one refuses.

import splines { Fraction, Spline }
import ./model

type Gap = Int where 1 <= it <= 12
type Height = Int where -6 <= it <= 6
type Few = Int where 0 <= it <= 4

// Heights are few, so level and straight stretches are common.
data Step { gap: Gap, height: Height }

// A table with no split, of 2 to 6 points.
pub data Side { height: Height, steps: [Step; 5], inner: Few }

pub fn Side.points(self, start: Fraction) -> List<(Fraction, Fraction)> {
  var points = [(start, Fraction.new(@height, 3))].list(), x = start
  for step in @steps[..=@inner] {
    x = x.add(Fraction.new(step.gap * step.gap, 7))
    points.push((x, Fraction.new(step.height, 3)))
  }

  points
}

// Returns the points of three sides, each of which starts at the x where the one before it ends. If
// it starts at the same y too, there's no split, and the two are returned as one.
pub fn in_a_row(sides: [Side; 3]) -> List<List<(Fraction, Fraction)>> {
  var tables = List<List<(Fraction, Fraction)>>(), start: Fraction = "-2"
  for side in sides {
    points = side.points(start)
    start = points[points.size - 1].0
    if edit tables.last() is some(before) and before.last() == points.first() {
      before.extend(points[1..])
    } else {
      tables.push(points)
    }
  }

  tables
}

// Returns a derivative at one of a side's points, as that side has it.
pub fn derivative(spline: Spline, order: Int, side: [(Fraction, Fraction)], i: Int) -> Fraction {
  model.derivative(spline, order, side[i].0, from_left: i == side.size - 1)
}

pub fn level(xs: [Fraction]) -> List<(Fraction, Fraction)> { xs.map(x => (x, Fraction.whole(0))) }

// No two rows are the same, so each repeat of an x counts.
fn unlike(xs: [Fraction]) -> List<(Fraction, Fraction)> {
  List.filled_by(xs.size, i => (xs[i], Fraction.whole(i)))
}

pub type Kind = polyline | shape_keeping | smoothest | rounded

pub fn Kind.draw(self, points: [(Fraction, Fraction)]) -> Spline {
  match self {
    :polyline => Spline.polyline(points)
    :shape_keeping => Spline.shape_keeping(points)
    :smoothest => Spline.smoothest(points, "0").spline
    :rounded => Spline.smoothest(points, "0.001").spline
  }
}

// Returns what's wrong with a table, or "" if nothing is.
pub fn Kind.refusal(self, points: [(Fraction, Fraction)]) -> Text {
  _ = @draw(points) catch problem { return "{problem}" }
  ""
}

test "a table needs two points or more, in order, with a side on each hand of a split" {
  kind = each(Kind.all)
  empty = "a curve has to start before it ends"
  expect kind.refusal([]) == empty and kind.refusal(level(["1"])) == empty
  expect kind.refusal(level(["1", "1"])) == empty and kind.refusal(unlike(["1", "1"])) == empty
  expect kind.refusal(level(["0", "2", "1", "3"])) == "1 is out of order"
  expect kind.refusal(level(["3", "1", "2", "0"])) == "1 is out of order"

  repeated = "the knot at 0 is repeated more than degree + 1 times"
  expect kind.refusal(unlike(["0", "0", "1"])) == repeated
  expect kind.refusal(unlike(["-1", "0", "0"])) == repeated
  expect kind.refusal(unlike(["-1", "0", "0", "0", "1"])) == repeated
}

test "a y that's too long for a polyline is refused" {
  tiny = Fraction.whole(1).div(model.power_of_two(1024))
  expect each(Kind.all).refusal([("0", "0"), ("1", tiny), ("2", "1")])
    == "coefficient 1 needs more than 1024 bits"
}

test "every kind refuses just the tables that a polyline does" (xs: [Few; 5], size: Few) {
  points = unlike(xs[..=size].map(x => Fraction.whole(x)))
  for kind in Kind.all { expect kind.refusal(points) == Kind.polyline.refusal(points) }
}

test "a table is refused for the same reason as its polyline's knots" (xs: [Few; 6], size: Few) {
  var knots = xs[..size + 2].map(x => Fraction.whole(x))
  refusal = Kind.polyline.refusal(unlike(knots))
  if xs[size + 1] < xs[0] { knots.reverse() }

  ys = knots.map(_ => Fraction.whole(0))
  _ = Spline.new(1, knots[..1] + knots + knots[size + 1..], ys) catch problem {
    expect refusal == "{problem}"
    return
  }

  expect refusal == ""
}
