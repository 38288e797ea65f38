// Generated tables, and the ways to draw a curve through one.

import splines { Fraction, Spline }
import ./model

type Gap = Int where 1 <= it <= 12
type Height = Int where -6 <= it <= 6
type Few = Int where 0 <= it <= 4

// Heights are few, so level and straight stretches are common.
data Step { gap: Gap, height: Height }

// A table with no split, of 2 to 6 points.
pub data Side { height: Height, steps: [Step; 5], inner: Few }

pub fn Side.points(self, start: Fraction) -> List<(Fraction, Fraction)> {
  var points = [(start, Fraction.new(@height, 3))].list(), x = start
  for step in @steps[..=@inner] {
    x = x.add(Fraction.new(step.gap * step.gap, 7))
    points.push((x, Fraction.new(step.height, 3)))
  }

  points
}

// Returns the points of three sides, each of which starts at the x where the one before it ends. If
// it starts at the same y too, there's no split, and the two are returned as one.
pub fn in_a_row(sides: [Side; 3]) -> List<List<(Fraction, Fraction)>> {
  var tables = List<List<(Fraction, Fraction)>>(), start: Fraction = "-2"
  for side in sides {
    points = side.points(start)
    start = points[points.size - 1].0
    if edit tables.last() is some(before) and before.last() == points.first() {
      before.extend(points[1..])
    } else {
      tables.push(points)
    }
  }

  tables
}

// Returns a derivative at one of a side's points, as that side has it.
pub fn derivative(spline: Spline, order: Int, side: [(Fraction, Fraction)], i: Int) -> Fraction {
  model.derivative(spline, order, side[i].0, from_left: i == side.size - 1)
}

// Points about 1 apart, with six decimals in x.
pub fn uneven(count: Int) -> List<(Fraction, Fraction)> {
  List.filled_by(count, i => {
    (Fraction.new(i * 1_000_000 + i * i * i % 499_979, 1_000_000), Fraction.new(i * i % 1009, 1000))
  })
}

pub fn level(xs: [Fraction]) -> List<(Fraction, Fraction)> { xs.map(x => (x, Fraction.whole(0))) }

pub type Kind = polyline | shape_keeping | smoothest | rounded

pub fn Kind.draw(self, points: [(Fraction, Fraction)]) -> Spline {
  match self {
    :polyline => Spline.polyline(points)
    :shape_keeping => Spline.shape_keeping(points)
    :smoothest => Spline.smoothest(points, "0").spline
    :rounded => Spline.smoothest(points, "0.001").spline
  }
}

// Returns what's wrong with a table, or "" if nothing is.
pub fn Kind.refusal(self, points: [(Fraction, Fraction)]) -> Text {
  _ = @draw(points) catch problem { return "{problem}" }
  ""
}
