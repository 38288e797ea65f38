// Thins readings that flicker, where a knot can only go once its neighbor has. Each has to lose
// nearly all of its knots, in a time that grows about in step with them.

import splines { Fraction, Spline }
import ./timing { timed }

table Kind      | tolerance: Str | most_knots: Int {
  polyline      | "0.99999"      | 10
  shape_keeping | "0.9"          | 30
  smoothest     | "0.9"          | 30
}

// Where a reading is halfway between the two levels. Knots start to go from there.
type Calm = at_start | at_end | in_middle

fn Calm.index(self, count: Int) -> Int {
  match self {
    :at_start => 0
    :at_end => count - 1
    :in_middle => count / 2
  }
}

// The levels rise by `drift` from each point to the next.
data Flicker { kind: Kind, calm: Calm, drift: Fraction = "0" }

fn Flicker.curve(self, count: Int) -> Spline {
  points = List.filled_by(count, i => {
    height = if i == @calm.index(count) { Fraction.new(1, 2) } else { Fraction.whole(i % 2) }
    (Fraction.whole(i), height.add(@drift.mul(Fraction.whole(i))))
  })

  match @kind {
    :polyline => Spline.polyline(points)
    :shape_keeping => Spline.shape_keeping(points)
    :smoothest => Spline.smoothest(points, "0.000001").spline
  }
}

// Checks that nearly all the knots go, and returns how long that took.
fn Flicker.thin(self, count: Int) -> Duration {
  curve = @curve(count)
  tolerance = Fraction.parse(@kind.tolerance) else panic("a tolerance is a decimal")
  run = timed("{self}, {count} points", () => curve.thinned(tolerance))
  knots = run.answer.spline.knots().size
  if knots > @kind.most_knots { panic("{knots} knots are left, which is too many") }
  run.taken
}

// Eight times the points take about ten times as long, and would take 64 if time grew as the
// square.
fn Flicker.keeps_pace(self) -> Bool {
  allowed = min(@thin(500) * 30, 10s)
  @thin(4000) <= allowed
}

fn main() -> u8 {
  flickers = [
    Flicker { kind: :polyline, calm: :at_start },
    Flicker { kind: :polyline, calm: :at_end },
    Flicker { kind: :polyline, calm: :in_middle },
    Flicker { kind: :polyline, calm: :at_start, drift: "1/7" },
    Flicker { kind: :shape_keeping, calm: :at_start },
    Flicker { kind: :shape_keeping, calm: :at_end },
    Flicker { kind: :shape_keeping, calm: :in_middle },
    Flicker { kind: :smoothest, calm: :at_start, drift: "1/7" },
  ]

  for flicker in flickers {
    // The second try is for a machine that was busy during the first.
    if not flicker.keeps_pace() and not flicker.keeps_pace() {
      Log.line("{flicker} is thinned too slowly")
      return 1
    }
  }

  0
}
