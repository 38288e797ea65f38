// Draws both kinds of curve through 10,000 uneven points with six decimals, with and without
// splits. It checks them at each point, and that no call overflows or is slow.

import random
import splines { Fraction, Spline }
import ./timing { timed }

const count = 10_000

// Each call takes under a second. This leaves room for a slow and busy machine.
const limit = 15s

// Gaps run from a millionth to 100. About one point in `run` is followed by a split.
fn readings(run: Int) -> List<(Fraction, Fraction)> {
  var rng = random.new(1), points = List<(Fraction, Fraction)>(), x = 0, may_split = false
  for i in 0..count {
    splits = may_split and i < count - 1 and rng.below(run) == 0
    if not splits { x += 1 + rng.below(10.pow(1 + rng.below(8))) }
    may_split = i > 0 and not splits
    points.push((Fraction.new(x, 1_000_000), Fraction.new(rng.below(1_000_000_000), 1_000_000)))
  }

  points
}

fn largest_miss(curve: Spline, points: [(Fraction, Fraction)]) -> Fraction {
  var largest: Fraction = "0"
  for i, (x, y) in points {
    is_before_split = i + 1 < points.size and points[i + 1].0 == x
    side = if is_before_split { curve.restricted(points[i - 1].0, x).at(x) } else { curve.at(x) }
    largest = largest.max(side.sub(y).abs())
  }

  largest
}

fn main() -> u8 {
  tolerance: Fraction = "0.000000001"
  for run in [Int.max_value(), 3] {
    points = readings(run)
    shape = timed("shape_keeping", () => Spline.shape_keeping(points), limit).answer
    at_rest = timed("with slopes", () => Spline.shape_keeping(points, "0", "0"), limit).answer
    fitted = timed("smoothest", () => Spline.smoothest(points, tolerance), limit).answer
    _ = timed("integral", () => fitted.spline.integral(), limit)

    is_right = largest_miss(shape, points).is_zero()
      and largest_miss(at_rest, points).is_zero()
      and largest_miss(fitted.spline, points) == fitted.miss
      and fitted.miss.is_at_most(tolerance)
    if not is_right {
      Log.line("a curve misses a point by too much")
      return 1
    }
  }

  0
}
