// Times each operation on cubics with uneven knots, and checks the answers at a point in each span.
// An argument changes the number of spans.

import random
import splines { Fraction, Spline }

// A slow wave with a little noise, whose knots and coefficients are decimals.
fn wave(spans: Int, seed: u64) -> Spline {
  var rng = random.new(seed), knots = List.filled(4, Fraction.whole(0))
  for i in 1..spans {
    knots.push(Fraction.new(1000 * i + rng.below(900) - 450, 1000))
  }

  knots.grow_by(4, Fraction.whole(spans))

  var coefficients = List<Fraction>()
  for i in 0..spans + 3 {
    height = (10_000.0 * (F64(i) / 40.0).sin()).to_int() else panic("a sine is small")
    coefficients.push(Fraction.new(height + rng.below(20), 10_000))
  }

  Spline.new(3, knots, coefficients) catch e { panic("the wave is valid, but {e}") }
}

fn usage() -> u8 {
  Log.line("usage: scale [SPANS]")
  2
}

fn timed<T, E>(name: Str, work: fn() -> T fails E) -> T fails E {
  started = Clock.monotonic()
  answer = work()
  Console.print("{name.pad_end(12)}{(Clock.monotonic() - started).ms()} ms")
  answer
}

fn main() -> u8 {
  given = if Env.args().first() is some(argument) { argument.to_int() } else { 2000 }
  spans = given else return usage()
  if spans < 1 { return usage() }

  tolerance: Fraction = "0.01"
  points = List.filled_by(spans, i => Fraction.new(7 * i + 3, 7))
  a = timed("new", () => wave(spans, 1))
  b = wave(spans, 2)
  _ = timed("at", () => points.map(x => a.at(x)))
  finer = timed("with_knots", () => a.with_knots(points))
  simple = timed("simplified", () => finer.simplified())
  sum = timed("add", () => a.add(b))
  product = timed("mul", () => a.mul(b))
  slope = timed("derivative", () => product.derivative())
  integral = timed("integral", () => a.integral())
  _ = timed("area", () => a.integral_over(a.start(), a.end()))
  bounds = timed("bounds", () => product.bounds(a.start(), a.end(), "0.000001"))
  thin = timed("thinned", () => a.thinned(tolerance)).spline
  Console.print("thinning kept {thin.joints().size} of {a.joints().size} joints")

  a_slope = integral.derivative().derivative()
  b_slope = b.derivative()
  for x in points {
    is_right = simple.at(x) == a.at(x)
      and sum.at(x) == a.at(x).add(b.at(x))
      and slope.at(x) == a_slope.at(x).mul(b.at(x)).add(a.at(x).mul(b_slope.at(x)))
      and bounds.low.is_at_most(product.at(x))
      and product.at(x).is_at_most(bounds.high)
      and thin.at(x).sub(a.at(x)).abs().is_at_most(tolerance)
    if not is_right {
      Log.line("an answer is wrong at {x}")
      return 1
    }
  }

  0
}
