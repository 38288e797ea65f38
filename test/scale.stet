// Times each operation on cubics with uneven knots, and checks the answers at a point in each span.
// It then checks that no call slows down badly on numbers that share few factors. An argument
// changes the number of spans.

import random
import splines { Fraction, Spline }

// A slow wave with a little noise, whose coefficients are decimals. Its knots are about a second
// apart, and are timed by a clock with this many ticks in a millisecond.
fn wave(spans: Int, seed: u64, ticks: Int = 1) -> Spline {
  var rng = random.new(seed), knots = List.filled(4, Fraction.whole(0))
  for i in 1..spans {
    knots.push(Fraction.new((1000 * i - 450) * ticks + rng.below(900 * ticks), 1000 * ticks))
  }

  knots.grow_by(4, Fraction.whole(spans))

  var coefficients = List<Fraction>()
  for i in 0..spans + 3 {
    height = (10_000.0 * (F64(i) / 40.0).sin()).to_int() else panic("a sine is small")
    coefficients.push(Fraction.new(height + rng.below(20), 10_000))
  }

  Spline.new(3, knots, coefficients) catch e { panic("the wave is valid, but {e}") }
}

fn usage() -> u8 {
  Log.line("usage: scale [SPANS]")
  2
}

fn timed<T, E>(name: Str, work: fn() -> T fails E) -> T fails E {
  started = Clock.monotonic()
  answer = work()
  Console.print("{name.pad_end(12)}{(Clock.monotonic() - started).ms()} ms")
  answer
}

// Says whether a call returns or fails within the time allowed.
fn keeps_pace<T, E>(name: Str, allowed: Duration, work: fn() -> T fails E) -> Bool {
  started = Clock.monotonic()
  _ = work() catch _ {}
  taken = Clock.monotonic() - started
  if taken > allowed {
    Log.line("{name} took {taken.ms()} ms, and was allowed {allowed.ms()}")
  }

  taken <= allowed
}

// With knots in microseconds, each piece of a product has denominators of its own, and a number
// that takes in all the pieces is as long as the curve. A call that works with one of those for
// every piece takes hundreds of times as long as the product did, and the others take a few times
// at most.
fn every_call_keeps_pace(spans: Int, points: [Fraction]) -> Bool {
  a = wave(spans, 1, ticks: 1000)
  b = wave(spans, 2, ticks: 1000)
  started = Clock.monotonic()
  curve = a.mul(b)
  allowed = (Clock.monotonic() - started) * 40 + 1s

  [
    keeps_pace(
      "new",
      allowed,
      () => Spline.new(curve.degree(), curve.knots(), curve.coefficients()),
    ),
    keeps_pace("at", allowed, () => points.map(x => curve.at(x))),
    keeps_pace("joints", allowed, () => curve.joints()),
    keeps_pace("with_knots", allowed, () => curve.with_knots(points)),
    keeps_pace("with_degree", allowed, () => curve.with_degree(7)),
    keeps_pace("restricted", allowed, () => curve.restricted("1/2", curve.end())),
    keeps_pace("add", allowed, () => curve.add(a)),
    keeps_pace("mul", allowed, () => curve.mul(a)),
    keeps_pace("derivative", allowed, () => curve.derivative()),
    keeps_pace("integral", allowed, () => curve.integral()),
    keeps_pace("area", allowed, () => curve.integral_over(curve.start(), curve.end())),
    keeps_pace("bounds", allowed, () => curve.bounds(curve.start(), curve.end(), "0.000001")),
    keeps_pace("thinned", allowed, () => a.thinned("0.01")),
  ].all(kept => kept)
}

fn main() -> u8 {
  given = if Env.args().first() is some(argument) { argument.to_int() } else { 2000 }
  spans = given else return usage()
  if spans < 1 { return usage() }

  tolerance: Fraction = "0.01"
  points = List.filled_by(spans, i => Fraction.new(7 * i + 3, 7))
  a = timed("new", () => wave(spans, 1))
  b = wave(spans, 2)
  _ = timed("at", () => points.map(x => a.at(x)))
  finer = timed("with_knots", () => a.with_knots(points))
  simple = timed("simplified", () => finer.simplified())
  sum = timed("add", () => a.add(b))
  product = timed("mul", () => a.mul(b))
  slope = timed("derivative", () => product.derivative())
  integral = timed("integral", () => a.integral())
  _ = timed("area", () => a.integral_over(a.start(), a.end()))
  bounds = timed("bounds", () => product.bounds(a.start(), a.end(), "0.000001"))
  thin = timed("thinned", () => a.thinned(tolerance)).spline
  Console.print("thinning kept {thin.joints().size} of {a.joints().size} joints")

  a_slope = integral.derivative().derivative()
  b_slope = b.derivative()
  for x in points {
    is_right = simple.at(x) == a.at(x)
      and sum.at(x) == a.at(x).add(b.at(x))
      and slope.at(x) == a_slope.at(x).mul(b.at(x)).add(a.at(x).mul(b_slope.at(x)))
      and bounds.low.is_at_most(product.at(x))
      and product.at(x).is_at_most(bounds.high)
      and thin.at(x).sub(a.at(x)).abs().is_at_most(tolerance)
    if not is_right {
      Log.line("an answer is wrong at {x}")
      return 1
    }
  }

  if every_call_keeps_pace(spans, points) { 0 } else { 1 }
}
