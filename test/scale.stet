// Times each operation on cubics with uneven knots, and checks the answers at a point in each span.
// It then checks that no call slows down badly on numbers that share few factors. An argument
// changes the number of spans.

import random
import splines { Fraction, Spline }
import ./timing { timed }

// A slow wave with a little noise, whose coefficients are decimals. Its knots are about a second
// apart, and are timed by a clock with this many ticks in a millisecond.
fn wave(spans: Int, seed: u64, ticks: Int = 1) -> Spline {
  var rng = random.new(seed), knots = List.filled(4, Fraction.whole(0))
  for i in 1..spans {
    knots.push(Fraction.new((1000 * i - 450) * ticks + rng.below(900 * ticks), 1000 * ticks))
  }

  knots.grow_by(4, Fraction.whole(spans))

  var coefficients = List<Fraction>()
  for i in 0..spans + 3 {
    height = (10_000.0 * (F64(i) / 40.0).sin()).to_int() else panic("a sine is small")
    coefficients.push(Fraction.new(height + rng.below(20), 10_000))
  }

  Spline.new(3, knots, coefficients) catch e { panic("the wave is valid, but {e}") }
}

fn usage() -> u8 {
  Log.line("usage: scale [SPANS]")
  2
}

// With knots in microseconds, each piece of a product has denominators of its own, and a number
// that takes in all the pieces is as long as the curve. A call that works with one of those for
// every piece takes hundreds of times as long as the product did, and the others take a few times
// at most.
fn check_unlike_numbers(spans: Int, points: [Fraction]) {
  a = wave(spans, 1, ticks: 1000)
  b = wave(spans, 2, ticks: 1000)
  product = timed("unlike product", () => a.mul(b))
  curve = product.answer
  limit = product.taken * 40 + 1s

  _ = timed("new", () => Spline.new(curve.degree(), curve.knots(), curve.coefficients()), limit)
  _ = timed("at", () => points.map(x => curve.at(x)), limit)
  _ = timed("joints", () => curve.joints(), limit)
  _ = timed("with_knots", () => curve.with_knots(points), limit)
  _ = timed("with_degree", () => curve.with_degree(7), limit)
  _ = timed("restricted", () => curve.restricted("1/2", curve.end()), limit)
  _ = timed("add", () => curve.add(a), limit)
  _ = timed("mul", () => curve.mul(a), limit)
  _ = timed("derivative", () => curve.derivative(), limit)
  _ = timed("integral", () => integral_if_it_fits(curve), limit)
  _ = timed("area", () => curve.integral_over(curve.start(), curve.end()), limit)
  _ = timed("bounds", () => curve.bounds(curve.start(), curve.end(), "0.000001"), limit)
  _ = timed("thinned", () => a.thinned("0.01"), limit)
}

fn integral_if_it_fits(curve: Spline) -> Spline? {
  curve.integral() catch :overflow(_) { return none }
}

fn main() -> u8 {
  given = if Env.args().first() is some(argument) { argument.to_int() } else { 2000 }
  spans = given else return usage()
  if spans < 1 { return usage() }

  tolerance: Fraction = "0.01"
  points = List.filled_by(spans, i => Fraction.new(7 * i + 3, 7))
  a = timed("new", () => wave(spans, 1)).answer
  b = wave(spans, 2)
  _ = timed("at", () => points.map(x => a.at(x)))
  finer = timed("with_knots", () => a.with_knots(points)).answer
  simple = timed("simplified", () => finer.simplified()).answer
  sum = timed("add", () => a.add(b)).answer
  product = timed("mul", () => a.mul(b)).answer
  slope = timed("derivative", () => product.derivative()).answer
  integral = timed("integral", () => a.integral()).answer
  _ = timed("area", () => a.integral_over(a.start(), a.end()))
  bounds = timed("bounds", () => product.bounds(a.start(), a.end(), "0.000001")).answer
  thin = timed("thinned", () => a.thinned(tolerance)).answer.spline
  Console.print("thinning kept {thin.joints().size} of {a.joints().size} joints")

  a_slope = integral.derivative().derivative()
  b_slope = b.derivative()
  for x in points {
    is_right = simple.at(x) == a.at(x)
      and sum.at(x) == a.at(x).add(b.at(x))
      and slope.at(x) == a_slope.at(x).mul(b.at(x)).add(a.at(x).mul(b_slope.at(x)))
      and bounds.low.is_at_most(product.at(x))
      and product.at(x).is_at_most(bounds.high)
      and thin.at(x).sub(a.at(x)).abs().is_at_most(tolerance)
    if not is_right {
      Log.line("an answer is wrong at {x}")
      return 1
    }
  }

  check_unlike_numbers(spans, points)
  0
}
