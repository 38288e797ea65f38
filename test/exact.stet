// Asks for the exact smoothest curve through tables of 2,000 points, whose answers are known. Each
// has to give its curve or its overflow within 10 seconds.

import random
import splines { Fraction, Spline }
import ./timing { timed }

const count = 2000

// Each x is a whole number, plus up to a half that has this many decimals.
fn places(decimals: Int) -> List<Fraction> {
  var rng = random.new(1)
  unit = 10.pow(decimals)
  List.filled_by(count, i => Fraction.new(i * unit + rng.below(1 + unit / 2), unit))
}

fn noise(size: Int) -> List<Fraction> {
  var rng = random.new(2)
  List.filled_by(size, _ => Fraction.new(rng.below(1_000_000_000), 1_000_000))
}

// Returns a smooth cubic that has a joint at one x in every `run`.
fn source(xs: [Fraction], run: Int) -> Spline {
  var knots = List.filled(4, xs[0])
  for i in 1..count - 1 {
    if i % run == 0 { knots.push(xs[i]) }
  }

  knots.grow_by(4, xs[count - 1])
  Spline.new(3, knots, noise(knots.size - 4))
}

// The answer is to be the curve that's expected, or an overflow at that index.
type Answer = curve(Spline) | overflow(Int)

fn draw(points: [(Fraction, Fraction)], start_slope: Fraction?, end_slope: Fraction?) -> Answer {
  fitted = Spline.smoothest(points, "0", start_slope, end_slope) catch :overflow(index) {
    return :overflow(index)
  }

  :curve(fitted.spline)
}

fn check(
  name: Str,
  expected: Answer,
  points: [(Fraction, Fraction)],
  start_slope: Fraction? = none,
  end_slope: Fraction? = none,
) {
  answer = timed(name, () => draw(points, start_slope, end_slope), limit: 10s).answer
  if answer != expected { panic("{name} has the wrong answer") }
}

fn main() {
  ys = noise(count)
  for decimals in [0, 3, 6, 15] {
    xs = places(decimals)
    noisy = List.filled_by(count, i => (xs[i], ys[i]))
    check("noise, {decimals} decimals", :overflow(1), noisy)
    check("noise from rest, {decimals} decimals", :overflow(2), noisy, "0", "0")

    // The straight side has no joints, so it only takes four coefficients.
    straight = xs[..=count / 2].map(x => (x, x.negated()))
    check("noise after a split, {decimals} decimals", :overflow(5), straight + noisy[count / 2..])

    for run in [1, 7, count] {
      curve = source(xs, run)
      slope = curve.derivative()
      check(
        "pieces of {run} spans, {decimals} decimals",
        :curve(curve),
        xs.map(x => (x, curve.at(x))),
        slope.at(curve.start()),
        slope.at(curve.end()),
      )
    }
  }
}
