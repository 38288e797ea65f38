// Curves of higher degree, and with more knots, than a Sketch has.

import random
import splines { Fraction, Joint, Spline }
import ./helpers/model
import ./helpers/powers { power_of_two }

data Shape { degree: Int, spans: Int }

// One product of cubics has degree 6, and the product of two of those has degree 12.
const shapes = [
  Shape { degree: 1, spans: 40 },
  Shape { degree: 3, spans: 20 },
  Shape { degree: 4, spans: 6 },
  Shape { degree: 5, spans: 5 },
  Shape { degree: 6, spans: 4 },
  Shape { degree: 7, spans: 3 },
  Shape { degree: 9, spans: 3 },
  Shape { degree: 12, spans: 2 },
  Shape { degree: 17, spans: 2 },
]

// A curve from -1 to 2, with uneven knots that are each repeated up to degree + 1 times.
fn Shape.spline(self, seed: u64) -> Spline {
  var rng = random.new(seed), knots = List<Fraction>()
  step = rng.below(2)
  for i in reverse 0..@degree + 1 { knots.push(Fraction.whole(-1 - step * i)) }
  for i in 1..@spans {
    knots.grow_by(
      1 + rng.below(@degree + 1),
      Fraction.new(6 * i - rng.below(2), 2 * @spans).sub("1"),
    )
  }

  coefficients = List.filled_by(knots.size, _ => Fraction.new(rng.below(19) - 9, 1 + rng.below(3)))
  for i in 0..=@degree { knots.push(Fraction.whole(2 + step * i)) }
  Spline.new(@degree, knots, coefficients)
}

// Returns each break, and a point inside each span.
fn samples(spline: Spline) -> List<Fraction> {
  ends = model.breaks_of(spline)
  ends + List.filled_by(ends.size - 1, i => ends[i].mul("2/7").add(ends[i + 1].mul("5/7")))
}

fn power(n: Int) -> Spline {
  Spline.from_pieces(["0", "1"], [List.filled_by(n + 1, i => Fraction.whole(Int(i == n)))])
}

test "every power has its textbook derivative and area" {
  n = each(1..=40)
  expect power(n).derivative() == power(n - 1).scaled(Fraction.whole(n))
  expect power(n - 1).integral() == power(n).scaled(Fraction.new(1, n))
  expect power(n).integral_over("0", "1") == Fraction.new(1, n + 1)
}

test "a joint where a power begins is smooth up to that power" {
  n = each(0..=24)
  terms = List.filled_by(n + 3, i => Fraction.whole(Int(i >= n)))
  spline = Spline.from_pieces(["-1", "1/3", "2"], [[], terms])
  expect spline.joints() == [Joint { at: "1/3", smoothness: n - 1 }]
}

test "a large curve has the values and the joints of its B-splines" {
  spline = each(shapes).spline(each(1, 2))
  for x in samples(spline) { expect spline.at(x) == model.value(spline, x) }
  expect spline.joints() == model.joints(spline)
  expect model.is_simplest(spline.simplified())
}

test "a large curve is differentiated and integrated exactly" {
  spline = each(shapes).spline(each(1, 2))
  slope = spline.derivative_ignoring_jumps()
  integral = spline.integral("-5/7")
  for x in samples(spline) {
    expect model.value(slope, x) == model.derivative(spline, 1, x, from_left: x == "2")
    expect model.derivative(integral, 1, x, from_left: x == "2") == model.value(spline, x)
    expect spline.integral_over("-1", x) == model.value(integral, x).add("5/7")
  }

  expect model.joints(integral).all(joint => joint.smoothness >= 0)
}

test "every one of many knots is inserted, and the curve stays as it was" {
  spline = each(shapes).spline(each(1, 2))

  // These are out of order, and none is a knot already.
  points = List.filled_by(30, i => Fraction.new(3 * (1 + 37 * i % 100), 101).sub("1"))
  finer = spline.with_knots(points)
  expect finer.knots().size == spline.knots().size + points.size
  expect finer.knots().filter(knot => not points.has(knot)) == spline.knots()
  for x in samples(finer) { expect model.value(finer, x) == spline.at(x) }
}

test "a large curve stays as it was in a much higher degree" {
  spline = each(shapes).spline(each(1, 2))
  raised = spline.with_degree(spline.degree() + 7)
  for x in samples(spline) { expect model.value(raised, x) == spline.at(x) }
  expect raised.with_degree(spline.degree()) == spline.simplified()
}

test "large curves are added and multiplied exactly" {
  a = each(shapes).spline(1)
  b = Shape { degree: 6, spans: 3 }.spline(2)
  sum = a.add(b)
  product = a.mul(b)
  for x in samples(sum) {
    expect model.value(sum, x) == a.at(x).add(b.at(x))
    expect model.value(product, x) == a.at(x).mul(b.at(x))
  }
}

test "a long polyline goes through every point" {
  points = List.filled_by(50, i => (Fraction.new(i * i, 7), Fraction.new(i * i * i % 23 - 11, 3)))
  spline = Spline.polyline(points)
  for (x, y) in points { expect spline.at(x) == y }
  expect model.breaks_of(spline) == points.map(((x, _)) => x)
}

test "a large curve is made again from its Taylor coefficients" {
  spline = each(shapes).spline(each(1, 2))
  breaks = model.breaks_of(spline)
  var polynomials = List<List<Fraction>>()
  for start in breaks[..breaks.size - 1] {
    var terms = List<Fraction>(), factorial = Fraction.whole(1)
    for order in 0..=spline.degree() {
      terms.push(model.derivative(spline, order, start, from_left: false).div(factorial))
      factorial = factorial.mul(Fraction.whole(order + 1))
    }

    polynomials.push(terms)
  }

  expect Spline.from_pieces(breaks, polynomials) == spline.simplified()
}

test "bounds come within their slack of a Chebyshev polynomial's extremes" {
  // From degree 4 on, it reaches both -1 and 1 inside this stretch, and never passes them.
  x = Spline.polyline([("-1", "-1"), ("1", "1")])
  var lower = x.scaled("0").offset("1"), wave = copy x
  for _ in 1..each(4, 7, 12) {
    lower = replace(edit wave, wave.mul(x).scaled("2").sub(lower))
  }

  slack: Fraction = each("1/10", "1/1000000000")
  bounds = wave.bounds("-0.99", "0.99", slack)
  expect bounds.low.is_at_most("-1") and bounds.low.negated().sub("1").is_at_most(slack)
  expect not bounds.high.is_below("1") and bounds.high.sub("1").is_at_most(slack)
}

test "a large curve is thinned within the tolerance, and no joint is moved or gets rougher" {
  spline = each(shapes[..7]).spline(1)
  tolerance: Fraction = each("1/3", "4")
  thinned = spline.thinned(tolerance)
  thin = thinned.spline
  expect thinned.error.is_at_most(tolerance) and model.is_simplest(thin)
  for x in samples(spline) {
    expect model.value(thin, x).sub(spline.at(x)).abs().is_at_most(thinned.error)
  }

  joints = spline.joints()
  for joint in thin.joints() {
    expect joints.any(was => was.at == joint.at and was.smoothness <= joint.smoothness)
  }

  expect thin.at("-1") == spline.at("-1") and thin.at("2") == spline.at("2")
  if tolerance == "4" { expect thin.knots().size < spline.knots().size }
}

// Steps whose heights share hardly a factor, so a running total gets 200 bits longer with each.
// The last ones take the first ones back, except for one step of height 7.
fn unlike_steps(count: Int) -> Spline {
  base = power_of_two(200)
  rising = List.filled_by(count, i => Fraction.whole(1).div(base.add(Fraction.whole(i))))
  heights = rising + [Fraction.whole(7)] + rising.map(height => height.negated())
  Spline.new(0, List.filled_by(heights.size + 1, i => Fraction.whole(i)), heights)
}

test "the area under many unlike steps is found quickly" {
  steps = unlike_steps(1000)
  expect steps.integral_over(steps.start(), steps.end()) == "7"
}

test "an integral that overflows near its start says so quickly" {
  expect unlike_steps(1000).integral() fails :overflow(6)
}
