import splines { Fraction, Spline }
import ./helpers/model { Sketch }

type Quarters = Int where 0 <= it <= 40
type Degree = Int where 0 <= it <= 4
type Gap = Int where 0 <= it <= 3
type Noise = Int where -9 <= it <= 9
type Readings = List<(Gap, Noise)> where it.size <= 24

// A cubic with this many even spans from 0 to 1, which is close to 1 / (1 + 9x²).
fn slope(spans: Int) -> Spline {
  knots = List.filled_by(spans + 7, i => Fraction.new(i - 3, spans))
  coefficients = List.filled_by(spans + 3, i => {
    Fraction.new(spans * spans, spans * spans + 9 * (i - 1) * (i - 1))
  })

  Spline.new(3, knots, coefficients)
}

test "a thinned curve is within its error of the original" (sketch: Sketch, quarters: Quarters) {
  spline = sketch.spline()
  tolerance = Fraction.new(quarters, 4)
  thinned = spline.thinned(tolerance)
  thin = thinned.spline
  expect thinned.error.is_at_most(tolerance) and model.is_consistent(thin)
  for x in model.samples(6) {
    expect model.value(thin, x).sub(model.value(spline, x)).abs().is_at_most(thinned.error)
  }

  for joint in thin.joints() {
    expect spline.joints().any(was => was.at == joint.at and was.smoothness <= joint.smoothness)
  }

  if spline.simplified().degree() > 0 {
    expect thin.at("-1") == spline.at("-1") and thin.at("2") == spline.at("2")
  }
}

test "a long, noisy curve is thinned within the tolerance" (
  degree: Degree,
  readings: Readings,
  quarters: Quarters,
) {
  var knots = List.filled(degree + 1, Fraction.whole(0)), x = 0, repeats = degree + 1
  var coefficients = List.filled(degree + 1, Fraction.whole(0))
  for (gap, noise) in readings {
    step = if repeats > degree { max(gap, 1) } else { gap }
    repeats = if step == 0 { repeats + 1 } else { 1 }
    x += step * step
    knots.push(Fraction.whole(x))
    coefficients.push(Fraction.new(noise, 3))
  }

  knots.grow_by(degree + 1, Fraction.whole(x + 1))
  spline = Spline.new(degree, knots, coefficients)
  tolerance = Fraction.new(quarters, 8)
  thin = spline.thinned(tolerance).spline
  for knot in knots {
    expect model.value(thin, knot).sub(model.value(spline, knot)).abs().is_at_most(tolerance)
  }
}

test "a corner is dropped at exactly the tolerance, and no sooner" {
  tent = Spline.polyline([("0", "0"), ("1", "1"), ("2", "0")])
  expect tent.thinned("0.999999").spline == tent and tent.thinned("0.999999").error == "0"
  expect tent.thinned("1").spline.joints() == [] and tent.thinned("1").error == "1"
  expect tent.thinned("5").error == "1"
}

test "the two sides of a small jump meet halfway" {
  thinned = Spline.new(0, ["0", "1", "2", "3"], ["1", "2", "9"]).thinned("1/2")
  expect thinned.spline == Spline.new(0, ["0", "2", "3"], ["1.5", "9"]) and thinned.error == "1/2"
}

test "small errors don't pile up past the tolerance" {
  // Each corner alone is worth 1, and a chord over n spans is off by n²/4.
  parabola = Spline.polyline(List.filled_by(33, i => (Fraction.whole(i), Fraction.whole(i * i))))
  expect parabola.thinned("4").spline.joints().size == 7
  expect parabola.thinned("16").spline.joints().map(joint => joint.at) == ["8", "16", "24"]
}

test "a smooth curve loses most of its knots, and its coefficients stay short" {
  thin = slope(64).thinned("0.001").spline
  expect thin.joints().size <= 7
  expect thin.coefficients().all(coefficient => coefficient.bit_length() < 40)
}

test "with no tolerance, only the knots that don't matter go" (sketch: Sketch) {
  spline = sketch.spline()
  expect spline.thinned("0").spline == spline.simplified()
}

test "with a huge tolerance, every knot goes" (sketch: Sketch) {
  expect sketch.spline().thinned("1000000").spline.joints() == []
}

test "a negative tolerance is refused" { expect slope(1).thinned("-0.1") fails :negative_tolerance }

test "a new coefficient is rounded to a thousandth of the tolerance, if that makes it shorter" {
  // The steps meet at 1/3 + 1/2000006.
  steps = Spline.new(0, ["0", "1", "2"], ["1/3", Fraction.new(1, 1000003).add("1/3")])
  expect steps.thinned("0.1").spline.coefficients() == ["0.3333"]
  expect steps.thinned("0.099").spline.coefficients() == ["0.33333"]

  short = Spline.new(0, ["0", "1", "2"], ["0", "2/3"])
  expect short.thinned("1").spline.coefficients() == ["1/3"]
}

test "a cubic that loses its joints has its new coefficients rounded" {
  knots: List<Fraction> = ["0", "0", "0", "0", "1", "2", "3", "3", "3", "3"]
  thinned = Spline.new(3, knots, ["0", "1/7", "2/3", "12/11", "20/13", "2"]).thinned("0.1")
  expect thinned.spline.degree() == 3 and thinned.spline.joints() == []
  expect thinned.spline.coefficients() == ["0", "0.7754", "0.9129", "2"]
  expect thinned.error == "10420979/154440000"
}

test "the search is greedy, so a looser tolerance can keep more knots" {
  stairs =
    Spline.shape_keeping(List.filled_by(1000, i => (Fraction.new(i, 100), Fraction.whole(i / 7))))
  expect stairs.knots().size == 576
  expect stairs.thinned("0.85").spline.knots().size == 8
  expect stairs.thinned("0.9").spline.knots().size == 140
}

fn flicker() -> List<(Fraction, Fraction)> {
  List.filled_by(4000, i => (Fraction.whole(i), Fraction.whole(i % 2)))
}

fn expect_thins_to(curve: Spline, tolerance: Fraction, most_knots: Int) {
  thinned = curve.thinned(tolerance)
  expect thinned.spline.knots().size <= most_knots and thinned.error.is_at_most(tolerance)
  for end in [curve.start(), curve.end()] { expect thinned.spline.at(end) == curve.at(end) }
}

test "a smooth flicker of 4,000 points is thinned without a long wait" {
  set_time_limit(120s)
  expect_thins_to(Spline.shape_keeping(flicker()), "0.9", most_knots: 30)
}

test "a zigzag of 4,000 points is thinned without a long wait" {
  var points = flicker()
  points[0].1 = "1/2"
  expect_thins_to(Spline.polyline(points), "0.99999", most_knots: 10)
}
