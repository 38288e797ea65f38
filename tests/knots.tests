import splines { Fraction, Spline }
import ./helpers/model { Place, Sketch }

type Places = List<Place> where it.size <= 4
type Raise = Int where 0 <= it <= 2

fn arch() -> Spline {
  Spline.new(2, ["0", "0", "0", "1", "1", "1"], ["0", "1", "0"])
}

test "inserting knots never changes a curve" (sketch: Sketch, places: Places) {
  spline = sketch.spline()
  points = places.map(model.point)
  var knots = spline.knots() + points
  knots.sort_by(knot => knot.to_float() else panic("the knots are small"))
  if knots.any(knot => knots.count(other => other == knot) > spline.degree() + 1) {
    expect spline.with_knots(points) fails :repeated_too_often(_)
    return
  }

  finer = spline.with_knots(points)
  expect finer.knots() == knots and finer.degree() == spline.degree()
  expect model.is_consistent(finer) and finer.is_same_curve(spline)
  for x in model.samples(4) { expect model.value(finer, x) == model.value(spline, x) }
  expect finer.simplified() == spline.simplified()
}

test "a knot in the middle of an arch cuts its corner" {
  expect arch().with_knots(["1/2"]).coefficients() == ["0", "1/2", "1/2", "0"]
}

test "a knot outside the domain is refused" {
  expect arch().with_knots(["1/2", "2"]) fails :outside_domain(_)
}

test "raising the degree never changes a curve" (sketch: Sketch, raise: Raise) {
  spline = sketch.spline()
  raised = spline.with_degree(spline.degree() + raise)
  expect raised.degree() == spline.degree() + raise and model.is_consistent(raised)
  for x in model.samples(6) { expect model.value(raised, x) == model.value(spline, x) }
  expect raised.simplified() == spline.simplified() and model.has_fewest_knots(raised)
}

test "a degree that can't hold the curve is refused" {
  expect arch().with_degree(1) fails :degree_too_low(2)
  expect arch().with_degree(5).with_degree(2) == arch()
}

test "simplifying keeps the curve, and only the knots that matter" (sketch: Sketch) {
  spline = sketch.spline()
  simple = spline.simplified()
  expect model.is_simplest(simple) and model.is_consistent(simple)
  for x in model.samples(4) { expect model.value(simple, x) == model.value(spline, x) }
}

test "curves differ if their values or their domains do" {
  expect not arch().is_same_curve(Spline.new(2, arch().knots(), ["0", "2", "0"]))
  expect not Spline.new(0, ["0", "1"], ["5"]).is_same_curve(Spline.new(0, ["0", "2"], ["5"]))
}

test "curves differ if just one coefficient does, wherever it is" {
  knots = List.filled_by(13, i => Fraction.whole(i))
  level = Spline.new(2, knots, List.filled(10, Fraction.whole(0)))
  changed = each(0..10)
  bump = Spline.new(2, knots, List.filled_by(10, i => Fraction.whole(Int(i == changed))))
  expect not bump.is_same_curve(level) and not level.is_same_curve(bump) and bump != level
  expect bump.is_same_curve(bump.with_degree(4)) and bump != bump.with_degree(4)
}

test "a knot may be repeated degree + 1 times and no more, in any degree" {
  degree = each(0..=20)
  level = Spline.new(0, ["0", "2"], ["5"]).with_degree(degree)
  full = level.with_knots(List.filled(degree + 1, Fraction.whole(1)))
  extra: Fraction = each("0", "1", "2")
  expect full.with_knots([extra]) fails :repeated_too_often(_)

  var knots = copy full.knots(), coefficients = copy full.coefficients()
  knots.insert(knots.find(extra) else panic("it's a knot already"), extra)
  coefficients.push("5")
  expect Spline.new(degree, knots, coefficients) fails :repeated_too_often(_)
}
