import splines { Count, Fraction, Spline }
import ./helpers/model { Place, Sketch }

test "a curve has the values that its B-splines give it" (sketch: Sketch) {
  spline = sketch.spline()
  expect spline.start() == "-1" and spline.end() == "2"
  for x in model.samples(4) { expect spline.at(x) == model.value(spline, x) }
}

test "the uniform cubic B-spline has its textbook values" {
  knots = List.filled_by(11, i => Fraction.whole(i - 3))
  bell = Spline.new(3, knots, ["0", "0", "0", "1", "0", "0", "0"])
  expect bell.at("1") == "1/6" and bell.at("1.5") == "23/48" and bell.at("2") == "2/3"
  expect bell.at("4") == "0"
}

test "a curve has no value outside its domain" {
  line = Spline.new(1, ["0", "0", "1", "1"], ["0", "1"])
  expect line.at("-0.001") fails :outside_domain(_)
  expect line.at("1.001") fails :outside_domain(_)
}

test "a form that isn't a B-spline is refused" {
  expect Spline.new(1, ["0", "0", "1"], ["0", "1"]) fails :wrong_count(Count {
    expected: 4,
    found: 3,
  })

  expect Spline.new(1, ["0", "2", "1", "3"], ["0", "1"]) fails :out_of_order(_)
  expect Spline.new(0, ["0", "1", "1", "2"], ["0", "1", "2"]) fails :repeated_too_often(_)
  expect Spline.new(1, ["0", "0", "1", "1", "1"], ["0", "1", "2"]) fails :repeated_too_often(_)
  expect Spline.new(1, ["0", "1", "1", "2"], ["0", "1"]) fails :empty_domain
  expect Spline.new(2, ["0", "1", "2", "3"], ["1"]) fails :empty_domain
  expect Spline.new(0, ["0"], []) fails :empty_domain
  expect Spline.new(Size.max_items(), [], []) fails :wrong_count(_)
}

test "a polyline goes through its points, and jumps where two share an x" {
  spline = Spline.polyline([("0", "1"), ("2", "2"), ("2", "5"), ("3", "4")])
  expect spline.at("0") == "1" and spline.at("1") == "1.5"
  expect spline.at("2") == "5" and spline.at("3") == "4"
}

test "a polyline reads a falling table in reverse" {
  peak = Spline.polyline([("3", "0"), ("1", "4"), ("0", "0")])
  expect peak.start() == "0" and peak.end() == "3"
  expect peak.at("1/2") == "2" and peak.at("2") == "2"

  expect Spline.polyline([("3", "4"), ("2", "5"), ("2", "2"), ("0", "1")])
    == Spline.polyline([("0", "1"), ("2", "2"), ("2", "5"), ("3", "4")])
}

test "each piece is measured from its own start, and gets the knots that its joint needs" {
  ease = Spline.from_pieces(["1", "2", "3"], [["0", "0", "1"], ["1", "2", "-1"]])
  expect ease == Spline.new(2, ["1", "1", "1", "2", "3", "3", "3"], ["0", "0", "2", "2"])
}

test "pieces need a rising break on each side" {
  expect Spline.from_pieces(["0"], []) fails :empty_domain
  expect Spline.from_pieces(["0"], [["1"]]) fails :wrong_count(Count { expected: 2, found: 1 })
  expect Spline.from_pieces(["0", "1", "1"], [["1"], ["2"]]) fails :out_of_order(_)
}

test "a part of a curve has the same values" (sketch: Sketch, first: Place, last: Place) {
  spline = sketch.spline()
  from = model.point(first)
  to = model.point(last)
  if first >= last {
    expect spline.restricted(from, to) fails :empty_domain
    return
  }

  part = spline.restricted(from, to)
  expect part.start() == from and part.end() == to and model.is_consistent(part)
  expect model.is_simplest(part)
  expect part.at(to) == model.derivative(spline, 0, to, from_left: true)
  for x in model.samples(4) + [from] {
    if from.is_at_most(x) and x.is_below(to) { expect model.value(part, x) == spline.at(x) }
  }
}

test "a part can't reach outside the curve" {
  line = Spline.polyline([("0", "0"), ("1", "1")])
  expect line.restricted("-1", "1") fails :outside_domain(_)
  expect line.restricted("0", "2") fails :outside_domain(_)
}
