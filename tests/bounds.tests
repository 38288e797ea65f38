import splines { Bounds, Fraction, Spline }
import ./helpers/model { Place, Sketch }

test "the B-splines stay within the bounds" (sketch: Sketch, a: Place, b: Place, is_tight: Bool) {
  spline = sketch.spline()
  from = model.point(min(a, b))
  to = model.point(max(a, b))
  bounds = if is_tight { spline.bounds(from, to, "0.001") } else { spline.bounds(from, to) }
  for x in model.samples(5) + [from, to] {
    if x.is_below(from) or to.is_below(x) { continue }
    value = model.value(spline, x)
    expect bounds.low.is_at_most(value) and value.is_at_most(bounds.high)
  }
}

test "bounds are within the slack of a quadratic spline's extremes" (sketch: Sketch) {
  spline = Sketch { ..sketch, degree: 2 }.spline()
  breaks = model.breaks()

  // An extreme is at an end of a piece, or where its slope is zero.
  var values = List<Fraction>()
  for i in 1..breaks.size {
    start = breaks[i - 1]
    values.push(model.value(spline, start))
    values.push(model.derivative(spline, 0, breaks[i], from_left: true))
    bend = model.derivative(spline, 2, start, from_left: false)
    if bend.is_zero() { continue }
    top = start.sub(model.derivative(spline, 1, start, from_left: false).div(bend))
    if start.is_below(top) and top.is_below(breaks[i]) { values.push(model.value(spline, top)) }
  }

  slack: Fraction = "0.000001"
  bounds = spline.bounds("-1", "2", slack)
  expect values.all(value => bounds.low.is_at_most(value) and value.is_at_most(bounds.high))
  expect values.any(value => value.sub(bounds.low).is_at_most(slack))
  expect values.any(value => bounds.high.sub(value).is_at_most(slack))
}

test "an irrational extreme is bounded as closely as asked" {
  // The highest value of 3x - x³/2 is the square root of 8.
  cubic = Spline.from_pieces(["0", "2"], [["0", "3", "0", "-1/2"]])
  slack: Fraction = "0.000000000000000000000000000001"
  bounds = cubic.bounds("0", "2", slack)
  below = bounds.high.sub(slack)
  expect bounds.low == "0"
  expect below.mul(below).is_below("8") and not bounds.high.mul(bounds.high).is_below("8")
}

test "a jump counts at the end of a stretch, and not at its start" {
  step = Spline.new(0, ["0", "1", "2"], ["3", "7"])
  expect step.bounds("0", "0.999") == Bounds { low: "3", high: "3" }
  expect step.bounds("0", "1") == Bounds { low: "3", high: "7" }
  expect step.bounds("1", "1") == Bounds { low: "7", high: "7" }
  expect step.bounds("1", "2") == Bounds { low: "7", high: "7" }
}

test "a stretch has to be in order and in the domain, and a slack has to be positive" {
  line = Spline.polyline([("0", "0"), ("1", "1")])
  expect line.bounds("1", "0") fails :out_of_order(_)
  expect line.bounds("0", "2") fails :outside_domain(_)
  expect line.bounds("0", "1", "0") fails :slack_not_positive
}

test "a point outside the domain is reported first, then a backward stretch, and then the slack" {
  line = Spline.polyline([("0", "0"), ("1", "1")])
  expect line.bounds("2", "0", "0") fails :outside_domain(x) and x == "2"
  expect line.bounds("1", "0", "0") fails :out_of_order(x) and x == "0"
}
