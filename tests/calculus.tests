import splines { Fraction, Joint, Spline }
import ./helpers/model { Place, Sketch }

test "a derivative is that of the B-splines" (sketch: Sketch) {
  spline = sketch.spline()
  slope = spline.derivative_ignoring_jumps()
  for x in model.samples(3) {
    expect model.value(slope, x) == model.derivative(spline, 1, x, from_left: x == "2")
  }

  expect model.is_simplest(slope) and model.is_consistent(slope)
  if model.joints(spline).any(joint => joint.smoothness == -1) {
    expect spline.derivative() fails :jump(_)
  } else {
    expect spline.derivative() == slope
  }
}

test "a derivative is refused at the first jump" {
  expect Spline.new(0, ["0", "1", "2", "3"], ["1", "2", "3"]).derivative() fails :jump(x)
    and x == "1"
}

test "an integral starts where it's told, and differentiates to the curve" (sketch: Sketch) {
  spline = sketch.spline()
  integral = spline.integral("5/7")
  expect model.value(integral, "-1") == "5/7" and model.is_simplest(integral)
  expect model.is_consistent(integral) and spline.integral() == integral.offset("-5/7")
  expect integral.derivative() == spline.simplified()
  expect model.joints(integral)
    == spline.joints().map(joint => Joint { at: joint.at, smoothness: joint.smoothness + 1 })
}

test "the integral of zero is level, and has degree 0" {
  zero = Spline.polyline([("0", "0"), ("1", "0"), ("2", "0")])
  expect zero.integral("3") == Spline.new(0, ["0", "2"], ["3"])
}

test "the area under a B-spline is its width over its order" (sketch: Sketch) {
  spline = Sketch { ..sketch, is_clamped: true }.spline()
  order = spline.degree() + 1
  var area: Fraction = "0"
  for i, coefficient in spline.coefficients() {
    width = spline.knots()[i + order].sub(spline.knots()[i])
    area = area.add(coefficient.mul(width).div(Fraction.whole(order)))
  }

  expect spline.integral_over("-1", "2") == area
}

test "a definite integral is a difference of the integral" (sketch: Sketch, a: Place, b: Place) {
  spline = sketch.spline()
  integral = spline.integral()
  from = model.point(a)
  to = model.point(b)
  expect spline.integral_over(from, to) == integral.at(to).sub(integral.at(from))
}

test "a definite integral can't reach outside the curve" {
  line = Spline.polyline([("0", "0"), ("1", "1")])
  expect line.integral_over("0", "2") fails :outside_domain(_)
  expect line.integral_over("2", "0") fails :outside_domain(_)
  expect line.integral_over("2", "2") fails :outside_domain(_)
}
