import splines { Fraction, Joint, Spline }
import ./model
import ./tables { Side }

fn slopes(spline: Spline, xs: [Fraction]) -> List<Fraction> {
  slope = spline.derivative()
  xs.map(x => slope.at(x))
}

test "a curve whose pieces are parabolas has degree 2" {
  curve = Spline.shape_keeping([("0", "0"), ("1", "1"), ("3", "9")])
  expect slopes(curve, ["0", "1", "3"]) == ["1/2", "3/2", "13/2"]
  expect curve.at("1/2") == "3/8" and curve.at("2") == "15/4"
  expect curve.degree() == 2 and curve.knots() == ["0", "0", "0", "1", "3", "3", "3"]
}

test "an end that would set off the wrong way starts level, and a level stretch stays level" {
  curve = Spline.shape_keeping([("0", "0"), ("4", "4"), ("5", "13"), ("6", "13")])
  expect slopes(curve, ["0", "4", "5", "6"]) == ["0", "15/7", "0", "0"]
  expect curve.at("2") == "13/14" and curve.at("9/2") == "491/56"
  expect curve.restricted("5", "6") == Spline.new(0, ["5", "6"], ["13"])
  expect curve.joints() == [Joint { at: "4", smoothness: 1 }, Joint { at: "5", smoothness: 1 }]
}

test "a falling table is read in reverse, and the curve is level where it turns" {
  curve = Spline.shape_keeping([("3", "0"), ("1", "4"), ("0", "0")])
  expect curve.start() == "0" and curve.end() == "3"
  expect slopes(curve, ["0", "1", "3"]) == ["8", "0", "-4"]
  expect curve.at("1/2") == "3" and curve.at("2") == "3"
}

test "the curve jumps at a split" {
  curve = Spline.shape_keeping([("0", "0"), ("1", "1"), ("1", "3"), ("2", "4"), ("3", "7")])
  expect curve.joints()[0] == Joint { at: "1", smoothness: -1 } and curve.at("1") == "3"
  expect curve.at("1/2") == "1/2" and curve.at("3/2") == "27/8"
}

test "points on a line give the line" {
  expect Spline.shape_keeping([("0", "1"), ("1", "3"), ("4", "9")])
    == Spline.new(1, ["0", "0", "4", "4"], ["1", "9"])
}

test "a curve overflows if a coefficient does, though its points fit" {
  tiny = Fraction.whole(1).div(model.power_of_two(1023))
  expect Spline.shape_keeping([("0", "0"), ("1", tiny), ("2", "1")]) fails :overflow(1)
}

// The slopes of a table with no split, by the rule in NOTES.md.
fn expected_slopes(points: [(Fraction, Fraction)]) -> List<Fraction> {
  last = points.size - 1
  widths = List.filled_by(last, i => points[i + 1].0.sub(points[i].0))
  lines = List.filled_by(last, i => points[i + 1].1.sub(points[i].1).div(widths[i]))
  if last == 1 { return [lines[0], lines[0]] }

  var found = List.filled(points.size, Fraction.whole(0))
  for i in 1..last {
    (a, b, g, h) = (lines[i - 1], lines[i], widths[i - 1], widths[i])
    if a.is_zero() or b.is_zero() or a.is_negative() != b.is_negative() { continue }
    found[i] = g.add(h).mul("3").div(g.add(h.mul("2")).div(a).add(g.mul("2").add(h).div(b)))
  }

  for (end, neighbor, line) in [(0, 1, 0), (last, last - 1, last - 1)] {
    slope = lines[line].mul("2").sub(found[neighbor])
    if slope.is_negative() == lines[line].is_negative() { found[end] = slope }
  }

  found
}

test "each side has its points' values and slopes, in the simplest form" (sides: [Side; 3]) {
  parts = tables.in_a_row(sides)
  points = parts.flat_map(part => part)
  curve = Spline.shape_keeping(points)
  expect curve.degree() <= 3 and model.is_simplest(curve) and model.is_consistent(curve)
  expect Spline.shape_keeping(points.reversed()) == curve
  expect curve.joints().all(joint => points.any(((x, _)) => x == joint.at))

  for part in parts {
    for i, slope in expected_slopes(part) {
      expect tables.derivative(curve, 0, part, i) == part[i].1
      expect tables.derivative(curve, 1, part, i) == slope
      if i > 0 {
        expect model.derivative(curve, 1, part[i].0, from_left: true) == slope
      }
    }
  }
}

test "the curve never turns back between two points" (side: Side) {
  points = side.points("0")
  curve = Spline.shape_keeping(points)
  for i in 1..points.size {
    ((from, first), (to, last)) = (points[i - 1], points[i])
    step = to.sub(from).div("16")
    var reached = first
    for k in 1..=16 {
      value = curve.at(from.add(step.mul(Fraction.whole(k))))
      expect reached.min(last).is_at_most(value) and value.is_at_most(reached.max(last))
      reached = value
    }
  }
}
