import splines { Fraction, Joint, Spline }
import ./helpers/model
import ./helpers/powers { power_of_half }
import ./helpers/tables { Side }

fn slopes(spline: Spline, xs: [Fraction]) -> List<Fraction> {
  slope = spline.derivative()
  xs.map(x => slope.at(x))
}

test "a curve whose pieces are parabolas has degree 2" {
  curve = Spline.shape_keeping([("0", "0"), ("1", "1"), ("3", "9")])
  expect slopes(curve, ["0", "1", "3"]) == ["1/2", "3/2", "13/2"]
  expect curve.at("1/2") == "3/8" and curve.at("2") == "15/4"
  expect curve.degree() == 2 and curve.knots() == ["0", "0", "0", "1", "3", "3", "3"]
}

test "an end that would set off the wrong way starts level, and a level stretch stays level" {
  curve = Spline.shape_keeping([("0", "0"), ("4", "4"), ("5", "13"), ("6", "13")])
  expect slopes(curve, ["0", "4", "5", "6"]) == ["0", "15/7", "0", "0"]
  expect curve.at("2") == "13/14" and curve.at("9/2") == "491/56"
  expect curve.restricted("5", "6") == Spline.new(0, ["5", "6"], ["13"])
  expect curve.joints() == [Joint { at: "4", smoothness: 1 }, Joint { at: "5", smoothness: 1 }]
}

test "a falling table is read in reverse, and the curve is level where it turns" {
  curve = Spline.shape_keeping([("3", "0"), ("1", "4"), ("0", "0")])
  expect curve.start() == "0" and curve.end() == "3"
  expect slopes(curve, ["0", "1", "3"]) == ["8", "0", "-4"]
  expect curve.at("1/2") == "3" and curve.at("2") == "3"
}

test "the curve jumps at a split" {
  curve = Spline.shape_keeping([("0", "0"), ("1", "1"), ("1", "3"), ("2", "4"), ("3", "7")])
  expect curve.joints()[0] == Joint { at: "1", smoothness: -1 } and curve.at("1") == "3"
  expect curve.at("1/2") == "1/2" and curve.at("3/2") == "27/8"
}

test "points on a line give the line" {
  expect Spline.shape_keeping([("0", "1"), ("1", "3"), ("4", "9")])
    == Spline.new(1, ["0", "0", "4", "4"], ["1", "9"])
}

test "a move starts and ends at rest, and holds still while it pauses" {
  curve = Spline.shape_keeping([("0", "0"), ("1", "100"), ("2", "100"), ("4", "250")], "0", "0")
  expect slopes(curve, ["0", "4"]) == ["0", "0"]
  expect curve.at("1/4") == "125/8" and curve.at("3") == "175"
  expect curve.restricted("1", "2") == Spline.new(0, ["1", "2"], ["100"])
  expect curve.joints() == [Joint { at: "1", smoothness: 1 }, Joint { at: "2", smoothness: 1 }]
}

test "a slope that's given at one end leaves the other slopes as they were" {
  points: List<(Fraction, Fraction)> = [("0", "0"), ("1", "1"), ("3", "9")]
  started = Spline.shape_keeping(points, start_slope: "0")
  expect slopes(started, ["0", "1", "3"]) == ["0", "3/2", "13/2"]
  expect started.at("1/2") == "5/16" and started.at("2") == "15/4"

  ended = Spline.shape_keeping(points, end_slope: "5")
  expect slopes(ended, ["0", "1", "3"]) == ["1/2", "3/2", "5"]
  expect ended.at("1/2") == "3/8" and ended.at("2") == "33/8"
}

test "with two points, a slope that's given is the other end's neighbor" {
  points: List<(Fraction, Fraction)> = [("0", "0"), ("2", "4")]
  parabola = Spline.shape_keeping(points, start_slope: "0")
  expect parabola.degree() == 2 and slopes(parabola, ["2"]) == ["4"] and parabola.at("1") == "1"

  steep = Spline.shape_keeping(points, start_slope: "5")
  expect slopes(steep, ["2"]) == ["0"] and steep.at("1") == "13/4"

  eased = Spline.shape_keeping(points, "0", "0")
  expect eased.at("1/2") == "5/8" and eased.at("1") == "2"
}

test "the starting slope is at the lowest x of a falling table" {
  curve = Spline.shape_keeping([("3", "0"), ("1", "4"), ("0", "0")], "2", "-1")
  expect slopes(curve, ["0", "1", "3"]) == ["2", "0", "-1"]
  expect curve.at("1/2") == "9/4" and curve.at("2") == "9/4"
}

test "the slopes that are given don't apply at a split" {
  curve =
    Spline.shape_keeping([("0", "0"), ("1", "1"), ("1", "3"), ("2", "4"), ("3", "7")], "0", "0")
  expect curve.at("1/2") == "1/4" and slopes(curve.restricted("0", "1"), ["1"]) == ["2"]
  expect curve.at("1") == "3" and slopes(curve.restricted("1", "3"), ["1"]) == ["1/2"]
  expect curve.at("3/2") == "27/8" and curve.at("5/2") == "91/16"
}

test "points on a line give the line if its own slope is given" {
  curve = Spline.shape_keeping([("0", "1"), ("1", "3"), ("4", "9")], "2", "2")
  expect curve.degree() == 1 and curve.knots() == ["0", "0", "4", "4"]
}

// Returns the start of the stretch that the slopes are refused for, or none if they're accepted.
fn turns_back_after(
  points: [(Fraction, Fraction)],
  start_slope: Fraction? = none,
  end_slope: Fraction? = none,
) -> Fraction? {
  _ = Spline.shape_keeping(points, start_slope, end_slope) catch :turns_back(x) { return x }
  none
}

test "a slope is refused if it points against its line, leaves a level one or is too steep" {
  points: List<(Fraction, Fraction)> = [("0", "0"), ("1", "1"), ("2", "1"), ("3", "1")]
  expect turns_back_after(points, start_slope: "-0.000001") == "0"
  expect turns_back_after(points, end_slope: "0.000001") == "2"
  expect turns_back_after(points, end_slope: "-0.000001") == "2"
  expect turns_back_after(points, start_slope: "3.000001") == "0"
  expect slopes(Spline.shape_keeping(points, start_slope: "3"), ["0"]) == ["3"]
}

test "a slope of over three times its line's is kept if the curve only comes to rest" {
  points: List<(Fraction, Fraction)> = [("0", "0"), ("1", "-1"), ("2", "-2")]
  curve = Spline.shape_keeping(points, "-4", "-4")
  expect slopes(curve, ["0", "2/3", "1", "4/3", "2"]) == ["-4", "0", "-1", "0", "-4"]
  expect turns_back_after(points, "-4.000001", "-4") == "0"
  expect turns_back_after(points, "-4", "-4.000001") == "1"
}

test "a bad table is reported first, then the start, then the end, and then an overflow" {
  expect Spline.shape_keeping(tables.level(["0", "2", "1", "3"]), "1") fails :out_of_order(_)

  points = tables.level(["0", "1", "2"])
  expect turns_back_after(points, "1", "1") == "0"

  tiny = power_of_half(1024)
  rising: List<(Fraction, Fraction)> = [("0", "0"), ("1", "1"), ("2", "2")]
  expect turns_back_after(rising, tiny, "-1") == "1"
  expect Spline.shape_keeping(rising, tiny) fails :overflow(1)
}

// The slopes of a table with no split, by the rule in NOTES.md.
fn expected_slopes(
  points: [(Fraction, Fraction)],
  start_slope: Fraction? = none,
  end_slope: Fraction? = none,
) -> List<Fraction> {
  last = points.size - 1
  widths = List.filled_by(last, i => points[i + 1].0.sub(points[i].0))
  lines = List.filled_by(last, i => points[i + 1].1.sub(points[i].1).div(widths[i]))
  if last == 1 and start_slope is none and end_slope is none { return [lines[0], lines[0]] }

  var found = List.filled(points.size, Fraction.whole(0))
  for i in 1..last {
    (a, b, g, h) = (lines[i - 1], lines[i], widths[i - 1], widths[i])
    if a.is_zero() or b.is_zero() or a.is_negative() != b.is_negative() { continue }
    found[i] = g.add(h).mul("3").div(g.add(h.mul("2")).div(a).add(g.mul("2").add(h).div(b)))
  }

  if start_slope is some(slope) { found[0] = slope }
  if end_slope is some(slope) { found[last] = slope }
  for (end, neighbor, line) in [(0, 1, 0), (last, last - 1, last - 1)] {
    if (if end == 0 { start_slope } else { end_slope }) is not none { continue }
    slope = lines[line].mul("2").sub(found[neighbor])
    if slope.is_negative() == lines[line].is_negative() { found[end] = slope }
  }

  found
}

fn expect_drawn_through(
  curve: Spline,
  parts: [List<(Fraction, Fraction)>],
  expected: [List<Fraction>],
) {
  points = parts.flat_map(part => part)
  expect curve.degree() <= 3 and model.is_simplest(curve) and model.is_consistent(curve)
  expect curve.joints().all(joint => points.any(((x, _)) => x == joint.at))

  for k, part in parts {
    for i, slope in expected[k] {
      expect tables.derivative(curve, 0, part, i) == part[i].1
      expect tables.derivative(curve, 1, part, i) == slope
      if i > 0 {
        expect model.derivative(curve, 1, part[i].0, from_left: true) == slope
      }
    }
  }
}

test "each side has its points' values and slopes, in the simplest form" (sides: [Side; 3]) {
  parts = tables.in_a_row(sides)
  points = parts.flat_map(part => part)
  curve = Spline.shape_keeping(points)
  expect_drawn_through(curve, parts, parts.map(part => expected_slopes(part)))
  expect Spline.shape_keeping(points.reversed()) == curve
}

test "the curve never turns back between two points" (side: Side) {
  points = side.points("0")
  curve = Spline.shape_keeping(points)
  for i in 1..points.size {
    ((from, first), (to, last)) = (points[i - 1], points[i])
    step = to.sub(from).div("16")
    var reached = first
    for k in 1..=16 {
      value = curve.at(from.add(step.mul(Fraction.whole(k))))
      expect reached.min(last).is_at_most(value) and value.is_at_most(reached.max(last))
      reached = value
    }
  }
}

// Says whether the cubic with these slopes at two points turns back, by finding its slope's
// extreme.
fn would_turn_back(stretch: [(Fraction, Fraction)], first: Fraction, last: Fraction) -> Bool {
  // At a share t of the way, the slope is first + b·t + a·t².
  line = line_of(stretch)
  a = first.add(last).sub(line.mul("2")).mul("3")
  b = last.sub(first).sub(a)
  var extremes = [first, last].list()
  if not a.is_zero() {
    t = b.div(a.mul("-2"))
    if t.is_positive() and t.is_below("1") { extremes.push(first.add(b.add(a.mul(t)).mul(t))) }
  }

  extremes.any(slope => slope.is_positive()) and extremes.any(slope => slope.is_negative())
}

fn line_of(stretch: [(Fraction, Fraction)]) -> Fraction {
  stretch[1].1.sub(stretch[0].1).div(stretch[1].0.sub(stretch[0].0))
}

test "two slopes are refused just where their cubic would turn back" {
  points: List<(Fraction, Fraction)> = [("1", "2"), ("4", each("5", "2", "-1"))]
  for p in -21..=21 {
    for q in -21..=21 {
      (first, last) = (Fraction.new(p, 5), Fraction.new(q, 5))
      expect (turns_back_after(points, first, last) == "1") == would_turn_back(points, first, last)
    }
  }
}

type Quarters = Int where -2 <= it <= 18

// Returns a slope as a multiple of its line's, or of 1 if that's level.
fn slope_for(stretch: [(Fraction, Fraction)], quarters: Quarters) -> Fraction {
  line = line_of(stretch)
  Fraction.new(quarters, 4).mul(if line.is_zero() { "1" } else { line })
}

test "a curve has the end slopes that are given, unless it would turn back" (
  sides: [Side; 3],
  start: Quarters?,
  end: Quarters?,
) {
  parts = tables.in_a_row(sides).first_items(each(1, 3))
  points = parts.flat_map(part => part)
  start_slope = start.map(quarters => slope_for(points[..2], quarters))
  end_slope = end.map(quarters => slope_for(points[points.size - 2..], quarters))
  expected = List.filled_by(
    parts.size,
    k => expected_slopes(
      parts[k],
      if k == 0 { start_slope } else { none },
      if k == parts.size - 1 { end_slope } else { none },
    ),
  )

  for k, part in parts {
    for i in 1..part.size {
      if would_turn_back(part[i - 1..=i], expected[k][i - 1], expected[k][i]) {
        expect turns_back_after(points, start_slope, end_slope) == part[i - 1].0
        return
      }
    }
  }

  curve = Spline.shape_keeping(points, start_slope, end_slope)
  expect_drawn_through(curve, parts, expected)
  expect Spline.shape_keeping(points.reversed(), start_slope, end_slope) == curve
}
