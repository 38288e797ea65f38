import splines { Fraction, Joint, Spline }
import ./helpers/model
import ./helpers/powers { power_of_half }
import ./helpers/tables { Side, uneven }

type Slope = Int where -4 <= it <= 4
type Choice = Int where 0 <= it <= 3
type Exponent = Int where -9 <= it <= 9
type Length = Int where 3 <= it <= 7

fn billionth() -> Fraction { "0.000000001" }

fn tolerances() -> List<Fraction> { ["0", billionth(), "1/3", "100000"] }

fn power_of_ten(exponent: Exponent) -> Fraction {
  Fraction.new(10.pow(max(exponent, 0)), 10.pow(max(-exponent, 0)))
}

fn waypoints() -> List<(Fraction, Fraction)> { [("0", "0"), ("1", "1"), ("3", "2")] }

fn slope_of(slope: Slope?) -> Fraction? { slope.map(top => Fraction.new(top, 7)) }

// Says whether one end of a side has its point's value, and the slope that's given or else no bend.
fn ends_well(curve: Spline, side: [(Fraction, Fraction)], i: Int, given: Fraction?) -> Bool {
  tables.derivative(curve, 0, side, i) == side[i].1
    and if given is some(slope) {
      tables.derivative(curve, 1, side, i) == slope
    } else {
      tables.derivative(curve, 2, side, i).is_zero()
    }
}

fn largest_miss(curve: Spline, side: [(Fraction, Fraction)]) -> Fraction {
  var largest: Fraction = "0"
  for (x, y) in side { largest = largest.max(model.value(curve, x).sub(y).abs()) }
  largest
}

test "a move can start and end at rest" {
  fitted = Spline.smoothest(waypoints(), "0", start_slope: "0", end_slope: "0")
  expect fitted.spline.at("1/2") == "11/32" and fitted.spline.at("2") == "29/16"
  expect fitted.spline.joints() == [Joint { at: "1", smoothness: 2 }] and fitted.miss == "0"
}

test "an end with no slope given is free" {
  move = Spline.smoothest(waypoints(), "0").spline
  expect move.at("1/2") == "17/32" and move.at("2") == "13/8"
  expect move.derivative().at("0") == "13/12" and move.derivative().at("3") == "1/3"
}

test "the curve jumps at a split, and a slope only applies to the outer end" {
  points: List<(Fraction, Fraction)> = [("0", "0"), ("1", "1"), ("1", "3"), ("2", "4"), ("3", "7")]
  move = Spline.smoothest(points, "0", start_slope: "0").spline
  expect move.joints()[0] == Joint { at: "1", smoothness: -1 } and move.at("1") == "3"
  expect move.at("1/2") == "5/16" and move.at("3/2") == "53/16"
}

test "points on a line give the line, whatever the tolerance" {
  tolerance = each(tolerances())
  expect Spline.smoothest([("0", "1"), ("1", "3"), ("4", "9")], tolerance).spline
    == Spline.new(1, ["0", "0", "4", "4"], ["1", "9"])
  expect Spline.smoothest([("0", "0"), ("1", "1/7"), ("7", "1")], tolerance, "1/7").spline
    == Spline.polyline([("0", "0"), ("7", "1")])
}

test "three points with free ends are rounded so that both ends stay free" {
  fitted = Spline.smoothest([("0", "0"), ("1", "1/7"), ("3", "2")], "0.1")
  expect fitted.spline.coefficients() == ["0", "2381/600000", "2381/150000", "452381/375000", "2"]
  expect fitted.miss == "1/5250000"
}

test "the coefficients that an end depends on aren't rounded, and the others are" {
  points: List<(Fraction, Fraction)> = [
    ("0", "0"),
    ("1", "1/7"),
    ("3", "2"),
    ("4", "1"),
    ("7", "3"),
  ]
  fitted = Spline.smoothest(points, "0.1", start_slope: "1/3")
  expect fitted.spline.coefficients()
    == ["0", "1/9", "-0.3419", "3.0591", "-26973/62500", "95583/62500", "3"]
  expect fitted.miss == "31/1500000"
}

test "two points aren't rounded" {
  fitted = Spline.smoothest([("0", "0"), ("3", "1/7")], "1", start_slope: "1/3")
  expect fitted.spline.coefficients() == ["0", "1/3", "5/21", "1/7"] and fitted.miss == "0"
}

test "a negative tolerance is refused" {
  expect Spline.smoothest(waypoints(), "-1") fails :negative_tolerance
}

test "a negative tolerance is reported before a bad table" {
  expect Spline.smoothest([], "-1") fails :negative_tolerance
}

test "with a tolerance, the curve through 200 uneven points fits" {
  points = uneven(200)
  fitted = Spline.smoothest(points, billionth(), start_slope: "0", end_slope: "0")
  expect ends_well(fitted.spline, points, 0, "0") and ends_well(fitted.spline, points, 199, "0")
  expect fitted.spline.joints().all(joint => joint.smoothness == 2)
  expect fitted.miss == largest_miss(fitted.spline, points)
  expect fitted.miss.is_positive() and fitted.miss.is_at_most(billionth())
}

test "a tolerance that's too fine to round to doesn't make a short curve overflow" {
  tolerance = power_of_half(each(500, 1000, 1010, 1020, 2000))
  expect Spline.smoothest(uneven(6), tolerance).miss.is_at_most(tolerance)
}

test "a tolerance keeps coefficients short when each x and y has a denominator of its own" {
  points = List.filled_by(1000, i => (Fraction.new(1, i + 200), Fraction.new(100 * i, i + 40)))
  curve = Spline.smoothest(points, billionth()).spline
  expect curve.coefficients().all(coefficient => coefficient.bit_length() < 128)
}

test "the integral doesn't overflow, however many splits there are" {
  size = each(2..=5)
  var points = List<(Fraction, Fraction)>()
  for i, (x, y) in uneven(200 * (size - 1) + 1) {
    if 0 < i < 200 * (size - 1) and i % (size - 1) == 0 { points.push((x, y.add("0.000001"))) }
    points.push((x, y))
  }

  integral = Spline.smoothest(points, billionth()).spline.integral()
  expect integral.coefficients().all(coefficient => coefficient.bit_length() < 256)
}

// With no tolerance, only one curve has all of these properties.
test "each side meets its points and its end conditions, and is smooth" (
  sides: [Side; 3],
  first: Slope?,
  last: Slope?,
  choice: Choice,
) {
  tolerance = tolerances()[choice]
  parts = tables.in_a_row(sides)
  points = parts.flat_map(part => part)
  fitted = Spline.smoothest(points, tolerance, slope_of(first), slope_of(last))
  curve = fitted.spline
  expect curve.degree() <= 3 and model.is_simplest(curve) and model.is_consistent(curve)
  expect Spline.smoothest(points.reversed(), tolerance, slope_of(first), slope_of(last)) == fitted

  for joint in model.joints(curve) {
    count = points.count(((x, _)) => x == joint.at)
    expect count == 2 or (count == 1 and joint.smoothness == 2)
  }

  var miss: Fraction = "0"
  for k, part in parts {
    start = if k == 0 { slope_of(first) } else { none }
    end = if k == parts.size - 1 { slope_of(last) } else { none }
    expect ends_well(curve, part, 0, start) and ends_well(curve, part, part.size - 1, end)

    alone = Spline.smoothest(part, tolerance, start, end).spline
    expect curve.restricted(alone.start(), alone.end()) == alone
    miss = miss.max(largest_miss(alone, part))
  }

  expect fitted.miss == miss and miss.is_at_most(tolerance)
}

test "a rounded curve is near the exact one everywhere, on any scale" (
  rows: [(Exponent, Slope, Exponent); 7],
  first: Slope?,
  last: Slope?,
  size: Length,
  precision: Exponent,
) {
  var points = List<(Fraction, Fraction)>(), x: Fraction = "0"
  for (gap, height, scale) in rows[..size] {
    x = x.add(power_of_ten(gap))
    points.push((x, Fraction.new(height, 7).mul(power_of_ten(scale))))
  }

  tolerance = power_of_ten(precision)
  exact = Spline.smoothest(points, "0", slope_of(first), slope_of(last)).spline
  rounded = Spline.smoothest(points, tolerance, slope_of(first), slope_of(last)).spline
  for error in rounded.sub(exact).coefficients() {
    expect error.abs().is_at_most(tolerance.div("100"))
  }
}

test "the exact curve through 2,000 uneven points on a cubic is that cubic" {
  points = uneven(2000).map(((x, _)) => (x, x.mul(x).mul(x)))
  (last, cube) = points[1999]
  fitted = Spline.smoothest(points, "0", start_slope: "0", end_slope: last.mul(last).mul("3"))
  expect last == "1999.341495" and fitted.miss == "0"
  expect fitted.spline.degree() == 3 and fitted.spline.joints() == []
  expect fitted.spline.coefficients() == ["0", "0", "0", cube]
}
