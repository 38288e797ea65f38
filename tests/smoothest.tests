import splines { Fraction, Joint, Spline }
import ./model
import ./tables { Side }

type Slope = Int where -4 <= it <= 4

fn slope_of(slope: Slope?) -> Fraction? { slope.map(top => Fraction.new(top, 7)) }

// Points about 1 apart, with six decimals in x.
fn uneven(count: Int) -> List<(Fraction, Fraction)> {
  List.filled_by(count, i => {
    (Fraction.new(i * 1_000_000 + i * i * i % 499_979, 1_000_000), Fraction.new(i * i % 1009, 1000))
  })
}

// Says whether one end of a side has its point's value, and the slope that's given or else no bend.
fn ends_well(curve: Spline, side: [(Fraction, Fraction)], i: Int, given: Fraction?) -> Bool {
  tables.derivative(curve, 0, side, i) == side[i].1
    and if given is some(slope) {
      tables.derivative(curve, 1, side, i) == slope
    } else {
      tables.derivative(curve, 2, side, i).is_zero()
    }
}

test "a move can start and end at rest" {
  move = Spline.smoothest([("0", "0"), ("1", "1"), ("3", "2")], start_slope: "0", end_slope: "0")
  expect move.at("1/2") == "11/32" and move.at("2") == "29/16"
  expect move.joints() == [Joint { at: "1", smoothness: 2 }]
}

test "an end with no slope given is free" {
  move = Spline.smoothest([("0", "0"), ("1", "1"), ("3", "2")])
  expect move.at("1/2") == "17/32" and move.at("2") == "13/8"
  expect move.derivative().at("0") == "13/12" and move.derivative().at("3") == "1/3"
}

test "the curve jumps at a split, and a slope only applies to the outer end" {
  points: List<(Fraction, Fraction)> = [("0", "0"), ("1", "1"), ("1", "3"), ("2", "4"), ("3", "7")]
  move = Spline.smoothest(points, start_slope: "0")
  expect move.joints()[0] == Joint { at: "1", smoothness: -1 } and move.at("1") == "3"
  expect move.at("1/2") == "5/16" and move.at("3/2") == "53/16"
}

test "points on a line give the line" {
  expect Spline.smoothest([("0", "1"), ("1", "3"), ("4", "9")])
    == Spline.new(1, ["0", "0", "4", "4"], ["1", "9"])
}

test "the exact curve through 200 uneven points overflows" {
  expect Spline.smoothest(uneven(200), start_slope: "0", end_slope: "0") fails :overflow(_)
}

// Only one curve has all of these properties.
test "each side meets its points and its end conditions, and is smooth" (
  sides: [Side; 3],
  first: Slope?,
  last: Slope?,
) {
  parts = tables.in_a_row(sides)
  points = parts.flat_map(part => part)
  curve = Spline.smoothest(points, slope_of(first), slope_of(last))
  expect curve.degree() <= 3 and model.is_simplest(curve) and model.is_consistent(curve)
  expect Spline.smoothest(points.reversed(), slope_of(first), slope_of(last)) == curve

  for joint in model.joints(curve) {
    count = points.count(((x, _)) => x == joint.at)
    expect count == 2 or (count == 1 and joint.smoothness == 2)
  }

  for k, part in parts {
    expect ends_well(curve, part, 0, if k == 0 { slope_of(first) } else { none })
    expect ends_well(curve, part, part.size - 1, if k == 2 { slope_of(last) } else { none })
    for (x, y) in part[1..part.size - 1] { expect model.value(curve, x) == y }
  }
}
