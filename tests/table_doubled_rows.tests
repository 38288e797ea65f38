// Neighboring rows that are the same count as one.

import splines { Fraction, Joint, Spline }
import ./helpers/powers { power_of_two }
import ./helpers/tables { Kind, Side }

type Few = Int where 0 <= it <= 3

// The last of these is too long for a coefficient.
fn height(choice: Few) -> Fraction {
  if choice == 3 { power_of_two(1024) } else { Fraction.whole(choice) }
}

fn expect_repeats_change_nothing(points: [(Fraction, Fraction)], extra: [Few]) {
  var repeated = List<(Fraction, Fraction)>()
  for i, point in points { repeated.grow_by(1 + extra[i], point) }
  for kind in Kind.all {
    refusal = kind.refusal(points)
    expect kind.refusal(repeated) == refusal
    if refusal == "" { expect kind.draw(repeated) == kind.draw(points) }
  }
}

test "a move passes smoothly through a waypoint that's entered twice" {
  points: List<(Fraction, Fraction)> = [
    ("0", "0"),
    ("1", "100"),
    ("1", "100"),
    ("2", "100"),
    ("3", "250"),
  ]
  move = Spline.smoothest(points, "0", start_slope: "0", end_slope: "0").spline
  expect move.at("1/2") == "175/4" and move.at("3/2") == "375/4"
  expect move.derivative().at("1") == "50"
  expect move.joints() == [Joint { at: "1", smoothness: 2 }, Joint { at: "2", smoothness: 2 }]
}

test "a row can be repeated any number of times, at the ends too" {
  var points: List<(Fraction, Fraction)> = [
    ("0", "0"),
    ("0", "0"),
    ("1", "1"),
    ("1", "1"),
    ("1", "1"),
    ("3", "9"),
    ("3", "9"),
  ]
  if each(false, true) { points.reverse() }

  curve = Spline.shape_keeping(points)
  expect curve.degree() == 2 and curve.knots() == ["0", "0", "0", "1", "3", "3", "3"]
  expect curve.at("1/2") == "3/8" and curve.at("2") == "15/4"

  lines = Spline.polyline(points)
  expect lines.knots() == ["0", "0", "1", "3", "3"] and lines.coefficients() == ["0", "1", "9"]
}

test "both rows of a split can be repeated" {
  points: List<(Fraction, Fraction)> = [
    ("0", "0"),
    ("1", "1"),
    ("1", "1"),
    ("1", "3"),
    ("1", "3"),
    ("2", "4"),
    ("3", "7"),
  ]
  curve = Spline.shape_keeping(points)
  expect curve.joints()[0] == Joint { at: "1", smoothness: -1 } and curve.at("1") == "3"
  expect curve.at("1/2") == "1/2" and curve.at("3/2") == "27/8"
}

test "a refusal goes by the rows that remain" {
  kind = each(Kind.all)
  expect kind.draw([("1", "2"), ("1", "2"), ("1", "2")]) fails :empty_domain
  expect kind.refusal([("0", "0"), ("1", "1"), ("1", "3"), ("1", "1"), ("2", "4")])
    == "the knot at 1 is repeated more than degree + 1 times"
  expect kind.refusal([("0", "0"), ("0", "1"), ("1", "2")])
    == "the knot at 0 is repeated more than degree + 1 times"

  huge = power_of_two(1024)
  expect kind.draw([("0", "0"), ("0", "0"), ("1", huge), ("2", "1")]) fails :overflow(1)
}

test "a table can fall, split and have a doubled row all at once" {
  var points: List<(Fraction, Fraction)> = [
    ("4", "9"),
    ("3", "5"),
    ("3", "5"),
    ("2", "4"),
    ("2", "1"),
    ("0", "0"),
  ]
  curve = Spline.shape_keeping(points, "0", "0")
  expect curve.at("1") == "1/4" and curve.at("2") == "4"
  expect curve.at("5/2") == "87/20" and curve.at("7/2") == "36/5"
  expect Spline.shape_keeping(points, "0", "-1") fails :turns_back(x) and x == "3"

  points[0].1 = power_of_two(1024)
  expect each(Kind.all).draw(points) fails :overflow(4)
}

test "entering rows again never changes a curve" (sides: [Side; 3], extra: [Few; 18]) {
  points = tables.in_a_row(sides).flat_map(part => part)
  expect_repeats_change_nothing(points, extra)
  expect_repeats_change_nothing(points.reversed(), extra)
}

test "entering rows again never changes a refusal" (
  rows: [(Few, Few); 5],
  size: Few,
  extra: [Few; 5],
) {
  points = rows[..size + each(1, 2)].map(((x, y)) => (Fraction.whole(x), height(y)))
  expect_repeats_change_nothing(points, extra)
  expect_repeats_change_nothing(points.sorted_by(((x, _)) => "{x}"), extra)
}
