// The recipes that README.md shows. Their functions are the same as there.

import splines { Fraction, Spline }
import ./helpers/tables { Kind }

fn is_still_my_move(position: Spline) -> Bool {
  speed = position.derivative()
  rests_at_ends = speed.at("0").is_zero() and speed.at("4").is_zero()
  pauses = position.restricted("1", "2").degree() == 0 and position.at("1") == "100"
  never_backs_up = not speed.bounds("0", "4", slack: "0.001").low.is_negative()
  rests_at_ends and pauses and never_backs_up
}

fn move_through(points: [(Fraction, Fraction)], start_slope: Fraction = "0") -> Spline {
  Spline.shape_keeping(points, start_slope, end_slope: "0")
}

test "thinning can lose a move's pause, direction and end slopes, and the check says so" {
  position = move_through([("0", "0"), ("1", "100"), ("2", "100"), ("4", "250")])
  expect is_still_my_move(position) and is_still_my_move(position.thinned("1").spline)

  backing = position.thinned("10").spline
  expect backing.at("1").sub(backing.bounds("1", "2", slack: "0.001").low) == "75/8"
  expect not is_still_my_move(backing)

  hasty = position.thinned("25").spline
  expect hasty.derivative().at("0").to_fixed(2) == "168.27" and not is_still_my_move(hasty)
}

test "the check sees each of the three losses by itself" {
  expect not is_still_my_move(
    move_through([("0", "0"), ("1", "100"), ("2", "100"), ("4", "250")], "1")
  )
  expect not is_still_my_move(move_through([("0", "0"), ("1", "100"), ("2", "101"), ("4", "250")]))
  expect not is_still_my_move(move_through([("0", "0"), ("1", "100"), ("2", "100"), ("4", "99")]))
}

// Rounds each coefficient to nine decimals, which moves no value by more than half a billionth.
fn rounded(curve: Spline) -> Spline {
  short = curve.coefficients().map(c => Fraction.parse(c.to_fixed(9)) else panic("it's a decimal"))
  Spline.new(curve.degree(), curve.knots(), short)
}

fn average(curves: [Spline]) -> Spline {
  var total = rounded(curves[0])
  for curve in curves[1..] { total = rounded(total.add(curve)) }
  total.scaled(Fraction.new(1, curves.size))
}

// Twenty points with six decimals, whose inner x are different for each k.
fn readings(k: Int) -> List<(Fraction, Fraction)> {
  List.filled_by(20, i => {
    shift = if i == 0 or i == 19 { 0 } else { 7919 * i * i * i * k % 499_979 }
    x = Fraction.new(i * 1_000_000 + shift, 1_000_000)
    (x, Fraction.new(i * i * 1_000_000 + 104_729 * i * k % 999_983, 1_000_000))
  })
}

test "the exact sum of uneven calibrations overflows at the seventh" {
  var total = Spline.shape_keeping(readings(1))
  for k in 2..=6 { total = total.add(Spline.shape_keeping(readings(k))) }
  expect total.add(Spline.shape_keeping(readings(7))) fails :overflow(_)
}

test "rounding each sum averages many calibrations, to within half a billionth" {
  kind = each(Kind.all)
  curves = List.filled_by(15, k => kind.draw(readings(k + 1)))
  mean = average(curves)
  for i in 0..=133 {
    x = Fraction.new(i, 7)
    var total: Fraction = "0"
    for curve in curves { total = total.add(curve.at(x)) }
    expect mean.at(x).sub(total.div("15")).abs().is_at_most("0.0000000005")
  }

  smoothness = curves[0].joints()[0].smoothness
  expect mean.joints().all(joint => joint.smoothness >= smoothness)
}
