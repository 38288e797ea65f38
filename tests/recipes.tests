// The recipes that README.md shows. Their functions are the same as there.

import splines { Fraction, Spline }

fn is_still_my_move(position: Spline) -> Bool {
  speed = position.derivative()
  rests_at_ends = speed.at("0").is_zero() and speed.at("4").is_zero()
  pauses = position.restricted("1", "2").degree() == 0 and position.at("1") == "100"
  never_backs_up = not speed.bounds("0", "4", slack: "0.001").low.is_negative()
  rests_at_ends and pauses and never_backs_up
}

fn move_through(points: [(Fraction, Fraction)], start_slope: Fraction = "0") -> Spline {
  Spline.shape_keeping(points, start_slope, end_slope: "0")
}

test "thinning can lose a move's pause, direction and end slopes, and the check says so" {
  position = move_through([("0", "0"), ("1", "100"), ("2", "100"), ("4", "250")])
  expect is_still_my_move(position) and is_still_my_move(position.thinned("1").spline)

  backing = position.thinned("10").spline
  expect backing.at("1").sub(backing.bounds("1", "2", slack: "0.001").low) == "75/8"
  expect not is_still_my_move(backing)

  hasty = position.thinned("25").spline
  expect hasty.derivative().at("0").to_fixed(2) == "168.27" and not is_still_my_move(hasty)
}

test "the check sees each of the three losses by itself" {
  expect not is_still_my_move(
    move_through([("0", "0"), ("1", "100"), ("2", "100"), ("4", "250")], "1")
  )
  expect not is_still_my_move(move_through([("0", "0"), ("1", "100"), ("2", "101"), ("4", "250")]))
  expect not is_still_my_move(move_through([("0", "0"), ("1", "100"), ("2", "100"), ("4", "99")]))
}
