fn level(start: Fraction, height: Fraction) -> Piece {
  Piece { start, polynomial: Polynomial.constant(height) }
}

test "a joint belongs to the piece after it, and the end to the last piece" {
  steps = Piecewise.new([level("0", "5"), level("1", "6"), level("2", "7")], "3")
  expect steps.at("0") == "5" and steps.at("0.999") == "5"
  expect steps.at("1") == "6" and steps.at("3") == "7"
  expect steps.covers("0") and steps.covers("3")
  expect not steps.covers("-0.001") and not steps.covers("3.001")
}

test "only neighbors that are the same polynomial are merged" {
  steps = Piecewise.new([level("0", "5"), level("1", "5"), level("2", "7"), level("3", "5")], "4")
  expect steps.merged().pieces == [level("0", "5"), level("2", "7"), level("3", "5")]
}
