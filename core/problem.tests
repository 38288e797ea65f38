test "a problem says what's wrong, and where" {
  expect "{Problem.overflow(3)}" == "coefficient 3 needs more than 1024 bits"
  expect "{Problem.wrong_count(Count { expected: 4, found: 3 })}" == "expected 4 knots, but found 3"
  expect "{Problem.outside_domain(Fraction.new(-1, 2))}" == "-1/2 is outside the curve's domain"
  expect "{Problem.negative_tolerance}" == "the tolerance can't be negative"
  expect "{Problem.out_of_order(Fraction.whole(0))}" == "0 is out of order"
  expect "{Problem.jump(Fraction.whole(1))}"
    == "the curve jumps at 1, so it has no derivative there"
  expect "{Problem.turns_back(Fraction.whole(2))}"
    == "an end slope would make the curve turn back between 2 and the next point"
}
