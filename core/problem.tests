test "a problem says what's wrong, and where" {
  expect "{Problem.overflow(3)}" == "coefficient 3 needs more than 1024 bits"
  expect "{Problem.wrong_count(Count { expected: 4, found: 3 })}" == "expected 4 knots, but found 3"
  expect "{Problem.outside_domain(Fraction.new(-1, 2))}" == "-1/2 is outside the curve's domain"
  expect "{Problem.turns_back(Fraction.whole(2))}"
    == "an end slope would make the curve turn back between 2 and the next point"
}
