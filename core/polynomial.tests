type Small = Int where -6 <= it <= 6
type Positive = Int where 1 <= it <= 6
type Coefficients = List<(Small, Positive)> where it.size <= 5

fn drawn(coefficients: Coefficients) -> Polynomial {
  Polynomial.new(coefficients.map(((top, bottom)) => Fraction.new(top, bottom)))
}

test "the constant comes first" {
  expect Polynomial.new(["1/2", "0", "-3"]).at("1/3") == "1/6"
  expect Polynomial.new([]).at("5") == "0"
}

test "terms that cancel lower the degree" {
  difference = Polynomial.new(["1", "1/2", "3"]).sub(Polynomial.new(["1/2", "1/2", "3"]))
  expect difference.degree() == 0 and difference == Polynomial.constant("1/2")
}

test "equal polynomials are stored alike" (first: Coefficients, second: Coefficients) {
  a = drawn(first)
  b = drawn(second)
  expect a.add(b).mul(a.sub(b)) == a.mul(a).sub(b.mul(b))
  expect a.add(b).sub(b) == a
}
