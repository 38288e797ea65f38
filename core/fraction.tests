type Small = Int where -40 <= it <= 40
type Positive = Int where 1 <= it <= 40

test "a fraction is kept in lowest terms, with its sign on top" {
  expect "{Fraction.new(6, -4)}" == "-3/2"
  expect "{Fraction.new(0, -4)}" == "0"
  expect "{Fraction.new(Int.min_value(), -1)}" == "9223372036854775808"
}

test "equal values are equal fractions" (top: Small, bottom: Positive, factor: Int) {
  if factor == 0 { return }
  scale = Integer.from_int(factor)
  expect Fraction.from_integers(scale.mul_int(top), scale.mul_int(bottom))
    == Fraction.new(top, bottom)
}

test "arithmetic is that of school" (a: Small, b: Positive, c: Small, d: Positive) {
  x = Fraction.new(a, b)
  y = Fraction.new(c, d)
  expect x.add(y) == Fraction.new(a * d + c * b, b * d)
  expect x.sub(y) == Fraction.new(a * d - c * b, b * d)
  expect x.mul(y) == Fraction.new(a * c, b * d)
  expect x.is_below(y) == (a * d < c * b)
  expect x.min(y) == Fraction.new(min(a * d, c * b), b * d)
  expect x.max(y) == Fraction.new(max(a * d, c * b), b * d)
  expect x.abs() == Fraction.new(a.abs(), b)
  expect x.to_float() == F64(a) / F64(b)
  if c != 0 { expect x.div(y) == Fraction.new(a * d, b * c) }
}

test "whole numbers, decimals and quotients are read exactly" {
  expect Fraction.parse("+12") == Fraction.whole(12)
  expect Fraction.parse("-0.250") == Fraction.new(-1, 4)
  expect Fraction.parse(".1") == Fraction.new(1, 10)
  expect Fraction.parse("-2/6") == Fraction.new(-1, 3)
}

test "anything else is refused" {
  text = each("", "-", ".", "1/0", "1/", "/2", "1/-2", "--1", "-+1", "1.2.3", "1.5/2", " 1", "1.-5")
  expect Fraction.parse(text) is none
}

test "what's printed reads back" (top: Int, bottom: Int) {
  if bottom == 0 { return }
  fraction = Fraction.new(top, bottom)
  expect Fraction.parse("{fraction}") == fraction
}

test "a string literal is a fraction" {
  third: Fraction = "1/3"
  expect third.add("0.5") == "5/6"
}

test "a fraction is written as a decimal, rounded as asked" {
  expect Fraction.new(200, 3).to_fixed(2) == "66.67"
  expect Fraction.new(200, 3).to_fixed(0, :floor) == "66"
  expect Fraction.new(-1, 300).to_fixed(2, :floor) == "-0.01"
  expect Fraction.new(-1, 300).to_fixed(2, :ceiling) == "0.00"
}

test "a fraction is only rounded to a longer one if that has fewer than the free bits" {
  grid = Integer.from_int(1000)
  expect Fraction.new(1_000_001, 7_000_000).rounded_on(grid, free_bits: 0) == "0.143"
  expect Fraction.new(1, 7).rounded_on(grid, free_bits: 10) == "1/7"
  expect Fraction.new(1, 7).rounded_on(grid, free_bits: 11) == "0.143"
}
