fn whole(terms: [Int]) -> List<Integer> { terms.map(term => Integer.from_int(term)) }

test "a value has its denominator multiplied out" {
  // 1 + 2x + 3x² is 323/64 at x = 7/8.
  expect evaluate(whole([1, 2, 3]), Integer.from_int(7), Integer.from_int(8)).to_int() == 323
}

test "terms are multiplied as polynomials are" {
  expect product(whole([1, 1]), whole([1, -2, 3])) == whole([1, -1, 1, 3])
  expect product(whole([]), whole([1, 2])) == whole([0])
}

test "a multiple is added to the highest terms" {
  var total = whole([1, 2])
  pad(edit total, 3)
  add_multiple(edit total, whole([1, 2]), Integer.from_int(10))
  expect total == whole([1, 12, 20])
}
