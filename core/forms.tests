fn form(terms: [Int]) -> List<Integer> { terms.map(term => Integer.from_int(term)) }

test "a form has its denominator multiplied out" {
  // 1 + 2x + 3x² is 323/64 at x = 7/8.
  expect evaluate(form([1, 2, 3]), Integer.from_int(7), Integer.from_int(8)).to_int() == 323
}

test "forms are multiplied as polynomials are" {
  expect product(form([1, 1]), form([1, -2, 3])) == form([1, -1, 1, 3])
  expect product(form([]), form([1, 2])) == form([0])
}

test "a multiple is added to the highest terms" {
  var total = form([1, 2])
  pad(edit total, 3)
  add_multiple(edit total, form([1, 2]), Integer.from_int(10))
  expect total == form([1, 12, 20])
}
