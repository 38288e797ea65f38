test "the hull of an arch reaches its middle control point" {
  arch = Polynomial.new(["0", "2", "-2"])
  expect of(arch, "0", "1") == Bounds { low: "0", high: "1" }
  expect of(arch, "1/3", "1/2") == Bounds { low: "4/9", high: "1/2" }
}

test "the hull of a smooth step is exact" {
  expect of(Polynomial.new(["0", "0", "3", "-2"]), "0", "1") == Bounds { low: "0", high: "1" }
}

test "the hull at one point, or of a constant, is a value" {
  expect of(Polynomial.new(["1", "0", "1"]), "-2/3", "-2/3") == point("13/9")
  expect of(Polynomial.new(["-7"]), "1", "5") == point("-7")
}
