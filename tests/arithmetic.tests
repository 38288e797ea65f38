import splines { Fraction, Joint, Spline }
import ./helpers/model { Sketch }

fn line(from: Fraction, to: Fraction) -> Spline { Spline.new(1, ["0", "0", "2", "2"], [from, to]) }

fn tent() -> Spline { Spline.new(1, ["0", "0", "1", "2", "2"], ["0", "1", "0"]) }

test "the B-spline form of a sum or a difference is exact" (first: Sketch, second: Sketch) {
  a = first.spline()
  b = second.spline()
  sum = a.add(b)
  difference = a.sub(b)
  for x in model.samples(4) {
    expect model.value(sum, x) == model.value(a, x).add(model.value(b, x))
    expect model.value(difference, x) == model.value(a, x).sub(model.value(b, x))
  }

  expect model.is_simplest(sum) and model.is_consistent(sum)
  expect sum.sub(b) == a.simplified()
}

test "the B-spline form of a product is exact" (first: Sketch, second: Sketch) {
  a = first.spline()
  b = second.spline()
  product = a.mul(b)
  for x in model.samples(7) { expect model.value(product, x) == a.at(x).mul(b.at(x)) }
  expect model.is_simplest(product) and model.is_consistent(product)
  expect product.joints() == model.joints(product)
}

test "a corner stays in a product, unless the other factor is zero there" {
  expect tent().mul(line("1", "3")).joints() == [Joint { at: "1", smoothness: 0 }]
  expect tent().mul(line("-1", "1")).joints() == [Joint { at: "1", smoothness: 1 }]
}

test "a knot whose corner cancels is removed" {
  distance = tent().scaled("-1").offset("1")
  expect distance.mul(distance) == Spline.new(2, ["0", "0", "0", "2", "2", "2"], ["1", "-1", "1"])
  expect tent().add(distance) == Spline.new(0, ["0", "2"], ["1"])
  expect tent().scaled("0") == Spline.new(0, ["0", "2"], ["0"])
}

test "curves over different stretches aren't combined" {
  other = Spline.new(0, each(["0", "3"], ["1", "2"], ["2", "4"]), ["1"])
  expect tent().add(other) fails :different_domains
  expect tent().sub(other) fails :different_domains
  expect tent().mul(other) fails :different_domains
}

test "a curve is scaled and offset by any amount" (sketch: Sketch) {
  spline = sketch.spline()
  amounts: List<Fraction> = ["-7/3", "0", "5/2"]
  for amount in amounts {
    scaled = spline.scaled(amount)
    moved = spline.offset(amount)
    for x in model.samples(4) {
      expect model.value(scaled, x) == spline.at(x).mul(amount)
      expect model.value(moved, x) == spline.at(x).add(amount)
    }

    expect model.is_simplest(scaled) and model.is_simplest(moved)
  }
}
