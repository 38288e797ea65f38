import splines { Fraction, Joint, Spline }
import ./helpers/model { Sketch }

test "a joint is as smooth as the derivatives on its two sides agree" (sketch: Sketch) {
  spline = sketch.spline()
  expect spline.joints() == model.joints(spline)
}

test "each repeat of a knot costs one derivative" {
  spline = Spline.new(
    2,
    ["0", "0", "0", "1", "2", "2", "3", "3", "3", "4", "4", "4"],
    ["0", "5", "1", "7", "2", "9", "4", "0", "3"],
  )

  expect spline.joints().map(joint => (joint.at, joint.smoothness))
    == [("1", 1), ("2", 0), ("3", -1)]
}

test "a joint can be smoother than its knots promise, or not be there at all" {
  knots: List<Fraction> = ["0", "0", "1", "1", "2", "2"]
  expect Spline.new(1, knots, ["0", "1", "1", "0"]).joints() == [Joint { at: "1", smoothness: 0 }]
  expect Spline.new(1, knots, ["0", "1", "1", "2"]).joints() == []
}
