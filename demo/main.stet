// Plans a carriage's move and bounds its power, and then thins a sensor's calibration table.

import splines { Fraction, Spline }

fn describe(name: Str, curve: Spline) {
  joints = curve.joints().map(joint => "C{joint.smoothness} at {joint.at}")
  Console.print("{name}: degree {curve.degree()}, {joints.join(", ")}")
}

fn plan_move() {
  // The carriage speeds up, coasts and brakes. These are seconds, and meters per second squared.
  acceleration =
    Spline.polyline([("0", "0"), ("1", "2"), ("2", "0"), ("3", "0"), ("4", "-2"), ("5", "0")])
  speed = acceleration.integral()
  position = speed.integral()
  power = acceleration.scaled("12.5").mul(speed)  // It weighs 12.5 kg.

  describe("acceleration", acceleration)
  describe("position", position)
  describe("power", power)
  Console.print("it stops after {position.at("5")} m")
  Console.print("speeding up takes {power.integral_over("0", "2")} J")

  watts = power.bounds("0", "5", slack: "0.001")
  Console.print("its power never exceeds {watts.high.to_fixed(2, :ceiling)} W")
}

fn thin_table() {
  // A sensor that saturates, read at every tenth of a volt.
  readings = List.filled_by(101, i => (Fraction.new(i, 10), Fraction.new(100 * i, i + 40)))
  calibration = Spline.polyline(readings)
  thinned = calibration.thinned("0.25")
  Console.print(
    "{calibration.joints().size} joints thin to {thinned.spline.joints().size}, with an error of at most {thinned.error}"
  )
}

fn main() {
  plan_move()
  thin_table()
}
