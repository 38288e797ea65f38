// The exact smoothest curve overflows just when its simplest form has a coefficient that's too
// large. It's linear in y, so the answer for a magnified table is known from that for a small one.

import splines { Fraction, Spline }
import ./helpers/powers { power_of_half, power_of_two }
import ./helpers/tables { Side, uneven }

type Small = Int where -2 <= it <= 2
type Gap = Int where 1 <= it <= 3
type Spare = Int where 0 <= it <= 24

// A table and its end slopes.
data Request { points: List<(Fraction, Fraction)>, start: Fraction?, end: Fraction? }

fn Request.draw(self, factor: Fraction) -> Spline {
  points = @points.map(((x, y)) => (x, y.mul(factor)))
  Spline.smoothest(points, "0", @start.map(s => s.mul(factor)), @end.map(s => s.mul(factor))).spline
}

// Tries a huge factor and a tiny one. With no bits to spare, the table itself only just fits.
fn Request.expect_exact_overflows(self, spare: Spare) {
  small = @draw("1")
  longest = @points.map(((_, y)) => y.bit_length()).max() else panic("a table has points")

  // A y's denominator is 1 or 3, and thirds take two more bits.
  below = if @points.all(((_, y)) => y.denominator.to_int() == 1) { 0 } else { 2 }
  huge = power_of_two(1024 - longest - spare)
  for factor in [huge, Fraction.whole(1).div(power_of_two(1024 - below - spare).sub("1"))] {
    coefficients = small.coefficients().map(coefficient => coefficient.mul(factor))
    if coefficients.find_where(coefficient => coefficient.bit_length() > 1024) is some(index) {
      expect @draw(factor) fails :overflow(index)
    } else {
      expect @draw(factor) == Spline.new(small.degree(), small.knots(), coefficients)
    }
  }
}

test "a split table overflows at the first coefficient that's too large, if there is one" (
  sides: [Side; 3],
  start: Small?,
  end: Small?,
  spare: Spare,
) {
  Request {
    points: tables.in_a_row(sides).flat_map(part => part),
    start: start.map(slope => Fraction.whole(slope)),
    end: end.map(slope => Fraction.whole(slope)),
  }.expect_exact_overflows(spare)
}

// Returns a table of whole numbers that's read off a smooth curve. That starts as a parabola, and
// may have a joint at each point where its third derivative is given a step.
fn read_off(slope: Small, bend: Small, stretches: [(Gap, Small?)]) -> Request {
  var x = 0, y = 0, b = Int(slope), c = Int(bend), d = 0
  var points = [(Fraction.whole(0), Fraction.whole(0))].list()
  for (gap, step) in stretches {
    d += step else 0
    x += gap
    y += ((d * gap + c) * gap + b) * gap
    b += (3 * d * gap + 2 * c) * gap
    c += 3 * d * gap
    points.push((Fraction.whole(x), Fraction.whole(y)))
  }

  Request { points, start: Fraction.whole(slope), end: Fraction.whole(b) }
}

test "the index leaves out the knots and the degree that a curve doesn't need" (
  slope: Small,
  bend: Small,
  stretches: [(Gap, Small?); 8],
) {
  plain: List<(Gap, Small?)> = stretches.map(((gap, _)) => (gap, none))
  for count in [0, 3, 8] {
    read_off(slope, bend, plain[count..] + stretches[..count]).expect_exact_overflows(0)
  }
}

test "straight sides only overflow as cubics if another side bends" {
  tiny = power_of_half(1023)
  lines: List<(Fraction, Fraction)> = [("0", "0"), ("1", tiny), ("1", "1"), ("2", "2")]
  expect Spline.smoothest(lines, "0").spline == Spline.polyline(lines)
  expect Spline.smoothest(lines, "0", end_slope: "0") fails :overflow(1)
}

test "a parabola that fits is returned, though it would overflow as a cubic" {
  tiny = power_of_half(1023)
  points: List<(Fraction, Fraction)> = [("0", "0"), ("1", tiny)]
  parabola = Spline.smoothest(points, "0", start_slope: "0", end_slope: tiny.mul("2")).spline
  expect parabola.degree() == 2 and parabola.coefficients() == ["0", "0", tiny]
  expect Spline.smoothest(points, "0", start_slope: "0") fails :overflow(2)
}

test "the exact curve through 200 uneven points overflows" {
  expect Spline.smoothest(uneven(200), "0", start_slope: "0", end_slope: "0") fails :overflow(_)
}

test "the exact curve through 2,000 uneven points overflows without a long wait" {
  expect Spline.smoothest(uneven(2000), "0") fails :overflow(1)
}
