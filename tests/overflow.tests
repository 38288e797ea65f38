// Fixed cases on each side of the limit on a coefficient. overflow_generated.tests tries generated
// curves, and smoothest_exact_overflow.tests has the exact smoothest curve's cases.

import splines { Fraction, Spline, max_coefficient_bits }
import ./helpers/powers { power_of_half, power_of_two }
import ./helpers/tables { Kind }

fn line(from: Fraction, to: Fraction) -> Spline { Spline.polyline([("0", from), ("2", to)]) }

test "a coefficient may have as many bits as the limit, above and below, and no more" {
  expect max_coefficient_bits == 1024
  too_large = power_of_two(1024)
  largest = too_large.sub("1")
  knots: List<Fraction> = ["0", "1", "2"]
  expect Spline.new(0, knots, [largest.negated(), Fraction.whole(1).div(largest)]) succeeds
  expect Spline.new(0, knots, [largest, too_large]) fails :overflow(1)
  expect Spline.new(0, knots, [power_of_half(1024), largest]) fails :overflow(0)
}

test "a polyline or a polynomial whose coefficients are too large is an overflow" {
  huge = power_of_two(1023)
  expect Spline.polyline([("0", "0"), ("1", huge.mul("2"))]) fails :overflow(1)
  expect Spline.from_pieces(["0", "1"], [["0", huge]]) succeeds
  expect Spline.from_pieces(["0", "2"], [["0", huge]]) fails :overflow(1)
}

test "a y that's too long for a polyline is refused" {
  tiny = power_of_half(1024)
  expect each(Kind.all).refusal([("0", "0"), ("1", tiny), ("2", "1")])
    == "coefficient 1 needs more than 1024 bits"
}

test "a shape-keeping curve overflows if a coefficient does, though its points fit" {
  tiny = power_of_half(1023)
  expect Spline.shape_keeping([("0", "0"), ("1", tiny), ("2", "1")]) fails :overflow(1)
}

test "a part whose coefficients would be too large is an overflow" {
  shallow = Spline.polyline([("0", "0"), ("1", power_of_half(1023))])
  expect shallow.restricted("0", "2/3") succeeds
  expect shallow.restricted("0", "1/2") fails :overflow(1)
  expect shallow.restricted("1/2", "1") fails :overflow(0)
}

test "a knot whose coefficients would be too large is an overflow" {
  close = Fraction.parse("0." + "7".repeat(400)) else panic("it's a decimal")
  arch = Spline.new(2, ["0", "0", "0", "1", "1", "1"], ["0", "1", "0"])
  expect arch.with_knots([close]) fails :overflow(1)
}

test "a degree whose coefficients would be too large is an overflow" {
  shallow = Spline.polyline([("0", "0"), ("1", power_of_half(1023))])
  expect shallow.with_degree(1) == shallow
  expect shallow.with_degree(2) fails :overflow(1)
}

test "a result of arithmetic that's too large is an overflow" {
  steep = line("0", power_of_two(1023))
  expect steep.add(steep) fails :overflow(1)
  expect steep.sub(steep.scaled("-1")) fails :overflow(1)
  expect steep.sub(steep) == Spline.new(0, ["0", "2"], ["0"])
  expect steep.mul(steep) fails :overflow(2)
  expect steep.scaled("2") fails :overflow(1)
  expect steep.offset(power_of_two(1023)) fails :overflow(1)
}

test "a large number along the way isn't an overflow" {
  product = line("0", power_of_two(1023)).mul(line(power_of_half(1023), "0"))
  expect product.coefficients() == ["0", "1/2", "0"]
}

test "a result that fits is returned, even if the curve's simplest form doesn't fit" {
  // Its simplest form has a coefficient of half of `tiny`.
  tiny = power_of_half(1023)
  bend = Spline.new(2, ["-2", "-1", "0", "1", "2", "3"], ["0", "0", tiny])
  expect bend.simplified() fails :overflow(2)
  expect bend.thinned("0") fails :overflow(2)
  expect bend.derivative() == Spline.polyline([("0", "0"), ("1", tiny)])
  expect bend.add(bend) == Spline.new(2, ["0", "0", "0", "1", "1", "1"], ["0", "0", tiny])
}

test "a derivative or an integral that's too large is an overflow, but an area never is" {
  huge = power_of_two(1023)
  expect Spline.polyline([("0", "0"), ("1/2", huge)]).derivative() fails :overflow(0)

  level = Spline.polyline([("0", huge), ("2", huge)])
  expect level.integral() fails :overflow(1)
  expect level.integral(huge.mul("-2")) fails :overflow(0)
  expect level.integral_over("0", "2") == huge.mul("2")
}

test "a thinned curve whose coefficients are too large is an overflow" {
  // The steps would meet halfway, and this tolerance is too fine for rounding to shorten that.
  tiny = power_of_half(1023)
  steps = Spline.new(0, ["0", "1", "2"], ["0", tiny])
  expect steps.thinned(tiny.div("4")).spline == steps
  expect steps.thinned(tiny) fails :overflow(0)
}
