// Works out a smoothest curve that has short coefficients, and is within a tolerance of the exact
// one. A value is a weighted mean of coefficients, so it moves no further than they do. The values
// at each side's ends, and its end conditions, stay exact.

import big { Integer }
import ../fraction { Fraction, grid_for }
import ../problem { max_coefficient_bits }
import ../table { width }
import ./side { Side, along }

// Returns the coefficients of each side in turn. The tolerance has to be positive.
pub fn coefficients(sides: [Side], tolerance: Fraction) -> List<Fraction> {
  var all = List<Fraction>()
  for side in sides { all.append(side_coefficients(side, tolerance)) }
  all
}

fn side_coefficients(side: Side, tolerance: Fraction) -> List<Fraction> {
  // Rounding would only put joints in a straight line, and two points have nothing to round.
  if side.straight_slope() is some(slope) {
    return side.coefficients(List.filled(side.points.size, slope))
  }

  if side.points.size == 2 { return side.coefficients(side.first_slopes()) }

  slopes = meeting_ends(side, solve(side, slope_grid(side, tolerance)))
  grid = grid_for(tolerance)
  side.coefficients_by(slopes, i => inner_coefficient(side, slopes, i, grid))
}

// Returns a grid that's fine enough for the slopes. None is over 3 times the steepest that's asked
// for. So those from `solve` are off by at most 3 · (1 + steepest) steps of its grid, and a
// coefficient by at most that times the side's width.
fn slope_grid(side: Side, tolerance: Fraction) -> Integer {
  var steepest = (side.ends.start else "0").abs().max((side.ends.end else "0").abs())
  for i in 0..side.last() { steepest = steepest.max(side.line(i).abs()) }
  growth = steepest.add("1").mul("3").mul(width(side.points[0], side.points[side.last()]))
  grid_for(tolerance.div(growth))
}

// Solves for the slope at each point, by elimination, and rounds as it goes. Each pivot is at
// least 1.
fn solve(side: Side, grid: Integer) -> List<Fraction> {
  // Going forward, each slope is found to be base - share · the next slope.
  var steps = List<(Fraction, Fraction)>(), base: Fraction = "0", share: Fraction = "0"
  for i in 0..side.points.size {
    equation = side.equation_at(i)
    pivot = Fraction.whole(2).sub(equation.before.mul(share))
    base = rounded(equation.total.sub(equation.before.mul(base)).div(pivot), grid)
    share = rounded(equation.after.div(pivot), grid)
    steps.push((base, share))
  }

  var slopes = List<Fraction>(), slope: Fraction = "0"
  for (own, weight) in reverse steps {
    slope = rounded(own.sub(weight.mul(slope)), grid)
    slopes.push(slope)
  }

  slopes.reversed()
}

// Corrects the rounded slopes at the two ends, so that both end conditions can be met exactly.
fn meeting_ends(side: Side, take slopes: List<Fraction>) -> List<Fraction> {
  if side.points.size == 3 and side.ends.start is none and side.ends.end is none {
    return turned_to_agree(side, slopes)
  }

  if side.ends.start is some(slope) { slopes[0] = slope }
  if side.ends.end is some(slope) { slopes[side.last()] = slope }
  slopes
}

// With three points, two free ends both set the middle coefficient. So their tangents are turned
// until they agree on it.
fn turned_to_agree(side: Side, take slopes: List<Fraction>) -> List<Fraction> {
  apart = keeping_free(side, slopes, 2, inward: -1).sub(keeping_free(side, slopes, 0, inward: 1))
  turn = apart.div(width(side.points[0], side.points[2]))
  slopes[0] = slopes[0].add(turn)
  slopes[2] = slopes[2].add(turn)
  slopes
}

// Returns an inner point's coefficient, which is rounded unless a free end next to it sets it.
fn inner_coefficient(side: Side, slopes: [Fraction], i: Int, grid: Integer) -> Fraction {
  if i == 1 and side.ends.start is none {
    keeping_free(side, slopes, 0, inward: 1)
  } else if i == side.last() - 1 and side.ends.end is none {
    keeping_free(side, slopes, side.last(), inward: -1)
  } else {
    rounded(side.inner_coefficient(slopes, i), grid)
  }
}

// Returns the third coefficient from the end at this index. An end is free if its first three lie
// along its tangent. Working them out from its rounded slope keeps the widths out of their
// denominators, which would otherwise pile up in an integral, one split after another.
fn keeping_free(side: Side, slopes: [Fraction], end: Int, inward: Int) -> Fraction {
  point = side.points[end]
  reach = width(point, side.points[end + inward]).add(width(point, side.points[end + 2 * inward]))
  along(point, slopes[end], reach)
}

// Unlike thinning, this rounds even a short value such as 1/7. The coefficients then share a
// denominator, so an integral's running totals stay short. But a grid can be so fine that rounding
// would bring on an overflow, so a long result is only used if it's shorter than the exact value.
fn rounded(value: Fraction, grid: Integer) -> Fraction {
  value.rounded_on(grid, free_bits: max_coefficient_bits / 2)
}
