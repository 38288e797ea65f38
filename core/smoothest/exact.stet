// Works out the exact smoothest curve from left to right, and stops at an overflow. Each slope can
// be as long as the whole table, so it would take minutes to find them all first.

import ../fraction { Fraction }
import ../polynomial { Tangent }
import ../problem { Problem }
import ../table { Point }
import ./side { Side }
import ./watch { OverflowWatch }

// Returns the coefficients of each side in turn.
pub fn coefficients(sides: [Side]) -> List<Fraction> fails Problem {
  claim succeeds or fails :overflow(_)

  var all = List<Fraction>(), watch = OverflowWatch.new(sides[0].points[0].x)
  for side in sides {
    slopes = if side.straight_slope() is some(slope) {
      straight_slopes(side, slope, edit watch)
    } else {
      solved_slopes(side, edit watch)
    }

    watch.end_side(side.points[side.last()].x)
    all.append(side.coefficients(slopes))
  }

  all
}

// A straight side needs no solving, and is one piece from end to end.
fn straight_slopes(side: Side, slope: Fraction, edit watch: OverflowWatch) -> List<Fraction>
    fails Problem {
  watch.add_stretch(tangent(side.points[0], slope), tangent(side.points[side.last()], slope))
  List.filled(side.points.size, slope)
}

// Returns the slope at each point. The watch sees each stretch before the next slope is worked out.
fn solved_slopes(side: Side, edit watch: OverflowWatch) -> List<Fraction> fails Problem {
  var slopes = side.first_slopes()
  for i in 1..side.points.size {
    if i == slopes.size { slopes.push(next_slope(side, slopes)) }
    watch.add_stretch(
      tangent(side.points[i - 1], slopes[i - 1]),
      tangent(side.points[i], slopes[i]),
    )
  }

  slopes
}

// Returns the slope that follows these, by the equation of the last point that has one.
fn next_slope(side: Side, slopes: [Fraction]) -> Fraction {
  i = slopes.size - 1
  equation = side.equation_at(i)
  known = equation.before.mul(slopes[i - 1]).add(slopes[i].mul("2"))
  equation.total.sub(known).div(equation.after)
}

fn tangent(point: Point, slope: Fraction) -> Tangent { Tangent { x: point.x, y: point.y, slope } }
