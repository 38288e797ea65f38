// One side of a table's splits, and what the exact curve and the rounded one both need of it: the
// equations that its slopes have to meet, and the coefficients that follow from those slopes.

import big { Integer }
import ../fraction { Fraction }
import ../table { Ends, Point, Table, secant, width }

// An end with no slope is free, and has a second derivative of zero.
pub data Side { points: List<Point>, ends: Ends }

// One point's equation: before · slopes[i - 1] + 2 · slopes[i] + after · slopes[i + 1] = total.
pub data Equation { before: Fraction = "0", after: Fraction = "0", total: Fraction }

// What the equations from point i on come down to, which is:
// before · slopes[i - 1] + own · slopes[i] = total.
data Rest { before: Integer, own: Integer, total: Integer }

// The slopes that are given only apply to the table's two outer ends.
pub fn sides_of(table: Table, ends: Ends) -> List<Side> {
  var sides = List<Side>()
  for points in take table.sides() {
    sides.push(Side { points, ends: Ends { start: none, end: none } })
  }

  sides[0].ends.start = copy ends.start
  sides[sides.size - 1].ends.end = copy ends.end
  sides
}

// Returns the index of the last point.
pub fn Side.last(self) -> Int { @points.size - 1 }

// Returns the slope of the straight line from the point at this index to the next.
pub fn Side.line(self, i: Int) -> Fraction { secant(@points[i], @points[i + 1]) }

// Returns the slope of the line that all the points and the end slopes keep to, if there is one.
pub fn Side.straight_slope(self) -> Fraction? {
  slope = @line(0)
  if (@ends.start else slope) != slope or (@ends.end else slope) != slope { return none }
  for i in 1..@last() {
    if @line(i) != slope { return none }
  }

  slope
}

// At an inner point, the equation says that both pieces have the same second derivative.
pub fn Side.equation_at(self, i: Int) -> Equation {
  if i == 0 {
    if @ends.start is some(slope) { return Equation { total: slope.mul("2") } }
    return Equation { after: "1", total: @line(0).mul("3") }
  }

  if i == @last() {
    if @ends.end is some(slope) { return Equation { total: slope.mul("2") } }
    return Equation { before: "1", total: @line(i - 1).mul("3") }
  }

  before = width(@points[i], @points[i + 1]).div(width(@points[i - 1], @points[i + 1]))
  after = Fraction.whole(1).sub(before)
  mean = before.mul(@line(i - 1)).add(after.mul(@line(i)))
  Equation { before, after, total: mean.mul("3") }
}

// Returns the exact slopes at the first two points, by elimination from the far end.
pub fn Side.first_slopes(self) -> List<Fraction> {
  zero = Integer.from_int(0)
  var rest = Rest { before: zero, own: Integer.from_int(1), total: zero }
  for i in reverse 1..@points.size { rest = rest.preceded_by(@equation_at(i)) }

  whole = rest.preceded_by(@equation_at(0))
  first = Fraction.from_integers(whole.total, whole.own)
  second = Fraction.from_integers(
    rest.total.mul(first.denominator).sub(rest.before.mul(first.numerator)),
    rest.own.mul(first.denominator),
  )

  [first, second]
}

// Takes in the equation of the point before. The long numbers here are only multiplied by short
// ones, and aren't reduced, since a divisor of two long numbers is slow to find.
fn Rest.preceded_by(self, equation: Equation) -> Rest {
  // `before` and `after` have the same denominator.
  bottom = equation.before.denominator
  after = equation.after.numerator

  // `scale` is just the part of the total's denominator that `own` doesn't have yet.
  total = equation.total.mul(Fraction.from_integers(@own.mul(bottom), Integer.from_int(1)))
  scale = total.denominator
  Rest {
    before: @own.mul(equation.before.numerator.mul(scale)),
    own: @own.mul(bottom.mul_int(2)).sub(@before.mul(after)).mul(scale),
    total: total.numerator.sub(@total.mul(after.mul(scale))),
  }
}

// Returns the coefficients of the curve that has these slopes at the points.
pub fn Side.coefficients(self, slopes: [Fraction]) -> List<Fraction> {
  @coefficients_by(slopes, i => @inner_coefficient(slopes, i))
}

// Returns two coefficients for each end, which give it its value and its slope, and between them
// what `inner` returns for each inner point's index.
pub fn Side.coefficients_by(
  self,
  slopes: [Fraction],
  inner: fn(Int) -> Fraction,
) -> List<Fraction> {
  last = @last()
  var coefficients = [@points[0].y, @handle(slopes, 0, toward: 1)].list()
  for i in 1..last { coefficients.push(inner(i)) }
  coefficients.push(@handle(slopes, last, toward: last - 1))
  coefficients.push(@points[last].y)
  coefficients
}

// An inner point's coefficient is on the line through the two handles of the piece that follows.
pub fn Side.inner_coefficient(self, slopes: [Fraction], i: Int) -> Fraction {
  near = @handle(slopes, i, toward: i + 1)
  far = @handle(slopes, i + 1, toward: i)
  ratio = width(@points[i - 1], @points[i]).div(width(@points[i], @points[i + 1]))
  near.add(near.sub(far).mul(ratio))
}

// Returns the height of the Bézier point that's next to point i, on the way to a neighbor.
fn Side.handle(self, slopes: [Fraction], i: Int, toward: Int) -> Fraction {
  along(@points[i], slopes[i], width(@points[i], @points[toward]))
}

// Returns the height of a point's tangent, a third of `reach` to its right.
pub fn along(point: Point, slope: Fraction, reach: Fraction) -> Fraction {
  point.y.add(slope.mul(reach.div("3")))
}
