// Taking one knot out of a B-spline form, so that the curve moves as little as it can.

import big { Integer }
import ../bspline { BSpline }
import ../fraction { Fraction }

// Returns a nearby form that lacks the knot at this index, which has to be the last of its repeats.
pub fn without_knot(take form: BSpline, index: Int, grid: Integer) -> BSpline {
  repeats = form.knots.count(other => other == form.knots[index])
  first = index - form.degree
  if repeats > form.degree {
    // The two sides of a jump meet halfway.
    middle = form.coefficients[first - 1].add(form.coefficients[first]).mul("1/2")
    form.coefficients[first - 1] = shortened(middle, grid)
    form.coefficients.remove(first)
  } else {
    for i, coefficient in refitted(form, index, first, index - repeats) {
      form.coefficients[first + i] = shortened(coefficient, grid)
    }

    form.coefficients.remove(index - repeats)
  }

  form.knots.remove(index)
  form
}

// Returns the coefficients that replace those from `first` to `last`, of which there's one fewer.
// Putting the knot back would make each old coefficient a blend of two new ones. That's one
// equation too many, so each is allowed to miss by the same amount, with alternating signs, which
// makes the largest miss as small as it can be (Eck and Hadenfeld, 1995).
fn refitted(form: BSpline, index: Int, first: Int, last: Int) -> List<Fraction> {
  // Each new coefficient is exact + miss · per_miss.
  var exact = form.coefficients[first - 1], per_miss: Fraction = "0", sign = 1
  var solved = List<(Fraction, Fraction)>()
  for i in first..=last {
    width = form.knots[i + form.degree + 1].sub(form.knots[i])
    weight = form.knots[index].sub(form.knots[i]).div(width)
    exact = exact.add(form.coefficients[i].sub(exact).div(weight))
    per_miss = per_miss.add(Fraction.whole(sign).sub(per_miss).div(weight))
    sign = -sign
    if i < last { solved.push((exact, per_miss)) }
  }

  // The last equation has to arrive at the next coefficient, which stays as it is.
  miss = form.coefficients[last + 1].sub(exact).div(per_miss)
  solved.map(((base, slope)) => base.add(miss.mul(slope)))
}

// Rounding uses up some of the tolerance, and here it only has to stop coefficients from growing.
// So unlike the smoothest curve, thinning keeps an exact value that's no longer than the rounded
// one.
fn shortened(value: Fraction, grid: Integer) -> Fraction { value.rounded_on(grid, free_bits: 0) }
