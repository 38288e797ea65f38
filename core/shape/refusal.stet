// Refuses an end slope that would make the shape-keeping curve turn back.

part of shape

fn check_one_way(from: Point, to: Point, first: Fraction, last: Fraction) fails Problem {
  require from.x.is_below(to.x)
  claim if slopes_suit(first.value(), last.value(), line(from, to)) {
    succeeds
  } else {
    fails :turns_back(x) and x == from.x
  }

  if not is_one_way(from, to, first, last) { fail :turns_back(from.x) }
}

// Says whether the cubic that has these slopes at two points never turns back between them. Its
// slope is a quadratic with the Bernstein coefficients first, 3 · straight - first - last and last.
fn is_one_way(from: Point, to: Point, first: Fraction, last: Fraction) -> Bool {
  require from.x.is_below(to.x)
  claim result == slopes_suit(first.value(), last.value(), line(from, to))

  straight = secant(from, to)
  scale = first.denominator.mul(last.denominator).mul(straight.denominator)
  (a, b) = (first.numerator_over(scale), last.numerator_over(scale))
  rise = straight.numerator_over(scale)
  middle = rise.mul_int(3).sub(a).sub(b)

  proof {
    (m0, m1, m) = (first.value(), last.value(), straight.value())
    cubic.suiting_over_one_bottom(m0, m1, m, a.value(), b.value(), rise.value(), scale.value())
    cubic.suiting_carries_over(m0, m1, m, m0, m1, line(from, to))
    prove (rise.value() < 0) == (m.top < 0)
  }

  if straight.is_negative() {
    is_never_negative(a.neg(), middle.neg(), b.neg())
  } else {
    is_never_negative(a, middle, b)
  }
}

// Says whether the quadratic with these Bernstein coefficients is at least zero over its stretch.
fn is_never_negative(first: Integer, middle: Integer, last: Integer) -> Bool {
  claim result == stays_up(first.value(), middle.value(), last.value())

  first.sign() >= 0
    and last.sign() >= 0
    and (middle.sign() >= 0 or middle.mul(middle).compare(first.mul(last)) <= 0)
}
