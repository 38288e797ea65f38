// Why a curve that has a form on some knots has one on more. Nothing here runs.

part of bspline

spec fn count_below(knots: [Fraction], x: Ratio) -> Int {
  knots.count(knot => not x.at_most(knot.value()))
}

spec fn count_up_to(knots: [Fraction], x: Ratio) -> Int {
  knots.count(knot => knot.value().at_most(x))
}

pub proof fn more_knots_suit(
  knots: [Fraction],
  points: [Fraction],
  more: [Fraction],
  degree: Int,
  curve: Piecewise,
) {
  spec start = curve.pieces[0].start.value()
  spec end = curve.end.value()

  require suit(knots, degree, curve), is_permutation(more, knots + points), in_order(more)
  require every point in points { point.value().is_between(start, end) }

  claim suit(more, degree, curve)

  permutation_size(more, knots + points)
  counts_add_up(knots, points, more, start)
  counts_add_up(knots, points, more, end)
  prove count_below(points, start) == 0 and count_up_to(points, end) == points.size
  prove count_up_to(points, start) >= 0 and count_below(points, end) <= points.size
  prove more[degree].value().same(start) by {
    counts_give_place(knots, degree, start)
    counts_give_place(more, degree, start)
  }

  prove more[more.size - degree - 1].value().same(end) by {
    counts_give_place(knots, knots.size - degree - 1, end)
    counts_give_place(more, more.size - degree - 1, end)
  }

  prove every x: Ratio { curve.is_smooth_at(x, degree - repeats(more, x)) } by {
    counts_add_up(knots, points, more, x)
    prove curve.is_smooth_at(x, degree - repeats(knots, x))
  }
}

proof fn counts_add_up(knots: [Fraction], points: [Fraction], more: [Fraction], x: Ratio) {
  require is_permutation(more, knots + points)
  claim count_below(more, x) == count_below(knots, x) + count_below(points, x)
  claim count_up_to(more, x) == count_up_to(knots, x) + count_up_to(points, x)
  claim repeats(more, x) == repeats(knots, x) + repeats(points, x)

  all = knots + points
  prove count_below(more, x) == count_below(all, x)
  prove count_up_to(more, x) == count_up_to(all, x)
  prove repeats(more, x) == repeats(all, x)
}

proof fn counts_give_place(knots: [Fraction], index: Int, x: Ratio) {
  require in_order(knots), 0 <= index < knots.size
  claim knots[index].value().same(x) == (count_below(knots, x) <= index < count_up_to(knots, x))

  knot = knots[index].value()
  ratio.same_is_both_ways(knot, x)
  if x.at_most(knot) {
    prove count_below(knots[index..], x) == 0
    prove count_below(knots, x) <= index
  } else {
    prove count_below(knots[..index + 1], x) == index + 1
    prove count_below(knots, x) > index
  }

  if knot.at_most(x) {
    prove count_up_to(knots[..index + 1], x) == index + 1
    prove count_up_to(knots, x) > index
  } else {
    prove count_up_to(knots[index..], x) == 0
    prove count_up_to(knots, x) <= index
  }
}
