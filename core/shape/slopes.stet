// Picks the shape-keeping curve's slope at each point.

part of shape

// Returns the slopes at the first two points.
fn opening_slopes(table: Table, ends: Ends) -> (Fraction, Fraction) {
  spec points = table.points

  claim if ends.start is some(slope) { result.0 == slope }
  claim if points.size == 2 and ends.end is some(slope) { result.1 == slope }
  claim if is_inside(points, 1) { not is_risky(result.1, points[1], points[2]) }
  claim slopes_suit(result.0.value(), result.1.value(), line(points[0], points[1]))
    or has_risky_slope(points, ends, points[0].x)

  slopes_between(table.points[0], table.points[1], ends.start, settled_slope(table, ends, 1))
}

// Returns the slope at each point, starting with those at the first two.
fn all_slopes(table: Table, ends: Ends, opening: (Fraction, Fraction)) -> List<Fraction> {
  spec points = table.points
  spec last = points.size - 1

  proved require if is_inside(points, 1) { not is_risky(opening.1, points[1], points[2]) }
  claim result.size == points.size and result[0] == opening.0 and result[1] == opening.1
  claim if last > 1 and ends.end is some(slope) { result[last] == slope }
  claim every i in 2..points.size {
    not rises_to(points, i)
      or suit_stretch(result, points, i)
      or (i == last and is_risky(ends.end, points[i - 1], points[i]))
  }

  var slopes = [opening.0, opening.1].list()
  for i in 2..table.points.size {
    invariant slopes.size == if rises_to(points, i - 1) { i } else { i - 1 }
    invariant if is_inside(points, i - 1) { not is_risky(slopes[i - 1], points[i - 1], points[i]) }
    invariant if i > max(last, 2) and ends.end is some(slope) { slopes[last] == slope }
    invariant every k in 2..i {
      not rises_to(points, k)
        or (k < slopes.size and suit_stretch(slopes, points, k))
        or (k == last and is_risky(ends.end, points[k - 1], points[k]))
    }

    if table.splits_after(i - 1) { continue }

    // The point before has its slope already, unless it starts a side.
    leaving = copy slopes.get(i - 1)
    arriving = settled_slope(table, ends, i)
    pair = slopes_between(table.points[i - 1], table.points[i], leaving, arriving)
    if leaving is none { slopes.push(pair.0) }
    slopes.push(pair.1)
  }

  slopes
}

// Returns the slope at a point after the first, or none for an end of a side that's given none.
fn settled_slope(table: Table, ends: Ends, index: Size) -> Fraction? {
  require 0 < index < table.points.size

  points = table.points[..]
  if table.is_inner(index) {
    inner_slope(points[index - 1], points[index], points[index + 1])
  } else if index == points.size - 1 {
    ends.end
  } else {
    none
  }
}

// Returns the slopes at two neighbors, by working out any that isn't settled.
fn slopes_between(
  from: Point,
  to: Point,
  leaving: Fraction?,
  arriving: Fraction?,
) -> (Fraction, Fraction) {
  require from.x.is_below(to.x)
  claim if leaving is some(slope) { result.0 == slope }
  claim if arriving is some(slope) { result.1 == slope }
  claim is_risky(leaving, from, to)
    or is_risky(arriving, from, to)
    or slopes_suit(result.0.value(), result.1.value(), line(from, to))

  slopes = match (leaving, arriving) {
    (some(first), some(last)) => (first, last)
    (some(first), none) => (first, free_end_slope(from, to, neighbor: first))
    (none, some(last)) => (free_end_slope(from, to, neighbor: last), last)
    (none, none) => {
      straight = secant(from, to)
      (straight, straight)
    }
  }

  proof if not is_risky(leaving, from, to) and not is_risky(arriving, from, to) {
    cubic.gentle_slopes_suit(slopes.0.value(), slopes.1.value(), line(from, to))
  }

  slopes
}

fn inner_slope(before: Point, point: Point, after: Point) -> Fraction {
  require before.x.is_below(point.x), point.x.is_below(after.x)
  claim is_gentle(result.value(), line(before, point))
    and is_gentle(result.value(), line(point, after))

  a = secant(before, point)
  b = secant(point, after)
  slope = harmonic_mean(a, b, width(before, point), width(point, after))
  proof cubic.gentleness_carries_over(slope.value(), slope.value(), a.value(), line(before, point))
  slope
}

// Returns 3(g + h) / ((g + 2h)/a + (2g + h)/b), or zero where the table turns or is level.
fn harmonic_mean(a: Fraction, b: Fraction, g: Fraction, h: Fraction) -> Fraction {
  require g.is_positive(), h.is_positive()
  claim is_gentle(result.value(), a.value()) and is_gentle(result.value(), b.value())

  if a.is_zero() or b.is_zero() or a.is_negative() != b.is_negative() { return Fraction.whole(0) }
  span = g.add(h)
  (a_weight, b_weight) = (span.add(h), span.add(g))
  (a_part, b_part) = (a_weight.div(a), b_weight.div(b))
  (weights, parts) = (span.mul(Fraction.whole(3)), a_part.add(b_part))
  mean = weights.div(parts)

  proof {
    ratio.signs_are_same(span.value(), g.value().plus(h.value()))
    quotient_has_sign(a_part.value(), a.value(), a_weight.value(), span.value(), h.value())
    quotient_has_sign(b_part.value(), b.value(), b_weight.value(), span.value(), g.value())
    mean_is_gentle(
      mean.value(),
      a.value(),
      a_part.value(),
      b_part.value(),
      parts.value(),
      a_weight.value(),
      weights.value(),
      span.value(),
    )
    mean_is_gentle(
      mean.value(),
      b.value(),
      b_part.value(),
      a_part.value(),
      parts.value(),
      b_weight.value(),
      weights.value(),
      span.value(),
    )
  }

  mean
}

// Returns the slope for either end of a side, where none is given. It's the one that makes the
// end's piece a parabola, or zero if that sets off the wrong way.
fn free_end_slope(from: Point, to: Point, neighbor: Fraction) -> Fraction {
  spec has_gentle_neighbor = is_gentle(neighbor.value(), line(from, to))

  require from.x.is_below(to.x)
  claim if has_gentle_neighbor { is_gentle(result.value(), line(from, to)) }

  straight = secant(from, to)
  twice = straight.add(straight)
  slope = twice.sub(neighbor)
  if slope.is_negative() != straight.is_negative() { return Fraction.whole(0) }

  proof if has_gentle_neighbor {
    (own, other) = (slope.value(), neighbor.value())
    cubic.gentleness_carries_over(other, other, line(from, to), straight.value())
    reflection_is_gentle(own, twice.value(), straight.value(), other)
    cubic.gentleness_carries_over(own, own, straight.value(), line(from, to))
  }

  slope
}
