// Bounds on a curve over a stretch.

import ./fraction { Fraction }
import ./hull { Bounds }
import ./piecewise { Piecewise }
import ./polynomial { Polynomial }
import ./theory/ratio { Ratio }

// Returns bounds from `from` to `to`, which have to be in the domain and in order. With a slack,
// which has to be positive, each is at most that far from a value that the curve comes to.
pub fn over(curve: Piecewise, from: Fraction, to: Fraction, slack: Fraction?) -> Bounds {
  claim every x: Ratio {
    if x.is_between(from.value(), to.value()) { result.holds(curve.value(x)) }
  }

  var bounds = hull.point(curve.at(from)), index = curve.index_at(from), start = from
  loop {
    decreases curve.pieces.size - index
    invariant 0 <= index < curve.pieces.size
    invariant index == 0 or curve.pieces[index].start.value().at_most(start.value())
    invariant every x: Ratio {
      if from.value().at_most(x) and not start.value().at_most(x) { bounds.holds(curve.value(x)) }
    }

    // A piece that starts at `to` counts, since it gives the value there.
    is_last = index + 1 == curve.pieces.size or to.is_below(curve.pieces[index + 1].start)
    end = if is_last { to } else { curve.pieces[index + 1].start }
    polynomial = curve.pieces[index].polynomial
    bounds = widened(bounds, polynomial, start, end, slack)

    prove every x: Ratio {
      if x.is_between(start.value(), end.value()) and (is_last or not end.value().at_most(x)) {
        curve.value(x) == polynomial.value(x)
      }
    } by {
      piecewise.piece_holds(curve.pieces, index, :after, x)
    }

    if is_last { return bounds }
    start = end
    index += 1
  }
}

// Widens bounds to hold a polynomial from `from` to `to`. With a slack, it halves the stretch until
// each part's hull is tight. A part's hull lies within the whole's, so skipping what the bounds
// already hold saves time and never changes the answer.
pub fn widened(
  take known: Bounds,
  polynomial: Polynomial,
  from: Fraction,
  to: Fraction,
  slack: Fraction?,
) -> Bounds {
  claim every value: Ratio {
    if (old known).holds(value) { result.holds(value) }
  }

  claim every x: Ratio {
    if x.is_between(from.value(), to.value()) { result.holds(polynomial.value(x)) }
  }

  var bounds = known, start = from, ends = [to].list()
  loop {
    invariant ends.size > 0 and ends[0] == to

    invariant every x: Ratio {
      if from.value().at_most(x) and not start.value().at_most(x) {
        bounds.holds(polynomial.value(x))
      }
    }

    end = ends[ends.size - 1]
    part = hull.of(polynomial, start, end)
    if slack is some(allowed)
        and not bounds.contains(part)
        and not near_ends(polynomial, start, end, allowed).contains(part) {
      ends.push(start.add(end).mul("1/2"))
      continue
    }

    bounds = bounds.union(part)
    if ends.size == 1 { return bounds }
    start = end
    ends.truncate(ends.size - 1)
  }
}

// Returns the range of the values at two points, with some slack on each side.
fn near_ends(polynomial: Polynomial, from: Fraction, to: Fraction, slack: Fraction) -> Bounds {
  first = polynomial.at(from)
  last = polynomial.at(to)
  Bounds { low: first.min(last).sub(slack), high: first.max(last).add(slack) }
}
