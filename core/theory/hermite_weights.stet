// Why the weights that `Polynomial.hermite` works out give a cubic the values and slopes that it's
// asked for. Nothing here runs.

import ../homogeneous { Pair }
import ./cubic { height, same_values_touch, steepness, touches, written_out }
import ./formula { Formula }
import ./ratio { Ratio }

// A cubic in terms of how far a point is past the start of a stretch, and how much of that is left.
pub spec fn bernstein(c0: Int, c1: Int, c2: Int, c3: Int, past: Int, left: Int) -> Int {
  c0 * left * left * left
    + c1 * past * left * left
    + c2 * past * past * left
    + c3 * past * past * past
}

// A cubic's first and last two Bernstein coefficients set its values and slopes at the ends.
pub proof fn bernstein_touches(
  cubic: Formula,
  c0: Int,
  c1: Int,
  c2: Int,
  c3: Int,
  a: Int,
  b: Int,
  q: Int,
) {
  spec w = b - a

  require every at: Pair {
    height(cubic, at.n, at.d) == bernstein(c0, c1, c2, c3, q * at.n - a * at.d, b * at.d - q * at.n)
  }

  claim height(cubic, a, q) == c0 * w * w * w * q * q * q
  claim height(cubic, b, q) == c3 * w * w * w * q * q * q
  claim steepness(cubic, a, q) == (c1 - 3 * c0) * w * w * q * q * q
  claim steepness(cubic, b, q) == (3 * c3 - c2) * w * w * q * q * q

  prove every at in [
    Pair { n: 0, d: 1 },
    Pair { n: 1, d: 0 },
    Pair { n: 1, d: 1 },
    Pair { n: -1, d: 1 },
  ] {
    height(cubic, at.n, at.d) == bernstein(c0, c1, c2, c3, q * at.n - a * at.d, b * at.d - q * at.n)
  }

  prove cubic.term(0) == bernstein(c0, c1, c2, c3, -a, b)
  prove cubic.term(3) == bernstein(c0, c1, c2, c3, q, -q)
  prove 2 * (cubic.term(1) + cubic.term(3))
    == bernstein(c0, c1, c2, c3, q - a, b - q) - bernstein(c0, c1, c2, c3, -q - a, b + q)
  prove 2 * (cubic.term(0) + cubic.term(2))
    == bernstein(c0, c1, c2, c3, q - a, b - q) + bernstein(c0, c1, c2, c3, -q - a, b + q)
}

pub proof fn denominator_is_positive(scale: Int, q: Int, w: Int) {
  require scale > 0, q > 0, w > 0
  claim scale * q * w * w * w > 0
}

proof fn touches_over_scale(
  cubic: Formula,
  x: Int,
  y: Int,
  slope: Int,
  q: Int,
  scale: Int,
  w: Int,
) {
  require cubic.terms.size == 4, q > 0, scale > 0, cubic.denominator == scale * q * w * w * w
  require height(cubic, x, q) == y * q * w * w * w * q * q * q
  require steepness(cubic, x, q) == slope * w * w * w * q * q * q
  claim touches(
    cubic,
    Ratio { top: x, bottom: q },
    Ratio { top: y, bottom: scale },
    Ratio { top: slope, bottom: scale },
  )

  written_out(cubic, Ratio { top: x, bottom: q })
}

pub proof fn weights_touch(
  reduced: Formula,
  cubic: Formula,
  c0: Int,
  c1: Int,
  c2: Int,
  c3: Int,
  a: Int,
  y0: Int,
  m0: Int,
  b: Int,
  y1: Int,
  m1: Int,
  q: Int,
  scale: Int,
) {
  spec w = b - a

  require cubic.terms.size == 4, q > 0, scale > 0, cubic.denominator == scale * q * w * w * w
  require c0 == y0 * q, c1 == 3 * c0 + m0 * w, c3 == y1 * q, c2 == 3 * c3 - m1 * w
  require every at: Pair {
    height(cubic, at.n, at.d) == bernstein(c0, c1, c2, c3, q * at.n - a * at.d, b * at.d - q * at.n)
  }

  require every x: Ratio { cubic.value(x).same(reduced.value(x)) }

  claim touches(
    reduced,
    Ratio { top: a, bottom: q },
    Ratio { top: y0, bottom: scale },
    Ratio { top: m0, bottom: scale },
  )
  claim touches(
    reduced,
    Ratio { top: b, bottom: q },
    Ratio { top: y1, bottom: scale },
    Ratio { top: m1, bottom: scale },
  )

  bernstein_touches(cubic, c0, c1, c2, c3, a, b, q)
  touches_over_scale(cubic, a, y0, m0, q, scale, w)
  touches_over_scale(cubic, b, y1, m1, q, scale, w)
  same_values_touch(
    cubic,
    reduced,
    Ratio { top: a, bottom: q },
    Ratio { top: y0, bottom: scale },
    Ratio { top: m0, bottom: scale },
  )
}
