// The cubic that has given values and slopes at two points.

part of polynomial

import ../theory/cubic
import ../theory/hermite_weights

// A value and a slope at x.
pub data Tangent { x: Fraction, y: Fraction, slope: Fraction }

pub spec fn Polynomial.touches(self, at: Tangent) -> Bool {
  cubic.touches(@formula(), at.x.value(), at.y.value(), at.slope.value())
}

// Returns the cubic that has these values and slopes at two points.
pub fn Polynomial.hermite(from: Tangent, to: Tangent) -> Polynomial {
  require from.x.is_below(to.x)
  claim result.terms.size <= 4 and result.touches(from) and result.touches(to)

  // The points are at a/q and b/q, and the values and slopes are whole multiples of 1/scale.
  q = from.x.denominator.mul(to.x.denominator)
  a = from.x.numerator.mul(to.x.denominator)
  b = to.x.numerator.mul(from.x.denominator)
  values = from.y.denominator.mul(to.y.denominator)
  slopes = from.slope.denominator.mul(to.slope.denominator)
  scale = values.mul(slopes)
  prove values.value() > 0 and slopes.value() > 0
  prove scale.value() > 0 and a.value() < b.value() and q.value() > 0

  (y0, m0) = (from.y.numerator_over(scale), from.slope.numerator_over(scale))
  (y1, m1) = (to.y.numerator_over(scale), to.slope.numerator_over(scale))
  hermite = whole_hermite(a, y0, m0, b, y1, m1, q, scale)
  proof hermite_touches(hermite, from, a, y0, m0, q, scale)
  proof hermite_touches(hermite, to, b, y1, m1, q, scale)
  hermite
}

// Its value and slope are y0/scale and m0/scale at a/q, and y1/scale and m1/scale at b/q.
fn whole_hermite(
  a: Integer,
  y0: Integer,
  m0: Integer,
  b: Integer,
  y1: Integer,
  m1: Integer,
  q: Integer,
  scale: Integer,
) -> Polynomial {
  proved require a.value() < b.value(), q.value() > 0, scale.value() > 0
  claim result.terms.size <= 4
  claim result.touches_whole(a, y0, m0, q, scale) and result.touches_whole(b, y1, m1, q, scale)

  // These multiply the powers of the distances from the two points.
  width = b.sub(a)
  weights = [
    y0.mul(q),
    y0.mul(q).mul_int(3).add(m0.mul(width)),
    y1.mul(q).mul_int(3).sub(m1.mul(width)),
    y1.mul(q),
  ]
  terms = bernstein_terms(weights, a, b, q)
  denominator = scale.mul(q).mul(width).mul(width).mul(width)
  proof hermite_weights.denominator_is_positive(scale.value(), q.value(), width.value())
  hermite = reduced(terms, denominator)

  spec whole = formula_of(terms, denominator.value())
  prove every x: Ratio { whole.value(x).same(hermite.formula().value(x)) } by {
    sums_agree(terms, whole.terms, x)
  }

  prove every at: Pair { cubic.height(whole, at.n, at.d) == value_at(terms, at) } by {
    homogeneous.cubic_written_out(terms, at)
  }

  proof hermite_weights.weights_touch(
    hermite.formula(),
    whole,
    weights[0].value(),
    weights[1].value(),
    weights[2].value(),
    weights[3].value(),
    a.value(),
    y0.value(),
    m0.value(),
    b.value(),
    y1.value(),
    m1.value(),
    q.value(),
    scale.value(),
  )
  hermite
}

// Returns the terms of the sum of weights[i] · (q·x - a)ⁱ · (b - q·x)³⁻ⁱ.
fn bernstein_terms(weights: [Integer], a: Integer, b: Integer, q: Integer) -> List<Integer> {
  require weights.size == 4
  claim result.size == 4
  claim every at: Pair {
    value_at(result, at) == hermite_weights.bernstein(
      weights[0].value(),
      weights[1].value(),
      weights[2].value(),
      weights[3].value(),
      q.value() * at.n - a.value() * at.d,
      b.value() * at.d - q.value() * at.n,
    )
  } by {
    homogeneous.cubic_written_out(weights, Pair {
      n: q.value() * at.n - a.value() * at.d,
      d: b.value() * at.d - q.value() * at.n,
    })
  }

  past = [a.neg(), q]
  left = [b, q.neg()]
  prove every at: Pair { value_at(past, at) == q.value() * at.n - a.value() * at.d }
  prove every at: Pair { value_at(left, at) == b.value() * at.d - q.value() * at.n }

  homogeneous.substituted(weights, past, left)
}

spec fn Polynomial.touches_whole(
  self,
  x: Integer,
  y: Integer,
  slope: Integer,
  q: Integer,
  scale: Integer,
) -> Bool {
  require q.value() > 0, scale.value() > 0

  cubic.touches(
    @formula(),
    Ratio { top: x.value(), bottom: q.value() },
    Ratio { top: y.value(), bottom: scale.value() },
    Ratio { top: slope.value(), bottom: scale.value() },
  )
}

proof fn hermite_touches(
  hermite: Polynomial,
  at: Tangent,
  x: Integer,
  y: Integer,
  slope: Integer,
  q: Integer,
  scale: Integer,
) {
  require q.value() > 0, scale.value() > 0, hermite.touches_whole(x, y, slope, q, scale)

  spec like_x = Ratio { top: x.value(), bottom: q.value() }
  spec like_y = Ratio { top: y.value(), bottom: scale.value() }
  spec like_slope = Ratio { top: slope.value(), bottom: scale.value() }

  require like_x.same(at.x.value()), like_y.same(at.y.value()), like_slope.same(at.slope.value())

  claim hermite.touches(at)

  cubic.touch_carries_over(hermite.formula(), like_x, at.x.value(), like_y, like_slope)
}
