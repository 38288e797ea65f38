// The rational numbers that claims are written in. Nothing here runs.

// The number top / bottom, which needn't be in lowest terms.
pub spec data Ratio { top: Int, bottom: Int } where bottom > 0

pub spec fn Ratio.same(self, other: Ratio) -> Bool { @top * other.bottom == other.top * @bottom }

pub spec fn Ratio.at_most(self, other: Ratio) -> Bool {
  opaque
  @top * other.bottom <= other.top * @bottom
}

pub spec fn Ratio.is_between(self, low: Ratio, high: Ratio) -> Bool {
  low.at_most(self) and @at_most(high)
}

pub spec fn Ratio.is_within(self, distance: Ratio, other: Ratio) -> Bool {
  @minus(other).is_between(distance.negated(), distance)
}

pub spec fn Ratio.negated(self) -> Ratio { Ratio { top: -@top, bottom: @bottom } }

pub spec fn Ratio.abs(self) -> Ratio {
  if @top < 0 { @negated() } else { self }
}

pub spec fn Ratio.plus(self, other: Ratio) -> Ratio {
  Ratio { top: @top * other.bottom + other.top * @bottom, bottom: @bottom * other.bottom }
}

pub spec fn Ratio.minus(self, other: Ratio) -> Ratio { @plus(other.negated()) }

pub spec fn Ratio.times(self, other: Ratio) -> Ratio {
  Ratio { top: @top * other.top, bottom: @bottom * other.bottom }
}

// The line that's 0 at `from` and 1 at `to`, or just 0 if those aren't in order.
pub spec fn ramp(from: Ratio, to: Ratio, x: Ratio) -> Ratio {
  width = to.minus(from)
  if width.top <= 0 { return Ratio { top: 0, bottom: 1 } }
  Ratio { top: x.minus(from).top * to.bottom, bottom: x.bottom * width.top }
}

// The number that's this share of the way to the other.
pub spec fn Ratio.toward(self, other: Ratio, share: Ratio) -> Ratio {
  opaque
  @plus(other.minus(self).times(share))
}

pub proof fn same_is_transitive(a: Ratio, b: Ratio, c: Ratio) {
  require a.same(b), b.same(c)
  claim a.same(c)
}

pub proof fn at_most_is_transitive(a: Ratio, b: Ratio, c: Ratio) {
  require a.at_most(b), b.at_most(c)

  about a.at_most(b), b.at_most(c)
  claim a.at_most(c)
}

pub proof fn expanding_keeps_value(a: Ratio, expanded: Ratio, factor: Int) {
  require expanded.top == a.top * factor, expanded.bottom == a.bottom * factor
  claim a.same(expanded)
}

pub proof fn sum_over_common_bottom(a: Ratio, b: Ratio, sum: Ratio, a_factor: Int, b_factor: Int) {
  require sum.bottom == a.bottom * a_factor, sum.bottom == b.bottom * b_factor
  require sum.top == a.top * a_factor + b.top * b_factor
  claim sum.same(a.plus(b))
}

pub proof fn at_most_is_total(a: Ratio, b: Ratio) {
  about a.at_most(b)
  claim a.at_most(b) or b.at_most(a)
}

pub proof fn same_is_both_ways(a: Ratio, b: Ratio) {
  claim a.same(b) == (a.at_most(b) and b.at_most(a))
}

pub proof fn same_carries_over(a: Ratio, like_a: Ratio, b: Ratio, like_b: Ratio) {
  require a.same(like_a), b.same(like_b)
  claim a.same(b) == like_a.same(like_b)
}

pub proof fn common_factor_cancels(a: Ratio, b: Ratio, factor: Int) {
  require factor > 0
  claim a.same(b) == (a.top * (b.bottom * factor) == b.top * (a.bottom * factor))
}

pub proof fn sums_are_same(a: Ratio, like_a: Ratio, b: Ratio, like_b: Ratio) {
  require a.same(like_a), b.same(like_b)
  claim a.plus(b).same(like_a.plus(like_b)) and a.minus(b).same(like_a.minus(like_b))
}

pub proof fn difference_adds_back(
  a: Ratio,
  b: Ratio,
  like_b: Ratio,
  difference: Ratio,
  sum: Ratio,
) {
  require b.same(like_b), difference.same(a.minus(b)), sum.same(like_b.plus(difference))
  claim sum.same(a)

  same_is_transitive(sum, like_b.plus(difference), b.plus(a.minus(b)))
}

// The changes from a to b and from b to c make the change from a to c.
pub proof fn changes_add_up(
  a: Ratio,
  b: Ratio,
  like_b: Ratio,
  c: Ratio,
  first: Ratio,
  second: Ratio,
  sum: Ratio,
) {
  require b.same(like_b), first.same(b.minus(a)), second.same(c.minus(like_b))
  require sum.same(first.plus(second))
  claim sum.same(c.minus(a))

  sums_are_same(first, b.minus(a), second, c.minus(b))
  same_is_transitive(sum, b.minus(a).plus(c.minus(b)), c.minus(a))
}

pub proof fn negation_swaps(change: Ratio, a: Ratio, b: Ratio) {
  claim change.same(a.minus(b)) == change.negated().same(b.minus(a))
}

pub proof fn zero_difference(difference: Ratio, a: Ratio, b: Ratio) {
  require difference.same(a.minus(b))
  claim (difference.top == 0) == a.same(b)
}

pub proof fn zero_is_only_itself(a: Ratio, b: Ratio) {
  require a.same(b)
  claim (a.top == 0) == (b.top == 0)
}

pub proof fn sizes_are_same(a: Ratio, b: Ratio) {
  require a.same(b)
  claim a.abs().same(b.abs())
}

pub proof fn products_are_same(a: Ratio, like_a: Ratio, b: Ratio, like_b: Ratio) {
  require a.same(like_a), b.same(like_b)
  claim a.times(b).same(like_a.times(like_b))
}

pub proof fn factor_cancels(a: Ratio, b: Ratio, factor: Ratio) {
  require factor.top != 0, a.times(factor).same(b.times(factor))
  claim a.same(b)

  gap = a.minus(b).top
  prove gap * (factor.top * factor.bottom) == 0
}

pub proof fn factor_keeps_order(a: Ratio, b: Ratio, factor: Ratio) {
  require factor.top > 0
  claim a.times(factor).at_most(b.times(factor)) == a.at_most(b)

  gap = b.minus(a).top
  prove b.times(factor).minus(a.times(factor)).top == gap * (factor.top * factor.bottom)
}

pub proof fn signs_are_same(a: Ratio, b: Ratio) {
  require a.same(b)
  claim (a.top > 0) == (b.top > 0) and (a.top < 0) == (b.top < 0)
}

pub proof fn blends_are_same(a: Ratio, like_a: Ratio, b: Ratio, like_b: Ratio, share: Ratio) {
  require a.same(like_a), b.same(like_b)
  claim a.toward(b, share).same(like_a.toward(like_b, share))

  sums_are_same(a, like_a, b.minus(a).times(share), like_b.minus(like_a).times(share))
}

pub proof fn blend_over_common_bottom(
  a: Ratio,
  b: Ratio,
  from: Ratio,
  to: Ratio,
  x: Ratio,
  common: Int,
  blend: Ratio,
) {
  require to.minus(from).top > 0, a.bottom == common * from.bottom, b.bottom == common * to.bottom
  require blend.top == to.minus(x).top * a.top + x.minus(from).top * b.top
  require blend.bottom == common * x.bottom * to.minus(from).top
  claim blend.same(a.toward(b, ramp(from, to, x)))

  share = Ratio { top: x.minus(from).top * to.bottom, bottom: x.bottom * to.minus(from).top }
  prove share.bottom - share.top == to.minus(x).top * from.bottom
  blend_is_weighted(a, b, share)
  prove a.toward(b, share).top == blend.top * (a.bottom * common * from.bottom * to.bottom)
}

proof fn blend_is_weighted(a: Ratio, b: Ratio, share: Ratio) {
  claim a.toward(b, share).top
    == a.bottom * (a.top * b.bottom * (share.bottom - share.top) + b.top * a.bottom * share.top)
  claim a.toward(b, share).bottom == a.bottom * a.bottom * b.bottom * share.bottom
}
