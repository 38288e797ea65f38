// Tests whether polynomials keep within a tolerance of a curve, in less time than it takes to
// compare them with each of its pieces.
//
// The pieces are halved again and again into blocks, and a block remembers the last polynomial that
// had to be measured on it. The next one is off by that one's error plus the difference between the
// two, and if that's within the tolerance, the block's pieces needn't be looked at.

import ../bounds
import ../fraction { Fraction }
import ../hull { Bounds }
import ../piecewise { Piecewise }
import ../polynomial { Polynomial }

// A block with fewer pieces is about as quick to measure again.
const least_remembered = 4

pub type Gauge {
  curve: read Piecewise,
  band: Bounds,
  slack: Fraction,           // How far a bound on a piece's error may be above the true error.
  readings: List<Reading?>,  // A block's is at the index of its middle, which no other block has.
}

// Bounds on a polynomial less the curve, over a block.
data Reading { polynomial: Polynomial, error: Bounds }

// The pieces from `first` up to `end`.
data Block { first: Int, end: Int }

fn Block.size(self) -> Int { @end - @first }

fn Block.middle(self) -> Int { (@first + @end) / 2 }

fn Block.halves(self) -> (Block, Block) {
  (Block { first: @first, end: @middle() }, Block { first: @middle(), end: @end })
}

pub fn Gauge.new(curve: read Piecewise, tolerance: Fraction, slack: Fraction) -> Gauge {
  band = Bounds { low: tolerance.negated(), high: tolerance }
  Gauge { curve, band, slack, readings: List.filled(curve.pieces.size, none) }
}

// Says whether a polynomial is bounded within the tolerance from `from` to `to`. Each of those has
// to be where a piece starts or ends.
pub fn Gauge.allows(edit self, polynomial: Polynomial, from: Fraction, to: Fraction) -> Bool {
  count = @curve.pieces.size
  end = if to == @curve.end { count } else { @curve.index_at(to) }
  @allows_in(
    polynomial,
    Block { first: @curve.index_at(from), end },
    Block { first: 0, end: count },
  )
}

// Tests the part of a block that's wanted.
fn Gauge.allows_in(edit self, polynomial: Polynomial, wanted: Block, block: Block) -> Bool {
  decreases block.end - block.first

  if block.end <= wanted.first or wanted.end <= block.first { return true }
  if wanted.first <= block.first and block.end <= wanted.end {
    return @error_on(polynomial, block) is not none
  }

  (left, right) = block.halves()
  @allows_in(polynomial, wanted, left) and @allows_in(polynomial, wanted, right)
}

// Returns bounds on the error over a block, or none if it can't be bounded within the tolerance.
fn Gauge.error_on(edit self, polynomial: Polynomial, block: Block) -> Bounds? {
  require block.first < block.end
  decreases block.end - block.first

  from = @curve.pieces[block.first].start
  to = @curve.end_of(block.end - 1)
  if block.size() == 1 {
    return @measure(polynomial.sub(@curve.pieces[block.first].polynomial), from, to)
  }

  if @readings[block.middle()] is some(known) {
    change = hull.of(polynomial.sub(known.polynomial), from, to)
    error = Bounds { low: known.error.low.add(change.low), high: known.error.high.add(change.high) }
    if @band.contains(error) { return error }
  }

  (left, right) = block.halves()
  error = (try @error_on(polynomial, left)).union(try @error_on(polynomial, right))
  if block.size() >= least_remembered {
    @readings[block.middle()] = Reading { polynomial: copy polynomial, error }
  }

  error
}

// Bounds the error on one piece. Its hull or its ends usually settle the matter without a search.
fn Gauge.measure(self, error: Polynomial, from: Fraction, to: Fraction) -> Bounds? {
  rough = hull.of(error, from, to)
  if @band.contains(rough) { return rough }

  ends = hull.point(error.at(from)).union(hull.point(error.at(to)))
  if not @band.contains(ends) { return none }

  close = bounds.widened(ends, error, from, to, @slack)
  if @band.contains(close) { close } else { none }
}
