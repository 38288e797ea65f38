// The greedy search for knots to drop. It sweeps over the curve from left to right, again and
// again, until a sweep leaves no knot that's worth another try.

import big { Integer }
import ../bspline { BSpline }
import ../fraction { Fraction, grid_for }
import ../piecewise { Piecewise }
import ./chain { Chain, Neighborhood, Place }
import ./gauge { Gauge }
import ./removal { without_knot }

// The gauge compares each trial with the original, so errors can't pile up. New coefficients are
// rounded to the grid, so they stay short.
type Search { chain: Chain, gauge: Gauge, grid: Integer }

// The places that a sweep has yet to visit, once each, with the leftmost last.
type Queue { places: List<Place> }

// Returns a merged curve without the knots that it can lose within a positive tolerance.
pub fn run(original: Piecewise, tolerance: Fraction, slack: Fraction) -> Piecewise {
  var search = Search {
    chain: Chain.new(BSpline.simplest(original, original.degree())),
    gauge: Gauge.new(original, tolerance, slack),
    grid: grid_for(tolerance),
  }

  var due = search.chain.places()
  while not due.is_empty() { due = search.sweep(due) }

  search.chain.part(search.chain.places()).piecewise()
}

// Tries the knots that are due, and returns those that are due next time. A knot that had to stay
// is only tried again once one near it has gone, since a sweep may drop just one knot of thousands.
fn Search.sweep(edit self, take due: List<Place>) -> List<Place> {
  var queue = Queue.new(due), due_next = List<Place>()
  while queue.next_joint(@chain) is some(place) {
    near = @try_to_drop(place) else continue
    due_next.extend(near.before())
    queue.put_first(near.after())

    // The next joint has to wait. So the spans grow evenly from one sweep to the next, and one long
    // span doesn't use up the tolerance.
    if queue.next_joint(@chain) is some(next) { due_next.push(next) }
  }

  due_next
}

// Drops a knot and returns the neighborhood that it had, or returns none if it has to stay.
fn Search.try_to_drop(edit self, place: Place) -> Neighborhood? {
  // Dropping knot i changes the coefficients from i - degree - 1 to i at the most, and so the spans
  // that depend on the coefficients up to `degree` further on each side.
  near = @chain.around(place, reach: 2 * @chain.degree() + 1)
  trial = without_knot(@chain.part(near.places), near.center, @grid)
  if not @stays_near(trial, changed_span: near.center - 1) { return none }

  @chain.drop(near, trial)
  near
}

// Says whether a part of a thinner curve is bounded within the tolerance of the original. It works
// outward from the span that lost a knot, which is the likeliest to fail.
fn Search.stays_near(edit self, part: BSpline, changed_span: Int) -> Bool {
  spans = List.filled_by(part.coefficients.size - part.degree, i => part.degree + i)
  for span in spans.sorted_by(span => (span - changed_span).abs()) {
    (from, to) = (part.knots[span], part.knots[span + 1])
    if from != to and not @gauge.allows(part.polynomial_on(span), from, to) { return false }
  }

  true
}

fn Queue.new(take places: List<Place>) -> Queue {
  places.sort()
  places.dedup()
  places.reverse()
  Queue { places }
}

// Takes places off the queue until it comes to a joint, and returns that.
fn Queue.next_joint(edit self, chain: Chain) -> Place? {
  while @places.pop() is some(place) {
    if chain.has_joint(place) { return place }
  }

  none
}

// Queues the knots that come straight after the one that was last visited. They replace whatever
// was queued among them.
fn Queue.put_first(edit self, following: [Place]) {
  furthest = following.last() else return
  while @places.last() is some(place) and place <= furthest { _ = @places.pop() }
  @places.extend(following.reversed())
}
