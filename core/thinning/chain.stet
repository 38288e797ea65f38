// A B-spline form that can lose a knot anywhere, without moving all those that follow.

import ../bspline { BSpline }

// A knot keeps the place that it had at first, and its coefficient is the one at the same place.
pub type Chain { form: BSpline, links: List<Link?> }

// Unlike a knot's index in a part, its place stays the same as other knots are dropped.
pub type Place = index of Chain.links

// The places of a knot's neighbors. A knot that's been dropped has no link.
data Link { before: Place?, after: Place? }

// The places of some neighboring knots in order, and the index among them of the one they surround.
pub data Neighborhood { places: List<Place>, center: Int }

pub fn Neighborhood.before(self) -> [Place] { @places[..@center] }

pub fn Neighborhood.after(self) -> [Place] { @places[@center + 1..] }

// The form has to repeat its end knots.
pub fn Chain.new(take form: BSpline) -> Chain {
  count = form.knots.size
  links: List<Link?> = List.filled_by(count, i => Link {
    before: if i > 0 { Place(i - 1) } else { none },
    after: if i + 1 < count { Place(i + 1) } else { none },
  })

  Chain { form, links }
}

pub fn Chain.degree(self) -> Size { @form.degree }

// Returns the places of the knots that are left, in order.
pub fn Chain.places(self) -> List<Place> { @around(Place(0), @links.size).places }

// Says whether there's an inner knot at this place, which is the last of its repeats.
pub fn Chain.has_joint(self, place: Place) -> Bool {
  @form.degree < Int(place) < @form.coefficients.size
    and @links[place] is some(link)
    and link.after is some(next)
    and @form.knots[Int(place)] != @form.knots[Int(next)]
}

// Returns a knot and up to `reach` others on each side.
pub fn Chain.around(self, place: Place, reach: Int) -> Neighborhood {
  var places = [place].list()
  for _ in 0..reach {
    places.push(@link(places[places.size - 1]).before else break)
  }

  places.reverse()
  center = places.size - 1
  for _ in 0..reach { places.push(@link(places[places.size - 1]).after else break) }

  Neighborhood { places, center }
}

// Returns the form that rests on these neighboring knots.
pub fn Chain.part(self, places: [Place]) -> BSpline {
  count = places.size - @form.degree - 1
  BSpline {
    degree: @form.degree,
    knots: places.map(place => @form.knots[Int(place)]),
    coefficients: places[..count].map(place => @form.coefficients[Int(place)]),
  }
}

// Drops the knot at a neighborhood's center, and gives the others the coefficients of a part
// without it.
pub fn Chain.drop(edit self, near: Neighborhood, part: BSpline) {
  before = near.places[near.center - 1]
  after = near.places[near.center + 1]
  @links[before] = Link { ..@link(before), after }
  @links[after] = Link { ..@link(after), before }
  @links[near.places[near.center]] = none

  kept = near.before() + near.after()
  for i, coefficient in part.coefficients { @form.coefficients[Int(kept[i])] = coefficient }
}

fn Chain.link(self, place: Place) -> Link {
  @links[place] else panic("only the knots that are left are linked to")
}
