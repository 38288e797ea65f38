// A B-spline form that can lose a knot anywhere, without moving all those that follow.

import ./bspline { BSpline }

// A knot keeps the place that it had at first, and its coefficient is the one at the same place.
pub type Chain { form: BSpline, links: List<Link?> }

// The places of a knot's neighbors. A knot that's been dropped has no link.
data Link { before: Int, after: Int }

// The form has to repeat its end knots.
pub fn Chain.new(take form: BSpline) -> Chain {
  links: List<Link?> = List.filled_by(form.knots.size, i => Link { before: i - 1, after: i + 1 })
  Chain { form, links }
}

pub fn Chain.degree(self) -> Size { @form.degree }

// Returns the places of the knots that are left, in order.
pub fn Chain.places(self) -> List<Int> { @around(0, @links.size) }

// Says whether there's an inner knot at this place, which is the last of its repeats.
pub fn Chain.has_joint(self, place: Int) -> Bool {
  @form.degree < place < @form.coefficients.size
    and @links[place] is some(link)
    and @form.knots[place] != @form.knots[link.after]
}

// Returns the places of a knot and of up to `reach` others on each side, in order.
pub fn Chain.around(self, place: Int, reach: Int) -> List<Int> {
  var places = [place].list()
  while places.size <= reach and places[places.size - 1] > 0 {
    places.push(@link(places[places.size - 1]).before)
  }

  places.reverse()
  most = places.size + reach
  while places.size < most and places[places.size - 1] < @links.size - 1 {
    places.push(@link(places[places.size - 1]).after)
  }

  places
}

// Returns the form that rests on these neighboring knots.
pub fn Chain.part(self, places: [Int]) -> BSpline {
  BSpline {
    degree: @form.degree,
    knots: places.map(place => @form.knots[place]),
    coefficients: places[..places.size - @form.degree - 1].map(place => @form.coefficients[place]),
  }
}

// Drops one of these neighboring knots, and gives the others the coefficients of a part without it.
pub fn Chain.drop(edit self, dropped: Int, places: [Int], part: BSpline) {
  Link { before, after } = @link(dropped)
  @links[before] = Link { before: @link(before).before, after }
  @links[after] = Link { before, after: @link(after).after }
  @links[dropped] = none

  kept = places.filter(place => place != dropped)
  for i, coefficient in part.coefficients { @form.coefficients[kept[i]] = coefficient }
}

fn Chain.link(self, place: Int) -> Link {
  @links[place] else panic("only the knots that are left are linked to")
}
