// Why a call was refused.

import ./fraction { Fraction }

// The most bits that a coefficient's numerator or denominator may have, which is about 308 digits.
pub const max_coefficient_bits = 1024

pub type Problem =
  | overflow(Int)  // This holds the coefficient's index.
  | wrong_count(Count)
  | out_of_order(Fraction)
  | repeated_too_often(Fraction)
  | degree_too_low(Size)  // This holds the lowest degree that the curve can have.
  | different_domains
  | jump(Fraction)
  | slack_not_positive
  | negative_tolerance
  | empty_domain
  | outside_domain(Fraction)
  | turns_back(Fraction)  // This holds the x at which the stretch starts.

pub data Count { expected: Int, found: Int }

pub Problem is Shown {
  fn text(self) -> Text {
    match self {
      :overflow(index) => "coefficient {index} needs more than {max_coefficient_bits} bits"
      :wrong_count(count) => "expected {count.expected} knots, but found {count.found}"
      :out_of_order(x) => "{x} is out of order"
      :repeated_too_often(x) => "the knot at {x} is repeated more than degree + 1 times"
      :degree_too_low(needed) => "the curve needs a degree of at least {needed}"
      :different_domains => "the curves have different domains"
      :jump(x) => "the curve jumps at {x}, so it has no derivative there"
      :slack_not_positive => "the slack has to be more than zero"
      :negative_tolerance => "the tolerance can't be negative"
      :empty_domain => "a curve has to start before it ends"
      :outside_domain(x) => "{x} is outside the curve's domain"
      :turns_back(x) => "an end slope would make the curve turn back between {x} and the next point"
    }
  }
}
