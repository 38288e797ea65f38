// Numbers whose numerator or denominator has just one bit more than the exponent.

import big { Integer }
import splines { Fraction }

pub fn power_of_two(exponent: Size) -> Fraction {
  Fraction.from_integers(Integer.from_int(1).shl(exponent), Integer.from_int(1))
}

pub fn power_of_half(exponent: Size) -> Fraction { Fraction.whole(1).div(power_of_two(exponent)) }
