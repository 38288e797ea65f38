// Exact fractions of any size.

import big { Integer, Nat }
import type_parts { Nothing }
import ./theory/ratio { Ratio }

// A fraction in lowest terms, so `==` compares values. Where one is expected, a string literal such
// as "3", "-0.25" or "1/3" will do, and is checked as the program is built.
pub type Fraction { pub readonly numerator: Integer, pub readonly denominator: Integer }
  claim @denominator.value() > 0

pub Fraction is Equal

pub spec fn Fraction.value(self) -> Ratio {
  Ratio { top: @numerator.value(), bottom: @denominator.value() }
}

// How many of the numbers are at x.
pub spec fn repeats(numbers: [Fraction], x: Ratio) -> Int {
  numbers.count(number => number.value().same(x))
}

pub fn Fraction.whole(number: Int) -> Fraction {
  claim result.value() == Ratio { top: number, bottom: 1 }

  Fraction { numerator: Integer.from_int(number), denominator: Integer.from_int(1) }
}

pub fn Fraction.new(numerator: Int, denominator: Int) -> Fraction {
  require denominator != 0

  Fraction.from_integers(Integer.from_int(numerator), Integer.from_int(denominator))
}

pub fn Fraction.from_integers(numerator: Integer, denominator: Integer) -> Fraction {
  require not denominator.is_zero()
  claim result.value().top * denominator.value() == numerator.value() * result.value().bottom

  common = Integer.from_sign_and_magnitude(
    denominator.negative,
    numerator.magnitude.gcd(denominator.magnitude),
  )

  Fraction {
    numerator: exact_quotient(numerator, common),
    denominator: exact_quotient(denominator, common),
  }
}

// Divides by a factor that came from `gcd`, which isn't proved, and so checks the remainder.
internal fn exact_quotient(multiple: Integer, factor: Integer) -> Integer {
  claim factor.value() != 0 and result.value() * factor.value() == multiple.value()

  division = multiple.div_rem_truncated(factor) else panic("a common factor is never zero")
  if not division.remainder.is_zero() { panic("a common factor leaves no remainder") }
  division.quotient
}

// Returns the fraction's numerator over a multiple of its denominator.
internal fn Fraction.numerator_over(self, common: Integer) -> Integer {
  claim result.value() * @denominator.value() == @numerator.value() * common.value()

  @numerator.mul(exact_quotient(common, @denominator))
}

pub fn Fraction.negated(self) -> Fraction {
  claim result.value() == @value().negated()

  Fraction { numerator: @numerator.neg(), denominator: @denominator }
}

pub fn Fraction.add(self, other: Fraction) -> Fraction {
  claim result.value().same(@value().plus(other.value()))

  Fraction.from_integers(
    @numerator.mul(other.denominator).add(other.numerator.mul(@denominator)),
    @denominator.mul(other.denominator),
  )
}

pub fn Fraction.sub(self, other: Fraction) -> Fraction {
  claim result.value().same(@value().minus(other.value()))

  @add(other.negated())
}

pub fn Fraction.mul(self, other: Fraction) -> Fraction {
  claim result.value().same(@value().times(other.value()))

  Fraction.from_integers(@numerator.mul(other.numerator), @denominator.mul(other.denominator))
}

pub fn Fraction.div(self, divisor: Fraction) -> Fraction {
  require not divisor.is_zero()
  claim result.value().times(divisor.value()).same(@value())

  Fraction.from_integers(@numerator.mul(divisor.denominator), @denominator.mul(divisor.numerator))
}

pub fn Fraction.is_zero(self) -> Bool { @numerator.is_zero() }

pub fn Fraction.is_positive(self) -> Bool { @numerator.sign() > 0 }

pub fn Fraction.is_negative(self) -> Bool {
  claim result == (@value().top < 0)

  @numerator.sign() < 0
}

pub fn Fraction.is_at_most(self, other: Fraction) -> Bool {
  claim result == @value().at_most(other.value())

  @numerator.mul(other.denominator).compare(other.numerator.mul(@denominator)) <= 0
}

pub fn Fraction.is_below(self, other: Fraction) -> Bool { not other.is_at_most(self) }

pub fn Fraction.min(self, other: Fraction) -> Fraction {
  if @is_at_most(other) { self } else { other }
}

pub fn Fraction.max(self, other: Fraction) -> Fraction {
  if other.is_at_most(self) { self } else { other }
}

pub fn Fraction.abs(self) -> Fraction {
  if @is_negative() { @negated() } else { self }
}

pub spec fn Fraction.fits_in(self, bits: Int) -> Bool {
  opaque
  limit = big.power(2, bits)
  -limit < @value().top < limit and @value().bottom < limit
}

// Returns how many bits the numerator or the denominator has, whichever has more.
pub fn Fraction.bit_length(self) -> Int {
  claim every bits: Size { @fits_in(bits) == (result <= bits) } by {
    if result <= bits {
      big.power_of_two_is_monotonic(@numerator.magnitude.bit_length(), bits)
      big.power_of_two_is_monotonic(@denominator.magnitude.bit_length(), bits)
    } else {
      big.power_of_two_is_monotonic(bits, result - 1)
    }
  }

  max(@numerator.magnitude.bit_length(), @denominator.magnitude.bit_length())
}

// Returns the nearest float, or none if the fraction is too large for one.
pub fn Fraction.to_float(self) -> F64? { @numerator.divide_to_float(@denominator) }

// Writes the fraction with this many decimal places. To print bounds that still hold, round the low
// one by :floor and the high one by :ceiling.
pub fn Fraction.to_fixed(self, places: Size, rounding: Round = :half_even) -> Text {
  units = @in_units(Integer.from_int(10).pow(places), rounding)
  digits = units.magnitude.decimal().pad_start(places + 1, '0')
  point = digits.size - places
  sign = if units.negative { "-" } else { "" }
  if places == 0 { "{sign}{digits}" } else { "{sign}{digits[..point]}.{digits[point..]}" }
}

// Returns the fraction times `scale`, rounded to a whole number.
fn Fraction.in_units(self, scale: Integer, rounding: Round) -> Integer {
  @numerator.mul(scale).div_rounded(@denominator, rounding)
    else panic("a denominator is never zero")
}

// Returns the lowest power of ten whose reciprocal is at most a thousandth of the tolerance.
internal fn grid_for(tolerance: Fraction) -> Integer {
  var grid = Integer.from_int(1)
  while grid.mul(tolerance.numerator).compare(tolerance.denominator.mul_int(1000)) < 0 {
    grid = grid.mul_int(10)
  }

  grid
}

// Returns the nearest multiple of 1 / grid, if that's shorter than this fraction or has fewer than
// `free_bits` bits. Otherwise it returns this fraction.
internal fn Fraction.rounded_on(self, grid: Integer, free_bits: Int) -> Fraction {
  nearest = Fraction.from_integers(@in_units(grid, :half_even), grid)
  if nearest.bit_length() < max(@bit_length(), free_bits) { nearest } else { self }
}

// Reads a whole number, a decimal or a quotient, such as "3", "-0.25" or "1/3".
pub fn Fraction.parse(text: Str) -> Fraction? {
  unsigned = text.strip_prefix("-") else text.trim_prefix("+")
  magnitude = try parse_unsigned(unsigned)
  if text.starts_with("-") { magnitude.negated() } else { magnitude }
}

fn parse_unsigned(text: Str) -> Fraction? {
  if text.cut('/') is (top, some(bottom)) {
    denominator = try parse_digits(bottom)
    if denominator.is_zero() { return none }
    return Fraction.from_integers(try parse_digits(top), denominator)
  }

  (whole, rest) = text.cut('.')
  decimals = rest else ""
  Fraction.from_integers(
    try parse_digits(whole + decimals),
    Integer.from_int(10).pow(decimals.size),
  )
}

// Any number of digits is allowed, so that every fraction that's printed can be read back.
fn parse_digits(digits: Str) -> Integer? {
  (try Nat.parse_decimal(digits, digits.size)).to_integer()
}

pub Fraction is Shown {
  fn text(self) -> Text {
    if @denominator.to_int() == 1 { "{@numerator}" } else { "{@numerator}/{@denominator}" }
  }
}

pub Fraction is FromLiteral<()> {
  fn plan(pieces: [Str], _known: [Nothing?]) -> Str fails Refused {
    if Fraction.parse(pieces[0]) is none { fail Refused { message: "this isn't a fraction" } }
    pieces[0]
  }

  fn fill(plan: Str, .._holes: ()) -> Fraction {
    Fraction.parse(plan) else panic("a literal is checked as it's built")
  }
}
