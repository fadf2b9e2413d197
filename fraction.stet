// Exact fractions of any size.

import big { Integer }

// A fraction in its lowest terms, with a positive denominator, so that `==` compares values.
pub type Fraction { pub readonly numerator: Integer, pub readonly denominator: Integer }
  claim @denominator.value() > 0

pub Fraction is Equal

// Prints as "-3/2", or as "4" if it's whole.
pub Fraction is Shown {
  fn text(self) -> Text {
    if @denominator.to_int() == 1 { "{@numerator}" } else { "{@numerator}/{@denominator}" }
  }
}

pub fn Fraction.new(numerator: Integer, denominator: Integer) -> Fraction {
  require not denominator.is_zero()

  // Reducing a fraction doesn't change its value.
  claim result.numerator.value() * denominator.value()
    == numerator.value() * result.denominator.value()

  common = numerator.magnitude.gcd(denominator.magnitude)
  divisor = Integer.from_sign_and_magnitude(denominator.negative, common)
  Fraction {
    numerator: divide_exactly(numerator, divisor),
    denominator: divide_exactly(denominator, divisor),
  }
}

// Returns the nearest F64, or none if the fraction is too large for one.
pub fn Fraction.to_float(self) -> F64? { @numerator.divide_to_float(@denominator) }

fn divide_exactly(number: Integer, divisor: Integer) -> Integer {
  claim result.value() * divisor.value() == number.value()
  claim if number.negative == divisor.negative and not number.is_zero() { result.value() > 0 }

  division = number.div_rem_truncated(divisor) else panic("a common divisor isn't zero")
  if not division.remainder.is_zero() { panic("a common divisor leaves no remainder") }
  division.quotient
}
