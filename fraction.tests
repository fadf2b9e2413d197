fn of(numerator: Int, denominator: Int) -> Fraction {
  Fraction(Integer.from_int(numerator), Integer.from_int(denominator))
}

expect "{of(6, -4)}" == "-3/2"
expect "{of(-8, -2)}" == "4"
expect "{of(0, -7)}" == "0"
expect of(1, 3).to_float() == 1.0 / 3.0
expect Fraction(Integer.from_int(10).pow(400), Integer.from_int(3)).to_float() is none

type Nonzero = i16 where it != 0

test "equal values are equal fractions" (numerator: i16, denominator: Nonzero, factor: Nonzero) {
  fraction = of(numerator, denominator)
  expect fraction == of(Int(numerator) * factor, Int(denominator) * factor)
  expect fraction.denominator.sign() == 1
}
