fn fraction(top: Int, bottom: Int) -> Fraction {
  of(:small(top)).over(of(:small(bottom))) else panic("the test divides by zero")
}

test "a tenth and two tenths are exactly three tenths" {
  expect fraction(1, 10).plus(fraction(2, 10)).minus(fraction(3, 10)).sign() == 0
}

test "a fraction is written in lowest terms, with its sign in front" {
  expect "{fraction(6, -8)}" == "-3/4"
  expect "{fraction(-6, -3)}" == "2"
  expect "{fraction(0, -5)}" == "0"
}

test "the lowest terms have the same value and no common factor" (top: i16, bottom: i16) {
  if bottom == 0 { return }
  (:small(a), :small(b)) = fraction(top, bottom).lowest_terms() else panic("these are small")
  expect a * bottom == b * top and b > 0 and a.gcd(b) == 1
}

test "zero has no reciprocal" {
  expect fraction(1, 2).over(fraction(0, 3)) is none
  expect fraction(0, 3).raised_to(:small(-1)) is none
  expect fraction(-2, 3).raised_to(:small(-3)).map(power => "{power}") == "-27/8"
}
