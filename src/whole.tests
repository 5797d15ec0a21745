test "arithmetic agrees with 128 bits, across the edge of an Int" (a: Int, b: Int) {
  (x, y) = (Whole.small(a), Whole.small(b))
  expect "{x.plus(y)}" == "{i128(a) + b}"
  expect "{x.minus(y)}" == "{i128(a) - b}"
  expect "{x.times(y)}" == "{i128(a) * b}"
  expect x.times(y).divided_by(y)?.quotient == if b == 0 { none } else { some(x) }
}

test "the most negative Int can be negated and divided by -1" {
  lowest = Whole.small(Int.min_value())
  expect "{lowest.abs()}" == "9223372036854775808"
  expect lowest.divided_by(:small(-1)) == Division { quotient: lowest.abs(), remainder: :small(0) }
}

test "powers and common divisors outgrow an Int" {
  expect Whole.small(10).raised_to(:small(30)) == parse("1" + "0".repeat(30))
  expect Whole.small(6).raised_to(:small(90)).gcd(Whole.small(-10).raised_to(:small(81)))
    == Whole.small(2).raised_to(:small(81))
  expect Whole.small(0).gcd(:small(-7)) == :small(7)
  expect Whole.small(0).gcd(:small(0)) == :small(0)
}

test "gcd and lcm are what a search of all the candidates finds" {
  for a in -24..=24 {
    for b in -24..=24 {
      var greatest = 0, least = 0
      for n in 1..=max(a.abs(), b.abs()) {
        if a % n == 0 and b % n == 0 { greatest = n }
      }

      for n in reverse 1..=(a * b).abs() {
        if n % a == 0 and n % b == 0 { least = n }
      }

      expect Whole.small(a).gcd(:small(b)) == :small(greatest)
      expect Whole.small(a).lcm(:small(b)) == :small(least)
    }
  }
}
