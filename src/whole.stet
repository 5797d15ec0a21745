// Whole numbers of any size. Nearly all of an exercise's numbers fit in an Int, and those need no
// allocation.
import big

pub type Whole = small(Int) | large(big.Integer)

pub spec fn magnitude(n: Int) -> Int { max(n, -n) }

pub spec fn Whole.value(self) -> Int {
  match self {
    :small(n) => n
    :large(n) => n.value()
  }
}

Whole is Shown {
  fn text(self) -> Text {
    claim result == signed_decimal(@value())

    @to_big().decimal()
  }
}

fn from_big(take n: big.Integer) -> Whole {
  claim result.value() == (old n).value()

  if n.to_int() is some(fitting) { :small(fitting) } else { :large(n) }
}

fn Whole.to_big(self) -> big.Integer {
  claim result.value() == @value()

  match self {
    :small(n) => big.Integer.from_int(n)
    :large(n) => n
  }
}

// Reads a run of decimal digits.
pub fn parse(digits: Str) -> Whole? {
  from_big((try big.Nat.parse_decimal(digits, digits.size)).to_integer())
}

pub fn Whole.to_int(self) -> Int? {
  claim (result is not none) == (Int.min_value() <= @value() <= Int.max_value())
  claim if result is some(n) { n == @value() }

  match self {
    :small(n) => n
    :large(n) => n.to_int()
  }
}

pub fn Whole.equals(self, n: Int) -> Bool {
  claim result == (@value() == n)

  @to_int() == n
}

pub fn Whole.sign(self) -> Int {
  claim result == if @value() < 0 { -1 } else if @value() == 0 { 0 } else { 1 }

  match self {
    :small(n) => n.sign()
    :large(n) => n.compare(big.Integer.from_int(0))
  }
}

pub fn Whole.plus(self, other: Whole) -> Whole {
  claim result.value() == @value() + other.value()

  if self is :small(a) and other is :small(b) and a.checked_add(b) is some(n) { return :small(n) }
  from_big(@to_big().add(other.to_big()))
}

pub fn Whole.minus(self, other: Whole) -> Whole {
  claim result.value() == @value() - other.value()

  if self is :small(a) and other is :small(b) and a.checked_sub(b) is some(n) { return :small(n) }
  from_big(@to_big().sub(other.to_big()))
}

pub fn Whole.times(self, other: Whole) -> Whole {
  claim result.value() == @value() * other.value()

  if self is :small(a) and other is :small(b) and a.checked_mul(b) is some(n) { return :small(n) }
  from_big(@to_big().mul(other.to_big()))
}

pub fn Whole.negated(self) -> Whole {
  claim result.value() == -@value()

  Whole.small(0).minus(self)
}

pub fn Whole.abs(self) -> Whole {
  claim result.value() == magnitude(@value())

  if @sign() < 0 { @negated() } else { self }
}

pub data Division { quotient: Whole, remainder: Whole }

// Rounds the quotient toward zero. Returns none if the divisor is zero.
pub fn Whole.divided_by(self, divisor: Whole) -> Division? {
  claim (result is none) == (divisor.value() == 0)
  claim if result is some(division) {
    division.quotient.value() == @value() / divisor.value()
      and division.remainder.value() == @value() % divisor.value()
  }

  if self is :small(a) and divisor is :small(b) and a.checked_div(b) is some(quotient) {
    return Division { quotient: :small(quotient), remainder: :small(a % b) }
  }

  division = try @to_big().div_rem_truncated(divisor.to_big())
  Division { quotient: from_big(division.quotient), remainder: from_big(division.remainder) }
}

// Divides by a number that's known to be a factor.
pub fn Whole.without_factor(self, factor: Whole) -> Whole {
  claim factor.value() != 0 and result.value() * factor.value() == @value()

  if @divided_by(factor) is some(division) and division.remainder.equals(0) {
    return division.quotient
  }

  panic("the divisor isn't a factor")
}

pub spec fn power(base: Int, exponent: Int) -> Int {
  claim base == 0 or result != 0
  claim base != 1 or result == 1
  claim base < 0 or result >= 0

  if exponent <= 0 { 1 } else { base * power(base, exponent - 1) }
}

proof fn powers_agree(base: Int, exponent: Int) {
  claim base.power(exponent) == power(base, exponent)
  claim big.power(base, exponent) == power(base, exponent)
}

// The caller has to keep the exponent small enough for the result to fit in memory.
pub fn Whole.raised_to(self, exponent: Whole) -> Whole {
  require exponent.sign() >= 0
  claim result.value() == power(@value(), exponent.value())

  count = Size(exponent.to_int() else panic("the exponent is too large"))
  proof powers_agree(@value(), count)
  if self is :small(base) and base.checked_pow(count) is some(n) { return :small(n) }
  from_big(@to_big().pow(count))
}

// Euclid's definition, for numbers that aren't negative. divisors.stet proves that it's the
// greatest number that divides both.
pub spec fn gcd(a: Int, b: Int) -> Int {
  decreases b
  claim a < 0 or result >= 0

  if a < 0 or b <= 0 { a } else { gcd(b, a % b) }
}

pub fn Whole.gcd(self, other: Whole) -> Whole {
  claim result.value() == gcd(magnitude(@value()), magnitude(other.value()))

  var a = @abs(), b = other.abs()
  spec wanted = gcd(a.value(), b.value())
  while a.divided_by(b) is some(division) {
    invariant a.value() >= 0 and b.value() >= 0 and gcd(a.value(), b.value()) == wanted

    a = replace(edit b, division.remainder)
  }

  a
}

pub spec fn lcm(a: Int, b: Int) -> Int {
  if gcd(a, b) == 0 { 0 } else { a / gcd(a, b) * b }
}

pub fn Whole.lcm(self, other: Whole) -> Whole {
  claim result.value() == lcm(magnitude(@value()), magnitude(other.value()))

  division = @abs().divided_by(@gcd(other)) else return :small(0)
  division.quotient.times(other.abs())
}

// The remainder that has the sign of the divisor.
pub spec fn modulo(a: Int, b: Int) -> Int? {
  if b == 0 { return none }
  remainder = a % b
  if remainder != 0 and (remainder < 0) != (b < 0) { remainder + b } else { remainder }
}

pub fn Whole.modulo(self, divisor: Whole) -> Whole? {
  claim modulo(@value(), divisor.value()) == if result is some(n) { some(n.value()) } else { none }

  remainder = (try @divided_by(divisor)).remainder
  if remainder.sign() == -divisor.sign() { remainder.plus(divisor) } else { remainder }
}

// Estimates the base-10 logarithm of the number's magnitude, counting 0 as 1.
pub fn Whole.log10(self) -> F64 {
  match self {
    :small(n) => max(F64(n).abs(), 1.0).log10()
    :large(n) => F64(n.magnitude.bit_length()) * F64(2).log10()
  }
}
