// What it is for one number to divide another. The lemmas show that `gcd`, `lcm` and `mod`, which
// meaning.stet takes from whole.stet, are what a textbook means by them. Nothing here runs.
import ./whole { gcd, lcm, magnitude, modulo }

pub spec fn divides(divisor: Int, n: Int) -> Bool {
  opaque
  if divisor == 0 { n == 0 } else { n % divisor == 0 }
}

// The number that a divisor multiplies to n.
pub spec fn cofactor(divisor: Int, n: Int) -> Int {
  opaque

  claim divides(divisor, n) == (n == divisor * result)

  if divisor == 0 { 0 } else { n / divisor }
}

pub proof fn divides_multiple(divisor: Int, times: Int, n: Int) {
  require n == divisor * times
  claim divides(divisor, n) and (divisor == 0 or cofactor(divisor, n) == times)
}

pub proof fn sign_is_ignored(divisor: Int, n: Int) {
  require divides(divisor, magnitude(n))
  claim divides(divisor, n) and divides(-divisor, n)
}

// The gcd divides both numbers. It's 0 only if both are, when there's no greatest.
pub proof fn gcd_divides_both(a: Int, b: Int) {
  require a >= 0, b >= 0
  decreases b
  claim divides(gcd(a, b), a) and divides(gcd(a, b), b)
  claim gcd(a, b) >= 0 and (gcd(a, b) == 0) == (a == 0 and b == 0)

  if b > 0 { gcd_divides_both(b, a % b) }
}

// No greater number divides both. In fact, each one that does divides the gcd.
pub proof fn gcd_is_greatest(a: Int, b: Int, divisor: Int) {
  require a >= 0, b >= 0, divides(divisor, a), divides(divisor, b)
  claim divides(divisor, gcd(a, b))
  claim divisor <= gcd(a, b) or (a == 0 and b == 0)

  gcd_divides_both(a, b)
  divides_scaled_gcd(a, b, 1, divisor)
}

// Where the gcd is 1, this is Euclid's lemma.
pub proof fn divides_scaled_gcd(a: Int, b: Int, scale: Int, divisor: Int) {
  require a >= 0, b >= 0, divides(divisor, a * scale), divides(divisor, b * scale)
  decreases b
  claim divides(divisor, gcd(a, b) * scale)

  if b > 0 {
    // The remainder is a less a multiple of b, so whatever divides those two divides it as well.
    times = cofactor(divisor, a * scale) - a / b * cofactor(divisor, b * scale)
    divides_multiple(divisor, times, a % b * scale)
    divides_scaled_gcd(b, a % b, scale, divisor)
  }
}

pub proof fn gcd_of_multiples(a: Int, b: Int, scale: Int) {
  require a >= 0, b >= 0, scale > 0
  decreases b
  claim gcd(scale * a, scale * b) == scale * gcd(a, b)

  if b > 0 { gcd_of_multiples(b, a % b, scale) }
}

// The lcm is a multiple of both numbers, and is positive unless one of them is 0.
pub proof fn lcm_is_multiple_of_both(a: Int, b: Int) {
  require a >= 0, b >= 0
  claim divides(a, lcm(a, b)) and divides(b, lcm(a, b))
  claim lcm(a, b) >= 0 and (lcm(a, b) == 0) == (a == 0 or b == 0)
  claim lcm(a, b) * gcd(a, b) == a * b

  gcd_divides_both(a, b)
}

// No smaller positive number is a multiple of both.
pub proof fn lcm_is_least(a: Int, b: Int, multiple: Int) {
  require a > 0, b > 0, multiple > 0, divides(a, multiple), divides(b, multiple)
  claim lcm(a, b) <= multiple

  gcd_divides_both(a, b)
  divides_scaled_gcd(a, b, multiple, a * b)
  times = cofactor(a * b, gcd(a, b) * multiple)
  prove gcd(a, b) * multiple == gcd(a, b) * (lcm(a, b) * times)
}

// `a mod b` differs from a by a multiple of b, and lies from 0 up to b, or down to it.
pub proof fn modulo_is_remainder(a: Int, b: Int) {
  require b != 0
  claim modulo(a, b) is some(rest) and divides(b, a - rest) and (0 <= rest < b or b < rest <= 0)
}
