// Exact fractions. They aren't reduced as they're worked out, since a test doesn't need that, and a
// denominator may be negative.
import ./divisors
import ./spelling
import ./whole { Whole, gcd, magnitude }

// The fraction that a claim speaks of. Its numbers have no limit.
pub spec data Ratio { top: Int, bottom: Int }

pub spec fn ratio_of(n: Int) -> Ratio { Ratio { top: n, bottom: 1 } }

pub spec fn Ratio.plus(self, other: Ratio) -> Ratio {
  Ratio { top: @top * other.bottom + other.top * @bottom, bottom: @bottom * other.bottom }
}

pub spec fn Ratio.minus(self, other: Ratio) -> Ratio {
  Ratio { top: @top * other.bottom - other.top * @bottom, bottom: @bottom * other.bottom }
}

pub spec fn Ratio.times(self, other: Ratio) -> Ratio {
  Ratio { top: @top * other.top, bottom: @bottom * other.bottom }
}

pub spec fn Ratio.over(self, other: Ratio) -> Ratio? {
  if other.top == 0 { return none }
  Ratio { top: @top * other.bottom, bottom: @bottom * other.top }
}

// Over a common denominator, this is the remainder of the numerators.
pub spec fn Ratio.modulo(self, other: Ratio) -> Ratio? {
  top = try whole.modulo(@top * other.bottom, other.top * @bottom)
  Ratio { top, bottom: @bottom * other.bottom }
}

pub spec fn Ratio.negated(self) -> Ratio { Ratio { top: -@top, bottom: @bottom } }

pub spec fn Ratio.sign(self) -> Int {
  if @top == 0 { 0 } else if (@top < 0) == (@bottom < 0) { 1 } else { -1 }
}

pub spec fn Ratio.to_whole(self) -> Int? {
  if @bottom != 0 and @top % @bottom == 0 { @top / @bottom } else { none }
}

pub spec fn Ratio.raised_to(self, exponent: Int) -> Ratio? {
  if exponent >= 0 {
    return Ratio { top: whole.power(@top, exponent), bottom: whole.power(@bottom, exponent) }
  }

  if @top == 0 { return none }
  Ratio { top: whole.power(@bottom, -exponent), bottom: whole.power(@top, -exponent) }
}

pub spec fn Ratio.equals(self, other: Ratio) -> Bool {
  @bottom != 0 and other.bottom != 0 and @top * other.bottom == other.top * @bottom
}

pub spec fn Ratio.is_in_lowest_terms(self) -> Bool {
  @bottom > 0 and gcd(magnitude(@top), @bottom) == 1
}

pub spec fn Ratio.reduced(self) -> Ratio {
  opaque

  claim if @bottom != 0 { result.equals(self) and result.is_in_lowest_terms() }

  common = gcd(magnitude(@top), magnitude(@bottom))
  signed = if @bottom < 0 { -common } else { common }
  top = divisors.cofactor(signed, @top)
  bottom = divisors.cofactor(signed, @bottom)
  proof if @bottom != 0 {
    divisors.gcd_divides_both(magnitude(@top), magnitude(@bottom))
    divisors.sign_is_ignored(common, @top)
    divisors.sign_is_ignored(common, @bottom)
    prove @top == signed * top and @bottom == signed * bottom and bottom > 0
    prove magnitude(@top) == common * magnitude(top) and magnitude(@bottom) == common * bottom
    divisors.gcd_of_multiples(magnitude(top), bottom, common)
  }

  Ratio { top, bottom }
}

pub type Fraction { pub readonly top: Whole, pub readonly bottom: Whole }
  claim @bottom.value() != 0

pub spec fn Fraction.ratio(self) -> Ratio { Ratio { top: @top.value(), bottom: @bottom.value() } }

// Says that the code's answer is the exact one, and is missing just when that is.
pub spec fn is_exactly(answer: Fraction?, exact: Ratio?) -> Bool {
  if answer is some(fraction) { exact == some(fraction.ratio()) } else { exact is none }
}

// Writes the fraction in lowest terms, as in -3/4, or as a whole number if it is one.
Fraction is Shown {
  fn text(self) -> Text {
    claim result == spelling.plain(@ratio())

    (top, bottom) = @lowest_terms()
    if bottom.equals(1) { "{top}" } else { "{top}/{bottom}" }
  }
}

pub fn of(take n: Whole) -> Fraction {
  claim result.ratio() == ratio_of((old n).value())

  Fraction { top: n, bottom: :small(1) }
}

pub fn Fraction.plus(self, other: Fraction) -> Fraction {
  claim result.ratio() == @ratio().plus(other.ratio())

  top = @top.times(other.bottom).plus(other.top.times(@bottom))
  Fraction { top, bottom: @bottom.times(other.bottom) }
}

pub fn Fraction.minus(self, other: Fraction) -> Fraction {
  claim result.ratio() == @ratio().minus(other.ratio())

  top = @top.times(other.bottom).minus(other.top.times(@bottom))
  Fraction { top, bottom: @bottom.times(other.bottom) }
}

pub fn Fraction.times(self, other: Fraction) -> Fraction {
  claim result.ratio() == @ratio().times(other.ratio())

  Fraction { top: @top.times(other.top), bottom: @bottom.times(other.bottom) }
}

// Returns none if `other` is zero.
pub fn Fraction.over(self, other: Fraction) -> Fraction? {
  claim is_exactly(result, @ratio().over(other.ratio()))

  if other.top.equals(0) { return none }
  Fraction { top: @top.times(other.bottom), bottom: @bottom.times(other.top) }
}

// Returns none if `other` is zero.
pub fn Fraction.modulo(self, other: Fraction) -> Fraction? {
  claim is_exactly(result, @ratio().modulo(other.ratio()))

  top = try @top.times(other.bottom).modulo(other.top.times(@bottom))
  Fraction { top, bottom: @bottom.times(other.bottom) }
}

pub fn Fraction.negated(self) -> Fraction {
  claim result.ratio() == @ratio().negated()

  Fraction { top: @top.negated(), bottom: @bottom }
}

pub fn Fraction.sign(self) -> Int {
  claim result == @ratio().sign()

  @top.sign() * @bottom.sign()
}

pub fn Fraction.abs(self) -> Fraction {
  if @sign() < 0 { @negated() } else { self }
}

// Returns none unless the fraction is a whole number.
pub fn Fraction.to_whole(self) -> Whole? {
  claim @ratio().to_whole() == if result is some(n) { some(n.value()) } else { none }

  division = try @top.divided_by(@bottom)
  if division.remainder.equals(0) { division.quotient } else { none }
}

// Returns none for a negative power of zero.
pub fn Fraction.raised_to(self, exponent: Whole) -> Fraction? {
  claim is_exactly(result, @ratio().raised_to(exponent.value()))

  if exponent.sign() >= 0 {
    return Fraction { top: @top.raised_to(exponent), bottom: @bottom.raised_to(exponent) }
  }

  if @top.equals(0) { return none }
  count = exponent.negated()
  Fraction { top: @bottom.raised_to(count), bottom: @top.raised_to(count) }
}

// Returns the numerator and the denominator, which is positive.
pub fn Fraction.lowest_terms(self) -> (Whole, Whole) {
  spec reduced = Ratio { top: result.0.value(), bottom: result.1.value() }
  claim reduced == @ratio().reduced()
  claim reduced.equals(@ratio()) and reduced.is_in_lowest_terms()

  common = @top.gcd(@bottom).times(:small(@bottom.sign()))
  (top, bottom) = (@top.without_factor(common), @bottom.without_factor(common))
  proof {
    divisors.divides_multiple(common.value(), top.value(), @top.value())
    divisors.divides_multiple(common.value(), bottom.value(), @bottom.value())
  }

  (top, bottom)
}
