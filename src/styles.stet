// The ways to write a value in a question or an answer. None of them rounds.
import ./divisors
import ./fraction { Fraction }
import ./reading { Term }
import ./spelling
import ./units
import ./whole { Whole, magnitude }

// Brackets a negative number or a fraction, so that it can follow an operator.
pub fn bracketed(value: Fraction) -> Text {
  claim result == spelling.bracketed(value.ratio())

  if value.sign() < 0 or value.to_whole() is none { "({value})" } else { "{value}" }
}

// Each place takes a 2, a 5 or both out of the denominator. Returns none if that doesn't reach 1.
fn places_needed(bottom: Whole) -> Size? {
  proved require bottom.value() >= 1
  claim result == spelling.places_needed(bottom.value())

  var rest = bottom, needed: Size = 0
  while not rest.equals(1) {
    invariant rest.value() >= 1
    invariant spelling.places_needed(bottom.value())
      == if spelling.places_needed(rest.value()) is some(more) { some(needed + more) } else { none }

    common = rest.gcd(:small(10))
    if common.equals(1) { return none }
    proof divisors.gcd_divides_both(rest.value(), 10)
    rest = rest.without_factor(common)
    needed += 1
  }

  needed
}

// Uses as few places as it can, unless they're given. Returns none if it would have to round.
pub fn decimal(value: Fraction, places: Size? = none) -> Text? {
  claim result == spelling.as_decimal(value.ratio(), places)

  (top, bottom) = value.lowest_terms()
  needed = try places_needed(bottom)
  shown = places else needed
  if shown < needed { return none }
  scaled = top.abs().times(Whole.small(10).raised_to(:small(shown))).without_factor(bottom)
  proof divisors.divides_multiple(
    bottom.value(),
    scaled.value(),
    magnitude(top.value()) * whole.power(10, shown),
  )
  size = with_point(scaled, shown)
  if top.sign() < 0 { "-" + size } else { size }
}

// Writes a count of tenths, hundredths or the like.
fn with_point(scaled: Whole, places: Size) -> Text {
  proved require scaled.value() >= 0
  claim result == spelling.with_point(scaled.value(), places)

  digits = "{scaled}".pad_start(places + 1, '0')
  point = digits.size - places
  if places == 0 { digits } else { "{digits[..point]}.{digits[point..]}" }
}

// Without brackets, 2 times 10^x would read as 210^x.
fn after_number(unit: Str) -> Text {
  if units.starts_like_number(unit) { "({unit})" } else { unit }
}

fn unsigned_term(size: Fraction, unit: Str) -> Text {
  claim result == spelling.unsigned_term(size.ratio(), unit.bytes)

  if unit == "1" { return "{size}" }
  if size.top.minus(size.bottom).equals(0) { unit } else { bracketed(size) + after_number(unit) }
}

pub spec fn exact_terms(terms: [(Fraction, Text)]) -> [Term] {
  terms.map(term => Term { coefficient: term.0.ratio(), unit: term.1.bytes })
}

// Writes a sum such as 2x^2 - x + 3, from each term's coefficient and unit. A constant's unit is 1.
pub fn sum_of_terms(terms: [(Fraction, Text)]) -> Text {
  claim result == spelling.sum(exact_terms(terms))

  var text = ""
  for at, (coefficient, unit) in terms {
    invariant text == spelling.nonzero_terms(exact_terms(terms)[..at])

    if coefficient.sign() == 0 { continue }
    is_negative = coefficient.sign() < 0
    if not text.is_empty() {
      text.add(if is_negative { " - " } else { " + " })
    } else if is_negative {
      text.add("-")
    }

    text.add(unsigned_term(coefficient.abs(), unit))
  }

  if text.is_empty() { "0" } else { text }
}
