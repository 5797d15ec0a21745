// The ways to write a value in a question or an answer. None of them rounds.
import ./fraction { Fraction }
import ./spelling

// Brackets a negative number or a fraction, so that it can follow an operator.
pub fn bracketed(value: Fraction) -> Text {
  claim result == spelling.bracketed(value.ratio())

  if value.sign() < 0 or value.to_whole() is none { "({value})" } else { "{value}" }
}

// Uses as few places as it can, unless they're given. Returns none if it would have to round.
pub fn decimal(value: Fraction, places: Size? = none) -> Text? {
  (top, bottom) = value.abs().lowest_terms()

  // Each place takes a 2, a 5 or both out of the denominator.
  var scaled = top, rest = bottom, needed: Size = 0
  while not rest.equals(1) {
    common = rest.gcd(:small(10))
    if common.equals(1) { return none }
    scaled = scaled.times(:small(10)).without_factor(common)
    rest = rest.without_factor(common)
    needed += 1
  }

  shown = places else needed
  if shown < needed { return none }
  digits = ("{scaled}" + "0".repeat(shown - needed)).pad_start(shown + 1, '0')
  point = digits.size - shown
  sign = if value.sign() < 0 { "-" } else { "" }
  if shown == 0 { sign + digits } else { "{sign}{digits[..point]}.{digits[point..]}" }
}

// Brackets a unit such as x + 1, of which a coefficient or a minus sign would only reach a part.
pub fn as_one_factor(unit: Str) -> Text {
  var depth = 0, is_between_bars = false, is_exponent = false
  for c in unit.chars {
    match c {
      '(' | '[' | '{' => depth += 1
      ')' | ']' | '}' => depth -= 1
      '|' => is_between_bars = not is_between_bars
      '+' | '-' | '−' | '±' if depth <= 0 and not is_between_bars and not is_exponent =>
        return "({unit})"
      else => {}
    }

    is_exponent = c == '^'
  }

  unit
}

// Without brackets, 2 times 10^x would read as 210^x.
fn after_number(unit: Str) -> Text {
  if unit.get(0) is some('0'..='9' | '.') { "({unit})" } else { unit }
}

// Writes a sum such as 2x^2 - x + 3, from each term's coefficient and unit. A constant's unit is 1.
pub fn sum_of_terms(terms: [(Fraction, Text)]) -> Text {
  var text = ""
  for (coefficient, unit) in terms {
    if coefficient.sign() == 0 { continue }
    is_negative = coefficient.sign() < 0
    if not text.is_empty() {
      text.add(if is_negative { " - " } else { " + " })
    } else if is_negative {
      text.add("-")
    }

    size = coefficient.abs()
    if unit == "1" {
      text.add("{size}")
    } else {
      text.add(if "{size}" == "1" { unit } else { bracketed(size) + after_number(unit) })
    }
  }

  if text.is_empty() { "0" } else { text }
}
