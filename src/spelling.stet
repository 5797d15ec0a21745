// The exact text for a value in each style, which the code is proved to write, and the lemmas that
// say that a reader gets the same value back. Nothing here runs.
import ./divisors { cofactor, divides, divides_multiple }
import ./fraction { Ratio }
import ./reading { Term }
import ./units
import ./whole { gcd, magnitude, power }

pub spec fn plain(value: Ratio) -> [u8] {
  opaque
  Ratio { top, bottom } = value.reduced()
  if bottom == 1 { signed_decimal(top) } else { signed_decimal(top) + "/" + signed_decimal(bottom) }
}

pub spec fn bracketed(value: Ratio) -> [u8] {
  opaque
  if value.sign() < 0 or value.to_whole() is none { "(" + plain(value) + ")" } else { plain(value) }
}

pub spec fn places_needed(bottom: Int) -> Int? {
  decreases bottom
  claim if result is some(places) { places >= 0 }

  if bottom <= 1 { return 0 }
  common = gcd(bottom, 10)
  if common <= 1 { none } else { 1 + try places_needed(bottom / common) }
}

pub spec fn with_point(scaled: Int, places: Int) -> [u8] {
  opaque

  require places >= 0

  digits = signed_decimal(scaled).pad_start(places + 1, '0')
  point = digits.size - places
  if places == 0 { digits } else { digits[..point] + "." + digits[point..] }
}

pub spec fn as_decimal(value: Ratio, places: Int?) -> [u8]? {
  opaque
  Ratio { top, bottom } = value.reduced()
  needed = try places_needed(bottom)
  shown = places else needed
  if shown < needed { return none }
  size = with_point(cofactor(bottom, magnitude(top) * power(10, shown)), shown)
  if top < 0 { "-" + size } else { size }
}

pub spec fn unsigned_term(size: Ratio, unit: [u8]) -> [u8] {
  opaque
  if unit == "1" { return plain(size) }
  if size.top == size.bottom { return unit }

  // Only a proof's text can be too long to pass to code.
  needs_brackets = unit.size > Size.max_items() or units.starts_like_number(unit)
  bracketed(size) + if needs_brackets { "(" + unit + ")" } else { unit }
}

pub spec fn signed_term(term: Term, is_first: Bool) -> [u8] {
  if term.coefficient.sign() < 0 {
    (if is_first { "-" } else { " - " }) + unsigned_term(term.coefficient.negated(), term.unit)
  } else {
    (if is_first { "" } else { " + " }) + unsigned_term(term.coefficient, term.unit)
  }
}

pub spec fn nonzero_terms(terms: [Term]) -> [u8] {
  last = terms.last() else return []
  earlier = nonzero_terms(terms[..terms.size - 1])
  if last.coefficient.top == 0 { earlier } else { earlier + signed_term(last, earlier.size == 0) }
}

pub spec fn sum(terms: [Term]) -> [u8] {
  if nonzero_terms(terms).size == 0 { "0" } else { nonzero_terms(terms) }
}

// A plain blank reads as its exact value, in lowest terms.
pub proof fn plain_is_exact(value: Ratio) {
  require value.bottom != 0
  claim reading.signed(plain(value)) == value.reduced()
  claim reading.number(plain(value)) == value.reduced()

  Ratio { top, bottom } = value.reduced()
  above = decimal(magnitude(top))
  below = decimal(bottom)
  decimal_back(magnitude(top))
  decimal_back(bottom)
  size = if bottom == 1 { above } else { above + "/" + below }
  if bottom != 1 { fraction_reads(above, below) }
  prove reading.unsigned(size) == Ratio { top: magnitude(top), bottom }
  prove plain(value) == if top < 0 { "-" + size } else { size }
}

// So does a bracketed one.
pub proof fn bracketed_is_exact(value: Ratio) {
  require value.bottom != 0
  claim reading.number(bracketed(value)) == value.reduced()

  plain_is_exact(value)
}

// A decimal reads as its exact value, and has as many places as were asked for.
pub proof fn decimal_is_exact(value: Ratio, places: Int?) {
  require value.bottom != 0
  claim if as_decimal(value, places) is some(text) {
    reading.number(text) is some(read)
      and read.equals(value)
      and if places is some(asked) { read.bottom == power(10, asked) }
  }

  Ratio { top, bottom } = value.reduced()
  if places_needed(bottom) is some(needed) and (places else needed) >= needed {
    shown = places else needed
    scale = power(10, shown)
    enough_places(bottom, shown)
    divides_multiple(bottom, magnitude(top) * cofactor(bottom, scale), magnitude(top) * scale)
    scaled = cofactor(bottom, magnitude(top) * scale)
    power_is_positive(shown)
    point_reads(scaled, shown)
  }
}

// A decimal is only refused if it would have to be rounded: not if the value is a whole number of
// tenths, hundredths or the like, and those places are allowed.
pub proof fn exact_decimal_is_written(value: Ratio, scaled: Int, places: Int) {
  require places >= 0, value.equals(Ratio { top: scaled, bottom: power(10, places) })
  claim as_decimal(value, places) is not none and as_decimal(value, none) is not none

  Ratio { top, bottom } = value.reduced()
  scale = power(10, places)
  equals_is_transitive(value.reduced(), value, Ratio { top: scaled, bottom: scale })
  divisors.divides_scaled_gcd(magnitude(top), bottom, scale, bottom)
  enough_places(bottom, places)
}

// A sum shows each term that isn't zero, with its own unit and its exact coefficient.
pub proof fn sum_is_exact(terms: [Term]) {
  require every term in terms { term.coefficient.bottom != 0 and term.unit.size > 0 }
  claim reading.is_sum_of(sum(terms), terms)

  terms_read(terms)
}

proof fn terms_read(terms: [Term]) {
  require every term in terms { term.coefficient.bottom != 0 and term.unit.size > 0 }
  decreases terms.size

  spec text = nonzero_terms(terms)
  claim reading.lists_terms(text, terms)
  claim (text.size == 0) == every term in terms { term.coefficient.top == 0 }

  if terms.last() is some(last) {
    earlier = terms[..terms.size - 1]
    terms_read(earlier)
    if last.coefficient.top != 0 {
      at = nonzero_terms(earlier).size
      signed_term_reads(last, at == 0)
      prove text[..at] == nonzero_terms(earlier) and text[at..] == signed_term(last, at == 0)
    }
  }
}

proof fn signed_term_reads(term: Term, is_first: Bool) {
  require term.coefficient.bottom != 0, term.coefficient.top != 0, term.unit.size > 0

  spec text = signed_term(term, is_first)
  claim text.size > 0 and reading.is_term(text, term, is_first)

  size = if term.coefficient.sign() < 0 { term.coefficient.negated() } else { term.coefficient }
  unsigned_term_reads(size, term.unit)
}

proof fn unsigned_term_reads(size: Ratio, unit: [u8]) {
  require size.bottom != 0, size.sign() > 0, unit.size > 0

  spec text = unsigned_term(size, unit)
  claim text.size > 0 and reading.coefficient(text, unit) is some(read) and read.equals(size)

  plain_is_exact(size)
  if unit != "1" and size.top != size.bottom {
    number = bracketed(size)
    rest = text[number.size..]
    bracketed_ends(size, rest)
  }
}

proof fn bracketed_ends(size: Ratio, rest: [u8]) {
  require size.bottom != 0, size.sign() > 0, rest.size > 0
  require not ('0' <= rest[0] <= '9' or rest[0] == '.')

  spec number = bracketed(size)
  claim number.size > 0 and reading.number_end(number + rest) == number.size

  Ratio { top, bottom } = size.reduced()
  if size.to_whole() is some(n) {
    prove top * size.bottom == n * bottom * size.bottom
    divides_multiple(bottom, n, top)
  }
}

proof fn equals_is_transitive(a: Ratio, b: Ratio, c: Ratio) {
  require a.equals(b), b.equals(c)
  claim a.equals(c)
}

proof fn power_is_positive(places: Int) { claim power(10, places) > 0 }

proof fn enough_places(bottom: Int, places: Int) {
  require bottom >= 1, places >= 0
  decreases places
  claim divides(bottom, power(10, places))
    == (places_needed(bottom) is some(needed) and needed <= places)

  if bottom > 1 and places > 0 {
    one_place(bottom, power(10, places - 1))
    enough_places(bottom / gcd(bottom, 10), places - 1)
  }
}

proof fn one_place(bottom: Int, scale: Int) {
  require bottom >= 1

  spec common = gcd(bottom, 10)
  claim common >= 1 and bottom / common >= 1
  claim divides(bottom, 10 * scale) == divides(bottom / common, scale)

  divisors.gcd_divides_both(bottom, 10)
  rest = cofactor(common, bottom)
  if divides(rest, scale) {
    divides_multiple(bottom, cofactor(common, 10) * cofactor(rest, scale), 10 * scale)
  }

  if divides(bottom, 10 * scale) {
    divisors.divides_scaled_gcd(bottom, 10, scale, bottom)
    times = cofactor(bottom, common * scale)
    prove common * scale == common * (rest * times)
  }
}

proof fn zeros_add_nothing(zeros: [u8], digits: [u8]) {
  require every c in zeros { c == '0' }
  decreases zeros.size + digits.size
  claim value_of_digits(zeros + digits, 10) == value_of_digits(digits, 10)

  if digits.size > 0 {
    zeros_add_nothing(zeros, digits[..digits.size - 1])
  } else {
    if zeros.size > 0 { zeros_add_nothing(zeros[..zeros.size - 1], digits) }
  }
}

proof fn each_digit_is_a_char(digits: [u8]) {
  require every c in digits { '0' <= c <= '9' }
  claim digits.char_count() == digits.size

  if digits.size > 0 { each_digit_is_a_char(digits[..digits.size - 1]) }
}

proof fn point_reads(scaled: Int, places: Int) {
  require scaled >= 0, places >= 0

  spec text = with_point(scaled, places)
  claim text.size > 0 and '0' <= text[0] <= '9'
  claim reading.unsigned(text) == Ratio { top: scaled, bottom: power(10, places) }

  zeros = repeated_byte('0', places + 1 - decimal(scaled).size)
  digits = zeros + decimal(scaled)
  decimal_back(scaled)
  zeros_add_nothing(zeros, decimal(scaled))
  each_digit_is_a_char(decimal(scaled))
  prove digits == signed_decimal(scaled).pad_start(places + 1, '0') and reading.are_digits(digits)
  if places > 0 {
    before = digits[..digits.size - places]
    after = digits[digits.size - places..]
    prove text == before + "." + after and before + after == digits
    prove text.cut('/').1 is none
  }
}

proof fn fraction_reads(above: [u8], below: [u8]) {
  require reading.are_digits(above), reading.are_digits(below)
  claim reading.unsigned(above + "/" + below)
    == Ratio { top: value_of_digits(above, 10), bottom: value_of_digits(below, 10) }
}
