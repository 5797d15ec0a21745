// What a person takes a written number to mean. It doesn't depend on how this program writes one,
// so spelling.stet can prove that nothing is lost on the way. Nothing here runs.
import ./fraction { Ratio, ratio_of }
import ./whole

pub spec fn are_digits(text: [u8]) -> Bool {
  text.size > 0 and every c in text { '0' <= c <= '9' }
}

pub spec fn digits(text: [u8]) -> Int? {
  if are_digits(text) { value_of_digits(text, 10) } else { none }
}

// Reads 3, 3/4 or 0.75.
pub spec fn unsigned(text: [u8]) -> Ratio? {
  opaque
  if text.cut('/') is (top, some(bottom)) {
    return Ratio { top: try digits(top), bottom: try digits(bottom) }
  }

  if text.cut('.') is (before, some(after)) and are_digits(before) and are_digits(after) {
    return Ratio { top: try digits(before + after), bottom: whole.power(10, after.size) }
  }

  ratio_of(try digits(text))
}

pub spec fn signed(text: [u8]) -> Ratio? {
  if text.first() == '-' { (try unsigned(text[1..])).negated() } else { unsigned(text) }
}

// Reads any of those, perhaps in brackets.
pub spec fn number(text: [u8]) -> Ratio? {
  if text.size >= 2 and text[0] == '(' and text[text.size - 1] == ')' {
    signed(text[1..text.size - 1])
  } else {
    signed(text)
  }
}

// A constant's unit is 1. Any other is the author's own text, which is taken to be one factor.
pub spec data Term { coefficient: Ratio, unit: List<u8> }

// A number in front of a unit runs to its closing bracket, or else as far as digits and points go.
pub spec fn number_end(text: [u8]) -> Int? {
  claim if result is some(end) { 0 <= end <= text.size }

  if text.first() == '(' { return 1 + try text.find(')') }
  text.find_where(c => not ('0' <= c <= '9' or c == '.'))
}

// How many of the unit a term such as x, 2x, (1/2)x or 2(10^x) stands for.
pub spec fn coefficient(text: [u8], unit: [u8]) -> Ratio? {
  opaque
  if unit == "1" { return number(text) }
  if text == unit { return ratio_of(1) }
  end = try number_end(text)
  if text[end..] == unit or text[end..] == "(" + unit + ")" { number(text[..end]) } else { none }
}

spec fn follows_sign(text: [u8], sign: [u8], size: Ratio, unit: [u8]) -> Bool {
  text.starts_with(sign)
    and coefficient(text[sign.size..], unit) is some(read)
    and read.equals(size)
}

pub spec fn is_term(text: [u8], term: Term, is_first: Bool) -> Bool {
  opaque
  follows_sign(text, if is_first { "" } else { " + " }, term.coefficient, term.unit)
    or follows_sign(text, if is_first { "-" } else { " - " }, term.coefficient.negated(), term.unit)
}

// The text is each of the terms that isn't zero, in order, and nothing else.
pub spec fn lists_terms(text: [u8], terms: [Term]) -> Bool {
  decreases terms.size

  last = terms.last() else return text.size == 0
  earlier = terms[..terms.size - 1]
  if last.coefficient.top == 0 { return lists_terms(text, earlier) }
  any at in 0..text.size {
    lists_terms(text[..at], earlier) and is_term(text[at..], last, at == 0)
  }
}

pub spec fn is_sum_of(text: [u8], terms: [Term]) -> Bool {
  if every term in terms { term.coefficient.top == 0 } {
    text == "0"
  } else {
    lists_terms(text, terms)
  }
}
