// What a person takes a written number to mean. It doesn't depend on how this program writes one,
// so spelling.stet can prove that nothing is lost on the way. Nothing here runs.
import ./fraction { Ratio, ratio_of }
import ./whole

pub spec fn are_digits(text: [u8]) -> Bool {
  text.size > 0 and every c in text { '0' <= c <= '9' }
}

pub spec fn digits(text: [u8]) -> Int? {
  if are_digits(text) { value_of_digits(text, 10) } else { none }
}

// Reads 3, 3/4 or 0.75.
pub spec fn unsigned(text: [u8]) -> Ratio? {
  opaque
  if text.cut('/') is (top, some(bottom)) {
    return Ratio { top: try digits(top), bottom: try digits(bottom) }
  }

  if text.cut('.') is (before, some(after)) and are_digits(before) and are_digits(after) {
    return Ratio { top: try digits(before + after), bottom: whole.power(10, after.size) }
  }

  ratio_of(try digits(text))
}

pub spec fn signed(text: [u8]) -> Ratio? {
  if text.first() == '-' { (try unsigned(text[1..])).negated() } else { unsigned(text) }
}

// Reads any of those, perhaps in brackets.
pub spec fn number(text: [u8]) -> Ratio? {
  if text.size >= 2 and text[0] == '(' and text[text.size - 1] == ')' {
    signed(text[1..text.size - 1])
  } else {
    signed(text)
  }
}
