// The unit of a term is the author's own text, such as x^2. This module tells when it needs
// brackets. A needless pair only looks untidy, but a missing one changes the value.
import unicode

// Symbols beyond ASCII that can be part of a product. Any other may join two terms.
const factor_symbols = "×·⋅∙∗÷\u{2044}\u{2215}√∛∜∂∇∆∞∫∑∏∠⁺⁻₊₋"

const latex_signs: List<Text> = ["pm", "mp"]
const latex_fractions: List<Text> = ["frac", "dfrac", "tfrac", "cfrac", "sfrac", "nicefrac"]
const letters = ascii_set_where(c => c.is_letter())

// Pasted text may have a no-break space, or one with no width.
pub fn trimmed(unit: Str) -> Str {
  unicode.trim_where(unit, c => c.is_space() or unicode.is_default_ignorable(c))
}

// In LaTeX, the braces that open a group can't be seen.
fn visible_start(unit: [u8]) -> Size { unit.skip(0, "\{") }

fn starts_with_command(text: [u8], names: [Text]) -> Bool {
  text.strip_prefix(`\`) is some(rest) and names.any(name => name == rest[..rest.skip(0, letters)])
}

fn is_sign(c: Char) -> Bool {
  if Int(c) < 128 { return c is '+' | '-' }
  unicode.category(c) is :dash_punctuation | :math_symbol and not factor_symbols.contains("{c}")
}

// Writes each pair of brackets as ( with nothing in it, and each sign as +, but not an exponent's.
fn outline(unit: Str) -> Text {
  var outer = "", depth = 0
  for (at, c) in unicode.char_indices(unit) {
    if c is '(' | '[' | '{' {
      if depth == 0 { outer.push('(') }
      depth += 1
    } else if c is ')' | ']' | '}' {
      depth = max(depth - 1, 0)  // It may close a group that can't be seen.
    } else if depth == 0 {
      is_signed = is_sign(c) or starts_with_command(unit[at..], latex_signs)
      outer.push_char(if is_signed { '+' } else { c })
    }
  }

  outer.replace("^+", "^")
}

// A bar may stand alone, as in |0⟩ + |1⟩. So a pair only counts as brackets if the unit ends there,
// or a power follows.
fn has_loose_sign(unit: Str) -> Bool {
  parts = outline(unit[visible_start(unit)..]).split('|').list()
  for at, part in parts {
    is_between_bars = at % 2 == 1
      and parts.get(at + 1) is some(next)
      and (next.starts_with("^") or (next.is_empty() and at + 2 == parts.size))
    if part.has('+') and not is_between_bars { return true }
  }

  false
}

// Brackets a unit such as x + 1, of which a coefficient or a minus sign would only reach a part.
pub fn as_one_factor(unit: Str) -> Text {
  if has_loose_sign(unit) { "({unit})" } else { unit }
}

// Whether a number in front would run into the unit, as 2 does into 10^x or ½x.
pub fn starts_like_number(unit: [u8]) -> Bool {
  claim if unit.first() is some('0'..='9' | '.') { result }

  visible = unit[visible_start(unit)..]
  visible.first() is some('0'..='9' | '.')
    or starts_with_command(visible, latex_fractions)
    or (visible.decode_char(0) is some((c, _))
      and unicode.category(c) is :decimal_number | :other_number)
}
