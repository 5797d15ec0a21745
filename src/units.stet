// The unit of a term is the author's own text, such as x^2. This module reads one, and tells when
// it needs brackets. A needless pair only looks untidy, but a missing one changes the value.
import scan { Scanner }
import unicode

// Symbols beyond ASCII that can be part of a product. Any other may join two terms.
const factor_symbols = "×·⋅∙∗÷\u{2044}\u{2215}√∛∜∂∇∆∞∫∑∏∠⁺⁻₊₋"

const latex_signs: List<Text> = ["pm", "mp"]
const latex_fractions: List<Text> = ["frac", "dfrac", "tfrac", "cfrac", "sfrac", "nicefrac"]
const latex_roots: List<Text> = ["sqrt"]
const letters = ascii_set_where(c => c.is_letter())

// Brackets of any kind make a pair, as they do in the interval (0, 1].
table depth_change(c: Char) -> Int {
  '(' or '[' or '{' => 1
  ')' or ']' or '}' => -1
  _                 => 0
}

// Reads up to the comma or the ]] that's outside the unit's own brackets.
pub fn read(edit input: Scanner) -> Text {
  start = input.offset()
  var depth = 0
  while depth > 0 or not (input.rest.starts_with(",") or input.rest.starts_with("]]")) {
    depth += depth_change(input.peek() else break)
    if depth < 0 { break }
    _ = input.next()
  }

  if depth != 0 { fail input.error("a unit's brackets have to pair up") }

  // Pasted text may have a no-break space, or one with no width.
  unicode.trim_where(input.text_since(start), c => c.is_space() or unicode.is_default_ignorable(c))
}

// In LaTeX, the braces that open a group can't be seen.
fn visible_start(unit: [u8]) -> Size { unit.skip(0, "\{") }

fn starts_with_command(text: [u8], names: [Text]) -> Bool {
  text.strip_prefix(`\`) is some(rest) and names.any(name => name == rest[..rest.skip(0, letters)])
}

fn is_sign(c: Char) -> Bool {
  if Int(c) < 128 { return c is '+' | '-' }
  unicode.category(c) is :dash_punctuation | :math_symbol and not factor_symbols.contains("{c}")
}

// Reads a command such as \frac or \{, or else one character.
fn eat_latex_token(edit input: Scanner) -> Str {
  start = input.offset()
  if not input.eat(`\`) or input.eat_while(letters).is_empty() { _ = input.next() }
  input.text_since(start)
}

// Skips this opening bracket, if it's next, and all that follows up to the end of its pair.
fn skip_pair(edit input: Scanner, opening: Str) -> Bool {
  if not input.eat(opening) { return false }
  var depth = 1
  while depth > 0 and input.next() is some(c) { depth += depth_change(c) }
  true
}

// How many arguments are set apart by the command that this text starts with.
fn argument_count(text: Str) -> Int {
  if starts_with_command(text, latex_fractions) { return 2 }
  if starts_with_command(text, latex_roots) { 1 } else { 0 }
}

// Leaves out the arguments that are in braces. One that isn't, as in \frac12, is a single token.
fn eat_arguments(edit input: Scanner, count: Int) -> Text {
  _ = input.skip_to_token()
  _ = skip_pair(edit input, "[")  // This is an option, as in \sqrt[3]{x}.
  var bare = ""
  for _ in 0..count {
    _ = input.skip_to_token()
    if argument_count(input.rest) > 0 { break }  // In \sqrt\frac{a}{b}, the braces are \frac's.
    if not skip_pair(edit input, `{`) { bare.add(eat_latex_token(edit input)) }
  }

  bare
}

// LaTeX doesn't show a group's braces, so this writes them as spaces. It leaves out all of a group
// that's set apart in another way: after ^ or _, under a root or in a fraction.
fn without_groups(unit: Str) -> Text {
  var input = scan.new(unit), text = "", open_groups = 0
  while not input.is_at_end() {
    match eat_latex_token(edit input) {
      `{` => {
        open_groups += 1
        text.add(" ")
      }
      `}` if open_groups > 0 => {
        open_groups -= 1
        text.add(" ")
      }
      token if token is "^" | "_" => {
        text.add(token)
        if skip_pair(edit input, `{`) { text.add(" ") }
      }
      token if argument_count(token) > 0 =>
        text.add("{token} {eat_arguments(edit input, argument_count(token))}")
      token => text.add(token)
    }
  }

  text
}

// Leaves out what follows each opening bracket, up to the end of its pair. Writes each sign as +,
// unless it's an exponent's.
fn outline(unit: Str) -> Text {
  var outer = "", depth = 0
  for (at, c) in unicode.char_indices(unit) {
    if depth == 0 {
      is_signed = is_sign(c) or starts_with_command(unit[at..], latex_signs)
      outer.push_char(if is_signed { '+' } else { c })
    }

    depth = max(depth + depth_change(c), 0)  // In \mathbf{x), the opening is gone.
  }

  outer.replace("^+", "^")
}

// A bar may stand alone, as in |0⟩ + |1⟩. So a pair only counts as brackets if the unit ends there,
// or a power follows.
fn has_loose_sign(unit: Str) -> Bool {
  parts = outline(without_groups(unit)).split('|').list()
  for at, part in parts {
    is_between_bars = at % 2 == 1
      and parts.get(at + 1) is some(next)
      and (next.starts_with("^") or (next.is_empty() and at + 2 == parts.size))
    if part.has('+') and not is_between_bars { return true }
  }

  false
}

// Brackets a unit such as x + 1, of which a coefficient or a minus sign would only reach a part.
pub fn as_one_factor(unit: Str) -> Text {
  if has_loose_sign(unit) { "({unit})" } else { unit }
}

// Whether a number in front would run into the unit, as 2 does into 10^x or ½x.
pub fn starts_like_number(unit: [u8]) -> Bool {
  claim if unit.first() is some('0'..='9' | '.') { result }

  visible = unit[visible_start(unit)..]
  visible.first() is some('0'..='9' | '.')
    or starts_with_command(visible, latex_fractions)
    or (visible.decode_char(0) is some((c, _))
      and unicode.category(c) is :decimal_number | :other_number)
}
