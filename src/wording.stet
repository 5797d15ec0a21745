// The text of a question or an answer, with a blank such as [[a + b]] for each value.
import scan { Scanner }
import ./formula { Expr }
import ./fraction { Fraction }
import ./styles
import ./syntax
import ./variable { Variable }

type Blank =
  | plain(Expr)
  | bracketed(Expr)
  | decimal(Expr, places: Size?)
  | terms(List<(Expr, Text)>)

type Piece = text(Text) | blank(Blank, line: Int, column: Int)

pub type Wording { pieces: List<Piece> = [] }

pub table Problem | message: Str {
  no_value        | "this blank has no value"
  needs_rounding  | "this decimal would have to be rounded"
}

// The blank at this place in the template can't show some combination's value.
pub data Unfillable { line: Int, column: Int, problem: Problem }

pub fn Wording.new() -> Wording { Wording {} }

pub fn Wording.is_empty(self) -> Bool { @pieces.is_empty() }

// Adds the rest of the input as a line of its own.
pub fn Wording.read_line(edit self, edit input: Scanner, line: Int, variables: [Variable]) {
  if not @is_empty() { @pieces.push(:text("\n")) }
  _ = input.eat(" ")
  loop {
    @pieces.push(:text(input.eat_until_text("[[")))
    if input.is_at_end() { return }

    // In an interval such as [[[a]], [[b]]], the outer brackets are text.
    while input.rest.starts_with("[[[") and input.eat("[") { @pieces.push(:text("[")) }
    column = scan.position(input.text, input.offset()).column
    input.expect_token("[[")
    @pieces.push(:blank(read_blank(edit input, variables), line, column))
    input.expect_token("]]")
  }
}

fn read_blank(edit input: Scanner, variables: [Variable]) -> Blank {
  var exprs: List<Expr> = [syntax.read_expr(edit input, variables)]
  while input.eat_token(",") { exprs.push(syntax.read_expr(edit input, variables)) }
  has_style = input.eat_token(":")
  if has_style and input.eat_keyword("terms", syntax.name_bytes) {
    return read_terms(edit input, exprs)
  }

  [expr] = exprs else fail input.error("expected `: terms` after a list of values")
  if not has_style { return :plain(expr) }
  if input.eat_keyword("bracketed", syntax.name_bytes) { return :bracketed(expr) }
  if not input.eat_keyword("decimal", syntax.name_bytes) {
    fail input.error("expected bracketed, decimal or terms")
  }

  digits = input.eat_word(syntax.digits)
  if digits.is_empty() { return :decimal(expr, places: none) }
  if digits.to_int() is some(number) and u8.of(number) is some(places) {
    return :decimal(expr, places: Size(places))
  }

  fail input.error("a decimal can be padded to at most 255 places")
}

fn read_terms(edit input: Scanner, coefficients: [Expr]) -> Blank {
  units = input.eat_until_text("]]").split(',').map(unit => unit.trim())
  if units.size != coefficients.size or units.any(unit => unit.is_empty()) {
    fail input.error("expected a unit for each value, such as x, or 1 for a constant")
  }

  :terms(List.filled_by(units.size, i => (coefficients[i], styles.as_one_factor(units[i]))))
}

fn value_of(expr: Expr, values: [Int]) -> Fraction {
  expr.evaluate(values) else fail Problem.no_value
}

fn Blank.fill(self, values: [Int]) -> Text {
  match self {
    :plain(expr) => "{value_of(expr, values)}"
    :bracketed(expr) => styles.bracketed(value_of(expr, values))
    :decimal(expr, places) =>
      styles.decimal(value_of(expr, values), places) else fail Problem.needs_rounding
    :terms(terms) =>
      styles.sum_of_terms(terms.map(((expr, unit)) => (value_of(expr, values), unit)))
  }
}

pub fn Wording.fill(self, values: [Int]) -> Text {
  var filled = ""
  for piece in @pieces {
    match piece {
      :text(text) => filled.add(text)
      :blank(blank, line, column) =>
        filled.add(blank.fill(values) catch problem { fail Unfillable { line, column, problem } })
    }
  }

  filled
}
