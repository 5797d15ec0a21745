// The text of a question or an answer, with a blank such as [[a + b]] for each value.
import scan { Scanner }
import ./formula { Expr }
import ./fraction { Fraction, ratio_of }
import ./meaning
import ./reading { Term }
import ./spelling
import ./styles
import ./syntax
import ./units
import ./variable { Variable }

type Unit = Text where it.size > 0

type Blank =
  | plain(Expr)
  | bracketed(Expr)
  | decimal(Expr, places: Size?)
  | terms(List<(Expr, Unit)>)

type Piece = text(Text) | blank(Blank, line: Int, column: Int)

pub type Wording { pieces: List<Piece> = [] }

pub table Problem | message: Str {
  no_value        | "this blank has no value"
  needs_rounding  | "this decimal would have to be rounded"
}

// The blank at this place in the template can't show some combination's value.
pub data Unfillable { line: Int, column: Int, problem: Problem }

pub fn Wording.new() -> Wording { Wording {} }

pub fn Wording.is_empty(self) -> Bool { @pieces.is_empty() }

// Adds the rest of the input as a line of its own.
pub fn Wording.read_line(edit self, edit input: Scanner, line: Int, variables: [Variable]) {
  if not @is_empty() { @pieces.push(:text("\n")) }
  _ = input.eat(" ")
  loop {
    @pieces.push(:text(input.eat_until_text("[[")))
    if input.is_at_end() { return }

    // In an interval such as [[[a]], [[b]]], the outer brackets are text.
    while input.rest.starts_with("[[[") and input.eat("[") { @pieces.push(:text("[")) }
    column = scan.position(input.text, input.offset()).column
    input.expect_token("[[")
    @pieces.push(:blank(read_blank(edit input, variables), line, column))
    input.expect_token("]]")
  }
}

fn read_blank(edit input: Scanner, variables: [Variable]) -> Blank {
  var exprs: List<Expr> = [syntax.read_expr(edit input, variables)]
  while input.eat_token(",") { exprs.push(syntax.read_expr(edit input, variables)) }
  has_style = input.eat_token(":")
  if has_style and input.eat_keyword("terms", syntax.name_bytes) {
    return read_terms(edit input, exprs)
  }

  [expr] = exprs else fail input.error("expected `: terms` after a list of values")
  if not has_style { return :plain(expr) }
  if input.eat_keyword("bracketed", syntax.name_bytes) { return :bracketed(expr) }
  if not input.eat_keyword("decimal", syntax.name_bytes) {
    fail input.error("expected bracketed, decimal or terms")
  }

  digits = input.eat_word(syntax.digits)
  if digits.is_empty() { return :decimal(expr, places: none) }
  if digits.to_int() is some(number) and u8.of(number) is some(places) {
    return :decimal(expr, places: Size(places))
  }

  fail input.error("a decimal can be padded to at most 255 places")
}

fn read_terms(edit input: Scanner, coefficients: [Expr]) -> Blank {
  var written: List<Text> = [units.read(edit input)]
  while input.eat(",") { written.push(units.read(edit input)) }
  if written.size != coefficients.size or written.any(unit => unit.is_empty()) {
    fail input.error("expected a unit for each value, such as x, or 1 for a constant")
  }

  :terms(
    List.filled_by(written.size, i => (coefficients[i], Unit(units.as_one_factor(written[i]))))
  )
}

spec fn exact_terms(terms: [(Expr, Unit)], values: [Int]) -> [Term]? {
  if any term in terms { meaning.value(term.0, values) is none } { return none }
  terms.map(term => Term {
    coefficient: meaning.value(term.0, values) else ratio_of(0),
    unit: term.1.bytes,
  })
}

// Whether a reader would take this text for the blank's exact value.
spec fn Blank.is_shown_by(self, text: [u8], values: [Int]) -> Bool {
  match self {
    :plain(expr) | :bracketed(expr) | :decimal(expr, _) => meaning.value(expr, values)
        is some(exact)
      and reading.number(text) is some(read)
      and read.equals(exact)
    :terms(terms) => exact_terms(terms, values) is some(exact) and reading.is_sum_of(text, exact)
  }
}

spec fn Blank.text_for(self, values: [Int]) -> [u8]? {
  opaque
  match self {
    :plain(expr) => spelling.plain(try meaning.value(expr, values))
    :bracketed(expr) => spelling.bracketed(try meaning.value(expr, values))
    :decimal(expr, places) => spelling.as_decimal(try meaning.value(expr, values), places)
    :terms(terms) => spelling.sum(try exact_terms(terms, values))
  }
}

// A blank of any style shows the exact value that its expressions have for this combination.
pub proof fn blank_is_exact(blank: Blank, values: [Int]) {
  claim if blank.text_for(values) is some(text) { blank.is_shown_by(text, values) }

  match blank {
    :plain(expr) | :bracketed(expr) => if meaning.value(expr, values) is some(exact) {
      spelling.plain_is_exact(exact)
      spelling.bracketed_is_exact(exact)
    }
    :decimal(expr, places) => if meaning.value(expr, values) is some(exact) {
      spelling.decimal_is_exact(exact, places)
    }
    :terms(terms) => if exact_terms(terms, values) is some(exact) { spelling.sum_is_exact(exact) }
  }
}

spec fn joined(pieces: [Piece], values: [Int]) -> [u8]? {
  last = pieces.last() else return some([])
  earlier = try joined(pieces[..pieces.size - 1], values)
  match last {
    :text(text) => earlier + text.bytes
    :blank(blank, _, _) => earlier + try blank.text_for(values)
  }
}

// The author's text with each blank filled in, or none if one of them can't be.
pub spec fn Wording.text_for(self, values: [Int]) -> [u8]? { joined(@pieces, values) }

fn value_of(expr: Expr, values: [Int]) -> Fraction {
  expr.evaluate(values) else fail Problem.no_value
}

fn Blank.fill(self, values: [Int]) -> Text {
  claim if succeeds { @text_for(values) == result.bytes } else { @text_for(values) is none }

  match self {
    :plain(expr) => "{value_of(expr, values)}"
    :bracketed(expr) => styles.bracketed(value_of(expr, values))
    :decimal(expr, places) =>
      styles.decimal(value_of(expr, values), places) else fail Problem.needs_rounding
    :terms(terms) => {
      worked_out: List<(Fraction, Text)> =
        terms.map(((expr, unit)) => (value_of(expr, values), Text(unit)))
      prove exact_terms(terms, values) == styles.exact_terms(worked_out)
      styles.sum_of_terms(worked_out)
    }
  }
}

pub fn Wording.fill(self, values: [Int]) -> Text {
  claim if succeeds { @text_for(values) == result.bytes } else { @text_for(values) is none }

  var filled = ""
  for at, piece in @pieces {
    // What has been written is the earlier pieces, filled in.
    invariant joined(@pieces[..at], values) == filled.bytes

    proof one_gap_spoils_all(@pieces, at + 1, values)
    match piece {
      :text(text) => filled.add(text)
      :blank(blank, line, column) =>
        filled.add(blank.fill(values) catch problem { fail Unfillable { line, column, problem } })
    }
  }

  filled
}

proof fn one_gap_spoils_all(pieces: [Piece], count: Int, values: [Int]) {
  require 0 <= count <= pieces.size
  claim if joined(pieces[..count], values) is none { joined(pieces, values) is none }

  if count < pieces.size { one_gap_spoils_all(pieces[..pieces.size - 1], count, values) }
}
