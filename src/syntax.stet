// Reads the expressions and conditions on one line of a template.
import scan { Scanner }
import ./formula { Condition, Expr, Operator, Relation }
import ./growth
import ./meaning
import ./variable { Variable }
import ./whole { Whole }

pub const digits = ascii_set("0123456789")
pub const name_bytes = ascii_set_where(c => c.is_letter() or c.is_digit() or c == '_')

pub const reserved_words: List<Text> = [
  "abs", "and", "answer", "gcd", "in", "lcm", "max", "min", "mod", "not", "or", "question",
  "require", "whole",
]

// An opening bracket doesn't say which of these follows, so one grammar reads both.
type Phrase = number(Expr) | truth(Condition)

pub fn read_expr(edit input: Scanner, variables: [Variable]) -> Expr {
  check_length(edit input)
  read_operand(edit input, variables)
}

pub fn read_condition(edit input: Scanner, variables: [Variable]) -> Condition {
  check_length(edit input)
  as_condition(read_or(edit input, variables), input)
}

// Each link of a + a + … makes the tree deeper, without any brackets for `max_depth` to count. The
// stack holds a tree of this size, and solving it takes seconds at most.
const max_formula_words = 10_000

const word_bytes = ascii_set_where(c => name_bytes.has(c) or c == '.')
const formula_ends = ascii_set("#:]")

fn check_length(edit input: Scanner) {
  _ = input.skip_to_token()
  var formula = scan.new(input.rest), count = 0
  while formula.peek_byte() is some(next) and not formula_ends.has(next) {
    if formula.eat_while(word_bytes).is_empty() { _ = formula.next() } else { count += 1 }
  }

  if count > max_formula_words {
    fail input.error("a formula can have at most 10,000 numbers and words")
  }
}

fn read_operand(edit input: Scanner, variables: [Variable]) -> Expr {
  as_expr(read_sum(edit input, variables), input)
}

fn as_expr(take phrase: Phrase, input: Scanner) -> Expr {
  :number(expr) = take phrase else fail input.error("a condition can't be used as a number")
  expr
}

fn as_condition(take phrase: Phrase, input: Scanner) -> Condition {
  :truth(condition) = take phrase else fail input.error("expected a comparison, such as = or <")
  condition
}

fn read_or(edit input: Scanner, variables: [Variable]) -> Phrase {
  var phrase = read_and(edit input, variables)
  loop {
    before = input
    if not input.eat_keyword("or", name_bytes) { return phrase }
    left = as_condition(phrase, before)
    phrase = :truth(:either(left, as_condition(read_and(edit input, variables), input)))
  }
}

fn read_and(edit input: Scanner, variables: [Variable]) -> Phrase {
  var phrase = read_not(edit input, variables)
  loop {
    before = input
    if not input.eat_keyword("and", name_bytes) { return phrase }
    left = as_condition(phrase, before)
    phrase = :truth(:both(left, as_condition(read_not(edit input, variables), input)))
  }
}

fn read_not(edit input: Scanner, variables: [Variable]) -> Phrase {
  max_depth 200

  if not input.eat_keyword("not", name_bytes) { return read_comparison(edit input, variables) }
  :truth(:opposite(as_condition(read_not(edit input, variables), input)))
}

fn eat_relation(edit input: Scanner) -> Relation? {
  for relation in Relation.all {
    if input.eat_token(relation.symbol) { return relation }
  }

  none
}

// A relation in a chain, and the expression after it.
data Link { relation: Relation, right: Expr }

// What the link at this position says of its two neighbors.
spec fn link_truth(first: Expr, links: [Link], at: Int, values: [Int]) -> Bool? {
  link = try links.get(at)
  left = if at == 0 { first } else { links[at - 1].right }
  meaning.truth(:compare(link.relation, left, link.right), values)
}

// The condition is true if each of the first `count` links is, and false if any of them is false.
spec fn means_chain(condition: Condition, first: Expr, links: [Link], count: Int) -> Bool {
  every values: List<Int> {
    truth = meaning.truth(condition, values)
    (truth == true) == (every at in 0..count { link_truth(first, links, at, values) == true })
      and (truth == false) == (any at in 0..count { link_truth(first, links, at, values) == false })
  }
}

// Turns `a < b < c` into `a < b and b < c`.
fn chain_of(first: Expr, links: [Link]) -> Condition {
  require links.size > 0
  claim means_chain(result, first, links, links.size)

  var chain = Condition.compare(links[0].relation, first, links[0].right)
  for at in 1..links.size {
    chain = :both(chain, :compare(links[at].relation, links[at - 1].right, links[at].right))
  }

  chain
}

fn read_comparison(edit input: Scanner, variables: [Variable]) -> Phrase {
  first = read_sum(edit input, variables)
  relation = eat_relation(edit input) else return first
  left = as_expr(first, input)
  var links: List<Link> = [Link { relation, right: read_operand(edit input, variables) }]
  while eat_relation(edit input) is some(next) {
    // An author who writes `a != b != c` is likely to mean that a differs from c too.
    if relation == :unequal or next == :unequal {
      fail input.error("!= can't be part of a chain: compare each pair, and join them by `and`")
    }

    links.push(Link { relation: next, right: read_operand(edit input, variables) })
  }

  :truth(chain_of(left, links))
}

fn read_sum(edit input: Scanner, variables: [Variable]) -> Phrase {
  var phrase = read_product(edit input, variables)
  loop {
    operator: Operator = if input.eat_token("+") {
      :add
    } else if input.eat_token("-") {
      :subtract
    } else {
      return phrase
    }

    left = as_expr(phrase, input)
    phrase = :number(:binary(operator, left, as_expr(read_product(edit input, variables), input)))
  }
}

fn eat_product_operator(edit input: Scanner) -> Operator? {
  if input.eat_token("*") { return :multiply }
  if input.eat_token("/") { return :divide }
  if input.eat_keyword("mod", name_bytes) { :mod } else { none }
}

fn read_product(edit input: Scanner, variables: [Variable]) -> Phrase {
  var phrase = read_factor(edit input, variables)
  while eat_product_operator(edit input) is some(operator) {
    left = as_expr(phrase, input)
    phrase = :number(:binary(operator, left, as_expr(read_factor(edit input, variables), input)))
  }

  phrase
}

// As in algebra, -a^2 is -(a^2), and a^b^c is a^(b^c).
fn read_factor(edit input: Scanner, variables: [Variable]) -> Phrase {
  max_depth 200

  if input.eat_token("-") {
    return :number(:negative(as_expr(read_factor(edit input, variables), input)))
  }

  atom = read_atom(edit input, variables)
  if input.peek_byte() is some(next) and (next == '(' or next.is_letter()) and atom is :number(_) {
    fail input.error("expected an operator: write * to multiply")
  }

  if not input.eat_token("^") { return atom }
  caret = input.offset() - 1
  base = as_expr(atom, input)
  exponent = as_expr(read_factor(edit input, variables), input)
  if growth.refusal(base, exponent, variables) is some(refusal) {
    fail input.error_at(caret, refusal.message)
  }

  :number(:binary(:power, base, exponent))
}

fn read_atom(edit input: Scanner, variables: [Variable]) -> Phrase {
  if input.eat_token("(") {
    inner = read_or(edit input, variables)
    input.expect_token(")")
    return inner
  }

  if input.skip_to_token() is some(next) and next.is_digit() {
    return :number(read_number(edit input))
  }

  start = input.offset()
  match input.eat_word(name_bytes) {
    "" => fail input.error("expected a number, a variable or (")
    "abs" => :number(:abs(read_argument(edit input, variables)))
    "whole" => :truth(:is_whole(read_argument(edit input, variables)))
    "gcd" => :number(read_arguments(edit input, variables, :gcd))
    "lcm" => :number(read_arguments(edit input, variables, :lcm))
    "min" => :number(read_arguments(edit input, variables, :min))
    "max" => :number(read_arguments(edit input, variables, :max))
    name => {
      index = variables.find_where(variable => variable.name == name) else fail input.error_at(
        start,
        "{name} isn't a function, or a variable that's declared above",
      )

      :number(:variable(index))
    }
  }
}

fn read_number(edit input: Scanner) -> Expr {
  before_point = input.eat_while(digits)
  if not input.eat(".") { return :number(literal(before_point)) }
  after_point = input.eat_while(digits)
  if after_point.is_empty() { fail input.error("expected a digit after the point") }
  decimal_literal(before_point, after_point)
}

// Turns 0.25 into 25 / 100.
fn decimal_literal(before_point: Str, after_point: Str) -> Expr {
  claim every values: List<Int> {
    meaning.value(result, values) is some(ratio)
      and ratio.top == value_of_digits(before_point.bytes + after_point.bytes, 10)
      and ratio.bottom == whole.power(10, after_point.size)
  }

  scale = Whole.small(10).raised_to(:small(after_point.size))
  :binary(:divide, :number(literal(before_point + after_point)), :number(scale))
}

fn literal(text: Str) -> Whole {
  claim result.value() == value_of_digits(text.bytes, 10)

  whole.parse(text) else panic("these are digits")
}

fn read_argument(edit input: Scanner, variables: [Variable]) -> Expr {
  input.expect_token("(")
  argument = read_operand(edit input, variables)
  input.expect_token(")")
  argument
}

// Reads two or more arguments, and combines them from the left.
fn read_arguments(edit input: Scanner, variables: [Variable], operator: Operator) -> Expr {
  input.expect_token("(")
  var combined = read_operand(edit input, variables)
  input.expect_token(",")
  loop {
    combined = :binary(operator, combined, read_operand(edit input, variables))
    if not input.eat_token(",") { break }
  }

  input.expect_token(")")
  combined
}
