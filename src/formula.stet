// Expressions and conditions, and how to work them out. meaning.stet says what they mean.
//
// A variable is its position among the template's declarations, and `values` has a number for each.
import ./fraction { Fraction, is_exactly }
import ./meaning
import ./whole { Whole }

pub type Expr =
  | number(Whole)
  | variable(Size)
  | negative(Expr)
  | abs(Expr)
  | binary(Operator, Expr, Expr)

pub type Operator = add | subtract | multiply | divide | power | mod | gcd | lcm | min | max

pub type Condition =
  | compare(Relation, Expr, Expr)
  | is_whole(Expr)
  | opposite(Condition)
  | both(Condition, Condition)
  | either(Condition, Condition)

pub table Relation | symbol: Str {
  equal            | "="
  unequal          | "!="
  at_most          | "<="
  at_least         | ">="
  less             | "<"
  greater          | ">"
}

// The sign is that of the left side minus the right.
table accepts(relation: Relation, sign: Int) -> Bool {
  :equal or :at_most or :at_least   | 0  => true
  :unequal or :at_most or :less     | -1 => true
  :unequal or :at_least or :greater | 1  => true
  _                                 | _  => false
}

fn apply(operator: Operator, a: Fraction, b: Fraction) -> Fraction? {
  claim is_exactly(result, meaning.of_operator(operator, a.ratio(), b.ratio()))

  match operator {
    :add => a.plus(b)
    :subtract => a.minus(b)
    :multiply => a.times(b)
    :divide => a.over(b)
    :power => a.raised_to(try b.to_whole())
    :min => if a.minus(b).sign() <= 0 { a } else { b }
    :max => if a.minus(b).sign() >= 0 { a } else { b }
    :mod => a.modulo(b)
    :gcd => fraction.of((try a.to_whole()).gcd(try b.to_whole()))
    :lcm => fraction.of((try a.to_whole()).lcm(try b.to_whole()))
  }
}

// Returns none if the expression has no value, as when it divides by zero.
pub fn Expr.evaluate(self, values: [Int]) -> Fraction? {
  claim is_exactly(result, meaning.value(self, values))

  match self {
    :number(n) => fraction.of(n)
    :variable(index) => fraction.of(:small(values[index]))
    :negative(inner) => (try inner.evaluate(values)).negated()
    :abs(inner) => (try inner.evaluate(values)).abs()
    :binary(operator, left, right) =>
      apply(operator, try left.evaluate(values), try right.evaluate(values))
  }
}

// Returns none if the answer depends on an expression that has no value.
pub fn Condition.decide(self, values: [Int]) -> Bool? {
  claim result == meaning.truth(self, values)

  match self {
    :compare(relation, left, right) =>
      accepts(relation, (try left.evaluate(values)).minus(try right.evaluate(values)).sign())
    :is_whole(expr) => (try expr.evaluate(values)).to_whole() is not none
    :opposite(inner) => not (try inner.decide(values))
    :both(left, right) => decide_pair(left, right, values, decisive: false)
    :either(left, right) => decide_pair(left, right, values, decisive: true)
  }
}

// One side that's `decisive` settles an `and` or an `or`, even if the other has no answer.
fn decide_pair(left: Condition, right: Condition, values: [Int], decisive: Bool) -> Bool? {
  claim result
    == meaning.truth(if decisive { :either(left, right) } else { :both(left, right) }, values)

  first = left.decide(values)
  if first == decisive { return first }
  second = right.decide(values)
  if second == decisive or first is not none { second } else { none }
}

pub fn Expr.mentions(self, variable: Size) -> Bool {
  claim result == meaning.expr_reads(self, variable)

  match self {
    :number(_) => false
    :variable(index) => index == variable
    :negative(inner) | :abs(inner) => inner.mentions(variable)
    :binary(_, left, right) => left.mentions(variable) or right.mentions(variable)
  }
}

pub fn Expr.add_mentioned(self, edit mentioned: Set<Size>) {
  claim every variable: Size {
    mentioned.has(variable) == ((old mentioned).has(variable) or meaning.expr_reads(self, variable))
  }

  match self {
    :number(_) => {}
    :variable(index) => mentioned.add(index)
    :negative(inner) | :abs(inner) => inner.add_mentioned(edit mentioned)
    :binary(_, left, right) => {
      left.add_mentioned(edit mentioned)
      right.add_mentioned(edit mentioned)
    }
  }
}

fn Condition.add_mentioned(self, edit mentioned: Set<Size>) {
  claim every variable: Size {
    mentioned.has(variable)
      == ((old mentioned).has(variable) or meaning.condition_reads(self, variable))
  }

  match self {
    :compare(_, left, right) => {
      left.add_mentioned(edit mentioned)
      right.add_mentioned(edit mentioned)
    }
    :is_whole(expr) => expr.add_mentioned(edit mentioned)
    :opposite(inner) => inner.add_mentioned(edit mentioned)
    :both(left, right) | :either(left, right) => {
      left.add_mentioned(edit mentioned)
      right.add_mentioned(edit mentioned)
    }
  }
}

// Lists each of the condition's variables once.
pub fn Condition.mentioned(self) -> List<Size> {
  claim every variable: Size {
    result.has(variable) == meaning.condition_reads(self, variable)
  }

  var mentioned = Set<Size>()
  @add_mentioned(edit mentioned)
  mentioned.keys()
}

// What an expression divides by, from the inside out.
fn Expr.denominators(self) -> List<Expr> {
  claim every values: List<Int> {
    if meaning.value(self, values) is not none {
      every each in result { meaning.is_nonzero(each, values) }
    }
  }

  match self {
    :number(_) | :variable(_) => []
    :negative(inner) | :abs(inner) => inner.denominators()
    :binary(operator, left, right) => {
      var found = left.denominators() + right.denominators()
      if operator == :divide { found.push(right) }
      found
    }
  }
}

// Some of what a condition divides by. None of these is zero if it holds.
pub fn Condition.denominators(self) -> List<Expr> {
  claim every values: List<Int> {
    if meaning.holds(self, values) {
      every each in result { meaning.is_nonzero(each, values) }
    }
  }

  match self {
    :compare(_, left, right) => left.denominators() + right.denominators()
    :is_whole(expr) => expr.denominators()
    else => []
  }
}
