// What can be told about an expression from the variables' ranges alone. Each answer errs on the
// side of not knowing.
import ./formula { Expr, Operator }
import ./fraction { Ratio }
import ./meaning { value }
import ./variable { Variable, are_in_range }
import ./whole { Whole }

data Span { low: Whole, high: Whole }

spec fn is_within(exact: Ratio?, span: Span) -> Bool {
  exact is some(ratio) and ratio.bottom == 1 and span.has(ratio.top)
}

fn lesser(a: Whole, b: Whole) -> Whole {
  claim result.value() == min(a.value(), b.value())

  if a.minus(b).sign() <= 0 { a } else { b }
}

fn greater(a: Whole, b: Whole) -> Whole {
  claim result.value() == max(a.value(), b.value())

  if a.minus(b).sign() >= 0 { a } else { b }
}

spec fn Span.has(self, n: Int) -> Bool { @low.value() <= n <= @high.value() }

fn Span.magnitude(self) -> Whole { greater(@low.abs(), @high.abs()) }

proof fn scaling_keeps_between(low: Int, n: Int, high: Int, factor: Int) {
  require low <= n <= high
  claim min(low * factor, high * factor) <= n * factor <= max(low * factor, high * factor)
}

fn Span.times(self, other: Span) -> Span {
  claim every x: Ratio {
    every y: Ratio {
      if is_within(x, self) and is_within(y, other) { is_within(x.times(y), result) }
    }
  } by {
    if is_within(x, self) and is_within(y, other) {
      // The product lies between x times each end of the other span, and those between corners.
      scaling_keeps_between(other.low.value(), y.top, other.high.value(), x.top)
      scaling_keeps_between(@low.value(), x.top, @high.value(), other.low.value())
      scaling_keeps_between(@low.value(), x.top, @high.value(), other.high.value())
    }
  }

  (p, q) = (@low.times(other.low), @low.times(other.high))
  (r, s) = (@high.times(other.low), @high.times(other.high))
  Span { low: lesser(lesser(p, q), lesser(r, s)), high: greater(greater(p, q), greater(r, s)) }
}

fn Span.abs(self) -> Span {
  claim every n: Int {
    if @has(n) { result.has(whole.magnitude(n)) }
  }

  Span { low: greater(greater(@low, @high.negated()), :small(0)), high: @magnitude() }
}

fn combined(operator: Operator, a: Span, b: Span) -> Span? {
  claim every x: Ratio {
    every y: Ratio {
      if result is some(span) and is_within(x, a) and is_within(y, b) {
        is_within(meaning.of_operator(operator, x, y), span)
      }
    }
  }

  match operator {
    :add => Span { low: a.low.plus(b.low), high: a.high.plus(b.high) }
    :subtract => Span { low: a.low.minus(b.high), high: a.high.minus(b.low) }
    :multiply => a.times(b)
    :min => Span { low: lesser(a.low, b.low), high: lesser(a.high, b.high) }
    :max => Span { low: greater(a.low, b.low), high: greater(a.high, b.high) }
    else => none
  }
}

// Bounds an expression that only has whole numbers, variables, +, -, *, abs, min and max.
fn span_of(expr: Expr, variables: [Variable]) -> Span? {
  claim if result is some(span) {
    every values: List<Int> {
      if are_in_range(variables, values) { is_within(value(expr, values), span) }
    }
  }

  match expr {
    :number(n) => Span { low: n, high: n }
    :variable(index) => Span {
      low: :small(variables[index].low),
      high: :small(variables[index].high),
    }
    :negative(inner) => {
      span = try span_of(inner, variables)
      Span { low: span.high.negated(), high: span.low.negated() }
    }
    :abs(inner) => (try span_of(inner, variables)).abs()
    :binary(operator, left, right) =>
      combined(operator, try span_of(left, variables), try span_of(right, variables))
  }
}

// The expression is never further from zero than this.
pub fn largest_magnitude(expr: Expr, variables: [Variable]) -> Whole? {
  (try span_of(expr, variables)).magnitude()
}

pub fn is_never_negative(expr: Expr, variables: [Variable]) -> Bool {
  span_of(expr, variables) is some(span) and span.low.sign() >= 0
}

pub fn is_never_zero(expr: Expr, variables: [Variable]) -> Bool {
  span_of(expr, variables) is some(span) and (span.low.sign() > 0 or span.high.sign() < 0)
}

pub spec fn has_no_denominator(expr: Expr, values: [Int]) -> Bool {
  if value(expr, values) is some(ratio) { ratio.bottom == 1 } else { true }
}

// Returns true if the expression is a whole number whenever it has a value.
//
// Inside a `mod` it looks harder at exponents, so that x = 7^(n mod 4) mod 10 is solved.
//
// Seeds rely on it doing that nowhere else (see sampling.stet). An equation such as x = 2^(n mod 4)
// has to stay a test, since solving it would change the generator's loops.
pub fn is_always_whole(expr: Expr, variables: [Variable], is_in_mod: Bool = false) -> Bool {
  claim if result {
    every values: List<Int> {
      if are_in_range(variables, values) { has_no_denominator(expr, values) }
    }
  }

  match expr {
    :number(_) | :variable(_) => true
    :negative(inner) | :abs(inner) => is_always_whole(inner, variables, is_in_mod)
    :binary(operator, left, right) => match operator {
      :add | :subtract | :multiply | :min | :max =>
        is_always_whole(left, variables, is_in_mod) and is_always_whole(right, variables, is_in_mod)
      :divide => false
      :power => is_always_whole(left, variables, is_in_mod)
        and (is_never_negative(right, variables)
          or (is_in_mod and is_always_natural(right, variables)))
      :mod => is_always_whole(left, variables, is_in_mod: true)
        and is_always_whole(right, variables, is_in_mod: true)
      :gcd | :lcm => true
    }
  }
}

// Returns true if the expression is one of 0, 1, 2 and so on whenever it has a value.
fn is_always_natural(expr: Expr, variables: [Variable]) -> Bool {
  claim if result {
    every values: List<Int> {
      if are_in_range(variables, values) and value(expr, values) is some(ratio) {
        ratio.bottom == 1 and ratio.top >= 0
      }
    }
  }

  if is_never_negative(expr, variables) { return true }
  if expr is :abs(inner) { return is_always_whole(inner, variables, is_in_mod: true) }
  :binary(operator, left, right) = expr else return false
  match operator {
    :add | :multiply | :power | :min | :max =>
      is_always_natural(left, variables) and is_always_natural(right, variables)
    :subtract | :divide => false
    :mod =>
      is_always_whole(left, variables, is_in_mod: true) and is_always_natural(right, variables)
    :gcd | :lcm => true
  }
}

pub fn always_has_value(expr: Expr, variables: [Variable]) -> Bool {
  claim if result {
    every values: List<Int> {
      if are_in_range(variables, values) { value(expr, values) is not none }
    }
  }

  match expr {
    :number(_) => true
    :variable(index) => index < variables.size
    :negative(inner) | :abs(inner) => always_has_value(inner, variables)
    :binary(operator, left, right) => {
      if not always_has_value(left, variables) or not always_has_value(right, variables) {
        return false
      }

      match operator {
        :add | :subtract | :multiply | :min | :max => true
        :divide | :mod => is_never_zero(right, variables)
        :power => is_never_negative(right, variables)
        :gcd | :lcm => is_always_whole(left, variables) and is_always_whole(right, variables)
      }
    }
  }
}
