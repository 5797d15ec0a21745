// What can be told about an expression from the variables' ranges alone. Each answer errs on the
// side of not knowing.
import ./formula { Expr }
import ./meaning { value }
import ./variable { Variable, are_in_range }
import ./whole { Whole }

data Span { low: Whole, high: Whole }

spec fn is_within(expr: Expr, values: [Int], span: Span) -> Bool {
  value(expr, values) is some(ratio)
    and ratio.bottom == 1
    and span.low.value() <= ratio.top <= span.high.value()
}

// Bounds a sum or a difference of whole numbers and variables, or a product of ones that aren't
// negative.
fn span_of(expr: Expr, variables: [Variable]) -> Span? {
  claim if result is some(span) {
    every values: List<Int> {
      if are_in_range(variables, values) { is_within(expr, values, span) }
    }
  }

  match expr {
    :number(n) => Span { low: n, high: n }
    :variable(index) => Span {
      low: :small(variables[index].low),
      high: :small(variables[index].high),
    }
    :negative(inner) => {
      span = try span_of(inner, variables)
      Span { low: span.high.negated(), high: span.low.negated() }
    }
    :abs(_) => none
    :binary(operator, left, right) => {
      (a, b) = (try span_of(left, variables), try span_of(right, variables))
      match operator {
        :add => Span { low: a.low.plus(b.low), high: a.high.plus(b.high) }
        :subtract => Span { low: a.low.minus(b.high), high: a.high.minus(b.low) }
        :multiply if a.low.sign() >= 0 and b.low.sign() >= 0 => Span {
          low: a.low.times(b.low),
          high: a.high.times(b.high),
        }
        else => none
      }
    }
  }
}

pub fn is_never_negative(expr: Expr, variables: [Variable]) -> Bool {
  span_of(expr, variables) is some(span) and span.low.sign() >= 0
}

pub fn is_never_zero(expr: Expr, variables: [Variable]) -> Bool {
  span_of(expr, variables) is some(span) and (span.low.sign() > 0 or span.high.sign() < 0)
}

pub spec fn has_no_denominator(expr: Expr, values: [Int]) -> Bool {
  if value(expr, values) is some(ratio) { ratio.bottom == 1 } else { true }
}

// Returns true if the expression is a whole number whenever it has a value.
pub fn is_always_whole(expr: Expr, variables: [Variable]) -> Bool {
  claim if result {
    every values: List<Int> {
      if are_in_range(variables, values) { has_no_denominator(expr, values) }
    }
  }

  match expr {
    :number(_) | :variable(_) => true
    :negative(inner) | :abs(inner) => is_always_whole(inner, variables)
    :binary(operator, left, right) => match operator {
      :add | :subtract | :multiply | :min | :max =>
        is_always_whole(left, variables) and is_always_whole(right, variables)
      :divide => false
      :power => is_always_whole(left, variables) and is_never_negative(right, variables)
      :mod | :gcd | :lcm => true
    }
  }
}

pub fn always_has_value(expr: Expr, variables: [Variable]) -> Bool {
  claim if result {
    every values: List<Int> {
      if are_in_range(variables, values) { value(expr, values) is not none }
    }
  }

  match expr {
    :number(_) => true
    :variable(index) => index < variables.size
    :negative(inner) | :abs(inner) => always_has_value(inner, variables)
    :binary(operator, left, right) => {
      if not always_has_value(left, variables) or not always_has_value(right, variables) {
        return false
      }

      match operator {
        :add | :subtract | :multiply | :min | :max => true
        :divide => is_never_zero(right, variables)
        :power => is_never_negative(right, variables)
        :mod => is_always_whole(left, variables) and is_never_zero(right, variables)
        :gcd | :lcm => is_always_whole(left, variables) and is_always_whole(right, variables)
      }
    }
  }
}
