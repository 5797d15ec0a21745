// Rearranges an equation as `divisor * variable = dividend`, where both are whole numbers.
import ./algebra { constant, difference, negative, product, sum, whole_value }
import ./facts
import ./formula { Condition, Expr }
import ./meaning { holds, is_nonzero, value }
import ./variable { Variable, are_in_range }

// Multiplying out nested fractions can double their size at each level. Past this size, it's better
// just to test the equation.
const max_cleared_nodes = 2000

pub data Solution {
  divisor: Expr,
  dividend: Expr,
  // If this is false, the equation still has to be tested. Multiplying it out may have let in a
  // value that makes one of its denominators zero.
  replaces_equation: Bool,
}

pub spec fn Solution.is_met(self, variable: Size, values: [Int]) -> Bool {
  values.get(variable) is some(x)
    and whole_value(@divisor, values) is some(divisor)
    and whole_value(@dividend, values) is some(dividend)
    and divisor * x == dividend
}

// No values that satisfy the equation are lost, and unless it's to be tested, none are gained.
pub spec fn Solution.is_faithful(self, equation: Condition, variable: Size, values: [Int]) -> Bool {
  if holds(equation, values) {
    @is_met(variable, values)
  } else {
    not (@replaces_equation and @is_met(variable, values))
  }
}

data Cleared { top: Expr, bottom: Expr }

spec fn Cleared.stands_for(self, expr: Expr, values: [Int]) -> Bool {
  ratio = value(expr, values) else return true
  whole_value(@top, values) == some(ratio.top)
    and whole_value(@bottom, values) == some(ratio.bottom)
}

fn node_count(expr: Expr) -> Int {
  match expr {
    :number(_) | :variable(_) => 1
    :negative(inner) | :abs(inner) => 1 + node_count(inner)
    :binary(_, left, right) => 1 + node_count(left) + node_count(right)
  }
}

// Writes an expression as one whole number over another.
fn clear_fractions(expr: Expr, variables: [Variable]) -> Cleared? {
  claim if result is some(cleared) {
    every values: List<Int> {
      if are_in_range(variables, values) { cleared.stands_for(expr, values) }
    }
  }

  if facts.is_always_whole(expr, variables) { return Cleared { top: expr, bottom: constant(1) } }
  if expr is :negative(inner) {
    cleared = try clear_fractions(inner, variables)
    return Cleared { top: negative(cleared.top), bottom: cleared.bottom }
  }

  :binary(operator, left, right) = expr else return none
  (a, b) = (try clear_fractions(left, variables), try clear_fractions(right, variables))
  if [a.top, a.bottom, b.top, b.bottom].sum(part => node_count(part)) > max_cleared_nodes {
    return none
  }

  match operator {
    :add => Cleared {
      top: sum(product(a.top, b.bottom), product(b.top, a.bottom)),
      bottom: product(a.bottom, b.bottom),
    }
    :subtract => Cleared {
      top: difference(product(a.top, b.bottom), product(b.top, a.bottom)),
      bottom: product(a.bottom, b.bottom),
    }
    :multiply => Cleared { top: product(a.top, b.top), bottom: product(a.bottom, b.bottom) }
    :divide => Cleared { top: product(a.top, b.bottom), bottom: product(a.bottom, b.top) }
    :mod => Cleared {
      top: :binary(:mod, product(a.top, b.bottom), product(b.top, a.bottom)),
      bottom: product(a.bottom, b.bottom),
    }
    :power if facts.is_never_negative(right, variables) => Cleared {
      top: :binary(:power, a.top, right),
      bottom: :binary(:power, a.bottom, right),
    }
    else => none
  }
}

// slope * variable + offset
pub data Linear { slope: Expr, offset: Expr }

spec fn Linear.stands_for(self, expr: Expr, variable: Size, values: [Int]) -> Bool {
  if value(expr, values) is none { return true }
  values.get(variable) is some(x)
    and whole_value(@slope, values) is some(slope)
    and whole_value(@offset, values) is some(offset)
    and whole_value(expr, values) == some(slope * x + offset)
}

// Returns none unless the expression has no fractions, and is linear in the variable.
fn as_linear(expr: Expr, variable: Size, variables: [Variable]) -> Linear? {
  require variable < variables.size
  claim if result is some(linear) {
    every values: List<Int> {
      if are_in_range(variables, values) { linear.stands_for(expr, variable, values) }
    }
  }

  if not expr.mentions(variable) {
    if not facts.is_always_whole(expr, variables) { return none }
    return Linear { slope: constant(0), offset: expr }
  }

  if expr == :variable(variable) { return Linear { slope: constant(1), offset: constant(0) } }
  if expr is :negative(inner) {
    linear = try as_linear(inner, variable, variables)
    return Linear { slope: negative(linear.slope), offset: negative(linear.offset) }
  }

  :binary(operator, left, right) = expr else return none
  (a, b) = (try as_linear(left, variable, variables), try as_linear(right, variable, variables))
  match operator {
    :add => Linear { slope: sum(a.slope, b.slope), offset: sum(a.offset, b.offset) }
    :subtract => Linear {
      slope: difference(a.slope, b.slope),
      offset: difference(a.offset, b.offset),
    }
    :multiply if algebra.is_constant(a.slope, 0) => Linear {
      slope: product(a.offset, b.slope),
      offset: product(a.offset, b.offset),
    }
    :multiply if algebra.is_constant(b.slope, 0) => Linear {
      slope: product(a.slope, b.offset),
      offset: product(a.offset, b.offset),
    }
    else => none
  }
}

// Returns none unless the condition is an equation that's linear in the variable, once its
// fractions are multiplied out.
pub fn solve(equation: Condition, variable: Size, variables: [Variable]) -> Solution? {
  require variable < variables.size
  claim if result is some(solution) {
    every values: List<Int> {
      if are_in_range(variables, values) { solution.is_faithful(equation, variable, values) }
    }
  }

  :compare(:equal, left, right) = equation else return none
  (a, b) = (try clear_fractions(left, variables), try clear_fractions(right, variables))
  near = try as_linear(product(a.top, b.bottom), variable, variables)
  far = try as_linear(product(b.top, a.bottom), variable, variables)
  divisor = difference(near.slope, far.slope)
  dividend = difference(far.offset, near.offset)
  if algebra.is_constant(divisor, 0) { return none }
  replaces_equation =
    facts.always_has_value(left, variables) and facts.always_has_value(right, variables)
  if algebra.starts_with_minus(divisor) {
    return Solution { divisor: negative(divisor), dividend: negative(dividend), replaces_equation }
  }

  Solution { divisor, dividend, replaces_equation }
}

// Writes an expression as a fraction, and returns its numerator if that's linear in the variable.
pub fn linear_numerator(expr: Expr, variable: Size, variables: [Variable]) -> Linear? {
  require variable < variables.size
  claim if result is some(linear) {
    every values: List<Int> {
      if are_in_range(variables, values) and is_nonzero(expr, values) {
        is_nonzero(linear.slope, values) or is_nonzero(linear.offset, values)
      }
    }
  }

  as_linear((try clear_fractions(expr, variables)).top, variable, variables)
}
