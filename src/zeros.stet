// Guesses whether a calculation's divisor and dividend can both be zero, so that it loops over its
// variable's whole range. It errs on the side of yes, and only a generator's speed depends on it.
import ./algebra
import ./facts
import ./formula { Condition, Expr }
import ./solve { Solution }
import ./variable { Variable }

// What's known at a step of a generator, from the ranges and the tests before it.
pub type Known { variables: List<Variable>, nonzero: Set<Expr> = Set() }

pub fn Known.new(take variables: List<Variable>) -> Known { Known { variables } }

// The expression is zero only if one of these is.
pub fn factors(expr: Expr) -> List<Expr> {
  match expr {
    :negative(inner) | :abs(inner) | :binary(:divide | :power, inner, _) => factors(inner)
    :binary(:multiply | :lcm, left, right) => factors(left) + factors(right)
    else => [expr]
  }
}

fn terms(expr: Expr) -> List<Expr> {
  if expr is :binary(:add, left, right) { terms(left) + terms(right) } else { [expr] }
}

fn Known.add_nonzero(edit self, expr: Expr) {
  for factor in factors(expr) {
    @nonzero.add(algebra.negative(factor))
    @nonzero.add(factor)
  }
}

// Takes it that `high` is above `low`, or if it isn't strict, that they may be equal.
fn Known.add_order(edit self, low: Expr, high: Expr, is_strict: Bool) {
  if is_strict { @add_nonzero(algebra.difference(high, low)) }
  for (outer, inner) in [(high, low), (low, algebra.negative(high))] {
    if outer is not :number(_)
        and @is_never_negative(inner)
        and (is_strict or not @may_be_zero(inner)) {
      @add_nonzero(outer)
    }
  }
}

// Takes it that this test has passed.
pub fn Known.learn(edit self, test: Condition) {
  for denominator in test.denominators() { @add_nonzero(denominator) }
  match test {
    :compare(:unequal, a, b) | :opposite(:compare(:equal, a, b)) =>
      @add_nonzero(algebra.difference(a, b))
    :compare(:less, low, high) | :compare(:greater, high, low) => @add_order(low, high, true)
    :compare(:at_most, low, high) | :compare(:at_least, high, low) => @add_order(low, high, false)
    else => {}
  }
}

fn Known.is_never_negative(self, expr: Expr) -> Bool {
  match expr {
    :abs(_) | :binary(:gcd | :lcm, _, _) => true
    :binary(:power, _, :number(n)) if n.modulo(:small(2))?.equals(0) == true => true
    :binary(:power, base, _) => @is_never_negative(base)
    :binary(:multiply | :divide, a, b) => @is_never_negative(a) and @is_never_negative(b)
    else => facts.is_never_negative(expr, @variables)
  }
}

// Where an expression that's linear in its only variable is zero.
type Root = unknown | nowhere | at(variable: Size, value: Int)

fn Known.root(self, expr: Expr) -> Root {
  equation = Condition.compare(:equal, expr, algebra.constant(0))
  [index] = equation.mentioned() else return :unknown
  solution = solve.solve(equation, index, @variables) else return :unknown
  quotient =
    Expr.binary(:divide, solution.dividend, solution.divisor).evaluate([]) else return :unknown
  value = quotient.to_whole()?.to_int() else return :nowhere
  if @variables[index].low <= value <= @variables[index].high {
    :at(index, value)
  } else {
    :nowhere
  }
}

fn Known.may_be_zero(self, expr: Expr) -> Bool {
  factors(expr).any(factor => {
    if @nonzero.has(factor) or facts.is_never_zero(factor, @variables) { return false }
    if factor is :binary(:gcd, a, b) { return @may_be_zero(a) and @may_be_zero(b) }
    summed = terms(factor)
    if summed.size > 1 and summed.all(term => @is_never_negative(term)) {
      return summed.all(term => @may_be_zero(term))
    }

    @root(factor) is not :nowhere
  })
}

// Writes 0 wherever the expression has this factor.
fn with_zero_for(factor: Expr, expr: Expr) -> Expr {
  if expr == factor { return algebra.constant(0) }
  match expr {
    :number(_) | :variable(_) => expr
    :negative(inner) => :negative(with_zero_for(factor, inner))
    :abs(inner) => :abs(with_zero_for(factor, inner))
    :binary(operator, left, right) =>
      :binary(operator, with_zero_for(factor, left), with_zero_for(factor, right))
  }
}

// Whether the divisor and the dividend may both be zero where this expression is.
pub fn Known.may_loop_at_zero(edit self, solution: Solution, expr: Expr) -> Bool {
  factors(expr).any(factor => {
    if not @may_be_zero(factor) { return false }
    both = [with_zero_for(factor, solution.divisor), with_zero_for(factor, solution.dividend)]
    :at(index, value) = @root(factor) else return both.all(part => @may_be_zero(part))
    declared = replace(edit @variables[index], Variable { name: "", low: value, high: value })
    are_zero = both.all(part => @may_be_zero(part))
    @variables[index] = declared
    are_zero
  })
}

pub fn Known.may_loop(edit self, solution: Solution) -> Bool {
  @may_be_zero(solution.dividend) and @may_loop_at_zero(solution, solution.divisor)
}
