// Guesses whether a calculation's divisor and dividend can both be zero, so that it loops over its
// variable's whole range. It errs on the side of yes, and only a generator's speed depends on it.
import ./algebra
import ./facts
import ./formula { Condition, Expr }
import ./solve { Solution }
import ./variable { Variable }

// What's known at a step of a generator, from the ranges and the tests before it.
pub type Known { variables: List<Variable>, nonzero: Set<Expr> = Set() }

pub fn Known.new(take variables: List<Variable>) -> Known { Known { variables } }

// The expression is zero only if one of these is.
pub fn factors(expr: Expr) -> List<Expr> {
  match expr {
    :negative(inner) | :abs(inner) | :binary(:divide | :power, inner, _) => factors(inner)
    :binary(:multiply | :lcm, left, right) => factors(left) + factors(right)
    else => [expr]
  }
}

fn terms(expr: Expr) -> List<Expr> {
  if expr is :binary(:add, left, right) { terms(left) + terms(right) } else { [expr] }
}

fn Known.add_nonzero(edit self, expr: Expr) {
  for factor in factors(expr) {
    @nonzero.add(algebra.negative(factor))
    @nonzero.add(factor)
  }
}

// Takes it that `high` is above `low`, or if it isn't strict, that they may be equal.
fn Known.add_order(edit self, low: Expr, high: Expr, is_strict: Bool) {
  if is_strict { @add_nonzero(algebra.difference(high, low)) }
  for (outer, inner) in [(high, low), (low, algebra.negative(high))] {
    if outer is not :number(_)
        and @seems_never_negative(inner)
        and (is_strict or not @may_be_zero(inner)) {
      @add_nonzero(outer)
    }
  }
}

// Takes it that this test has passed.
pub fn Known.learn(edit self, test: Condition) {
  for denominator in test.denominators() { @add_nonzero(denominator) }
  match test {
    :compare(:unequal, a, b) | :opposite(:compare(:equal, a, b)) =>
      @add_nonzero(algebra.difference(a, b))
    :compare(:less, low, high) | :compare(:greater, high, low) => @add_order(low, high, true)
    :compare(:at_most, low, high) | :compare(:at_least, high, low) => @add_order(low, high, false)
    else => {}
  }
}

// A guess that goes further than facts.is_never_negative. It also passes an expression that may be
// a fraction or have no value, such as `a^2 / b^2`, so nothing but speed may depend on it.
fn Known.seems_never_negative(self, expr: Expr) -> Bool {
  match expr {
    :abs(_) | :binary(:gcd | :lcm, _, _) => true
    :binary(:power, _, :number(n)) if n.modulo(:small(2))?.equals(0) == true => true
    :binary(:power, base, _) => @seems_never_negative(base)
    :binary(:multiply | :divide, a, b) => @seems_never_negative(a) and @seems_never_negative(b)
    else => facts.is_never_negative(expr, @variables)
  }
}

// Where an expression that's linear in its only variable is zero.
type Root = unknown | nowhere | at(variable: Size, value: Int)

fn Known.root(self, expr: Expr) -> Root {
  equation = Condition.compare(:equal, expr, algebra.constant(0))
  [index] = equation.mentioned() else return :unknown
  solution = solve.solve(equation, index, @variables) else return :unknown
  quotient =
    Expr.binary(:divide, solution.dividend, solution.divisor).evaluate([]) else return :unknown
  value = quotient.to_whole()?.to_int() else return :nowhere
  if @variables[index].low <= value <= @variables[index].high {
    :at(index, value)
  } else {
    :nowhere
  }
}

fn Known.may_be_zero(self, expr: Expr) -> Bool {
  factors(expr).any(factor => {
    if @nonzero.has(factor) or facts.is_never_zero(factor, @variables) { return false }
    if factor is :binary(:gcd, a, b) { return @may_be_zero(a) and @may_be_zero(b) }
    summed = terms(factor)
    if summed.size > 1 and summed.all(term => @seems_never_negative(term)) {
      return summed.all(term => @may_be_zero(term))
    }

    @root(factor) is not :nowhere
  })
}

// Writes 0 wherever the expression has this factor.
fn with_zero_for(factor: Expr, expr: Expr) -> Expr {
  if expr == factor { return algebra.constant(0) }
  match expr {
    :number(_) | :variable(_) => expr
    :negative(inner) => :negative(with_zero_for(factor, inner))
    :abs(inner) => :abs(with_zero_for(factor, inner))
    :binary(operator, left, right) =>
      :binary(operator, with_zero_for(factor, left), with_zero_for(factor, right))
  }
}

// Whether these may all be zero where the variable at `index` has this value.
//
// It narrows that variable's range while it asks, and then puts it back. This is asked for each
// factor of each denominator, and copying up to 1,000 ranges every time would slow the planning.
fn Known.may_be_zero_at(edit self, exprs: [Expr], index: Size, value: Int) -> Bool {
  claim identical(self, old self)

  declared = @variables[index]
  @variables[index] = Variable { ..declared, low: value, high: value }
  are_zero = exprs.all(expr => @may_be_zero(expr))
  @variables[index] = declared
  are_zero
}

// Whether the divisor and the dividend may both be zero where this expression is.
pub fn Known.may_loop_at_zero(edit self, solution: Solution, expr: Expr) -> Bool {
  claim identical(self, old self)

  factors(expr).any(factor => {
    if not @may_be_zero(factor) { return false }
    both = [with_zero_for(factor, solution.divisor), with_zero_for(factor, solution.dividend)]

    // In `(a + 1) / (a - 1)`, the factor is only zero where a is 1, and there the dividend is 2.
    :at(index, value) = @root(factor) else return both.all(part => @may_be_zero(part))
    @may_be_zero_at(both, index, value)
  })
}

pub fn Known.may_loop(edit self, solution: Solution) -> Bool {
  claim identical(self, old self)

  @may_be_zero(solution.dividend) and @may_loop_at_zero(solution, solution.divisor)
}
