// Chooses the tests of an equation's denominators that run before it's solved for a variable.
//
// Multiplied out, `m = b / a` is `a * m = b`. Where a and b are both zero, that calculation tries
// m's whole range, though no value can pass the equation itself. Testing `a != 0` first saves that.
import ./algebra
import ./formula { Condition, Expr }
import ./meaning { holds, is_nonzero }
import ./solve { Linear, Solution }
import ./variable { Variable, are_in_range }
import ./zeros { Known }

// A test that fails just if its one or two expressions are all zero.
type ZeroTest = one(Expr) | two(Expr, Expr)

spec fn ZeroTest.passes(self, values: [Int]) -> Bool {
  match self {
    :one(expr) => is_nonzero(expr, values)
    :two(first, second) => is_nonzero(first, values) or is_nonzero(second, values)
  }
}

fn ZeroTest.exprs(self) -> List<Expr> {
  match self {
    :one(expr) => [expr]
    :two(first, second) => [first, second]
  }
}

fn ZeroTest.condition(self) -> Condition {
  claim every values: List<Int> { holds(result, values) == @passes(values) }

  match self {
    :one(expr) => unequal_to_zero(expr)
    :two(first, second) => :either(unequal_to_zero(first), unequal_to_zero(second))
  }
}

fn unequal_to_zero(expr: Expr) -> Condition {
  claim every values: List<Int> { holds(result, values) == is_nonzero(expr, values) }

  :compare(:unequal, expr, algebra.constant(0))
}

// A test that doesn't read the variable, and fails if the denominator is zero whatever the variable
// is. For x in `a * x + c`, that's `a != 0 or c != 0`.
fn test_of(denominator: Expr, variable: Size, variables: [Variable]) -> ZeroTest? {
  require variable < variables.size
  claim if result is some(test) {
    every values: List<Int> {
      if are_in_range(variables, values) and is_nonzero(denominator, values) { test.passes(values) }
    }
  }

  if not denominator.mentions(variable) { return :one(denominator) }
  Linear { slope, offset } = try solve.linear_numerator(denominator, variable, variables)
  if algebra.is_constant(slope, 0) { return :one(offset) }
  if algebra.is_constant(offset, 0) { return :one(slope) }
  :two(slope, offset)
}

// Every test that could run before the equation is solved for the variable.
fn possible_tests(equation: Condition, variable: Size, variables: [Variable]) -> List<ZeroTest> {
  require variable < variables.size

  // They lose no values that satisfy the equation.
  claim every values: List<Int> {
    if are_in_range(variables, values) and holds(equation, values) {
      every test in result { test.passes(values) }
    }
  }

  equation.denominators().filter_map(denominator => test_of(denominator, variable, variables))
}

// Puts first the tests that share a factor with the divisor, since they can make others needless.
// In `x / a = b / c`, only c makes the divisor zero, and once that's tested, a needn't be.
fn causes_first(take tests: List<ZeroTest>, divisor: Expr) -> List<ZeroTest> {
  claim every test in result { (old tests).has(test) }

  causes = Set.of(zeros.factors(divisor))
  var first = List<ZeroTest>(), rest = List<ZeroTest>()
  for test in take tests {
    if test.exprs().any(expr => zeros.factors(expr).any(factor => causes.has(factor))) {
      first.push(test)
    } else {
      rest.push(test)
    }
  }

  first + rest
}

// Returns the tests that could save this calculation a loop, and has `known` learn that they
// passed.
pub fn needed_tests(
  equation: Condition,
  variable: Size,
  solution: Solution,
  variables: [Variable],
  edit known: Known,
) -> List<Condition> {
  require variable < variables.size
  claim every values: List<Int> {
    if are_in_range(variables, values) and holds(equation, values) {
      every test in result { holds(test, values) }
    }
  }

  // A solution only replaces an equation whose denominators are never zero.
  if solution.replaces_equation or not known.may_loop(solution) { return [] }

  var needed = List<Condition>()
  for test in causes_first(possible_tests(equation, variable, variables), solution.divisor) {
    condition = test.condition()
    if needed.has(condition) { continue }
    if test.exprs().all(expr => known.may_loop_at_zero(solution, expr)) {
      known.learn(condition)
      needed.push(condition)
    }
  }

  needed
}
