// Builds whole-number expressions, and leaves out what a person would: adding 0, multiplying by 1
// and doubled signs.
import ./formula { Expr }
import ./meaning { value }
import ./whole { Whole }

// An expression's value, if it has one with no denominator.
pub spec fn whole_value(expr: Expr, values: [Int]) -> Int? {
  if value(expr, values) is some(ratio) and ratio.bottom == 1 { ratio.top } else { none }
}

pub fn evaluate_whole(expr: Expr, values: [Int]) -> Whole? {
  claim whole_value(expr, values) == if result is some(n) { some(n.value()) } else { none }

  fraction = try expr.evaluate(values)
  if fraction.bottom.equals(1) { fraction.top } else { none }
}

pub fn constant(n: Int) -> Expr { :number(:small(n)) }

pub fn is_constant(expr: Expr, n: Int) -> Bool { expr is :number(held) and held.equals(n) }

pub fn negative(expr: Expr) -> Expr {
  claim every values: List<Int> {
    if whole_value(expr, values) is some(n) { whole_value(result, values) == some(-n) }
  }

  match expr {
    :number(n) => :number(n.negated())
    :negative(inner) => inner
    :binary(:subtract, left, right) => :binary(:subtract, right, left)
    else => :negative(expr)
  }
}

pub fn sum(a: Expr, b: Expr) -> Expr {
  claim every values: List<Int> {
    if whole_value(a, values) is some(x) and whole_value(b, values) is some(y) {
      whole_value(result, values) == some(x + y)
    }
  }

  if is_constant(a, 0) { return b }
  if is_constant(b, 0) { return a }
  if a is :number(x) and b is :number(y) { return :number(x.plus(y)) }
  if starts_with_minus(b) { :binary(:subtract, a, negative(b)) } else { :binary(:add, a, b) }
}

pub fn difference(a: Expr, b: Expr) -> Expr {
  claim every values: List<Int> {
    if whole_value(a, values) is some(x) and whole_value(b, values) is some(y) {
      whole_value(result, values) == some(x - y)
    }
  }

  if is_constant(a, 0) { return negative(b) }
  if b is :number(_) or b is :negative(_) { sum(a, negative(b)) } else { :binary(:subtract, a, b) }
}

pub fn product(a: Expr, b: Expr) -> Expr {
  claim every values: List<Int> {
    if whole_value(a, values) is some(x) and whole_value(b, values) is some(y) {
      whole_value(result, values) == some(x * y)
    }
  }

  if is_constant(a, 0) or is_constant(b, 1) { return a }
  if is_constant(b, 0) or is_constant(a, 1) { return b }
  if is_constant(a, -1) { return negative(b) }
  if is_constant(b, -1) { return negative(a) }
  match (a, b) {
    (:number(x), :number(y)) => :number(x.times(y))
    (_, :number(_)) => :binary(:multiply, b, a)
    else => :binary(:multiply, a, b)
  }
}

pub fn starts_with_minus(expr: Expr) -> Bool {
  expr is :negative(_) or (expr is :number(n) and n.sign() < 0)
}
