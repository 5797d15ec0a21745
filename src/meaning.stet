// What an author's expressions and conditions mean, in arithmetic that has no limits. The claims in
// other modules are stated in these terms. Nothing here runs.
import ./formula { Condition, Expr, Operator, Relation }
import ./fraction { Ratio, ratio_of }
import ./whole { magnitude }

pub spec fn of_operator(operator: Operator, a: Ratio, b: Ratio) -> Ratio? {
  match operator {
    :add => a.plus(b)
    :subtract => a.minus(b)
    :multiply => a.times(b)
    :divide => a.over(b)
    :power => a.raised_to(try b.to_whole())
    :min => if a.minus(b).sign() <= 0 { a } else { b }
    :max => if a.minus(b).sign() >= 0 { a } else { b }
    :mod => a.modulo(b)
    :gcd => ratio_of(whole.gcd(magnitude(try a.to_whole()), magnitude(try b.to_whole())))
    :lcm => ratio_of(whole.lcm(magnitude(try a.to_whole()), magnitude(try b.to_whole())))
  }
}

pub spec fn value(expr: Expr, values: [Int]) -> Ratio? {
  claim if result is some(ratio) { ratio.bottom != 0 }

  match expr {
    :number(n) => ratio_of(n.value())
    :variable(index) => ratio_of(try values.get(index))
    :negative(inner) => (try value(inner, values)).negated()
    :abs(inner) => {
      ratio = try value(inner, values)
      if ratio.sign() < 0 { ratio.negated() } else { ratio }
    }
    :binary(operator, left, right) =>
      of_operator(operator, try value(left, values), try value(right, values))
  }
}

pub spec fn is_nonzero(expr: Expr, values: [Int]) -> Bool {
  value(expr, values) is some(ratio) and ratio.top != 0
}

spec fn is_related(relation: Relation, a: Ratio, b: Ratio) -> Bool {
  difference = a.minus(b).sign()
  match relation {
    :equal => difference == 0
    :unequal => difference != 0
    :at_most => difference <= 0
    :at_least => difference >= 0
    :less => difference < 0
    :greater => difference > 0
  }
}

// `a mod b` is a, less b times the greatest whole number that isn't above a / b.
pub proof fn mod_is_exact_remainder(a: Ratio, b: Ratio, floor: Int) {
  require a.bottom != 0, b.bottom != 0
  claim (of_operator(:mod, a, b) is none) == (b.top == 0)
  claim if a.over(b) is some(quotient)
      and is_related(:at_most, ratio_of(floor), quotient)
      and is_related(:less, quotient, ratio_of(floor + 1)) {
    of_operator(:mod, a, b) is some(rest) and rest.equals(a.minus(b.times(ratio_of(floor))))
  }
}

// A condition is true, false or neither, as in Kleene's logic.
pub spec fn truth(condition: Condition, values: [Int]) -> Bool? {
  match condition {
    :compare(relation, left, right) =>
      is_related(relation, try value(left, values), try value(right, values))
    :is_whole(expr) => (try value(expr, values)).to_whole() is not none
    :opposite(inner) => not (try truth(inner, values))
    :both(left, right) => match (truth(left, values), truth(right, values)) {
      (some(false), _) | (_, some(false)) => false
      (some(true), some(true)) => true
      else => none
    }
    :either(left, right) => match (truth(left, values), truth(right, values)) {
      (some(true), _) | (_, some(true)) => true
      (some(false), some(false)) => false
      else => none
    }
  }
}

pub spec fn holds(condition: Condition, values: [Int]) -> Bool { truth(condition, values) == true }

pub spec fn expr_reads(expr: Expr, variable: Int) -> Bool {
  match expr {
    :number(_) => false
    :variable(index) => index == variable
    :negative(inner) | :abs(inner) => expr_reads(inner, variable)
    :binary(_, left, right) => expr_reads(left, variable) or expr_reads(right, variable)
  }
}

pub spec fn condition_reads(condition: Condition, variable: Int) -> Bool {
  match condition {
    :compare(_, left, right) => expr_reads(left, variable) or expr_reads(right, variable)
    :is_whole(expr) => expr_reads(expr, variable)
    :opposite(inner) => condition_reads(inner, variable)
    :both(left, right) | :either(left, right) =>
      condition_reads(left, variable) or condition_reads(right, variable)
  }
}

// This is why a test may run early: it can't tell what the variables that it doesn't read will be.
pub proof fn truth_ignores_unread(condition: Condition, a: [Int], b: [Int]) {
  require a.size == b.size
  require every i in 0..a.size {
    if condition_reads(condition, i) { a[i] == b[i] }
  }

  claim truth(condition, a) == truth(condition, b)

  match condition {
    :compare(_, left, right) => {
      value_ignores_unread(left, a, b)
      value_ignores_unread(right, a, b)
    }
    :is_whole(expr) => value_ignores_unread(expr, a, b)
    :opposite(inner) => truth_ignores_unread(inner, a, b)
    :both(left, right) | :either(left, right) => {
      truth_ignores_unread(left, a, b)
      truth_ignores_unread(right, a, b)
    }
  }
}

pub proof fn value_ignores_unread(expr: Expr, a: [Int], b: [Int]) {
  require a.size == b.size
  require every i in 0..a.size {
    if expr_reads(expr, i) { a[i] == b[i] }
  }

  claim value(expr, a) == value(expr, b)
}
