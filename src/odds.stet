// Guesses how often a condition holds. Only a generator's speed depends on this.
import ./facts
import ./formula { Condition, Expr, Operator }
import ./template { Template }
import ./variable { Variable }

// An equation usually holds for one value of its widest variable, but `s mod 5 = 0` holds for many
// values of s. Such a variable is called blurred, and the outlooks differ in what they make of it.
pub type Outlook =
  | narrow  // Nothing, so the equation passes one value in all of s's range.
  | broad   // It passes half of them, as `whole(s / 5)` is taken to.
  | likely  // It passes one in five, going by a modulus that's written as a number.

// For each of a template's requirements, the fraction of combinations that pass it.
pub type PassRates = List<F64>

data Blur { variables: Set<Size> = Set(), largest_modulus: F64 = 1.0 }

// Whether the operator gives the same result for many values of an operand. `left` is the first.
fn blurs(operator: Operator, left: Expr, variables: [Variable]) -> Bool {
  match operator {
    :mod | :gcd | :min | :max => true
    :power => facts.largest_magnitude(left, variables)?.equals(1) == true  // As in (-1)^n.
    :add | :subtract | :multiply | :divide | :lcm => false
  }
}

fn Blur.add(edit self, expr: Expr, variables: [Variable]) {
  match expr {
    :number(_) | :variable(_) => {}
    :negative(inner) | :abs(inner) => @add(inner, variables)
    :binary(operator, left, right) if blurs(operator, left, variables) => {
      expr.add_mentioned(edit @variables)
      if operator == :mod and right is :number(modulus) {
        @largest_modulus = max(@largest_modulus, F64(10).pow(modulus.log10()))
      }
    }
    :binary(_, left, right) => {
      @add(left, variables)
      @add(right, variables)
    }
  }
}

fn blur_of(condition: Condition, variables: [Variable]) -> Blur {
  var blur = Blur {}
  if condition is :compare(:equal, left, right) {
    blur.add(left, variables)
    blur.add(right, variables)
  }

  blur
}

// The variables that an equation blurs. Other conditions have none.
pub fn blurred(condition: Condition, variables: [Variable]) -> Set<Size> {
  blur_of(condition, variables).variables
}

fn widest(among: [Size], variables: [Variable]) -> F64 {
  among.map(variable => variables[variable].value_count()).max() else 1.0
}

// One combination in about this many satisfies an equation.
fn rarity(equation: Condition, variables: [Variable], outlook: Outlook) -> F64 {
  mentioned = equation.mentioned()
  narrow = widest(mentioned, variables)
  if outlook == :narrow { return narrow }
  blur = blur_of(equation, variables)
  if blur.variables.is_empty() { return narrow }
  broad =
    max(widest(mentioned.filter(variable => not blur.variables.has(variable)), variables), 2.0)
  if outlook == :broad { broad } else { min(max(broad, blur.largest_modulus), narrow) }
}

fn pass_rate(condition: Condition, variables: [Variable], outlook: Outlook) -> F64 {
  match condition {
    :compare(:equal, _, _) => 1.0 / rarity(condition, variables, outlook)
    :compare(:unequal, _, _) => 0.9
    else => 0.5
  }
}

pub fn pass_rates(template: Template, outlook: Outlook) -> PassRates {
  template.requirements.map(
    requirement => pass_rate(requirement.condition, template.variables, outlook)
  )
}
