// Writes expressions and conditions as an author would, with no needless brackets.
import ./formula { Condition, Expr, Operator }
import ./variable { Variable }

// From the loosest to the tightest.
type Binding = sum | product | minus | power | atom

table symbol(operator: Operator) -> Str {
  :add                         => " + "
  :subtract                    => " - "
  :multiply                    => " * "
  :divide                      => " / "
  :mod                         => " mod "
  :power                       => "^"
  :gcd or :lcm or :min or :max => ", "
}

fn binding(expr: Expr) -> Binding {
  match expr {
    :number(n) => if n.sign() < 0 { :minus } else { :atom }
    :variable(_) | :abs(_) => :atom
    :negative(_) => :minus
    :binary(operator, _, _) => match operator {
      :add | :subtract => :sum
      :multiply | :divide | :mod => :product
      :power => :power
      :gcd | :lcm | :min | :max => :atom
    }
  }
}

// Puts brackets around an expression that binds more loosely than `needed`.
fn operand(expr: Expr, needed: Binding, variables: [Variable]) -> Text {
  text = expr_text(expr, variables)
  if Int(binding(expr)) < Int(needed) { "({text})" } else { text }
}

pub fn expr_text(expr: Expr, variables: [Variable]) -> Text {
  match expr {
    :number(n) => "{n}"
    :variable(index) => variables[index].name
    :negative(inner) => "-{operand(inner, :power, variables)}"
    :abs(inner) => "abs({expr_text(inner, variables)})"
    :binary(operator, left, right) => {
      (on_left, on_right): (Binding, Binding) = match binding(expr) {
        :sum => (:sum, :product)
        :product if operator == :mod => (:minus, :power)  // People read a * b mod c either way.
        :product | :minus => (:product, :power)
        :power => (:atom, :atom)
        :atom => (:sum, :sum)
      }

      text =
        operand(left, on_left, variables) + symbol(operator) + operand(right, on_right, variables)
      if binding(expr) == :atom { "{operator.name}({text})" } else { text }
    }
  }
}

// Always brackets an `and` or an `or` inside another, since few readers know which binds tighter.
fn clause(condition: Condition, variables: [Variable]) -> Text {
  text = condition_text(condition, variables)
  if condition is :both(_, _) | :either(_, _) { "({text})" } else { text }
}

pub fn condition_text(condition: Condition, variables: [Variable]) -> Text {
  match condition {
    :compare(relation, left, right) =>
      "{expr_text(left, variables)} {relation.symbol} {expr_text(right, variables)}"
    :is_whole(expr) => "whole({expr_text(expr, variables)})"
    :opposite(inner) => "not {clause(inner, variables)}"
    :both(left, right) => {
      first = if left is :both(_, _) {
        condition_text(left, variables)
      } else {
        clause(left, variables)
      }

      "{first} and {clause(right, variables)}"
    }
    :either(left, right) => {
      first = if left is :either(_, _) {
        condition_text(left, variables)
      } else {
        clause(left, variables)
      }

      "{first} or {clause(right, variables)}"
    }
  }
}
