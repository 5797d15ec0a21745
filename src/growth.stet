// Estimates how large an expression's numbers can get. The work limit counts steps, so it would
// mean little if one step could be 9^9^9. Only a power can be much longer than what was typed.
import ./facts
import ./formula { Expr }
import ./variable { Variable }
import ./whole { Whole }

const max_power_digits = 10_000.0

// The base may be 1 or -1, so the exponent needs a bound of its own to fit in a Size.
const max_exponent_digits = 15.0

// Bounds on the base-10 logarithms of a numerator and a denominator, before they're reduced.
data Digits { top: F64, bottom: F64 = 0.0 }

fn log_of_sum(a: F64, b: F64) -> F64 { max(a, b) + (1.0 + F64(10).pow(-(a - b).abs())).log10() }

fn digits(expr: Expr, variables: [Variable]) -> Digits {
  match expr {
    :number(n) => Digits { top: n.log10() }
    :variable(index) => {
      Variable { low, high, .. } = variables[index]
      Digits { top: max(Whole.small(low).log10(), Whole.small(high).log10()) }
    }
    :negative(inner) | :abs(inner) => digits(inner, variables)
    :binary(operator, left, right) => {
      (a, b) = (digits(left, variables), digits(right, variables))
      match operator {
        :add | :subtract => Digits {
          top: log_of_sum(a.top + b.bottom, b.top + a.bottom),
          bottom: a.bottom + b.bottom,
        }
        :multiply | :lcm => Digits { top: a.top + b.top, bottom: a.bottom + b.bottom }
        :divide => Digits { top: a.top + b.bottom, bottom: a.bottom + b.top }
        :min | :max | :gcd => Digits { top: max(a.top, b.top), bottom: max(a.bottom, b.bottom) }
        :mod if facts.is_always_whole(expr, variables) => Digits { top: b.top }
        :mod => Digits { top: b.top + a.bottom, bottom: a.bottom + b.bottom }
        :power => power_digits(
          a,
          F64(10).pow(exponent_digits(right, b, variables)),
          facts.is_never_negative(right, variables),
        )
      }
    }
  }
}

// `rough` takes a difference to be as large as a sum, which is far too much for 1.05^(year - 2000).
fn exponent_digits(exponent: Expr, rough: Digits, variables: [Variable]) -> F64 {
  facts.largest_magnitude(exponent, variables)?.log10() else rough.top
}

fn power_digits(base: Digits, exponent: F64, is_never_inverted: Bool) -> Digits {
  if is_never_inverted {
    return Digits { top: base.top * exponent, bottom: base.bottom * exponent }
  }

  larger = max(base.top, base.bottom) * exponent
  Digits { top: larger, bottom: larger }
}

pub table Refusal     | message: Str {
  fractional_exponent | "this exponent may be a fraction: for a root, declare r and require r^2 = n"
  long_exponent       | "this exponent may have more than 15 digits"
  long_power          | "this power may have more than 10,000 digits"
}

pub fn refusal(base: Expr, exponent: Expr, variables: [Variable]) -> Refusal? {
  // A root would have no value, and the conditions on it would quietly fail.
  if not facts.is_always_whole(exponent, variables) { return :fractional_exponent }
  if exponent_digits(exponent, digits(exponent, variables), variables) > max_exponent_digits {
    return :long_exponent
  }

  power = digits(:binary(:power, base, exponent), variables)
  if max(power.top, power.bottom) > max_power_digits { :long_power } else { none }
}
