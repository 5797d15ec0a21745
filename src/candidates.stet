// The values that a step gives its variable. This is the only place where one is found by division.
import random { Rng }
import ./algebra { evaluate_whole }
import ./meaning { expr_reads }
import ./solve { Solution }
import ./variable { Variable }
import ./whole { Whole }

pub data Candidates { low: Int, high: Int } where low <= high

pub spec fn includes(candidates: Candidates?, x: Int) -> Bool {
  candidates is some(range) and range.low <= x <= range.high
}

pub fn all_of(variable: Variable) -> Candidates {
  Candidates { low: variable.low, high: variable.high }
}

pub fn Candidates.choose(self, edit rng: Rng) -> Int {
  claim @low <= result <= @high

  if i128(@high) - @low < Int.max_value() { return rng.between(@low, @high) }

  // The range holds about half of all Ints or more, so this takes few tries.
  loop {
    value = Int.wrap(rng.next())
    if @low <= value <= @high { return value }
  }
}

fn by_division(dividend: Whole, divisor: Whole, variable: Variable) -> Candidates? {
  // These are just the values in the variable's range that the divisor multiplies to the dividend.
  claim every x: Int {
    includes(result, x)
      == (variable.low <= x <= variable.high and divisor.value() * x == dividend.value())
  }

  division = dividend.divided_by(divisor) else {
    // The divisor is zero, so the equation holds for every value or for none.
    return if dividend.equals(0) { all_of(variable) } else { none }
  }

  if not division.remainder.equals(0) { return none }
  quotient = try division.quotient.to_int()
  if variable.low <= quotient <= variable.high {
    Candidates { low: quotient, high: quotient }
  } else {
    none
  }
}

pub spec fn reads_the_same(solution: Solution, a: [Int], b: [Int]) -> Bool {
  a.size == b.size and every i in 0..a.size {
    if expr_reads(solution.divisor, i) or expr_reads(solution.dividend, i) { a[i] == b[i] }
  }
}

// `index` is the variable's position among the values.
pub fn calculate(
  solution: Solution,
  variable: Variable,
  index: Size,
  values: [Int],
) -> Candidates? {
  require index < values.size
  claim every target: List<Int> {
    if reads_the_same(solution, values, target) {
      includes(result, target[index])
        == (variable.low <= target[index] <= variable.high and solution.is_met(index, target))
    }
  }

  prove every target: List<Int> {
    if reads_the_same(solution, values, target) {
      meaning.value(solution.divisor, values) == meaning.value(solution.divisor, target)
        and meaning.value(solution.dividend, values) == meaning.value(solution.dividend, target)
    }
  } by {
    meaning.value_ignores_unread(solution.divisor, values, target)
    meaning.value_ignores_unread(solution.dividend, values, target)
  }

  dividend = try evaluate_whole(solution.dividend, values)
  by_division(dividend, try evaluate_whole(solution.divisor, values), variable)
}

test "a division checks for a zero divisor, a remainder and the range" {
  x = Variable { name: "x", low: -5, high: 5 }
  expect by_division(:small(12), :small(-3), x) == Candidates { low: -4, high: -4 }
  expect by_division(:small(13), :small(3), x) is none
  expect by_division(:small(18), :small(3), x) is none
  expect by_division(:small(Int.min_value()), :small(-1), x) is none
  expect by_division(:small(1), :small(0), x) is none
  expect by_division(:small(0), :small(0), x) == Candidates { low: -5, high: 5 }
}
