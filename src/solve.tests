import ./helpers { abc, condition, expr }

fn solved_for_a(equation: Str) -> Solution? { solve(condition(equation), 0, abc()) }

fn solution(divisor: Str, dividend: Str, replaces_equation: Bool = true) -> Solution {
  Solution { divisor: expr(divisor), dividend: expr(dividend), replaces_equation }
}

test "a linear equation is rearranged as a person would" {
  expect solved_for_a("a = b * c") == solution("1", "b * c")
  expect solved_for_a("b - a = c") == solution("1", "b - c")
  expect solved_for_a("c = b * a + 1") == solution("b", "c - 1")
  expect solved_for_a("b * a + 2 = c * a + 7") == solution("b - c", "5")
  expect solved_for_a("3 * (a - 2) = gcd(b, c)") == solution("3", "gcd(b, c) + 6")
}

test "fractions are multiplied out, and tested again if a denominator may be zero" {
  expect solved_for_a("a / 2 = b / 3") == solution("3", "2 * b")
  expect solved_for_a("a = (b / 2)^2") == solution("2^2", "b^2")
  expect solved_for_a("b / a = c") == solution("c", "b", replaces_equation: false)
}

test "a remainder of fractions is multiplied out too" {
  expect solved_for_a("a = b mod 3") == solution("1", "b mod 3")
  expect solved_for_a("a = b / 2 mod 3") == solution("2", "b mod 6")
  expect solved_for_a("a = b mod (c / 2)")
    == solution("2", "(2 * b) mod c", replaces_equation: false)
  expect solved_for_a("a / 2 mod 3 = b") is none
}

test "a remainder of a whole power is solved as it stands" {
  remainder = each(
    "7^(b mod 4) mod 10",
    "(2^2^abs(b) + 1) mod 7",
    "c mod 3^gcd(b, c)",
    "2^(abs(b^2) + 2 * lcm(b, c)) mod 5",
  )

  expect solved_for_a("a = {remainder}") == solution("1", remainder, replaces_equation: false)
  expect solved_for_a("a = 7^(b mod -4) mod 10") is none
}

test "other conditions aren't solved" {
  unsolved = [
    "a * a = b", "a^2 = b", "abs(a) = b", "a + b = a + c", "b = c", "a < b", "a = 1 or a = 2",
  ]
  expect unsolved.all(text => solved_for_a(text) is none)
}

test "a deep continued fraction is left to be tested" {
  expect solved_for_a("a = " + "b + c / (".repeat(60) + "b" + ")".repeat(60)) is none
}
