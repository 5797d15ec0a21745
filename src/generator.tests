import ./notation

fn outline(text: Str, order: [Choice]) -> List<Text> {
  build(template.parse(text), order).steps.map(step => match step {
    :each(variable) => "each {variable}"
    :calculate(variable, _, line) => "calculate {variable} by line {line}"
    :test(requirement) => "test line {requirement.line}"
  })
}

test "a condition is tested as soon as its variables are known" {
  text = "a, b, c in 1..5\nrequire a < b\nrequire c != 2\nrequire 1 < 2\nrequire a > c"
  order = [Choice { variable: 2 }, Choice { variable: 0 }, Choice { variable: 1 }]
  expect outline(text, order)
    == ["test line 4", "each 2", "test line 3", "each 0", "test line 5", "each 1", "test line 2"]
}

test "a solved equation is tested again only if it may divide by zero" {
  order = [Choice { variable: 0 }, Choice { variable: 1, equation: 0 }]
  expect outline("a, b in 1..5\nrequire a / b = 2", order) == ["each 0", "calculate 1 by line 2"]
  expect outline("a, b in 0..5\nrequire a / b = 2", order)
    == ["each 0", "calculate 1 by line 2", "test line 2"]
}

// The tests that come before x is calculated from the first condition, and have its line number.
fn tests_before_x(ranges: Str, conditions: Str) -> Text {
  parsed = template.parse("{ranges}\nx in -99..99\nrequire {conditions}")
  order = List.filled_by(4, at => Choice { variable: at, equation: if at == 3 { 0 } else { none } })
  line = parsed.requirements[0].line
  var tests = List<Text>()
  for step in build(parsed, order).steps {
    if step is :calculate(_, _, _) { break }
    if step is :test(test) and test.line == line {
      tests.push(notation.condition_text(test.condition, parsed.variables))
    }
  }

  tests.join(", ")
}

const signed = "a, b, c in -9..9"

test "a denominator is tested if its being zero would lead to a loop" {
  expect tests_before_x(signed, "x = b / (c - a)") == "c - a != 0"
  expect tests_before_x(signed, "x = -b / (2 * a)") == "2 * a != 0"
  expect tests_before_x(signed, "x = b / a + b / c + 1 / a") == "a != 0, c != 0"
  expect tests_before_x(signed, "a * x = b / c") == "c != 0"
  expect tests_before_x(signed, "a * x / c = b") == "c != 0"
  expect tests_before_x(signed, "x / a = b / c") == "c != 0"
}

test "a denominator that has the variable in it is tested without it" {
  expect tests_before_x(signed, "b / (a * x) = c") == "a != 0"
  expect tests_before_x(signed, "b / (a * x + c) = 2") == "a != 0 or c != 0"
  expect tests_before_x(signed, "b / x = c") == ""
}

test "a denominator isn't tested if the ranges rule out a loop" {
  equation = each(
    "x / a = b",
    "x = 12 / a",
    "x = 12 / (c - a) + b",
    "x = (a + 1) / (a - 1)",
    "x = b / (2 * a + 1)",
    "x = b / (a^2 + 1)",
    "x = b / 2^abs(a)",
    "x = b / gcd(a, 6)",
    "x = b / (1 + a / 100)",
    "a * x = b",
  )

  expect tests_before_x(signed, equation) == ""
  expect tests_before_x("a, c in -9..9\nb in 1..9", "x = b / (c - a)") == ""
}

test "a denominator isn't tested if the author's own tests rule out a loop" {
  guard = each("c - a != 0", "a != c", "a < c", "not a = c", "whole(b / (a - c))", "b != 0")
  expect tests_before_x(signed, "x = b / (c - a)\nrequire {guard}") == ""
  other = each("a != 0", "a * c != 0", "a > 0", "a >= 1", "a < -2", "abs(a) > c^2")
  expect tests_before_x(signed, "x = b / (2 * a)\nrequire {other}") == ""
}

test "a test that comes too late, or lets zero through, doesn't count" {
  guard = each("a * x != 0", "a >= 0", "a <= 0", "a > c", "a != 0 or c > 0")
  expect tests_before_x(signed, "x = b / a\nrequire {guard}") == "a != 0"
}

test "a denominator is tested as soon as its variables are known" {
  order = [Choice { variable: 0 }, Choice { variable: 1 }, Choice { variable: 2, equation: 0 }]
  expect outline("a, b, x in 0..5\nrequire x = b / a", order)
    == ["each 0", "test line 2", "each 1", "calculate 2 by line 2", "test line 2"]
}
