fn outline(text: Str, order: [Choice]) -> List<Text> {
  build(template.parse(text), order).steps.map(step => match step {
    :each(variable) => "each {variable}"
    :calculate(variable, _, line) => "calculate {variable} by line {line}"
    :test(requirement) => "test line {requirement.line}"
  })
}

test "a condition is tested as soon as its variables are known" {
  text = "a, b, c in 1..5\nrequire a < b\nrequire c != 2\nrequire 1 < 2\nrequire a > c"
  order = [Choice { variable: 2 }, Choice { variable: 0 }, Choice { variable: 1 }]
  expect outline(text, order)
    == ["test line 4", "each 2", "test line 3", "each 0", "test line 5", "each 1", "test line 2"]
}

test "a solved equation is tested again only if it may divide by zero" {
  order = [Choice { variable: 0 }, Choice { variable: 1, equation: 0 }]
  expect outline("a, b in 1..5\nrequire a / b = 2", order) == ["each 0", "calculate 1 by line 2"]
  expect outline("a, b in 0..5\nrequire a / b = 2", order)
    == ["each 0", "calculate 1 by line 2", "test line 2"]
}
