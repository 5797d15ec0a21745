// Lists the variables in the order that they're set, with = after each that's calculated.
fn plan(text: Str) -> Text {
  parsed = template.parse(text)
  choose_order(parsed)
    .map(
      choice => parsed.variables[choice.variable].name
        + if choice.equation is none { "" } else { "=" }
    )
    .join(" ")
}

test "the widest variable of an equation is calculated" {
  expect plan("c in 1..1000\na, b in 1..9\nrequire c = a * b") == "a b c="
  expect plan("c in 1..9\na in 1..1000\nb in 1..9\nrequire c = a - b") == "c b a="
}

test "a variable that can't be solved for is looped over" {
  expect plan("x in 1..50\ny in 1..9\nrequire x^2 = y") == "x y="
}

test "variables that can be tested come before one that nothing restricts" {
  expect plan("free in 1..9\na, b in 1..9\nrequire gcd(a, b) = 3") == "a b free"
}

test "an equation whose divisor can't be zero is preferred" {
  text = "a in 0..2\nx in 0..1000000000\nrequire a * x = a\nrequire x = a"
  expect choose_order(template.parse(text))[1] == Choice { variable: 1, equation: 1 }
}

test "a template with no variables has one combination" {
  var work = search.Work.new(0)
  expect search.run(compile(Template {}), edit work)
    == search.Run { found: [[]], is_complete: true }
}

test "a chain of 40 equations needs one loop" {
  var text = ""
  for i in 0..40 { text.add("x{i} in 1..1000000000000000000\n") }
  text.add("x40 in 1..5\n")
  for i in 0..40 { text.add("require x{i} = 2 * x{i + 1}\n") }
  var work = search.Work.new(5 * 41)
  outcome = search.run(compile(template.parse(text)), edit work)
  expect outcome.is_complete and outcome.found.size == 5
}

test "a loop over rare multiples stays, where it lets a full run finish" {
  text = "a, b, c in 1..200\nv in 1..100000\nrequire v = a * b * c"
  expect plan("{text}\nrequire v mod 10000 = 0") == "v a b c="
  expect plan("{text}\nrequire v mod 10 = 0") == "a b c v="
}

test "a remainder that costs no calculation leaves the order that seeds rely on" {
  expect plan("a in 1..20\nb in 1..9\nrequire a mod 2 = 0\nrequire b < 5") == "a b"
}

test "a large exercise that calculates all of its answers keeps the order that seeds rely on" {
  text = """
    a, b, c, d, e, f, g, h in 1..5
    x, y in -9..9
    p, q in -99..99
    require p = a * x + b * y + c
    require q = d * x + e * y + f
    require gcd(g, h) = 1
    """
  expect plan(text) == "g h a b c x y p= d e f q="
}
