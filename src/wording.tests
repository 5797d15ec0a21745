import ./template

// With a = 6 and b = -4.
fn filled(question: Str) -> Text {
  template.parse("a, b in -9..9\nquestion: {question}").question.fill([6, -4])
}

fn mistake(question: Str) -> Text {
  _ = filled(question) catch template.Mistake(e) { return "{e.column}: {e.message}" }
  "none"
}

test "each blank is filled in its style" {
  expect filled("[[a]]/[[b: bracketed]] = [[ a / b ]] = [[a / b: decimal]]")
    == "6/(-4) = -3/2 = -1.5"
  expect filled("$[[a / 4: decimal 2]]") == "$1.50"
  expect filled("[[1, b, a: terms x, y, 1]] = 0") == "x - 4y + 6 = 0"
}

test "a coefficient doesn't run into a unit that starts with a digit" {
  expect filled("[[1, b, -1, a: terms 4^x, 2^x, 1/x, .5y]]") == "4^x - 4(2^x) - 1/x + 6(.5y)"
}

test "a coefficient multiplies all of a unit that's a sum or has a sign" {
  expect filled("[[a, -1, b: terms x + 1, y − 2, -z]]") == "6(x + 1) - (y − 2) - 4(-z)"
  expect filled("[[a, b: terms (x) - (y), |x| + |y|]]") == "6((x) - (y)) - 4(|x| + |y|)"
  expect filled(`[[a, a, a, a: terms (x + 1)^2, x^-1, e^{n-1}, |x - 1|]]`)
    == `6(x + 1)^2 + 6x^-1 + 6e^{n-1} + 6|x - 1|`
}

test "a sum is bracketed however its sign is written" {
  unit =
    each("x – 1", "x ∓ 1", `x \pm 1`, "P(A|B) + P(B)", "|0⟩ + |1⟩", "f|₀ + 1", "x^(2)+1", `{x + 1}`)
  expect filled("[[a: terms {unit}]]") == "6({unit})"
}

test "a sum in LaTeX markup is bracketed" {
  expect filled(`[[2: terms \mathbf{a + b}]]`) == `2(\mathbf{a + b})`
  expect filled(`[[-1, 3: terms \mathbf{a + b}, \sqrt[3]{x + 1}]]`)
    == `-(\mathbf{a + b}) + 3\sqrt[3]{x + 1}`
  expect filled(`[[1: terms \color{red}{x - 1}]]`) == `(\color{red}{x - 1})`
  expect filled(`[[2, 2, 2, 2: terms \mathrm{e^{-x}}, x_{n+1}, \mathbf{f(x + 1)}, \{a + b\}]]`)
    == `2\mathrm{e^{-x}} + 2x_{n+1} + 2\mathbf{f(x + 1)} + 2\{a + b\}`
  expect filled(`[[-1, 2: terms \frac{x + 1}{x - 1}, \frac{x + 1}{x - 1}]]`)
    == `-\frac{x + 1}{x - 1} + 2(\frac{x + 1}{x - 1})`
}

test "a coefficient and a fraction don't make a mixed number" {
  unit = each("½x", `\frac{1}{2}x`, `\tfrac12`, `{10}^x`)
  expect filled("[[a: terms {unit}]]") == "6({unit})"
  expect filled("[[1: terms {unit}]]") == unit
}

test "a pasted space isn't part of a unit" {
  expect filled("[[a, b: terms x,\u{a0}1\u{200b}]]") == "6x - 4"
}

test "a unit that's one factor gets no brackets" {
  unit = each(
    "x⁻¹",
    "√x",
    "x·y",
    "∂x",
    "∠A",
    "P(A|B)",
    "|0⟩",
    "x|x − 1|",
    "€",
    `\sqrt{x + 1}`,
    `\pi`,
    `\pmb{x}`,
  )

  expect filled("[[a: terms {unit}]]") == "6{unit}"
}

test "a unit keeps its own brackets and commas" {
  expect filled("[[a, 0: terms E[X], E[Y]]].") == "6E[X]."
  expect filled("[[a, b: terms f(x, y), u[v[1]]]]") == "6f(x, y) - 4u[v[1]]"
  expect filled("[[[a, b: terms x, 1]], [[a: terms x]]]") == "[6x - 4, 6x]"
  expect mistake("[[a, b: terms f(x, y)]]").contains("expected a unit for each value")
}

test "a unit's brackets have to pair up" {
  expect mistake("[[a, b: terms (x, y]]").ends_with("a unit's brackets have to pair up")
  expect mistake("[[a, b: terms x), y]]") == "26: a unit's brackets have to pair up"
}

test "the text around the blanks is kept" {
  expect filled(`#1: \frac{[[a]]}{[[b]]} × π in [[[b]], [[a]]]`)
    == `#1: \frac{6}{-4} × π in [-4, 6]`
  expect filled("Find:\nquestion:   (i) [[a]]") == "Find:\n  (i) 6"
}

test "a blank that can't be filled exactly says where it is" {
  expect filled("x [[a / (b + 4)]]") fails Unfillable { line: 2, column: 13, problem: :no_value }
  expect filled("[[b / a: decimal]]") fails Unfillable { problem: :needs_rounding, .. }
}

test "a malformed blank is a mistake" {
  expect mistake("[[a") == "14: expected `]]`"
  expect mistake("[[a, b]]") == "17: expected `: terms` after a list of values"
  expect mistake("[[a: bold]]") == "16: expected bracketed, decimal or terms"
  expect mistake("[[a, b: terms x]]").starts_with("26: expected a unit for each value")
  expect mistake("[[a: decimal 256]]") == "27: a decimal can be padded to at most 255 places"
}
