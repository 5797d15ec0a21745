import ./helpers { condition }

fn mistake(text: Str) -> Text {
  _ = parse(text) catch e { return "{e.line}:{e.column}: {e.message}" }
  "none"
}

test "a template has variables and conditions, among comments and blank lines" {
  template = parse("\u{feff}# Sums\r\na, b in -3..3\n\n  c in 5 .. 5  # fixed\nrequire a + b = c")
  expect template.variables.map(v => "{v.name} {v.low} {v.high}") == ["a -3 3", "b -3 3", "c 5 5"]
  expect template.requirements == [Requirement { condition: condition("a + b = c"), line: 5 }]
}

test "a chain or an `and` is split into conditions of their own" {
  template = parse("a, b, c in 1..9\nrequire a < b < c and (a = 1 or b = 2 and c = 3)")
  expect template.requirements.map(requirement => requirement.condition)
    == [condition("a < b"), condition("b < c"), condition("a = 1 or b = 2 and c = 3")]
}

test "a mistake has a line and a column" {
  expect mistake("a in 1..2\nb, a in 1..2") == "2:4: a is already declared"
  expect mistake("a, a in 1..2") == "1:4: a is already declared"
  expect mistake("gcd in 1..2") == "1:1: gcd is a reserved word"
  expect mistake("2 in 1..2") == "1:1: expected a variable's name"
  expect mistake("a in 2..1") == "1:10: the range is empty: write its lower end first"
  expect mistake("a in 1..") == "1:9: expected a whole number"
  expect mistake("a in 1..2.5") == "1:10: expected the end of the line"
  expect mistake("a in 0..9223372036854775808") == "1:9: a range has to fit in 64 bits"
  expect mistake("a = 3").starts_with("1:3: expected `in` and a range")
  expect mistake("require " + "-".repeat(500)) == "1:1: this line is nested too deeply"
}

test "a condition after a lone carriage return isn't taken for part of a comment" {
  expect mistake("a in 1..9\n# Not too small\rrequire a > 5")
    == "2:16: this kind of line break can't be read: use LF or CR LF"
}

test "a condition on a line of its own is kept, or the template is refused" {
  before =
    each("", "# note", "b in 1..2 # note", "require a > 1 # note", "question: Q", "answer: A")
  line_break = each("\n", "\r\n", "\r", "\u{b}", "\u{c}", "\u{85}", "\u{2028}", "\u{2029}")
  template = parse("a in 1..9\n{before}{line_break}require a > 5") catch _ {
    expect not line_break.ends_with("\n")
    return
  }

  expect template.requirements.last()?.condition == condition("a > 5")
}
