import ./helpers { condition }

fn mistake(text: Str) -> Text {
  _ = parse(text) catch e { return "{e.line}:{e.column}: {e.message}" }
  "none"
}

test "a template has variables and conditions, among comments and blank lines" {
  template = parse("\u{feff}# Sums\r\na, b in -3..3\n\n  c in 5 .. 5  # fixed\nrequire a + b = c")
  expect template.variables.map(v => "{v.name} {v.low} {v.high}") == ["a -3 3", "b -3 3", "c 5 5"]
  expect template.requirements
    == [Requirement { condition: Frozen.of(condition("a + b = c")), line: 5 }]
}

test "a chain or an `and` is split into conditions of their own" {
  template = parse("a, b, c in 1..9\nrequire a < b < c and (a = 1 or b = 2 and c = 3)")
  expect template.requirements.map(requirement => requirement.condition.value)
    == [condition("a < b"), condition("b < c"), condition("a = 1 or b = 2 and c = 3")]
}

test "a mistake has a line and a column" {
  expect mistake("a in 1..2\nb, a in 1..2") == "2:4: a is already declared"
  expect mistake("a, a in 1..2") == "1:4: a is already declared"
  expect mistake("gcd in 1..2") == "1:1: gcd is a reserved word"
  expect mistake("2 in 1..2") == "1:1: expected a variable's name"
  expect mistake("a in 2..1") == "1:10: the range is empty: write its lower end first"
  expect mistake("a in 1..") == "1:9: expected a whole number"
  expect mistake("a in 1..2.5") == "1:10: expected the end of the line"
  expect mistake("a in 0..9223372036854775808") == "1:9: a range has to fit in 64 bits"
  expect mistake("a = 3").starts_with("1:3: expected `in` and a range")
  expect mistake("require " + "-".repeat(500)) == "1:1: this line is nested too deeply"
}

test "a condition after a lone carriage return isn't taken for part of a comment" {
  expect mistake("a in 1..9\n# Not too small\rrequire a > 5")
    == "2:16: this kind of line break can't be read: use LF or CR LF"
}

test "a condition on a line of its own is kept, or the template is refused" {
  before =
    each("", "# note", "b in 1..2 # note", "require a > 1 # note", "question: Q", "answer: A")
  line_break = each("\n", "\r\n", "\r", "\u{b}", "\u{c}", "\u{85}", "\u{2028}", "\u{2029}")
  template = parse("a in 1..9\n{before}{line_break}require a > 5") catch _ {
    expect not line_break.ends_with("\n")
    return
  }

  expect template.requirements.last()?.condition == Frozen.of(condition("a > 5"))
}

test "a case's wording follows the shared lines" {
  template = parse(
    "a in 1..9\nquestion: Q\ncase x: a < 5\nanswer: X\nquestion: [[a]]\ncase y: a > 5\nanswer: Y"
  )
  expect template.wording(:question, 0).fill([2]) == "Q\n2"
  expect template.wording(:question, 1).fill([6]) == "Q"
  expect template.wording(:answer, 0).fill([2]) == "X"
  expect template.wording(:answer, 1).fill([6]) == "Y"
}

test "a case is narrowed to as if its line were a `require`" {
  shared = "a, b, c in 1..9\nrequire a != 2\n"
  template = parse("{shared}case x: a = 1\ncase y: a < b < c  # rising\ncase z: c = 1")
  expect template.narrowed_to(1) == parse("{shared}\nrequire a < b < c")
}

test "a case may have any name, and a variable may be called case" {
  name = each("whole", "in", "case", "a", "require", "question", "x_1")
  declaration = each("case, a in 1..9", "case in 1..9\na in 1..9", "a, case in 1..9")
  template = parse("{declaration}\n case  {name} : case < a")
  expect template.variables.size == 2 and template.cases.map(case => case.name) == [name]
}

test "a case's mistakes" {
  start = "a in 1..9\ncase x: a = 1\n"
  expect mistake(start + "require a > 1") == "3:1: `require` has to come before the first case"
  expect mistake(start + each("b in 1..2", "case in 1..2"))
    == "3:1: a declaration has to come before the first case"
  expect mistake(start + "case x: a = 2") == "3:6: there's already a case called x"
  expect mistake(start + "case X: a = 2") == "none"
  expect mistake(start + each("case 2: a = 2", "case _y: a = 2", "case : a = 2"))
    == "3:6: expected a case's name"
  expect mistake(start + "case y a = 2") == "3:8: expected `:`"
  expect mistake(start + "case y: a") == "3:10: expected a comparison, such as = or <"
}

test "a template can have 20 cases" {
  text = "a in 1..9\n" + List.filled_by(20, i => "case x{i}: a = {i}\n").join("")
  expect parse(text).cases.size == 20
  expect mistake(text + "case y: a = 1") == "22:1: a template can have at most 20 cases"
}

test "the cases' conditions count towards the limit" {
  chain = "a" + "=a".repeat(3333)
  text = "a in 1..2\nrequire {chain}\ncase x: {chain}\ncase y: {chain}\n"
  expect mistake(text + "case z: a = 1 or a = 2 and a = 3") == "none"
  expect mistake(text + "case z: 0 < a < 2") == "5:9: a template can have at most 10,000 conditions"
}
