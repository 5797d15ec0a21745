import ./template

fn refusal(arguments: [Text]) -> Text {
  _ = read_all(arguments) catch e { return "{e.typed}: {e.problem}" }
  "none"
}

test "a value is digits, perhaps with a minus sign" {
  settings = read_all(["b=-5", "a=007", "A=-0", "x_1=-99999999999999999999"])
  expect settings.map((name, setting) => "{name} {setting.value}")
    == ["b -5", "a 7", "A 0", "x_1 -99999999999999999999"]
}

test "any number is read as it's written" (value: Int) {
  expect read_all(["a={value}"]).get("a")?.value.to_int() == value
}

test "a setting needs an equals sign" {
  typed = each("", "a", "3", "a:3", "--all")
  expect refusal([typed]) == "{typed}: expected NAME=VALUE"
}

test "nothing else is a value" {
  value = each(
    "",
    "-",
    "--1",
    "+1",
    "1.0",
    "1/1",
    "1e3",
    "0x1",
    "1_0",
    "1,000",
    " 1",
    "1 ",
    "b",
    "=1",
    "1..2",
    "1,b=2",
    "−1",
    "٣",
  )
  expect refusal(["b=1", "a={value}"]) == "a={value}: the value has to be a whole number in digits"
}

test "a name can only be set once, even to the same value" {
  again = each("b=4", "b=04", "b=5")
  expect refusal(["b=4", "a=3", again]) == "{again}: b is already set"
}

fn ranges(text: Str, arguments: [Text]) -> Text {
  exercise = apply(read_all(arguments), template.parse(text)) catch WrongSetting(e) {
    return "{e.typed}: {e.problem}"
  }

  exercise.variables.map(v => "{v.name} in {v.low}..{v.high}").join(", ")
}

test "only the variables that are set get another range" {
  text = "a, A, ab in 2..5\nc in -9..9"
  expect ranges(text, []) == "a in 2..5, A in 2..5, ab in 2..5, c in -9..9"
  expect ranges(text, ["c=-9", "a=5"]) == "a in 5..5, A in 2..5, ab in 2..5, c in -9..-9"
}

test "a name has to be a variable's, just as it's declared" {
  typed = each("b=3", "A=3", "=3", "a =3", " a=3", "-a=3", "big=3")
  expect ranges("a in 2..5\ncase big: a > 2", ["a=3", typed])
    == "{typed}: the template has no such variable"
}

test "a value has to be within the declared range" {
  typed = each("a=1", "a=6", "a=-3", "a=18446744073709551619")
  expect ranges("a in 2..5", [typed]) == "{typed}: a is declared in 2..5"
}

test "a value can be at either end of the widest range, and not past it" {
  widest = "-9223372036854775808..9223372036854775807"
  (end, past) = each(
    ("-9223372036854775808", "-9223372036854775809"),
    ("9223372036854775807", "9223372036854775808"),
  )
  expect ranges("a in {widest}", ["a={end}"]) == "a in {end}..{end}"
  expect ranges("a in {widest}", ["a={past}"]) == "a={past}: a is declared in {widest}"
}
