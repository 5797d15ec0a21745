fn refusal(arguments: [Text]) -> Text {
  _ = read_all(arguments) catch e { return "{e.typed}: {e.problem}" }
  "none"
}

test "a value is digits, perhaps with a minus sign" {
  settings = read_all(["b=-5", "a=007", "A=-0", "x_1=-99999999999999999999"])
  expect settings.map((name, setting) => "{name} {setting.value}")
    == ["b -5", "a 7", "A 0", "x_1 -99999999999999999999"]
}

test "any number is read as it's written" (value: Int) {
  expect read_all(["a={value}"]).get("a")?.value.to_int() == value
}

test "a setting needs an equals sign" {
  typed = each("", "a", "3", "a:3", "--all")
  expect refusal([typed]) == "{typed}: expected NAME=VALUE"
}

test "nothing else is a value" {
  value = each(
    "",
    "-",
    "--1",
    "+1",
    "1.0",
    "1/1",
    "1e3",
    "0x1",
    "1_0",
    "1,000",
    " 1",
    "1 ",
    "b",
    "=1",
    "1..2",
    "1,b=2",
    "−1",
    "٣",
  )
  expect refusal(["b=1", "a={value}"]) == "a={value}: the value has to be a whole number in digits"
}

test "a name can only be set once, even to the same value" {
  again = each("b=4", "b=04", "b=5")
  expect refusal(["b=4", "a=3", again]) == "{again}: b is already set"
}
