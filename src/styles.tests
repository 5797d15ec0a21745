import ./helpers

fn value(text: Str) -> Fraction {
  helpers.expr(text).evaluate([0, 0, 0]) else panic("it has no value")
}

fn quadratic(a: Str, b: Str, c: Str) -> Text {
  sum_of_terms([(value(a), "x^2"), (value(b), "x"), (value(c), "1")])
}

test "only a negative number or a fraction is bracketed" {
  expect ["6/2", "0", "-3", "2/4"].map(text => bracketed(value(text)))
    == ["3", "0", "(-3)", "(1/2)"]
}

test "a decimal is exact, or is refused" {
  expect decimal(value("-1/40")) == "-0.025"
  expect decimal(value("300/3")) == "100"
  expect decimal(value("0"), places: 2) == "0.00"
  expect decimal(value("5/2"), places: 2) == "2.50"
  expect decimal(value("1/8"), places: 2) is none
  expect decimal(value("1/6")) is none
}

test "a decimal reads back as the same value" (top: Int, twos: u8, fives: u8) {
  exact = "{top} / (2^{twos} * 5^{fives})"
  text = decimal(value(exact)) else panic("it has a decimal")
  expect value("{text} - {exact}").sign() == 0
}

test "a sum of terms has no 1x, 0x or + -" {
  expect quadratic("2", "-1", "3") == "2x^2 - x + 3"
  expect quadratic("-1", "0", "-1") == "-x^2 - 1"
  expect quadratic("0", "-2/4", "1/3") == "-(1/2)x + 1/3"
  expect quadratic("0", "0", "0") == "0"
}
