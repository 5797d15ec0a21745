import scan
import ./helpers { expr }
import ./syntax

// a, b and c are each from -3 to 3.
fn refused(base: Str, exponent: Str) -> Refusal? {
  refusal(expr(base), expr(exponent), helpers.abc())
}

test "the powers of a textbook are allowed" {
  expect refused("1 + a / 1200", "360") is none
  expect refused("2", "min(a, b) - c") is none
  expect refused("2", "33000") is none
  expect expr("(-1)^(a * 10^14 + 1)").evaluate([3, 0, 0]).map(power => "{power}") == "-1"
}

test "a power that's too large, or may be a root, is refused" {
  expect refused("2", "34000") == :long_power
  expect refused("1 / 2", "-34000") == :long_power
  expect refused("a^1000", "1000") == :long_power
  expect refused("-1", "a * 10^17 + 1") == :long_exponent
  expect refused("4", "0.5") == :fractional_exponent
  expect refused("4", "2^a") == :fractional_exponent
  expect expr("9^9^9") fails scan.ParseError { column: 2, .. }
}

test "an exponent is judged by its own values, and not by the numbers in it" {
  text = each(
    "1.035^(year - 2000)",
    "1.02^(4 * (2015 - year))",
    "900^abs(year - 2015)",
    "2^min(100 * year, 5)",
  )
  var input = scan.new(text)
  _ = syntax.read_expr(edit input, [Variable { name: "year", low: 2000, high: 2030 }])
}
