import scan
import ./formula { Operator }
import ./helpers { expr }
import ./syntax

// a, b and c are each from -3 to 3.
fn refused(base: Str, exponent: Str) -> Refusal? {
  refusal(expr(base), expr(exponent), helpers.abc())
}

test "the powers of a textbook are allowed" {
  expect refused("1 + a / 1200", "360") is none
  expect refused("2", "min(a, b) - c") is none
  expect refused("2", "33000") is none
  expect expr("(-1)^(a * 10^14 + 1)").evaluate([3, 0, 0]).map(power => "{power}") == "-1"
}

test "a power that's too large, or may be a root, is refused" {
  expect refused("2", "34000") == :long_power
  expect refused("1 / 2", "-34000") == :long_power
  expect refused("a^1000", "1000") == :long_power
  expect refused("-1", "a * 10^17 + 1") == :long_exponent
  expect refused("4", "0.5") == :fractional_exponent
  expect refused("4", "2^a") == :fractional_exponent
  expect expr("9^9^9") fails scan.ParseError { column: 2, .. }
}

test "a remainder is a fraction if either side may be" {
  expect refused("4", each("a mod 3", "9^(a mod 9) mod 5")) is none
  expect refused("4", each("a / 2 mod 3", "a mod 1.5", "2^a mod 3")) == :fractional_exponent
  expect refused("a mod 2", "30000") is none
  expect refused(each("a / 10^100 mod 1", "a mod (3 / 10^100)"), "101") == :long_power
}

test "an exponent is judged by its own values, and not by the numbers in it" {
  text = each(
    "1.035^(year - 2000)",
    "1.02^(4 * (2015 - year))",
    "900^abs(year - 2015)",
    "2^min(100 * year, 5)",
  )
  var input = scan.new(text)
  _ = syntax.read_expr(edit input, [Variable { name: "year", low: 2000, high: 2030 }])
}

type Joint = add | subtract | multiply | min | max

// A variable with four values from `low`, less a number that's near them.
data Offset { low: i16, gap: i8, is_absolute: Bool }

fn Offset.expr(self, index: Size) -> Expr {
  difference = Expr.binary(:subtract, :variable(index), :number(:small(Int(@low) + @gap)))
  if @is_absolute { :abs(difference) } else { difference }
}

fn Joint.join(self, left: Expr, right: Expr) -> Expr {
  :binary(Operator.from_name(@name) else panic("a joint is an operator"), left, right)
}

test "a power of ten is refused just if it can pass 10^10000" (
  offsets: [Offset; 3],
  inner: Joint,
  outer: Joint,
) {
  variables =
    offsets.map(offset => Variable { name: "n", low: offset.low, high: Int(offset.low) + 3 })
  exponent = outer.join(inner.join(offsets[0].expr(0), offsets[1].expr(1)), offsets[2].expr(2))
  var largest = 0
  for choice in 0..64 {
    values = [
      variables[0].low + choice % 4,
      variables[1].low + choice / 4 % 4,
      variables[2].low + choice / 16,
    ]
    value = exponent.evaluate(values)?.top else panic("nothing divides")
    largest = max(largest, value.abs().to_int() else panic("it's small"))
  }

  expect (refusal(expr("10"), exponent, variables) is not none) == (largest > 10_000)
}
