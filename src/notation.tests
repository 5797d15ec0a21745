import ./helpers { abc, condition }

test "brackets are kept only where they matter, or help" {
  text = each(
    "a - (b - c) = a - b - c",
    "(-a)^2 != -a^2",
    "(a^b)^c < a / (b * c)",
    "-(a + b) * c >= (a * (-b)) mod 3",
    "not whole(abs(a) / gcd(a + 1, b))",
    "a = 1 or a = 2 or (b = 1 and not (c = 1 or c = 2))",
  )

  expect condition_text(condition(text), abc()) == text
}

test "any two operators read back as they were nested" {
  (outer, inner) = (each(Operator.all), each(Operator.all))
  (a, b) = (Expr.variable(0), Expr.binary(:add, :variable(1), :number(:small(3))))
  nested = Expr.binary(inner, a, b)
  expr = each(
    Expr.binary(outer, nested, b),
    Expr.binary(outer, :negative(nested), b),
    Expr.binary(outer, :negative(a), :abs(b)),
    Expr.binary(outer, a, :binary(inner, b, :number(:small(1)))),
  )

  text = expr_text(expr, abc())
  if expr is :binary(:power, _, :binary(:divide, _, _)) {
    expect text == "a^((b + 3) / 1)"  // The reader refuses this exponent.
  } else {
    expect helpers.expr(text) == expr
  }
}
