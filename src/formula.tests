fn shown(operator: Operator, a: Int, b: Int) -> Text {
  expr = Expr.binary(operator, :variable(0), :variable(1))
  if expr.evaluate([a, b]) is some(value) { "{value}" } else { "no value" }
}

test "each operator gives its exact value" {
  expect Operator.all.map(operator => shown(operator, -4, 6))
    == ["2", "-10", "-24", "-2/3", "4096", "2", "2", "12", "-4", "6"]
  expect Operator.all.map(operator => shown(operator, 0, 0))
    == ["0", "0", "0", "no value", "1", "no value", "0", "0", "0", "0"]
  expect shown(:mod, 7, -3) == "-2"
}

test "dividing by zero is neither true nor false" {
  zero = Expr.number(:small(0))
  unknown = Condition.compare(:equal, :binary(:divide, zero, zero), zero)
  (yes, no) = (Condition.compare(:equal, zero, zero), Condition.compare(:less, zero, zero))
  expect Condition.opposite(unknown).decide([]) is none
  expect Condition.either(unknown, yes).decide([]) == true
  expect Condition.either(unknown, no).decide([]) is none
  expect Condition.both(unknown, no).decide([]) == false
  expect Condition.both(unknown, yes).decide([]) is none
}
