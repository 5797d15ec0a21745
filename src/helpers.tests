// What the tests of several modules share.
import scan
import ./formula { Condition, Expr }
import ./syntax
import ./variable { Variable }

pub fn abc() -> List<Variable> {
  ["a", "b", "c"].map(name => Variable { name, low: -3, high: 3 })
}

pub fn expr(text: Str) -> Expr {
  var input = scan.new(text)
  parsed = syntax.read_expr(edit input, abc())
  input.expect_end()
  parsed
}

pub fn condition(text: Str) -> Condition {
  var input = scan.new(text)
  parsed = syntax.read_condition(edit input, abc())
  input.expect_end()
  parsed
}
