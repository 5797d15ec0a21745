import ./helpers { condition }

// One combination in how many passes, by each outlook.
fn rarities(text: Str) -> List<Int> {
  variables: List<Variable> = [
    Variable { name: "a", low: 1, high: 1000 },
    Variable { name: "b", low: 1, high: 20 },
  ]
  Outlook.all.map(
    outlook => (1.0 / pass_rate(condition(text), variables, outlook)).round().to_int() else 0
  )
}

test "the outlooks agree unless an equation blurs a variable" {
  expect rarities("a^2 = abs(b) + 1") == [1000, 1000, 1000]
  expect rarities("a = b mod 5") == [1000, 1000, 1000]
  expect rarities(each("whole(a / 5)", "a mod 5 < 1")) == [2, 2, 2]
}

test "a blurred variable's range only counts in the narrow outlook" {
  expect rarities("a mod 5 = 0") == [1000, 2, 5]
  expect rarities("b = a mod 5") == [1000, 20, 20]
  expect rarities(each("a mod b = 0", "gcd(a, b) = 1", "(-1)^a = 1", "max(a, 9) = a"))
    == [1000, 2, 2]
}
