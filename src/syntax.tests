import ./helpers { condition }

// With a = 1, b = 2 and c = 3.
fn holds(text: Str) -> Bool { condition(text).decide([1, 2, 3]) == true }

fn mistake(text: Str) -> Text {
  _ = condition(text) catch scan.ParseError(e) { return "{e.column}: {e.message}" }
  "none"
}

test "operators bind as they do in algebra" {
  expect holds("a + b * c = 7") and holds("(a + b) * c = 9")
  expect holds("c - b - a = 0") and holds("12 / b / c = 2")
  expect holds("-b^2 = -4") and holds("b^c^2 = 512") and holds("b^-b = 1/4")
  expect holds("-7 mod c = 2") and holds("a + 7 mod b * c = 4")
  expect holds("a = 1 or a = 2 and a = 3") and not holds("not a = 1 and b = 1")
}

test "decimals and long numbers are exact" {
  expect holds("0.1 + 0.2 = 0.3") and holds("1.50 = c / b")
  expect holds("100000000000000000000001 - 100000000000000000000000 = a")
}

test "functions and chains" {
  expect holds("gcd(12, 18, 27) = c") and holds("lcm(b, c, 4) = 12") and holds("abs(a - c) = b")
  expect holds("min(b, a, c) = 1") and holds("max(a / b, b / c) = 2/3")
  expect holds("whole(6 / c)") and holds("not whole(b / c)")
  expect holds("a < b <= c") and not holds("a < c < b")
}

test "a mistake is reported where it is" {
  expect mistake("a + d = 1") == "5: d isn't a function, or a variable that's declared above"
  expect mistake("2a = 1") == "2: expected an operator: write * to multiply"
  expect mistake("a + b") == "6: expected a comparison, such as = or <"
  expect mistake("a or b = 1") == "3: expected a comparison, such as = or <"
  expect mistake("(a < b) + 1 = 2") == "10: a condition can't be used as a number"
  expect mistake("a = 1.") == "7: expected a digit after the point"
  expect mistake("a = ") == "5: expected a number, a variable or ("
  expect mistake("a != b != c").starts_with("10: != can't be part of a chain")
  expect condition("(".repeat(500)) fails TooDeep {}
}
