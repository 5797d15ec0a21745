import ./helpers { abc, expr }

// a, b and c are each from -3 to 3.
test "a power is whole only if its exponent can't be negative" {
  expect is_always_whole(expr("2^(a + 3) - gcd(b, c)"), abc())
  expect not is_always_whole(expr("2^(a + 2)"), abc())
  expect not is_always_whole(expr("abs(a / 2)"), abc())
}

test "a quotient is sure to have a value only if its divisor can't be zero" {
  expect always_has_value(expr("a / (2 * (b + 4)) + c mod -2"), abc())
  expect not always_has_value(expr("a / (b + 3)"), abc())
  expect not always_has_value(expr("gcd(a / 2, b)"), abc())
}
