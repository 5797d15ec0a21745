# An even mix of quadratics with two real roots, one and none.
a in 1..9
b, c in -20..20
question: How many real roots has [[a, b, c: terms x^2, x, 1]] = 0?

case two: b^2 > 4*a*c
answer: Two
case one: b^2 = 4*a*c
answer: One, x = [[-b / (2*a)]]
case none: b^2 < 4*a*c
answer: None
