# A quadratic with two different whole roots.
a in 1..3
b, c in -40..40
r, s in -9..9

require b = -a * (r + s)
require c = a * r * s
require r < s

question: Solve [[a, b, c: terms x^2, x, 1]] = 0.
answer: x = [[r]] or x = [[s]]
