# An equation with x on both sides, and just one solution.
a, c in -9..9
b, d in 1..20
x in -50..50

require a * x + b = c * x + d
require a != c and a * c != 0 and x != 0

question: Solve [[a, b: terms x, 1]] = [[c, d: terms x, 1]].
answer: x = [[x]]
