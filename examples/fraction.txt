# Adding two fractions, where the sum reduces.
a, c in 1..11
b, d in 2..12
top, bottom in 1..200

require a < b and gcd(a, b) = 1
require c < d and gcd(c, d) = 1
require b != d
require bottom = lcm(b, d)
require a / b + c / d = top / bottom
require gcd(top, bottom) > 1

question: Work out [[a / b]] + [[c / d]], in lowest terms.
answer: [[top]]/[[bottom]] = [[top / bottom]]
