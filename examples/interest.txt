# Compound interest that comes to a whole number of cents.
hundreds in 1..50
rate in 2..12
years in 2..4
cents in 1..1000000

require cents / 100 = 100 * hundreds * (1 + rate / 100)^years

question: $[[100 * hundreds]] earns [[rate]]% a year, compounded yearly.
question: What is it worth after [[years]] years?
answer: $[[cents / 100: decimal 2]]
