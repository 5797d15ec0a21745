# Notes

## Open questions about the spec
- SPEC.md doesn't say what a condition means when it divides by zero. Here such a comparison is
  neither true nor false, and a combination is valid only if every condition is true. So `not` can't
  make it pass, but `b = 0 or a / b > 1` holds when b is 0.
- It doesn't say what a zero divisor should lead to. Skipping it would lose valid combinations, as
  `0 * x = 0` holds for every x. Here the generator then loops over that variable's range.
- It doesn't say what the work limit counts. Here it counts the generator's steps: each value that
  a loop tries, each calculation and each test.

## Rules that must always hold
1. Every version satisfies all of my ranges and conditions, in exact arithmetic: nothing is rounded
   and nothing overflows.
2. A run that says it's complete has found every valid combination.
3. No combination is given to me twice.
4. A variable is calculated by division only after checks for a zero divisor and a remainder.
5. A run never takes more steps than my work limit, and tells me if that cut it short.
6. An answer in the key belongs to the question with the same number, and shows its exact value.
