# Reviews

## 2027-01-09, of e4c1e2f
I tried about 50 odd blanks and units, 50 odd options and settings, 64-bit ends, the largest powers
and formulas, overlapping cases, and templates that were doubled, linked, piped or not UTF-8. I ran
about 30 textbook exercises, and compared the steps that `--set` takes in eight of them with copies
that have the numbers written in. 4,000 random templates with cases and settings agreed with a brute
force that I wrote separately. No run gave an invalid combination, wrongly said that there were no
others, or crashed. I found two bugs.

### Bugs
**1. A sum of terms is typeset with the wrong value if a unit has its own `\( \)`.** Run this with
`--all`:

```
a in 3..3
question: [[a, -1: terms \(x + 1\), \(y - 2\)]]
answer: A
```

- The right answer reads as 3(x + 1) - (y - 2). README.md says that wording may be LaTeX and that a
  unit that's a sum gets brackets, and the same units in `$ $` do get them.
- The program prints `3\(x + 1\) - \(y - 2\)`, with exit code 0 and no warning. LaTeX doesn't show
  `\(` or `\)`, so that's typeset as 3x + 1 - y - 2. `\[x + 1\]` goes the same way.
- A number also runs into a unit whose first digit or fraction follows markup that isn't shown. Each
  of these should get brackets, as the bare `2^x` and `\frac{1}{2}x` do. README.md only excepts a
  digit that's inside a command.

| Unit, with coefficient 3 | Printed | Reads as |
|-|-|-|
| `$2^x$` | `3$2^x$` | 32^x |
| `\(2^x\)` | `3\(2^x\)` | 32^x |
| `\displaystyle\frac{1}{2}x` | `3\displaystyle\frac{1}{2}x` | 3½x |

**2. `--count` can use up the limit and give lopsided picks where half of all combinations are
valid.** This is milder, since the versions are valid and the command warns. Ask for horizontal
lines, by `--set m=0 --set k=3 --set y=3 --set v=3`:

```
m in -9..9
k, x, y, u, v in -5000..5000
require y = m*x + k
require v = m*u + k
require x < u
question: Find the line through ([[x]], [[y]]) and ([[u]], [[v]]).
answer: y = [[m, k: terms x, 1]]
```

- The right answer is ten picks from the whole range, with exit code 0. Any x < u will do, and
  NOTES.md gives random draws up to half of the limit. `--set m=0 --set k=3` alone allows exactly the
  same combinations, and gives that answer in 118 steps.
- The program takes all 10,000,000 steps and exits with 4, and every x is below -4,500. Raising
  `--limit`, as it advises, only helps at 200,060,014 steps, which take 10 s and 3.5 GB.
  `--set m=0 --set y=3 --set v=3` ends with 4 too.

### For the owner to decide
The first five are gaps that README.md or NOTES.md already names. I tried each.
- **`--set` refuses a value outside the declared range,** with exit code 2. The ticket would run it,
  and doesn't list it as a wrong option. So the key for a book's own numbers can still need an edited
  template. This is the open question in NOTES.md.
- **Overlapping cases usually go unnoticed with `--count`.** With `a in 1..1000` and the cases
  `a <= 500` and `a >= 500`, a run ends with 0. The mistake only shows once 500 is picked, so a
  template that has been in use can fail on a new seed.
- **An exponent that may be negative stops an equation from being solved.** With `a in 1..999`,
  `n in -3..6`, `v in 1..1000000000` and `v = a * 10^n`, the run finds nothing and ends with 4, even
  with `--set n=-1`. With `n in 0..6` it takes 30 steps. `abs` of a fraction isn't solved either, and
  nor is `x = 2^(a mod 4)`, though that exponent is never negative.
- **Some other units change their value without warning.** With coefficient 3, these are printed:
  `3\mathbf{2a}`, `3x plus 1`, `3A \cup B` and `3⟨0| + ⟨1|`.
- **The limit doesn't bound time.** `whole(100*p*(1 + r/36500)^(365*y))`, with `p in 100..10000`,
  `r in 1..20` and `y in 1..5`, took 33 s for 4,000,000 steps.
- **Random picks aren't equally likely where a divisor can be zero.** With `a in 0..2`, `x in 0..4`
  and `a*x = 0`, over 600 seeds, (1, 0) came first 202 times and (0, 2) came first 28 times. Nothing
  promises even odds.
- **The comma of LaTeX's thin space `\,` ends a unit.** So `[[a, b: terms \,dx, \,dy]]` is refused,
  with "expected a unit for each value".
