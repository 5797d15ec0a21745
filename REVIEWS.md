# Reviews

## 2027-01-09, of e4c1e2f
I tried about 50 odd blanks and units, 50 odd options and settings, 64-bit ends, the largest powers
and formulas, overlapping cases, and templates that were doubled, linked, piped or not UTF-8. I ran
about 30 textbook exercises, and compared the steps that `--set` takes in eight of them with copies
that have the numbers written in. 4,000 random templates with cases and settings agreed with a brute
force that I wrote separately. No run gave an invalid combination, wrongly said that there were no
others, or crashed. I found two bugs.

### Bugs
**1. A sum of terms is typeset with the wrong value if a unit has its own `\( \)`.** Run this with
`--all`:

```
a in 3..3
question: [[a, -1: terms \(x + 1\), \(y - 2\)]]
answer: A
```

- The right answer reads as 3(x + 1) - (y - 2). README.md says that wording may be LaTeX and that a
  unit that's a sum gets brackets, and the same units in `$ $` do get them.
- The program prints `3\(x + 1\) - \(y - 2\)`, with exit code 0 and no warning. LaTeX doesn't show
  `\(` or `\)`, so that's typeset as 3x + 1 - y - 2. `\[x + 1\]` goes the same way.
- A number also runs into a unit whose first digit or fraction follows markup that isn't shown. Each
  of these should get brackets, as the bare `2^x` and `\frac{1}{2}x` do. README.md only excepts a
  digit that's inside a command.

| Unit, with coefficient 3 | Printed | Reads as |
|-|-|-|
| `$2^x$` | `3$2^x$` | 32^x |
| `\(2^x\)` | `3\(2^x\)` | 32^x |
| `\displaystyle\frac{1}{2}x` | `3\displaystyle\frac{1}{2}x` | 3½x |

**2. `--count` can use up the limit and give lopsided picks where half of all combinations are
valid.** This is milder, since the versions are valid and the command warns. Ask for horizontal
lines, by `--set m=0 --set k=3 --set y=3 --set v=3`:

```
m in -9..9
k, x, y, u, v in -5000..5000
require y = m*x + k
require v = m*u + k
require x < u
question: Find the line through ([[x]], [[y]]) and ([[u]], [[v]]).
answer: y = [[m, k: terms x, 1]]
```

- The right answer is ten picks from the whole range, with exit code 0. Any x < u will do, and
  NOTES.md gives random draws up to half of the limit. `--set m=0 --set k=3` alone allows exactly the
  same combinations, and gives that answer in 118 steps.
- The program takes all 10,000,000 steps and exits with 4, and every x is below -4,500. Raising
  `--limit`, as it advises, only helps at 200,060,014 steps, which take 10 s and 3.5 GB.
  `--set m=0 --set y=3 --set v=3` ends with 4 too.

### For the owner to decide
The first five are gaps that README.md or NOTES.md already names. I tried each.
- **`--set` refuses a value outside the declared range,** with exit code 2. The ticket would run it,
  and doesn't list it as a wrong option. So the key for a book's own numbers can still need an edited
  template. This is the open question in NOTES.md.
- **Overlapping cases usually go unnoticed with `--count`.** With `a in 1..1000` and the cases
  `a <= 500` and `a >= 500`, a run ends with 0. The mistake only shows once 500 is picked, so a
  template that has been in use can fail on a new seed.
- **An exponent that may be negative stops an equation from being solved.** With `a in 1..999`,
  `n in -3..6`, `v in 1..1000000000` and `v = a * 10^n`, the run finds nothing and ends with 4, even
  with `--set n=-1`. With `n in 0..6` it takes 30 steps. `abs` of a fraction isn't solved either, and
  nor is `x = 2^(a mod 4)`, though that exponent is never negative.
- **Some other units change their value without warning.** With coefficient 3, these are printed:
  `3\mathbf{2a}`, `3x plus 1`, `3A \cup B` and `3⟨0| + ⟨1|`.
- **The limit doesn't bound time.** `whole(100*p*(1 + r/36500)^(365*y))`, with `p in 100..10000`,
  `r in 1..20` and `y in 1..5`, took 33 s for 4,000,000 steps.
- **Random picks aren't equally likely where a divisor can be zero.** With `a in 0..2`, `x in 0..4`
  and `a*x = 0`, over 600 seeds, (1, 0) came first 202 times and (0, 2) came first 28 times. Nothing
  promises even odds.
- **The comma of LaTeX's thin space `\,` ends a unit.** So `[[a, b: terms \,dx, \,dy]]` is refused,
  with "expected a unit for each value".

## 2027-01-09, second review, of c4ae903
I looked mostly at the planner, which the review above didn't: about 35 exercises of up to 1,000
variables, and 400 random ones that were each written in two equivalent ways. I also tried about 110
odd lines and blanks, very long wording, 15-digit exponents, a full disk, the memory that `--count`
takes, and the spread of picks and shuffles over 1,000 seeds. I saw no invalid version, false "no
others" or crash. I found three bugs. In each, an easy exercise uses up the limit, so the command
does warn and exit with 4. The two bugs above are still open.

### Bugs
**3. "The answer is a multiple of 5" can stop the answer from being calculated.** Run this with no
options:

```
a, b, c, d, e in 1..100
s in 1..1000000
require s = a^2 + b^2 + c^2 + d^2 + e^2
require s mod 5 = 0
question: Add the squares of [[a]], [[b]], [[c]], [[d]] and [[e]].
answer: [[s]]
```

- The right answer is ten versions and exit code 0, since one choice of a to e in five is valid.
  Writing the same condition as `whole(s / 5)` gives that in 357 steps.
- The program loops over s, calculates nothing, and finds 2 versions in 10,000,000 steps.
- It's common. Of 400 random sums and products with `t mod k = 0`, 31 ended with 4 where
  `whole(t / k)` ended with 0, and none went the other way.
- `--all` suffers too. With `a, b, c in 1..100`, `v in 1..1000000`, `v = a * b * c` and
  `v mod 1000 = 0`, it stops at 18,043 of the 19,930 versions. With `whole(v / 1000)` it finishes in
  3,010,100 steps.

**4. Where a quotient is 0 / 0, the generator tries the variable's whole range, though no value can
pass.** Run this with `--all`:

```
a, b, c, d in -9..9
m in -10000..10000
require m = (d - b) / (c - a)
question: Find the slope from ([[a]], [[b]]) to ([[c]], [[d]]).
answer: [[m]]
```

- The right answer is all 35,358 versions and exit code 0. NOTES.md has a loop for a zero divisor
  "if every value solves the equation", and here none does, since it divides by zero. Adding the
  needless `require c != a` gives that answer in 289,521 steps.
- The program prints `let m be each of -10000..10000` for two equal points, rejects each value, and
  stops at 24,560 versions.
- With `a in -9..9`, `b in -20..20`, `x in -10000000..10000000` and `x = b / a`, `--all` gives 117 of
  the 234 versions, and none with a positive a. With `--set a=0 --set b=0` it ends with 4, where the
  ticket asks for 3.

**5. An exercise in several parts loops over answers that it could calculate.** Run this with no
options:

```
a, b, c, d, e, f, g, h, i, j, k, l in 10..99
p, q, r, s, t, u in 1..50
require p = gcd(a, b) and q = gcd(c, d) and r = gcd(e, f)
require s = gcd(g, h) and t = gcd(i, j) and u = gcd(k, l)
question: Reduce [[a]]/[[b]], [[c]]/[[d]], [[e]]/[[f]], [[g]]/[[h]], [[i]]/[[j]], [[k]]/[[l]].
answer: Divide by [[p]], [[q]], [[r]], [[s]], [[t]], [[u]].
```

- The right answer is ten varied versions and exit code 0, since 96% of the choices of a to l are
  valid. Five parts take 150 steps, and these six take 180 if p to u are widened to `1..99`.
- The program loops over r, s, t and u, and takes all 10,000,000 steps. Every question begins
  `Reduce 10/10, 10/10, 10/11, 10/11`.
- Ten parts of the form `d = n mod 10`, with n in 100..999 and d in 0..9, end with 4 too. And 20
  rising numbers in 1..100, as `a < b < … < t`, give no version at all, where 15 give ten.

### For the owner to decide
- **Ten versions can take gigabytes.** Where the draws fail, `--count` holds all that the search
  finds, and not just what it prints. With 100 variables in 1..100 and a chain of `<=` over twelve of
  them, a run with no options took 3.7 GB, and with 300 it took 12 GB. With 1,000 it took 7.9 GB at a
  fifth of the default limit. I didn't try the whole limit, which would need about 39 GB.
- **One question can be printed twice with different answers.** NOTES.md keeps both. With
  `r in -9..9`, `n in 1..81` and `r^2 = n`, a page had `Solve x^2 = 64.` as both 3 and 5, with the
  answers -8 and 8. The exit code is 0, and the note on repeats doesn't say that the keys differ.
- **Evaluation bars can hide a sign.** NOTES.md counts bars before `^` as brackets. So with
  coefficient 3, the unit `x\big|^b_a - y\big|^b_a` gets none, and its value changes without warning.
