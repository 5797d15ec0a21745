# exgen

exgen makes many versions of a textbook exercise, all with tidy answers. You write a template with
whole-number ranges, conditions and the wording. exgen turns it into nested loops that find suitable
numbers, which it calls a generator. It prints the generator, and runs it within a work limit to
fill in the questions and an answer key.

## A first exercise
This template is in examples/quadratic.txt:

```
# A quadratic with two different whole roots.
a in 1..3
b, c in -40..40
r, s in -9..9

require b = -a * (r + s)
require c = a * r * s
require r < s

question: Solve [[a, b, c: terms x^2, x, 1]] = 0.
answer: x = [[r]] or x = [[s]]
```

From the project's folder, build the command and ask it for three versions:

```
stet release -o out/exgen
out/exgen examples/quadratic.txt --count 3
```

It prints the generator, the questions and their answers:

```
Generator

for r in -9..9:
  for s in -9..9:
    require r < s                                         # line 8
    for a in 1..3:
      let b = -a * (r + s)                                # line 6
      require -40 <= b <= 40
      let c = a * r * s                                   # line 7
      require -40 <= c <= 40
      yield (a, b, c, r, s)

Questions

1. Solve 2x^2 + 18x + 16 = 0.
2. Solve x^2 - 3x = 0.
3. Solve 2x^2 - 18x = 0.

Answer key

1. x = -8 or x = -1
2. x = 0 or x = 3
3. x = 0 or x = 9
```

It then says how the run ended, on standard error:

```
exgen: 3 versions in 74 steps: as many as were asked for
```

Add `--seed 2` to get three other versions. There are more templates to start from in examples/.

## Writing a template
| Line | Meaning |
|-|-|
| `a, b in -9..9` | This declares variables, before they're used. A range includes both ends. |
| `require CONDITION` | Every version has to satisfy this. |
| `question: TEXT`, `answer: TEXT` | These give the wording. Repeat one for more lines. |
| `case NAME: CONDITION` | This starts a [case](#cases). Its name can be any word that no other case has. |
| `# …` | This is a comment, anywhere but in the wording. |

An **expression** has whole numbers, exact decimals such as `0.25`, variables, `+ - * / ^ mod`,
brackets, and `abs`, `gcd`, `lcm`, `min` and `max`. `/` gives an exact fraction. `a mod b` is the
exact remainder of any two numbers, with the sign of b, so `-1/3 mod 0.25` is 1/6. There are no
roots: declare `r`, and `require r^2 = n`.

A **condition** compares expressions by `= != < <= > >=`, perhaps in a chain such as `0 < a < b`, or
is `whole(EXPRESSION)`. Join conditions by `and`, `or` and `not`.

A **blank** in the wording shows any expression:

| Blank | Shows |
|-|-|
| `[[a / b]]` | `-3/4`, in lowest terms |
| `[[b: bracketed]]` | `(-4)`, with brackets only around a negative number or a fraction |
| `[[a / b: decimal]]`, `[[a / b: decimal 3]]` | `-0.75`, `-0.750`. It never rounds. |
| `[[2, -1, 0: terms x^2, x, 1]]` | `2x^2 - x`, with no `1x`, `0x` or `+ -` |

If a version's numbers leave a blank with no value, or a decimal would need rounding, that's a
mistake in the template. exgen names the numbers and prints no questions.

Wording is plain text or LaTeX. In `terms`, what follows each coefficient is called its unit, and a
unit that's a sum gets brackets, as in `2(x + 1)` or `2(\mathbf{a + b})`. **Write your own brackets
around these units,** which would otherwise read as another value:
- A sum in words or in other markup, such as `x plus 1`, `A \cup B` or `\(x + 1\)`.
- A sum with evaluation bars, such as `x\big|^b_a - y\big|^b_a`.
- A unit whose leading digit or fraction is inside a command or after other markup, such as
  `\mathbf{2a}`, `$2^x$` or `\displaystyle\frac{1}{2}x`.

## Options and exit codes
| Option | Meaning |
|-|-|
| `-n N`, `--count N` | Pick N different combinations at random. The default is 10. |
| `--seed N` | Pick other ones. The same template and options always give the same output. |
| `--all` | Make every version, in the generator's order. |
| `--limit STEPS` | Take at most this many steps. The default, 10,000,000, takes a second or so with ordinary numbers. A step is a value that a loop tries, a calculation or a test. |
| `--set NAME=VALUE` | Give a variable this value in every version. Repeat it to set several. |
| `--plan` | Print the generator, and don't run it. |

The closing message says how the run ended, and so does the exit code. With 3 or 4, the versions
that were found are still printed.

| Code | Meaning |
|-|-|
| 0 | You got the versions that you asked for, and the work limit didn't narrow the choice. |
| 1 | The template has a mistake. |
| 2 | An option is wrong, the file can't be read, or the output can't be written. |
| 3 | There are no valid combinations, or fewer than you asked for. |
| 4 | The work limit was reached, so there may be more, or the picks may favor earlier values. |

## Cases
An exercise with several kinds of answer can have a case for each. This is examples/roots.txt:

```
# An even mix of quadratics with two real roots, one and none.
a in 1..9
b, c in -20..20
question: How many real roots has [[a, b, c: terms x^2, x, 1]] = 0?

case two: b^2 > 4*a*c
answer: Two
case one: b^2 = 4*a*c
answer: One, x = [[-b / (2*a)]]
case none: b^2 < 4*a*c
answer: None
```

Everything before the first case is shared, and all declarations and `require` lines go there. A
case's `question:` and `answer:` lines follow the shared ones in its own versions, so their blanks
only need values there. Each case needs a question and an answer, shared or its own.

A valid combination satisfies the shared conditions and makes a case true. It's a mistake if one
that's chosen makes two cases true, and then no questions are printed. An overlap on numbers that
weren't chosen goes unnoticed.

Each case has its own generator, so a rare one is solved for. `--all` runs them in order, within the
one limit. `--count` deals its places to the cases in turn, skips any for which no more can be
found, and shuffles the list. There each case has an equal share of the limit, rounded down, and
can't use another's. If the limit stops any case, the exit code is 4, even if the others make up the
number. A tally comes before the closing message:

```
exgen: cases: two 5, one 0 (cut short), none 5
```

## Setting a variable
`out/exgen examples/quadratic.txt --set a=1` makes only versions in which a is 1. It prints and runs
the generator that the template would get with `a in 1..1`, so no work goes on other values. Any
variable can be set, even one that would be calculated, and you can repeat the option for others.

The closing message, the tally and the exit code then go by the combinations that have those values.
If the conditions allow none, the exit code is 3.

A value is a whole number in digits, perhaps with a minus sign. **It has to be within the variable's
declared range**, since every version satisfies your ranges. Any other value is a wrong option, and
so is a name that isn't declared or is set twice, also with `--plan`. Then the message quotes the
setting, and nothing goes to standard output.

## Reading a generator
exgen chooses which variables to loop over, which to calculate from your equations and where each
test can first run. A `require` that fails moves on to the loop's next value.

A calculation that divides shows its checks for a zero divisor and a remainder, as
`out/exgen examples/linear.txt --plan` does. There `let x be each of …` is a loop over all the steps
that follow. If a zero denominator would lead to that loop, as in `m = (d - b) / (c - a)`, the
generator tests `c - a != 0` first.

## Limits
- **Some equations can't be solved.** One can usually be solved for a variable that it's linear in,
  even in a denominator. It can't if it has an exponent that may be negative, or `abs`, `min` or
  `max` of a fraction. A condition that isn't solved is tested, which is slower and finds the same
  combinations.
- **Many parts can use up the work limit.** An exercise such as six fractions to reduce is generated
  a part at a time, but a random draw has to get through all of the parts at once. So give each part
  ranges that most of its numbers pass.
- **The work limit bounds steps, and not time.** Reading, planning, checking for a second true case
  and printing aren't counted.
- **A template can have at most 1,000 variables, 10,000 conditions and 20 cases.** The cases'
  conditions count too, and a chain or an `and` counts as the conditions that it's split into. Going
  past any of these is a mistake, also with `--plan`. At the limits, planning takes a few seconds
  for each case, and longer if the conditions fill megabytes.
- **All of the versions are held in memory.** Each takes 200 bytes or more, and 8 for each variable.
  With `--count`, a search takes about 8 MB more, however many combinations it finds.

NOTES.md has the finer rules.

## What's proved, and what's tested
The proofs start once your template and options have been read. They end at the printed questions
and answers, and just before the tally and the closing message are written. They don't say that a
run will find anything within the limit, or that it can't crash or run out of memory.

These things are **proved** of a run that ends with 0, 3 or 4, apart from `--plan` and `--help`:
- Every version is within your ranges, has the values that you set, and satisfies your conditions in
  exact arithmetic. src/meaning.stet defines what a condition means.
- No combination comes twice. If the run says that there are no others, or none at all, then no
  valid one is missing, whichever generator was chosen.
- A calculation gives just the values in the variable's range that solve its rearranged equation. So
  a remainder gives none, and a zero divisor gives all or none.
- A question and the answer with its number come from the same combination, and belong to the only
  case that it makes true. Each number in a blank reads back as its exact value, as src/reading.stet
  defines that.
- With `--count` and exit code 0, a case is only two or more versions behind another if it has no
  more valid combinations.
- The steps never pass the limit, and the exit code is 4 just if the limit stopped a search. The
  numbers in the closing message and the tally are true.
- With `--count`, a search holds no more combinations than you asked for, or than have a million
  numbers between them if that's more.

It's also proved that a setting is refused just for the reasons above, with exit code 2 and nothing
on standard output.

Two things are **checked on every run**, so a fault would crash the command and not print a wrong
answer. The generator sets each variable once, from variables that are already known, and the
divisions that reduce a fraction or make a decimal leave no remainder.

These things are **only tested**, many of them on random templates that are compared with brute
force:
- Your options and your template's text are read as you meant them, including which lines belong to
  a case.
- A run only ends with 1 or 2 for a real fault, and the message says what that is. An enormous power
  or formula is refused, and a small one isn't.
- The printed generator's text says what it does. A case gets the generator that a `require` would,
  and `--set` the one that an edited range would.
- Blanks look tidy, and a unit gets the brackets that it needs, apart from those listed above.
- `--all` keeps the cases in order, and the tally marks just the right ones as cut short.
- Random picks vary and are spread over all that a search finds, and cases are shuffled.
- The generator is a quick one and runs each test as early as it can. A template at the limits runs
  in good time, and the bytes that `--count` takes don't grow with what its search finds.

## Checking a change
Run `stet prove --thorough`, and then `stet test --thorough --scripts`. `stet prove --list-claims`
lists all that's proved. Each module's tests are beside it in src/, the tests of the whole command
are in src/command/, and the scripts in test/ try the built program. slow/cases.sh tries 20 cases at
the limits, and is run by hand, with `PROGRAM=out/exgen slow/cases.sh`.
