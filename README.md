# exgen

exgen makes many versions of a textbook exercise, all with tidy answers. You declare whole-number
ranges and conditions. It chooses which variables to loop over, which to calculate from your
equations and where each test can first run. It prints that generator, and runs it within a work
limit to fill in the questions and an answer key.

Build it with `stet release -o out/exgen`. This is examples/quadratic.txt:

```
# A quadratic with two different whole roots.
a in 1..3
b, c in -40..40
r, s in -9..9

require b = -a * (r + s)
require c = a * r * s
require r < s

question: Solve [[a, b, c: terms x^2, x, 1]] = 0.
answer: x = [[r]] or x = [[s]]
```

`out/exgen examples/quadratic.txt --count 3` prints:

```
Generator

for r in -9..9:
  for s in -9..9:
    require r < s                                         # line 8
    for a in 1..3:
      let b = -a * (r + s)                                # line 6
      require -40 <= b <= 40
      let c = a * r * s                                   # line 7
      require -40 <= c <= 40
      yield (a, b, c, r, s)

Questions

1. Solve 2x^2 + 18x + 16 = 0.
2. Solve x^2 - 3x = 0.
3. Solve 2x^2 - 18x = 0.

Answer key

1. x = -8 or x = -1
2. x = 0 or x = 3
3. x = 0 or x = 9
```

In a generator, a `require` that fails moves on to the loop's next value. A calculation that divides
shows its checks for a zero divisor and a remainder, as `out/exgen examples/linear.txt --plan` does.
There `let x be each of …` is a loop over all the steps that follow. If a zero denominator
would lead to that loop, as in `m = (d - b) / (c - a)`, the generator tests `c - a != 0` first.

An exercise in many parts, such as six fractions to reduce, is generated a part at a time. A random
draw has to get through all of the parts at once, so give each ranges that most of its numbers pass.

## Cases
An exercise with several kinds of answer can have up to 20 cases. This is examples/roots.txt:

```
# An even mix of quadratics with two real roots, one and none.
a in 1..9
b, c in -20..20
question: How many real roots has [[a, b, c: terms x^2, x, 1]] = 0?

case two: b^2 > 4*a*c
answer: Two
case one: b^2 = 4*a*c
answer: One, x = [[-b / (2*a)]]
case none: b^2 < 4*a*c
answer: None
```

Everything before the first case is shared, and all declarations and `require` lines go there. A
case's `question:` and `answer:` lines follow the shared ones in its own versions, so their blanks
only need values there. Each case needs a question and an answer, shared or its own.

A valid combination satisfies the shared conditions and makes a case true. It's a mistake if one
that's chosen makes two cases true, and then no questions are printed.

Each case has its own generator, so a rare one is solved for. `--all` runs them in order, within the
one limit. `--count` deals its places to the cases in turn, skips any for which no more can be
found, and shuffles the list. There each case has an equal share of the limit, rounded down, and
can't use another's. If the limit stops any case, the exit code is 4, even if the others make up the
number. A tally comes before the closing message:

```
exgen: cases: two 5, one 0 (cut short), none 5
```

## Setting a variable
`out/exgen examples/quadratic.txt --set a=1` makes only versions in which a is 1. It prints and runs
the generator that the template would get with `a in 1..1`, so no work goes on other values. Any
variable can be set, even one that would be calculated, and you can repeat the option for others.

The closing message, the tally and the exit code then go by the combinations that have those values.
If the conditions allow none, the exit code is 3.

A value is a whole number in digits, perhaps with a minus sign. **It has to be within the variable's
declared range**, since every version satisfies your ranges. Any other value is a wrong option, and
so is a name that isn't declared or is set twice, also with `--plan`. Then the message quotes the
setting, and nothing goes to standard output.

## Options
| Option | Meaning |
|-|-|
| `-n N`, `--count N` | Pick N different combinations at random. The default is 10. |
| `--seed N` | Pick other ones. The same template and options always give the same output. |
| `--all` | Make every version, in the generator's order. |
| `--limit STEPS` | Take at most this many steps. The default, 10,000,000, takes a second or so with ordinary numbers. A step is a value that a loop tries, a calculation or a test. |
| `--set NAME=VALUE` | Give a variable this value in every version. Repeat it to set several. |
| `--plan` | Print the generator, and don't run it. |

A line on standard error says how the run ended, and so does the exit code. With 3 or 4, the
versions that were found are still printed. All of them are held in memory, at 200 bytes or more
each, and 8 for each variable. With `--count`, a search takes about 8 MB more, however many
combinations it finds.

| Code | Meaning |
|-|-|
| 0 | You got the versions that you asked for, and the work limit didn't narrow the choice. |
| 1 | The template has a mistake. |
| 2 | An option is wrong, the file can't be read, or the output can't be written. |
| 3 | There are no valid combinations, or fewer than you asked for. |
| 4 | The work limit was reached, so there may be more, or the picks may favor earlier values. |

## Templates
| Line | Meaning |
|-|-|
| `a, b in -9..9` | Declares variables, before they're used. A range includes both ends. |
| `require CONDITION` | Every version has to satisfy this. |
| `question: TEXT`, `answer: TEXT` | The wording. Repeat one for more lines. |
| `case NAME: CONDITION` | Starts a case. Its name can be any word that no other case has. |
| `# …` | A comment, anywhere but in the wording. |

A template can have at most 1,000 variables and 10,000 conditions, including its cases'. A chain or
an `and` counts as the conditions that it's split into. One more of either is a mistake, also with
`--plan`. At both limits, planning takes a few seconds for each case, and longer if the conditions
fill megabytes.

An **expression** has whole numbers, exact decimals such as `0.25`, variables, `+ - * / ^ mod`,
brackets, and `abs`, `gcd`, `lcm`, `min` and `max`. `/` gives an exact fraction. `a mod b` is the
exact remainder of any two numbers, with the sign of b, so `-1/3 mod 0.25` is 1/6. There are no
roots: declare `r`, and `require r^2 = n`.

A **condition** compares expressions by `= != < <= > >=`, perhaps in a chain such as `0 < a < b`, or
is `whole(EXPRESSION)`. Join conditions by `and`, `or` and `not`. An equation can usually be solved
for a variable that it's linear in, even one in a denominator. It can't if it has an exponent that
may be negative, or `abs`, `min` or `max` of a fraction. Any condition that isn't solved is tested,
which is slower and finds the same combinations.

A **blank** in the wording shows any expression:

| Blank | Shows |
|-|-|
| `[[a / b]]` | `-3/4`, in lowest terms |
| `[[b: bracketed]]` | `(-4)`, with brackets only around a negative number or a fraction |
| `[[a / b: decimal]]`, `[[a / b: decimal 3]]` | `-0.75`, `-0.750`. It never rounds. |
| `[[2, -1, 0: terms x^2, x, 1]]` | `2x^2 - x`, with no `1x`, `0x` or `+ -` |

Wording is plain text or LaTeX. A unit that's a sum gets brackets, as in `2(x + 1)` or
`2(\mathbf{a + b})`. Write your own around these, which would otherwise read as another value:
- A sum in words or in other markup, such as `x plus 1`, `A \cup B` or `\(x + 1\)`.
- A sum with evaluation bars, such as `x\big|^b_a - y\big|^b_a`.
- A unit whose leading digit or fraction is inside a command or after other markup, such as
  `\mathbf{2a}`, `$2^x$` or `\displaystyle\frac{1}{2}x`.

NOTES.md has the finer rules.

## What's proved, and what's tested
The proofs start once your template and options have been read, and end at the questions and answers
that are printed. For the tally and the closing message, they end just before the text is written to
standard error. They don't say that a run will find anything within the limit, or that it can't
crash or run out of memory.

With `--set`, a combination only counts as valid here if it has the values that you set.

### Proved
**Conditions.** src/meaning.stet defines what one means.
- Splitting a chain or an `and` drops, adds and changes no condition.
- A template that was read has at most 1,000 variables, 10,000 conditions and 20 cases.
- A number's digits give its exact value, with or without a point.
- Every combination is within your ranges and satisfies all of your shared conditions and its
  case's, in exact arithmetic.
- No combination is returned twice, and a complete run finds every valid one. That holds whichever
  order the planner chooses, and whichever denominators it tests.
- A calculation gives just the values in the variable's range that solve its rearranged equation.
  So a remainder gives none, and a zero divisor gives all or none.
- `gcd` is the greatest number that divides both, and `lcm` is their least common multiple
  (src/divisors.stet).
- For any two numbers, `a mod b` is a, less b times the greatest whole number that isn't above
  a / b. It has no value just if b is 0.

**Questions and answers.** src/reading.stet defines what a written number or sum means.
- Without `--plan`, exit code 0, 3 or 4 means that the generators were run. They're followed by just
  the questions and answers for what they found, and the two with the same number come from the same
  combination.
- A plain or a bracketed blank reads back as its exact value, in lowest terms.
- A decimal reads back as its exact value, with the places that you asked for. It's only refused if
  it has no value or would have to be rounded.
- A sum of terms shows each term that isn't zero, with its exact coefficient and its own unit. That
  a unit such as `x + 1` or `½x` gets the brackets that it needs is only tested. Some don't, as
  "Templates" says above.

**Cases.**
- Each version has the question and answer of the only case that its numbers make true. Two cases
  may still overlap on numbers that weren't picked. Which lines of the template belong to a case is
  only tested.
- With `--count` and exit code 0, the cases are evenly mixed. A case that still has unused valid
  combinations gets at least as many versions as each later case, and at most one fewer than each
  earlier one.
- The tally gives each case's name and the true number of its versions that were printed.
- If the limit stopped a search, at least one case is marked as cut short, and otherwise none is.
  With `--count`, a marked case has used its whole share of the limit. With `--all`, an unmarked one
  has all of its combinations.

**Settings.**
- Every version has the values that you typed, and is still within the ranges that you declared.
- If a run says that there are no others, or none at all, no valid combination with those values is
  missing.
- A setting is refused if it isn't NAME=VALUE with a whole number in digits, repeats a name, names
  no variable or is outside the variable's range. Then the exit code is 2, and no generator or
  question is printed. Every other setting is accepted.

**The limit and the ending.**
- Each test, calculation and further value of a loop is counted, and the count never passes the
  limit. That bounds steps, and not time: reading, planning, checking for a second true case and
  printing aren't counted.
- The closing message and the exit code only say that there are no others, or none at all, if no
  valid combination is missing.
- Any other run that falls short of what you asked for ends with 4, unless it fails with 1 or 2. It
  says that the limit was reached, and has used every step, or with `--count` a case's whole share.
- Exit code 0 means that the limit stopped no search, and 4 that it did. If it stopped the search
  that `--count` picks from, the message says so and the code is 4, even with enough versions.
- The message gives the true numbers of versions and steps.

**Memory.** With `--count`, a search holds no more combinations than you asked for, or than have a
million numbers between them if that's more. Afterward, a case keeps no more than you asked for. The
bytes that this takes are only tested.

### Checked on every run
If either of these were false, the command would crash, and not print a wrong answer.
- The planner's order sets each variable once, from variables that are already known.
- The divisions that reduce a fraction or make a decimal leave no remainder.

### Only tested
- Reading the options, and a template's text: its ranges, names, operators, precedence and blanks,
  and which digits make up a number. test/reference.py compares random templates with brute force,
  and writes them with chains and few brackets.
- That a run only fails with 1 or 2 for a real fault, such as a missing answer, a blank that can't
  be filled, two true cases or output that can't be written.
- That the printed generator's text says what it does, with its checks for a zero divisor and a
  remainder. test/reference.py runs it as a program, counts its steps, and checks that `--limit`
  stops at the same place.
- That the wording is read as it was written, and that blanks look tidy, with no `1x` or needless
  zeros. test/wording.py reads back random wording of several lines, in every style, with units
  that are made up at random. src/units.tests does the same for brackets around nested LaTeX.
- That a case gets the generator that a `require` would, under its own heading, that `--all` keeps
  the cases' order, and that just the right cases are marked as cut short. test/cases.py compares
  random templates with brute force, and with each case run alone.
- That `--set` gives just the generator and the steps that the range `VALUE..VALUE` would, and that a
  wrong setting is quoted. test/settings.py compares random templates with brute force, and with
  copies whose ranges are edited.
- That the plan is a quick one, and that each test runs as early as it can. test/easy.py runs random
  exercises with wide ranges: with remainders, in many parts, with quotients and with zero divisors.
- That `--count`'s peak memory doesn't grow with what its search finds, and that the picks are
  spread over all of that. test/memory.py measures both.
- That a template at both limits runs in good time, and that a larger one is told which line passed
  the limit. test/limits.py tries many shapes, and slow/cases.sh, which is run by hand, adds 20
  cases.
- That random picks vary and cases are shuffled, that an enormous power or formula is refused and a
  small one isn't, and the messages for mistakes.
