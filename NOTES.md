# Notes

## Rules that must always hold
1. Every version has the values that I set, and satisfies all of my ranges, my shared conditions and
   its case's, in exact arithmetic: nothing is rounded and nothing overflows.
2. No combination is given to me twice, and a run that says it's complete has found every valid one
   that has the values that I set.
3. A variable is calculated by division only after checks for a zero divisor and a remainder.
4. A run never takes more steps than my work limit. If the limit cut my versions short or narrowed
   the choice, the run tells me, and its exit code isn't 0.
5. Each version's question and answer are those of the only case that its numbers make true. An
   answer in the key belongs to the question with the same number, and shows its exact value.
6. With `--count` and exit code 0, a case is two or more versions behind another only if it has no
   more valid combinations with the values that I set.
7. The tally of the cases is true of the versions that were printed.
8. With `--count`, memory goes by the versions that I ask for, and not by how many the search finds.

## Other rules

### Reading a template
- A line ends with LF or CR LF. Any other line break in the middle of one is a mistake.
- A name is ASCII letters, digits and underscores, and starts with a letter. Case matters. A case's
  name may even be `whole`, `in` or a variable's, but `case in 1..9` and `case, b in 1..9` declare a
  variable.
- A range can't be empty, and its ends fit in 64 bits. Other numbers can be of any size.
- `-a^2` is `-(a^2)`, `a^b^c` is `a^(b^c)`, `mod` binds as `*` does, and `and` binds tighter than
  `or`.
- `!=` can't be part of a chain, since `a != b != c` wouldn't keep a and c apart.
- A chain or an `and` that's inside an `or` or a `not` isn't split, so it adds nothing to the count
  of conditions.
- A `require` line, a case's condition or a blank can have at most 10,000 numbers and words.
  Brackets, signs and `not` can nest about 200 deep, and a decimal can be padded to 255 places.
- A power is refused if, going by the declared ranges alone, it may have more than 10,000 digits, or
  its exponent may have more than 15 digits or be a fraction. So `--set` doesn't get one through. An
  exponent with a `/` or a decimal in it counts as one that may be a fraction, also inside a `mod`.
  The digits are counted before a fraction is reduced. The estimate can be too high for a base, or
  for an exponent that uses a variable twice or has `^`, `mod`, `gcd` or `lcm` in it.
- With `--plan`, a template or a case needs no question or answer.

### Arithmetic
- A division by zero, `a mod 0`, a negative power of zero, and `gcd` or `lcm` of a fraction have no
  value. A comparison with one is neither true nor false, and `not` can't make it true, though
  `b = 0 or a / b > 1` holds when b is 0. A combination is valid only if every condition is true,
  and a case that's neither true nor false puts no key in doubt.
- `0^0` is 1, `gcd(0, 0)` is 0, and `gcd` and `lcm` are never negative.

### The generator
- A zero divisor leads to a loop over the variable's range if every value solves the equation, as in
  `0 * x = 0`.
- The test of a denominator that could lead to that loop comes as early as it can, and has the
  equation's line number. A denominator such as `a * x + c`, for x, is tested as `a != 0 or c != 0`.
  The test is left out if the ranges or an earlier test plainly rule out the loop, as `c != a` does
  for `c - a`. If it's hard to tell, the test is there.
- An equation that holds for many values, by `mod`, `gcd`, `min`, `max` or a power of -1, stops a
  variable from being calculated no more than `whole` would.
- A part is a group of variables that equations tie together. With more than ten variables, the
  parts are taken in the order that they were declared in, if that calculates more answers or if
  four or more parts would otherwise be mixed up. Parts with no equation come last.
- Neither of the last two rules applies if the order that it would replace makes a full run shorter,
  and that's expected to take at most 5,000,000 steps. So `v mod 10000 = 0` can get a loop over v.
- A calculation's one step covers its checks and the first value that it gives.

### Picking at random
- `--count` spends up to half of the limit, or of a case's share, on random draws. If those find too
  few, it runs the generator in order with the rest, and picks at random from what that finds. The
  draws only stop short of their half if the run in order is sure to finish, counting every loop
  that a zero divisor may lead to.
- If the run in order finds more than it has room for, it keeps a random sample, in which each that
  it found is as likely as any other.
- Draws that find enough, or a run in order that finishes, aren't cut short, even if they take the
  last step that's allowed.
- A case is only searched when its turn comes. So one that gets no turn shows 0 in the tally, and
  isn't cut short.

### Wording
- Versions differ in their variables. If two questions read alike, both are kept, with a note.
- A unit's brackets have to pair up, and a comma or a `]]` inside them is part of it. Spaces of any
  kind around a unit are dropped.
- A unit counts as a sum if it has a sign that isn't in brackets or just after `^`. A sign is `+`,
  any dash, `\pm`, `\mp`, or a symbol such as `±` or `∪` that isn't part of a product. Bars count as
  brackets only at the unit's end or before `^`.
- Braces count as brackets only if they're written `\{ \}`, come straight after `^` or `_`, or hold
  an argument of `\sqrt`, `\frac`, `\dfrac`, `\tfrac`, `\cfrac`, `\sfrac` or `\nicefrac`. Any others
  hide nothing, even if that gives a needless pair, as in `2(\overline{a + b})`.
- A unit that starts with a digit, a point or a fraction such as `½` or `\frac` gets brackets after
  a number, as in `2(10^x)`.

### Settings and messages
- A setting's value may have leading zeros or be `-0`. It can't have a `+`, and there are no spaces
  around its `=`. Whatever follows `--set` is taken for a setting, even if it starts with a dash.
- Only one wrong setting is reported. One that's badly written or repeated is found before the
  template is read. An unknown name or a value out of range comes after mistakes in the template's
  text, including a missing question or answer.
- Two true cases are reported on the line of the later one, after the generators, and with no tally.
- The tally's numbers have no commas in them, since commas separate its cases.
