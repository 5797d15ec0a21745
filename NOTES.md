# Notes

## Open questions about the spec
None.

## Rules that must always hold
1. Every version satisfies all of my ranges, my shared conditions and its case's, in exact
   arithmetic: nothing is rounded and nothing overflows.
2. A run that says it's complete has found every valid combination that has the values that I set.
3. No combination is given to me twice.
4. A variable is calculated by division only after checks for a zero divisor and a remainder.
5. A run never takes more steps than my work limit, and tells me if that cut it short.
6. An answer in the key belongs to the question with the same number, and shows its exact value.
7. Exit code 0 means that the work limit neither cut my versions short nor narrowed the choice.
8. Each version's question and answer are those of the only case that its numbers make true.
9. With `--count` and exit code 0, a case is two or more versions behind another only if it has no
   more valid combinations with the values that I set.
10. The tally of the cases is true of the versions that were printed.
11. Every version has the values that I set.
12. With `--count`, memory goes by the versions that I ask for, and not by how many the search
    finds.

## Other rules
- A comparison that divides by zero is neither true nor false, and a combination is valid only if
  every condition is true. So `not` can't make it pass, but `b = 0 or a / b > 1` holds when b is 0.
- A zero divisor leads to a loop over the variable's range if every value solves the equation, as in
  `0 * x = 0`. If a zero denominator could lead to that loop, the generator first tests it, as early
  as it can and with the equation's line number. A denominator such as `a * x + c`, for x, is tested
  as `a != 0 or c != 0`.
- That test is left out if the ranges or an earlier test plainly rule out the loop, as `c != a` does
  for `c - a`. If it's hard to tell, the test is there.
- An equation that holds for many values, by `mod`, `gcd`, `min`, `max` or a power of -1, stops a
  variable from being calculated no more than `whole` would. But a loop over the variable stays if
  it makes a full run shorter and that's expected to take at most 5,000,000 steps, as it can with
  `v mod 10000 = 0`.
- A part is a group of variables that equations tie together. With more than ten variables, the
  parts are taken in the order that they were declared in, if that calculates more answers or if
  four or more parts would otherwise be mixed up. Parts with no equation come last. But an order
  whose full run is shorter, and is expected to take at most 5,000,000 steps, stays.
- The work limit counts steps, and not time. A calculation's one step covers its checks and the
  first value that it gives.
- `gcd` and `lcm` of a fraction have no value, and nor do `a mod 0` and a negative power of zero. A
  condition treats these as it does a division by zero.
- `0^0` is 1, `gcd(0, 0)` is 0, and `gcd` and `lcm` are never negative.
- `-a^2` is `-(a^2)`, `a^b^c` is `a^(b^c)`, `mod` binds as `*` does, and `and` binds tighter than
  `or`.
- `!=` can't be part of a chain, since `a != b != c` wouldn't keep a and c apart.
- A line ends with LF or CR LF. Any other line break in the middle of one is a mistake.
- A name is ASCII letters, digits and underscores, and starts with a letter. Case matters.
- A range can't be empty, and its ends fit in 64 bits. Other numbers can be of any size.
- A power is refused if, going by the ranges alone, it may have more than 10,000 digits, or its
  exponent may have more than 15 digits or be a fraction. An exponent with a `/` or a decimal in it
  counts as one that may be a fraction, also inside a `mod`. The digits are counted before a
  fraction is reduced. The estimate can be too high for a base, or for an exponent that uses a
  variable twice or has `^`, `mod`, `gcd` or `lcm` in it.
- Brackets, signs and `not` can nest about 200 deep, and a decimal can be padded to 255 places.
- A `require` line, a case's condition or a blank can have at most 10,000 numbers and words.
- A chain or an `and` that's inside an `or` or a `not` isn't split, so it adds nothing to the count
  of conditions.
- If a chosen combination leaves a blank with no value, or a decimal would need rounding, that's a
  mistake in the template: it names the values, and no questions are printed.
- A unit's brackets have to pair up, and a comma or a `]]` inside them is part of it.
- In a sum of terms, a unit gets brackets if it has a sign that isn't in brackets or just after `^`,
  as in `2(x + 1)`. A sign is `+`, any dash, `\pm`, `\mp`, or a symbol such as `±` or `∪` that isn't
  part of a product. Bars count as brackets only at the unit's end or before `^`.
- Braces count as brackets only if they're written `\{ \}`, come straight after `^` or `_`, or hold
  an argument of `\sqrt`, `\frac`, `\dfrac`, `\tfrac`, `\cfrac`, `\sfrac` or `\nicefrac`. Any others
  hide nothing, even if that gives a needless pair, as in `2(\overline{a + b})`.
- A unit that starts with a digit, a point or a fraction such as `½` or `\frac` gets brackets after
  a number, as in `2(10^x)`. Spaces of any kind around a unit are dropped.
- Versions differ in their variables. If two questions read alike, both are kept, with a note.
- `--count` spends up to half of the limit on random draws. If those find too few, it runs the
  generator in order with the rest, and picks at random from what that finds. If the limit stops
  that run after it has found enough, the command prints them, says that the picks may favor earlier
  values, and exits with 4. Draws that find enough, or a run that finishes, end with 0 and no
  warning, even on the last step that's allowed.
- The draws only stop short of half of the limit if the run in order is sure to finish, counting
  every loop that a zero divisor may lead to.
- The run in order holds up to about 8 MB of combinations, or as many as I asked for if that's more.
  Past that, it keeps a random sample, in which each that it found is as likely as any other.
- With `--plan`, a template or a case needs no question or answer.
- A case's name is spelt like a variable's, but may be any word, even `whole`, `in` or a variable's
  name. `case in 1..9` and `case, b in 1..9` still declare a variable.
- A case whose condition is neither true nor false isn't true, so it puts no key in doubt.
- Only the combinations that would be printed are checked for making two cases true. The mistake is
  reported on the line of the later case, after the generators, and with no tally.
- With `--count`, each case's share is the limit divided by the number of cases, rounded down. The
  case spends it as a template without cases spends the whole limit, and can't use another's.
- With `--count`, a case is only searched when its turn comes. So one that gets no turn shows 0 in
  the tally, and isn't cut short.
- The tally's numbers have no commas in them, since commas separate its cases.
- A `--set` value outside the variable's declared range is a wrong option, also with `--plan`.
- A setting's value may have leading zeros or be `-0`. It can't have a `+`, and there are no spaces
  around its `=`. Whatever follows `--set` is taken for a setting, even if it starts with a dash.
- A template's text is judged by its declared ranges, so `--set` doesn't get a refused power through.
- Only one wrong setting is reported. One that's badly written or repeated is found before the
  template is read. An unknown name or a value out of range comes after mistakes in the template's
  text, including a missing question or answer.
