// Exercises that have cases: their generators, their mix, their tally and their mistakes.
import server/scenarios { CommandResult }
import ../main { ending_of, roots_with, run_on }

const first_case = """
  a in 1..4
  question: Is [[a]] odd or even?
  case odd: a mod 2 = 1
  answer: Odd
  """

test "each case has its own generator and its own answer" with scenarios {
  text = roots_with("a in 1..1\nb in 2..4\nc in 3..4")
  printed = """
    Generator for two

    for a in 1..1:
      for c in 3..4:
        for b in 2..4:
          require b^2 > 4 * a * c                             # line 6
          yield (a, b, c)

    Generator for one

    for a in 1..1:
      for b in 2..4:
        if 4 * a = 0:                                         # line 8
          require b^2 = 0
          let c be each of 3..4
        else:
          require b^2 mod (4 * a) = 0
          let c = b^2 / (4 * a)
          require 3 <= c <= 4
        yield (a, b, c)

    Generator for none

    for a in 1..1:
      for c in 3..4:
        for b in 2..4:
          require b^2 < 4 * a * c                             # line 10
          yield (a, b, c)

    Questions

    1. How many real roots has x^2 + 4x + 3 = 0?
    2. How many real roots has x^2 + 4x + 4 = 0?
    3. How many real roots has x^2 + 2x + 3 = 0?
    4. How many real roots has x^2 + 3x + 3 = 0?
    5. How many real roots has x^2 + 2x + 4 = 0?
    6. How many real roots has x^2 + 3x + 4 = 0?

    Answer key

    1. Two
    2. One, x = -2
    3. None
    4. None
    5. None
    6. None

    """
  told = """
    exgen: cases: two 1, one 1, none 4
    exgen: 6 versions in 37 steps: there are no others

    """
  expect run_on(text, "--all") == CommandResult { stdout: printed, stderr: told }
}

test "a case's lines follow the shared ones, and only need values in its versions" with scenarios {
  text = """
    a in -2..2
    b in 6..6
    require abs(a) != 1
    question: Solve [[a: terms x]] < [[b]].
    answer: Divide both sides by [[a]].

    case flips: a < 0   # a = 0 is in no case, so it's left out
    question: Take care with the sign.
    answer: x > [[b / a]]
    case stays: a > 0
    answer: x < [[b / a]]
    case large: a > 5
    answer: [[1 / 0]]
    """
  printed = """
    Generator for flips

    for b in 6..6:
      for a in -2..2:
        require abs(a) != 1                                   # line 3
        require a < 0                                         # line 7
        yield (a, b)

    Generator for stays

    for b in 6..6:
      for a in -2..2:
        require abs(a) != 1                                   # line 3
        require a > 0                                         # line 10
        yield (a, b)

    Generator for large

    for b in 6..6:
      for a in -2..2:
        require abs(a) != 1                                   # line 3
        require a > 5                                         # line 12
        yield (a, b)

    Questions

    1. Solve -2x < 6.
       Take care with the sign.
    2. Solve 2x < 6.

    Answer key

    1. Divide both sides by -2.
       x > -3
    2. Divide both sides by 2.
       x < 3

    """
  told = """
    exgen: cases: flips 1, stays 1, large 0
    exgen: 2 versions in 42 steps: there are no others

    """
  expect run_on(text, "--all") == CommandResult { stdout: printed, stderr: told }
}

test "a case may be called whole, and a variable may be called case" with scenarios {
  text = """
    case in 6..6
    shops in 0..4
    question: Share [[case]] crates among [[shops]] shops.
    case whole: whole(case / shops)
    answer: [[case / shops]] each
    case rest: not whole(case / shops)
    answer: [[(case - case mod shops) / shops]] each, and [[case mod shops]] over
    case shops: shops = 0
    answer: It can't be done.
    """
  printed = """
    Generator for whole

    for case in 6..6:
      for shops in 0..4:
        require whole(case / shops)                           # line 4
        yield (case, shops)

    Generator for rest

    for case in 6..6:
      for shops in 0..4:
        require not whole(case / shops)                       # line 6
        yield (case, shops)

    Generator for shops

    for case in 6..6:
      let shops = 0                                           # line 8
      require 0 <= shops <= 4
      yield (case, shops)

    Questions

    1. Share 6 crates among 1 shops.
    2. Share 6 crates among 2 shops.
    3. Share 6 crates among 3 shops.
    4. Share 6 crates among 4 shops.
    5. Share 6 crates among 0 shops.

    Answer key

    1. 6 each
    2. 3 each
    3. 2 each
    4. 1 each, and 2 over
    5. It can't be done.

    """
  told = """
    exgen: cases: whole 3, rest 1, shops 1
    exgen: 5 versions in 24 steps: there are no others

    """
  expect run_on(text, "--all") == CommandResult { stdout: printed, stderr: told }
}

test "with --plan, a case needs no question or answer" with scenarios {
  printed = """
    Generator for x

    let a = 1                                                 # line 2
    require 1 <= a <= 2
    yield (a)

    Generator for y

    let a = 2                                                 # line 3
    require 1 <= a <= 2
    yield (a)

    """
  text = "a in 1..2\ncase x: a = 1\ncase y: a = 2"
  expect run_on(text, "--plan") == CommandResult { stdout: printed }
}

test "the places that a case can't fill go to the others" with scenarios {
  text = """
    a in 1..1000000000
    b in 1..2
    question: Q
    answer: A
    case below: a < 500000000 * b and a != 7
    case seven: a = 7
    case above: a > 500000000 * b
    """
  printed = """
    Generator for below

    for b in 1..2:
      for a in 1..1000000000:
        require a < 500000000 * b                             # line 5
        require a != 7                                        # line 5
        yield (a, b)

    Generator for seven

    let a = 7                                                 # line 6
    require 1 <= a <= 1000000000
    for b in 1..2:
      yield (a, b)

    Generator for above

    for b in 1..2:
      for a in 1..1000000000:
        require a > 500000000 * b                             # line 7
        yield (a, b)

    Questions

    1. Q
    2. Q
    3. Q
    4. Q
    5. Q
    6. Q
    7. Q
    8. Q
    9. Q
    10. Q
    11. Q

    Answer key

    1. A
    2. A
    3. A
    4. A
    5. A
    6. A
    7. A
    8. A
    9. A
    10. A
    11. A

    """
  told = """
    exgen: note: 10 versions repeat an earlier question
    exgen: cases: below 5, seven 2, above 4
    exgen: 11 versions in 96 steps: as many as were asked for

    """
  expect run_on(text, "-n 11 --limit 3000") == CommandResult { stdout: printed, stderr: told }
}

test "a case that gets nowhere doesn't starve another, and the exit code is 4" with scenarios {
  text = """
    a in 1..1000000000
    question: What does some square leave when it's divided by 4?
    case two: a^2 mod 4 = 2
    answer: 2
    case one: a^2 mod 4 = 1
    answer: 1
    """
  printed = """
    Generator for two

    for a in 1..1000000000:
      require a^2 mod 4 = 2                                   # line 3
      yield (a)

    Generator for one

    for a in 1..1000000000:
      require a^2 mod 4 = 1                                   # line 5
      yield (a)

    Questions

    1. What does some square leave when it's divided by 4?
    2. What does some square leave when it's divided by 4?
    3. What does some square leave when it's divided by 4?
    4. What does some square leave when it's divided by 4?

    Answer key

    1. 1
    2. 1
    3. 1
    4. 1

    """
  told = """
    exgen: note: 3 versions repeat an earlier question
    exgen: cases: two 0 (cut short), one 4
    exgen: 4 versions in 516 steps: as many as were asked for, but the work limit was reached, so they may favor earlier values (see --limit)

    """
  expect run_on(text, "-n 4 --limit 1000")
    == CommandResult { exit_code: 4, stdout: printed, stderr: told }
}

test "the endings go by the total, and the tally marks each case that the limit stopped"
    with scenarios {
  text =
    "a in 1..3\nquestion: [[a]]\nanswer: A\ncase low: a < 2\ncase high: a > 2\ncase huge: a > 9"
  limit_reached = "the work limit was reached, so there may be more (see --limit)"
  (options, exit_code, tally, closing) = each(
    (
      "--all --limit 8",
      4,
      "low 1, high 0 (cut short), huge 0 (cut short)",
      "1 version in 8 steps: {limit_reached}",
    ),
    (
      "--limit 2",
      4,
      "low 0 (cut short), high 0 (cut short), huge 0 (cut short)",
      "0 versions in 0 steps: {limit_reached}",
    ),
    (
      "-n 3",
      3,
      "low 1, high 1, huge 0",
      "2 versions in 36 steps: there are no others, so this is fewer than were asked for",
    ),
  )

  expect ending_of(run_on(text, options))
    == (exit_code, "exgen: cases: {tally}\nexgen: {closing}\n")
}

test "a `require` after the first case" with scenarios {
  text = "{first_case}\nrequire a > 1\ncase even: a mod 2 = 0\nanswer: Even"
  expect run_on(text, "--all") == CommandResult {
    exit_code: 1,
    stderr: "exgen: in:5:1: `require` has to come before the first case\n",
  }
}

test "a case with no answer" with scenarios {
  expect run_on("{first_case}\ncase even: a mod 2 = 0", "--all") == CommandResult {
    exit_code: 1,
    stderr: "exgen: in:5:1: case even needs `question:` and `answer:` lines, shared or its own\n",
  }
}

test "a combination that makes two cases true" with scenarios {
  text = """
    a in -1..1
    question: Is [[a]] positive or negative?
    case positive: a >= 0
    answer: Positive
    case negative: a <= 0
    answer: Negative
    """
  printed = """
    Generator for positive

    for a in -1..1:
      require a >= 0                                          # line 3
      yield (a)

    Generator for negative

    for a in -1..1:
      require a <= 0                                          # line 5
      yield (a)

    """
  told = "exgen: in:5:1: cases positive and negative are both true for (a = 0), which the conditions allow\n"
  expect run_on(text, "--all") == CommandResult { exit_code: 1, stdout: printed, stderr: told }
}

test "only a combination that's chosen puts a key in doubt" with scenarios {
  text = "a in 1..2\nquestion: [[a]]\nanswer: A\ncase one: a = 1\ncase two: a = 2\ncase big: a > 1"
  expect run_on(text, "-n 1").exit_code == 0
  expect run_on(text, "--all --limit 1").exit_code == 4
  ended = run_on(text, "-n 2")
  expect ended.exit_code == 1 and not ended.stdout.contains("Questions")
  expect ended.stderr
    == "exgen: in:6:1: cases two and big are both true for (a = 2), which the conditions allow\n"
}
