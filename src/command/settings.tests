// Runs with --set.
import server/scenarios { CommandResult }
import ../main { ending_of, example, roots_with, run_on }

test "a variable is set, and not the others on its line" with scenarios {
  text = """
    a, b in 2..5
    require a != b
    question: [[a]] x [[b]]
    answer: [[a * b]]
    """
  printed = """
    Generator

    for a in 3..3:
      for b in 2..5:
        require a != b                                        # line 2
        yield (a, b)

    Questions

    1. 3 x 2
    2. 3 x 4
    3. 3 x 5

    Answer key

    1. 6
    2. 12
    3. 15

    """
  told = "exgen: 3 versions in 9 steps: there are no others\n"
  expect run_on(text, "--set a=3 --all") == CommandResult { stdout: printed, stderr: told }
}

test "several variables are set, in any order" with scenarios {
  printed = """
    Generator

    for a in 1..1:
      for b in -5..-5:
        for c in 6..6:
          for r in -9..9:
            if a = 0:                                         # line 6
              require -a * r - b = 0
              let s be each of -9..9
            else:
              require (-a * r - b) mod a = 0
              let s = (-a * r - b) / a
              require -9 <= s <= 9
            require c = a * r * s                             # line 7
            require r < s                                     # line 8
            yield (a, b, c, r, s)

    Questions

    1. Solve x^2 - 5x + 6 = 0.

    Answer key

    1. x = 2 or x = 3

    """
  told = "exgen: 1 version in 31 steps: as many as were asked for\n"
  expect run_on(example("quadratic"), "--set c=6 --set a=1 --set b=-5 -n 1")
    == CommandResult { stdout: printed, stderr: told }
}

test "a variable that would be calculated is set" with scenarios {
  text = """
    a in 2..4
    b in 1..2
    c in -30..30
    x in -9..9
    require a * x + b = c
    question: Solve [[a, b: terms x, 1]] = [[c]].
    answer: x = [[x]]
    """
  printed = """
    Generator

    for c in -7..-7:
      for b in 1..2:
        for a in 2..4:
          if a = 0:                                           # line 5
            require c - b = 0
            let x be each of -9..9
          else:
            require (c - b) mod a = 0
            let x = (c - b) / a
            require -9 <= x <= 9
          yield (a, b, c, x)

    Questions

    1. Solve 2x + 1 = -7.
    2. Solve 4x + 1 = -7.
    3. Solve 3x + 2 = -7.

    Answer key

    1. x = -4
    2. x = -2
    3. x = -3

    """
  told = "exgen: 3 versions in 15 steps: there are no others\n"
  expect run_on(text, "--set c=-7 --all") == CommandResult { stdout: printed, stderr: told }
}

test "the tally goes by the values that were set" with scenarios {
  text = roots_with("a in 1..9\nb in -2..2\nc in 0..1")
  printed = """
    Generator for two

    for a in 1..1:
      for c in 1..1:
        for b in -2..2:
          require b^2 > 4 * a * c                             # line 6
          yield (a, b, c)

    Generator for one

    for a in 1..1:
      for b in -2..2:
        if 4 * a = 0:                                         # line 8
          require b^2 = 0
          let c be each of 1..1
        else:
          require b^2 mod (4 * a) = 0
          let c = b^2 / (4 * a)
          require 1 <= c <= 1
        yield (a, b, c)

    Generator for none

    for a in 1..1:
      for c in 1..1:
        for b in -2..2:
          require b^2 < 4 * a * c                             # line 10
          yield (a, b, c)

    Questions

    1. How many real roots has x^2 - 2x + 1 = 0?
    2. How many real roots has x^2 + 2x + 1 = 0?
    3. How many real roots has x^2 - x + 1 = 0?
    4. How many real roots has x^2 + 1 = 0?
    5. How many real roots has x^2 + x + 1 = 0?

    Answer key

    1. One, x = 1
    2. One, x = -1
    3. None
    4. None
    5. None

    """
  told = """
    exgen: cases: two 0, one 2, none 3
    exgen: 5 versions in 35 steps: there are no others

    """
  expect run_on(text, "--set a=1 --set c=1 --all")
    == CommandResult { stdout: printed, stderr: told }
}

test "the conditions don't allow the values that were set" with scenarios {
  printed = """
    Generator

    for r in 4..4:
      for s in -2..-2:
        require r < s                                         # line 8
        for a in 1..3:
          let b = -a * (r + s)                                # line 6
          require -40 <= b <= 40
          let c = a * r * s                                   # line 7
          require -40 <= c <= 40
          yield (a, b, c, r, s)

    """
  told = "exgen: 0 versions in 15 steps: no combination satisfies the conditions\n"
  expect run_on(example("quadratic"), "--set r=4 --set s=-2")
    == CommandResult { exit_code: 3, stdout: printed, stderr: told }
}

test "--plan shows the values that were set" with scenarios {
  printed = """
    Generator

    for a in 1..1:
      for r in -9..9:
        for s in -9..9:
          require r < s                                       # line 8
          let b = -a * (r + s)                                # line 6
          require -40 <= b <= 40
          let c = a * r * s                                   # line 7
          require -40 <= c <= 40
          yield (a, b, c, r, s)

    """
  expect run_on(example("quadratic"), "--set a=1 --plan") == CommandResult { stdout: printed }
}

test "no work is spent on a variable's other values" with scenarios {
  text = "a in 1..1000000000000\nquestion: [[a]]\nanswer: [[a]]"
  expect ending_of(run_on(text, "--set a=999999999999 --limit 1 --all"))
    == (0, "exgen: 1 version in 1 step: there are no others\n")
}

test "a wrong setting is quoted as it was typed, and nothing is printed" with scenarios {
  (settings, told) = each(
    ("--set a=3 --set width=4", `"width=4": the template has no such variable`),
    ("--set b=4 --set a=3 --set b=4", `"b=4": b is already set`),
    ("--set a", `"a": expected NAME=VALUE`),
    ("--set -a", `"-a": expected NAME=VALUE`),
    ("--set 'a= 3.0'", `"a= 3.0": the value has to be a whole number in digits`),
    ("--set a=6", `"a=6": a is declared in 2..5`),
    ("--set a=06", `"a=06": a is declared in 2..5`),
  )

  text = "a, b in 2..5\nquestion: [[a]] x [[b]]\nanswer: [[a * b]]"
  expect run_on(text, "{settings} {each("", "--all", "--plan")}")
    == CommandResult { exit_code: 2, stderr: "exgen: --set {told}\n" }
}

test "a setting doesn't hide a mistake in the template's text" with scenarios {
  (text, told) = each(
    ("a in 5..1", "in:1:10: the range is empty: write its lower end first"),
    ("a in 1..99999\nrequire 2^a > 0", "in:2:10: this power may have more than 10,000 digits"),
    ("a in 1..2\nquestion: [[a]]", "in: a template needs `question:` and `answer:` lines"),
  )

  expect run_on(text, "--set {each("a=1", "a=-7", "b=1")}")
    == CommandResult { exit_code: 1, stderr: "exgen: {told}\n" }
}
