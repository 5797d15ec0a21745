// Calculations whose divisor can be zero, and the tests of denominators that come before them.
import server/scenarios { CommandResult }
import ../main { run_on }

// The quotient is 0 / 0 where a and b are 0.
const quotient = """
  a in 0..2
  b in -2..2
  x in -10000000..10000000
  require x = (a + b) / (a - b)
  question: Divide [[a]] + [[b: bracketed]] by [[a]] - [[b: bracketed]].
  answer: [[x]]
  """

test "a zero divisor that isn't a denominator still gives every value" with scenarios {
  text = """
    a in 0..1
    x in -2..2
    require a * x = 0
    question: Multiply [[a]] by [[x]].
    answer: [[a * x]]
    """
  printed = """
    Generator

    for a in 0..1:
      if a = 0:                                               # line 3
        require 0 = 0
        let x be each of -2..2
      else:
        require 0 mod a = 0
        let x = 0 / a
        require -2 <= x <= 2
      yield (a, x)

    Questions

    1. Multiply 0 by -2.
    2. Multiply 0 by -1.
    3. Multiply 0 by 0.
    4. Multiply 0 by 1.
    5. Multiply 0 by 2.
    6. Multiply 1 by 0.

    Answer key

    1. 0
    2. 0
    3. 0
    4. 0
    5. 0
    6. 0

    """
  expect run_on(text, "--all") == CommandResult {
    stdout: printed,
    stderr: "exgen: 6 versions in 8 steps: there are no others\n",
  }
}

test "a quotient of 0 / 0 is ruled out before it's calculated" with scenarios {
  printed = """
    Generator

    for a in 0..2:
      for b in -2..2:
        require a - b != 0                                    # line 4
        if a - b = 0:                                         # line 4
          require a + b = 0
          let x be each of -10000000..10000000
        else:
          require (a + b) mod (a - b) = 0
          let x = (a + b) / (a - b)
          require -10000000 <= x <= 10000000
        require x = (a + b) / (a - b)                         # line 4
        yield (a, b, x)

    Questions

    1. Divide 0 + (-2) by 0 - (-2).
    2. Divide 0 + (-1) by 0 - (-1).
    3. Divide 0 + 1 by 0 - 1.
    4. Divide 0 + 2 by 0 - 2.
    5. Divide 1 + (-1) by 1 - (-1).
    6. Divide 1 + 0 by 1 - 0.
    7. Divide 1 + 2 by 1 - 2.
    8. Divide 2 + (-2) by 2 - (-2).
    9. Divide 2 + 0 by 2 - 0.
    10. Divide 2 + 1 by 2 - 1.

    Answer key

    1. -1
    2. -1
    3. -1
    4. -1
    5. 0
    6. 1
    7. -3
    8. 0
    9. 1
    10. 3

    """
  expect run_on(quotient, "--all") == CommandResult {
    stdout: printed,
    stderr: "exgen: 10 versions in 55 steps: there are no others\n",
  }
}

test "a quotient that's set to 0 / 0 has no versions" with scenarios {
  printed = """
    Generator

    for a in 0..0:
      for b in 0..0:
        require a - b != 0                                    # line 4
        if a - b = 0:                                         # line 4
          require a + b = 0
          let x be each of -10000000..10000000
        else:
          require (a + b) mod (a - b) = 0
          let x = (a + b) / (a - b)
          require -10000000 <= x <= 10000000
        require x = (a + b) / (a - b)                         # line 4
        yield (a, b, x)

    """
  expect run_on(quotient, "--set a=0 --set b=0") == CommandResult {
    exit_code: 3,
    stdout: printed,
    stderr: "exgen: 0 versions in 9 steps: no combination satisfies the conditions\n",
  }
}

test "a denominator that has the calculated variable in it is tested without it" with scenarios {
  text = """
    a in 0..1
    b in 0..2
    c in -1..0
    x in -50..50
    require b / (a * x + c) = 2
    question: Solve [[b]] / ([[a, c: terms x, 1]]) = 2.
    answer: x = [[x]]
    """
  printed = """
    Generator

    for a in 0..1:
      for c in -1..0:
        require a != 0 or c != 0                              # line 5
        for b in 0..2:
          if 2 * a = 0:                                       # line 5
            require b - 2 * c = 0
            let x be each of -50..50
          else:
            require (b - 2 * c) mod (2 * a) = 0
            let x = (b - 2 * c) / (2 * a)
            require -50 <= x <= 50
          require b / (a * x + c) = 2                         # line 5
          yield (a, b, c, x)

    Questions

    1. Solve 2 / (x - 1) = 2.
    2. Solve 2 / (x) = 2.

    Answer key

    1. x = 2
    2. x = 1

    """
  told = "exgen: 2 versions in 32 steps: there are no others\n"
  expect run_on(text, "--all") == CommandResult { stdout: printed, stderr: told }
}

test "of two denominators, only the one that makes the divisor zero is tested" with scenarios {
  text = """
    a in 0..2
    b in 1..2
    c in 0..2
    x in -50..50
    require x / a = b / c
    question: Solve x/[[a]] = [[b]]/[[c]].
    answer: x = [[x]]
    """
  printed = """
    Generator

    for b in 1..2:
      for a in 0..2:
        for c in 0..2:
          require c != 0                                      # line 5
          if c = 0:                                           # line 5
            require b * a = 0
            let x be each of -50..50
          else:
            require (b * a) mod c = 0
            let x = b * a / c
            require -50 <= x <= 50
          require x / a = b / c                               # line 5
          yield (a, b, c, x)

    Questions

    1. Solve x/1 = 1/1.
    2. Solve x/2 = 1/1.
    3. Solve x/2 = 1/2.
    4. Solve x/1 = 2/1.
    5. Solve x/1 = 2/2.
    6. Solve x/2 = 2/1.
    7. Solve x/2 = 2/2.

    Answer key

    1. x = 1
    2. x = 2
    3. x = 1
    4. x = 2
    5. x = 1
    6. x = 4
    7. x = 2

    """
  told = "exgen: 7 versions in 67 steps: there are no others\n"
  expect run_on(text, "--all") == CommandResult { stdout: printed, stderr: told }
}

test "every slope is found, with no test for a vertical line" with scenarios {
  text = """
    a, b, c, d in -9..9
    m in -10000..10000
    require m = (d - b) / (c - a)
    question: [[a]] [[b]] [[c]] [[d]]
    answer: [[m]]
    """
  ended = run_on(text, "--all --limit 400000")
  expect ended.exit_code == 0 and ended.stderr.starts_with("exgen: 35,358 versions in ")
}
