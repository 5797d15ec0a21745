// These tests run the real main on a simulated machine.
import server/scenarios { CommandResult, run_command }

// Runs the command on a file called `in`, which holds this template.
fn run_on(text: Str, options: Str = "") -> CommandResult {
  var ended: CommandResult? = none
  scenarios.run(main, autostart: false, files: [("in", text)], () => {
    ended = run_command("in {options}")
  })

  ended else panic("the command didn't run")
}

// The exit code and the messages, for a test that isn't about standard output.
fn ending_of(ended: CommandResult) -> (Int, Text) { (ended.exit_code, ended.stderr) }

// What follows the generators.
fn sheet_of(ended: CommandResult) -> Text? { ended.stdout.cut_text("\nQuestions\n\n").1 }

fn numbered(lines: [Text]) -> Text {
  List.filled_by(lines.size, at => "{at + 1}. {lines[at]}\n").join("")
}

fn sheet(questions: [Text], answers: [Text]) -> Text {
  "{numbered(questions)}\nAnswer key\n\n{numbered(answers)}"
}

const products = """
  a in 2..3
  x in 1..100
  require a * x = 12
  question: Solve
  question: [[a]]x = 12
  answer: x = [[x]]
  """

const products_generator = """
  Generator

  for a in 2..3:
    if a = 0:                                               # line 3
      require 12 = 0
      let x be each of 1..100
    else:
      require 12 mod a = 0
      let x = 12 / a
      require 1 <= x <= 100
    yield (a, x)

  """

test "the generator is followed by the questions and their answers" with scenarios {
  versions = """

    Questions

    1. Solve
       2x = 12
    2. Solve
       3x = 12

    Answer key

    1. x = 6
    2. x = 4

    """
  expect run_on(products, "--all") == CommandResult {
    stdout: products_generator + versions,
    stderr: "exgen: 2 versions in 4 steps: there are no others\n",
  }

  expect run_on(products, "--plan") == CommandResult { stdout: products_generator }
}

test "a run that's cut short prints what it found, and says so" with scenarios {
  expect run_on(products, "--all --limit 3") == CommandResult {
    exit_code: 4,
    stdout: products_generator + "\nQuestions\n\n1. Solve\n   2x = 12\n\nAnswer key\n\n1. x = 6\n",
    stderr: "exgen: 1 version in 3 steps: the work limit was reached, so there may be more (see --limit)\n",
  }
}

test "a run that needs just the steps that it's allowed is complete" with scenarios {
  expect ending_of(run_on(products, "--all --limit 4"))
    == (0, "exgen: 2 versions in 4 steps: there are no others\n")
}

test "a run that's cut short with nothing doesn't say that nothing exists" with scenarios {
  expect ending_of(run_on(products, each("--all --limit 0", "--limit 0")))
    == (
      4,
      "exgen: 0 versions in 0 steps: the work limit was reached, so there may be more (see --limit)\n",
    )
}

test "conditions that nothing satisfies" with scenarios {
  expect ending_of(run_on("{products}\nrequire x = 5", "--all"))
    == (3, "exgen: 0 versions in 2 steps: no combination satisfies the conditions\n")
}

test "a mistake in the template" with scenarios {
  expect ending_of(run_on("a in 1..2\nrequire 2a = 4"))
    == (1, "exgen: in:2:10: expected an operator: write * to multiply\n")
}

test "one variable too many" with scenarios {
  names = List.filled_by(1000, i => "x{i + 1}").join(", ")
  text = "{names} in 1..1\ny in 1..1\nquestion: [[x1]]\nanswer: [[x1]]"
  expect run_on(text, each("--all", "--plan")) == CommandResult {
    exit_code: 1,
    stderr: "exgen: in:2:1: a template can have at most 1,000 variables\n",
  }
}

test "one condition too many" with scenarios {
  chain = "require x1" + "=x1".repeat(5000)
  text = "x1 in 1..2\n{chain}\n{chain}\nrequire x1 = 1\nquestion: [[x1]]\nanswer: [[x1]]"
  expect run_on(text, each("--all", "--plan")) == CommandResult {
    exit_code: 1,
    stderr: "exgen: in:4:9: a template can have at most 10,000 conditions\n",
  }
}

test "a template with no answer" with scenarios {
  expect ending_of(run_on("a in 1..2\nquestion: [[a]]"))
    == (1, "exgen: in: a template needs `question:` and `answer:` lines\n")
}

test "an answer with no value" with scenarios {
  text = "a in 0..1\nquestion: [[a]]\nanswer: [[1 / a]]"
  expect ending_of(run_on(text))
    == (1, "exgen: in:3:9: this blank has no value for (a = 0), which the conditions allow\n")
}

test "questions that read alike" with scenarios {
  text = "a in -1..1\nquestion: [[a^2]]\nanswer: [[a]]"
  expect ending_of(run_on(text, "--all"))
    == (
      0,
      "exgen: note: 1 version repeats an earlier question\nexgen: 3 versions in 3 steps: there are no others\n",
    )
}

test "prices in steps of five cents" with scenarios {
  text = """
    p in 100..112
    require p / 100 mod 0.05 = 0
    question: $[[p / 100: decimal 2]]
    answer: [[p / 5]]
    """
  ended = run_on(text, "--all")
  expect ended.exit_code == 0
  expect sheet_of(ended) == sheet(["$1.00", "$1.05", "$1.10"], ["20", "21", "22"])
}

test "the remainder of a fraction has the divisor's sign" with scenarios {
  text = "a in -2..2\nquestion: [[a / 3 mod 0.25]]\nanswer: [[a / 3 mod (-1 / 4)]]"
  ended = run_on(text, "--all")
  expect ended.exit_code == 0
  expect sheet_of(ended)
    == sheet(["1/12", "1/6", "0", "1/12", "1/6"], ["-1/6", "-1/12", "0", "-1/6", "-1/12"])
}

test "a remainder by zero has no value, and nor does the gcd of a fraction" with scenarios {
  text = """
    a in 0..8
    require 1.5 mod (a / 2) != 0
    require gcd(a / 2, 6) != 3
    question: [[a]]
    answer: [[1.5 mod (a / 2): decimal]]
    """
  ended = run_on(text, "--all")
  expect ended.exit_code == 0
  expect sheet_of(ended) == sheet(["2", "4", "8"], ["0.5", "1.5", "1.5"])
}

test "a missing file" with scenarios {
  scenarios.run(main, autostart: false, () => {
    expect ending_of(run_command("x")) == (2, "exgen: \"x\": no such file or folder\n")
  })
}

test "ten versions are picked, unless another count is asked for" with scenarios {
  text = "a in 1..1000000\nquestion: [[a]]\nanswer: [[a]]"
  picked = run_on(text)
  expect picked.exit_code == 0
  expect picked.stderr == "exgen: 10 versions in 10 steps: as many as were asked for\n"
  expect run_on(text, "-n 10 --seed 1") == picked
  expect run_on(text, "--seed 2").stdout != picked.stdout
  expect run_on(text, "-n 3 --limit 2").exit_code == 4
  expect run_on(text, "-n 0").exit_code == 2
  expect run_on(text, "-n 3 --all").exit_code == 2
}

test "picks from a search that was cut short say so, and exit with 4" with scenarios {
  // Draws seldom hit such small numbers, and the search in order stops while a is 2.
  text = "a, b in 1..1000\nrequire a^2 + b^2 < 10\nquestion: [[a]] [[b]]\nanswer: [[a]]"
  expect ending_of(run_on(text, "-n 3 --limit 5000"))
    == (
      4,
      "exgen: 3 versions in 5,000 steps: as many as were asked for, but the work limit was reached, so they may favor earlier values (see --limit)\n",
    )
}

test "a narrowed choice is still printed" with scenarios {
  text = "a in 1..1000000\nrequire 1 mod a = 0\nquestion: [[a]]\nanswer: [[1 / a]]"
  (narrowed, finished) = (run_on(text, "-n 1 --limit 100"), run_on(text, "-n 1"))
  expect narrowed.exit_code == 4 and narrowed.stderr.contains("may favor earlier values")
  expect finished.exit_code == 0 and narrowed.stdout == finished.stdout
  expect narrowed.stdout.ends_with("\nQuestions\n\n1. 1\n\nAnswer key\n\n1. 1\n")
}

test "draws that find enough with the very last step succeed" with scenarios {
  text = "a, b in 1..9\nquestion: [[a]] [[b]]\nanswer: [[a]]"
  expect ending_of(run_on(text, "-n 1 --limit 2"))
    == (0, "exgen: 1 version in 2 steps: as many as were asked for\n")
}

test "a search that finishes with the very last step succeeds" with scenarios {
  // The draws take 200 steps and miss, and the search takes 200 and finds two.
  text = "a in 1..100\nrequire a < 3\nquestion: [[a]]\nanswer: [[a]]"
  expect ending_of(run_on(text, "-n 1 --limit 400 --seed 7"))
    == (0, "exgen: 1 version in 400 steps: as many as were asked for\n")
}

test "fewer versions than were asked for" with scenarios {
  expect ending_of(run_on(products, "-n 3"))
    == (
      3,
      "exgen: 2 versions in 8 steps: there are no others, so this is fewer than were asked for\n",
    )
}

// examples/roots.txt, with these ranges in place of its comment and its own.
fn roots_with(ranges: Str) -> Text { "{ranges}\n{example("roots").lines()[3..].join("\n")}" }

test "each case has its own generator and its own answer" with scenarios {
  text = roots_with("a in 1..1\nb in 2..4\nc in 3..4")
  printed = """
    Generator for two

    for a in 1..1:
      for c in 3..4:
        for b in 2..4:
          require b^2 > 4 * a * c                             # line 6
          yield (a, b, c)

    Generator for one

    for a in 1..1:
      for b in 2..4:
        if 4 * a = 0:                                         # line 8
          require b^2 = 0
          let c be each of 3..4
        else:
          require b^2 mod (4 * a) = 0
          let c = b^2 / (4 * a)
          require 3 <= c <= 4
        yield (a, b, c)

    Generator for none

    for a in 1..1:
      for c in 3..4:
        for b in 2..4:
          require b^2 < 4 * a * c                             # line 10
          yield (a, b, c)

    Questions

    1. How many real roots has x^2 + 4x + 3 = 0?
    2. How many real roots has x^2 + 4x + 4 = 0?
    3. How many real roots has x^2 + 2x + 3 = 0?
    4. How many real roots has x^2 + 3x + 3 = 0?
    5. How many real roots has x^2 + 2x + 4 = 0?
    6. How many real roots has x^2 + 3x + 4 = 0?

    Answer key

    1. Two
    2. One, x = -2
    3. None
    4. None
    5. None
    6. None

    """
  told = """
    exgen: cases: two 1, one 1, none 4
    exgen: 6 versions in 37 steps: there are no others

    """
  expect run_on(text, "--all") == CommandResult { stdout: printed, stderr: told }
}

test "a case's lines follow the shared ones, and only need values in its versions" with scenarios {
  text = """
    a in -2..2
    b in 6..6
    require abs(a) != 1
    question: Solve [[a: terms x]] < [[b]].
    answer: Divide both sides by [[a]].

    case flips: a < 0   # a = 0 is in no case, so it's left out
    question: Take care with the sign.
    answer: x > [[b / a]]
    case stays: a > 0
    answer: x < [[b / a]]
    case large: a > 5
    answer: [[1 / 0]]
    """
  printed = """
    Generator for flips

    for b in 6..6:
      for a in -2..2:
        require abs(a) != 1                                   # line 3
        require a < 0                                         # line 7
        yield (a, b)

    Generator for stays

    for b in 6..6:
      for a in -2..2:
        require abs(a) != 1                                   # line 3
        require a > 0                                         # line 10
        yield (a, b)

    Generator for large

    for b in 6..6:
      for a in -2..2:
        require abs(a) != 1                                   # line 3
        require a > 5                                         # line 12
        yield (a, b)

    Questions

    1. Solve -2x < 6.
       Take care with the sign.
    2. Solve 2x < 6.

    Answer key

    1. Divide both sides by -2.
       x > -3
    2. Divide both sides by 2.
       x < 3

    """
  told = """
    exgen: cases: flips 1, stays 1, large 0
    exgen: 2 versions in 42 steps: there are no others

    """
  expect run_on(text, "--all") == CommandResult { stdout: printed, stderr: told }
}

test "a case may be called whole, and a variable may be called case" with scenarios {
  text = """
    case in 6..6
    shops in 0..4
    question: Share [[case]] crates among [[shops]] shops.
    case whole: whole(case / shops)
    answer: [[case / shops]] each
    case rest: not whole(case / shops)
    answer: [[(case - case mod shops) / shops]] each, and [[case mod shops]] over
    case shops: shops = 0
    answer: It can't be done.
    """
  printed = """
    Generator for whole

    for case in 6..6:
      for shops in 0..4:
        require whole(case / shops)                           # line 4
        yield (case, shops)

    Generator for rest

    for case in 6..6:
      for shops in 0..4:
        require not whole(case / shops)                       # line 6
        yield (case, shops)

    Generator for shops

    for case in 6..6:
      let shops = 0                                           # line 8
      require 0 <= shops <= 4
      yield (case, shops)

    Questions

    1. Share 6 crates among 1 shops.
    2. Share 6 crates among 2 shops.
    3. Share 6 crates among 3 shops.
    4. Share 6 crates among 4 shops.
    5. Share 6 crates among 0 shops.

    Answer key

    1. 6 each
    2. 3 each
    3. 2 each
    4. 1 each, and 2 over
    5. It can't be done.

    """
  told = """
    exgen: cases: whole 3, rest 1, shops 1
    exgen: 5 versions in 24 steps: there are no others

    """
  expect run_on(text, "--all") == CommandResult { stdout: printed, stderr: told }
}

test "the places that a case can't fill go to the others" with scenarios {
  text = """
    a in 1..1000000000
    b in 1..2
    question: Q
    answer: A
    case below: a < 500000000 * b and a != 7
    case seven: a = 7
    case above: a > 500000000 * b
    """
  printed = """
    Generator for below

    for b in 1..2:
      for a in 1..1000000000:
        require a < 500000000 * b                             # line 5
        require a != 7                                        # line 5
        yield (a, b)

    Generator for seven

    let a = 7                                                 # line 6
    require 1 <= a <= 1000000000
    for b in 1..2:
      yield (a, b)

    Generator for above

    for b in 1..2:
      for a in 1..1000000000:
        require a > 500000000 * b                             # line 7
        yield (a, b)

    Questions

    1. Q
    2. Q
    3. Q
    4. Q
    5. Q
    6. Q
    7. Q
    8. Q
    9. Q
    10. Q
    11. Q

    Answer key

    1. A
    2. A
    3. A
    4. A
    5. A
    6. A
    7. A
    8. A
    9. A
    10. A
    11. A

    """
  told = """
    exgen: note: 10 versions repeat an earlier question
    exgen: cases: below 5, seven 2, above 4
    exgen: 11 versions in 96 steps: as many as were asked for

    """
  expect run_on(text, "-n 11 --limit 3000") == CommandResult { stdout: printed, stderr: told }
}

test "a case that gets nowhere doesn't starve another, and the exit code is 4" with scenarios {
  text = """
    a in 1..1000000000
    question: What does some square leave when it's divided by 4?
    case two: a^2 mod 4 = 2
    answer: 2
    case one: a^2 mod 4 = 1
    answer: 1
    """
  printed = """
    Generator for two

    for a in 1..1000000000:
      require a^2 mod 4 = 2                                   # line 3
      yield (a)

    Generator for one

    for a in 1..1000000000:
      require a^2 mod 4 = 1                                   # line 5
      yield (a)

    Questions

    1. What does some square leave when it's divided by 4?
    2. What does some square leave when it's divided by 4?
    3. What does some square leave when it's divided by 4?
    4. What does some square leave when it's divided by 4?

    Answer key

    1. 1
    2. 1
    3. 1
    4. 1

    """
  told = """
    exgen: note: 3 versions repeat an earlier question
    exgen: cases: two 0 (cut short), one 4
    exgen: 4 versions in 516 steps: as many as were asked for, but the work limit was reached, so they may favor earlier values (see --limit)

    """
  expect run_on(text, "-n 4 --limit 1000")
    == CommandResult { exit_code: 4, stdout: printed, stderr: told }
}

const first_case = """
  a in 1..4
  question: Is [[a]] odd or even?
  case odd: a mod 2 = 1
  answer: Odd
  """

test "a `require` after the first case" with scenarios {
  text = "{first_case}\nrequire a > 1\ncase even: a mod 2 = 0\nanswer: Even"
  expect run_on(text, "--all") == CommandResult {
    exit_code: 1,
    stderr: "exgen: in:5:1: `require` has to come before the first case\n",
  }
}

test "a case with no answer" with scenarios {
  expect run_on("{first_case}\ncase even: a mod 2 = 0", "--all") == CommandResult {
    exit_code: 1,
    stderr: "exgen: in:5:1: case even needs `question:` and `answer:` lines, shared or its own\n",
  }
}

test "with --plan, a case needs no question or answer" with scenarios {
  printed = """
    Generator for x

    let a = 1                                                 # line 2
    require 1 <= a <= 2
    yield (a)

    Generator for y

    let a = 2                                                 # line 3
    require 1 <= a <= 2
    yield (a)

    """
  text = "a in 1..2\ncase x: a = 1\ncase y: a = 2"
  expect run_on(text, "--plan") == CommandResult { stdout: printed }
}

test "a combination that makes two cases true" with scenarios {
  text = """
    a in -1..1
    question: Is [[a]] positive or negative?
    case positive: a >= 0
    answer: Positive
    case negative: a <= 0
    answer: Negative
    """
  printed = """
    Generator for positive

    for a in -1..1:
      require a >= 0                                          # line 3
      yield (a)

    Generator for negative

    for a in -1..1:
      require a <= 0                                          # line 5
      yield (a)

    """
  told = "exgen: in:5:1: cases positive and negative are both true for (a = 0), which the conditions allow\n"
  expect run_on(text, "--all") == CommandResult { exit_code: 1, stdout: printed, stderr: told }
}

test "only a combination that's chosen puts a key in doubt" with scenarios {
  text = "a in 1..2\nquestion: [[a]]\nanswer: A\ncase one: a = 1\ncase two: a = 2\ncase big: a > 1"
  expect run_on(text, "-n 1").exit_code == 0
  expect run_on(text, "--all --limit 1").exit_code == 4
  ended = run_on(text, "-n 2")
  expect ended.exit_code == 1 and not ended.stdout.contains("Questions")
  expect ended.stderr
    == "exgen: in:6:1: cases two and big are both true for (a = 2), which the conditions allow\n"
}

test "the endings go by the total, and the tally marks each case that the limit stopped"
    with scenarios {
  text =
    "a in 1..3\nquestion: [[a]]\nanswer: A\ncase low: a < 2\ncase high: a > 2\ncase huge: a > 9"
  limit_reached = "the work limit was reached, so there may be more (see --limit)"
  (options, exit_code, tally, closing) = each(
    (
      "--all --limit 8",
      4,
      "low 1, high 0 (cut short), huge 0 (cut short)",
      "1 version in 8 steps: {limit_reached}",
    ),
    (
      "--limit 2",
      4,
      "low 0 (cut short), high 0 (cut short), huge 0 (cut short)",
      "0 versions in 0 steps: {limit_reached}",
    ),
    (
      "-n 3",
      3,
      "low 1, high 1, huge 0",
      "2 versions in 36 steps: there are no others, so this is fewer than were asked for",
    ),
  )

  expect ending_of(run_on(text, options))
    == (exit_code, "exgen: cases: {tally}\nexgen: {closing}\n")
}

test "a variable is set, and not the others on its line" with scenarios {
  text = """
    a, b in 2..5
    require a != b
    question: [[a]] x [[b]]
    answer: [[a * b]]
    """
  printed = """
    Generator

    for a in 3..3:
      for b in 2..5:
        require a != b                                        # line 2
        yield (a, b)

    Questions

    1. 3 x 2
    2. 3 x 4
    3. 3 x 5

    Answer key

    1. 6
    2. 12
    3. 15

    """
  told = "exgen: 3 versions in 9 steps: there are no others\n"
  expect run_on(text, "--set a=3 --all") == CommandResult { stdout: printed, stderr: told }
}

test "several variables are set, in any order" with scenarios {
  printed = """
    Generator

    for a in 1..1:
      for b in -5..-5:
        for c in 6..6:
          for r in -9..9:
            if a = 0:                                         # line 6
              require -a * r - b = 0
              let s be each of -9..9
            else:
              require (-a * r - b) mod a = 0
              let s = (-a * r - b) / a
              require -9 <= s <= 9
            require c = a * r * s                             # line 7
            require r < s                                     # line 8
            yield (a, b, c, r, s)

    Questions

    1. Solve x^2 - 5x + 6 = 0.

    Answer key

    1. x = 2 or x = 3

    """
  told = "exgen: 1 version in 31 steps: as many as were asked for\n"
  expect run_on(example("quadratic"), "--set c=6 --set a=1 --set b=-5 -n 1")
    == CommandResult { stdout: printed, stderr: told }
}

test "a variable that would be calculated is set" with scenarios {
  text = """
    a in 2..4
    b in 1..2
    c in -30..30
    x in -9..9
    require a * x + b = c
    question: Solve [[a, b: terms x, 1]] = [[c]].
    answer: x = [[x]]
    """
  printed = """
    Generator

    for c in -7..-7:
      for b in 1..2:
        for a in 2..4:
          if a = 0:                                           # line 5
            require c - b = 0
            let x be each of -9..9
          else:
            require (c - b) mod a = 0
            let x = (c - b) / a
            require -9 <= x <= 9
          yield (a, b, c, x)

    Questions

    1. Solve 2x + 1 = -7.
    2. Solve 4x + 1 = -7.
    3. Solve 3x + 2 = -7.

    Answer key

    1. x = -4
    2. x = -2
    3. x = -3

    """
  told = "exgen: 3 versions in 15 steps: there are no others\n"
  expect run_on(text, "--set c=-7 --all") == CommandResult { stdout: printed, stderr: told }
}

test "the tally goes by the values that were set" with scenarios {
  text = roots_with("a in 1..9\nb in -2..2\nc in 0..1")
  printed = """
    Generator for two

    for a in 1..1:
      for c in 1..1:
        for b in -2..2:
          require b^2 > 4 * a * c                             # line 6
          yield (a, b, c)

    Generator for one

    for a in 1..1:
      for b in -2..2:
        if 4 * a = 0:                                         # line 8
          require b^2 = 0
          let c be each of 1..1
        else:
          require b^2 mod (4 * a) = 0
          let c = b^2 / (4 * a)
          require 1 <= c <= 1
        yield (a, b, c)

    Generator for none

    for a in 1..1:
      for c in 1..1:
        for b in -2..2:
          require b^2 < 4 * a * c                             # line 10
          yield (a, b, c)

    Questions

    1. How many real roots has x^2 - 2x + 1 = 0?
    2. How many real roots has x^2 + 2x + 1 = 0?
    3. How many real roots has x^2 - x + 1 = 0?
    4. How many real roots has x^2 + 1 = 0?
    5. How many real roots has x^2 + x + 1 = 0?

    Answer key

    1. One, x = 1
    2. One, x = -1
    3. None
    4. None
    5. None

    """
  told = """
    exgen: cases: two 0, one 2, none 3
    exgen: 5 versions in 35 steps: there are no others

    """
  expect run_on(text, "--set a=1 --set c=1 --all")
    == CommandResult { stdout: printed, stderr: told }
}

test "the conditions don't allow the values that were set" with scenarios {
  printed = """
    Generator

    for r in 4..4:
      for s in -2..-2:
        require r < s                                         # line 8
        for a in 1..3:
          let b = -a * (r + s)                                # line 6
          require -40 <= b <= 40
          let c = a * r * s                                   # line 7
          require -40 <= c <= 40
          yield (a, b, c, r, s)

    """
  told = "exgen: 0 versions in 15 steps: no combination satisfies the conditions\n"
  expect run_on(example("quadratic"), "--set r=4 --set s=-2")
    == CommandResult { exit_code: 3, stdout: printed, stderr: told }
}

test "--plan shows the values that were set" with scenarios {
  printed = """
    Generator

    for a in 1..1:
      for r in -9..9:
        for s in -9..9:
          require r < s                                       # line 8
          let b = -a * (r + s)                                # line 6
          require -40 <= b <= 40
          let c = a * r * s                                   # line 7
          require -40 <= c <= 40
          yield (a, b, c, r, s)

    """
  expect run_on(example("quadratic"), "--set a=1 --plan") == CommandResult { stdout: printed }
}

test "a wrong setting is quoted as it was typed, and nothing is printed" with scenarios {
  (settings, told) = each(
    ("--set a=3 --set width=4", `"width=4": the template has no such variable`),
    ("--set b=4 --set a=3 --set b=4", `"b=4": b is already set`),
    ("--set a", `"a": expected NAME=VALUE`),
    ("--set -a", `"-a": expected NAME=VALUE`),
    ("--set 'a= 3.0'", `"a= 3.0": the value has to be a whole number in digits`),
    ("--set a=06", `"a=06": a is declared in 2..5`),
  )

  text = "a, b in 2..5\nquestion: [[a]] x [[b]]\nanswer: [[a * b]]"
  expect run_on(text, "{settings} {each("", "--all", "--plan")}")
    == CommandResult { exit_code: 2, stderr: "exgen: --set {told}\n" }
}

test "a setting doesn't hide a mistake in the template's text" with scenarios {
  (text, told) = each(
    ("a in 5..1", "in:1:10: the range is empty: write its lower end first"),
    ("a in 1..99999\nrequire 2^a > 0", "in:2:10: this power may have more than 10,000 digits"),
    ("a in 1..2\nquestion: [[a]]", "in: a template needs `question:` and `answer:` lines"),
  )

  expect run_on(text, "--set {each("a=1", "a=-7", "b=1")}")
    == CommandResult { exit_code: 1, stderr: "exgen: {told}\n" }
}

test "no work is spent on a variable's other values" with scenarios {
  text = "a in 1..1000000000000\nquestion: [[a]]\nanswer: [[a]]"
  expect ending_of(run_on(text, "--set a=999999999999 --limit 1 --all"))
    == (0, "exgen: 1 version in 1 step: there are no others\n")
}

fn five_squares(condition: Str) -> Text {
  """
    a, b, c, d, e in 1..100
    s in 1..1000000
    require s = a^2 + b^2 + c^2 + d^2 + e^2
    require {condition}
    question: Add the squares of [[a]], [[b]], [[c]], [[d]] and [[e]].
    answer: [[s]]
    """
}

test "an answer that has to be a multiple of 5 is still calculated" with scenarios {
  printed = """
    Generator

    for a in 1..100:
      for b in 1..100:
        for c in 1..100:
          for d in 1..100:
            for e in 1..100:
              let s = a^2 + b^2 + c^2 + d^2 + e^2             # line 3
              require 1 <= s <= 1000000
              require s mod 5 = 0                             # line 4
              yield (a, b, c, d, e, s)

    """
  expect run_on(five_squares("s mod 5 = 0"), "--plan") == CommandResult { stdout: printed }
}

test "an answer that has to be coprime to 30 is still calculated" with scenarios {
  text = """
    a in 1..4
    b in 1..5
    c in 1..6
    s in 1..40
    require s = a^2 + b^2 + c^2
    require gcd(s, 30) = 1
    question: Add the squares of [[a]], [[b]] and [[c]].
    answer: [[s]]
    """
  printed = """
    Generator

    for a in 1..4:
      for b in 1..5:
        for c in 1..6:
          let s = a^2 + b^2 + c^2                             # line 5
          require 1 <= s <= 40
          require gcd(s, 30) = 1                              # line 6
          yield (a, b, c, s)

    Questions

    1. Add the squares of 1, 1 and 3.
    2. Add the squares of 1, 3 and 1.
    3. Add the squares of 1, 3 and 3.
    4. Add the squares of 2, 2 and 3.
    5. Add the squares of 2, 3 and 2.
    6. Add the squares of 2, 3 and 4.
    7. Add the squares of 2, 4 and 3.
    8. Add the squares of 3, 1 and 1.
    9. Add the squares of 3, 1 and 3.
    10. Add the squares of 3, 2 and 2.
    11. Add the squares of 3, 2 and 4.
    12. Add the squares of 3, 3 and 1.
    13. Add the squares of 3, 4 and 2.
    14. Add the squares of 4, 2 and 3.
    15. Add the squares of 4, 3 and 2.

    Answer key

    1. 11
    2. 11
    3. 19
    4. 17
    5. 17
    6. 29
    7. 29
    8. 11
    9. 19
    10. 17
    11. 29
    12. 19
    13. 29
    14. 29
    15. 29

    """
  expect run_on(text, "--all --limit 500") == CommandResult {
    stdout: printed,
    stderr: "exgen: 15 versions in 341 steps: there are no others\n",
  }
}

test "a condition on a remainder or a gcd gets the loops that `whole` does" with scenarios {
  condition = each("whole(s / 5)", "s mod 5 = 0", "s mod 5 = 2", "gcd(s, 10) = 1")
  ended = run_on(five_squares(condition), "--limit 1000")
  expect ended.exit_code == 0
  expect ended.stdout.contains("for e in 1..100:\n          let s = ")
}

test "six fractions are reduced in order" with scenarios {
  text = """
    a, b, c, d, e, f, g, h, i, j, k, l in 10..99
    p, q, r, s, t, u in 1..50
    require p = gcd(a, b) and q = gcd(c, d) and r = gcd(e, f)
    require s = gcd(g, h) and t = gcd(i, j) and u = gcd(k, l)
    question: Reduce [[a]]/[[b]], [[c]]/[[d]], [[e]]/[[f]], [[g]]/[[h]], [[i]]/[[j]], [[k]]/[[l]].
    answer: Divide by [[p]], [[q]], [[r]], [[s]], [[t]], [[u]].
    """
  printed = """
    Generator

    for a in 10..99:
      for b in 10..99:
        let p = gcd(a, b)                                     # line 3
        require 1 <= p <= 50
        for c in 10..99:
          for d in 10..99:
            let q = gcd(c, d)                                 # line 3
            require 1 <= q <= 50
            for e in 10..99:
              for f in 10..99:
                let r = gcd(e, f)                             # line 3
                require 1 <= r <= 50
                for g in 10..99:
                  for h in 10..99:
                    let s = gcd(g, h)                         # line 4
                    require 1 <= s <= 50
                    for i in 10..99:
                      for j in 10..99:
                        let t = gcd(i, j)                     # line 4
                        require 1 <= t <= 50
                        for k in 10..99:
                          for l in 10..99:
                            let u = gcd(k, l)                 # line 4
                            require 1 <= u <= 50
                            yield (a, b, c, d, e, f, g, h, i, j, k, l, p, q, r, s, t, u)

    """
  expect run_on(text, "--plan") == CommandResult { stdout: printed }
}

test "ten last digits are calculated in order" with scenarios {
  text = """
    n1, n2, n3, n4, n5, n6, n7, n8, n9, n10 in 100..999
    d1, d2, d3, d4, d5, d6, d7, d8, d9, d10 in 0..9
    require d1 = n1 mod 10
    require d2 = n2 mod 10
    require d3 = n3 mod 10
    require d4 = n4 mod 10
    require d5 = n5 mod 10
    require d6 = n6 mod 10
    require d7 = n7 mod 10
    require d8 = n8 mod 10
    require d9 = n9 mod 10
    require d10 = n10 mod 10
    question: Q
    answer: A
    """
  printed = """
    Generator

    for n1 in 100..999:
      let d1 = n1 mod 10                                      # line 3
      require 0 <= d1 <= 9
      for n2 in 100..999:
        let d2 = n2 mod 10                                    # line 4
        require 0 <= d2 <= 9
        for n3 in 100..999:
          let d3 = n3 mod 10                                  # line 5
          require 0 <= d3 <= 9
          for n4 in 100..999:
            let d4 = n4 mod 10                                # line 6
            require 0 <= d4 <= 9
            for n5 in 100..999:
              let d5 = n5 mod 10                              # line 7
              require 0 <= d5 <= 9
              for n6 in 100..999:
                let d6 = n6 mod 10                            # line 8
                require 0 <= d6 <= 9
                for n7 in 100..999:
                  let d7 = n7 mod 10                          # line 9
                  require 0 <= d7 <= 9
                  for n8 in 100..999:
                    let d8 = n8 mod 10                        # line 10
                    require 0 <= d8 <= 9
                    for n9 in 100..999:
                      let d9 = n9 mod 10                      # line 11
                      require 0 <= d9 <= 9
                      for n10 in 100..999:
                        let d10 = n10 mod 10                  # line 12
                        require 0 <= d10 <= 9
                        yield (n1, n2, n3, n4, n5, n6, n7, n8, n9, n10, d1, d2, d3, d4, d5, d6, d7, d8, d9, d10)

    Questions

    1. Q
    2. Q
    3. Q
    4. Q
    5. Q
    6. Q
    7. Q
    8. Q
    9. Q
    10. Q

    Answer key

    1. A
    2. A
    3. A
    4. A
    5. A
    6. A
    7. A
    8. A
    9. A
    10. A

    """
  expect run_on(text, "--limit 10000") == CommandResult {
    stdout: printed,
    stderr: "exgen: note: 9 versions repeat an earlier question\nexgen: 10 versions in 200 steps: as many as were asked for\n",
  }
}

// The quotient is 0 / 0 where a and b are 0.
const quotient = """
  a in 0..2
  b in -2..2
  x in -10000000..10000000
  require x = (a + b) / (a - b)
  question: Divide [[a]] + [[b: bracketed]] by [[a]] - [[b: bracketed]].
  answer: [[x]]
  """

test "a quotient of 0 / 0 is ruled out before it's calculated" with scenarios {
  printed = """
    Generator

    for a in 0..2:
      for b in -2..2:
        require a - b != 0                                    # line 4
        if a - b = 0:                                         # line 4
          require a + b = 0
          let x be each of -10000000..10000000
        else:
          require (a + b) mod (a - b) = 0
          let x = (a + b) / (a - b)
          require -10000000 <= x <= 10000000
        require x = (a + b) / (a - b)                         # line 4
        yield (a, b, x)

    Questions

    1. Divide 0 + (-2) by 0 - (-2).
    2. Divide 0 + (-1) by 0 - (-1).
    3. Divide 0 + 1 by 0 - 1.
    4. Divide 0 + 2 by 0 - 2.
    5. Divide 1 + (-1) by 1 - (-1).
    6. Divide 1 + 0 by 1 - 0.
    7. Divide 1 + 2 by 1 - 2.
    8. Divide 2 + (-2) by 2 - (-2).
    9. Divide 2 + 0 by 2 - 0.
    10. Divide 2 + 1 by 2 - 1.

    Answer key

    1. -1
    2. -1
    3. -1
    4. -1
    5. 0
    6. 1
    7. -3
    8. 0
    9. 1
    10. 3

    """
  expect run_on(quotient, "--all") == CommandResult {
    stdout: printed,
    stderr: "exgen: 10 versions in 55 steps: there are no others\n",
  }
}

test "a quotient that's set to 0 / 0 has no versions" with scenarios {
  printed = """
    Generator

    for a in 0..0:
      for b in 0..0:
        require a - b != 0                                    # line 4
        if a - b = 0:                                         # line 4
          require a + b = 0
          let x be each of -10000000..10000000
        else:
          require (a + b) mod (a - b) = 0
          let x = (a + b) / (a - b)
          require -10000000 <= x <= 10000000
        require x = (a + b) / (a - b)                         # line 4
        yield (a, b, x)

    """
  expect run_on(quotient, "--set a=0 --set b=0") == CommandResult {
    exit_code: 3,
    stdout: printed,
    stderr: "exgen: 0 versions in 9 steps: no combination satisfies the conditions\n",
  }
}

test "a zero divisor that isn't a denominator still gives every value" with scenarios {
  text = """
    a in 0..1
    x in -2..2
    require a * x = 0
    question: Multiply [[a]] by [[x]].
    answer: [[a * x]]
    """
  printed = """
    Generator

    for a in 0..1:
      if a = 0:                                               # line 3
        require 0 = 0
        let x be each of -2..2
      else:
        require 0 mod a = 0
        let x = 0 / a
        require -2 <= x <= 2
      yield (a, x)

    Questions

    1. Multiply 0 by -2.
    2. Multiply 0 by -1.
    3. Multiply 0 by 0.
    4. Multiply 0 by 1.
    5. Multiply 0 by 2.
    6. Multiply 1 by 0.

    Answer key

    1. 0
    2. 0
    3. 0
    4. 0
    5. 0
    6. 0

    """
  expect run_on(text, "--all") == CommandResult {
    stdout: printed,
    stderr: "exgen: 6 versions in 8 steps: there are no others\n",
  }
}

test "every slope is found, with no test for a vertical line" with scenarios {
  text = """
    a, b, c, d in -9..9
    m in -10000..10000
    require m = (d - b) / (c - a)
    question: [[a]] [[b]] [[c]] [[d]]
    answer: [[m]]
    """
  ended = run_on(text, "--all --limit 400000")
  expect ended.exit_code == 0 and ended.stderr.starts_with("exgen: 35,358 versions in ")
}

test "draws go on where a calculation loops over a wide range" with scenarios {
  text = """
    m, y in -9..9
    x in 1..1000000000
    require y = m*x + 3
    question: What is the slope of y = [[m, 3: terms x, 1]]?
    answer: [[m]]
    """
  printed = """
    Generator

    for m in 0..0:
      for y in 3..3:
        if m = 0:                                             # line 3
          require y - 3 = 0
          let x be each of 1..1000000000
        else:
          require (y - 3) mod m = 0
          let x = (y - 3) / m
          require 1 <= x <= 1000000000
        yield (m, y, x)

    Questions

    1. What is the slope of y = 3?
    2. What is the slope of y = 3?
    3. What is the slope of y = 3?

    Answer key

    1. 0
    2. 0
    3. 0

    """
  expect run_on(text, "--set m=0 --set y=3 -n 3 --limit 1000") == CommandResult {
    stdout: printed,
    stderr: "exgen: note: 2 versions repeat an earlier question\nexgen: 3 versions in 9 steps: as many as were asked for\n",
  }
}

test "horizontal lines are picked from the whole range" with scenarios {
  text = """
    m in -9..9
    k, x, y, u, v in -5000..5000
    require y = m*x + k
    require v = m*u + k
    require x < u
    question: [[x]]
    answer: [[u]]
    """
  settings = each("--set m=0 --set k=3", "--set m=0", "--set k=3")
  ended = run_on(text, "{settings} --set y=3 --set v=3")
  expect ended.exit_code == 0
  questions = (sheet_of(ended) else "").lines().first_items(10)
  expect questions.count(line => line.cut(' ').1?.to_int() is some(x) and x > -4500) >= 5
}

const examples = embed "../examples/"

// The template in examples/NAME.txt.
fn example(name: Str) -> Text {
  (_, bytes) =
    examples.first_where(((file, _)) => file == "{name}.txt") else panic("there's no such example")
  bytes.utf8_lossy()
}

test "each example has all of its versions" with scenarios {
  // The counts were worked out separately, by trying every combination in Python.
  (name, versions) =
    each(("fraction", "72"), ("interest", "675"), ("linear", "28,400"), ("quadratic", "311"))
  ended = run_on(example(name), "--all")
  expect ended.exit_code == 0
  expect ended.stderr.starts_with("exgen: {versions} versions in ")
}

test "thirty quadratics have ten of each kind, however rare" with scenarios {
  text = example("roots")
  expect run_on(text, "--all").stderr.starts_with("exgen: cases: two 10496, one 53, none 4580\n")
  picked = run_on(text, "-n 30")
  expect picked.exit_code == 0
  expect picked.stderr.starts_with("exgen: cases: two 10, one 10, none 10\n")
  expect run_on(text, "-n 30") == picked and run_on(text, "-n 30 --seed 2") != picked
}

// A changed byte is most likely to get past the reader if it's one that templates use.
const template_bytes = "0123456789abrs+-*/^()=<>!,.:#[] \né"

test "a damaged template is refused or runs, and never panics" (edits: List<(u16, u8?)>) {
  var text = example(each("quadratic", "roots")).into_bytes()
  for (position, replacement) in edits.first_items(3) {
    at = Int(position) % text.size
    if replacement is some(choice) {
      text[at] = template_bytes[Int(choice) % template_bytes.size]
    } else {
      _ = text.remove(at)
    }
  }

  exercise = template.parse(text.utf8_lossy()) catch Mistake(_) { return }
  generators = planner.compile_cases(exercise)
  expect listing.with_headings(generators, exercise.cases).contains("yield")
  _ = worksheet.fill(exercise, dealing.deal(generators, 3, 1, 500).picks) catch Mistake(_) {
    return
  }
}
