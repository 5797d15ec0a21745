// The closing message and the exit code, for each way that a run can end.
import server/scenarios { CommandResult }
import ../main { ending_of, run_on }

const products = """
  a in 2..3
  x in 1..100
  require a * x = 12
  question: Solve
  question: [[a]]x = 12
  answer: x = [[x]]
  """

const products_generator = """
  Generator

  for a in 2..3:
    if a = 0:                                               # line 3
      require 12 = 0
      let x be each of 1..100
    else:
      require 12 mod a = 0
      let x = 12 / a
      require 1 <= x <= 100
    yield (a, x)

  """

test "the generator is followed by the questions and their answers" with scenarios {
  versions = """

    Questions

    1. Solve
       2x = 12
    2. Solve
       3x = 12

    Answer key

    1. x = 6
    2. x = 4

    """
  expect run_on(products, "--all") == CommandResult {
    stdout: products_generator + versions,
    stderr: "exgen: 2 versions in 4 steps: there are no others\n",
  }

  expect run_on(products, "--plan") == CommandResult { stdout: products_generator }
}

test "a run that needs just the steps that it's allowed is complete" with scenarios {
  expect ending_of(run_on(products, "--all --limit 4"))
    == (0, "exgen: 2 versions in 4 steps: there are no others\n")
}

test "conditions that nothing satisfies" with scenarios {
  expect ending_of(run_on("{products}\nrequire x = 5", "--all"))
    == (3, "exgen: 0 versions in 2 steps: no combination satisfies the conditions\n")
}

test "fewer versions than were asked for" with scenarios {
  expect ending_of(run_on(products, "-n 3"))
    == (
      3,
      "exgen: 2 versions in 8 steps: there are no others, so this is fewer than were asked for\n",
    )
}

test "draws that find enough with the very last step succeed" with scenarios {
  text = "a, b in 1..9\nquestion: [[a]] [[b]]\nanswer: [[a]]"
  expect ending_of(run_on(text, "-n 1 --limit 2"))
    == (0, "exgen: 1 version in 2 steps: as many as were asked for\n")
}

test "a search that finishes with the very last step succeeds" with scenarios {
  // The draws take 200 steps and miss, and the search takes 200 and finds two.
  text = "a in 1..100\nrequire a < 3\nquestion: [[a]]\nanswer: [[a]]"
  expect ending_of(run_on(text, "-n 1 --limit 400 --seed 7"))
    == (0, "exgen: 1 version in 400 steps: as many as were asked for\n")
}

test "a run that's cut short prints what it found, and says so" with scenarios {
  expect run_on(products, "--all --limit 3") == CommandResult {
    exit_code: 4,
    stdout: products_generator + "\nQuestions\n\n1. Solve\n   2x = 12\n\nAnswer key\n\n1. x = 6\n",
    stderr: "exgen: 1 version in 3 steps: the work limit was reached, so there may be more (see --limit)\n",
  }
}

test "a run that's cut short with nothing doesn't say that nothing exists" with scenarios {
  expect ending_of(run_on(products, each("--all --limit 0", "--limit 0")))
    == (
      4,
      "exgen: 0 versions in 0 steps: the work limit was reached, so there may be more (see --limit)\n",
    )
}

test "picks from a search that was cut short say so, and exit with 4" with scenarios {
  // Draws seldom hit such small numbers, and the search in order stops while a is 2.
  text = "a, b in 1..1000\nrequire a^2 + b^2 < 10\nquestion: [[a]] [[b]]\nanswer: [[a]]"
  expect ending_of(run_on(text, "-n 3 --limit 5000"))
    == (
      4,
      "exgen: 3 versions in 5,000 steps: as many as were asked for, but the work limit was reached, so they may favor earlier values (see --limit)\n",
    )
}

test "a narrowed choice is still printed" with scenarios {
  text = "a in 1..1000000\nrequire 1 mod a = 0\nquestion: [[a]]\nanswer: [[1 / a]]"
  (narrowed, finished) = (run_on(text, "-n 1 --limit 100"), run_on(text, "-n 1"))
  expect narrowed.exit_code == 4 and narrowed.stderr.contains("may favor earlier values")
  expect finished.exit_code == 0 and narrowed.stdout == finished.stdout
  expect narrowed.stdout.ends_with("\nQuestions\n\n1. 1\n\nAnswer key\n\n1. 1\n")
}

test "questions that read alike" with scenarios {
  text = "a in -1..1\nquestion: [[a^2]]\nanswer: [[a]]"
  expect ending_of(run_on(text, "--all"))
    == (
      0,
      "exgen: note: 1 version repeats an earlier question\nexgen: 3 versions in 3 steps: there are no others\n",
    )
}
