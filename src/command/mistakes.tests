// Templates and files that are refused before a generator is printed.
import server/scenarios { CommandResult }
import ../main { ending_of, run_on }

test "a missing file" with scenarios {
  expect ending_of(run_on("", file: "x")) == (2, "exgen: \"x\": no such file or folder\n")
}

test "a mistake in the template" with scenarios {
  expect ending_of(run_on("a in 1..2\nrequire 2a = 4"))
    == (1, "exgen: in:2:10: expected an operator: write * to multiply\n")
}

test "a template with no answer" with scenarios {
  expect ending_of(run_on("a in 1..2\nquestion: [[a]]"))
    == (1, "exgen: in: a template needs `question:` and `answer:` lines\n")
}

test "one variable too many" with scenarios {
  names = List.filled_by(1000, i => "x{i + 1}").join(", ")
  text = "{names} in 1..1\ny in 1..1\nquestion: [[x1]]\nanswer: [[x1]]"
  expect run_on(text, each("--all", "--plan")) == CommandResult {
    exit_code: 1,
    stderr: "exgen: in:2:1: a template can have at most 1,000 variables\n",
  }
}

test "one condition too many" with scenarios {
  chain = "require x1" + "=x1".repeat(5000)
  text = "x1 in 1..2\n{chain}\n{chain}\nrequire x1 = 1\nquestion: [[x1]]\nanswer: [[x1]]"
  expect run_on(text, each("--all", "--plan")) == CommandResult {
    exit_code: 1,
    stderr: "exgen: in:4:9: a template can have at most 10,000 conditions\n",
  }
}
