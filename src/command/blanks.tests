// The values that fill the blanks in a question or an answer.
import server/scenarios { CommandResult }
import ../main { ending_of, run_on, sheet_of }

fn numbered(lines: [Text]) -> Text {
  List.filled_by(lines.size, at => "{at + 1}. {lines[at]}\n").join("")
}

fn sheet(questions: [Text], answers: [Text]) -> Text {
  "{numbered(questions)}\nAnswer key\n\n{numbered(answers)}"
}

test "prices in steps of five cents" with scenarios {
  text = """
    p in 100..112
    require p / 100 mod 0.05 = 0
    question: $[[p / 100: decimal 2]]
    answer: [[p / 5]]
    """
  ended = run_on(text, "--all")
  expect ended.exit_code == 0
  expect sheet_of(ended) == sheet(["$1.00", "$1.05", "$1.10"], ["20", "21", "22"])
}

test "the remainder of a fraction has the divisor's sign" with scenarios {
  text = "a in -2..2\nquestion: [[a / 3 mod 0.25]]\nanswer: [[a / 3 mod (-1 / 4)]]"
  ended = run_on(text, "--all")
  expect ended.exit_code == 0
  expect sheet_of(ended)
    == sheet(["1/12", "1/6", "0", "1/12", "1/6"], ["-1/6", "-1/12", "0", "-1/6", "-1/12"])
}

test "a remainder by zero has no value, and nor does the gcd of a fraction" with scenarios {
  text = """
    a in 0..8
    require 1.5 mod (a / 2) != 0
    require gcd(a / 2, 6) != 3
    question: [[a]]
    answer: [[1.5 mod (a / 2): decimal]]
    """
  ended = run_on(text, "--all")
  expect ended.exit_code == 0
  expect sheet_of(ended) == sheet(["2", "4", "8"], ["0.5", "1.5", "1.5"])
}

test "an answer with no value" with scenarios {
  text = "a in 0..1\nquestion: [[a]]\nanswer: [[1 / a]]"
  expect ending_of(run_on(text))
    == (1, "exgen: in:3:9: this blank has no value for (a = 0), which the conditions allow\n")
}

test "a decimal that would have to be rounded" with scenarios {
  text = """
    p in 10..10
    n in 2..4
    question: Share $[[p]] among [[n]].
    answer: $[[p / n: decimal 2]] each
    """
  printed = """
    Generator

    for p in 10..10:
      for n in 2..4:
        yield (p, n)

    """
  told = "exgen: in:4:10: this decimal would have to be rounded for (p = 10, n = 3), which the conditions allow\n"
  expect run_on(text, "--all") == CommandResult { exit_code: 1, stdout: printed, stderr: told }
}
