// These tests run the real main on a simulated machine.
import server/scenarios { CommandResult, run_command }

// Runs a test's commands on a machine where the file `in` holds this template.
fn with_template(text: Str, scene: fn()) {
  scenarios.run(main, autostart: false, files: [("in", text)], scene)
}

const products = """
  a in 2..3
  x in 1..100
  require a * x = 12
  question: Solve
  question: [[a]]x = 12
  answer: x = [[x]]
  """

const products_generator = """
  Generator

  for a in 2..3:
    if a = 0:                                               # line 3
      require 12 = 0
      let x be each of 1..100
    else:
      require 12 mod a = 0
      let x = 12 / a
      require 1 <= x <= 100
    yield (a, x)

  """

test "the generator is followed by the questions and their answers" with scenarios {
  sheet = """

    Questions

    1. Solve
       2x = 12
    2. Solve
       3x = 12

    Answer key

    1. x = 6
    2. x = 4

    """
  with_template(products, () => {
    expect run_command("in --all") == CommandResult {
      stdout: products_generator + sheet,
      stderr: "exgen: 2 versions in 4 steps: there are no others\n",
    }

    expect run_command("in --plan") == CommandResult { stdout: products_generator }
  })
}

test "a run that's cut short prints what it found, and says so" with scenarios {
  with_template(products, () => {
    expect run_command("in --all --limit 3") == CommandResult {
      exit_code: 4,
      stdout: products_generator
        + "\nQuestions\n\n1. Solve\n   2x = 12\n\nAnswer key\n\n1. x = 6\n",
      stderr: "exgen: 1 version in 3 steps: the work limit was reached, so there may be more (see --limit)\n",
    }
  })
}

test "a run that needs just the steps that it's allowed is complete" with scenarios {
  expect_ending(
    products,
    "in --all --limit 4",
    0,
    "exgen: 2 versions in 4 steps: there are no others\n",
  )
}

test "a run that's cut short with nothing doesn't say that nothing exists" with scenarios {
  expect_ending(
    products,
    each("in --all --limit 0", "in --limit 0"),
    4,
    "exgen: 0 versions in 0 steps: the work limit was reached, so there may be more (see --limit)\n",
  )
}

fn expect_ending(text: Str, arguments: Str, exit_code: u8, stderr: Str) {
  with_template(text, () => {
    ended = run_command(arguments)
    expect ended.stderr == stderr
    expect ended.exit_code == exit_code
  })
}

test "conditions that nothing satisfies" with scenarios {
  expect_ending(
    "{products}\nrequire x = 5",
    "in --all",
    3,
    "exgen: 0 versions in 2 steps: no combination satisfies the conditions\n",
  )
}

test "a mistake in the template" with scenarios {
  expect_ending(
    "a in 1..2\nrequire 2a = 4",
    "in",
    1,
    "exgen: in:2:10: expected an operator: write * to multiply\n",
  )
}

fn expect_refused(text: Str, message: Str) {
  with_template("{text}\nquestion: [[x1]]\nanswer: [[x1]]", () => {
    expect run_command(each("in --all", "in --plan"))
      == CommandResult { exit_code: 1, stderr: "exgen: in:{message}\n" }
  })
}

test "one variable too many" with scenarios {
  names = List.filled_by(1000, i => "x{i + 1}").join(", ")
  expect_refused("{names} in 1..1\ny in 1..1", "2:1: a template can have at most 1,000 variables")
}

test "one condition too many" with scenarios {
  chain = "require x1" + "=x1".repeat(5000)
  expect_refused(
    "x1 in 1..2\n{chain}\n{chain}\nrequire x1 = 1",
    "4:9: a template can have at most 10,000 conditions",
  )
}

test "a template with no answer" with scenarios {
  expect_ending(
    "a in 1..2\nquestion: [[a]]",
    "in",
    1,
    "exgen: in: a template needs `question:` and `answer:` lines\n",
  )
}

test "an answer with no value" with scenarios {
  expect_ending(
    "a in 0..1\nquestion: [[a]]\nanswer: [[1 / a]]",
    "in",
    1,
    "exgen: in:3:9: this blank has no value for (a = 0), which the conditions allow\n",
  )
}

test "questions that read alike" with scenarios {
  expect_ending(
    "a in -1..1\nquestion: [[a^2]]\nanswer: [[a]]",
    "in --all",
    0,
    "exgen: note: 1 version repeats an earlier question\nexgen: 3 versions in 3 steps: there are no others\n",
  )
}

// What's printed after the generator, by a run that succeeds.
fn expect_sheet(text: Str, questions: [Text], answers: [Text]) {
  with_template(text, () => {
    ended = run_command("in --all")
    expect ended.exit_code == 0
    expect ended.stdout.cut_text("\nQuestions\n\n").1
      == "{questions.join("\n")}\n\nAnswer key\n\n{answers.join("\n")}\n"
  })
}

test "prices in steps of five cents" with scenarios {
  text = """
    p in 100..112
    require p / 100 mod 0.05 = 0
    question: $[[p / 100: decimal 2]]
    answer: [[p / 5]]
    """
  expect_sheet(text, ["1. $1.00", "2. $1.05", "3. $1.10"], ["1. 20", "2. 21", "3. 22"])
}

test "the remainder of a fraction has the divisor's sign" with scenarios {
  expect_sheet(
    "a in -2..2\nquestion: [[a / 3 mod 0.25]]\nanswer: [[a / 3 mod (-1 / 4)]]",
    ["1. 1/12", "2. 1/6", "3. 0", "4. 1/12", "5. 1/6"],
    ["1. -1/6", "2. -1/12", "3. 0", "4. -1/6", "5. -1/12"],
  )
}

test "a remainder by zero has no value, and nor does the gcd of a fraction" with scenarios {
  text = """
    a in 0..8
    require 1.5 mod (a / 2) != 0
    require gcd(a / 2, 6) != 3
    question: [[a]]
    answer: [[1.5 mod (a / 2): decimal]]
    """
  expect_sheet(text, ["1. 2", "2. 4", "3. 8"], ["1. 0.5", "2. 1.5", "3. 1.5"])
}

test "a missing file" with scenarios {
  expect_ending("", "x", 2, "exgen: \"x\": no such file or folder\n")
}

test "ten versions are picked, unless another count is asked for" with scenarios {
  with_template("a in 1..1000000\nquestion: [[a]]\nanswer: [[a]]", () => {
    picked = run_command("in")
    expect picked.exit_code == 0
    expect picked.stderr == "exgen: 10 versions in 10 steps: as many as were asked for\n"
    expect run_command("in -n 10 --seed 1") == picked
    expect run_command("in --seed 2").stdout != picked.stdout
    expect run_command("in -n 3 --limit 2").exit_code == 4
    expect run_command("in -n 0").exit_code == 2
    expect run_command("in -n 3 --all").exit_code == 2
  })
}

test "picks from a search that was cut short say so, and exit with 4" with scenarios {
  // Draws seldom hit such small numbers, and the search in order stops while a is 2.
  expect_ending(
    "a, b in 1..1000\nrequire a^2 + b^2 < 10\nquestion: [[a]] [[b]]\nanswer: [[a]]",
    "in -n 3 --limit 5000",
    4,
    "exgen: 3 versions in 5,000 steps: as many as were asked for, but the work limit was reached, so they may favor earlier values (see --limit)\n",
  )
}

test "a narrowed choice is still printed" with scenarios {
  with_template("a in 1..1000000\nrequire 1 mod a = 0\nquestion: [[a]]\nanswer: [[1 / a]]", () => {
    (narrowed, finished) = (run_command("in -n 1 --limit 100"), run_command("in -n 1"))
    expect narrowed.exit_code == 4 and narrowed.stderr.contains("may favor earlier values")
    expect finished.exit_code == 0 and narrowed.stdout == finished.stdout
    expect narrowed.stdout.ends_with("\nQuestions\n\n1. 1\n\nAnswer key\n\n1. 1\n")
  })
}

test "draws that find enough with the very last step succeed" with scenarios {
  expect_ending(
    "a, b in 1..9\nquestion: [[a]] [[b]]\nanswer: [[a]]",
    "in -n 1 --limit 2",
    0,
    "exgen: 1 version in 2 steps: as many as were asked for\n",
  )
}

test "a search that finishes with the very last step succeeds" with scenarios {
  // The draws take 200 steps and miss, and the search takes 200 and finds two.
  expect_ending(
    "a in 1..100\nrequire a < 3\nquestion: [[a]]\nanswer: [[a]]",
    "in -n 1 --limit 400 --seed 7",
    0,
    "exgen: 1 version in 400 steps: as many as were asked for\n",
  )
}

test "fewer versions than were asked for" with scenarios {
  expect_ending(
    products,
    "in -n 3",
    3,
    "exgen: 2 versions in 8 steps: there are no others, so this is fewer than were asked for\n",
  )
}

const fraction_text: [u8] = embed "../examples/fraction.txt"
const interest_text: [u8] = embed "../examples/interest.txt"
const linear_text: [u8] = embed "../examples/linear.txt"
const quadratic_text: [u8] = embed "../examples/quadratic.txt"

// The counts were worked out separately, by trying every combination in Python.
table Example | text: [u8]     | versions: Str {
  fraction    | fraction_text  | "72"
  interest    | interest_text  | "675"
  linear      | linear_text    | "28,400"
  quadratic   | quadratic_text | "311"
}

test "each example has all of its versions" with scenarios {
  example = each(Example.all)
  with_template(example.text.utf8_lossy(), () => {
    ended = run_command("in --all")
    expect ended.exit_code == 0
    expect ended.stderr.starts_with("exgen: {example.versions} versions in ")
  })
}

// A changed byte is most likely to get past the reader if it's one that templates use.
const template_bytes = "0123456789abrs+-*/^()=<>!,.:#[] \né"

test "a damaged template is refused or runs, and never panics" (edits: List<(u16, u8?)>) {
  var text = copy quadratic_text
  for (position, replacement) in edits.first_items(3) {
    at = Int(position) % text.size
    if replacement is some(choice) {
      text[at] = template_bytes[Int(choice) % template_bytes.size]
    } else {
      _ = text.remove(at)
    }
  }

  exercise = template.parse(text.utf8_lossy()) catch Mistake(_) { return }
  generator = planner.compile(exercise)
  expect listing.text(generator).contains("yield")
  _ = worksheet.fill(exercise, dealing.deal([generator], 3, 1, 500).picks) catch Mistake(_) {
    return
  }
}
