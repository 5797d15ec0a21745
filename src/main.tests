// What the tests in command/ share. Each file there has one subject, and runs the real main on a
// simulated machine.
import server/scenarios { CommandResult, run_command }

const examples = embed "../examples/"

// Runs the command on a machine where the file `in` holds this template.
pub fn run_on(text: Str, options: Str = "", file: Str = "in") -> CommandResult {
  var ended: CommandResult? = none
  scenarios.run(main, autostart: false, files: [("in", text)], () => {
    ended = run_command("{file} {options}")
  })

  ended else panic("the command didn't run")
}

// The exit code and the messages, for a test that isn't about standard output.
pub fn ending_of(ended: CommandResult) -> (Int, Text) { (ended.exit_code, ended.stderr) }

// What follows the generators.
pub fn sheet_of(ended: CommandResult) -> Text? { ended.stdout.cut_text("\nQuestions\n\n").1 }

// The template in examples/NAME.txt.
pub fn example(name: Str) -> Text {
  (_, bytes) =
    examples.first_where(((file, _)) => file == "{name}.txt") else panic("there's no such example")
  bytes.utf8_lossy()
}

// examples/roots.txt, with these ranges in place of its comment and its own.
pub fn roots_with(ranges: Str) -> Text { "{ranges}\n{example("roots").lines()[3..].join("\n")}" }
