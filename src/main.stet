// exgen: compiles an exercise's template into a generator, prints that, and runs it.
import cli
import io
import system
import ./listing
import ./planner
import ./search { Work }
import ./template { Mistake }
import ./worksheet

// Turns an exercise's template into a generator, and runs it to make questions and an answer key.
data Options {
  file: cli.File,
  limit: Size = 10_000_000,  // the most steps that the generator may take
  plan: Bool,                // print the generator, and don't run it
}

Options is cli.Cli { file as "TEMPLATE", limit as "--limit STEPS" }

table Exit    | code: u8 {
  success     | 0
  mistake     | 1
  cannot_run  | 2
  too_few     | 3
  out_of_work | 4
}

fn report(exit: Exit, message: Str) -> u8 {
  io.report(exit.code, "exgen: {system.unquoted_line(message)}")
}

fn run(options: Options) -> u8 {
  exercise = template.parse(io.read_text(options.file.path()))
  if not options.plan and (exercise.question.is_empty() or exercise.answer.is_empty()) {
    return report(
      :mistake,
      "{options.file.text()}: a template needs `question:` and `answer:` lines",
    )
  }

  generator = planner.compile(exercise)
  io.write_stdout("Generator\n\n{listing.text(generator)}")
  if options.plan { return Exit.success.code }

  var work = Work.new(options.limit)
  outcome = search.run(generator, edit work)
  sheet = worksheet.fill(exercise, outcome.found)
  io.write_stdout(sheet.text())
  repeats = sheet.repeated_questions()
  if repeats > 0 {
    _ = report(
      :success,
      "note: {repeats.with_noun("version repeats", "versions repeat")} an earlier question",
    )
  }

  made = "{outcome.found.size.with_noun("version")} in {work.used.with_noun("step")}"
  if not outcome.is_complete {
    return report(
      :out_of_work,
      "{made}: the work limit was reached, so there may be more (see --limit)",
    )
  }

  if outcome.found.is_empty() {
    return report(:too_few, "{made}: no combination satisfies the conditions")
  }

  report(:success, "{made}: there are no others")
}

fn main() -> u8 {
  options = cli.read<Options>("exgen") catch e { return cli.report(e) }
  run(options) catch failure {
    match failure {
      Mistake(e) => report(:mistake, "{options.file.text()}:{e.line}:{e.column}: {e.message}")
      io.Error(e) => report(:cannot_run, "{e}")
    }
  }
}
