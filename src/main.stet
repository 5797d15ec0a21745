// exgen: compiles an exercise's template into a generator, prints that, and runs it.
import cli
import io
import system
import ./listing
import ./planner
import ./sampling
import ./search { Run, Work }
import ./template { Mistake }
import ./worksheet

const default_count = 10

type Count = Int where it >= 1

// Turns an exercise's template into a generator, and runs it to make questions and an answer key.
data Options {
  file: cli.File,
  count: Count?,             // how many versions to pick at random (default 10)
  all: Bool,                 // make every version, in the generator's order
  seed: Int = 1,             // another seed picks other versions
  limit: Size = 10_000_000,  // the most steps that the generator may take
  plan: Bool,                // print the generator, and don't run it
} where not (all and count is not none), "--count can't be used with --all"

Options is cli.Cli {
  file as "TEMPLATE", count as "-n --count", limit as "--limit STEPS"
}

table Exit    | code: u8 {
  success     | 0
  mistake     | 1
  cannot_run  | 2
  too_few     | 3
  out_of_work | 4
}

fn report(exit: Exit, message: Str) -> u8 {
  io.report(exit.code, "exgen: {system.unquoted_line(message)}")
}

// `wanted` is none if every version is.
fn ending(outcome: Run, wanted: Int?) -> (Exit, Str) {
  if outcome.found.size == wanted { return (:success, "as many as were asked for") }
  if not outcome.is_complete {
    return (:out_of_work, "the work limit was reached, so there may be more (see --limit)")
  }

  if outcome.found.is_empty() { return (:too_few, "no combination satisfies the conditions") }
  if wanted is none {
    (:success, "there are no others")
  } else {
    (:too_few, "there are no others, so this is fewer than were asked for")
  }
}

fn run(options: Options) -> u8 {
  exercise = template.parse(io.read_text(options.file.path()))
  if not options.plan and (exercise.question.is_empty() or exercise.answer.is_empty()) {
    return report(
      :mistake,
      "{options.file.text()}: a template needs `question:` and `answer:` lines",
    )
  }

  generator = planner.compile(exercise)
  io.write_stdout("Generator\n\n{listing.text(generator)}")
  if options.plan { return Exit.success.code }

  var work = Work.new(options.limit)
  wanted: Int? = if options.all { none } else { options.count else default_count }
  outcome = if wanted is some(count) {
    sampling.sample(generator, count, options.seed, edit work)
  } else {
    search.run(generator, edit work)
  }

  sheet = worksheet.fill(exercise, outcome.found)
  io.write_stdout(sheet.text())
  repeats = sheet.repeated_questions()
  if repeats > 0 {
    _ = report(
      :success,
      "note: {repeats.with_noun("version repeats", "versions repeat")} an earlier question",
    )
  }

  made = "{outcome.found.size.with_noun("version")} in {work.used.with_noun("step")}"
  (exit, reason) = ending(outcome, wanted)
  report(exit, "{made}: {reason}")
}

fn main() -> u8 {
  options = cli.read<Options>("exgen") catch e { return cli.report(e) }
  run(options) catch failure {
    match failure {
      Mistake(e) => report(:mistake, "{options.file.text()}:{e.line}:{e.column}: {e.message}")
      io.Error(e) => report(:cannot_run, "{e}")
    }
  }
}
