// exgen: compiles an exercise's template into a generator, prints that, and runs it.
import cli
import io
import system
import ./candidates
import ./dealing { Outcome, Pick }
import ./ending { Attempt, Exit }
import ./formula
import ./generator { Generator }
import ./listing
import ./meaning
import ./planner
import ./search
import ./setting { Settings, WrongSetting }
import ./template { Mistake, Template }
import ./worksheet

const default_count = 10

type Count = Int where it >= 1

// Turns an exercise's template into a generator, and runs it to make questions and an answer key.
data Options {
  file: cli.File,
  count: Count?,                       // how many versions to pick at random (default 10)
  all: Bool,                           // make every version, in the generator's order
  seed: Int = 1,                       // another seed picks other versions
  limit: Size = search.default_limit,  // the most steps that the generator may take
  set: List<cli.AnyText>,              // give a variable this value in every version
  plan: Bool,                          // print the generator, and don't run it
} where not (all and count is not none), "--count can't be used with --all"

Options is cli.Cli {
  file as "TEMPLATE", count as "-n --count", limit as "--limit STEPS", set as "--set NAME=VALUE"
}

fn Options.settings(self) -> List<Text> { @set.map(typed => typed.text()) }

// Writes a line to standard error.
fn tell(message: Str) {
  claim Log.line called

  Log.line("exgen: {system.unquoted_line(message)}")
}

// Says why the command stops early, and returns the exit code that goes with that.
fn report(exit: Exit, message: Str) -> u8 {
  claim result == exit.code and tell(message) called

  tell(message)
  exit.code
}

fn find(generators: [Generator], options: Options) -> Attempt {
  require generators.size > 0
  claim result.is_right_for(generators)
  claim result.wanted == if options.all { none } else { some(options.count else default_count) }
  claim result.outcome.steps() <= result.limit == options.limit
  claim if succeeds { result.outcome.steps() == search.steps_taken() }

  // The ending is told just when the limit stopped a search, even where there are enough versions.
  claim if succeeds { result.outcome.is_cut_short() == search.was_stopped() }

  wanted: Int? = if options.all { none } else { options.count else default_count }
  outcome = if wanted is some(count) {
    dealing.deal(generators, count, options.seed, options.limit)
  } else {
    dealing.all(generators, options.limit)
  }

  Attempt { wanted, limit: options.limit, outcome }
}

// Standard output has the generators that ran, and then just the questions and answers that they
// found.
spec fn has_printed(generators: [Generator], exercise: Template, attempt: Attempt) -> Bool {
  any listing.with_headings(listed, cases) returned plans {
    identical(listed, generators)
      and identical(cases, exercise.cases)
      and worksheet.page(exercise, attempt.outcome.picks) is some(page)
      and io.printed() == plans.bytes + page
  }
}

// Each version's numbers make true the case whose wording it has, and no other.
spec fn has_one_case_each(exercise: Template, attempt: Attempt) -> Bool {
  every pick in attempt.outcome.picks {
    every at, case in exercise.cases {
      meaning.holds(case.condition, pick.values) == (at == pick.case)
    }
  }
}

// A case is only two or more versions behind another if all of its valid combinations are there.
spec fn is_even_mix(exercise: Template, outcome: Outcome) -> Bool {
  every wanted: Pick {
    every other in 0..exercise.cases.size {
      if wanted.case < exercise.cases.size and exercise.allows(wanted.case, wanted.values) {
        outcome.picks.has(wanted) or outcome.count_for(other) < outcome.count_for(wanted.case) + 2
      }
    }
  }
}

// The author's own ranges and conditions allow it, and it has the values that were set.
spec fn is_asked_for(pick: Pick, written: Template, settings: Settings) -> Bool {
  pick.case < written.case_count()
    and written.allows(pick.case, pick.values)
    and setting.are_met(settings, written.variables, pick.values)
}

// Every version is one that was asked for, and if the run says that there are no others, none is
// missing.
spec fn keeps_to(settings: Settings, written: Template, attempt: Attempt, code: u8) -> Bool {
  (every pick in attempt.outcome.picks { is_asked_for(pick, written, settings) })
    and if code == 3 or (code == 0 and attempt.wanted is none) {
      every pick: Pick {
        if is_asked_for(pick, written, settings) { attempt.outcome.picks.has(pick) }
      }
    }
}

spec fn has_tallied(exercise: Template, attempt: Attempt) -> Bool {
  exercise.cases.is_empty()
    or any tell(message) returned _ { message == ending.tally_of(exercise.cases, attempt.outcome) }
}

// The last message and the exit code are true of what was found.
spec fn has_told(generators: [Generator], attempt: Attempt, code: u8) -> Bool {
  last tell(message) returned _ and attempt.is_told_truly(generators, code, message.bytes)
}

spec fn is_unworded(exercise: Template) -> Bool {
  if exercise.cases.is_empty() {
    return exercise.question.is_empty() or exercise.answer.is_empty()
  }

  any case in exercise.cases { case.question.is_empty() or case.answer.is_empty() }
}

// Returns what to tell the author, if the template or a case has no question or no answer.
fn missing_wording(exercise: Template, file: Str) -> Text? {
  claim (result is not none) == is_unworded(exercise)

  needs = "needs `question:` and `answer:` lines"
  if exercise.cases.is_empty() and exercise.lacks_wording(0) { return "{file}: a template {needs}" }
  for at, case in exercise.cases {
    if exercise.lacks_wording(at) {
      return "{file}:{case.line}:1: case {case.name} {needs}, shared or its own"
    }
  }

  none
}

fn run(options: Options) -> u8 {
  // The limit is for the whole run, and the generator can't be run apart from it.
  claim find.calls.size <= 1
  claim never uses search.take_step except [find]
  claim never uses formula.Condition.decide except [search.take_step, worksheet.rival_case]
  claim never uses candidates.calculate except [search.take_step]

  // Exit code 0 means that the limit stopped no search, and 4 that it did.
  claim if succeeds and (result == 0 or result == 4) {
    (result == 0) == every search.run(_, _, _, _) returned outcome { outcome.is_complete }
  }

  // Unless the run fails, a template that was read is only turned away if it or a case has no
  // question or no answer. Otherwise what's printed is a right run of it, with the values that were
  // set.
  claim if succeeds and not options.plan {
    any template.parse(_) returned written {
      if is_unworded(written) {
        result == 1 and not find called
      } else {
        any setting.apply(settings, _) returned exercise {
          setting.are_read_from(settings, options.settings())
            and setting.are_allowed(settings, written.variables)
            and setting.is_applied(settings, written, exercise)
            and any find(generators, asked) returned attempt {
              identical(asked, options)
                and generator.are_for(generators, exercise)
                and attempt.is_right_for(generators)
                and keeps_to(settings, written, attempt, result)
                and has_one_case_each(exercise, attempt)
                and (if result == 0 and not options.all { is_even_mix(exercise, attempt.outcome) })
                and has_printed(generators, exercise, attempt)
                and has_tallied(exercise, attempt)
                and has_told(generators, attempt, result)
            }
        }
      }
    }
  }

  claim if fails WrongSetting(_) { io.write_stdout never called }

  settings = setting.read_all(options.settings())
  var exercise = template.parse(io.read_text(options.file.path()))
  if not options.plan and missing_wording(exercise, options.file.text()) is some(message) {
    return report(:mistake, message)
  }

  // The claims speak of the template as it was written, before the settings narrowed its ranges.
  spec written = exercise
  exercise = setting.apply(settings, exercise)
  generators = planner.compile_cases(exercise)
  io.write_stdout(listing.with_headings(generators, exercise.cases))
  if options.plan { return Exit.success.code }

  attempt = find(generators, options)

  // These keep the search for the last claim short.
  prove not is_unworded(exercise) and generator.are_for(generators, exercise)
  prove attempt.is_right_for(generators)
  prove every pick: Pick {
    pick.is_valid_for(generators) == is_asked_for(pick, written, settings)
  }

  prove if not options.all and not attempt.outcome.is_cut_short() {
    is_even_mix(exercise, attempt.outcome)
  }

  sheet = worksheet.fill(exercise, attempt.outcome.picks)
  prove has_one_case_each(exercise, attempt)
  io.write_stdout(sheet.text())
  repeats = sheet.repeated_questions()
  if repeats > 0 {
    tell("note: {repeats.with_noun("version repeats", "versions repeat")} an earlier question")
  }

  if not exercise.cases.is_empty() { tell(ending.tally(exercise.cases, attempt.outcome)) }

  (exit, message) = attempt.summary()

  // This is why exit code 0 means an even mix.
  prove if exit.code == 0 { not attempt.outcome.is_cut_short() }
  prove keeps_to(settings, written, attempt, exit.code)
  tell(message)

  // This keeps the search for the last claim short too.
  prove has_told(generators, attempt, exit.code)
  exit.code
}

fn main() -> u8 {
  // The command doesn't succeed without a run, unless it's only asked for help.
  claim run called or cli.report called

  // A failure is never passed off as the end of a run.
  claim every run(_) returned code { result == code }
  claim if run failed _ { result == 1 or result == 2 }
  claim if run failed WrongSetting(_) { result == 2 }

  options = cli.read<Options>("exgen") catch e { return cli.report(e) }
  run(options) catch failure {
    match failure {
      Mistake(e) => report(:mistake, "{options.file.text()}:{e.line}:{e.column}: {e.message}")
      WrongSetting(e) => report(:cannot_run, "--set \"{e.typed}\": {e.problem}")
      io.Error(e) => report(:cannot_run, "{e}")
    }
  }
}
