// How a run ended: the exit code, and the line that tells the author.
import ./search { Run, Work }
import ./template { Template }

pub table Exit | code: u8 {
  success      | 0
  mistake      | 1
  cannot_run   | 2
  too_few      | 3
  out_of_work  | 4
}

// What a run was asked for, and what came of it. `wanted` is none if every version is.
// `is_cut_short` says that the limit stopped a search, which using the last step needn't do.
pub data Attempt { wanted: Int?, outcome: Run, is_cut_short: Bool, work: Work }

// The run didn't go past what was asked for, and only gave up when it had no steps left.
pub spec fn Attempt.is_right_for(self, template: Template) -> Bool {
  @outcome.is_right_for(template)
    and (if @wanted is some(count) { @outcome.found.size <= count })
    and (@outcome.found.size == @wanted or @outcome.is_complete or @is_cut_short)
    and (if @is_cut_short { @has_hit_limit() })
}

// The run used every step, and didn't get to the end of the generator.
spec fn Attempt.has_hit_limit(self) -> Bool {
  @work.used == @work.limit and not @outcome.is_complete
}

spec fn counted(count: Int, noun: [u8]) -> [u8] {
  decimal_with_commas(count) + " " + noun + if count == 1 { "" } else { "s" }
}

// What README.md says that each exit code means, and the words that go with it. This asks which
// combinations are valid, and not whether the run believes that it was complete.
pub spec fn Attempt.is_told_truly(self, template: Template, code: Int, message: [u8]) -> Bool {
  opaque
  count = @outcome.found.size
  misses_none = every values: List<Int> {
    if template.is_satisfied_by(values) { @outcome.found.has(values) }
  }

  made = counted(count, "version") + " in " + counted(@work.used, "step") + ": "
  if @is_cut_short != (code == 4) { return false }
  match code {
    0 if count == @wanted => message == made + "as many as were asked for"
    0 => misses_none and @wanted is none and count > 0 and message == made + "there are no others"
    3 if count == 0 => misses_none and message == made + "no combination satisfies the conditions"
    3 => misses_none
      and @wanted is some(asked)
      and count < asked
      and message == made + "there are no others, so this is fewer than were asked for"
    4 if count == @wanted => @has_hit_limit()
      and message
        == made
          + "as many as were asked for, but the work limit was reached, "
          + "so they may favor earlier values (see --limit)"
    4 => @has_hit_limit()
      and message == made + "the work limit was reached, so there may be more (see --limit)"
    else => false
  }
}

fn verdict(attempt: Attempt) -> (Exit, Str) {
  Attempt { wanted, outcome, is_cut_short, .. } = attempt
  if outcome.found.size == wanted {
    if not is_cut_short { return (:success, "as many as were asked for") }
    return (
      :out_of_work,
      "as many as were asked for, but the work limit was reached, so they may favor earlier values (see --limit)",
    )
  }

  if is_cut_short {
    return (:out_of_work, "the work limit was reached, so there may be more (see --limit)")
  }

  if outcome.found.is_empty() { return (:too_few, "no combination satisfies the conditions") }
  if wanted is none {
    (:success, "there are no others")
  } else {
    (:too_few, "there are no others, so this is fewer than were asked for")
  }
}

pub fn Attempt.summary(self) -> (Exit, Text) {
  claim every template: Template {
    if @is_right_for(template) { @is_told_truly(template, result.0.code, result.1.bytes) }
  }

  made = "{@outcome.found.size.with_noun("version")} in {@work.used.with_noun("step")}"
  (exit, reason) = verdict(self)
  (exit, "{made}: {reason}")
}
