// How a run ended: the exit code, and the lines that tell the author.
import ./dealing { Outcome, Pick }
import ./generator { Generator }
import ./template { Case }

pub table Exit | code: u8 {
  success      | 0
  mistake      | 1
  cannot_run   | 2
  too_few      | 3
  out_of_work  | 4
}

// What a run was asked for, and what came of it. `wanted` is none if every version is.
pub data Attempt { wanted: Int?, limit: Size, outcome: Outcome }

// The run didn't go past what was asked for, and only gave up on a case that had no steps left.
pub spec fn Attempt.is_right_for(self, generators: [Generator]) -> Bool {
  @outcome.is_valid_for(generators)
    and (if @wanted is some(count) {
      @outcome.picks.size <= count and @outcome.is_dealt_in_turn(generators)
    })
    and (every case in 0..generators.size {
      @outcome.picks.size == @wanted or @outcome.has_run_out_of(case, generators)
    })
    and (if @outcome.is_cut_short() { @has_hit_limit() })
}

// A full run used every step, and with a count, each case that was cut short used its equal share.
spec fn Attempt.has_hit_limit(self) -> Bool {
  if @wanted is none { return @outcome.steps() == @limit }
  every effort in @outcome.efforts {
    if effort.is_cut_short { effort.steps == @limit / @outcome.efforts.size }
  }
}

spec fn counted(count: Int, noun: [u8]) -> [u8] {
  decimal_with_commas(count) + " " + noun + if count == 1 { "" } else { "s" }
}

// What README.md says that each exit code means, and the words that go with it. This asks which
// combinations are valid, and not whether the run believes that it was complete.
pub spec fn Attempt.is_told_truly(self, generators: [Generator], code: Int, message: [u8]) -> Bool {
  opaque
  count = @outcome.picks.size
  misses_none = @outcome.misses_none(generators)
  made = counted(count, "version") + " in " + counted(@outcome.steps(), "step") + ": "
  if @outcome.is_cut_short() != (code == 4) { return false }
  match code {
    0 if count == @wanted => message == made + "as many as were asked for"
    0 => misses_none and @wanted is none and count > 0 and message == made + "there are no others"
    3 if count == 0 => misses_none and message == made + "no combination satisfies the conditions"
    3 => misses_none
      and @wanted is some(asked)
      and count < asked
      and message == made + "there are no others, so this is fewer than were asked for"
    4 if count == @wanted => @has_hit_limit()
      and message
        == made
          + "as many as were asked for, but the work limit was reached, "
          + "so they may favor earlier values (see --limit)"
    4 => @has_hit_limit()
      and message == made + "the work limit was reached, so there may be more (see --limit)"
    else => false
  }
}

proof fn none_is_missing(outcome: Outcome, generators: [Generator]) {
  require not outcome.is_cut_short()
  require every case in 0..generators.size { outcome.has_run_out_of(case, generators) }
  claim outcome.misses_none(generators)

  prove every pick: Pick {
    if pick.is_valid_for(generators) { outcome.picks.has(pick) }
  } by {
    prove if pick.is_valid_for(generators) { outcome.has_run_out_of(pick.case, generators) }
  }
}

fn verdict(attempt: Attempt) -> (Exit, Str) {
  Attempt { wanted, outcome, .. } = attempt
  is_cut_short = outcome.is_cut_short()
  if outcome.picks.size == wanted {
    if not is_cut_short { return (:success, "as many as were asked for") }
    return (
      :out_of_work,
      "as many as were asked for, but the work limit was reached, so they may favor earlier values (see --limit)",
    )
  }

  if is_cut_short {
    return (:out_of_work, "the work limit was reached, so there may be more (see --limit)")
  }

  if outcome.picks.is_empty() { return (:too_few, "no combination satisfies the conditions") }
  if wanted is none {
    (:success, "there are no others")
  } else {
    (:too_few, "there are no others, so this is fewer than were asked for")
  }
}

pub fn Attempt.summary(self) -> (Exit, Text) {
  claim every generators: List<Generator> {
    if @is_right_for(generators) { @is_told_truly(generators, result.0.code, result.1.bytes) }
  }

  prove every generators: List<Generator> {
    if @is_right_for(generators)
        and @outcome.picks.size != @wanted
        and not @outcome.is_cut_short() {
      @outcome.misses_none(generators)
    }
  } by {
    none_is_missing(@outcome, generators)
  }

  made = "{@outcome.picks.size.with_noun("version")} in {@outcome.total_steps().with_noun("step")}"
  (exit, reason) = verdict(self)
  (exit, "{made}: {reason}")
}

// Names each case in order, with the number of its picks, and marks it if it was cut short.
pub spec fn tally_of(cases: [Case], outcome: Outcome) -> [u8] {
  last = cases.last() else return "cases:"
  at = cases.size - 1
  tally_of(cases[..at], outcome)
    + (if at == 0 { " " } else { ", " })
    + last.name.bytes
    + " "
    + signed_decimal(outcome.picks.count(pick => pick.case == at))
    + if outcome.efforts.get(at)?.is_cut_short == true { " (cut short)" } else { "" }
}

pub fn tally(cases: [Case], outcome: Outcome) -> Text {
  claim result == tally_of(cases, outcome)

  var line = "cases:"
  for at, case in cases {
    line.add(if at == 0 { " " } else { ", " })
    line.add("{case.name} {outcome.count_for(at)}")
    if outcome.efforts[at].is_cut_short { line.add(" (cut short)") }
  }

  line
}
