// Runs a generator within a work limit.
import random { Rng }
import ./candidates { Candidates }
import ./generator { Generator, is_set_before }
import ./meaning
import ./reservoir { Reservoir }
import ./template { Template }

// The work limit, unless --limit gives another. Seeds rely on this number (see sampling.stet),
// since the planner goes by it whatever the limit is.
pub const default_limit: Size = 10_000_000

// Counts steps: each value that a loop tries, each calculation and each test.
pub type Work { pub readonly limit: Size, pub readonly used: Size = 0 }
  claim @used <= @limit

pub fn Work.new(limit: Size) -> Work { Work { limit } }

// Returns false if no step is left.
fn Work.spend(edit self) -> Bool {
  if @used == @limit { return false }
  @used += 1
  true
}

// The steps before `at` have set the values as they are in the target, and the rest accept it.
spec fn leads_to(generator: Generator, at: Int, values: [Int], target: [Int]) -> Bool {
  variables = generator.template.variables
  target.size == variables.size
    and values.size == variables.size
    and (every i in 0..variables.size {
      if is_set_before(generator.steps, at, i) {
        target[i] == values[i]
      } else {
        variables[i].low <= target[i] <= variables[i].high
      }
    })
    and every i in 0..generator.steps.size {
      if i >= at { generator.steps[i].accepts(target) }
    }
}

// The same, where step `at` gives the variable at `index` a value from `low` to `high`.
spec fn leads_through(
  generator: Generator,
  at: Int,
  index: Int,
  low: Int,
  high: Int,
  values: [Int],
  target: [Int],
) -> Bool {
  0 <= index < values.size == target.size
    and low <= target[index] <= high
    and leads_to(generator, at + 1, values.with_item_at(index, target[index]), target)
}

spec fn keeps_earlier(generator: Generator, at: Int, before: [Int], after: [Int]) -> Bool {
  before.size == after.size and every i in 0..before.size {
    if is_set_before(generator.steps, at, i) { before[i] == after[i] }
  }
}

type Move = reject | accept | assign(index: Size, Candidates)

fn take_step(generator: Generator, at: Size, values: [Int]) -> Move {
  proved require at < generator.steps.size and values.size == generator.template.variables.size
  claim if result is :assign(index, _) { generator.steps[at].sets(index) and index < values.size }
  claim every target: List<Int> {
    leads_to(generator, at, values, target) == match result {
      :reject => false
      :accept => leads_to(generator, at + 1, values, target)
      :assign(index, range) =>
        leads_through(generator, at, index, range.low, range.high, values, target)
    }
  }

  variables = generator.template.variables
  match generator.steps[at] {
    :each(index) => :assign(index, candidates.all_of(variables[index]))
    :calculate(index, solution, _) => {
      range = candidates.calculate(solution, variables[index], index, values) else return :reject
      :assign(index, range)
    }
    :test(requirement) => {
      condition = requirement.condition
      prove every target: List<Int> {
        if keeps_earlier(generator, at, values, target) {
          meaning.truth(condition, values) == meaning.truth(condition, target)
        }
      } by {
        meaning.truth_ignores_unread(condition, values, target)
      }

      if condition.decide(values) == true { :accept } else { :reject }
    }
  }
}

// A loop's first value comes with its step. This gives it each of the others.
fn next_value(value: Int) -> Int { value + 1 }

// Counts the work that's really done, and not what `Work` was told.
pub spec fn steps_taken() -> Int { take_step.calls.size + next_value.calls.size }

// A target that's wanted is added at most once, and surely if the search finished. No other is.
spec fn is_gain(before: Int, after: Int, is_wanted: Bool, is_finished: Bool) -> Bool {
  if is_wanted {
    after == before + 1 or (after == before and not is_finished)
  } else {
    after == before
  }
}

// Runs the steps from `at` on. Returns false if the work ran out first.
fn explore(
  generator: Generator,
  at: Size,
  edit values: List<Int>,
  edit found: Reservoir,
  edit work: Work,
) -> Bool {
  proved require at <= generator.steps.size and values.size == generator.template.variables.size
  claim keeps_earlier(generator, at, old values, values) and found.room == old found.room
  claim work.limit == old work.limit and (result or work.used == work.limit)
  claim if succeeds { work.used == old work.used + steps_taken() }

  // However a loop moves on, it can't reach the later steps without paying.
  claim if succeeds { explore.calls.size <= work.used - old work.used }

  claim every target: List<Int> {
    is_gain(
      (old found).offered.count_of(target),
      found.offered.count_of(target),
      leads_to(generator, at, old values, target),
      result,
    )
  }

  if at == generator.steps.size {
    found.offer(values)
    return true
  }

  if not work.spend() { return false }
  match take_step(generator, at, values) {
    :reject => true
    :accept => explore(generator, at + 1, edit values, edit found, edit work)
    :assign(index, range) =>
      try_each(generator, at, index, range, edit values, edit found, edit work)
  }
}

// Gives the variable that step `at` sets each of these values, and runs the later steps for each.
fn try_each(
  generator: Generator,
  at: Size,
  index: Size,
  range: Candidates,
  edit values: List<Int>,
  edit found: Reservoir,
  edit work: Work,
) -> Bool {
  proved require at < generator.steps.size and generator.steps[at].sets(index)
  proved require index < values.size == generator.template.variables.size
  claim keeps_earlier(generator, at, old values, values) and found.room == old found.room
  claim work.limit == old work.limit and (result or work.used == work.limit)
  claim if succeeds { work.used == old work.used + steps_taken() }
  claim if succeeds { explore.calls.size <= work.used - old work.used + 1 }
  claim every target: List<Int> {
    is_gain(
      (old found).offered.count_of(target),
      found.offered.count_of(target),
      leads_through(generator, at, index, range.low, range.high, old values, target),
      result,
    )
  }

  var value = range.low
  loop {
    invariant range.low <= value <= range.high and work.limit == old work.limit
    invariant keeps_earlier(generator, at, old values, values) and found.room == old found.room
    invariant work.used == old work.used + steps_taken()
    invariant explore.calls.size <= work.used - old work.used
    invariant every target: List<Int> {
      is_gain(
        (old found).offered.count_of(target),
        found.offered.count_of(target),
        leads_through(generator, at, index, range.low, value - 1, old values, target),
        true,
      )
    }

    values[index] = value
    if not explore(generator, at + 1, edit values, edit found, edit work) { return false }
    if value == range.high { return true }
    if not work.spend() { return false }
    value = next_value(value)
  }
}

// `dropped` counts the combinations that were found, but had no room.
pub data Run { found: List<List<Int>>, is_complete: Bool, dropped: Size = 0 }

// Every combination is valid and is listed once, and if the run is complete and has dropped none,
// none is missing.
pub spec fn Run.is_right_for(self, template: Template) -> Bool {
  (every values in @found {
    template.is_satisfied_by(values) and @found.count_of(values) == 1
  })
    and if @is_complete and @dropped == 0 {
      every values: List<Int> {
        if template.is_satisfied_by(values) { @found.has(values) }
      }
    }
}

// If it finds more than there's room for, it keeps a random sample, which the seed picks.
pub fn run(generator: Generator, edit work: Work, room: Int? = none, seed: u64 = 0) -> Run {
  require (room else 0) >= 0
  claim result.is_right_for(generator.template)
  claim if room is some(most) { result.found.size <= most }
  claim result.dropped == 0 or result.found.size == room

  // A run is only left incomplete if it has used all of its work.
  claim work.limit == old work.limit and (result.is_complete or work.used == work.limit)
  claim if succeeds { work.used == old work.used + steps_taken() }

  var values = List.filled(generator.template.variables.size, 0), found = Reservoir.new(room, seed)
  is_complete = explore(generator, 0, edit values, edit found, edit work)
  Run { is_complete, dropped: found.dropped, found: found.into_kept() }
}

// Whether the limit has stopped a search.
pub spec fn was_stopped() -> Bool {
  any run(_, _, _, _) returned outcome { not outcome.is_complete }
}

// Goes through the generator once, and takes one value at random from each loop. Returns none if a
// step rejects those values, or the work runs out.
pub fn draw(generator: Generator, edit rng: Rng, edit work: Work) -> List<Int>? {
  claim if result is some(values) { generator.template.is_satisfied_by(values) }
  claim work.limit == old work.limit
  claim if succeeds { work.used == old work.used + steps_taken() }

  var values = List.filled(generator.template.variables.size, 0)
  for at in 0..generator.steps.size {
    invariant work.used == old work.used + steps_taken()
    invariant every target: List<Int> {
      if leads_to(generator, at, values, target) { generator.template.is_satisfied_by(target) }
    }

    if not work.spend() { return none }
    match take_step(generator, at, values) {
      :reject => return none
      :accept => {}
      :assign(index, range) => values[index] = range.choose(edit rng)
    }
  }

  values
}
