// Finds the versions of an exercise that has a generator for each of its cases. One without cases
// has a single generator, and counts as one case here.
import random
import ./generator { Generator }
import ./sampling { Sampler }
import ./search { Run, Work }

// A combination, and the position of the case that it was found for.
pub data Pick { case: Size, values: List<Int> }

// `is_cut_short` says that the limit stopped the case's search, which using the last step needn't
// do.
pub data Effort { steps: Size, is_cut_short: Bool }

// The picks are in the order that they're printed in, and there's an effort for each case.
pub data Outcome { picks: List<Pick>, efforts: List<Effort> }

pub fn Outcome.steps(self) -> Int { @efforts.sum(effort => effort.steps) }

pub fn Outcome.is_cut_short(self) -> Bool { @efforts.any(effort => effort.is_cut_short) }

pub fn Outcome.count_for(self, case: Int) -> Int { @picks.count(pick => pick.case == case) }

pub spec fn Pick.is_valid_for(self, generators: [Generator]) -> Bool {
  @case < generators.size and generators[@case].template.is_satisfied_by(@values)
}

// Every pick is valid for its case, and is listed once.
pub spec fn Outcome.is_valid_for(self, generators: [Generator]) -> Bool {
  @efforts.size == generators.size
    and every pick in @picks { pick.is_valid_for(generators) and @picks.count_of(pick) == 1 }
}

// No valid combination of this case is missing, unless the case is marked as cut short.
pub spec fn Outcome.has_run_out_of(self, case: Int, generators: [Generator]) -> Bool {
  (@efforts.get(case) is some(effort) and effort.is_cut_short) or every pick: Pick {
    if pick.case == case and pick.is_valid_for(generators) { @picks.has(pick) }
  }
}

// Runs the generators in order, until the one limit is reached.
pub fn all(generators: [Generator], limit: Size) -> Outcome {
  claim result.is_valid_for(generators)
  claim every case in 0..generators.size { result.has_run_out_of(case, generators) }
  claim result.steps() <= limit and if result.is_cut_short() { result.steps() == limit }
  claim if succeeds { result.steps() == search.steps_taken() }
  claim if succeeds { result.is_cut_short() == search.was_stopped() }

  var work = Work.new(limit), picks = List<Pick>(), efforts = List<Effort>()
  for case, generator in generators {
    used_before = work.used
    Run { found, is_complete } = search.run(generator, edit work)
    for values in take found { picks.push(Pick { case, values }) }
    efforts.push(Effort { steps: work.used - used_before, is_cut_short: not is_complete })
  }

  Outcome { picks, efforts }
}

// The next place goes to the first of the cases that have had the fewest, and may have more.
fn next_turn(samplers: [Sampler]) -> Size? {
  var turn: Size? = none
  for case, sampler in samplers {
    if sampler.is_spent() { continue }
    if turn is some(earlier) and samplers[earlier].given.size <= sampler.given.size { continue }
    turn = case
  }

  turn
}

// Deals `count` places to the cases in turn, or fewer if no more can be found, and shuffles them.
// Each case has an equal share of the limit, so that one that gets nowhere can't starve the others.
pub fn deal(generators: [Generator], count: Int, seed: Int, limit: Size) -> Outcome {
  require count >= 0, generators.size > 0
  claim result.is_valid_for(generators) and result.picks.size <= count
  claim every case in 0..generators.size {
    result.picks.size == count or result.has_run_out_of(case, generators)
  }

  // A case that has more to give is behind no later case, and at most one behind an earlier one.
  claim every case in 0..generators.size {
    every other in 0..generators.size {
      result.count_for(other) <= result.count_for(case) + Int(other < case)
        or result.has_run_out_of(case, generators)
    }
  }

  claim result.steps() <= limit
  claim every effort in result.efforts {
    if effort.is_cut_short { effort.steps == limit / generators.size }
  }

  claim if succeeds { result.steps() == search.steps_taken() }
  claim if succeeds { result.is_cut_short() == search.was_stopped() }

  share = limit / generators.size
  var samplers = List<Sampler>(), rng = random.new(seed), picks = List<Pick>()
  for generator in generators { samplers.push(Sampler.new(generator, share)) }
  while picks.size < count and next_turn(samplers) is some(case) {
    if samplers[case].pick(edit rng) is some(values) { picks.push(Pick { case, values }) }
  }

  // A single case has no turns to hide, and a seed keeps giving it the same order.
  if generators.size > 1 { rng.shuffle(edit picks) }
  efforts = samplers.map(sampler => Effort {
    steps: sampler.work.used,
    is_cut_short: sampler.is_cut_short(),
  })

  Outcome { picks, efforts }
}
