// Finds the versions of an exercise that has a generator for each of its cases. One without cases
// has a single generator, and counts as one case here.
import random { Rng }
import ./generator { Generator }
import ./sampling { Sampler }
import ./search { Run, Work }

// A combination, and the position of the case that it was found for.
pub data Pick { case: Size, values: List<Int> }

// `is_cut_short` says that the limit stopped the case's search, which using the last step needn't
// do.
pub data Effort { steps: Size, is_cut_short: Bool }

// The picks are in the order that they're printed in, and there's an effort for each case.
pub data Outcome { picks: List<Pick>, efforts: List<Effort> }

pub spec fn Outcome.steps(self) -> Int { @efforts.sum(effort => effort.steps) }

pub fn Outcome.total_steps(self) -> Int {
  claim result == @steps()

  @efforts.sum(effort => effort.steps)
}

pub fn Outcome.is_cut_short(self) -> Bool { @efforts.any(effort => effort.is_cut_short) }

pub fn Outcome.count_for(self, case: Int) -> Int { @picks.count(pick => pick.case == case) }

pub spec fn Pick.is_valid_for(self, generators: [Generator]) -> Bool {
  @case < generators.size and generators[@case].template.is_satisfied_by(@values)
}

// Every pick is valid for its case, and is listed once.
pub spec fn Outcome.is_valid_for(self, generators: [Generator]) -> Bool {
  @efforts.size == generators.size
    and every pick in @picks { pick.is_valid_for(generators) and @picks.count_of(pick) == 1 }
}

pub spec fn Outcome.misses_none(self, generators: [Generator]) -> Bool {
  every pick: Pick {
    if pick.is_valid_for(generators) { @picks.has(pick) }
  }
}

// No valid combination of this case is missing, unless the case is marked as cut short.
pub spec fn Outcome.has_run_out_of(self, case: Int, generators: [Generator]) -> Bool {
  (@efforts.get(case) is some(effort) and effort.is_cut_short) or every pick: Pick {
    if pick.case == case and pick.is_valid_for(generators) { @picks.has(pick) }
  }
}

// A case that has more to give is behind no later case, and at most one behind an earlier one.
pub spec fn Outcome.is_dealt_in_turn(self, generators: [Generator]) -> Bool {
  every case in 0..generators.size {
    every other in 0..generators.size {
      @count_for(other) <= @count_for(case) + Int(other < case) or @has_run_out_of(case, generators)
    }
  }
}

// Runs the generators in order, until the one limit is reached.
pub fn all(generators: [Generator], limit: Size) -> Outcome {
  claim result.is_valid_for(generators)
  claim every case in 0..generators.size { result.has_run_out_of(case, generators) }
  claim result.steps() <= limit and if result.is_cut_short() { result.steps() == limit }
  claim if succeeds { result.steps() == search.steps_taken() }
  claim if succeeds { result.is_cut_short() == search.was_stopped() }

  var work = Work.new(limit), outcome = Outcome { picks: [], efforts: [] }
  for case, generator in generators {
    // The earlier cases are done, and each that was cut short left no steps for the rest.
    invariant outcome.is_full_run_of(generators, case)
    invariant work.limit == limit and outcome.steps() == work.used == search.steps_taken()
    invariant outcome.is_cut_short() == search.was_stopped()
    invariant if outcome.is_cut_short() { work.used == limit }

    used_before = work.used
    run = search.run(generator, edit work)
    outcome.add_run(run, work.used - used_before)
  }

  outcome
}

// The outcome is right for the first `count` cases, and has nothing of the others.
spec fn Outcome.is_full_run_of(self, generators: [Generator], count: Int) -> Bool {
  @efforts.size == count
    and (every pick in @picks {
      pick.case < count and pick.is_valid_for(generators) and @picks.count_of(pick) == 1
    })
    and every case in 0..count { @has_run_out_of(case, generators) }
}

// Adds what a run found for the next case.
fn Outcome.add_run(edit self, take run: Run, steps: Size) {
  claim @efforts == old @efforts + [Effort { steps, is_cut_short: not (old run).is_complete }]
  claim every pick: Pick {
    @picks.count_of(pick)
      == (old @picks).count_of(pick)
        + if pick.case == old @efforts.size { (old run).found.count_of(pick.values) } else { 0 }
  }

  Run { found, is_complete, .. } = take run
  for at, values in take found {
    invariant every pick: Pick {
      @picks.count_of(pick)
        == (old @picks).count_of(pick)
          + if pick.case == @efforts.size { (old run).found[..at].count_of(pick.values) } else { 0 }
    }

    @picks.push(Pick { case: @efforts.size, values })
  }

  @efforts.push(Effort { steps, is_cut_short: not is_complete })
}

// The next place goes to the first of the cases that have had the fewest, and may have more.
spec fn is_next_turn(turn: Size?, samplers: [Sampler]) -> Bool {
  next = turn else return every sampler in samplers { sampler.is_spent() }
  next < samplers.size and not samplers[next].is_spent() and every case, sampler in samplers {
    sampler.is_spent() or samplers[next].given.size + Int(case < next) <= sampler.given.size
  }
}

fn next_turn(samplers: [Sampler]) -> Size? {
  claim is_next_turn(result, samplers)

  var turn: Size? = none
  for case, sampler in samplers {
    if sampler.is_spent() { continue }
    if turn is some(earlier) and samplers[earlier].given.size <= sampler.given.size { continue }
    turn = case
  }

  turn
}

// A deal that's under way, in which `picks` has just what the samplers have given.
type Dealer { samplers: List<Sampler>, picks: List<Pick> }
  claim every pick: Pick {
    @picks.count_of(pick)
      == Int(pick.case < @samplers.size and @samplers[pick.case].given.has(pick.values))
  }
  claim every case, sampler in @samplers {
    sampler.given.size == @picks.count(pick => pick.case == case)
  }
  claim every case, sampler in @samplers {
    every at, other in @samplers {
      sampler.is_spent() or other.given.size <= sampler.given.size + Int(at < case)
    }
  }

spec fn Dealer.is_for(self, generators: [Generator], count: Int, share: Int) -> Bool {
  @samplers.size == generators.size and every case, sampler in @samplers {
    identical(sampler.generator, generators[case])
      and sampler.wanted == count
      and sampler.work.limit == share
  }
}

spec fn Dealer.steps(self) -> Int { @samplers.sum(sampler => sampler.work.used) }

spec fn Dealer.is_cut_short(self) -> Bool {
  any sampler in @samplers { sampler.is_cut_short() }
}

fn Dealer.new(generators: [Generator], count: Int, share: Size) -> Dealer {
  require count >= 0
  claim result.is_for(generators, count, share) and result.picks.is_empty()
  claim result.steps() == 0 and not result.is_cut_short()

  var samplers = List<Sampler>()
  for generator in generators { samplers.push(Sampler.new(generator, count, share)) }
  Dealer { samplers, picks: [] }
}

// Gives the next place to this case, if it can find a combination for it.
fn Dealer.offer(edit self, case: Size, edit rng: Rng) {
  proved require is_next_turn(case, @samplers) and @picks.size < @samplers[case].wanted
  claim @picks.size <= old @picks.size + 1 and @samplers.size == old @samplers.size
  claim every at, sampler in @samplers {
    identical(sampler.generator, (old @samplers)[at].generator)
      and sampler.wanted == (old @samplers)[at].wanted
      and sampler.work.limit == (old @samplers)[at].work.limit
  }

  claim if succeeds { @steps() == (old self).steps() + search.steps_taken() }
  claim if succeeds {
    @is_cut_short() == ((old self).is_cut_short() or search.was_stopped())
  }

  if @samplers[case].pick(edit rng) is some(values) { @picks.push(Pick { case, values }) }
}

fn Dealer.shuffle(edit self, edit rng: Rng) {
  claim @picks.size == old @picks.size

  rng.shuffle(edit @picks)
}

fn Dealer.outcome(take self) -> Outcome {
  claim result.picks == old @picks and result.efforts.size == old @samplers.size
  claim every case, sampler in old @samplers {
    result.efforts[case]
      == Effort { steps: sampler.work.used, is_cut_short: sampler.is_cut_short() }
  }

  claim result.steps() == (old self).steps()

  Dealer { samplers, picks } = take self
  efforts = samplers.map(sampler => Effort {
    steps: sampler.work.used,
    is_cut_short: sampler.is_cut_short(),
  })

  Outcome { picks, efforts }
}

proof fn shares_add_up(samplers: [Sampler], share: Int) {
  require every sampler in samplers { sampler.work.used <= share }
  claim samplers.sum(sampler => sampler.work.used) <= samplers.size * share
}

// Deals `count` places to the cases in turn, or fewer if no more can be found, and shuffles them.
// Each case has an equal share of the limit, so that one that gets nowhere can't starve the others.
pub fn deal(generators: [Generator], count: Int, seed: Int, limit: Size) -> Outcome {
  require count >= 0, generators.size > 0
  claim result.is_valid_for(generators) and result.picks.size <= count
  claim every case in 0..generators.size {
    result.picks.size == count or result.has_run_out_of(case, generators)
  }

  claim result.is_dealt_in_turn(generators)
  claim result.steps() <= limit
  claim every effort in result.efforts {
    if effort.is_cut_short { effort.steps == limit / generators.size }
  }

  claim if succeeds { result.steps() == search.steps_taken() }
  claim if succeeds { result.is_cut_short() == search.was_stopped() }

  share = limit / generators.size
  var dealer = Dealer.new(generators, count, share), rng = random.new(seed)
  while dealer.picks.size < count and next_turn(dealer.samplers) is some(case) {
    // All of the work so far was the samplers', each within its own share.
    invariant dealer.is_for(generators, count, share) and dealer.picks.size <= count
    invariant dealer.steps() == search.steps_taken()
    invariant dealer.is_cut_short() == search.was_stopped()

    dealer.offer(case, edit rng)
  }

  proof shares_add_up(dealer.samplers, share)

  // Seeds rely on a single case not being shuffled (see sampling.stet). It has no turns to hide,
  // and its picks have to stay in the order that its sampler gave them.
  if generators.size > 1 { dealer.shuffle(edit rng) }
  dealer.outcome()
}
