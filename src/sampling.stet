// Picks some of a generator's combinations. The first few that its loops find would all share the
// outer loop's value, so they're picked at random.
import random { Rng }
import ./generator { Generator }
import ./search { Run, Work }

// Estimates the steps of a full run in which no test fails.
fn full_run_steps(generator: Generator) -> F64 {
  var reach = 1.0, steps = 0.0
  for step in generator.steps {
    if step is :each(index) { reach *= generator.template.variables[index].value_count() }
    steps += reach
  }

  steps
}

type Stage = drawing | searched | cut_short

// Gives a generator's combinations one at a time, and only works when it's asked for another.
// `pool` has what the search in order found, shuffled, and is given out from its end.
pub type Sampler {
  pub readonly generator: read Generator,
  pub readonly work: Work,
  pub readonly given: Set<List<Int>>,
  draw_steps: Int,
  stage: Stage,
  pool: List<List<Int>>,
}
  claim every values in @given { @generator.template.is_satisfied_by(values) }
  claim every values in @pool { @generator.template.is_satisfied_by(values) }
  claim if @stage == :cut_short { @work.used == @work.limit }
  claim every values: List<Int> {
    if @stage == :searched and @generator.template.is_satisfied_by(values) {
      @given.has(values) or @pool.has(values)
    }
  }

// Draws are quick where valid combinations are common, but can't show that no more exist. So they
// leave half of the work for a full run, and give up sooner if that would be cheaper than going on.
pub fn Sampler.new(generator: Generator, limit: Size) -> Sampler {
  Sampler {
    generator,
    work: Work.new(limit),
    given: Set(),
    draw_steps: full_run_steps(generator).to_int_clamped(0, limit / 2),
    stage: :drawing,
    pool: [],
  }
}

// The limit stopped the search, even if that had found enough to pick from.
pub fn Sampler.is_cut_short(self) -> Bool { @stage == :cut_short }

// No more can be found, because there are none or because the search was cut short.
pub fn Sampler.is_spent(self) -> Bool { @stage != :drawing and @pool.is_empty() }

// Returns a combination that it hasn't given before, or none if it's spent.
pub fn Sampler.pick(edit self, edit rng: Rng) -> List<Int>? {
  claim identical(@generator, old @generator) and @work.limit == old @work.limit
  claim if result is some(values) {
    @generator.template.is_satisfied_by(values) and not (old @given).has(values)
  } else {
    @is_spent()
  }

  claim every values: List<Int> {
    @given.has(values) == ((old @given).has(values) or result == values)
  }

  claim @given.size == old @given.size + Int(result is not none)
  claim if succeeds { @work.used == old @work.used + search.steps_taken() }
  claim if succeeds {
    @is_cut_short() == ((old self).is_cut_short() or search.was_stopped())
  }

  if @stage == :drawing {
    while @work.used < @draw_steps {
      invariant @work.used == old @work.used + search.steps_taken()

      if search.draw(@generator, edit rng, edit @work) is some(values) and @given.add(values) {
        return values
      }
    }

    Run { found, is_complete } = search.run(@generator, edit @work)
    @pool = found
    rng.shuffle(edit @pool)
    @pool.reverse()  // So a seed picks the versions that it always has.
    @stage = if is_complete { :searched } else { :cut_short }
  }

  while @pool.pop() is some(values) {
    if @given.add(values) { return values }
  }

  none
}
