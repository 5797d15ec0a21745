// Picks some of a generator's combinations. The first few that its loops find would all share the
// outer loop's value, so they're picked at random.
import random
import ./generator { Generator }
import ./search { Run, Work }

// Estimates the steps of a full run in which no test fails.
fn full_run_steps(generator: Generator) -> F64 {
  var reach = 1.0, steps = 0.0
  for step in generator.steps {
    if step is :each(index) { reach *= generator.template.variables[index].value_count() }
    steps += reach
  }

  steps
}

fn listed(chosen: Set<List<Int>>) -> List<List<Int>> {
  claim result.size == chosen.size and every values in chosen { result.has(values) }
  claim every values in result { chosen.has(values) and result.count_of(values) == 1 }

  chosen.keys()
}

// `is_cut_short` says that the limit stopped the search, even if that had found enough to pick
// from.
pub data Sample { picked: Run, is_cut_short: Bool }

// Returns `count` combinations, or fewer if there aren't that many or the work runs out.
pub fn sample(generator: Generator, count: Int, seed: Int, edit work: Work) -> Sample {
  require count >= 0
  claim result.picked.is_right_for(generator.template)
  claim result.picked.found.size <= count and work.limit == old work.limit
  claim result.picked.found.size == count or result.picked.is_complete or result.is_cut_short
  claim if result.is_cut_short { work.used == work.limit and not result.picked.is_complete }
  claim if succeeds {
    result.is_cut_short == any search.run(_, _) returned outcome { not outcome.is_complete }
  }

  claim if succeeds { work.used == old work.used + search.steps_taken() }

  var rng = random.new(seed), chosen = Set<List<Int>>()

  // Draws are quick where valid combinations are common, but can't show that no more exist. So they
  // leave half of the work for a full run, and give up sooner if that would be cheaper than going
  // on.
  draw_steps = full_run_steps(generator).to_int_clamped(0, work.limit / 2)
  while chosen.size < count and work.used < draw_steps {
    invariant work.used == old work.used + search.steps_taken()
    invariant every values in chosen { generator.template.is_satisfied_by(values) }

    if search.draw(generator, edit rng, edit work) is some(values) { chosen.add(values) }
  }

  if chosen.size == count {
    return Sample { picked: Run { found: listed(chosen), is_complete: false }, is_cut_short: false }
  }

  Run { found, is_complete } = search.run(generator, edit work)
  is_cut_short = not is_complete
  spec in_order = found
  var shuffled = found
  rng.shuffle(edit shuffled)
  prove every values in shuffled { generator.template.is_satisfied_by(values) }
  prove every values in in_order { shuffled.has(values) }
  for at, values in shuffled {
    invariant every kept in chosen { generator.template.is_satisfied_by(kept) }
    invariant every i in 0..at { chosen.has(shuffled[i]) }

    if chosen.size == count {
      return Sample { picked: Run { found: listed(chosen), is_complete: false }, is_cut_short }
    }

    chosen.add(values)
  }

  Sample { picked: Run { found: listed(chosen), is_complete }, is_cut_short }
}
