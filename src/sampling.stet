// Picks some of a generator's combinations. The first few that its loops find would all share the
// outer loop's value, so they're picked at random.
//
// Authors keep a template and a seed, and expect any release to make the same versions from them.
// Those picks depend on the generator's steps, and on each random number that's used and its turn.
// So a few things have to stay as they are, though another way would be just as right. The comment
// on each starts with "Seeds rely on", and says what has to stay.
import random { Rng }
import ./generator { Generator }
import ./search { Run, Work }
import ./zeros { Known }

// Estimates the steps of a full run in which no test fails.
data FullRunSteps {
  plain: F64,       // Each calculation gives one value.
  with_loops: F64,  // Any calculation that may loop gives its variable's whole range.
}

fn full_run_steps(generator: Generator) -> FullRunSteps {
  variables = generator.template.variables
  var known = Known.new(variables)
  var reach = 1.0, repeats = 1.0, plain = 0.0, with_loops = 0.0
  for step in generator.steps {
    match step {
      :each(index) => reach *= variables[index].value_count()
      :calculate(index, solution, _) => if known.may_loop(solution) {
        repeats *= variables[index].value_count()
      }
      :test(requirement) => known.learn(requirement.condition)
    }

    plain += reach
    with_loops += reach * repeats
  }

  FullRunSteps { plain, with_loops }
}

// Draws are quick where valid combinations are common, but can't show that no more exist. So they
// leave half of the work for a full run.
pub fn share_for_draws(limit: Size) -> Size { limit / 2 }

// The draws only give up before they've used their share if a full run is sure to finish.
fn steps_for_draws(generator: Generator, limit: Size) -> Int {
  FullRunSteps { plain, with_loops } = full_run_steps(generator)
  is_sure = plain + F64(generator.steps.size) + with_loops <= F64(limit)
  (if is_sure { plain } else { with_loops }).to_int_clamped(0, share_for_draws(limit))
}

// A search has room for about this many numbers, or 8 MB, even if fewer combinations are wanted.
//
// Seeds rely on the exact room that this and `list_overhead` give. It decides whether the shuffle
// gets all that a search found, or a sample of it, and which sample.
const spare_numbers = 1_000_000

// What a list takes beside its items, counted in numbers.
const list_overhead = 6

// How many combinations a search may hold.
fn room_for(wanted: Int, variable_count: Size) -> Int {
  max(wanted, spare_numbers / (variable_count + list_overhead))
}

// Seeds rely on the search's seed being the next random number, and on that number not being used
// up: the shuffle that follows has to start from it too.
fn seed_for_search(rng: Rng) -> u64 {
  var ahead = copy rng
  ahead.next()
}

// A search that finished has either kept all that it found, or found a surplus and kept enough.
type Stage = drawing | kept_all | kept_enough | cut_short

fn stage_after(is_complete: Bool, has_surplus: Bool) -> Stage {
  if not is_complete { :cut_short } else if has_surplus { :kept_enough } else { :kept_all }
}

// Gives up to `wanted` of a generator's combinations one at a time, and only works when it's asked
// for another. `pool` has new ones that the search in order found, shuffled, and is given out from
// its end.
pub type Sampler {
  pub readonly generator: read Generator,
  pub readonly wanted: Int,
  pub readonly work: Work,
  pub readonly given: Set<List<Int>>,
  draw_steps: Int,
  stage: Stage,
  pool: List<List<Int>>,
}
  claim every values in @given { @generator.template.is_satisfied_by(values) }
  claim every values in @pool {
    @generator.template.is_satisfied_by(values)
      and not @given.has(values)
      and @pool.count_of(values) == 1
  }
  claim @given.size + @pool.size <= @wanted
  claim if @stage == :drawing { @pool.is_empty() }
  claim if @stage == :kept_enough { @given.size + @pool.size == @wanted }
  claim if @stage == :cut_short { @work.used == @work.limit }
  claim every values: List<Int> {
    if @stage == :kept_all and @generator.template.is_satisfied_by(values) {
      @given.has(values) or @pool.has(values)
    }
  }

pub fn Sampler.new(generator: Generator, wanted: Int, limit: Size) -> Sampler {
  require wanted >= 0

  Sampler {
    generator,
    wanted,
    work: Work.new(limit),
    given: Set(),
    draw_steps: steps_for_draws(generator, limit),
    stage: :drawing,
    pool: [],
  }
}

// The limit stopped the search, even if that had found enough to pick from.
pub fn Sampler.is_cut_short(self) -> Bool { @stage == :cut_short }

// No more can be found, because there are none or because the search was cut short.
pub fn Sampler.is_spent(self) -> Bool { @stage is :kept_all | :cut_short and @pool.is_empty() }

// Returns a combination that it hasn't given before, or none if it's spent.
pub fn Sampler.pick(edit self, edit rng: Rng) -> List<Int>? {
  proved require @given.size < @wanted
  claim identical(@generator, old @generator) and @wanted == old @wanted
  claim @work.limit == old @work.limit
  claim if result is some(values) {
    @generator.template.is_satisfied_by(values) and not (old @given).has(values)
  } else {
    @is_spent()
  }

  claim every values: List<Int> {
    @given.has(values) == ((old @given).has(values) or result == values)
  }

  claim @given.size == old @given.size + Int(result is not none)

  // However many a search finds, it holds no more than are wanted, or than fit in 8 MB.
  claim before search.run(_, _, room, _) {
    room is some(most)
      and (most <= old @wanted or most * (old @generator).template.variables.size <= 1_000_000)
  }

  claim if succeeds { @work.used == old @work.used + search.steps_taken() }
  claim if succeeds {
    @is_cut_short() == ((old self).is_cut_short() or search.was_stopped())
  }

  if @stage == :drawing {
    if @draw_new(edit rng) is some(values) { return values }
    @fill_pool(edit rng)
  }

  values = try @pool.pop()
  @given.add(values)
  values
}

// Draws until it has a new combination to give. Returns none once the draws have used their steps.
fn Sampler.draw_new(edit self, edit rng: Rng) -> List<Int>? {
  proved require @stage == :drawing and @given.size < @wanted
  claim if succeeds { @work.used == old @work.used + search.steps_taken() }

  while @work.used < @draw_steps {
    invariant @work.used == old @work.used + search.steps_taken()

    if search.draw(@generator, edit rng, edit @work) is some(values) and @given.add(values) {
      return values
    }
  }

  none
}

// Runs the search in order with the work that's left, and picks what's still wanted from its finds.
fn Sampler.fill_pool(edit self, edit rng: Rng) {
  proved require @stage == :drawing

  room = room_for(@wanted, @generator.template.variables.size)
  Run { found, is_complete, dropped } =
    search.run(@generator, edit @work, room, seed_for_search(rng))
  unused = shuffled_without(found, @given, edit rng)
  places = @wanted - @given.size
  @pool = unused.first_items(places).reversed()
  prove every values: List<Int> { @pool.count_of(values) <= unused.count_of(values) }
  @stage = stage_after(is_complete, has_surplus: dropped > 0 or unused.size > places)
}

fn shuffled_without(
  take found: List<List<Int>>,
  given: Set<List<Int>>,
  edit rng: Rng,
) -> List<List<Int>> {
  proved require every values in found { found.count_of(values) == 1 }
  claim every values: List<Int> {
    result.count_of(values) == if given.has(values) { 0 } else { (old found).count_of(values) }
  }

  claim result.size >= (old found).size - given.size

  rng.shuffle(edit found)
  prove found.count(values => not given.has(values)) >= (old found).size - given.size by {
    few_are_left_out(found, given.keys())
    count_same(found, values => not given.has(values), values => not given.keys().has(values))
  }

  found.retain(values => not given.has(values))
  found
}

proof fn few_are_left_out(found: [List<Int>], given: [List<Int>]) {
  require every values: List<Int> { found.count_of(values) <= 1 }
  claim found.count(values => not given.has(values)) >= found.size - given.size

  last = given.last() else return
  earlier = given[..given.size - 1]
  few_are_left_out(found, earlier)
  prove found.count(values => not given.has(values)) + found.count_of(last)
    >= found.count(values => not earlier.has(values))
}
