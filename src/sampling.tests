import ./generator { Choice }
import ./planner
import ./template

// What a sampler gave, in order, and the stage that it had then reached.
data Sample { picks: List<List<Int>>, stage: Stage }

fn sampled(text: Str, count: Size, seed: Int = 1, limit: Size = 100_000) -> Sample {
  generator = planner.compile(template.parse(text))
  var rng = random.new(seed), sampler = Sampler.new(generator, count, limit)
  var picks = List<List<Int>>()
  while picks.size < count and sampler.pick(edit rng) is some(values) { picks.push(values) }
  Sample { picks, stage: sampler.stage }
}

const huge = "a, b, c in 1..1000000\nrequire a < b"

test "a sample varies the outer loop, even where a full run couldn't" {
  expect Set.of(sampled(huge, 20).picks.map(values => values[0])).size == 20
}

test "a seed repeats its sample, and another gives a different one" {
  expect sampled(huge, 5, seed: 7) == sampled(huge, 5, seed: 7)
  expect sampled(huge, 5, seed: 7) != sampled(huge, 5, seed: 8)
}

test "a full run finds what the draws miss" (seed: Int) {
  rare = "a, b in 1..12\nrequire a^2 + b^2 = 169"
  expect sampled(rare, 2, seed).picks.sorted() == [[5, 12], [12, 5]]
  short = sampled(rare, 3, seed)
  expect short.stage == :kept_all and short.picks.size == 2
}

test "running out of work isn't taken for running out of combinations" {
  expect sampled("a in 1..1000\nrequire a^2 = 1000000", 1, limit: 20)
    == Sample { picks: [], stage: :cut_short }
}

test "a template with no variables has one version" {
  expect sampled("", 5) == Sample { picks: [[]], stage: :kept_all }
}

test "a sampler only works when it's asked, and then gives each combination once" (seed: Int) {
  generator = planner.compile(template.parse("a in 1..6\nrequire a mod 2 = 0"))
  var rng = random.new(seed), sampler = Sampler.new(generator, 4, 1000)
  expect sampler.work.used == 0 and not sampler.is_spent()
  picks = [try sampler.pick(edit rng), try sampler.pick(edit rng), try sampler.pick(edit rng)]
  expect picks.sorted() == [[2], [4], [6]]
  expect sampler.pick(edit rng) is none and sampler.is_spent() and not sampler.is_cut_short()

  used = sampler.work.used
  expect sampler.pick(edit rng) is none and sampler.work.used == used
}

test "a seed's picks from a search whose finds all fit" {
  expect sampled("a in 1..1000000\nrequire a < 30", 3, seed: 5, limit: 200).picks
    == [[1], [13], [21]]
}

fn draw_steps(conditions: Str, limit: Size) -> Int {
  text = "a, b in 0..2\nx in 0..99\nrequire {conditions}"
  order = [Choice { variable: 0 }, Choice { variable: 1 }, Choice { variable: 2, equation: 0 }]
  steps_for_draws(generator.build(template.parse(text), order), limit)
}

// There are 3 values of a, 9 of b and 9 calculations, which could each give 100 values.
test "draws only stop early if the search is sure to finish" {
  expect draw_steps("a * x = b", 1000) == 21 and draw_steps("a * x = b", 900) == 450
}

test "a calculation that can't loop doesn't keep the draws going" {
  expect draw_steps(each("a * x = b + 1", "(a + 1) * x = b", "a * x = a - 1"), 900) == 21
  expect draw_steps("a * x = b and a != 0", 900) == 24
}
