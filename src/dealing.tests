import ./planner
import ./template

// A generator for each of these conditions on a.
fn cases_of(range: Str, conditions: [Text]) -> List<Generator> {
  conditions.map(condition => planner.compile(template.parse("a in {range}\nrequire {condition}")))
}

fn counts(outcome: Outcome) -> List<Int> {
  List.filled_by(outcome.efforts.size, case => outcome.count_for(case))
}

fn cut_short(outcome: Outcome) -> List<Bool> { outcome.efforts.map(effort => effort.is_cut_short) }

const thirds: List<Text> = ["a mod 3 = 0", "a mod 3 = 1", "a mod 3 = 2"]

test "places are dealt in turn, skipping a case that has no more" (seed: Int) {
  expect counts(deal(cases_of("1..99", thirds), 11, seed, 10_000)) == [4, 4, 3]
  uneven = cases_of("1..99", ["a > 50", "a < 3", "3 <= a <= 50"])
  expect counts(deal(uneven, 11, seed, 10_000)) == [5, 2, 4]
  expect counts(deal(uneven, 100, seed, 10_000)) == [49, 2, 48]
}

test "a case that gets nowhere uses only its share" {
  outcome = deal(cases_of("1..1000000", ["a^2 < 0", "a > 0", "a^2 < -1"]), 4, 1, 1000)
  expect counts(outcome) == [0, 4, 0] and cut_short(outcome) == [true, false, true]
  expect outcome.efforts.map(effort => effort.steps) == [333, 8, 333]
}

test "a case isn't searched for a place that it isn't dealt" {
  outcome = deal(cases_of("1..1000000", ["a = 7", "a > 7", "a^2 < 0"]), 2, 1, 1000)
  expect counts(outcome) == [1, 1, 0] and not outcome.is_cut_short()
  expect outcome.efforts[2].steps == 0
}

test "any case can be at any place" {
  generators = cases_of("1..99", thirds)
  var seen = Set<(Int, Int)>()
  for seed in 0..50 {
    for place, pick in deal(generators, 4, seed, 10_000).picks { seen.add((place, pick.case)) }
  }

  expect seen.size == 4 * 3
}

test "a single case's picks stay in the order that its sampler gives them" {
  outcome = deal(cases_of("1..1000000", ["a < 30"]), 3, 5, 200)
  expect outcome.picks.map(pick => pick.values) == [[1], [13], [21]]
}

// Each case takes 12 steps.
test "a full run takes the cases in order, until the one limit is reached" {
  generators = cases_of("1..6", thirds)
  expect all(generators, 36).picks.map(pick => pick.values[0]) == [3, 6, 1, 4, 2, 5]
  expect cut_short(all(generators, 36)) == [false, false, false]
  expect cut_short(all(generators, 24)) == [false, false, true]

  stopped = all(generators, 15)
  expect counts(stopped) == [2, 1, 0] and cut_short(stopped) == [false, true, true]
  expect stopped.total_steps() == 15
}
