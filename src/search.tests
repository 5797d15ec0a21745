import ./generator { Choice }

// Loops over a and then b, and calculates x from the first condition.
fn run_with_limit(text: Str, limit: Size) -> (Run, Int) {
  order = [Choice { variable: 0 }, Choice { variable: 1 }, Choice { variable: 2, equation: 0 }]
  var work = Work.new(limit)
  outcome = run(generator.build(template.parse(text), order), edit work)
  (outcome, work.used)
}

const products = "a, b in 0..2\nx in 1..2\nrequire a * x = b"

test "a zero divisor loses no combination" {
  expect run_with_limit(products, 100).0
    == Run { found: [[0, 0, 1], [0, 0, 2], [1, 1, 1], [1, 2, 2], [2, 2, 1]], is_complete: true }
}

test "multiplying out a fraction doesn't let in a zero denominator" {
  expect run_with_limit("a, b in 0..1\nx in 0..1\nrequire a / x = b", 100).0.found
    == [[0, 0, 1], [1, 1, 1]]
}

// There are 3 values of a, 9 of b, 9 calculations, and a second value of x for 0 * x = 0.
test "a run takes a step for each value and calculation, and stops at its limit" {
  limit = each(0..30)
  (outcome, used) = run_with_limit(products, Size(limit))
  expect used == min(limit, 22) and outcome.is_complete == (limit >= 22)
}

test "a loop can end at the largest Int" {
  text =
    "a in 9223372036854775806..9223372036854775807\nb in 2..2\nx in 0..9\nrequire x * a = a * b"
  expect run_with_limit(text, 100).0.found == [[Int.max_value() - 1, 2, 2], [Int.max_value(), 2, 2]]
}

fn draws(text: Str, count: Int) -> Set<List<Int>> {
  built = generator.build(template.parse(text), [Choice { variable: 0 }, Choice { variable: 1 }])
  var rng = random.new(1), work = Work.new(1000), drawn = Set<List<Int>>()
  for _ in 0..count {
    if draw(built, edit rng, edit work) is some(values) { drawn.add(values) }
  }

  drawn
}

test "random draws reach every valid combination" {
  expect draws("a, b in 1..3\nrequire a < b", 100).keys().sorted() == [[1, 2], [1, 3], [2, 3]]
}

test "a draw can be from the widest range" {
  expect draws("a, b in -9223372036854775808..9223372036854775807", 20).size == 20
}
