// The templates in examples/, as they are and with damage.
import server/scenarios
import ../dealing
import ../listing
import ../main { example, run_on }
import ../planner
import ../template { Mistake }
import ../worksheet

// A changed byte is most likely to get past the reader if it's one that templates use.
const template_bytes = "0123456789abrs+-*/^()=<>!,.:#[] \né"

test "each example has all of its versions" with scenarios {
  // The counts were worked out separately, by trying every combination in Python.
  (name, versions) =
    each(("fraction", "72"), ("interest", "675"), ("linear", "28,400"), ("quadratic", "311"))
  ended = run_on(example(name), "--all")
  expect ended.exit_code == 0
  expect ended.stderr.starts_with("exgen: {versions} versions in ")
}

test "thirty quadratics have ten of each kind, however rare" with scenarios {
  text = example("roots")
  expect run_on(text, "--all").stderr.starts_with("exgen: cases: two 10496, one 53, none 4580\n")
  picked = run_on(text, "-n 30")
  expect picked.exit_code == 0
  expect picked.stderr.starts_with("exgen: cases: two 10, one 10, none 10\n")
  expect run_on(text, "-n 30") == picked and run_on(text, "-n 30 --seed 2") != picked
}

test "a damaged template is refused or runs, and never panics" (edits: List<(u16, u8?)>) {
  var text = example(each("quadratic", "roots")).into_bytes()
  for (position, replacement) in edits.first_items(3) {
    at = Int(position) % text.size
    if replacement is some(choice) {
      text[at] = template_bytes[Int(choice) % template_bytes.size]
    } else {
      _ = text.remove(at)
    }
  }

  exercise = template.parse(text.utf8_lossy()) catch Mistake(_) { return }
  generators = planner.compile_cases(exercise)
  expect listing.with_headings(generators, exercise.cases).contains("yield")
  _ = worksheet.fill(exercise, dealing.deal(generators, 3, 1, 500).picks) catch Mistake(_) {
    return
  }
}
