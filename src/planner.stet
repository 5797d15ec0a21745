// Chooses the order of the variables, and which to calculate, from two candidates. The estimates
// are rough, and only the generator's speed depends on them.
import ./generator { Choice, Generator }
import ./odds
import ./ordering { Orderer, max_exact_variables }
import ./parts { Part }
import ./sampling
import ./search { default_limit }
import ./template { Template }
import ./variable { Variable }

// A full run of this many steps finishes within the default limit, even after --count's draws.
const affordable_steps = F64(default_limit - sampling.share_for_draws(default_limit))

// A random draw picks one of all the combinations of the loops' values. `loop_digits` is the
// logarithm of their number, so the less it is, the more often a draw is valid.
data Candidate { order: List<Choice>, loop_digits: F64 }

fn Candidate.new(take order: List<Choice>, variables: [Variable]) -> Candidate {
  loop_digits = order
    .filter(choice => choice.equation is none)
    .map(choice => variables[choice.variable].value_count().log10())
    .sorted()  // So that the same loops in another order round alike.
    .sum()
  Candidate { order, loop_digits }
}

fn Candidate.calculated(self) -> Set<Size> {
  Set.of(@order.filter(choice => choice.equation is not none).map(choice => choice.variable))
}

// With this many variables, a search over all of them can miss the best order. It favors those that
// start cheaply, by looping over small answers.
fn is_large(template: Template) -> Bool { template.variables.size > max_exact_variables }

fn all_at_once(template: Template) -> List<List<Size>> {
  [List.filled_by(template.variables.size, variable => Size(variable))]
}

// The usual order plans all of the variables at once, and takes every equation to be rarely true.
fn usual_order(template: Template, edit orderer: Orderer) -> Candidate {
  order = orderer.order(all_at_once(template), odds.pass_rates(template, :narrow))
  Candidate.new(order, template.variables)
}

// The rival plans a large exercise a part at a time, and takes an equation such as `s mod 5 = 0` to
// be often true.
fn rival_order(template: Template, all_parts: [Part], edit orderer: Orderer) -> Candidate {
  batches = if is_large(template) {
    all_parts.flat_map(part => part.batches(max_exact_variables, template.variables))
  } else {
    all_at_once(template)
  }

  Candidate.new(orderer.order(batches, odds.pass_rates(template, :broad)), template.variables)
}

// The usual order's first fault is to loop over an answer, which a draw seldom hits. The rival
// shows that by doing better at draws, and calculating more variables or one that an equation
// blurs.
fn loops_over_answer(usual: Candidate, rival: Candidate, template: Template) -> Bool {
  if rival.loop_digits >= usual.loop_digits { return false }
  var blurred = Set<Size>()
  for requirement in template.requirements {
    blurred.add_all(odds.blurred(requirement.condition, template.variables))
  }

  (by_usual, by_rival) = (usual.calculated(), rival.calculated())
  by_rival.size > by_usual.size or by_rival.difference(by_usual).has_any(blurred)
}

// Its second fault is to mix up the parts, where the rival does as well at draws.
fn mixes_parts(usual: Candidate, rival: Candidate, all_parts: [Part]) -> Bool {
  rival.loop_digits <= usual.loop_digits and parts.are_mixed(all_parts, usual.order)
}

// Whether the usual order's full run is likely to finish, and to be no longer than the rival's.
// Looping over the multiples of a large number can be the only way to finish one.
fn finishes_first(
  usual: Candidate,
  rival: Candidate,
  template: Template,
  edit orderer: Orderer,
) -> Bool {
  rates = odds.pass_rates(template, :likely)
  steps = orderer.steps_of(usual.order, rates)
  steps <= affordable_steps and steps <= orderer.steps_of(rival.order, rates)
}

// The rival is only chosen if the usual order has a fault, and doesn't finish first in spite of it.
//
// Seeds rely on the usual order (see sampling.stet). It has to be chosen in every other template,
// even where the rival would be quicker, and the estimates behind both have to stay the same.
fn choose_order(template: Template) -> List<Choice> {
  var orderer = Orderer.new(template)
  usual = usual_order(template, edit orderer)

  // Both faults need an equation that could give an answer.
  all_parts = parts.split(template)
  if not all_parts.any(part => part.has_equations()) { return usual.order }

  rival = rival_order(template, all_parts, edit orderer)
  has_fault = loops_over_answer(usual, rival, template)
    or (is_large(template) and mixes_parts(usual, rival, all_parts))
  if has_fault and not finishes_first(usual, rival, template, edit orderer) {
    rival.order
  } else {
    usual.order
  }
}

pub fn compile(template: Template) -> Generator {
  claim result.template == template

  generator.build(template, choose_order(template))
}

// Each case has a generator of its own, so that a rare one is solved for.
pub fn compile_cases(exercise: Template) -> List<Generator> {
  claim generator.are_for(result, exercise)

  List.filled_by(exercise.case_count(), case => compile(exercise.narrowed_to(case)))
}
