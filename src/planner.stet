// Chooses the order of the variables, and which to calculate, by estimating the steps of a whole
// run. The estimates are rough, and only the generator's speed depends on them.
import ./generator { Choice, Generator }
import ./odds
import ./ordering { Orderer, max_exact_variables }
import ./parts
import ./template { Template }
import ./variable { Variable }

// A full run of this many steps finishes within the default limit, even after --count's draws.
const affordable_steps = 5_000_000.0

// A random draw picks one of all the combinations of the loops' values. This is the logarithm of
// their number, so the less it is, the more often a draw is valid.
fn loop_digits(order: [Choice], variables: [Variable]) -> F64 {
  order
    .filter(choice => choice.equation is none)
    .map(choice => variables[choice.variable].value_count().log10())
    .sorted()  // So that the same loops in another order round alike.
    .sum()
}

// Whether the rival calculates more variables, or one that an equation blurs and the usual order
// loops over.
fn frees_answer(rival: [Choice], usual: [Choice], template: Template) -> Bool {
  var blurred = Set<Size>()
  for requirement in template.requirements {
    blurred.add_all(odds.blurred(requirement.condition, template.variables))
  }

  (before, after) = (calculated(usual), calculated(rival))
  after.size > before.size or after.difference(before).has_any(blurred)
}

fn calculated(order: [Choice]) -> Set<Size> {
  Set.of(order.filter(choice => choice.equation is not none).map(choice => choice.variable))
}

// Another order makes a seed pick other versions, and authors rely on theirs. So the usual order
// stands, unless it has a fault that a rival mends.
fn choose_order(template: Template) -> List<Choice> {
  variables = template.variables
  at_once: List<List<Size>> = [List.filled_by(variables.size, variable => Size(variable))]
  var orderer = Orderer.new(template)
  usual = orderer.order(at_once, odds.pass_rates(template, :narrow))

  all_parts = parts.split(template)
  if not all_parts.any(part => part.has_equations()) { return usual }

  // With more variables, the search favors plans that start cheaply, by looping over small answers.
  is_large = variables.size > max_exact_variables
  rival = orderer.order(
    if is_large {
      all_parts.flat_map(part => part.batches(max_exact_variables, variables))
    } else {
      at_once
    },
    odds.pass_rates(template, :broad),
  )

  gain = loop_digits(usual, variables) - loop_digits(rival, variables)
  mends = (gain > 0.0 and frees_answer(rival, usual, template))
    or (gain >= 0.0 and is_large and parts.are_mixed(all_parts, usual))
  if not mends { return usual }

  // Looping over the multiples of a large number can be the only way to finish a full run.
  likely = odds.pass_rates(template, :likely)
  usual_steps = orderer.steps_of(usual, likely)
  if usual_steps <= affordable_steps and usual_steps <= orderer.steps_of(rival, likely) {
    usual
  } else {
    rival
  }
}

pub fn compile(template: Template) -> Generator {
  claim result.template == template

  generator.build(template, choose_order(template))
}

// Each case has a generator of its own, so that a rare one is solved for.
pub fn compile_cases(exercise: Template) -> List<Generator> {
  claim generator.are_for(result, exercise)

  List.filled_by(exercise.case_count(), case => compile(exercise.narrowed_to(case)))
}
