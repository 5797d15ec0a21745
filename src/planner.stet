// Chooses the order of the variables, and which to calculate, by estimating the steps of a whole
// run. The estimates are rough, and only the generator's speed depends on them.
import ./facts
import ./formula { Condition }
import ./generator { Choice, Generator }
import ./odds { Outlook }
import ./parts { Part }
import ./solve
import ./template { Template }
import ./variable { Variable }

// How many partial plans to keep. Ten variables have at most 252 subsets of one size, so up to ten
// the search misses nothing.
const max_kept_plans = 256
const max_exact_variables = 10

// With many variables, fewer plans are kept, so that about this many are tried in all.
const plans_to_try = 250_000

// A full run of this many steps finishes within the default limit, even after --count's draws.
const affordable_steps = 5_000_000.0

// How a condition can give a variable. A divisor that may be zero may need a loop after all.
type Solvability = unsolvable | may_need_loop | direct

// What the planner knows about a requirement. Solving a long equation for each of its variables
// would be slow, so it's only solved for one that some plan sets last.
data Outline { mentioned: List<Size>, solvabilities: Map<Size, Solvability> = Map() }

// What a requirement can do for the last of its variables to be set.
data Mention { requirement: Size, pass_rate: F64, solvability: Solvability }

// The first few variables of an order. `reach` estimates how many combinations of them pass their
// tests, and `steps` what it takes to find those.
data Plan { order: List<Choice>, is_known: List<Bool>, reach: F64, steps: F64 }

fn Plan.new(take is_known: List<Bool>) -> Plan {
  Plan { order: [], is_known, reach: 1.0, steps: 0.0 }
}

fn solvability(condition: Condition, variable: Size, variables: [Variable]) -> Solvability {
  solution = solve.solve(condition, variable, variables) else return :unsolvable
  if facts.is_never_zero(solution.divisor, variables) { :direct } else { :may_need_loop }
}

// Each requirement has an outline and a pass rate.
type Planner { template: read Template, outlines: List<Outline>, pass_rates: List<F64> = [] }

fn Planner.new(template: Template) -> Planner {
  Planner {
    template,
    outlines: template.requirements.map(requirement => Outline {
      mentioned: requirement.condition.mentioned(),
    }),
  }
}

fn Planner.adopt(edit self, outlook: Outlook) {
  @pass_rates = @template.requirements.map(
    requirement => odds.pass_rate(requirement.condition, @template.variables, outlook)
  )
}

// Returns none unless just one of these variables isn't known.
fn only_unknown(variables: [Size], is_known: [Bool]) -> Size? {
  at = try variables.find_where(variable => not is_known[variable])
  if variables[at + 1..].all(variable => is_known[variable]) { variables[at] } else { none }
}

// The requirements that can be tested once these variables are set too, and not before.
fn Planner.completed_by(self, batch: [Size], is_known: [Bool]) -> List<Size> {
  var will_be_known = copy is_known
  for variable in batch { will_be_known[variable] = true }
  var completed = List<Size>()
  for index, outline in @outlines {
    if outline.mentioned.all(variable => will_be_known[variable])
        and not outline.mentioned.all(variable => is_known[variable]) {
      completed.push(index)
    }
  }

  completed
}

// For each variable, those of these requirements that are waiting for it alone.
fn Planner.ready_by_variable(edit self, plan: Plan, requirements: [Size]) -> List<List<Mention>> {
  template = @template
  var ready = List.filled(template.variables.size, List<Mention>())
  for index in requirements {
    edit outline = @outlines[index]
    variable = only_unknown(outline.mentioned, plan.is_known) else continue
    ready[variable].push(Mention {
      requirement: index,
      pass_rate: @pass_rates[index],
      solvability: outline.solvabilities.get_or_insert_by(
        variable,
        () => solvability(template.requirements[index].condition, variable, template.variables),
      ),
    })
  }

  ready
}

// Sets one more variable: from an equation if one is ready, and otherwise by a loop.
fn Plan.followed_by(take self, variable: Size, count: F64, ready: [Mention]) -> Plan {
  source = ready.first_where(mention => mention.solvability == :direct)
    else ready.first_where(mention => mention.solvability == :may_need_loop)

  arriving = @reach
  @order.push(Choice { variable, equation: source?.requirement })
  @is_known[variable] = true
  @reach *= if source is some(equation) { count * equation.pass_rate } else { count }
  @steps += if source is none { @reach } else { arriving }
  for mention in ready {
    if mention.requirement == source?.requirement { continue }
    @steps += @reach
    @reach *= mention.pass_rate
  }

  // The author expects some combination to get through. Without this floor, a few equations would
  // make any loop after them look free.
  @reach = max(@reach, 1.0)
  self
}

// Orders a batch of the variables that aren't known. It grows the plans a variable at a time, and
// keeps the cheapest way to reach each set of variables.
fn Planner.search(edit self, batch: [Size], is_known: [Bool]) -> List<Choice> {
  count = batch.size
  requirements = @completed_by(batch, is_known)
  var plans: List<Plan> = [Plan.new(copy is_known)]
  for _ in 0..count {
    var cheapest = Map<List<Bool>, Plan>()
    for plan in plans {
      ready = @ready_by_variable(plan, requirements)
      for index in batch {
        if plan.is_known[index] { continue }
        next = plan.followed_by(index, @template.variables[index].value_count(), ready[index])
        if cheapest.get(next.is_known) is some(rival) and rival.steps <= next.steps { continue }
        cheapest[next.is_known] = next
      }
    }

    plans = cheapest.values().sorted_by(plan => plan.steps + plan.reach)
    plans.truncate((plans_to_try / count / count).clamp(1, max_kept_plans))
  }

  plans[0].order
}

// Orders all of the variables, one batch after another.
fn Planner.order(edit self, batches: [List<Size>]) -> List<Choice> {
  var order = List<Choice>(), is_known = List.filled(@template.variables.size, false)
  for batch in batches {
    order.append(@search(batch, is_known))
    for variable in batch { is_known[variable] = true }
  }

  order
}

// Estimates the steps of a full run in this order.
fn Planner.steps_of(edit self, order: [Choice]) -> F64 {
  var plan = Plan.new(List.filled(order.size, false))
  for choice in order {
    requirements = @completed_by([choice.variable], plan.is_known)
    ready = @ready_by_variable(plan, requirements)[choice.variable]
    plan =
      plan.followed_by(choice.variable, @template.variables[choice.variable].value_count(), ready)
  }

  plan.steps
}

// A random draw picks one of all the combinations of the loops' values. This is the logarithm of
// their number, so the less it is, the more often a draw is valid.
fn loop_digits(order: [Choice], variables: [Variable]) -> F64 {
  order
    .filter(choice => choice.equation is none)
    .map(choice => variables[choice.variable].value_count().log10())
    .sorted()  // So that the same loops in another order round alike.
    .sum()
}

// Whether the rival calculates more variables, or one that an equation blurs and the usual order
// loops over.
fn frees_answer(rival: [Choice], usual: [Choice], template: Template) -> Bool {
  var blurred = Set<Size>()
  for requirement in template.requirements {
    blurred.add_all(odds.blurred(requirement.condition, template.variables))
  }

  (before, after) = (calculated(usual), calculated(rival))
  after.size > before.size or after.difference(before).has_any(blurred)
}

fn calculated(order: [Choice]) -> Set<Size> {
  Set.of(order.filter(choice => choice.equation is not none).map(choice => choice.variable))
}

// Another order makes a seed pick other versions, and authors rely on theirs. So the usual order
// stands, unless it has a fault that a rival mends.
fn choose_order(template: Template) -> List<Choice> {
  variables = template.variables
  at_once: List<List<Size>> = [List.filled_by(variables.size, variable => Size(variable))]
  var planner = Planner.new(template)
  planner.adopt(:narrow)
  usual = planner.order(at_once)

  all_parts = parts.split(template)
  if not all_parts.any(part => part.has_equations()) { return usual }

  // With more variables, the search favors plans that start cheaply, by looping over small answers.
  is_large = variables.size > max_exact_variables
  planner.adopt(:broad)
  rival = planner.order(
    if is_large {
      all_parts.flat_map(part => part.batches(max_exact_variables, variables))
    } else {
      at_once
    }
  )

  gain = loop_digits(usual, variables) - loop_digits(rival, variables)
  mends = (gain > 0.0 and frees_answer(rival, usual, template))
    or (gain >= 0.0 and is_large and parts.are_mixed(all_parts, usual))
  if not mends { return usual }

  // Looping over the multiples of a large number can be the only way to finish a full run.
  planner.adopt(:likely)
  usual_steps = planner.steps_of(usual)
  if usual_steps <= affordable_steps and usual_steps <= planner.steps_of(rival) {
    usual
  } else {
    rival
  }
}

pub fn compile(template: Template) -> Generator {
  claim result.template == template

  generator.build(template, choose_order(template))
}

// Each case has a generator of its own, so that a rare one is solved for.
pub fn compile_cases(exercise: Template) -> List<Generator> {
  claim generator.are_for(result, exercise)

  List.filled_by(exercise.case_count(), case => compile(exercise.narrowed_to(case)))
}
