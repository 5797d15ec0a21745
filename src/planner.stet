// Chooses the order of the variables, and which to calculate, by estimating the steps of a whole
// run. The estimates are rough, and only the generator's speed depends on them.
import ./facts
import ./formula { Condition }
import ./generator { Choice, Generator }
import ./solve
import ./template { Template }
import ./variable { Variable }

// How many partial plans to keep. Ten variables have at most 252 subsets of one size, so up to ten
// the search misses nothing.
const max_kept_plans = 256

// With many variables, fewer plans are kept, so that about this many are tried in all.
const plans_to_try = 250_000

// How a condition can give a variable. A divisor that may be zero may need a loop after all.
type Solvability = unsolvable | may_need_loop | direct

// What the planner knows about a requirement. Solving a long equation for each of its variables
// would be slow, so it's only solved for one that some plan sets last.
data Outline {
  mentioned: List<Size>,
  pass_rate: F64,
  solvabilities: Map<Size, Solvability> = Map(),
}

// What a requirement can do for the last of its variables to be set.
data Mention { requirement: Size, pass_rate: F64, solvability: Solvability }

// The first few variables of an order. `reach` estimates how many combinations of them pass their
// tests, and `steps` what it takes to find those.
data Plan { order: List<Choice>, is_known: List<Bool>, reach: F64, steps: F64 }

// Takes an equation to hold for one value of its widest variable.
fn pass_rate(condition: Condition, widest: F64) -> F64 {
  match condition {
    :compare(:equal, _, _) => 1.0 / widest
    :compare(:unequal, _, _) => 0.9
    else => 0.5
  }
}

fn solvability(condition: Condition, variable: Size, variables: [Variable]) -> Solvability {
  solution = solve.solve(condition, variable, variables) else return :unsolvable
  if facts.is_never_zero(solution.divisor, variables) { :direct } else { :may_need_loop }
}

fn outline_of(condition: Condition, variables: [Variable]) -> Outline {
  mentioned = condition.mentioned()
  var widest = 1.0
  for variable in mentioned { widest = max(widest, variables[variable].value_count()) }
  Outline { mentioned, pass_rate: pass_rate(condition, widest) }
}

// Returns none unless just one of these variables isn't known.
fn only_unknown(variables: [Size], is_known: [Bool]) -> Size? {
  at = try variables.find_where(variable => not is_known[variable])
  if variables[at + 1..].all(variable => is_known[variable]) { variables[at] } else { none }
}

// For each variable, the requirements that are waiting for it alone.
fn Plan.ready_by_variable(
  self,
  template: Template,
  edit outlines: [Outline],
) -> List<List<Mention>> {
  var ready = List.filled(template.variables.size, List<Mention>())
  for index, edit outline in outlines {
    variable = only_unknown(outline.mentioned, @is_known) else continue
    ready[variable].push(Mention {
      requirement: index,
      pass_rate: outline.pass_rate,
      solvability: outline.solvabilities.get_or_insert_by(
        variable,
        () => solvability(template.requirements[index].condition, variable, template.variables),
      ),
    })
  }

  ready
}

// Sets one more variable: from an equation if one is ready, and otherwise by a loop.
fn Plan.followed_by(self, variable: Size, count: F64, ready: [Mention]) -> Plan {
  source = ready.first_where(mention => mention.solvability == :direct)
    else ready.first_where(mention => mention.solvability == :may_need_loop)

  var next = self
  next.order.push(Choice { variable, equation: source?.requirement })
  next.is_known[variable] = true
  next.reach *= if source is some(equation) { count * equation.pass_rate } else { count }
  next.steps += if source is none { next.reach } else { @reach }
  for mention in ready {
    if mention.requirement == source?.requirement { continue }
    next.steps += next.reach
    next.reach *= mention.pass_rate
  }

  // The author expects some combination to get through. Without this floor, a few equations would
  // make any loop after them look free.
  next.reach = max(next.reach, 1.0)
  next
}

// Grows the plans a variable at a time, and keeps the cheapest way to reach each set of variables.
fn choose_order(template: Template) -> List<Choice> {
  count = template.variables.size
  var outlines =
    template.requirements.map(requirement => outline_of(requirement.condition, template.variables))
  var plans: List<Plan> = [
    Plan { order: [], is_known: List.filled(count, false), reach: 1.0, steps: 0.0 },
  ]
  for _ in 0..count {
    var cheapest = Map<List<Bool>, Plan>()
    for plan in plans {
      ready = plan.ready_by_variable(template, edit outlines)
      for index, variable in template.variables {
        if plan.is_known[index] { continue }
        next = plan.followed_by(index, variable.value_count(), ready[index])
        if cheapest.get(next.is_known) is some(rival) and rival.steps <= next.steps { continue }
        cheapest[next.is_known] = next
      }
    }

    plans = cheapest.values().sorted_by(plan => plan.steps + plan.reach)
    plans.truncate((plans_to_try / count / count).clamp(1, max_kept_plans))
  }

  plans[0].order
}

pub fn compile(template: Template) -> Generator {
  claim result.template == template

  generator.build(template, choose_order(template))
}

// Each case has a generator of its own, so that a rare one is solved for.
pub fn compile_cases(exercise: Template) -> List<Generator> {
  claim generator.are_for(result, exercise)

  List.filled_by(exercise.case_count(), case => compile(exercise.narrowed_to(case)))
}
