// Searches for the order of the variables that takes the fewest steps in a full run, going by a
// guess at how often each requirement passes. Only a generator's speed depends on this.
import ./facts
import ./formula { Condition }
import ./generator { Choice }
import ./odds { PassRates }
import ./solve
import ./template { Template }
import ./variable { Variable }

// How many partial plans to keep. Ten variables have at most 252 subsets of one size, so up to ten
// the search misses nothing.
const max_kept_plans = 256
pub const max_exact_variables = 10

// With many variables, fewer plans are kept, so that about this many are tried in all.
const plans_to_try = 250_000

// How a condition can give a variable. A divisor that may be zero may need a loop after all.
type Solvability = unsolvable | may_need_loop | direct

// What's known about a requirement. Solving a long equation for each of its variables
// would be slow, so it's only solved for one that some plan sets last.
data Outline { mentioned: List<Size>, solvabilities: Map<Size, Solvability> = Map() }

// What a requirement can do for the last of its variables to be set.
data Mention { requirement: Size, pass_rate: F64, solvability: Solvability }

// The first few variables of an order. `reach` estimates how many combinations of them pass their
// tests, and `steps` what it takes to find those.
data Plan { order: List<Choice>, is_known: List<Bool>, reach: F64, steps: F64 }

fn Plan.new(take is_known: List<Bool>) -> Plan {
  Plan { order: [], is_known, reach: 1.0, steps: 0.0 }
}

fn solvability(condition: Condition, variable: Size, variables: [Variable]) -> Solvability {
  solution = solve.solve(condition, variable, variables) else return :unsolvable
  if facts.is_never_zero(solution.divisor, variables) { :direct } else { :may_need_loop }
}

// Each requirement has an outline. Those remember what has been solved, which saves time in later
// calls and changes none of their answers.
pub type Orderer { template: read Template, outlines: List<Outline> }

pub fn Orderer.new(template: Template) -> Orderer {
  Orderer {
    template,
    outlines: template.requirements.map(requirement => Outline {
      mentioned: requirement.condition.mentioned(),
    }),
  }
}

// Returns none unless just one of these variables isn't known.
fn only_unknown(variables: [Size], is_known: [Bool]) -> Size? {
  at = try variables.find_where(variable => not is_known[variable])
  if variables[at + 1..].all(variable => is_known[variable]) { variables[at] } else { none }
}

// The requirements that can be tested once these variables are set too, and not before.
fn Orderer.completed_by(self, batch: [Size], is_known: [Bool]) -> List<Size> {
  var will_be_known = copy is_known
  for variable in batch { will_be_known[variable] = true }
  var completed = List<Size>()
  for index, outline in @outlines {
    if outline.mentioned.all(variable => will_be_known[variable])
        and not outline.mentioned.all(variable => is_known[variable]) {
      completed.push(index)
    }
  }

  completed
}

// For each variable, those of these requirements that are waiting for it alone.
fn Orderer.ready_by_variable(
  edit self,
  plan: Plan,
  requirements: [Size],
  rates: PassRates,
) -> List<List<Mention>> {
  template = @template
  var ready = List.filled(template.variables.size, List<Mention>())
  for index in requirements {
    edit outline = @outlines[index]
    variable = only_unknown(outline.mentioned, plan.is_known) else continue
    ready[variable].push(Mention {
      requirement: index,
      pass_rate: rates[index],
      solvability: outline.solvabilities.get_or_insert_by(
        variable,
        () => solvability(template.requirements[index].condition, variable, template.variables),
      ),
    })
  }

  ready
}

// Sets one more variable: from an equation if one is ready, and otherwise by a loop.
fn Plan.followed_by(take self, variable: Size, count: F64, ready: [Mention]) -> Plan {
  source = ready.first_where(mention => mention.solvability == :direct)
    else ready.first_where(mention => mention.solvability == :may_need_loop)

  arriving = @reach
  @order.push(Choice { variable, equation: source?.requirement })
  @is_known[variable] = true
  @reach *= if source is some(equation) { count * equation.pass_rate } else { count }
  @steps += if source is none { @reach } else { arriving }
  for mention in ready {
    if mention.requirement == source?.requirement { continue }
    @steps += @reach
    @reach *= mention.pass_rate
  }

  // The author expects some combination to get through. Without this floor, a few equations would
  // make any loop after them look free.
  @reach = max(@reach, 1.0)
  self
}

// Orders a batch of the variables that aren't known. It grows the plans a variable at a time, and
// keeps the cheapest way to reach each set of variables.
fn Orderer.order_batch(
  edit self,
  batch: [Size],
  is_known: [Bool],
  rates: PassRates,
) -> List<Choice> {
  count = batch.size
  requirements = @completed_by(batch, is_known)
  var plans: List<Plan> = [Plan.new(copy is_known)]
  for _ in 0..count {
    var cheapest = Map<List<Bool>, Plan>()
    for plan in plans {
      ready = @ready_by_variable(plan, requirements, rates)
      for index in batch {
        if plan.is_known[index] { continue }
        next = plan.followed_by(index, @template.variables[index].value_count(), ready[index])
        if cheapest.get(next.is_known) is some(rival) and rival.steps <= next.steps { continue }
        cheapest[next.is_known] = next
      }
    }

    plans = cheapest.values().sorted_by(plan => plan.steps + plan.reach)
    plans.truncate((plans_to_try / count / count).clamp(1, max_kept_plans))
  }

  plans[0].order
}

// Orders all of the variables, one batch after another.
pub fn Orderer.order(edit self, batches: [List<Size>], rates: PassRates) -> List<Choice> {
  var order = List<Choice>(), is_known = List.filled(@template.variables.size, false)
  for batch in batches {
    order.append(@order_batch(batch, is_known, rates))
    for variable in batch { is_known[variable] = true }
  }

  order
}

// Estimates the steps of a full run in this order.
pub fn Orderer.steps_of(edit self, order: [Choice], rates: PassRates) -> F64 {
  var plan = Plan.new(List.filled(order.size, false))
  for choice in order {
    requirements = @completed_by([choice.variable], plan.is_known)
    ready = @ready_by_variable(plan, requirements, rates)[choice.variable]
    plan =
      plan.followed_by(choice.variable, @template.variables[choice.variable].value_count(), ready)
  }

  plan.steps
}
