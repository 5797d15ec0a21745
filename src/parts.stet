// Splits an exercise into parts that can be planned one after another, as in "Reduce these six
// fractions". Only a generator's speed depends on this.
import ./formula { Condition }
import ./generator { Choice }
import ./odds
import ./template { Template }
import ./variable { Variable }

// Two or three unrelated equations are common in a single question, so mixing those is no fault.
const min_several = 4

// The subject stands alone on one side, as p does in `p = gcd(a, b)`.
data Equation { mentioned: List<Size>, subject: Size? }

// The variables that some equations tie together, and any others that are only tested with them.
pub type Part { variables: List<Size> = [], equations: List<Equation> = [] }

pub fn Part.has_equations(self) -> Bool { not @equations.is_empty() }

// Returns none for a condition that can only be a test, such as `a < b` or `gcd(a, b) = 1`.
fn as_equation(condition: Condition, variables: [Variable]) -> Equation? {
  :compare(:equal, left, right) = condition else return none
  mentioned = condition.mentioned()
  if odds.blurred(condition, variables).size == mentioned.size { return none }
  subject: Size? = match (left, right) {
    (:variable(index), _) | (_, :variable(index)) => index
    else => none
  }

  Equation { mentioned, subject }
}

// Each variable has its part's label. This gives the parts with these labels a single one.
fn merge(edit labels: [Size], merged: [Size], into: Size) {
  if merged.all(label => label == into) { return }
  changed = Set.of(merged)
  for edit label in labels {
    if changed.has(label) { label = into }
  }
}

// The parts are in the order that they were declared in, and then come those with no equation.
pub fn split(template: Template) -> List<Part> {
  equations = template.requirements.filter_map(
    requirement => as_equation(requirement.condition, template.variables)
  )
  var labels = List.filled_by(template.variables.size, variable => Size(variable))
  for equation in equations {
    tied = equation.mentioned.map(variable => labels[variable])
    merge(edit labels, tied, tied[0])
  }

  // A test such as `a1 != a2` doesn't join two parts that have equations.
  with_equations = Set.of(equations.map(equation => labels[equation.mentioned[0]]))
  for requirement in template.requirements {
    tested = requirement.condition.mentioned().map(variable => labels[variable])
    free = tested.filter(label => not with_equations.has(label))
    host = tested.filter(label => with_equations.has(label)).max() else free.min() else continue
    merge(edit labels, free, host)
  }

  var parts = Map<Size, Part>()
  for variable, label in labels { parts.get_or_insert(label, Part {}).variables.push(variable) }
  for equation in equations {
    parts[labels[equation.mentioned[0]]].equations.push(equation)
  }

  parts.values().sorted_by(part => not part.has_equations())
}

// Whether there are several parts with equations, and this order turns to one's before it has
// finished with another's.
pub fn are_mixed(parts: [Part], order: [Choice]) -> Bool {
  var part_of = Map<Size, Size>()
  for at, part in parts {
    for equation in part.equations {
      for variable in equation.mentioned { part_of[variable] = at }
    }
  }

  var visits = order.filter_map(choice => part_of.get(choice.variable))
  visits.dedup()
  min_several <= Set.of(visits).size < visits.size
}

// Divides a part's variables into batches of at most `most`, to be planned one after another. A
// large part goes an equation at a time, so that each answer comes straight after its numbers.
pub fn Part.batches(self, most: Size, variables: [Variable]) -> List<List<Size>> {
  if @variables.size <= most { return [@variables] }

  subjects = Set.of(@equations.filter_map(equation => equation.subject))
  var batches = List<List<Size>>(), left = @variables, pending = @equations
  while next_equation(pending, subjects) is some(equation) {
    // If it's too long, its narrowest variables are looped over first, but never its subject.
    batch = equation.mentioned.sorted_by(
      index => (index == equation.subject, variables[index].value_count(), index)
    )
    surplus = max(batch.size - most, 0)
    for variable in batch[..surplus] { batches.push([variable]) }
    batches.push(batch[surplus..].sorted())

    is_done = Set.of(batch)
    left.retain(variable => not is_done.has(variable))
    for edit other in pending {
      other.mentioned.retain(variable => not is_done.has(variable))
    }

    pending.retain(other => not other.mentioned.is_empty())
  }

  batches + left.map(variable => List.filled(1, variable))
}

// Each equation mentions just the variables that aren't in a batch yet. One that needs another's
// subject waits for it, unless they all do.
fn next_equation(pending: [Equation], subjects: Set<Size>) -> Equation? {
  pending.first_where(equation => equation.mentioned.size == 1 and not equation.waits(subjects))
    else pending.first_where(equation => not equation.waits(subjects))
    else pending.first()
}

fn Equation.waits(self, subjects: Set<Size>) -> Bool {
  @mentioned.any(variable => variable != @subject and subjects.has(variable))
}
