// A generator is a list of steps, each of which runs inside the loops before it.
//
// This module builds one from any order of the variables, and is proved to keep the template's
// meaning. So the planner, which chooses that order, can only make a generator fast or slow.
import ./denominators
import ./meaning { condition_reads, expr_reads, holds }
import ./solve { Solution }
import ./template { Requirement, Template }
import ./variable { Variable, are_in_range }
import ./zeros { Known }

pub type Step =
  | each(variable: Size)
  | calculate(variable: Size, solution: Solution, line: Int)
  | test(Requirement)

// A variable to set next, and the position of the requirement that gives it, if it isn't looped
// over.
pub data Choice { variable: Size, equation: Size? = none }

pub spec fn Step.sets(self, index: Int) -> Bool {
  match self {
    :each(variable) | :calculate(variable, _, _) => variable == index
    :test(_) => false
  }
}

pub spec fn Step.reads(self, index: Int) -> Bool {
  match self {
    :each(_) => false
    :calculate(_, solution, _) =>
      expr_reads(solution.divisor, index) or expr_reads(solution.dividend, index)
    :test(requirement) => condition_reads(requirement.condition, index)
  }
}

// Whether a step accepts these values, apart from its variable's range.
pub spec fn Step.accepts(self, values: [Int]) -> Bool {
  match self {
    :each(_) => true
    :calculate(variable, solution, _) => solution.is_met(variable, values)
    :test(requirement) => holds(requirement.condition, values)
  }
}

pub spec fn is_set_before(steps: [Step], at: Int, variable: Int) -> Bool {
  any i in 0..steps.size { i < at and steps[i].sets(variable) }
}

// No variable is set twice, or read before it's set.
pub spec fn is_in_order(steps: [Step], variable_count: Int) -> Bool {
  every at in 0..steps.size {
    every variable in 0..variable_count {
      (if steps[at].sets(variable) { not is_set_before(steps, at, variable) })
        and (if steps[at].reads(variable) { is_set_before(steps, at, variable) })
    }
  }
}

pub spec fn all_accept(steps: [Step], values: [Int]) -> Bool {
  every at in 0..steps.size { steps[at].accepts(values) }
}

pub type Generator { pub readonly template: Template, pub readonly steps: List<Step> }
  claim is_in_order(@steps, @template.variables.size)
  claim every variable in 0..@template.variables.size {
    is_set_before(@steps, @steps.size, variable)
  }
  // The steps accept just the combinations that the author's conditions do.
  claim every values: List<Int> {
    @template.is_satisfied_by(values)
      == (are_in_range(@template.variables, values) and all_accept(@steps, values))
  }

// There's a generator for each case, which gives just the combinations that are valid for it.
pub spec fn are_for(generators: [Generator], exercise: Template) -> Bool {
  generators.size == exercise.case_count() and every case, generator in generators {
    every values: List<Int> {
      generator.template.is_satisfied_by(values) == exercise.allows(case, values)
    }
  }
}

// A generator that's being built. A requirement is placed once a step tests it or stands in for it.
// `awaited` has each requirement's variables, apart from some that are already known.
type Draft {
  template: Template,
  steps: List<Step>,
  is_known: List<Bool>,
  is_placed: List<Bool>,
  awaited: List<List<Size>>,
}
  claim @is_known.size == @template.variables.size
    and @is_placed.size == @awaited.size == @template.requirements.size
  claim every index, requirement in @template.requirements {
    every variable in 0..@is_known.size {
      if condition_reads(requirement.condition, variable) {
        @is_known[variable] or @awaited[index].has(variable)
      }
    }
  }
  claim is_in_order(@steps, @template.variables.size)
  claim every variable, is_known in @is_known {
    is_known == is_set_before(@steps, @steps.size, variable)
  }
  claim every values: List<Int> {
    if @template.is_satisfied_by(values) { all_accept(@steps, values) }
  }
  claim every values: List<Int> {
    if are_in_range(@template.variables, values) and all_accept(@steps, values) {
      every index, requirement in @template.requirements {
        if @is_placed[index] { holds(requirement.condition, values) }
      }
    }
  }

fn Draft.test_if_ready(edit self, index: Size) {
  claim @template == old @template

  if @is_placed[index] { return }
  while @awaited[index].last() is some(variable) {
    if not @is_known[variable] { return }
    _ = @awaited[index].pop()
  }

  @steps.push(:test(@template.requirements[index]))
  @is_placed[index] = true
}

fn Draft.add_ready_tests(edit self) {
  claim @template == old @template

  for index in 0..@is_placed.size { @test_if_ready(index) }
}

fn Draft.add_loop(edit self, variable: Size) {
  require not @is_known[variable]
  claim @template == old @template

  @steps.push(:each(variable))
  @is_known[variable] = true
}

fn Draft.add_calculation(edit self, variable: Size, equation: Size) {
  require not @is_known[variable]
  claim @template == old @template

  requirement = @template.requirements[equation]
  solution = solve.solve(requirement.condition, variable, @template.variables) else {
    panic("the planner chose an equation that can't be solved")
  }

  var inputs = Set<Size>()
  solution.divisor.add_mentioned(edit inputs)
  solution.dividend.add_mentioned(edit inputs)
  if not inputs.all(input => @is_known[input]) { panic("the planner chose an equation too early") }

  @steps.push(:calculate(variable, solution, requirement.line))
  @is_known[variable] = true
  if solution.replaces_equation { @is_placed[equation] = true }
}

// Sets the variables in this order, which has each of them once. Each condition is tested as soon
// as its variables are known.
fn arrange(template: Template, order: [Choice]) -> Generator {
  claim result.template == template

  var draft = Draft {
    template,
    steps: [],
    is_known: List.filled(template.variables.size, false),
    is_placed: List.filled(template.requirements.size, false),
    awaited: template.requirements.map(requirement => requirement.condition.mentioned()),
  }

  draft.add_ready_tests()
  for choice in order {
    if choice.equation is some(equation) {
      draft.add_calculation(choice.variable, equation)
    } else {
      draft.add_loop(choice.variable)
    }

    draft.add_ready_tests()
  }

  if draft.is_known.has(false) or draft.is_placed.has(false) {
    panic("the planner left out a variable")
  }

  Generator { template, steps: draft.steps }
}

// Goes through a generator's steps, and collects the tests of denominators that each calculation
// needs, given the tests that come before it.
fn missing_tests(plain: Generator, order: [Choice]) -> List<Requirement> {
  claim every values: List<Int> {
    if plain.template.is_satisfied_by(values) {
      every test in result { holds(test.condition, values) }
    }
  }

  Template { variables, requirements, .. } = plain.template
  equations = Map.of(order, choice => (choice.variable, choice.equation))
  var known = Known.new(variables), needed = List<Requirement>()
  for step in plain.steps {
    if step is :test(requirement) { known.learn(requirement.condition) }
    :calculate(variable, solution, line) = step else continue
    equation = equations[variable] else panic("a calculation has no equation")
    tests = denominators.needed_tests(
      requirements[equation].condition,
      variable,
      solution,
      variables,
      edit known,
    )
    for test in take tests {
      needed.push(Requirement { condition: Frozen.of(test), line })
    }
  }

  needed
}

// Arranges the template's conditions in this order, with any tests of denominators that it needs.
//
// Which of those it needs depends on the tests that come before each calculation, so it's arranged
// once without them. Arranging it again then puts each as early as it can run, like any condition.
pub fn build(template: Template, order: [Choice]) -> Generator {
  claim result.template == template

  plain = arrange(template, order)
  tests = missing_tests(plain, order)
  if tests.is_empty() { return plain }
  tested = Template { variables: template.variables, requirements: template.requirements + tests }
  Generator { template, steps: arrange(tested, order).steps }
}
