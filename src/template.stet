// Reads an author's template, in which each line declares variables, states a condition, starts a
// case, or adds to the question or its answer.
import scan { Scanner }
import ./formula { Condition }
import ./meaning
import ./syntax
import ./variable { Variable, are_in_range }
import ./wording { Wording }

const max_variables = 1000
const max_conditions = 10_000
const max_cases = 20

// Each case's generator has the shared conditions, which can fill megabytes, so they aren't copied.
pub data Requirement { condition: Frozen<Condition>, line: Int }

// A case's wording starts with the shared lines.
pub data Case { name: Text, line: Int, condition: Condition, question: Wording, answer: Wording }

// All but `cases` is shared by every version.
pub data Template {
  variables: List<Variable> = [],
  requirements: List<Requirement> = [],
  question: Wording = Wording.new(),
  answer: Wording = Wording.new(),
  cases: List<Case> = [],
}

pub type Side = question | answer

// Lines and columns count from 1.
pub data Mistake { line: Int, column: Int, message: Text }

// Whether a combination is within the ranges, and satisfies the shared conditions.
pub spec fn Template.is_satisfied_by(self, values: [Int]) -> Bool {
  opaque
  are_in_range(@variables, values)
    and every requirement in @requirements { meaning.holds(requirement.condition, values) }
}

// What it means for a combination to be valid for a case. With no cases, all of it is case 0.
pub spec fn Template.allows(self, case: Int, values: [Int]) -> Bool {
  @is_satisfied_by(values)
    and if @cases.get(case) is some(own) { meaning.holds(own.condition, values) }
}

spec fn all_hold(requirements: [Requirement], values: [Int]) -> Bool {
  every requirement in requirements { meaning.holds(requirement.condition, values) }
}

// Whether these values satisfy each `require` line that has been read, before it was split up.
spec fn satisfy_lines_read(values: [Int]) -> Bool {
  every Template.read_requirement returned condition { meaning.holds(condition, values) }
}

// These are the `case` lines that have been read, in order.
spec fn are_cases_read(cases: [Case]) -> Bool {
  calls = Template.read_case.calls
  cases.size == calls.size and every at, case in cases {
    calls[at].result is some(written)
      and case.name == written.name
      and case.condition == written.condition
  }
}

// A chain or an `and` counts as the conditions that it's split into.
spec fn conditions_in(condition: Condition) -> Int {
  claim result >= 1

  if condition is :both(left, right) { conditions_in(left) + conditions_in(right) } else { 1 }
}

spec fn Template.total_conditions(self) -> Int {
  @requirements.size + @cases.sum(case => conditions_in(case.condition))
}

spec fn Template.is_within_limits(self) -> Bool {
  @variables.size <= 1000
    and @requirements.size <= @total_conditions() <= 10_000
    and @cases.size <= 20
}

pub fn parse(text: Str) -> Template {
  // No condition is dropped, added or changed on its way into the template.
  claim if succeeds {
    every values: List<Int> {
      result.is_satisfied_by(values)
        == (are_in_range(result.variables, values) and satisfy_lines_read(values))
    }
  }

  claim if succeeds { are_cases_read(result.cases) }

  // The planner's time and the generator's depth grow with these.
  claim if succeeds { result.is_within_limits() }

  var template = Template {}
  for index, content in text.trim_prefix("\u{feff}").lines() {
    invariant every values: List<Int> {
      all_hold(template.requirements, values) == satisfy_lines_read(values)
    }

    line = index + 1
    template.read_line(content, line) catch failure {
      match failure {
        scan.ParseError(e) => fail Mistake { line, column: e.column, message: e.message }
        TooDeep(_) => fail Mistake { line, column: 1, message: "this line is nested too deeply" }
      }
    }
  }

  template
}

// A template without cases counts as one.
pub fn Template.case_count(self) -> Size {
  claim result == if @cases.is_empty() { 1 } else { @cases.size }

  max(@cases.size, 1)
}

// The conditions that the template would have if this case's line were a `require`, and the other
// cases weren't there.
pub fn Template.narrowed_to(self, case: Size) -> Template {
  claim every values: List<Int> { result.is_satisfied_by(values) == @allows(case, values) }

  var narrowed = Template { variables: @variables, requirements: @requirements }
  if @cases.get(case) is some(own) { narrowed.add_requirement(own.condition, own.line) }
  narrowed
}

pub fn Template.wording(self, side: Side, case: Int) -> read Wording {
  claim if @cases.is_empty() {
    result == match side {
      :question => @question
      :answer => @answer
    }
  }

  claim if 0 <= case < @cases.size {
    result == match side {
      :question => @cases[case].question
      :answer => @cases[case].answer
    }
  }

  if @cases.get(case) is some(own) {
    if side == :question { own.question } else { own.answer }
  } else {
    if side == :question { @question } else { @answer }
  }
}

pub fn Template.lacks_wording(self, case: Int) -> Bool {
  @wording(:question, case).is_empty() or @wording(:answer, case).is_empty()
}

fn Template.read_line(edit self, content: Str, line: Int) {
  claim if succeeds {
    every values: List<Int> {
      all_hold(@requirements, values)
        == (all_hold(old @requirements, values) and satisfy_lines_read(values))
    }
  }

  claim if succeeds and (old self).is_within_limits() { @is_within_limits() }

  check_is_one_line(content)
  var input = scan.new(content, scan.Comments { line: "#" })
  if input.skip_to_token() is none { return }
  start = input.offset()
  if input.eat_keyword("require", syntax.name_bytes) {
    if not @cases.is_empty() {
      fail input.error_at(start, "`require` has to come before the first case")
    }

    @add_requirement(@read_requirement(edit input), line)
  } else if input.eat_keyword("question", syntax.name_bytes) {
    @read_wording(:question, edit input, line)
  } else if input.eat_keyword("answer", syntax.name_bytes) {
    @read_wording(:answer, edit input, line)
  } else if starts_case(input) {
    @cases.push(@read_case(edit input, line))
  } else {
    @read_declaration(edit input)
    if not @cases.is_empty() {
      fail input.error_at(start, "a declaration has to come before the first case")
    }
  }

  if input.skip_to_token() is not none { fail input.error("expected the end of the line") }
}

fn is_line_break(c: Char) -> Bool {
  c is '\r' | '\u{b}' | '\u{c}' | '\u{85}' | '\u{2028}' | '\u{2029}'
}

// An editor may start a new line at these, but a comment or wording would swallow what follows.
fn check_is_one_line(content: Str) {
  var input = scan.new(content)
  _ = input.skip_to_token()
  _ = input.eat_chars_while(c => not is_line_break(c))
  if not input.rest.chars.all(c => c.is_space()) {
    fail input.error("this kind of line break can't be read: use LF or CR LF")
  }
}

// This is its own function so that claims can tell a `require` line's condition from a case's.
// `satisfy_lines_read` goes through its calls, which is how `parse` proves that none is lost.
fn Template.read_requirement(self, edit input: Scanner) -> Condition {
  claim if succeeds { syntax.read_condition returned result }

  @read_condition(edit input)
}

// Reads the condition of a `require` or a `case`, unless the template has no room for it.
fn Template.read_condition(self, edit input: Scanner) -> Condition {
  claim if succeeds { syntax.read_condition returned result }
  claim if succeeds { @total_conditions() + conditions_in(result) <= 10_000 }

  _ = input.skip_to_token()
  start = input.offset()
  condition = syntax.read_condition(edit input, @variables)
  earlier = @requirements.size + @cases.sum(case => split_count(case.condition))
  if earlier + split_count(condition) > max_conditions {
    fail input.error_at(start, "a template can have at most 10,000 conditions")
  }

  condition
}

fn split_count(condition: Condition) -> Int {
  claim result == conditions_in(condition)

  if condition is :both(left, right) { split_count(left) + split_count(right) } else { 1 }
}

// The sides of an `and` are kept apart, so that each can be solved or tested as early as it can.
fn Template.add_requirement(edit self, take condition: Condition, line: Int) {
  claim every values: List<Int> {
    all_hold(@requirements, values)
      == (all_hold(old @requirements, values) and meaning.holds(old condition, values))
  }

  claim @requirements.size == old @requirements.size + conditions_in(old condition)

  match take condition {
    :both(left, right) => {
      @add_requirement(left, line)
      @add_requirement(right, line)
    }
    single => @requirements.push(Requirement { condition: Frozen.of(single), line })
  }
}

// A variable may be called `case`, and a case may be called `in`.
fn starts_case(input: Scanner) -> Bool {
  var ahead = input
  if not ahead.eat_keyword("case", syntax.name_bytes) { return false }
  word = ahead.eat_word(syntax.name_bytes)
  ahead.eat_token(":") or (word != "" and word != "in")
}

// Reads a line such as `case one: b^2 = 4 * a * c`.
fn Template.read_case(self, edit input: Scanner, line: Int) -> Case {
  claim if succeeds { syntax.read_condition returned (result.condition) }

  if @cases.size >= max_cases { fail input.error("a template can have at most 20 cases") }
  input.expect_token("case")
  (name, start) = read_name(edit input, "a case's name")
  if @cases.any(case => case.name == name) {
    fail input.error_at(start, "there's already a case called {name}")
  }

  input.expect_token(":")
  Case { name, line, condition: @read_condition(edit input), question: @question, answer: @answer }
}

// Wording belongs to the case that it's under, if there is one.
fn Template.read_wording(edit self, side: Side, edit input: Scanner, line: Int) {
  input.expect_token(":")
  if edit @cases.last() is some(case) {
    edit wording = if side == :question { case.question } else { case.answer }
    wording.read_line(edit input, line, @variables)
  } else {
    edit wording = if side == :question { @question } else { @answer }
    wording.read_line(edit input, line, @variables)
  }
}

// Reads a line such as `a, b in -9..9`.
fn Template.read_declaration(edit self, edit input: Scanner) {
  var names = List<Text>()
  loop {
    names.push(@read_new_name(edit input, names))
    if not input.eat_token(",") { break }
  }

  if not input.eat_keyword("in", syntax.name_bytes) {
    fail input.error(
      "expected `in` and a range, or a line that starts with require, question or answer"
    )
  }

  low = read_bound(edit input)
  input.expect_token("..")
  high = read_bound(edit input)
  if low > high {
    fail input.error("the range is empty: write its lower end first")
  }

  for name in take names { @variables.push(Variable { name, low, high }) }
}

fn Template.read_new_name(self, edit input: Scanner, on_this_line: [Text]) -> Text {
  (name, start) = read_name(edit input, "a variable's name")
  if syntax.reserved_words.has(name) { fail input.error_at(start, "{name} is a reserved word") }
  if on_this_line.has(name) or @variables.any(variable => variable.name == name) {
    fail input.error_at(start, "{name} is already declared")
  }

  if @variables.size + on_this_line.size >= max_variables {
    fail input.error_at(start, "a template can have at most 1,000 variables")
  }

  name
}

// Returns a name and where it starts. `expected` is for the message if there isn't one.
fn read_name(edit input: Scanner, expected: Str) -> (Text, Int) {
  if not (input.skip_to_token() is some(first) and first.is_letter()) {
    fail input.error("expected {expected}")
  }

  start = input.offset()
  (input.eat_while(syntax.name_bytes), start)
}

fn read_bound(edit input: Scanner) -> Int {
  _ = input.skip_to_token()
  start = input.offset()
  _ = input.eat("-")
  if input.eat_while(syntax.digits).is_empty() { fail input.error("expected a whole number") }
  input.text_since(start).to_int() else fail input.error_at(start, "a range has to fit in 64 bits")
}
