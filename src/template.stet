// Reads an author's template, in which each line declares variables, states a condition, or adds to
// the question or its answer.
import scan { Scanner }
import ./formula { Condition }
import ./meaning
import ./syntax
import ./variable { Variable, are_in_range }
import ./wording { Wording }

const max_variables = 1000
const max_conditions = 10_000

pub data Requirement { condition: Condition, line: Int }

pub data Template {
  variables: List<Variable> = [],
  requirements: List<Requirement> = [],
  question: Wording = Wording.new(),
  answer: Wording = Wording.new(),
}

// Lines and columns count from 1.
pub data Mistake { line: Int, column: Int, message: Text }

// What it means for a combination of values to be valid.
pub spec fn Template.is_satisfied_by(self, values: [Int]) -> Bool {
  opaque
  are_in_range(@variables, values)
    and every requirement in @requirements { meaning.holds(requirement.condition, values) }
}

spec fn all_hold(requirements: [Requirement], values: [Int]) -> Bool {
  every requirement in requirements { meaning.holds(requirement.condition, values) }
}

// Whether these values satisfy each `require` line that has been read, before it was split up.
spec fn satisfy_lines_read(values: [Int]) -> Bool {
  every syntax.read_condition(_, _) returned condition { meaning.holds(condition, values) }
}

pub fn parse(text: Str) -> Template {
  // No condition is dropped, added or changed on its way into the template.
  claim if succeeds {
    every values: List<Int> {
      result.is_satisfied_by(values)
        == (are_in_range(result.variables, values) and satisfy_lines_read(values))
    }
  }

  // The planner's time and the generator's depth grow with these.
  claim if succeeds {
    result.variables.size <= 1000 and result.requirements.size <= 10_000
  }

  var template = Template {}
  for index, content in text.trim_prefix("\u{feff}").lines() {
    invariant every values: List<Int> {
      all_hold(template.requirements, values) == satisfy_lines_read(values)
    }

    line = index + 1
    template.read_line(content, line) catch failure {
      match failure {
        scan.ParseError(e) => fail Mistake { line, column: e.column, message: e.message }
        TooDeep(_) => fail Mistake { line, column: 1, message: "this line is nested too deeply" }
      }
    }
  }

  template
}

fn Template.read_line(edit self, content: Str, line: Int) {
  claim if succeeds {
    every values: List<Int> {
      all_hold(@requirements, values)
        == (all_hold(old @requirements, values) and satisfy_lines_read(values))
    }
  }

  check_is_one_line(content)
  var input = scan.new(content, scan.Comments { line: "#" })
  if input.skip_to_token() is none { return }
  if input.eat_keyword("require", syntax.name_bytes) {
    _ = input.skip_to_token()
    start = input.offset()
    @add_requirement(syntax.read_condition(edit input, @variables), line)
    if @requirements.size > max_conditions {
      fail input.error_at(start, "a template can have at most 10,000 conditions")
    }
  } else if input.eat_keyword("question", syntax.name_bytes) {
    input.expect_token(":")
    @question.read_line(edit input, line, @variables)
  } else if input.eat_keyword("answer", syntax.name_bytes) {
    input.expect_token(":")
    @answer.read_line(edit input, line, @variables)
  } else {
    @read_declaration(edit input)
  }

  if input.skip_to_token() is not none { fail input.error("expected the end of the line") }
}

fn is_line_break(c: Char) -> Bool {
  c is '\r' | '\u{b}' | '\u{c}' | '\u{85}' | '\u{2028}' | '\u{2029}'
}

// An editor may start a new line at these, but a comment or wording would swallow what follows.
fn check_is_one_line(content: Str) {
  var input = scan.new(content)
  _ = input.skip_to_token()
  _ = input.eat_chars_while(c => not is_line_break(c))
  if not input.rest.chars.all(c => c.is_space()) {
    fail input.error("this kind of line break can't be read: use LF or CR LF")
  }
}

// The sides of an `and` are kept apart, so that each can be solved or tested as early as it can.
fn Template.add_requirement(edit self, take condition: Condition, line: Int) {
  claim every values: List<Int> {
    all_hold(@requirements, values)
      == (all_hold(old @requirements, values) and meaning.holds(old condition, values))
  }

  match take condition {
    :both(left, right) => {
      @add_requirement(left, line)
      @add_requirement(right, line)
    }
    single => @requirements.push(Requirement { condition: single, line })
  }
}

// Reads a line such as `a, b in -9..9`.
fn Template.read_declaration(edit self, edit input: Scanner) {
  var names = List<Text>()
  loop {
    names.push(@read_new_name(edit input, names))
    if not input.eat_token(",") { break }
  }

  if not input.eat_keyword("in", syntax.name_bytes) {
    fail input.error(
      "expected `in` and a range, or a line that starts with require, question or answer"
    )
  }

  low = read_bound(edit input)
  input.expect_token("..")
  high = read_bound(edit input)
  if low > high {
    fail input.error("the range is empty: write its lower end first")
  }

  for name in take names { @variables.push(Variable { name, low, high }) }
}

fn Template.read_new_name(self, edit input: Scanner, on_this_line: [Text]) -> Text {
  if not (input.skip_to_token() is some(first) and first.is_letter()) {
    fail input.error("expected a variable's name")
  }

  start = input.offset()
  name = input.eat_while(syntax.name_bytes)
  if syntax.reserved_words.has(name) { fail input.error_at(start, "{name} is a reserved word") }
  if on_this_line.has(name) or @variables.any(variable => variable.name == name) {
    fail input.error_at(start, "{name} is already declared")
  }

  if @variables.size + on_this_line.size >= max_variables {
    fail input.error_at(start, "a template can have at most 1,000 variables")
  }

  name
}

fn read_bound(edit input: Scanner) -> Int {
  _ = input.skip_to_token()
  start = input.offset()
  _ = input.eat("-")
  if input.eat_while(syntax.digits).is_empty() { fail input.error("expected a whole number") }
  input.text_since(start).to_int() else fail input.error_at(start, "a range has to fit in 64 bits")
}
