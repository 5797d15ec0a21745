// Fills in a question and an answer for each combination, and numbers them.
import ./template { Mistake, Template }
import ./wording { Unfillable }

data Version { question: Text, answer: Text }

pub type Worksheet { versions: List<Version> }

fn version_for(template: Template, values: [Int]) -> Version {
  version = (Version {
    question: template.question.fill(values),
    answer: template.answer.fill(values),
  }) catch e {
    fail as_mistake(e, template, values)
  }

  version
}

// Leaving the combination out instead would hide a condition that the author forgot.
fn as_mistake(blank: Unfillable, template: Template, values: [Int]) -> Mistake {
  settings = List.filled_by(values.size, i => "{template.variables[i].name} = {values[i]}")
  message = "{blank.problem.message} for ({settings.join(", ")}), which the conditions allow"
  Mistake { line: blank.line, column: blank.column, message }
}

pub fn fill(template: Template, combinations: [List<Int>]) -> Worksheet {
  Worksheet { versions: combinations.map(values => version_for(template, values)) }
}

// Different combinations can read alike, as when a quadratic's roots are swapped.
pub fn Worksheet.repeated_questions(self) -> Int {
  @versions.size - Set.of(@versions.map(version => version.question)).size
}

// Later lines are indented to match the first.
fn numbered(number: Int, text: Str) -> Text {
  label = "{number}. "
  label + text.replace("\n", "\n" + " ".repeat(label.size)) + "\n"
}

pub fn Worksheet.text(self) -> Text {
  if @versions.is_empty() { return "" }
  var questions = "\nQuestions\n\n", answers = "\nAnswer key\n\n"
  for index, version in @versions {
    questions.add(numbered(index + 1, version.question))
    answers.add(numbered(index + 1, version.answer))
  }

  questions + answers
}
