// Fills in a question and an answer for each combination, and numbers them.
import ./template { Mistake, Template }
import ./wording { Unfillable, Wording }

data Version { question: Text, answer: Text }

pub type Worksheet { versions: List<Version> }

// Later lines are indented to match the first.
spec fn entry(number: Int, text: [u8]) -> [u8] {
  opaque
  label = signed_decimal(number) + ". "
  label + text.replace("\n", "\n" + " ".bytes.repeat(label.size)) + "\n"
}

// Entry n is this wording, filled in from combination n.
spec fn entries(wording: Wording, combinations: [List<Int>]) -> [u8]? {
  last = combinations.last() else return some([])
  earlier = try entries(wording, combinations[..combinations.size - 1])
  earlier + entry(combinations.size, try wording.text_for(last))
}

// The questions and the answer key go through the same combinations, under the same numbers.
pub spec fn page(template: Template, combinations: [List<Int>]) -> [u8]? {
  opaque
  if combinations.size == 0 { return some([]) }
  questions = try entries(template.question, combinations)
  answers = try entries(template.answer, combinations)
  "\nQuestions\n\n" + questions + "\nAnswer key\n\n" + answers
}

spec fn Version.is_for(self, template: Template, values: [Int]) -> Bool {
  template.question.text_for(values) == @question.bytes
    and template.answer.text_for(values) == @answer.bytes
}

pub spec fn Worksheet.is_for(self, template: Template, combinations: [List<Int>]) -> Bool {
  @versions.size == combinations.size
    and every at, version in @versions { version.is_for(template, combinations[at]) }
}

fn version_for(template: Template, values: [Int]) -> Version {
  claim if succeeds { result.is_for(template, values) }
  claim fails
    == (template.question.text_for(values) is none or template.answer.text_for(values) is none)

  version = (Version {
    question: template.question.fill(values),
    answer: template.answer.fill(values),
  }) catch e {
    fail as_mistake(e, template, values)
  }

  version
}

// Leaving the combination out instead would hide a condition that the author forgot.
fn as_mistake(blank: Unfillable, template: Template, values: [Int]) -> Mistake {
  settings = List.filled_by(values.size, i => "{template.variables[i].name} = {values[i]}")
  message = "{blank.problem.message} for ({settings.join(", ")}), which the conditions allow"
  Mistake { line: blank.line, column: blank.column, message }
}

pub fn fill(template: Template, combinations: [List<Int>]) -> Worksheet {
  claim if succeeds { result.is_for(template, combinations) }
  claim fails == any values in combinations {
    template.question.text_for(values) is none or template.answer.text_for(values) is none
  }

  Worksheet { versions: combinations.map(values => version_for(template, values)) }
}

// Different combinations can read alike, as when a quadratic's roots are swapped.
pub fn Worksheet.repeated_questions(self) -> Int {
  @versions.size - Set.of(@versions.map(version => version.question)).size
}

fn numbered(number: Int, text: Str) -> Text {
  claim result == entry(number, text.bytes)

  label = "{number}. "
  label + text.replace("\n", "\n" + " ".repeat(label.size)) + "\n"
}

pub fn Worksheet.text(self) -> Text {
  claim every template: Template {
    every combinations: List<List<Int>> {
      if @is_for(template, combinations) { page(template, combinations) == result.bytes }
    }
  }

  if @versions.is_empty() { return "" }
  var questions = "\nQuestions\n\n", answers = "\nAnswer key\n\n"
  for index, version in @versions {
    invariant every template: Template {
      every combinations: List<List<Int>> {
        if @is_for(template, combinations) {
          entries(template.question, combinations[..index]) is some(asked)
            and questions == "\nQuestions\n\n" + asked
            and entries(template.answer, combinations[..index]) is some(answered)
            and answers == "\nAnswer key\n\n" + answered
        }
      }
    }

    questions.add(numbered(index + 1, version.question))
    answers.add(numbered(index + 1, version.answer))
  }

  questions + answers
}
