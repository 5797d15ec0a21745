// Fills in a question and an answer for each combination, and numbers them.
import ./dealing { Pick }
import ./meaning
import ./template { Mistake, Side, Template }
import ./wording { Unfillable }

data Version { question: Text, answer: Text }

pub type Worksheet { versions: List<Version> }

// Later lines are indented to match the first.
spec fn entry(number: Int, text: [u8]) -> [u8] {
  opaque
  label = signed_decimal(number) + ". "
  label + text.replace("\n", "\n" + " ".bytes.repeat(label.size)) + "\n"
}

// The question or the answer of the pick's own case, filled in from its combination.
spec fn text_for(template: Template, side: Side, pick: Pick) -> [u8]? {
  template.wording(side, pick.case).text_for(pick.values)
}

// Entry n is for pick n.
spec fn entries(template: Template, side: Side, picks: [Pick]) -> [u8]? {
  last = picks.last() else return some([])
  earlier = try entries(template, side, picks[..picks.size - 1])
  earlier + entry(picks.size, try text_for(template, side, last))
}

// The questions and the answer key go through the same combinations, under the same numbers.
pub spec fn page(template: Template, picks: [Pick]) -> [u8]? {
  opaque
  if picks.size == 0 { return some([]) }
  questions = try entries(template, :question, picks)
  answers = try entries(template, :answer, picks)
  "\nQuestions\n\n" + questions + "\nAnswer key\n\n" + answers
}

spec fn Version.is_for(self, template: Template, pick: Pick) -> Bool {
  text_for(template, :question, pick) == @question.bytes
    and text_for(template, :answer, pick) == @answer.bytes
}

pub spec fn Worksheet.is_for(self, template: Template, picks: [Pick]) -> Bool {
  @versions.size == picks.size
    and every at, version in @versions { version.is_for(template, picks[at]) }
}

// The pick's numbers make another case true, besides the one that it was found for.
pub spec fn is_in_doubt(template: Template, pick: Pick) -> Bool {
  any at, case in template.cases {
    at != pick.case and meaning.holds(case.condition, pick.values)
  }
}

spec fn is_mistake(template: Template, pick: Pick) -> Bool {
  is_in_doubt(template, pick)
    or text_for(template, :question, pick) is none
    or text_for(template, :answer, pick) is none
}

// This isn't part of the search, so it takes no steps.
pub fn rival_case(template: Template, pick: Pick) -> Size? {
  claim (result is not none) == is_in_doubt(template, pick)

  for at, case in template.cases {
    if at != pick.case and case.condition.decide(pick.values) == true { return at }
  }

  none
}

fn version_for(template: Template, pick: Pick) -> Version {
  claim if succeeds { result.is_for(template, pick) }
  claim fails == is_mistake(template, pick)

  if rival_case(template, pick) is some(rival) {
    first = template.cases[min(rival, pick.case)]
    second = template.cases[max(rival, pick.case)]
    problem = "cases {first.name} and {second.name} are both true"
    fail Mistake { line: second.line, column: 1, message: with_values(problem, template, pick) }
  }

  version = (Version {
    question: template.wording(:question, pick.case).fill(pick.values),
    answer: template.wording(:answer, pick.case).fill(pick.values),
  }) catch Unfillable { line, column, problem } {
    fail Mistake { line, column, message: with_values(problem.message, template, pick) }
  }

  version
}

// Leaving the combination out instead would hide a condition that the author forgot.
fn with_values(problem: Str, template: Template, pick: Pick) -> Text {
  values = pick.values
  settings = List.filled_by(values.size, i => "{template.variables[i].name} = {values[i]}")
  "{problem} for ({settings.join(", ")}), which the conditions allow"
}

pub fn fill(template: Template, picks: [Pick]) -> Worksheet {
  claim if succeeds { result.is_for(template, picks) }
  claim fails == any pick in picks { is_mistake(template, pick) }

  Worksheet { versions: picks.map(pick => version_for(template, pick)) }
}

// Different combinations can read alike, as when a quadratic's roots are swapped.
pub fn Worksheet.repeated_questions(self) -> Int {
  @versions.size - Set.of(@versions.map(version => version.question)).size
}

fn numbered(number: Int, text: Str) -> Text {
  claim result == entry(number, text.bytes)

  label = "{number}. "
  label + text.replace("\n", "\n" + " ".repeat(label.size)) + "\n"
}

pub fn Worksheet.text(self) -> Text {
  claim every template: Template {
    every picks: List<Pick> {
      if @is_for(template, picks) { page(template, picks) == result.bytes }
    }
  }

  if @versions.is_empty() { return "" }
  var questions = "\nQuestions\n\n", answers = "\nAnswer key\n\n"
  for index, version in @versions {
    invariant every template: Template {
      every picks: List<Pick> {
        if @is_for(template, picks) {
          entries(template, :question, picks[..index]) is some(asked)
            and questions == "\nQuestions\n\n" + asked
            and entries(template, :answer, picks[..index]) is some(answered)
            and answers == "\nAnswer key\n\n" + answered
        }
      }
    }

    questions.add(numbered(index + 1, version.question))
    answers.add(numbered(index + 1, version.answer))
  }

  questions + answers
}
