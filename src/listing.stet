// Writes a generator for its author to read.
import ./algebra
import ./formula { Expr }
import ./generator { Generator }
import ./notation { condition_text, expr_text }
import ./solve { Solution }
import ./template { Case }
import ./variable { Variable }

// The column for the comments that say which of the template's lines a step comes from.
const comment_column = 56

type Listing { text: Text = "", depth: Size = 0 }

fn Listing.add(edit self, code: Str, source_line: Int? = none) {
  indented = "  ".repeat(@depth) + code
  if source_line is some(line) {
    @text.add("{indented.pad_end(comment_column)}  # line {line}\n")
  } else {
    @text.add("{indented}\n")
  }
}

// Shows what candidates.calculate does, without the checks that a constant divisor always passes.
fn Listing.add_calculation(
  edit self,
  variable: Variable,
  solution: Solution,
  line: Int,
  variables: [Variable],
) {
  Solution { divisor, dividend, .. } = solution
  Variable { name, low, high } = variable
  remainder = expr_text(Expr.binary(:mod, dividend, divisor), variables)
  quotient = expr_text(Expr.binary(:divide, dividend, divisor), variables)
  in_range = "require {low} <= {name} <= {high}"
  if algebra.is_constant(divisor, 1) {
    @add("let {name} = {expr_text(dividend, variables)}", line)
    @add(in_range)
  } else if divisor is :number(n) and not n.equals(0) {
    @add("require {remainder} = 0", line)
    @add("let {name} = {quotient}")
    @add(in_range)
  } else {
    @add("if {expr_text(divisor, variables)} = 0:", line)
    @add("  require {expr_text(dividend, variables)} = 0")
    @add("  let {name} be each of {low}..{high}")
    @add("else:")
    @add("  require {remainder} = 0")
    @add("  let {name} = {quotient}")
    @add("  {in_range}")
  }
}

pub fn text(generator: Generator) -> Text {
  variables = generator.template.variables
  var listing = Listing {}
  for step in generator.steps {
    match step {
      :each(index) => {
        Variable { name, low, high } = variables[index]
        listing.add("for {name} in {low}..{high}:")
        listing.depth += 1
      }
      :calculate(index, solution, line) =>
        listing.add_calculation(variables[index], solution, line, variables)
      :test(requirement) =>
        listing.add("require {condition_text(requirement.condition, variables)}", requirement.line)
    }
  }

  listing.add("yield ({variables.map(variable => variable.name).join(", ")})")
  listing.text
}

// Lists each case's generator under its name, or the only generator if there are no cases.
pub fn with_headings(generators: [Generator], cases: [Case]) -> Text {
  claim if cases.is_empty() {
    any text(listed) returned plan {
      identical(listed, generators[0]) and result == "Generator\n\n" + plan.bytes
    }
  }

  if cases.is_empty() { return "Generator\n\n{text(generators[0])}" }
  List
    .filled_by(cases.size, at => "Generator for {cases[at].name}\n\n{text(generators[at])}")
    .join("\n")
}
