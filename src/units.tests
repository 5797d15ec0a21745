// Ways to wrap part of a unit. `sets_apart` says if a reader of the typeset page sees that part as
// one thing.
table Wrapper     | before: Str      | after: Str | sets_apart: Bool {
  round           | "("              | ")"        | true
  square          | "["              | "]"        | true
  shown_braces    | `\{`             | `\}`       | true
  bold_brackets   | `\mathbf{(}`     | `{)}`      | true
  exponent        | `e^{`            | `}`        | true
  subscript       | `a_{`            | `}`        | true
  root            | `\sqrt{`         | `}`        | true
  cube_root       | `\sqrt [3] {`    | `}`        | true
  root_index      | `\sqrt[`         | `]{x}`     | true
  numerator       | `\frac{`         | `}{2}`     | true
  denominator     | `\dfrac{1} {`    | `}`        | true
  under_digit     | `\frac1{`        | `}`        | true
  under_command   | `\frac\pi{`      | `}`        | true
  rooted_fraction | `\sqrt\frac{1}{` | `}`        | true
  group           | `{`              | `}`        | false
  bold            | `\mathbf{`       | `}`        | false
  colored         | `\color{red}{`   | `}`        | false
  unknown_command | `\fracture{`     | `}`        | false
  after_exponent  | `e^2{`           | `}`        | false
  after_root      | `\sqrt x{`       | `}`        | false
  after_fraction  | `\frac{1}{2}{`   | `}`        | false
  after_half      | `\tfrac12{`      | `}`        | false
  after_underline | `a\_{`           | `}`        | false
  after_new_line  | `a\\{`           | `}`        | false
  across_brackets | `(a\mathbf{)`    | `(}b)`     | false
}

table Sign      | written: Str {
  plus          | " + "
  dash          | "–"
  plus_or_minus | `\pm `
}

type Markup =
  | letter
  | sum(Markup, Sign, Markup)
  | product(Markup, Markup)
  | wrapped(Wrapper, Markup)

fn Markup.written(self) -> Text {
  match self {
    :letter => "x"
    :sum(left, sign, right) => left.written() + sign.written + right.written()
    :product(left, right) => left.written() + right.written()
    :wrapped(wrapper, inner) => wrapper.before + inner.written() + wrapper.after
  }
}

fn Markup.reads_as_sum(self) -> Bool {
  match self {
    :letter => false
    :sum(_, _, _) => true
    :product(left, right) => left.reads_as_sum() or right.reads_as_sum()
    :wrapped(wrapper, inner) => not wrapper.sets_apart and inner.reads_as_sum()
  }
}

fn expect_right_brackets(markup: Markup) {
  unit = markup.written()
  expect as_one_factor(unit) == if markup.reads_as_sum() { "({unit})" } else { unit }
}

test "a unit is bracketed just if it's typeset as a sum" (markup: Markup) {
  expect_right_brackets(markup)
}

test "any two wrappers, nested or side by side" {
  sum = Markup.sum(:letter, :plus, :letter)
  for first in Wrapper.all {
    for second in Wrapper.all {
      expect_right_brackets(:wrapped(first, :wrapped(second, sum)))
      expect_right_brackets(:wrapped(first, :sum(:wrapped(second, :letter), :plus, :letter)))
      expect_right_brackets(:product(:wrapped(first, :letter), :wrapped(second, sum)))
    }
  }
}
