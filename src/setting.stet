// The variables that `--set NAME=VALUE` holds still for a run.
import ./template { Template }
import ./variable { Variable }
import ./whole { Whole }

// `typed` is all of NAME=VALUE, for messages.
pub data Setting { typed: Text, value: Whole }

// Each setting is under its variable's name.
pub type Settings = Map<Text, Setting>

pub data WrongSetting { typed: Text, problem: Text }

// The whole number that this spells in digits, perhaps after a minus sign.
spec fn number_in(text: [u8]) -> Int? {
  is_negative = text.starts_with("-")
  digits = if is_negative { text[1..] } else { text }
  if digits.size == 0 or any c in digits { c < '0' or c > '9' } { return none }
  if is_negative { -value_of_digits(digits, 10) } else { value_of_digits(digits, 10) }
}

spec fn name_in(typed: [u8]) -> [u8] { typed.cut('=').0 }

spec fn value_in(typed: [u8]) -> Int? { number_in(try typed.cut('=').1) }

// There's a setting for each argument, with the name and the value that were typed, and no other.
pub spec fn are_read_from(settings: Settings, arguments: [Text]) -> Bool {
  (every typed in arguments {
    any _, setting in settings { setting.typed == typed }
  })
    and every name, setting in settings {
      arguments.has(setting.typed)
        and name == name_in(setting.typed.bytes)
        and value_in(setting.typed.bytes) == some(setting.value.value())
    }
}

pub fn read_all(arguments: [Text]) -> Settings {
  claim if succeeds { are_read_from(result, arguments) }
  claim fails == any at, typed in arguments {
    value_in(typed.bytes) is none
      or any earlier in 0..at { name_in(arguments[earlier].bytes) == name_in(typed.bytes) }
  }

  var settings = Settings()
  for at, typed in arguments {
    invariant are_read_from(settings, arguments[..at])

    (name, some(number)) = typed.cut('=')
      else fail WrongSetting { typed, problem: "expected NAME=VALUE" }

    value = read_value(number)
      else fail WrongSetting { typed, problem: "the value has to be a whole number in digits" }

    if settings.has(name) {
      fail WrongSetting { typed, problem: "{name} is already set" }
    }

    settings[name] = Setting { typed, value }
  }

  settings
}

fn read_value(text: Str) -> Whole? {
  claim number_in(text.bytes) == if result is some(n) { some(n.value()) } else { none }

  digits = text.strip_prefix("-") else return whole.parse(text)
  (try whole.parse(digits)).negated()
}

// Whether a combination has the values that were set.
pub spec fn are_met(settings: Settings, variables: [Variable], values: [Int]) -> Bool {
  every at, variable in variables {
    if settings.get(variable.name) is some(setting) {
      values.get(at) == some(setting.value.value())
    }
  }
}

// Each setting names a variable, and has a value in its range.
pub spec fn are_allowed(settings: Settings, variables: [Variable]) -> Bool {
  (every name, _ in settings {
    any variable in variables { variable.name == name }
  })
    and every variable in variables {
      if settings.get(variable.name) is some(setting) {
        variable.low <= setting.value.value() <= variable.high
      }
    }
}

// Only the ranges have changed. What's valid now is just what was, and has the values that were
// set.
pub spec fn is_applied(settings: Settings, before: Template, after: Template) -> Bool {
  identical(after, Template { ..before, variables: after.variables }) and every values: List<Int> {
    after.is_satisfied_by(values)
      == (before.is_satisfied_by(values) and are_met(settings, before.variables, values))
  }
}

// Gives each variable that's set the range VALUE..VALUE.
pub fn apply(settings: Settings, take template: Template) -> Template {
  claim succeeds == are_allowed(settings, (old template).variables)
  claim if succeeds { is_applied(settings, old template, result) }

  for name, setting in settings {
    if not template.variables.any(variable => variable.name == name) {
      fail WrongSetting { typed: setting.typed, problem: "the template has no such variable" }
    }
  }

  template.variables = template.variables.map(variable => held_still(variable, settings))
  template
}

// A range is only ever narrowed, since every version has to be within the author's own. The sizes
// of the template's powers were checked against those too.
fn held_still(variable: Variable, settings: Settings) -> Variable {
  Variable { name, low, high } = variable
  setting = settings.get(name) else return variable
  if setting.value.to_int() is some(value) and low <= value <= high {
    return Variable { name, low: value, high: value }
  }

  fail WrongSetting { typed: setting.typed, problem: "{name} is declared in {low}..{high}" }
}
