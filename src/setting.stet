// The variables that `--set NAME=VALUE` holds still for a run.
import ./template { Template }
import ./variable { Variable }
import ./whole { Whole }

// `typed` is all of NAME=VALUE, for messages.
pub data Setting { typed: Text, value: Whole }

// Each setting is under its variable's name.
pub type Settings = Map<Text, Setting>

pub data WrongSetting { typed: Text, problem: Text }

pub fn read_all(arguments: [Text]) -> Settings {
  var settings = Settings()
  for typed in arguments {
    (name, some(number)) = typed.cut('=')
      else fail WrongSetting { typed, problem: "expected NAME=VALUE" }

    value = read_value(number)
      else fail WrongSetting { typed, problem: "the value has to be a whole number in digits" }

    if settings.has(name) {
      fail WrongSetting { typed, problem: "{name} is already set" }
    }

    settings[name] = Setting { typed, value }
  }

  settings
}

fn read_value(text: Str) -> Whole? {
  digits = text.strip_prefix("-") else return whole.parse(text)
  (try whole.parse(digits)).negated()
}

// Gives each variable that's set the range VALUE..VALUE.
pub fn apply(settings: Settings, take template: Template) -> Template {
  for name, setting in settings {
    if not template.variables.any(variable => variable.name == name) {
      fail WrongSetting { typed: setting.typed, problem: "the template has no such variable" }
    }
  }

  template.variables = template.variables.map(variable => held_still(variable, settings))
  template
}

// A range is only ever narrowed, since every version has to be within the author's own. The sizes
// of the template's powers were checked against those too.
fn held_still(variable: Variable, settings: Settings) -> Variable {
  Variable { name, low, high } = variable
  setting = settings.get(name) else return variable
  if setting.value.to_int() is some(value) and low <= value <= high {
    return Variable { name, low: value, high: value }
  }

  fail WrongSetting { typed: setting.typed, problem: "{name} is declared in {low}..{high}" }
}
