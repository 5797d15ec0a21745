// The variables that `--set NAME=VALUE` holds still for a run.
import ./whole { Whole }

// `typed` is all of NAME=VALUE, for messages.
pub data Setting { typed: Text, value: Whole }

// Each setting is under its variable's name.
pub type Settings = Map<Text, Setting>

pub data WrongSetting { typed: Text, problem: Text }

pub fn read_all(arguments: [Text]) -> Settings {
  var settings = Settings()
  for typed in arguments {
    (name, some(number)) = typed.cut('=')
      else fail WrongSetting { typed, problem: "expected NAME=VALUE" }

    value = read_value(number)
      else fail WrongSetting { typed, problem: "the value has to be a whole number in digits" }

    if settings.has(name) {
      fail WrongSetting { typed, problem: "{name} is already set" }
    }

    settings[name] = Setting { typed, value }
  }

  settings
}

fn read_value(text: Str) -> Whole? {
  digits = text.strip_prefix("-") else return whole.parse(text)
  (try whole.parse(digits)).negated()
}
