// Reads what the engineer gives the command.
import matching/settings { Settings }
import ./output { shown }

pub type Name = Text where not it.is_empty(), "can't be empty"
pub data BadInput { message: Text }

// Reads arguments such as `rpm=1500`. The name ends at the first equals sign.
pub fn parse_settings(arguments: [Text]) -> Settings {
  var settings: Settings = Map()
  for argument in arguments {
    (name, some(value)) = argument.cut('=')
      else fail BadInput { message: "expected NAME=VALUE, but got {shown(argument)}" }
    if name.is_empty() { fail BadInput { message: "a setting's name can't be empty" } }
    if settings.has(name) {
      fail BadInput { message: "the setting {shown(name)} is given twice" }
    }

    settings[name] = value
  }

  settings
}
