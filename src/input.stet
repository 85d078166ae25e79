// Reads what the engineer gives the command.
import io
import json { Json }
import system
import matching/settings { Settings }
import storage/events { Report }
import ./output { shown }

pub type Name = Text where not it.is_empty(), "can't be empty"

// An argument that will be saved. One that isn't UTF-8 arrives with stand-ins for its bad bytes,
// which no device would ever report.
pub type Utf8 = Text where system.raw_name_bytes(it) == it.bytes, "must be UTF-8"
pub type Utf8Name = Utf8 where not it.is_empty(), "can't be empty"
pub type SomeSettings = List<Utf8> where not it.is_empty(), "give at least one"
pub type SomeNames = List<Utf8Name> where not it.is_empty(), "give at least one"

// Names that settings follow, and that needn't be known yet. If one is forgotten, the first setting
// lands in its place.
pub type NewModel = Utf8Name
  where not it.contains("="), "can't contain `=`; the model's name seems to be missing"

pub type NewDevice = Utf8Name
  where not it.contains("="), "can't contain `=`; the device's name seems to be missing"

pub data BadInput { message: Text }

// Reads arguments such as `rpm=1500`. The name ends at the first equals sign.
pub fn parse_settings(arguments: [Text]) -> Settings {
  var settings: Settings = Map()
  for argument in arguments {
    (name, some(value)) = argument.cut('=')
      else fail BadInput { message: "expected NAME=VALUE, but got {shown(argument)}" }
    if name.is_empty() { fail BadInput { message: "a setting's name can't be empty" } }
    if settings.has(name) {
      fail BadInput { message: "the setting {shown(name)} is given twice" }
    }

    settings[name] = value
  }

  settings
}

pub fn parse_names(arguments: [Text]) -> Set<Text> {
  var names = Set<Text>()
  for name in arguments {
    if not names.add(name) { fail BadInput { message: "{shown(name)} is given twice" } }
  }

  names
}

// A device or a model that's loaded has to be one that later commands can name.
type LoadedName = Name
  where not it.bytes.has(0), "can't contain a NUL, which no command line can give"

data ReportLine { device: LoadedName, model: LoadedName, settings: Settings }
  where not settings.has(""), "a setting's name can't be empty"

ReportLine is Json

// Reads a report from each line of the file, or of standard input if there's no file.
pub fn read_reports(file: Path?) -> List<Report> {
  var reports = List<Report>(), devices = Set<Text>(), line_number = 0
  io.reader_or_stdin(file).each_line(line => {
    line_number += 1
    if line.trim().is_empty() { return }
    ReportLine { device, model, settings } = json.decode_strict<ReportLine>(line) catch e {
      // The library only sees this line, so where it gives a line's number, that's always 1.
      reason = "{e}"
      fail BadInput { message: "line {line_number}: {reason.trim_prefix("line 1: ")}" }
    }

    // Reports carry no time, so there's no telling which of two is the current one.
    if not devices.add(device) {
      fail BadInput { message: "line {line_number}: {shown(device)} is given twice" }
    }

    reports.push(Report { device, model, settings })
  }) catch io.Error(e) {
    fail BadInput { message: "{e}" }
  }

  reports
}
