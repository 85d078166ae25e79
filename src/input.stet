// Reads what the engineer gives the command.
import io
import json { Json }
import system
import matching/settings { Settings }
import storage/events { Report }
import ./output { shown }

// The other kinds of name each add one rule to this. `retire` and the commands that only read ask
// for no more, so that what an early build saved under a name that isn't UTF-8 can still be shown
// and retired.
pub type Name = Text where not it.is_empty(), "can't be empty"

// All other commands take these, even where they only look the name up, as `drop` and `unpin` do.
pub type Utf8Name = Name where is_utf8(it), "must be UTF-8"

// Names that settings follow, and that needn't be known yet. If one is forgotten, the first setting
// lands in its place. They're two types only because each has its own message.
pub type NewModel = Utf8Name
  where not it.contains("="), "can't contain `=`; the model's name seems to be missing"

pub type NewDevice = Utf8Name
  where not it.contains("="), "can't contain `=`; the device's name seems to be missing"

// A device or a model that's loaded has to be one that a command line can hold. JSON is always
// UTF-8.
type LoadedName = Name
  where not it.bytes.has(0), "can't contain a NUL, which no command line can give"

// An argument for `parse_settings`, which says what else is wrong with it, even that it's empty.
pub type SettingArgument = Text where is_utf8(it), "must be UTF-8"

pub type OneOrMore<T> = List<T> where not it.is_empty(), "give at least one"

pub data BadInput { message: Text }

// An argument that isn't UTF-8 arrives with stand-ins for its bad bytes, which no device would ever
// report.
fn is_utf8(argument: Str) -> Bool { system.raw_name_bytes(argument) == argument.bytes }

fn check_all_named(settings: Settings) {
  if settings.has("") { fail BadInput { message: "a setting's name can't be empty" } }
}

// Reads arguments such as `rpm=1500`. The name ends at the first equals sign.
pub fn parse_settings(arguments: [Text]) -> Settings {
  var settings: Settings = Map()
  for argument in arguments {
    (name, some(value)) = argument.cut('=')
      else fail BadInput { message: "expected NAME=VALUE, but got {shown(argument)}" }
    if settings.has(name) {
      fail BadInput { message: "the setting {shown(name)} is given twice" }
    }

    settings[name] = value
    check_all_named(settings)  // This is in the loop so that the first mistake is the one named.
  }

  settings
}

pub fn parse_names(arguments: [Text]) -> Set<Text> {
  var names = Set<Text>()
  for name in arguments {
    if not names.add(name) { fail BadInput { message: "{shown(name)} is given twice" } }
  }

  names
}

data ReportLine { device: LoadedName, model: LoadedName, settings: Settings }

ReportLine is Json

fn parse_report(line: [u8]) -> Report {
  ReportLine { device, model, settings } = json.decode_strict<ReportLine>(line) catch e {
    // The library only sees this line, so where it gives a line's number, that's always 1.
    reason = "{e}"
    fail BadInput { message: reason.trim_prefix("line 1: ") }
  }

  check_all_named(settings)
  Report { device, model, settings }
}

// Reads a report from each line of the file, or of standard input if there's no file.
pub fn read_reports(file: Path?) -> List<Report> {
  var reports = List<Report>(), devices = Set<Text>(), line_number = 0
  io.reader_or_stdin(file).each_line(line => {
    line_number += 1
    if line.trim().is_empty() { return }
    report = parse_report(line) catch bad {
      fail BadInput { message: "line {line_number}: {bad.message}" }
    }

    // Reports carry no time, so there's no telling which of two is the current one.
    if not devices.add(report.device) {
      fail BadInput { message: "line {line_number}: {shown(report.device)} is given twice" }
    }

    reports.push(report)
  }) catch io.Error(e) {
    fail BadInput { message: "{e}" }
  }

  reports
}
