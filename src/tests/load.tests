// Loading many reports from lines of JSON.
import json
import server/scenarios { CommandResult, write_file }
import ../storage/events { Report }
import ../main {
  add_to_log, ask, check_saves_nothing, expect_error, run_db, views, with_small_fleet, with_store,
}

with scenarios

pub const two_reports = """
  \{"device": "well", "model": "px", "settings": \{"rpm": "2", "mode": "off"}}

  \{"device": "north dam", "model": "px", "settings": \{"rpm": "1", "mode": "a\\nb"}}
  """

test "load records many reports, from a file or from standard input" {
  with_small_fleet(() => {
    write_file("reports", two_reports)
    expect run_db("load {each("reports", "-")}", input: two_reports) == CommandResult {
      stdout: "well: px generation 2, distance 0\n\"north dam\": px generation 1, distance 1\n",
    }

    expect ask("plan 'north dam'").ends_with("  set mode=auto (now \"a\\u\{a}b\")\n")
  })
}

test "a load with no reports changes nothing" {
  with_small_fleet(() => {
    before = views.map(view => run_db(view))
    write_file("reports", each("", "\n \n"))
    expect ask("load reports") == ""
    expect views.map(view => run_db(view)) == before
    expect ask("approve px rpm=9") == "px generation 3 is approved\n"
  })
}

table BadLine   | text: Str                                      | message: Str {
  not_json      | `rpm=1`                                        | `must be JSON, but has a syntax error at byte 0`
  number        | `{"device":"a","model":"px","settings":{"rpm":1}}` | `"settings.*": must be a string`
  no_settings   | `{"device":"a","model":"px"}`                  | `"settings": is needed`
  no_name       | `{"device":"a","model":"px","settings":{"":"1"}}` | `a setting's name can't be empty`
  no_device     | `{"device":"","model":"px","settings":{}}`     | `"device": can't be empty`
  no_model      | `{"device":"a","model":"","settings":{}}`      | `"model": can't be empty`
  unknown_field | `{"device":"a","model":"px","settings":{},"x":1}` | `the name at column 42 isn't allowed here`
  misspelled    | `{"Device":"a","model":"px","settings":{}}`    | `Device isn't allowed here. Did you mean device?`
  two_values    | `{"device":"a","model":"px","settings":{"b":"1","b":"2"}}` | `"settings.*": appears twice`
  two_reports   | `{"device":"well","model":"px","settings":{}}` | `well is given twice`
}

test "one bad line refuses the whole file" {
  bad = each(BadLine.all)
  with_small_fleet(() => {
    write_file("reports", "{two_reports}\n{bad.text}")
    expect_error("load reports", 2, "line 4: {bad.message}")
    expect_error("load absent", 2, `"absent": no such file or folder`)
    expect ask("matches") == "well: px generation 1, distance 1\n"
  })
}

test "whatever is wrong with a line, the message names that line alone" (name: Text) {
  fields = `"device":"a","model":"px","settings":{}`
  member = "{json.encode(name)}:1"
  bad = each("\{{fields},{member}}", "\{{member}}", "\{\"settings\":\{{member}}}", member)
  with_store(() => {
    refused = run_db("load -", input: "{two_reports}\n{bad}")
    expect refused.exit_code == 2 and refused.stderr.starts_with("baselines: line 4: ")
    expect refused.stderr.count("line ") == 1
  })
}

const nul_refusal: Text = "can't contain a NUL, which no command line can give"

test "load refuses a device whose name is padded with a NUL" {
  with_store(() => {
    write_file(
      "reports",
      [
        `{"device": "well-7", "model": "PX", "settings": {"rpm": "1400"}}`,
        `{"device": "dam-2\u0000", "model": "PX", "settings": {"rpm": "900"}}`,
      ].join("\n"),
    )
    check_saves_nothing(() => expect_error("load reports", 2, "line 2: \"device\": {nul_refusal}"))
  })
}

// A command line can hold any byte but a NUL.
test "load takes any text in a setting, but only a name that a command line can hold" (
  start: Text,
  end: Text,
) {
  text = start + each("\u{0}", "\u{1}", "=") + end
  place = each("device", "model", "name", "value")
  [device, model, name, value] = ["device", "model", "name", "value"].map(
    part => json.encode(if part == place { text } else { "a" })
  ) else panic("there are four parts")
  line = "\{\"device\":{device},\"model\":{model},\"settings\":\{{name}:{value}}}"
  with_small_fleet(() => {
    write_file("reports", "{two_reports}\n{line}")
    if place is "device" | "model" and text.bytes.has(0) {
      message = "line 4: \"{place}\": {nul_refusal}"
      check_saves_nothing(() => expect_error("load reports", 2, message))
    } else {
      expect ask("load reports").lines().size == 3
    }
  })
}

test "a store that already has names with a NUL still opens" {
  with_small_fleet(() => {
    add_to_log(:reported([Report { device: "dam\u{0}", model: "qx\u{0}", settings: Map() }]))
    expect run_db("compact").exit_code == 0
    expect ask("matches") == """
      well: px generation 1, distance 1
      "dam\\u\{0}": "qx\\u\{0}" has no active generation

      """
  })
}
