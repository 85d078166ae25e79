// Which names and settings a command line may have.
import system
import server/scenarios { write_file }
import ../storage/events { Approval, Report }
import ../main {
  add_to_log, ask, check_saves_nothing, expect_error, run_db, with_small_fleet, with_store,
}
import ../output

with scenarios

test "malformed settings are refused" {
  with_store(() => {
    expect_error("approve px", 1, "a generation needs at least one setting")
    expect_error("approve px rpm", 2, "expected NAME=VALUE, but got rpm")
    expect_error("approve px =1", 2, "a setting's name can't be empty")
    expect_error("approve px rpm=1 rpm=2", 2, "the setting rpm is given twice")
    expect run_db("approve '' rpm=1").exit_code == 2
    expect ask("generations") == ""
  })
}

test "a malformed list is refused, and nothing is saved" {
  latin = system.decode_file_name([0xb0, 'C'])
  (command, message) = each(
    ("protect px", "PATTERNS: give at least one (see --help)"),
    ("protect px a ''", "PATTERNS: can't be empty (see --help)"),
    ("protect px a a", "a is given twice"),
    ("protect px a '{latin}'", "PATTERNS: must be UTF-8 (see --help)"),
    ("protect '{latin}' a", "MODEL: must be UTF-8 (see --help)"),
    ("unprotect px", "PATTERNS: give at least one (see --help)"),
    ("unprotect px ip ''", "PATTERNS: can't be empty (see --help)"),
    ("unprotect px ip ip", "ip is given twice"),
    ("unprotect px ip '{latin}'", "PATTERNS: must be UTF-8 (see --help)"),
    ("unprotect '{latin}' ip", "MODEL: must be UTF-8 (see --help)"),
    ("pin well", "SETTINGS: give at least one (see --help)"),
    ("pin well a=1 ''", `expected NAME=VALUE, but got ""`),
    ("pin well a=1 =1", "a setting's name can't be empty"),
    ("pin well a=1 a=1", "the setting a is given twice"),
    ("pin well 'a={latin}'", "SETTINGS: must be UTF-8 (see --help)"),
    ("pin '{latin}' a=1", "DEVICE: must be UTF-8 (see --help)"),
    ("unpin well", "NAMES: give at least one (see --help)"),
    ("unpin well rpm ''", "NAMES: can't be empty (see --help)"),
    ("unpin well rpm rpm", "rpm is given twice"),
    ("unpin well rpm '{latin}'", "NAMES: must be UTF-8 (see --help)"),
    ("unpin '{latin}' rpm", "DEVICE: must be UTF-8 (see --help)"),
  )
  with_small_fleet(() => {
    _ = ask("protect px ip")
    _ = ask("pin well rpm=7")
    check_saves_nothing(() => expect_error(command, 2, message))
  })
}

test "a value in Latin-1 is refused, and isn't approved as some other text" {
  with_store(() => {
    degrees = system.decode_file_name([0xb0, 'C'])
    expect_error("approve px 'unit={degrees}'", 2, "SETTINGS: must be UTF-8 (see --help)")
    expect ask("generations") == ""
  })
}

type HighByte = u8 where it >= 0x80
type Fragment = List<HighByte> where it.size <= 4

test "each word that a command saves is kept as it was typed, or refused" (fragment: Fragment) {
  typed = concat(["x", fragment.map(byte => u8(byte)), "é"])
  word = system.decode_file_name(typed)
  (command, view) = each(
    ("approve '{word}' a=1", "generations"),
    ("approve px '{word}=1'", "show px 1"),
    ("approve px 'a={word}'", "show px 1"),
    ("report '{word}' well", "matches"),
    ("report px '{word}'", "matches"),
    ("report px well '{word}=1'", "plan well"),
    ("report px well 'a={word}'", "plan well"),
  )
  with_store(() => {
    if command.starts_with("report") { _ = ask("approve px b=1") }
    before = run_db(view)
    ended = run_db(command)
    if typed.utf8() == word {
      expect ended.exit_code == 0 and ask(view).contains(output.shown(word))
    } else {
      expect ended.exit_code == 2 and run_db(view) == before
    }
  })
}

const no_model_given: Text =
  "MODEL: can't contain `=`; the model's name seems to be missing (see --help)"

const no_device_given: Text =
  "DEVICE: can't contain `=`; the device's name seems to be missing (see --help)"

test "a forgotten name isn't taken from the first setting" {
  with_store(() => check_saves_nothing(() => {
    expect_error("approve rpm=1400 mode=auto", 2, no_model_given)
    expect_error("report PX rpm=1400 mode=auto", 2, no_device_given)
  }))
}

type WordPart = Text where it.size <= 4 and it.bytes.all(byte => byte is ' ' | '.'..='~')

test "whatever the settings are, a command that lacks a name is malformed" (
  name: WordPart,
  value: WordPart,
) {
  (start, message) =
    each(("approve", no_model_given), ("report", no_model_given), ("report px", no_device_given))
  with_small_fleet(() => check_saves_nothing(() => {
    expect_error("{start} '{name}={value}' mode=auto", 2, message)
    if start != "report" { expect_error("{start} '{name}={value}'", 2, message) }
  }))
}

test "names with an equals sign that are already saved can be moved, retired and dropped" {
  with_small_fleet(() => {
    add_to_log(:approved(Approval {
      model: "m=1",
      number: 1,
      settings: Map.of_pairs([("a", "1")]),
    }))

    expect run_db("compact").exit_code == 0
    for model in ["px", "m=1"] {
      write_file("reports", "\{\"device\": \"d=1\", \"model\": \"{model}\", \"settings\": \{}}")
      _ = ask("load reports")
    }

    expect ask("matches m=1") == "\"d=1\": \"m=1\" generation 1, distance 1\n"
    for command in [
      "generations m=1",
      "show m=1 1",
      "plan d=1",
      "pin d=1 a=2",
      "unpin d=1 a",
      "protect m=1 ip",
      "unprotect m=1 ip",
      "exceptions m=1",
      "retire m=1 1",
    ] {
      _ = ask(command)
    }

    expect ask("drop m=1") == "\"m=1\" is dropped: 1 generation, 1 device\n"
  })
}

test "a name that isn't UTF-8, which an early build saved, is still shown and retired" {
  latin = system.decode_file_name([0xb0, 'C'])
  with_store(() => {
    add_to_log(:approved(Approval {
      model: latin,
      number: 1,
      settings: Map.of_pairs([("a", "1")]),
    }))

    add_to_log(:reported([Report { device: latin, model: latin, settings: Map() }]))
    expect run_db("compact").exit_code == 0
    for command in ["generations", "matches", "exceptions", "plan"] {
      _ = ask("{command} '{latin}'")
    }

    for command in ["show", "retire"] { _ = ask("{command} '{latin}' 1") }
    expect_error("drop '{latin}'", 2, "MODEL: must be UTF-8 (see --help)")
    expect_error("pin '{latin}' a=1", 2, "DEVICE: must be UTF-8 (see --help)")
  })
}

test "a name that looks like an option follows `--`" {
  with_store(() => {
    _ = ask("approve PX rpm=1400")
    expect_error("report PX -x rpm=1400", 2, "unknown option -x (see --help)")
    expect ask("report PX -- -x rpm=1400") == "-x: PX generation 1, distance 0\n"
    expect ask("plan -- -x") == "-x: PX generation 1, distance 0\n"
  })
}
