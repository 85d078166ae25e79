// Dropping a model.
import system
import server/scenarios { CommandResult }
import ../main {
  ask, check_saves_nothing, expect_error, log_bytes, run_db, with_discontinued, with_store,
}

with scenarios

const three_devices: List<Text> = [
  `{"device": "well-7", "model": "PX", "settings": {"rpm": "1400"}}`,
  `{"device": "dam-2", "model": "PX", "settings": {"rpm": "900"}}`,
  `{"device": "lift-1", "model": "QX", "settings": {"rpm": "700"}}`,
]

const two_reused: List<Text> = [
  `{"device": "well-7", "model": "RX", "settings": {"rpm": "1400"}}`,
  `{"device": "lift-1", "model": "RX", "settings": {"rpm": "700"}}`,
]

test "a discontinued model is dropped with its devices" {
  with_store(() => {
    expect ask("approve PX rpm=1400") == "PX generation 1 is approved\n"
    expect run_db("load -", input: three_devices.join("\n")) == CommandResult {
      stdout: """
        well-7: PX generation 1, distance 0
        dam-2: PX generation 1, distance 1
        lift-1: QX has no active generation

        """,
    }

    expect_error("drop PX", 1, "can't drop PX: generation 1 is active")
    expect ask("retire PX 1") == "PX generation 1 is retired\n"
    expect ask("drop PX") == "PX is dropped: 1 generation, 2 devices\n"
    expect_error("show PX 1", 1, "there's no PX generation 1")
    expect run_db("load -", input: two_reused.join("\n")) == CommandResult {
      stdout: """
        lift-1: model changed from QX to RX
        well-7: RX has no active generation
        lift-1: RX has no active generation

        """,
    }
  })
}

test "a dropped model and its devices are unknown, and the others are as they were" {
  with_discontinued(() => {
    lists = ["generations", "matches", "exceptions"]
    of_qx = lists.map(list => ask("{list} qx"))
    plan = ask("plan dam")
    expect ask("drop px") == "px is dropped: 2 generations, 1 device\n"
    if each(false, true) { _ = ask("compact") }

    expect lists.map(list => ask(list)) == of_qx and ask("plan dam") == plan
    for command in ["generations", "matches", "exceptions", "drop"] {
      expect_error("{command} px", 1, "there's no model px")
    }

    for command in ["show", "retire"] {
      expect_error("{command} px 2", 1, "there's no px generation 2")
    }

    for command in ["protect", "unprotect"] {
      expect_error("{command} px ip", 1, "px has no generation")
    }

    for command in ["plan well", "pin well rpm=1", "unpin well rpm"] {
      expect_error(command, 1, "well hasn't reported")
    }

    expect ask("report qx well rpm=6") == "well: qx generation 1, distance 0\n"
  })
}

test "a dropped model's name starts afresh, but its numbers go on" {
  is_compacted = each(false, true)
  with_discontinued(() => {
    _ = ask("drop px")
    if is_compacted { _ = ask("compact") }
    expect ask("report px well ip=1") == "well: px has no active generation\n"
    expect ask("generations px") == "" and ask("exceptions px") == ""
    expect_error("protect px ip", 1, "px has no generation")
    expect ask("drop px") == "px is dropped: 0 generations, 1 device\n"
    if is_compacted { _ = ask("compact") }

    expect ask("approve px ip=1") == "px generation 3 is approved\n"
    expect ask("report px well ip=1") == "well: px generation 3, distance 0\n"
    if is_compacted { _ = ask("compact") }
    expect ask("generations px") == "px generation 3: active, 1 setting\n"
    expect_error("show px 1", 1, "there's no px generation 1")
    expect_error("protect px ip", 1, "can't protect ip: px generation 3 sets it")

    for command in ["report qx well", "retire px 3"] { _ = ask(command) }
    expect ask("drop px") == "px is dropped: 1 generation, 0 devices\n"
    if is_compacted { _ = ask("compact") }
    expect ask("approve px ip=1") == "px generation 4 is approved\n"
  })
}

test "a model that has only devices can be dropped, and a compaction leaves no trace of it" {
  with_store(() => {
    _ = ask("report 'old px' well rpm=1")
    expect ask("drop 'old px'") == "\"old px\" is dropped: 0 generations, 1 device\n"
    _ = ask("compact")
    expect ask("matches") == "" and not log_bytes().contains("old px")
    expect ask("approve 'old px' rpm=1") == "\"old px\" generation 1 is approved\n"
  })
}

test "a drop that's refused or malformed saves nothing" {
  latin = system.decode_file_name([0xb0, 'C'])
  (command, exit_code, message) = each(
    ("drop 'p x'", 1, `can't drop "p x": generation 2 is active`),
    ("drop zx", 1, "there's no model zx"),
    ("drop mistyped", 1, "there's no model mistyped"),
    ("drop", 2, "too few arguments for MODEL: expected 1 (see --help)"),
    ("drop ''", 2, "MODEL: can't be empty (see --help)"),
    ("drop '{latin}'", 2, "MODEL: must be UTF-8 (see --help)"),
  )
  with_store(() => {
    for rpm in 1..=4 { _ = ask("approve 'p x' rpm={rpm}") }
    for number in [1, 4] { _ = ask("retire 'p x' {number}") }
    for model in ["mistyped", "'p x'"] { _ = ask("report {model} well") }
    check_saves_nothing(() => expect_error(command, exit_code, message))
  })
}

test "a dropped model that's approved again lists and matches only its new generations" {
  with_store(() => {
    expect ask("approve PX rpm=1400 mode=auto") == "PX generation 1 is approved\n"
    expect ask("retire PX 1") == "PX generation 1 is retired\n"
    expect ask("drop PX") == "PX is dropped: 1 generation, 0 devices\n"
    expect ask("approve PX rpm=1400") == "PX generation 2 is approved\n"
    expect ask("approve PX rpm=1400 mode=auto note=") == "PX generation 3 is approved\n"
    expect ask("report PX -- '-north dam' rpm=1400 mode=auto")
      == "\"-north dam\": PX generation 3, distance 1\n"
    expect ask("generations")
      == "PX generation 2: active, 1 setting\nPX generation 3: active, 3 settings\n"
  })
}
