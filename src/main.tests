// These tests run the real main on a simulated machine.
import server/scenarios { CommandResult, run_command }

with scenarios

// Runs a scene on a machine that has an empty store in the folder db.
fn with_store(scene: fn()) {
  scenarios.run(main, autostart: false, () => {
    expect run_command("db init").stdout == "the store is ready\n"
    scene()
  })
}

// Runs a command that has to succeed, and returns what it printed.
fn ask(arguments: Str) -> Text {
  ended = run_command("db {arguments}")
  expect ended == CommandResult { stdout: ended.stdout }
  ended.stdout
}

fn expect_error(arguments: Str, exit_code: Int, message: Str) {
  expect run_command("db {arguments}")
    == CommandResult { exit_code, stderr: "baselines: {message}\n" }
}

test "approvals are numbered for each model, and outlast another init" {
  with_store(() => {
    expect ask("approve qx rpm=1") == "qx generation 1 is approved\n"
    expect ask("approve px rpm=1 mode=auto") == "px generation 1 is approved\n"
    expect ask("approve px rpm=2") == "px generation 2 is approved\n"
    _ = ask("init")
    expect ask("generations qx") == "qx generation 1: active, 1 setting\n"
    expect ask("generations") == """
      px generation 1: active, 2 settings
      px generation 2: active, 1 setting
      qx generation 1: active, 1 setting

      """
    expect_error("generations zx", 1, "there's no model zx")
  })
}

test "repeating the newest approval adds nothing, but going back to an older one does" {
  with_store(() => {
    _ = ask("approve px a=1 b=1")
    expect ask("approve px b=1 a=1") == "px generation 1 is approved\n"
    _ = ask("approve px a=2")
    expect ask("approve px a=1 b=1") == "px generation 3 is approved\n"
  })
}

test "malformed settings are refused" {
  with_store(() => {
    expect_error("approve px", 1, "a generation needs at least one setting")
    expect_error("approve px rpm", 2, "expected NAME=VALUE, but got rpm")
    expect_error("approve px =1", 2, "a setting's name can't be empty")
    expect_error("approve px rpm=1 rpm=2", 2, "the setting rpm is given twice")
    expect run_command("db approve '' rpm=1").exit_code == 2
    expect ask("generations") == ""
  })
}

test "only init makes a store" {
  scenarios.run(main, autostart: false, files: [("full/notes", "")], () => {
    expect run_command("{each("missing", "full")} approve px rpm=1") == CommandResult {
      exit_code: 3,
      stderr: "baselines: there's no store in that folder; `init` makes one\n",
    }
  })
}

test "a retired generation keeps its settings and its number" {
  with_store(() => {
    _ = ask("approve px rpm=1 note= 'url=a?b=c'")
    for _ in 0..2 { expect ask("retire px 1") == "px generation 1 is retired\n" }
    expect ask("approve px rpm=1 note= 'url=a?b=c'") == "px generation 2 is approved\n"
    expect ask("show px 1") == """
      px generation 1: retired, 3 settings
        note=""
        rpm=1
        url="a?b=c"

      """
  })
}

test "a generation that doesn't exist can't be retired or shown" {
  with_store(() => {
    _ = ask("approve px rpm=1")
    for command in ["retire", "show"] {
      for number in [0, 2, Int.min_value(), Int.max_value()] {
        expect_error("{command} px {number}", 1, "there's no px generation {number}")
      }

      expect_error("{command} qx 1", 1, "there's no qx generation 1")
    }
  })
}

test "a device's match and plan follow approvals, retirements and its own reports" {
  with_store(() => {
    expect_error("plan well", 1, "well hasn't reported")
    expect ask("report px well rpm=1 mode=auto debug=on") == "well: px has no active generation\n"
    expect_error("plan well", 1, "px has no active generation")

    _ = ask("approve px rpm=1 mode=auto")
    _ = ask("approve px rpm=2 mode=auto limit=9")
    expect ask("matches") == "well: px generation 1, distance 1\n"

    _ = ask("retire px 1")
    expect ask("plan well") == """
      well: px generation 2, distance 3
        remove debug (now on)
        set limit=9 (missing)
        set rpm=2 (now 1)

      """

    _ = ask("report px well rpm=2 mode=auto limit=9")
    expect ask("plan well") == "well: px generation 2, distance 0\n"
  })
}

test "a report with another model moves the device, and says so" {
  with_store(() => {
    _ = ask("approve px rpm=1")
    _ = ask("approve qx rpm=2")
    _ = ask("report px well rpm=1")
    expect ask("report qx well rpm=1")
      == "well: model changed from px to qx\nwell: qx generation 1, distance 1\n"
    expect ask("matches px") == ""
    expect_error("matches zx", 1, "there's no model zx")
  })
}
