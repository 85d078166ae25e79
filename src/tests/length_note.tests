// log.end, the note of the log's length, and the warning that it's missing.
import server/scenarios { CommandResult, power_loss, write_file }
import ../main { ask, run_db, run_quietly, store_files, with_store }
import ../plain
import ./lost_logs { History, Left, expect_unusable, leave }

with scenarios

const note_warning: Text = "baselines: log.end is missing or empty, so the last changes may be missing, and their numbers may be given out again\n"

test "a copy that lacks log.end warns that generations may be missing" {
  with_store(() => {
    for rpm in [1400, 1500] { _ = ask("approve PX rpm={rpm}") }
    leave(store_files(), :records(1), :nothing, :nothing)
    expect run_db("generations")
      == CommandResult { stdout: "PX generation 1: active, 1 setting\n", stderr: note_warning }
  })
}

test "without log.end, any command warns once, and otherwise does what it would have" (
  request: plain.Request,
) {
  set_time_limit(120s)
  history = each(History.all)
  log_end: Left = each(:nothing, :bytes(0))
  with_store(() => {
    for command in history.commands.split(',') { _ = ask(command) }
    sound = store_files()
    usual = run_quietly(request.arguments(), request.input())

    // A command that's turned down for its input alone doesn't look at the log.
    is_log_read = usual.exit_code != 2 and not usual.stderr.contains("at least one setting")
    warning = if is_log_read { note_warning } else { "" }
    leave(sound, :whole, :whole, log_end)
    expect run_quietly(request.arguments(), request.input())
      == CommandResult { ..usual, stderr: warning + usual.stderr }
    if is_log_read { _ = ask("generations") }
  })
}

test "a cut log without log.end warns once, even if its records come to nothing" {
  with_store(() => {
    for command in ["report PX a", "drop PX"] { _ = ask(command) }
    leave(store_files(), :records(2), :whole, :nothing)
    expect run_quietly("matches") == CommandResult { stderr: note_warning }
    expect ask("matches") == ""
  })
}

test "load takes odd names and settings, and they outlast an emptied log.end" {
  with_store(() => {
    write_file(
      "reports",
      `{"device": "CN=lift-1", "model": "PX", "settings": {"a=b": "c", "note": "ok\u0000"}}`,
    )
    answer = "\"CN=lift-1\": PX has no active generation\n"
    expect ask("load reports") == answer
    write_file("db/log.end", "")
    expect run_db("matches") == CommandResult { stdout: answer, stderr: note_warning }
  })
}

test "a log with no records needs no log.end" {
  with_store(() => {
    for command in ["report px well", "drop px", "compact"] { _ = ask(command) }
    leave(store_files(), :whole, :whole, each(:nothing, :bytes(0)))
    expect ask("matches") == ""
  })
}

test "a first change that compacts the log leaves a log.end, which outlasts a power cut" {
  with_store(compaction_bytes: 1, () => {
    expect run_db("approve px rpm=1").exit_code == 0
    power_loss()
    expect ask("generations") == "px generation 1: active, 1 setting\n"

    leave(store_files(), :bytes(0), :bytes(0), :whole)
    expect_unusable("init")
  })
}
