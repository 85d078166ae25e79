// Telling logs that were lost from a store that's new or rightly empty.
import server/scenarios { CommandResult, power_loss, remove_file, run_command, write_file }
import ../main { ask, check_saves_nothing, run_db, store_files, with_machine, with_store }
import ./compaction { small_compaction_bytes }

with scenarios

// A log begins with a line of the library's own, and each record is another line. Every line has a
// newline before it and one after. The last may be a mark that the log was closed.
const first_line_bytes = 15

// What an accident, or a copy that didn't finish, leaves of a file.
pub type Left =
  | nothing
  | bytes(Size)    // its first bytes
  | records(Size)  // a log's first line and its first records, with no end mark
  | whole

fn first_records(log: [u8], count: Size) -> [u8] {
  var end = first_line_bytes
  for _ in 0..count { end += log[end + 1..].find_or_end('\n') + 2 }
  log[..end]
}

// Replaces the store's files with what's left of those in `sound`.
pub fn leave(sound: Map<Text, List<u8>>, log_0: Left, log_1: Left, log_end: Left) {
  for path, _ in store_files() { remove_file(path) }
  for (path, left) in [("db/log.0", log_0), ("db/log.1", log_1), ("db/log.end", log_end)] {
    match left {
      :nothing => {}
      :bytes(size) => write_file(path, sound[path].first_items(size))
      :records(count) => write_file(path, first_records(sound[path], count))
      :whole => write_file(path, sound[path])
    }
  }
}

// Each ends with px's generation 1 in a different place: a record of the first log, a snapshot in
// either log, or just the number that a snapshot keeps of a dropped model.
pub table History | commands: Str                                   | is_in_log_0: Bool {
  uncompacted     | "approve px a=1,approve px a=2"                 | true
  compacted       | "approve px a=1,compact"                        | false
  compacted_twice | "approve px a=1,compact,compact,approve px a=2" | true
  dropped         | "approve px a=1,retire px 1,drop px,compact"    | false
}

pub fn expect_unusable(arguments: Str) {
  check_saves_nothing(() => {
    ended = run_db(arguments)
    expect ended.exit_code == 3 and ended.stdout == ""
  })
}

test "only init makes a store" {
  with_machine(files: [("full/notes", "")], () => {
    expect run_command("{each("missing", "full")} approve px rpm=1") == CommandResult {
      exit_code: 3,
      stderr: "baselines: there's no store in that folder; `init` makes one\n",
    }
  })
}

test "a store that lost its logs doesn't pass for a new one" {
  with_store(() => {
    _ = ask("approve PX rpm=1400")
    sound = store_files()
    match each("emptied", "one short and one gone", "copied with no room") {
      "emptied" => leave(sound, :bytes(0), :bytes(0), :whole)
      "one short and one gone" => leave(sound, :bytes(first_line_bytes), :nothing, :whole)
      else => leave(sound, :bytes(0), :bytes(0), :bytes(0))
    }

    for command in ["matches", "approve PX rpm=900", "load -", "drop PX", "compact", "init"] {
      expect_unusable(command)
    }
  })
}

test "however the logs are cut, a folder that has a log.end never gives out generation 1 again" {
  set_time_limit(120s)
  history = each(History.all)

  // An unfinished `init` can leave one byte more than the first line, but not two.
  spare: Left = each(
    :nothing,
    :bytes(0),
    :bytes(1),
    :bytes(first_line_bytes + 1),
    :bytes(first_line_bytes + 2),
    :whole,
  )
  log_end: Left = each(:bytes(0), :bytes(5), :whole)
  with_store(() => {
    for command in history.commands.split(',') { _ = ask(command) }
    sound = store_files()
    live_log = sound[if history.is_in_log_0 { "db/log.0" } else { "db/log.1" }]
    for size in -1..=live_log.find_or_end(0) {
      live: Left = if size < 0 { :nothing } else { :bytes(size) }
      if history.is_in_log_0 {
        leave(sound, live, spare, log_end)
      } else {
        leave(sound, spare, live, log_end)
      }

      before = store_files()
      ended = run_db("approve px a=new")
      if ended.exit_code == 0 {
        expect not ended.stdout.contains("generation 1")
      } else {
        expect ended.exit_code == 3 and ended.stdout == "" and store_files() == before
        if live != :nothing or spare != :nothing { expect_unusable("init") }
      }
    }
  })
}

test "a copy that ended inside the first record doesn't pass for a new store" {
  with_store(() => {
    _ = ask("approve px rpm=1400")
    leave(store_files(), :bytes(first_line_bytes + 25), :nothing, :nothing)
    for command in ["approve px rpm=900", "init"] { expect_unusable(command) }
  })
}

test "only init starts a store from the logs that an unfinished init leaves" {
  (log_0, log_1): (Left, Left) = each(
    (:bytes(0), :nothing),
    (:nothing, :bytes(0)),
    (:bytes(0), :bytes(0)),
    (:bytes(1), :bytes(0)),
    (:bytes(first_line_bytes - 1), :bytes(1)),
    (:whole, :nothing),
  )
  with_store(() => {
    leave(store_files(), log_0, log_1, :nothing)
    for command in ["matches", "approve px rpm=1", "compact"] { expect_unusable(command) }
    expect run_db("init").exit_code == 0
    expect ask("approve px rpm=1") == "px generation 1 is approved\n"
  })
}

test "an init that was cut off can be run again" {
  with_machine(() => {
    simulate(() => { _ = run_db("init") })
    expect run_db("init").exit_code == 0
    expect ask("approve px rpm=1") == "px generation 1 is approved\n"
    power_loss()
    expect ask("generations") == "px generation 1: active, 1 setting\n"
  })
}

test "a store that never held anything opens after init, whatever was cut off" {
  set_time_limit(120s)
  start = each("no folder", "a log.end and no logs", "an empty store")
  with_store(() => {
    if start == "a log.end and no logs" {
      _ = ask("approve px rpm=lost")
      leave(store_files(), :nothing, :nothing, :whole)
    }

    folder = if start == "no folder" { "new" } else { "db" }
    simulate(() => {
      for command in ["init", "compact", "compact"] { _ = run_command("{folder} {command}") }
    })

    if each(false, true) { power_loss() }
    expect run_command("{folder} init").exit_code == 0
    expect run_command("{folder} approve px rpm=1").stdout == "px generation 1 is approved\n"
  })
}

test "a store whose first change was cut off opens without another init" {
  set_time_limit(120s)
  compaction_bytes = each(1, small_compaction_bytes)
  with_store(compaction_bytes, () => {
    simulate(() => { _ = run_db("approve px rpm=1") })
    power_loss()
    expect run_db("approve px rpm=1").stdout == "px generation 1 is approved\n"
  })
}

test "a store that's empty because everything was dropped opens, whatever was cut off" {
  set_time_limit(120s)
  with_store(() => {
    for command in ["report px well", "drop px"] { _ = ask(command) }
    simulate(() => {
      for _ in 0..2 { _ = run_db("compact") }
    })

    if each(false, true) { power_loss() }
    expect run_db("approve px rpm=1").stdout == "px generation 1 is approved\n"
  })
}
