// The helpers that the tests in src/tests share. Those tests run the real main on a simulated
// machine, and each file there has one subject.
import bytes
import server/scenarios { CommandResult, main_host, read_file_bytes, run_command }
import storage/events { Event }

// Runs a scene on a machine that has the program, but no store. The log is compacted once it has
// grown by `compaction_bytes`, or without that, at the size that the real program uses.
pub fn with_machine(compaction_bytes: Int? = none, files: [(Str, [u8])] = [], scene: fn()) {
  if compaction_bytes is some(size) {
    scenarios.run(() => run_command_line(size), autostart: false, files: files, scene)
  } else {
    scenarios.run(main, autostart: false, files: files, scene)
  }
}

// Runs a scene on a machine that has an empty store in the folder db.
pub fn with_store(compaction_bytes: Int? = none, scene: fn()) {
  with_machine(compaction_bytes, () => {
    ended = run_db("init")
    expect ended.exit_code == 0 and ended.stdout == "the store is ready\n"
    scene()
  })
}

// A store with two generations, and a device that's nearest to the first.
pub fn with_small_fleet(scene: fn()) {
  with_store(() => {
    _ = ask("approve px rpm=1 mode=auto")
    _ = ask("approve px rpm=2 mode=off")
    _ = ask("report px well rpm=3 mode=auto")
    scene()
  })
}

// The small fleet, with two patterns and two pins.
pub fn with_exceptions(scene: fn()) {
  with_small_fleet(() => {
    _ = ask("protect px ip 'cal.*'")
    _ = ask("pin well rpm=7 limit=9")
    scene()
  })
}

// A store where px is ready to be dropped, and qx has a device that used to be a px.
pub fn with_discontinued(scene: fn()) {
  with_exceptions(() => {
    for command in [
      "retire px 1",
      "retire px 2",
      "report px dam rpm=5",
      "approve qx rpm=6",
      "report qx dam rpm=5",
      "protect qx ip",
      "pin dam level=1",
    ] {
      _ = ask(command)
    }

    scene()
  })
}

// Runs a command on the store in db. No helper's `arguments` include that folder.
pub fn run_db(arguments: Str, input: Str = "") -> CommandResult {
  run_command("db {arguments}", input)
}

// Runs a command that has to succeed, and returns what it printed.
pub fn ask(arguments: Str) -> Text {
  ended = run_db(arguments)
  expect ended == CommandResult { stdout: ended.stdout }
  ended.stdout
}

pub fn expect_error(arguments: Str, exit_code: Int, message: Str) {
  expect run_db(arguments) == CommandResult { exit_code, stderr: "baselines: {message}\n" }
}

// Like `run_db`, but leaves out the log's reports that it's being rewritten.
pub fn run_quietly(arguments: Str, input: Str = "") -> CommandResult {
  ended = run_db(arguments, input)
  errors = ended.stderr.lines().filter(
    line => not line.starts_with("journal: started rewriting")
      and not line.starts_with("journal: the log was rewritten")
  )
  CommandResult { ..ended, stderr: errors.map(line => "{line}\n").join("") }
}

// Commands that between them print the state of the stores above.
pub const views: List<Text> = ["generations", "matches", "plan well", "exceptions"]

// The exit code and the output of each of the `views`.
pub fn all_views() -> List<(Int, Text)> {
  views.map(view => {
    ended = run_db(view)
    (ended.exit_code, ended.stdout)
  })
}

// Every file in the store's folder, with its bytes.
pub fn store_files() -> Map<Text, List<u8>> {
  main_host().edit_disk(disk => disk.files.filter((path, _) => path.starts_with("db/")))
}

// Fails the test if the commands change any of the store's files.
pub fn check_saves_nothing(commands: fn()) {
  before = store_files()
  commands()
  expect store_files() == before
}

// Both of the log's files, to see what a compaction has freed.
pub fn log_bytes() -> List<u8> {
  ["db/log.0", "db/log.1"]
    .map(path => read_file_bytes(path) else panic("a log has two files"))
    .join([])
}

// Adds an event to the log without a command's checks, as an earlier build might have.
pub fn add_to_log(event: Event) {
  main_host().run_function(() => {
    var log = wal.open_blocking("db", "log", _ => true) catch e { panic("{e}") }
    log.append(bytes.encode(event)) catch e { panic("{e}") }
    wal.ended(log)
  })
}
