// These tests run the real main on a simulated machine.
import bytes
import server/scenarios {
  CommandResult, main_host, power_loss, read_file_bytes, remove_file, run_command, write_file,
}
import storage/events { Event }
import ./plain { PlainStore, Reading }
import ./tests/compaction { small_compaction_bytes }

with scenarios

// Runs a scene on a machine that has the program, but no store. The log is compacted once it has
// grown by `compaction_bytes`, or without that, at the size that the real program uses.
fn with_machine(compaction_bytes: Int? = none, files: [(Str, [u8])] = [], scene: fn()) {
  if compaction_bytes is some(size) {
    scenarios.run(() => run_command_line(size), autostart: false, files: files, scene)
  } else {
    scenarios.run(main, autostart: false, files: files, scene)
  }
}

// Runs a scene on a machine that has an empty store in the folder db.
pub fn with_store(compaction_bytes: Int? = none, scene: fn()) {
  with_machine(compaction_bytes, () => {
    ended = run_db("init")
    expect ended.exit_code == 0 and ended.stdout == "the store is ready\n"
    scene()
  })
}

// A store with two generations, and a device that's nearest to the first.
pub fn with_small_fleet(scene: fn()) {
  with_store(() => {
    _ = ask("approve px rpm=1 mode=auto")
    _ = ask("approve px rpm=2 mode=off")
    _ = ask("report px well rpm=3 mode=auto")
    scene()
  })
}

// The small fleet, with two patterns and two pins.
pub fn with_exceptions(scene: fn()) {
  with_small_fleet(() => {
    _ = ask("protect px ip 'cal.*'")
    _ = ask("pin well rpm=7 limit=9")
    scene()
  })
}

// A store where px is ready to be dropped, and qx has a device that used to be a px.
pub fn with_discontinued(scene: fn()) {
  with_exceptions(() => {
    for command in [
      "retire px 1",
      "retire px 2",
      "report px dam rpm=5",
      "approve qx rpm=6",
      "report qx dam rpm=5",
      "protect qx ip",
      "pin dam level=1",
    ] {
      _ = ask(command)
    }

    scene()
  })
}

// Runs a command on the store in db. No helper's `arguments` include that folder.
pub fn run_db(arguments: Str, input: Str = "") -> CommandResult {
  run_command("db {arguments}", input)
}

// Runs a command that has to succeed, and returns what it printed.
pub fn ask(arguments: Str) -> Text {
  ended = run_db(arguments)
  expect ended == CommandResult { stdout: ended.stdout }
  ended.stdout
}

pub fn expect_error(arguments: Str, exit_code: Int, message: Str) {
  expect run_db(arguments) == CommandResult { exit_code, stderr: "baselines: {message}\n" }
}

// Leaves out the log's notes that it's being rewritten, which the plain version knows nothing of.
pub fn run_quietly(arguments: Str, input: Str = "") -> CommandResult {
  ended = run_db(arguments, input)
  errors = ended.stderr.lines().filter(
    line => not line.starts_with("journal: started rewriting")
      and not line.starts_with("journal: the log was rewritten")
  )
  CommandResult { ..ended, stderr: errors.map(line => "{line}\n").join("") }
}

// Commands that between them print the state of the stores above.
pub const views: List<Text> = ["generations", "matches", "plan well", "exceptions"]

// The exit code and the output of each of the `views`.
pub fn all_views() -> List<(Int, Text)> {
  views.map(view => {
    ended = run_db(view)
    (ended.exit_code, ended.stdout)
  })
}

// Every file in the store's folder, with its bytes.
pub fn store_files() -> Map<Text, List<u8>> {
  main_host().edit_disk(disk => disk.files.filter((path, _) => path.starts_with("db/")))
}

// Fails the test if the commands change any of the store's files.
pub fn check_saves_nothing(commands: fn()) {
  before = store_files()
  commands()
  expect store_files() == before
}

// Both of the log's files, to see what a compaction has freed.
pub fn log_bytes() -> List<u8> {
  ["db/log.0", "db/log.1"]
    .map(path => read_file_bytes(path) else panic("a log has two files"))
    .join([])
}

// Adds an event to the log without a command's checks, as an earlier build might have.
pub fn add_to_log(event: Event) {
  main_host().run_function(() => {
    var log = wal.open_blocking("db", "log", _ => true) catch e { panic("{e}") }
    log.append(bytes.encode(event)) catch e { panic("{e}") }
    wal.ended(log)
  })
}

test "only init makes a store" {
  with_machine(files: [("full/notes", "")], () => {
    expect run_command("{each("missing", "full")} approve px rpm=1") == CommandResult {
      exit_code: 3,
      stderr: "baselines: there's no store in that folder; `init` makes one\n",
    }
  })
}

test "an init that was cut off can be run again" {
  with_machine(() => {
    simulate(() => { _ = run_db("init") })
    expect run_db("init").exit_code == 0
    expect ask("approve px rpm=1") == "px generation 1 is approved\n"
    power_loss()
    expect ask("generations") == "px generation 1: active, 1 setting\n"
  })
}

// A log begins with a line of the library's own, and each record is another line. Every line has a
// newline before it and one after. The last may be a mark that the log was closed.
const first_line_bytes = 15

// What an accident, or a copy that didn't finish, leaves of a file.
pub type Left =
  | nothing
  | bytes(Size)    // its first bytes
  | records(Size)  // a log's first line and its first records, with no end mark
  | whole

fn first_records(log: [u8], count: Size) -> [u8] {
  var end = first_line_bytes
  for _ in 0..count { end += log[end + 1..].find_or_end('\n') + 2 }
  log[..end]
}

// Replaces the store's files with what's left of those in `sound`.
pub fn leave(sound: Map<Text, List<u8>>, log_0: Left, log_1: Left, log_end: Left) {
  for path, _ in store_files() { remove_file(path) }
  for (path, left) in [("db/log.0", log_0), ("db/log.1", log_1), ("db/log.end", log_end)] {
    match left {
      :nothing => {}
      :bytes(size) => write_file(path, sound[path].first_items(size))
      :records(count) => write_file(path, first_records(sound[path], count))
      :whole => write_file(path, sound[path])
    }
  }
}

pub fn expect_unusable(arguments: Str) {
  check_saves_nothing(() => {
    ended = run_db(arguments)
    expect ended.exit_code == 3 and ended.stdout == ""
  })
}

test "a store that lost its logs doesn't pass for a new one" {
  with_store(() => {
    _ = ask("approve PX rpm=1400")
    sound = store_files()
    match each("emptied", "one short and one gone", "copied with no room") {
      "emptied" => leave(sound, :bytes(0), :bytes(0), :whole)
      "one short and one gone" => leave(sound, :bytes(first_line_bytes), :nothing, :whole)
      else => leave(sound, :bytes(0), :bytes(0), :bytes(0))
    }

    for command in ["matches", "approve PX rpm=900", "load -", "drop PX", "compact", "init"] {
      expect_unusable(command)
    }
  })
}

// Each ends with px's generation 1 in a different place: a record of the first log, a snapshot in
// either log, or just the number that a snapshot keeps of a dropped model.
pub table History | commands: Str                                   | is_in_log_0: Bool {
  uncompacted     | "approve px a=1,approve px a=2"                 | true
  compacted       | "approve px a=1,compact"                        | false
  compacted_twice | "approve px a=1,compact,compact,approve px a=2" | true
  dropped         | "approve px a=1,retire px 1,drop px,compact"    | false
}

test "however the logs are cut, a folder that has a log.end never gives out generation 1 again" {
  set_time_limit(120s)
  history = each(History.all)

  // An unfinished `init` can leave one byte more than the first line, but not two.
  spare: Left = each(
    :nothing,
    :bytes(0),
    :bytes(1),
    :bytes(first_line_bytes + 1),
    :bytes(first_line_bytes + 2),
    :whole,
  )
  log_end: Left = each(:bytes(0), :bytes(5), :whole)
  with_store(() => {
    for command in history.commands.split(',') { _ = ask(command) }
    sound = store_files()
    live_log = sound[if history.is_in_log_0 { "db/log.0" } else { "db/log.1" }]
    for size in -1..=live_log.find_or_end(0) {
      live: Left = if size < 0 { :nothing } else { :bytes(size) }
      if history.is_in_log_0 {
        leave(sound, live, spare, log_end)
      } else {
        leave(sound, spare, live, log_end)
      }

      before = store_files()
      ended = run_db("approve px a=new")
      if ended.exit_code == 0 {
        expect not ended.stdout.contains("generation 1")
      } else {
        expect ended.exit_code == 3 and ended.stdout == "" and store_files() == before
        if live != :nothing or spare != :nothing { expect_unusable("init") }
      }
    }
  })
}

test "only init starts a store from the logs that an unfinished init leaves" {
  (log_0, log_1): (Left, Left) = each(
    (:bytes(0), :nothing),
    (:nothing, :bytes(0)),
    (:bytes(0), :bytes(0)),
    (:bytes(1), :bytes(0)),
    (:bytes(first_line_bytes - 1), :bytes(1)),
    (:whole, :nothing),
  )
  with_store(() => {
    leave(store_files(), log_0, log_1, :nothing)
    for command in ["matches", "approve px rpm=1", "compact"] { expect_unusable(command) }
    expect run_db("init").exit_code == 0
    expect ask("approve px rpm=1") == "px generation 1 is approved\n"
  })
}

test "a copy that ended inside the first record doesn't pass for a new store" {
  with_store(() => {
    _ = ask("approve px rpm=1400")
    leave(store_files(), :bytes(first_line_bytes + 25), :nothing, :nothing)
    for command in ["approve px rpm=900", "init"] { expect_unusable(command) }
  })
}

test "a store that never held anything opens after init, whatever was cut off" {
  set_time_limit(120s)
  start = each("no folder", "a log.end and no logs", "an empty store")
  with_store(() => {
    if start == "a log.end and no logs" {
      _ = ask("approve px rpm=lost")
      leave(store_files(), :nothing, :nothing, :whole)
    }

    folder = if start == "no folder" { "new" } else { "db" }
    simulate(() => {
      for command in ["init", "compact", "compact"] { _ = run_command("{folder} {command}") }
    })

    if each(false, true) { power_loss() }
    expect run_command("{folder} init").exit_code == 0
    expect run_command("{folder} approve px rpm=1").stdout == "px generation 1 is approved\n"
  })
}

test "a store whose first change was cut off opens without another init" {
  set_time_limit(120s)
  compaction_bytes = each(1, small_compaction_bytes)
  with_store(compaction_bytes, () => {
    simulate(() => { _ = run_db("approve px rpm=1") })
    power_loss()
    expect run_db("approve px rpm=1").stdout == "px generation 1 is approved\n"
  })
}

test "a store that's empty because everything was dropped opens, whatever was cut off" {
  set_time_limit(120s)
  with_store(() => {
    for command in ["report px well", "drop px"] { _ = ask(command) }
    simulate(() => {
      for _ in 0..2 { _ = run_db("compact") }
    })

    if each(false, true) { power_loss() }
    expect run_db("approve px rpm=1").stdout == "px generation 1 is approved\n"
  })
}

type Move = run(plain.Request) | power_cut
type Moves = List<Move> where it.size <= 25

fn check_against_plain(moves: [Move]) {
  var expected = PlainStore.new()
  for move in moves {
    match move {
      :run(request) =>
        expect run_quietly(request.arguments(), request.input()) == expected.run(request)
      :power_cut => {
        power_loss()
        _ = run_db("generations")  // The recovery may log what it did.
      }
    }

    for question in expected.questions() {
      expect run_quietly(question.arguments()) == expected.answer(question)
    }
  }
}

test "any series of commands agrees with a plain version" (moves: Moves) {
  set_time_limit(120s)
  with_store(() => check_against_plain(moves))
}

test "any series of commands agrees with a plain version, though the log keeps being compacted" (
  moves: Moves,
) {
  set_time_limit(120s)
  with_store(compaction_bytes: 1, () => check_against_plain(moves))
}

// From an empty store, most patterns and pins are refused for want of a generation or a device.
const settled_fleet: List<Move> = [
  :run(:approve(:px, [:low, :unset, :unset])),
  :run(:approve(:qx, [:unset, :high, :unset])),
  :run(:load([
    Reading { site: :dam, pump: :px, config: [:high, :high, :high] },
    Reading { site: :weir, pump: :px, config: [:low, :unset, :low] },
    Reading { site: :well, pump: :qx, config: [:low, :low, :low] },
  ])),
  :run(:protect(:px, [:from_ab])),
  :run(:pin(:dam, [:high, :low, :unset])),
]

test "any series of commands on a fleet with exceptions agrees with a plain version" (
  moves: Moves,
) {
  set_time_limit(120s)
  with_store(() => check_against_plain(settled_fleet + moves))
}

// Random series seldom retire all of a model's generations and then drop it.
test "any series of commands after a drop agrees with a plain version" (moves: Moves) {
  set_time_limit(120s)
  dropping: List<Move> = [:run(:retire(:px, 1)), :run(:drop(:px))]
  half = moves.size / 2
  series = settled_fleet + dropping + moves[..half] + [:run(:compact)] + moves[half..]
  with_store(() => check_against_plain(series))
}

// Random series seldom have many generations, or a load that mixes new, moved and settled devices.
test "a long series with a mixed load agrees with a plain version" {
  var moves = List<Move>()
  for a in [plain.Value.low, :high] {
    for b in plain.Value.all { moves.push(:run(:approve(:px, [a, b, :low]))) }
  }

  moves.append([
    :run(:report(Reading { site: :well, pump: :qx, config: [:low, :low, :low] })),
    :run(:report(Reading { site: :weir, pump: :px, config: [:unset, :unset, :unset] })),
    :run(:retire(:px, 2)),
    :run(:load([
      Reading { site: :dam, pump: :px, config: [:high, :high, :high] },
      Reading { site: :weir, pump: :px, config: [:high, :unset, :low] },
      Reading { site: :well, pump: :px, config: [:low, :low, :low] },
    ])),
    :run(:load([])),
    :run(:compact),
    :power_cut,
    :run(:approve(:px, [:low, :low, :low])),
  ])
  with_store(() => check_against_plain(moves))
}
