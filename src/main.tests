// These tests run the real main on a simulated machine.
import bytes
import server/scenarios { CommandResult, main_host, power_loss, read_file_bytes, run_command }
import storage/events { Event }
import ./plain { PlainStore, Reading }

with scenarios

// Runs a scene on a machine that has the program, but no store. The log is compacted once it has
// grown by `compaction_bytes`, or without that, at the size that the real program uses.
pub fn with_machine(compaction_bytes: Int? = none, files: [(Str, [u8])] = [], scene: fn()) {
  if compaction_bytes is some(size) {
    scenarios.run(() => run_command_line(size), autostart: false, files: files, scene)
  } else {
    scenarios.run(main, autostart: false, files: files, scene)
  }
}

// Runs a scene on a machine that has an empty store in the folder db.
pub fn with_store(compaction_bytes: Int? = none, scene: fn()) {
  with_machine(compaction_bytes, () => {
    ended = run_db("init")
    expect ended.exit_code == 0 and ended.stdout == "the store is ready\n"
    scene()
  })
}

// A store with two generations, and a device that's nearest to the first.
pub fn with_small_fleet(scene: fn()) {
  with_store(() => {
    _ = ask("approve px rpm=1 mode=auto")
    _ = ask("approve px rpm=2 mode=off")
    _ = ask("report px well rpm=3 mode=auto")
    scene()
  })
}

// The small fleet, with two patterns and two pins.
pub fn with_exceptions(scene: fn()) {
  with_small_fleet(() => {
    _ = ask("protect px ip 'cal.*'")
    _ = ask("pin well rpm=7 limit=9")
    scene()
  })
}

// A store where px is ready to be dropped, and qx has a device that used to be a px.
pub fn with_discontinued(scene: fn()) {
  with_exceptions(() => {
    for command in [
      "retire px 1",
      "retire px 2",
      "report px dam rpm=5",
      "approve qx rpm=6",
      "report qx dam rpm=5",
      "protect qx ip",
      "pin dam level=1",
    ] {
      _ = ask(command)
    }

    scene()
  })
}

// Runs a command on the store in db. No helper's `arguments` include that folder.
pub fn run_db(arguments: Str, input: Str = "") -> CommandResult {
  run_command("db {arguments}", input)
}

// Runs a command that has to succeed, and returns what it printed.
pub fn ask(arguments: Str) -> Text {
  ended = run_db(arguments)
  expect ended == CommandResult { stdout: ended.stdout }
  ended.stdout
}

pub fn expect_error(arguments: Str, exit_code: Int, message: Str) {
  expect run_db(arguments) == CommandResult { exit_code, stderr: "baselines: {message}\n" }
}

// Leaves out the log's notes that it's being rewritten, which the plain version knows nothing of.
pub fn run_quietly(arguments: Str, input: Str = "") -> CommandResult {
  ended = run_db(arguments, input)
  errors = ended.stderr.lines().filter(
    line => not line.starts_with("journal: started rewriting")
      and not line.starts_with("journal: the log was rewritten")
  )
  CommandResult { ..ended, stderr: errors.map(line => "{line}\n").join("") }
}

// Commands that between them print the state of the stores above.
pub const views: List<Text> = ["generations", "matches", "plan well", "exceptions"]

// The exit code and the output of each of the `views`.
pub fn all_views() -> List<(Int, Text)> {
  views.map(view => {
    ended = run_db(view)
    (ended.exit_code, ended.stdout)
  })
}

// Every file in the store's folder, with its bytes.
pub fn store_files() -> Map<Text, List<u8>> {
  main_host().edit_disk(disk => disk.files.filter((path, _) => path.starts_with("db/")))
}

// Fails the test if the commands change any of the store's files.
pub fn check_saves_nothing(commands: fn()) {
  before = store_files()
  commands()
  expect store_files() == before
}

// Both of the log's files, to see what a compaction has freed.
pub fn log_bytes() -> List<u8> {
  ["db/log.0", "db/log.1"]
    .map(path => read_file_bytes(path) else panic("a log has two files"))
    .join([])
}

// Adds an event to the log without a command's checks, as an earlier build might have.
pub fn add_to_log(event: Event) {
  main_host().run_function(() => {
    var log = wal.open_blocking("db", "log", _ => true) catch e { panic("{e}") }
    log.append(bytes.encode(event)) catch e { panic("{e}") }
    wal.ended(log)
  })
}

type Move = run(plain.Request) | power_cut
type Moves = List<Move> where it.size <= 25

fn check_against_plain(moves: [Move]) {
  var expected = PlainStore.new()
  for move in moves {
    match move {
      :run(request) =>
        expect run_quietly(request.arguments(), request.input()) == expected.run(request)
      :power_cut => {
        power_loss()
        _ = run_db("generations")  // The recovery may log what it did.
      }
    }

    for question in expected.questions() {
      expect run_quietly(question.arguments()) == expected.answer(question)
    }
  }
}

test "any series of commands agrees with a plain version" (moves: Moves) {
  set_time_limit(120s)
  with_store(() => check_against_plain(moves))
}

test "any series of commands agrees with a plain version, though the log keeps being compacted" (
  moves: Moves,
) {
  set_time_limit(120s)
  with_store(compaction_bytes: 1, () => check_against_plain(moves))
}

// From an empty store, most patterns and pins are refused for want of a generation or a device.
const settled_fleet: List<Move> = [
  :run(:approve(:px, [:low, :unset, :unset])),
  :run(:approve(:qx, [:unset, :high, :unset])),
  :run(:load([
    Reading { site: :dam, pump: :px, config: [:high, :high, :high] },
    Reading { site: :weir, pump: :px, config: [:low, :unset, :low] },
    Reading { site: :well, pump: :qx, config: [:low, :low, :low] },
  ])),
  :run(:protect(:px, [:from_ab])),
  :run(:pin(:dam, [:high, :low, :unset])),
]

test "any series of commands on a fleet with exceptions agrees with a plain version" (
  moves: Moves,
) {
  set_time_limit(120s)
  with_store(() => check_against_plain(settled_fleet + moves))
}

// Random series seldom retire all of a model's generations and then drop it.
test "any series of commands after a drop agrees with a plain version" (moves: Moves) {
  set_time_limit(120s)
  dropping: List<Move> = [:run(:retire(:px, 1)), :run(:drop(:px))]
  half = moves.size / 2
  series = settled_fleet + dropping + moves[..half] + [:run(:compact)] + moves[half..]
  with_store(() => check_against_plain(series))
}

// Random series seldom have many generations, or a load that mixes new, moved and settled devices.
test "a long series with a mixed load agrees with a plain version" {
  var moves = List<Move>()
  for a in [plain.Value.low, :high] {
    for b in plain.Value.all { moves.push(:run(:approve(:px, [a, b, :low]))) }
  }

  moves.append([
    :run(:report(Reading { site: :well, pump: :qx, config: [:low, :low, :low] })),
    :run(:report(Reading { site: :weir, pump: :px, config: [:unset, :unset, :unset] })),
    :run(:retire(:px, 2)),
    :run(:load([
      Reading { site: :dam, pump: :px, config: [:high, :high, :high] },
      Reading { site: :weir, pump: :px, config: [:high, :unset, :low] },
      Reading { site: :well, pump: :px, config: [:low, :low, :low] },
    ])),
    :run(:load([])),
    :run(:compact),
    :power_cut,
    :run(:approve(:px, [:low, :low, :low])),
  ])
  with_store(() => check_against_plain(moves))
}
