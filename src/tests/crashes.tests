// Kills, power cuts and failing disks.
import server/scenarios { check_all_or_nothing, main_host, power_loss, set_disk_fault }
import ../main {
  all_views, ask, expect_error, run_db, views, with_discontinued, with_exceptions, with_small_fleet,
}
import ./compaction { growing, long_name, with_compacting_drop, with_compaction_near }
import ./load { two_reports }

with scenarios

// Some commands to try on the small fleet, of which only `plan` just reads. Those that need more
// have tests of their own: `load` needs input, `drop` a retired model, and `exception_changes`
// patterns and pins.
pub table Action | arguments: Str {
  approve        | "approve px rpm=3 mode=auto"
  approve_other  | "approve px rpm=4 mode=auto"
  retire         | "retire px 1"
  report         | "report px well rpm=2"
  compact        | "compact"
  plan           | "plan well"
}

const exception_changes: List<Text> = [
  "protect px gateway 'net.*'",
  "unprotect px ip 'cal.*'",
  "pin well rpm=8 level=1",
  "unpin well rpm limit",
  "report qx well",
]

// Tries a kill, a power cut and a failing disk at each of the command's file operations.
fn check_whole_or_not_at_all(arguments: Str, input: Str = "") {
  check_all_or_nothing("db {arguments}", input, reads: views.map(view => "db {view}"))
}

test "whatever fails, a command happens whole or not at all" {
  set_time_limit(120s)
  action: Action = each(:approve, :retire, :report)
  with_small_fleet(() => check_whole_or_not_at_all(action.arguments))
}

test "whatever fails, a load keeps all of its reports or none" {
  set_time_limit(120s)
  with_small_fleet(() => check_whole_or_not_at_all("load -", input: two_reports))
}

test "whatever fails, patterns and pins change whole or not at all" {
  set_time_limit(120s)
  command = exception_changes[each(0..exception_changes.size)]
  with_exceptions(() => check_whole_or_not_at_all(command))
}

test "whatever fails, a model is dropped whole or not at all" {
  set_time_limit(120s)
  with_discontinued(() => check_whole_or_not_at_all("drop px"))
}

test "whatever fails, a command that compacts the log happens whole or not at all" {
  set_time_limit(120s)
  with_compaction_near(() => check_whole_or_not_at_all(growing[0]))
}

// Runs a command that changes the store under each fault, and checks that what it says is so.
// `repeat_exit_code` is what it exits with if it's run again after it was saved.
fn check_says_what_happened(arguments: Str, repeat_exit_code: Int = 0) {
  before = all_views()
  ended = simulate(() => run_db(arguments))
  says_done = ended.exit_code == 0
    or ended.stdout != ""
    or (ended.exit_code == 4 and ended.stderr.contains("done, but the output was lost"))
  if says_done { power_loss() }
  now = all_views()

  expect run_db(arguments).exit_code == if now == before { 0 } else { repeat_exit_code }
  after = all_views()
  expect after != before

  if says_done {
    expect now == after
  } else if ended.stderr.contains("nothing was saved") or ended.stderr.contains("can't open") {
    expect ended.exit_code == 3 and now == before
  } else {
    was_killed = ended.exit_code is 137 | 143  // These are SIGKILL and SIGTERM.
    expect was_killed or (ended.exit_code == 3 and ended.stderr.contains("may or may not be kept"))
    expect now == before or now == after
  }
}

test "whatever fails, a command says truly whether it saved" {
  set_time_limit(120s)
  action: Action = each(:approve, :retire, :report)
  with_small_fleet(() => check_says_what_happened(action.arguments))
}

test "whatever fails, patterns and pins that were confirmed survive a power cut" {
  set_time_limit(120s)
  command = exception_changes[each(0..exception_changes.size)]
  with_exceptions(() => check_says_what_happened(command))
}

test "whatever fails, a drop that was confirmed survives a power cut, and frees no number" {
  set_time_limit(120s)
  with_discontinued(() => {
    check_says_what_happened("drop px", repeat_exit_code: 1)
    expect ask("approve px rpm=1") == "px generation 3 is approved\n"
  })
}

test "whatever fails, a command that compacts the log says truly whether it saved" {
  set_time_limit(120s)
  with_compaction_near(() => check_says_what_happened(growing[each(0..growing.size)]))
}

test "whatever fails, a drop that compacts the log says truly whether it saved" {
  set_time_limit(120s)
  with_compacting_drop(() => check_says_what_happened("drop {long_name}", repeat_exit_code: 1))
}

// Runs `compact` under each fault, with and without a power cut after it. No answer may change, and
// the store has to go on from px's generation 2.
fn check_compaction_loses_nothing() {
  before = all_views()
  simulate(() => { _ = run_db("compact") })
  if each(false, true) { power_loss() }
  expect all_views() == before

  expect run_db("approve px rpm=9").stdout == "px generation 3 is approved\n"
  power_loss()
  expect ask("show px 3") == "px generation 3: active, 1 setting\n  rpm=9\n"
}

test "whatever fails during a compaction, nothing is lost" {
  set_time_limit(120s)
  with_small_fleet(() => {
    _ = ask("retire px 2")
    check_compaction_loses_nothing()
  })
}

test "whatever fails during a compaction, patterns and pins survive" {
  set_time_limit(120s)
  with_exceptions(() => check_compaction_loses_nothing())
}

test "whatever fails during a compaction, a dropped model stays dropped, and keeps its numbers" {
  set_time_limit(120s)
  with_discontinued(() => {
    _ = ask("drop px")
    check_compaction_loses_nothing()
  })
}

test "a generation that a match has named survives a power cut, and keeps its number" {
  set_time_limit(120s)
  with_small_fleet(() => {
    var answers = ""
    simulate(() => {
      answers.add(run_db(Action.approve.arguments).stdout)
      answers.add(run_db("matches").stdout)
    })

    // If the approval was killed before its sync, this reads a record that isn't on the disk yet.
    answers.add(run_db("plan well").stdout)
    power_loss()

    next = run_db("approve px rpm=9").stdout
    if answers.contains("generation 3") {
      expect next == "px generation 4 is approved\n"
      expect ask("show px 3") == "px generation 3: active, 2 settings\n  mode=auto\n  rpm=3\n"
    } else {
      expect next == "px generation 3 is approved\n"
    }
  })
}

test "a full disk refuses an approval, and uses up no number" {
  with_small_fleet(() => {
    set_disk_fault(:full)
    refused = run_db(Action.approve.arguments)
    expect refused.exit_code == 3 and refused.stdout == ""
    expect refused.stderr.contains("nothing was saved")

    // The log now has to be copied before it can be trusted, and there's no room for that.
    unanswered = run_db("matches")
    expect unanswered.exit_code == 3 and unanswered.stdout == ""
    expect unanswered.stderr.contains("the disk didn't confirm")

    set_disk_fault(:ok)
    expect run_db("matches").stdout == "well: px generation 1, distance 1\n"
    expect run_db("approve px rpm=9").stdout == "px generation 3 is approved\n"
  })
}

test "a refused command leaves nothing to repair after a power cut" {
  with_small_fleet(() => {
    expect_error("retire px 9", 1, "there's no px generation 9")
    power_loss()
    main_host().edit_disk(disk => { disk.free_bytes = 0 })  // A repair needs room for a copy.
    expect ask("matches") == "well: px generation 1, distance 1\n"
  })
}

test "a command that finds no room leaves nothing to repair after a power cut" {
  with_small_fleet(() => {
    main_host().edit_disk(disk => { disk.free_bytes = 0 })
    expect_error("approve px note={"x".repeat(9000)}", 3, "nothing was saved: the disk is full")
    power_loss()
    expect ask("matches") == "well: px generation 1, distance 1\n"
  })
}
