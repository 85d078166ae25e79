// The command line: it reads the arguments, runs one command and prints its answer.
must only panic explicitly

import cli
import io
import system
import matching/fleet { Fleet }
import server/wal
import storage/events { Report }
import storage/store { Store }
import ./commands { Refusal }
import ./input { BadInput, Name, NewDevice, NewModel, OneOrMore, SettingArgument, Utf8Name }

// No command answers until the log has confirmed that it's safe on disk.
claim before io.write_stdout(_) { wal.wait_synced returned true }
claim never uses wal.allow_losing_recent_writes
claim never uses Stdout except [io.write_stdout, cli.read, cli.report]

// Only an event changes the fleet, and only `append` writes one to the log.
claim never uses Fleet.approve except [events.apply]
claim never uses Fleet.retire except [events.apply]
claim never uses Fleet.report except [events.apply]
claim never uses Fleet.set_pins except [events.apply]
claim never uses Fleet.set_patterns except [events.apply]
claim never uses Fleet.drop except [events.apply]
claim never uses events.apply except [events.replay, store.append]
claim never uses events.replay except [store.replay_log]
claim never uses wal.write except [store.append]

// Opening a log can start a new one, so it's only done after `run_locked` has looked at its files.
claim never uses wal.open_existing except [store.run_locked]
claim never uses wal.open
claim never uses wal.open_blocking

// Keeps each model's approved baselines, and matches each device to its nearest one.
data Options {
  store: cli.File,  // the folder that holds the data
  command: Command,
}

type Command =
  | init  // make an empty store
  // approve a new generation, given as NAME=VALUE...
  | approve(model: NewModel, settings: List<SettingArgument>)
  | retire(model: Name, generation: Int)  // stop matching devices to a generation
  | show(model: Name, generation: Int)    // print a generation's settings
  | generations(model: Name?)             // list the generations
  // record all that a device runs
  | report(model: NewModel, device: NewDevice, settings: List<SettingArgument>)
  | load(file: cli.FileOrDash)  // record many reports, given as a line of JSON each
  | matches(model: Name?)       // list each device's nearest generation
  | plan(device: Name)          // print what would move a device onto its nearest generation
  // leave settings out of matches and plans, by name or as PREFIX*
  | protect(model: Utf8Name, patterns: OneOrMore<Utf8Name>)
  | unprotect(model: Utf8Name, patterns: OneOrMore<Utf8Name>)  // remove a model's patterns
  // say what one device should run, given as NAME=VALUE...
  | pin(device: Utf8Name, settings: OneOrMore<SettingArgument>)
  | unpin(device: Utf8Name, names: OneOrMore<Utf8Name>)  // remove a device's pins
  | exceptions(model: Name?)  // list the protected settings and the pins
  | drop(model: Utf8Name)  // remove a model that has no active generation, and its devices
  | compact  // free the log of replaced reports and dropped models now, as happens when it grows

Options is cli.Cli { store as "STORE", command as "COMMAND" }

fn run(db: Store, command: Command) -> Text {
  claim wal.write.calls.size <= 1
  claim if fails store.Failure.not_saved(_) { wal.write never returned _ }
  claim if fails store.Failure.not_compacted { command is :compact }
  claim if fails Refusal(_) or fails BadInput(_) { wal.write never called }

  // A refusal is an answer too, so once the log is open, it waits until the log is safe on disk.
  claim if fails Refusal(_) {
    wal.open_existing never called or wal.wait_synced returned true
  }

  claim if command is :init
      | :show(_, _)
      | :generations(_)
      | :matches(_)
      | :plan(_)
      | :exceptions(_)
      | :compact {
    wal.write never called
  }

  match command {
    :init => commands.init(db)
    :approve(model, settings) => commands.approve(db, model, input.parse_settings(settings))
    :retire(model, number) => commands.retire(db, model, number)
    :show(model, number) => commands.show(db, model, number)
    :generations(model) => commands.generations(db, model)
    :report(model, device, settings) =>
      commands.report(db, [Report { device, model, settings: input.parse_settings(settings) }])
    :load(file) => commands.report(db, input.read_reports(file.path()))
    :matches(model) => commands.matches(db, model)
    :plan(device) => commands.plan(db, device)
    :protect(model, patterns) => commands.protect(db, model, input.parse_names(patterns))
    :unprotect(model, patterns) => commands.unprotect(db, model, input.parse_names(patterns))
    :pin(device, settings) => commands.pin(db, device, input.parse_settings(settings))
    :unpin(device, names) => commands.unpin(db, device, input.parse_names(names))
    :exceptions(model) => commands.exceptions(db, model)
    :drop(model) => commands.drop(db, model)
    :compact => commands.compact(db)
  }
}

fn describe(failure: store.Failure) -> Text {
  match failure {
    :no_store => "there's no store in that folder; `init` makes one"
    :logs_lost => "can't open the store: its logs are cut short, and have no whole record left; restore the folder from a backup"
    :unreadable(reason) => "can't open the store: {reason}"
    :not_saved(reason) => "nothing was saved: {reason}"
    :not_compacted => "the log couldn't be rewritten, but nothing was lost"
    :unconfirmed => "the disk didn't confirm that the store is safe, so a change may or may not be kept; run the command again once the disk has room and works"
  }
}

fn report_error(exit_code: u8, message: Str) -> u8 {
  io.report(exit_code, "baselines: {system.unquoted_line(message)}")
}

fn main() -> u8 { run_command_line(compaction_bytes: 4 * 1024 * 1024) }

// Tests pass a small size, so that they can afford to fail a compaction at each of its steps.
fn run_command_line(compaction_bytes: Int) -> u8 {
  options = cli.read<Options>("baselines") catch e { return cli.report(e) }
  db = Store { folder: options.store.path(), compaction_bytes }
  answer = run(db, options.command) catch e {
    return match e {
      Refusal(refusal) => report_error(1, refusal.message)
      BadInput(bad) => report_error(2, bad.message)
      store.Failure(failure) => report_error(3, describe(failure))
    }
  }

  io.write_stdout(answer) catch e { return report_error(4, "done, but the output was lost: {e}") }
  0
}
