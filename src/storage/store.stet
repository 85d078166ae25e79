// The store on disk: a folder that holds a write-ahead log of events.
pub module

part length_note

import bytes
import io
import system
import tasks
import matching/fleet { Fleet, keeps_history }
import server/wal
import ./events { Event }
import ./log_files { log_name, note_path }
import ./snapshot

// A command compacts the log once it has grown by `compaction_bytes`, or by the size of the last
// snapshot if that's more.
pub data Store { folder: Path, compaction_bytes: Int }

pub type Failure =
  | no_store
  | logs_lost
  | unreadable(Text)
  | not_saved(Text)
  | unconfirmed  // The change, if there was one, may or may not survive.
  | not_compacted

type Job = create | read_or_change | compact

type Compaction =
  | skipped
  | attempted  // If it fails, the old log stays in use, and the next command tries again.
  | required   // If it fails, so does the command.

// `has_records` says whether the log should have a log.end beside it.
type OpenLog { writer: wal.Writer, has_records: Bool }

// Makes an empty store, unless the folder has one already.
pub fn create(db: Store) {
  io.make_folders(db.folder) catch e { fail Failure.not_saved("{e}") }
  _ = run_locked(db, :create, _ => none)
}

// Returns the fleet, once all of it is safe on disk.
pub fn load(db: Store) -> Fleet { change(db, _ => none) }

// Saves the event that `decide` returns, if any, and returns the fleet once all of it is safe on
// disk. Other commands wait meanwhile.
pub fn change<E>(db: Store, decide: fn(Fleet) -> Event? fails E) -> Fleet {
  run_locked(db, :read_or_change, decide)
}

// Rewrites the log without the dropped models, or the reports that later ones have replaced.
pub fn compact(db: Store) { _ = run_locked(db, :compact, _ => none) }

// This uses a `wal.Writer`, and not the simpler `BlockingLog`, because only a Writer notes the
// log's length when it closes. Without that, damage to the last record would pass for a torn write,
// and a confirmed generation would vanish and have its number reused.
fn run_locked<E>(db: Store, job: Job, decide: fn(Fleet) -> Event? fails E) -> Fleet {
  // It only returns once the log has confirmed its latest record, and it writes nothing after that.
  claim if succeeds { wal.wait_synced returned true and wal.write never failed }
  claim before wal.wait_synced(number) { last wal.last_seq returned latest and latest == number }
  claim before wal.write(_) { wal.last_seq never called }

  // It never opens logs that look lost, and only `init` opens any that weren't begun.
  claim before wal.open_existing(_, _, _) {
    io.lock returned _
      and last log_files.condition returned found
      and found != :lost
      and (found == :begun or job == :create)
  }

  // However it ends, it doesn't leave the log as a crash would, since repairing that needs room.
  claim after wal.open_existing returned _ { wal.run_writer called }

  // It writes at most one record, so a crash can't keep half of a command.
  claim wal.write.calls.size <= 1

  // It never says that nothing was saved once the log has taken a record.
  claim if fails Failure.not_saved(_) { wal.write never returned _ }

  // When `decide` refuses, nothing has been written.
  claim if fails and not fails Failure(_) { wal.write never called }

  // A compaction that nobody asked for never fails a command.
  claim if fails Failure.not_compacted { job == :compact }

  _lock = io.lock("{db.folder}/") catch e {
    if e.reason is :missing | :not_folder { fail Failure.no_store }
    fail Failure.unreadable("{e}")
  }

  var fleet = Fleet.new()
  var log = open(db, job, edit fleet)
  decision = decide(fleet) catch refusal {
    close(db, job, edit log, fleet)
    fail refusal
  }

  if decision is some(event) {
    append(edit log, edit fleet, event) catch failure {
      // Nothing was saved, however this ends.
      close(db, job, edit log, fleet) catch _ {}
      fail failure
    }
  }

  close(db, job, edit log, fleet)
  fleet
}

// Replays the log into the fleet, with the care that the folder needs before and after.
fn open(db: Store, job: Job, edit fleet: Fleet) -> OpenLog {
  if check_logs(db.folder, job) == :not_begun {
    discard_note(db.folder) catch e { fail Failure.not_saved("{e}") }
  }

  absent = log_files.absent_logs(db.folder) catch e { fail Failure.unreadable("{e}") }
  had_note = has_note(db.folder) catch e { fail Failure.unreadable("{e}") }
  log = replay_log(db, edit fleet) catch e {
    take_back_new_logs(absent)
    fail Failure.unreadable(e.operator_message())
  }

  if log.has_records and not had_note { warn_of_lost_note() }
  log
}

// Returns the logs' condition, or fails if the job mustn't open them. The library would start
// afresh in a mistyped folder, or over logs that were cut to nothing, and give out generation 1
// again.
fn check_logs(folder: Path, job: Job) -> log_files.Condition {
  condition = log_files.condition(folder) catch e { fail Failure.unreadable("{e}") }
  match condition {
    :begun => {}
    :lost => fail Failure.logs_lost
    :not_begun => if job != :create { fail Failure.no_store }
  }

  condition
}

fn replay_log(db: Store, edit fleet: Fleet) -> OpenLog {
  var has_records = false
  var writer = wal.open_existing(db.folder, log_name, record => {
    has_records = true
    events.replay(edit fleet, record)
  })

  writer.set_checkpoint_size(db.compaction_bytes)
  OpenLog { writer, has_records }
}

// The library makes a missing file before it reads the other. A folder that it then refuses is left
// as it was, as far as the disk allows.
fn take_back_new_logs(were_absent: [Path]) {
  for path in were_absent {
    remove_if_empty(path) catch _ {}
  }
}

fn remove_if_empty(path: Path) {
  if io.stat(path)?.size == 0 { io.remove(path) }
}

fn append(edit log: OpenLog, edit fleet: Fleet, take event: Event) {
  // The log gets the very event that changed the fleet.
  claim before wal.write(record) { record == bytes.encode(event) }
  claim if succeeds {
    wal.write returned _ and events.leads_to(old fleet, event, fleet)
  }

  claim keeps_history(old fleet, fleet)

  // A compaction may follow, and would save an event that the log had refused.
  claim if fails { identical(fleet, old fleet) }

  if not events.can_follow(fleet, event) { panic("a command only decides on an event that fits") }
  with wal.Wal = edit log.writer {
    _ = wal.write(bytes.encode(event)) catch e { fail Failure.not_saved("{e}") }
  }

  log.has_records = true
  _ = events.apply(edit fleet, event)
}

// Leaves the log and its note safe on disk. A command that only reads or refuses needs this too: it
// may have replayed a record from one that was killed before its sync, and a power cut could still
// take that away.
fn close(db: Store, job: Job, edit log: OpenLog, fleet: Fleet) {
  compaction = compaction_for(job, is_due: take_over_compaction(edit log.writer))
  make_durable(edit log.writer, fleet, compaction)
  sync_note(db.folder, log.has_records)
}

table compaction_for(job: Job, is_due: Bool) -> Compaction {
  :compact                   | _     => :required
  :create or :read_or_change | true  => :attempted
  :create or :read_or_change | false => :skipped
}

// Returns whether a compaction is due, and stops the writer from starting one by itself. Only one
// that's asked for, by `checkpoint_now`, is waited for until the old log is freed.
fn take_over_compaction(edit writer: wal.Writer) -> Bool {
  is_due = with wal.Wal = edit writer { wal.is_checkpoint_due() }
  writer.set_checkpoint_size(Int.max_value())
  is_due
}

// Runs the writer until the log is synced and any compaction has ended, and then closes the log.
fn make_durable(edit writer: wal.Writer, fleet: Fleet, compaction: Compaction) {
  with wal.Wal = edit writer {
    tasks.cancel_when(
      () => {
        if not wal.wait_synced(wal.last_seq()) { fail Failure.unconfirmed }
        match compaction {
          :skipped => {}
          :attempted => _ = wal.checkpoint_now()
          :required => if not wal.checkpoint_now() { fail Failure.not_compacted }
        }
      },
      () => wal.run_writer(
        checkpoint => {
          _ = snapshot.write(fleet, event => checkpoint.put(bytes.encode(event)))
          true
        },
        record => bytes.try_decode<Event>(record) is not none,
      ),
    )
  }
}
