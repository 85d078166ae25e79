// The care of log.end, the note of the log's length. Only that note shows that a log was cut
// between two records, or that a damaged last record had been finished. The log library writes it
// as it closes, but doesn't sync it, doesn't always write one, and says nothing if it's gone.
part of store

// For a new store. If its `init` were cut off beside the note of deleted logs, its own logs would
// look lost.
fn discard_note(folder: Path) { io.remove(note_path(folder)) }

// Returns false if the note is missing or empty.
fn has_note(folder: Path) -> Bool { io.stat(note_path(folder)) is some(note) and note.size > 0 }

// For a log that has records and no note.
fn warn_of_lost_note() {
  Log.line(
    "baselines: log.end is missing or empty, so the last changes may be missing, and their numbers may be given out again"
  )
}

// For a log that was just closed. The next command takes the end mark off the log as it opens it,
// so if the power then fails, only the note says that the last record was finished. But the records
// are safe without it, so this never fails the command.
fn sync_note(folder: Path, has_records: Bool) {
  {
    // The log writes no note when it ends with a snapshot, which holds its own length. A blank
    // line, which the log ignores, tells the next command that the note wasn't lost.
    if has_records and not has_note(folder) { io.save_private(note_path(folder), "\n") }
    io.sync_all([note_path(folder), folder])
  } catch e {
    Log.line("baselines: the note of the log's length wasn't synced: {e}")
  }
}
