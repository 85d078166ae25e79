// What the log's files show before they're opened. The log library makes a new log out of any that
// are too short to hold a record, and removes the note that says there was more.
import io

internal const log_name = "log"

// The library's first line and the byte after it, which is all that an unfinished `init` can leave.
const unfinished_bytes = 16

internal type Condition =
  | not_begun  // There are no logs, or only the start of some, so `init` may make a store.
  | lost       // The logs hold nothing, but the folder shows that they once did.
  | begun      // The library can tell whether these logs are sound.

// Each file is a line of the library's own, and then a line for each record. A snapshot ends with
// another of the library's, so it has a second line even if everything was dropped.
data LogFile { size: Int, has_first_line: Bool, has_second_line: Bool }

fn log_paths(folder: Path) -> [Path; 2] { ["{folder}/{log_name}.0", "{folder}/{log_name}.1"] }

internal fn absent_logs(folder: Path) -> List<Path> {
  log_paths(folder).filter(path => not io.exists(path))
}

// The note of the log's length. It's only made once a record is safe on disk.
internal fn note_path(folder: Path) -> Path { "{folder}/{log_name}.end" }

internal fn condition(folder: Path) -> Condition {
  logs = log_paths(folder).map(path => examine(path))
  present = logs.filter_map(log => log)

  // The folder is new or mistyped, or its logs were deleted to start again, which may leave a note.
  if present.is_empty() { return :not_begun }

  // This is any store in use. From here on, the logs have neither a whole record nor a snapshot.
  if present.any(log => log.has_second_line) { return :begun }

  // The note shows that there was a record, so the logs were cut since. Even an empty note counts,
  // since a copy that finds no room leaves all three files empty.
  if io.exists(note_path(folder)) { return :lost }

  // `init` finished, and then either nothing was saved, or a crash tore the first record. It makes
  // both files before it writes to either, so no crash leaves a line in a lone one.
  if logs is [some(first), some(_)] and first.has_first_line { return :begun }

  // A crash cut off `init`, or a `compact` of a store that had never held anything.
  if present.all(log => log.size <= unfinished_bytes) { return :not_begun }

  // No crash leaves the rest. One is a copy that ended inside the first record, before it got to
  // the other files.
  :lost
}

// Reads no further than the second line. Lines that are blank or cut short don't count.
fn examine(path: Path) -> LogFile? {
  if not io.exists(path) { return none }
  file = io.open(path)
  size = file.size()
  var at: Size = 0, lines = 0, is_blank = true
  while lines < 2 and at < size and file.next_at(edit at) is some(chunk) {
    for byte in chunk {
      if byte == '\n' and not is_blank { lines += 1 }
      is_blank = byte == '\n'
    }
  }

  LogFile { size, has_first_line: lines >= 1, has_second_line: lines >= 2 }
}
