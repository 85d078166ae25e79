# Reviews

## 2027-01-07, at edee2c3 (after `drop`)

### Bug
**A store whose logs were cut to nothing opens as a new store, and gives out generation 1 again.**

    $ baselines db init
    $ baselines db approve PX rpm=1400
    PX generation 1 is approved
    $ baselines db report PX well-7 rpm=1400
    $ truncate -s 0 db/log.0 db/log.1        # log.end is left as it was
    $ baselines db matches
    journal: log wasn't in db, so a new empty one was created there
    $ baselines db approve PX rpm=900
    PX generation 1 is approved

- The right answer: both commands exit with 3 and change nothing, as they do if only log.0 is
  emptied, or if both logs are cut to 5 or 20 bytes. README.md says that no command but `init` makes
  a store, and that a confirmed record only passes for unfinished if log.end is lost too. SPEC.md
  says that a number is never reused. The limit in README.md doesn't cover this, since nobody ran
  `init` or restored an older backup.
- What it did: `matches` listed no devices, exited with 0 and deleted log.end, the last sign that the
  store had held anything. The line on standard error is printed that once, so the `approve` had no
  warning at all. PX generation 1 now means other settings.
- It does the same if all three files are empty, which is what `cp -r` leaves when it can't write
  (seen under a file size limit of 0). So a backup or a move that found no room passes for a sound,
  empty store.

### For the owner to decide
Each of these was seen. The first three are gaps that README.md or NOTES.md names.
1. **Without log.end, a log that's cut short loses confirmed generations silently.** Approve PX
   twice, and copy only the first 55 bytes of log.0 to a new folder, as an interrupted copy might.
   There `generations` lists only generation 1, with no warning, and `approve` gives out 2 again.
   Should a log with no log.end be refused, or at least be reported?
2. **Restoring an older backup reuses numbers.** Back up, approve generation 3, restore, and approve
   other settings: they're generation 3 too. The owner has already accepted this.
3. **A read can fail on a full disk.** With every write to the log failing for lack of room, the
   first `plan` answered and the next exited with 3. The owner has accepted this too.
4. **`load` takes names that no other command can be given.** A device `"dam-2\u0000"`, as from a
   controller that pads its name, is listed by `matches`, but can't be named to `plan` or `pin`.
   Nor can such a model be named to `drop`. A setting named `a=b` is accepted too, but can't be
   approved or pinned. Should `load` refuse these?
5. **The notice that pins were dropped is given only once.** If a report moves a pinned device to
   another model and its output is lost (exit 4), running it again says nothing of the move or the
   pins.
6. **A store's path can't end in `/.`.** `baselines db/. generations` exits with 3, for "an invalid
   path", though `db/./`, `.` and `..` work. Nothing is harmed.

### What else was tried, and found sound
- 16,000 random commands, with about 300 drops, against a separate model of the spec and tickets,
  with ties, overlapping patterns, reused names and text that needs quoting. Every answer agreed.
- 2,236 runs of `drop`, `approve`, `load`, `compact` and `plan` with a kill, an interrupt, an I/O
  error or a full disk at a chosen system call, from a clean store and from a crashed one. Each
  happened whole or not at all, and said so truly. Real power cuts weren't tried.
- 6,140 cuts and flipped bytes in the logs that kills had left. The only wrong answers were the bug
  above, where a killed `compact` had emptied one log and the cut emptied the other.
- Missing files, links, a store inside a store, a store replaced or written over during a command,
  closed outputs, 60 writers at once, `matches` piped into `plan`, and a store from before `drop`.
- Malformed `load` lines and arguments, and loading from pipes and links.
- A million devices, 300,000 models, a report of a million settings, a 1.2 GB load and 1,000
  patterns. The slowest command took 12 seconds: `matches` on 100,000 devices with those patterns.
