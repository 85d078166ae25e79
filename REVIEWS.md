# Reviews
The bugs below have since been fixed. The owner has answered the questions about a missing log.end, a
NUL in a name and a forgotten name, as README.md says. The other questions keep their answers.

## 2027-01-07, at edee2c3 (after `drop`)

### Bug
**A store whose logs were cut to nothing opens as a new store, and gives out generation 1 again.**

    $ baselines db init
    $ baselines db approve PX rpm=1400
    PX generation 1 is approved
    $ baselines db report PX well-7 rpm=1400
    $ truncate -s 0 db/log.0 db/log.1        # log.end is left as it was
    $ baselines db matches
    journal: log wasn't in db, so a new empty one was created there
    $ baselines db approve PX rpm=900
    PX generation 1 is approved

- The right answer: both commands exit with 3 and change nothing, as they do if only log.0 is
  emptied, or if both logs are cut to 5 or 20 bytes. README.md says that no command but `init` makes
  a store, and that a confirmed record only passes for unfinished if log.end is lost too. SPEC.md
  says that a number is never reused. The limit in README.md doesn't cover this, since nobody ran
  `init` or restored an older backup.
- What it did: `matches` listed no devices, exited with 0 and deleted log.end, the last sign that the
  store had held anything. The line on standard error is printed that once, so the `approve` had no
  warning at all. PX generation 1 now means other settings.
- It does the same if all three files are empty, which is what `cp -r` leaves when it can't write
  (seen under a file size limit of 0). So a backup or a move that found no room passes for a sound,
  empty store.

### For the owner to decide
Each of these was seen. The first three are gaps that README.md or NOTES.md names.
1. **Without log.end, a log that's cut short loses confirmed generations silently.** Approve PX
   twice, and copy only the first 55 bytes of log.0 to a new folder, as an interrupted copy might.
   There `generations` lists only generation 1, with no warning, and `approve` gives out 2 again.
   Should a log with no log.end be refused, or at least be reported?
2. **Restoring an older backup reuses numbers.** Back up, approve generation 3, restore, and approve
   other settings: they're generation 3 too. The owner has already accepted this.
3. **A read can fail on a full disk.** With every write to the log failing for lack of room, the
   first `plan` answered and the next exited with 3. The owner has accepted this too.
4. **`load` takes names that no other command can be given.** A device `"dam-2\u0000"`, as from a
   controller that pads its name, is listed by `matches`, but can't be named to `plan` or `pin`.
   Nor can such a model be named to `drop`. A setting named `a=b` is accepted too, but can't be
   approved or pinned. Should `load` refuse these?
5. **The notice that pins were dropped is given only once.** If a report moves a pinned device to
   another model and its output is lost (exit 4), running it again says nothing of the move or the
   pins.
6. **A store's path can't end in `/.`.** `baselines db/. generations` exits with 3, for "an invalid
   path", though `db/./`, `.` and `..` work. Nothing is harmed.

### What else was tried, and found sound
- 16,000 random commands, with about 300 drops, against a separate model of the spec and tickets,
  with ties, overlapping patterns, reused names and text that needs quoting. Every answer agreed.
- 2,236 runs of `drop`, `approve`, `load`, `compact` and `plan` with a kill, an interrupt, an I/O
  error or a full disk at a chosen system call, from a clean store and from a crashed one. Each
  happened whole or not at all, and said so truly. Real power cuts weren't tried.
- 6,140 cuts and flipped bytes in the logs that kills had left. The only wrong answers were the bug
  above, where a killed `compact` had emptied one log and the cut emptied the other.
- Missing files, links, a store inside a store, a store replaced or written over during a command,
  closed outputs, 60 writers at once, `matches` piped into `plan`, and a store from before `drop`.
- Malformed `load` lines and arguments, and loading from pipes and links.
- A million devices, 300,000 models, a report of a million settings, a 1.2 GB load and 1,000
  patterns. The slowest command took 12 seconds: `matches` on 100,000 devices with those patterns.

## 2027-01-07, at 755563e (a second look at the same code)

### Bugs
**1. The bug above is still open, and is wider than emptied logs. It can give no warning at all.**

    $ baselines db init
    $ baselines db approve PX rpm=1400
    PX generation 1 is approved
    $ baselines db report PX well-7 rpm=1400
    $ truncate -s 15 db/log.0; rm db/log.1    # log.end is left as it was
    $ baselines db matches
    $ baselines db approve PX rpm=900
    PX generation 1 is approved

- The right answer: exit 3, for the reasons above. With log.1 left alone, the same cut is refused as
  "cut short".
- What it did: `matches` printed nothing, even on standard error, exited with 0 and deleted log.end.
- The store also opens as empty if log.0 has any size from 0 to 16 bytes while log.1 is missing or
  has 0 or 1, and if both have 15. Only where log.0 is under 15 bytes does it say that it made a new
  log. After a `compact`, it takes a live log of 0 or 1 bytes, with the other as short or missing.
- A case to keep working: a power cut during `compact` can leave both logs empty in a store that has
  never held anything, and that store rightly opens.

**2. (Minor) An automatic compaction doesn't free a dropped model's space. The next command does.**

    $ fleet() { seq 100000 | sed "s/.*/{\"device\": \"$1-&\", \"model\": \"$1\", \"settings\": {\"note\": \"$2\"}}/"; }
    $ baselines db init
    $ fleet PX scrapped | baselines db load - > /dev/null
    $ baselines db drop PX
    $ fleet QX live | baselines db load - > /dev/null    # this compacts the log
    $ wc -c db/log.0 db/log.1
     5242880 db/log.0
     4863072 db/log.1
    $ grep -ao scrapped db/log.0 | wc -l
    99999

- The right answer: only the new log's 4.9 MB is left, with nothing of PX's reports. NOTES.md says
  that the next compaction frees the space, and keeps only a dropped model's name and last number.
- What it did: it kept the whole old log beside the new one, in every run at the real size of 4 MiB
  or more. One `load` said that the log "went from 90 MB to 31 MB", and left 128 MB in the folder.
  A backup that's taken then has the dropped reports too.
- No answer was wrong. Any later command frees the space, even a read, and `compact` frees it at
  once, as the ticket asks.

### For the owner to decide
The six above still stand. These were seen too.
1. **A forgotten name is taken from the first setting.** `approve rpm=1400 mode=auto` approves a
   generation of the model `"rpm=1400"`, and `report PX rpm=1400 mode=auto` adds a device of that
   name. The answers do show it. But the only way to be rid of that device, while PX is live, is to
   report it under a spare model and drop that. Should a model or device with `=` be refused?
2. **A plan can have a step whose two values look the same.** With `é` as one character in the
   generation, and as `e` and an accent in the report, it prints `set site=café (now café)`. A
   trailing blank Braille cell (U+2800) isn't quoted either. Should those be escaped?
3. **The store's files are private to whoever made them** (mode 0600, even with a umask of 002).
   README.md doesn't say so, and it matters if a second engineer or a backup account needs them.

### What else was tried, and found sound
- About 99,000 power cuts in 19,000 random commands, made by recording the built program's writes and
  syncs, and losing or tearing what wasn't synced. They followed kills and other power cuts, and
  included automatic compactions at the real size. Nothing confirmed was lost, and no command was
  half done. Over half also checked each model's next number. No real disk lost power.
- 1,331 folders that mix the three files from different times, as an interrupted backup or restore
  would, and 6,480 with both logs cut. Apart from bug 1, each was refused, warned that the log had
  been replaced, or was no older than its log.end (or its oldest file, if it had none).
- Syncs that take 7 and 35 seconds, signals while reading input or waiting for a turn, a folder
  swapped under waiting commands, too few file handles, and someone else's log.0 or log.1.
- Every Unicode character as an argument (only 128 private-use ones, U+10FE80 to U+10FEFF, are
  refused), names that look like options, odd paths, and JSON with a BOM, CR LF, UTF-16 or half a
  surrogate pair.
- 400,000 devices moved between models and dropped (3 seconds a command), and 100,000 devices with
  3,000 generations: `load` took 6 seconds with 10 of them active, and 39 with 300.
