# baselines

`baselines` is a command for an engineer who looks after pump controllers in the field. It tells you
which approved configuration each device is closest to, and which settings to change to get it
there.

Each *model* of controller has approved configurations, or baselines, which are numbered and are
called *generations*. Each *device* reports the settings that it really runs. Its *match* is the
generation of its model with the fewest settings that differ, and that count is its *distance*. A
tie goes to the newer generation, and one that you've *retired* is never matched. A *plan* lists the
changes that would move the device onto its match. Plans send people into the field, so the program
never names a generation that a crash or a power cut could take away.

## Running it
From the top of this project, build the program, put it on your path and go to an empty folder.

    stet build -o tmp/baselines
    export PATH="$PWD/tmp:$PATH"
    cd "$(mktemp -d)"

The first argument is always the folder that holds the data, which is called the *store*. This makes
one in `db`, approves two generations, records what two devices run, and asks for a plan and for the
matches. The line that begins with `journal:` goes to standard error, and isn't a fault.

    $ baselines db init
    journal: log wasn't in db, so a new empty one was created there
    the store is ready
    $ baselines db approve PX-200 rpm=1400 mode=auto
    PX-200 generation 1 is approved
    $ baselines db approve PX-200 rpm=1500 mode=auto cutoff=9
    PX-200 generation 2 is approved
    $ baselines db report PX-200 well-7 rpm=1400 mode=auto debug=on
    well-7: PX-200 generation 1, distance 1
    $ baselines db retire PX-200 1
    PX-200 generation 1 is retired
    $ baselines db plan well-7
    well-7: PX-200 generation 2, distance 3
      set cutoff=9 (missing)
      remove debug (now on)
      set rpm=1500 (now 1400)
    $ echo '{"device": "dam-2", "model": "PX-200", "settings": {"rpm": "1500", "mode": "auto"}}' | baselines db load -
    dam-2: PX-200 generation 2, distance 1
    $ baselines db matches
    dam-2: PX-200 generation 2, distance 1
    well-7: PX-200 generation 2, distance 3

Some settings, such as an address, belong to the site. You can *protect* them for a model, by a
*pattern* of their names, and they're then left out of matches and plans. Quote a `*`, so that the
shell leaves it alone. You can also *pin* a setting on one device, to say what it should run
whatever its generation says. Its match then ends with the number of its pins, and a plan marks
their steps.

    $ baselines db protect PX-200 debug 'cal.*'
    PX-200: 2 protected
      cal.*
      debug
    $ baselines db pin well-7 rpm=1200
    well-7: 1 pinned
      rpm=1200
    $ baselines db plan well-7
    well-7: PX-200 generation 2, distance 2, 1 pinned
      set cutoff=9 (missing)
      set rpm=1200 (now 1400) [pinned]

Once all of a model's generations are retired, it can be dropped, with its devices. If its name is
used again, its numbers go on from the last one, so that no number ever means two baselines.

    $ baselines db retire PX-200 2
    PX-200 generation 2 is retired
    $ baselines db drop PX-200
    PX-200 is dropped: 2 generations, 2 devices
    $ baselines db approve PX-200 rpm=1600
    PX-200 generation 3 is approved

## Commands
| Command | What it does |
|-|-|
| `init` | Makes an empty store, unless there is one. No other command does. |
| `approve MODEL NAME=VALUE...` | Approves the model's next generation. |
| `retire MODEL GENERATION` | Stops matching devices to a generation, for good. |
| `generations [MODEL]` | Lists the generations. |
| `show MODEL GENERATION` | Prints a generation's settings. |
| `report MODEL DEVICE NAME=VALUE...` | Records all that a device runs, in place of its last report. |
| `load FILE` | Records a report from each line of JSON, all or none. `-` is standard input. |
| `matches [MODEL]` | Lists each device's nearest generation. |
| `plan DEVICE` | Prints what would move a device onto its nearest generation. |
| `protect MODEL PATTERN...` | Protects the settings that have these names, or begin with the text before a final `*`. |
| `unprotect MODEL PATTERN...` | Removes those patterns. |
| `pin DEVICE NAME=VALUE...` | Says what one device should run. |
| `unpin DEVICE NAME...` | Removes those pins. |
| `exceptions [MODEL]` | Lists the patterns and the pins. |
| `drop MODEL` | Removes a model that has no active generation, with its patterns, its devices and their pins. |
| `compact` | Frees the log of replaced reports and dropped models now. That also happens as the log grows. |

`approve` and `report` refuse a model's or a device's name that contains `=`, since it's most likely
a setting that took the place of a forgotten name. `load` and the other commands take such names, so
that old mistakes can be moved, retired and dropped. `load` refuses a model's or a device's name
that contains a NUL, which no command line can give.

The program exits with 1 if it refuses a request, 2 for malformed input, 3 if the store can't be
used, and 4 if the work was done but the answer couldn't be printed. Commands that run at the same
time take turns. One that was cut off can be run again, though a `drop` that had been saved then
says that there's no such model.

## How the store is kept
The store's folder holds a *log*, in the files log.0 and log.1. A command that changes something
adds one record to the log, which is called an *event*. Every command begins by reading the log to
rebuild the *fleet*, which is all the models, generations and devices. Matches aren't stored, but
are worked out from the fleet when you ask, so they can't be stale.

A *compaction* keeps the log small. It replaces the log with a *snapshot*, which is just the events
that are needed to rebuild the fleet as it is now, and frees the old log's space before its command
ends. It happens when you run `compact`, and by itself as the log grows. One that you didn't ask for
never fails your command. The log says on standard error when it's created, repaired or rewritten.

A third file, *log.end*, notes how long the log was when the last command ended. That's how the
program can tell a log that was later cut short or damaged from one that a crash left unfinished. So
to back up a store, copy its whole folder, while no command is running.

Each time the store is opened, the log's checksums and the order of its generation numbers are
checked, and so is each event for a clash. If any is wrong, the command stops. The exception is a
bad last record whose command never finished, which is taken for an unfinished write and dropped. A
confirmed record can only pass for one if log.end is lost too.

Every command reads the whole store into memory. With 100,000 devices of 50 settings each, and 20
active generations for each model, `plan` takes under a second, `matches` 2 seconds and `load`
3 seconds, in 0.6 to 1.9 GB of memory. Twenty patterns add little by themselves. If each device also
reports twenty settings that they cover, `matches` takes 3.5 seconds and `load` 6, in 1.1 to 3.3 GB.
Dropping half of those devices takes under a second, but commands still read them until the log is
compacted.

## Limits
- A name such as `-x` looks like an option, so it needs `--` before it, as in
  `baselines db plan -- -x`.
- `load` takes names with the private-use characters U+10FE80 to U+10FEFF, which `pin` and `drop`
  can't be given. On a command line, those characters stand for bytes that aren't UTF-8.
- Two values that differ can look the same in a plan, as in `set site=café (now café)`, where one
  `é` is a single character and the other is an `e` and an accent.
- A report that moves a device to another model drops its pins, and that notice is given only once.
  If the answer is lost, running the report again says nothing of the move or the pins.
- The store's files are made with mode 0600, so only the user who made them can use the store or
  back it up.
- A store's path can't end in `/.`, so write `db` and not `db/.`.
- Reads may fail on a full or read-only disk. A read writes to the store's folder, to confirm that
  the log is safe, so it may exit with 3 and no answer. After a crash it does until there's room for
  a copy of the log.
- A store that's restored from an older backup, or made again by `init` after its logs were deleted,
  reuses the generation numbers that it lost.
- A store whose logs were cut to nothing is refused, even by `init`. Restore it from a backup, or
  delete log.0 and log.1 to start again. But if log.end is gone too, such logs can look like those
  of a store that never held anything, and then they open as one, at once or after `init`.
- Without log.end, there's no telling whether a log was cut short, as by an interrupted copy. A
  command that finds records while log.end is missing or empty warns that the last changes may be
  missing and their numbers given out again, and then goes on. It warns only once, and not if
  log.end is just damaged or out of date. The warning can also come when nothing was lost: after a
  crash in a store's first change, or where an earlier build's first change compacted the log.
- A name with a NUL that an earlier build loaded is still listed, but can't be named. Such a device
  only goes when its model is dropped, and such a model when its devices have reported another.
- A build from before patterns and pins can't open a store whose log has any. One from before `drop`
  can't open a store in which a model was dropped, unless it never had a generation and the log has
  been compacted since.

## What's proved
The compiler proves these rules for every input, where a test only tries some. Those about matches
and changes are proved of the fleet in memory. Rebuilding it from the files, reading your input and
printing the answer are only tested.

Matches and plans:
- A match is to an active generation of the device's own model. No other is closer, and ties go to
  the newer one. A device has a match whenever its model has an active generation.
- A plan has a step for each setting that differs and for no other, and following it leaves none
  that differs. The match's distance is the number of those steps. Pins take the place of the
  generation's values, and protected settings don't count.
- No plan sets or removes a protected setting, and following one leaves every pinned setting at its
  pinned value.
- A setting that an active generation or a pin requires is never protected. A pattern covers just
  its own name or, if it ends in `*`, the names that begin with the text before that.
- The fleet's lists of models, generations and devices are complete and in order, with nothing
  twice.

Changes:
- Each event does just this, whether it's new or read back from the log:
  - An approval adds a generation with the model's next number.
  - A retirement marks one generation as retired.
  - A report replaces a device's last one, and removes its pins only if its model changes.
  - A change of patterns or pins replaces one model's patterns or one device's pins.
  - A drop removes one model's generations, patterns, devices and pins, and keeps its last number.
- An event is refused only if its number is wrong, its generation or device is missing, or it would
  leave a required setting protected or drop an active generation. It then changes nothing. A
  command makes its own checks first. The one that `protect` makes for a clash is proved to follow
  the same rule, and the others are only tested.
- No event changes a generation's settings, brings it out of retirement or reuses its number. Only
  a drop removes a generation, and never an active one.
- A drop leaves every other model with the same generations, patterns and devices, and those devices
  with the same reports, pins, matches and plans.
- When a command that changes the fleet succeeds, the fleet has what was asked for. After `drop`,
  the model has no generation, pattern or device. That a command asks for no more is only tested.
- The events that are listed for a snapshot rebuild the same models, generations, devices, patterns,
  pins, matches and plans. They keep each model's last number too, even if it was dropped.

Saving:
- A command saves at most one event, which is the one that it applied. `init`, `compact` and the
  commands that only read save none.
- No answer is printed until the log has confirmed that all of its events are on disk. A refusal
  that depends on the store waits for that too. This relies on the log library's own proofs, and on
  a disk that keeps what it syncs.
- Once the log has taken a command's event, the command is never refused, and never fails with
  "nothing was saved". An event that the log didn't take isn't applied.
- No command opens logs that were found to be lost, and only `init` opens any that were found to be
  missing or unfinished. Telling those from sound ones is only tested.
- Only `compact` fails with "the log couldn't be rewritten".
- A command that opens the log also runs the step that closes it, unless it's killed or panics.

## What's only tested
Most of the tests run the whole program on a simulated machine, where they can kill it, cut the
power and make the disk fail.

- **Answers.** Random series of commands are compared with a slow, plain version of the spec. The
  tests compare each command's whole answer, and then all that `generations`, `show`, `matches`,
  `plan` and `exceptions` print. This checks the wording, the counts that `drop` gives, when a
  command is refused and what the refusal names. It also checks that a repeated approval adds
  nothing, and that a change to some patterns or pins leaves the others alone.
- **Input and output.** Malformed input is tried with examples and with random bytes. The quoting of
  names and values is tried with random text and with every character.
- **Crashes.** That the files give each command all that was saved before it is only tested. The
  tests cut commands off at each file operation, and check that each happened whole or not at all,
  and that its exit code and message say truly which. They check that no number is reused, that
  settings, patterns and pins are kept, and that a dropped model stays dropped. They also check that
  a refusal or a lack of room leaves nothing to repair.
- **Compaction.** The tests check that a snapshot is made from the current fleet, is written once
  and takes the old log's place, and that the old log is freed. They cut off both `compact` and the
  compaction that happens by itself, for which they lower the size that starts it.
- **Commands at the same time.** The tests run pairs of commands together, and check that they act
  as if one ran after the other.
- **Damage.** The tests damage each byte of a small log in turn, and check that the store either
  stops or answers as before. Damage to a confirmed approval has to stop it even after a power cut,
  however the command after that approval ended.
- **Lost logs.** The tests cut the logs of four small stores at every byte, and check that lost logs
  are refused with no file changed. They also cut off `init`, `compact` and a first change, and
  check that a store that's rightly empty still opens.
- **A missing log.end.** The tests check that a command warns if log.end is missing or empty, and
  that commands which run to their end don't leave it so.

Three scripts in test/ run the real program. One kills it in the middle of approvals. Another checks
a large fleet's matches, with and without patterns and pins, and that they stay the same after a
compaction or after another model is dropped. The third runs the example above.

To check all of this yourself, run `stet prove --thorough` and then
`stet test --thorough --scripts`.

## Layout
- src/matching has the fleet and its rules, and can do no I/O. Start with fleet.stet for the data,
  nearest.stet for matches and plans, and changes.stet for what changes the fleet.
- src/storage has the events, the snapshot, and the store that saves and replays them.
- The .stet files directly in src read the command line, run the commands and word their answers.
- src/tests has the tests of the whole program, with a file for each subject. Their shared helpers
  are in src/main.tests, and src/plain.tests is the plain version of the spec.
