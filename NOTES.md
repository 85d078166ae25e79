# Notes

## Open questions
- Should `load` also refuse a name with one of the private-use characters U+10FE80 to U+10FEFF? On a
  command line they stand for bytes that aren't UTF-8, so `pin` and `drop` can't be given such a name.
  Only a NUL was asked for, so `load` still takes them.

## Rules that must always hold
1. I'm never shown a generation, or sent toward one, that a crash or a power cut could take away.
2. A model's generation numbers only go up, and no number is ever given to two generations, even
   if the model was dropped in between.
3. Once I've approved a generation, its settings never change.
4. A device is matched to a generation of its own model that isn't retired. No other such generation
   is closer, and a tie goes to the newer one.
5. A match's distance is the number of settings that differ. Here and in rules 4 and 6, a device is
   compared with the generation's settings with its pins laid over them, including pins that the
   generation lacks, and protected settings don't count.
6. Following a plan leaves no setting that differs, and touches nothing that was right.
7. What a command has confirmed is kept. One that's cut off happens whole or not at all.
8. Compacting the log never changes an answer.
9. No plan sets or removes a protected setting, and following a plan leaves every pinned setting at
   its pinned value.
10. A setting that an active generation or a pin requires is never protected, so drift from it is
    never hidden.
11. Patterns and pins change whole or not at all, and once confirmed survive crashes and compaction.
12. A model is dropped whole or not at all, and once that's confirmed, no crash or compaction brings
    back its generations, patterns, devices or pins.
13. Dropping a model changes no answer about another model or its devices.
14. A model is never dropped while it has an active generation.
15. Only `init` starts an empty store, and never over logs whose folder shows that they once held
    something.
16. Every sound store, and every store that a crash or a power cut left, opens with all that was
    confirmed, even if it has names that are now refused. One that never held anything may need
    `init` again first.

## Other rules
- A setting that only one side has differs. The plan adds one that the device lacks, and removes
  one that neither the generation nor a pin has, unless it's protected.
- Names and values are text, and are compared exactly, so `50` isn't `50.0`.
- A match isn't stored. It's worked out when it's asked for, so it can't be stale.
- An approval that's refused uses no number, and nor does one that didn't survive a crash.
- A model's last active generation may be retired. Its devices then have no match.
- Approving the same settings as the model's newest generation, while that one is active, adds
  nothing and answers with its number. The same settings as any other generation get a new number.
- A generation needs at least one setting. A report may have none.
- Retiring a generation again succeeds, and changes nothing.
- A device may report before its model has any generation.
- A model exists while it has a generation, retired or not, or a device. So one that was only named
  by mistake in a report is gone once its devices have reported another.
- A device's name is unique across the fleet. A report that gives another model moves it to that
  model, and the answer says so.
- A name can't be empty, though a value can. A setting that's given twice is refused, and so is a
  device that's in one `load` file twice.
- Names and values have to be UTF-8 to be saved.
- If both of a `report`'s names contain `=`, the message says that the model's seems to be missing.
- In a `load` file, values are JSON strings, unknown fields are refused and blank lines are skipped.
- Models, devices, settings, patterns and pins are listed in byte order, and `load` answers in the
  file's order.
- A name, value or pattern that's empty, or has a space, `"`, `\`, `=`, or a control or invisible
  character, is printed in quotes, with escapes. Any space but the ordinary one is escaped too.
- Once a command that compacted the log has ended, the old log's space is free, whether or not it
  was asked to. A compaction that nobody asked for never fails a command.
- The log reports on standard error when it's created, repaired or rewritten. If the note of its
  length can't be synced, the command says so there too, and still succeeds.

### Lost logs
- Logs that hold neither a whole record nor a snapshot are lost if there's a log.end, even an empty
  one, or if they're in a state that no crash leaves, such as part of a record with no second file.
  Every command then exits with 3, `init` too, and changes no file.
- Logs that an unfinished `init` could have left, with no log.end, count as no store.
- `init` in a folder with neither log makes a new store, and removes any log.end.
- A command that opens a log with records in it, while log.end is missing or empty, warns on standard
  error and goes on. It leaves a log.end behind it, so the warning is given once.
- On a working disk, a command that runs to its end never leaves records without a log.end.

### Protected settings and pins
- A pattern covers the setting of that name or, if it ends in `*`, every name that begins with the
  text before that. Any other `*` is an ordinary character. Patterns may overlap.
- `unprotect` removes exactly the patterns that it's given, and a pin's name is always exact.
- `protect` and `unprotect` need a model with a generation, retired or not. `pin` and `unpin` need a
  device that has reported. Each answers with the whole list, even an empty one.
- Pinning a name again replaces its value, which may be empty. Adding what's there, or removing what
  isn't, succeeds and changes nothing.
- Giving those four commands no pattern or name, an empty one, the same one twice, or any text that
  isn't UTF-8 is malformed.
- `protect` is refused if a pattern covers a setting of one of the model's active generations, or
  one that's pinned on one of its devices. `approve` and `pin` are refused if a setting is protected.
- Such a refusal names one clash, with its generation or device: generations come first, oldest
  first, then devices, and devices and settings go in byte order.
- A retired generation may have protected settings, and `show` prints it whole. Reports are kept
  whole too, so unprotecting makes a setting count again at once.
- Pins last through reports, approvals and retirements. A report that moves the device to another
  model drops them for good, and says how many if it had any.
- The match of a device with pins ends with their number, though "no active generation" doesn't. A
  plan's step for a pinned setting ends with `[pinned]`.
- `exceptions` prints each model's patterns and then its devices' pins, and leaves out empty lists.
  It refuses an unknown model.

### Dropping a model
- `drop` removes a model's generations and patterns, and its devices with their reports and pins. It
  answers with how many generations and devices went, in plain digits, even if one count is 0.
- It's refused if a generation is active, and names the oldest such. It's refused for an unknown
  model too, so a `drop` that's run again after it was saved exits with 1.
- A name that's missing, empty or not UTF-8 is malformed.
- Afterwards the model is unknown, and its devices haven't reported. The next report of one is its
  first, whichever model it names. A device that had moved to another model isn't touched.
- The name can be used again, by an approval or a report. Its numbers then go on from the last one
  that it had, as rule 2 needs: after PX's generations 1 and 2 are dropped, the next is 3.
- The next compaction frees the space. All that it keeps of a dropped model is its name and its last
  number, or nothing if it never had a generation.
