# Notes

## Rules that must always hold
1. I'm never shown a generation, or sent toward one, that a crash or a power cut could take away.
2. What a command has confirmed is kept through any crash or compaction, so no generation, pattern
   or pin is lost, and nothing that was dropped comes back. A command that's cut off happens whole
   or not at all.
3. A model's generation numbers only go up, and no number is ever given to two generations, even
   if the model was dropped in between.
4. Once I've approved a generation, its settings never change.
5. A device is matched to a generation of its own model that isn't retired. No other such generation
   is closer, and a tie goes to the newer one. The distance is the number of settings that differ,
   once all of the device's pins are laid over the generation. Protected settings don't count.
6. Following a plan leaves no setting that differs, so every pinned setting has its pinned value. A
   plan never touches a setting that's protected, or one that was right.
7. A setting that an active generation or a pin requires is never protected, so drift from it is
   never hidden.
8. A model is never dropped while it has an active generation, and dropping it changes no answer
   about another model or its devices.
9. Compacting the log never changes an answer.
10. Only `init` starts an empty store, and never over logs whose folder shows that they once held
    something.
11. Every sound store, and every store that a crash or a power cut left, opens with all that was
    confirmed, even if it has names that are now refused. One that never held anything may need
    `init` again first.

## Other rules

### Generations and reports
- A generation needs at least one setting. A report may have none.
- Approving the same settings as the model's newest generation, while that one is active, adds
  nothing and answers with its number. The same settings as any other generation get a new number.
- An approval that's refused uses no number, and nor does one that didn't survive a crash.
- Retiring a generation again succeeds, and changes nothing.
- A model's last active generation may be retired, and a device may report before its model has
  any. Such a device has no match.
- A setting that only one side has differs, so a plan adds or removes it.
- A model exists while it has a generation, retired or not, or a device. So one that was only named
  by mistake in a report is gone once its devices have reported another.
- A device's name is unique across the fleet. A report that gives another model moves it to that
  model. The answer says so, and how many pins were dropped if there were any.

### Input and output
- Names and values are text, and are compared exactly, so `50` isn't `50.0`.
- A name or a pattern can't be empty, though a value can. Nor can a command be given the same
  setting, pattern or name twice, or a `load` file the same device.
- An argument that isn't UTF-8 is malformed in `approve`, `report`, `protect`, `unprotect`, `pin`,
  `unpin` and `drop`. The other commands look it up like any other name.
- If both of a `report`'s names contain `=`, the message says that the model's seems to be missing.
- In a `load` file, values are JSON strings, unknown fields are refused and blank lines are skipped.
- Models, devices, settings, patterns and pins are listed in byte order, and `load` answers in the
  file's order.
- A name, value or pattern that's empty, or has a space, `"`, `\`, `=`, or a control or invisible
  character, is printed in quotes, with escapes. Any space but the ordinary one is escaped too.

### Protected settings and pins
- Patterns may overlap. `unprotect` removes exactly the patterns that it's given, and a pin's name
  is always exact.
- `protect` and `unprotect` need a model with a generation, retired or not. `pin` and `unpin` need a
  device that has reported. Giving any of the four nothing to add or remove is malformed, and each
  answers with the whole list, even an empty one.
- Pinning a name again replaces its value. Adding what's there, or removing what isn't, succeeds and
  changes nothing.
- A `protect`, `approve` or `pin` that would break rule 7 is refused, and names one clash. `protect`
  names its generation or device too: generations come first, oldest first, and then devices.
  Devices and settings go in byte order.
- A retired generation may have protected settings, and `show` prints them. Reports keep theirs too,
  so unprotecting a setting makes it count again at once.
- "No active generation" isn't followed by the number of the device's pins, as a match is.
- `exceptions` prints each model's patterns and then its devices' pins, and leaves out empty lists.
- `generations`, `matches` and `exceptions` refuse an unknown model.

### Dropping a model
- `drop` gives its counts in plain digits, even if one is 0. If it's refused for an active
  generation, it names the oldest.
- Afterwards the model is unknown until an approval or a report names it again. Its devices haven't
  reported, so the next report of one is its first, whichever model it names.
- All that a compaction keeps of a dropped model is its name and its last number, or nothing if it
  never had a generation.

### The log
- If log.end can't be synced, the command says so on standard error, and still succeeds.
- Logs that hold neither a whole record nor a snapshot are lost if there's a log.end, even an empty
  one, or if they're in a state that no crash leaves, such as part of a record with no second file.
  Every command then exits with 3, and changes no file.
- Logs that an unfinished `init` could have left, with no log.end, count as no store.
- `init` in a folder with neither log removes any log.end.
