# Notes

## Open questions
SPEC.md leaves these open. Each is followed by what the program does today.

- **Does a setting that only one side has count as differing?** Yes. The plan adds one that the
  device lacks, and removes one that the generation lacks.
- **Are `50` and `50.0` the same value?** No. Names and values are text, and are compared exactly.
- **Must a match be stored?** It isn't. Approvals, retirements and reports are stored, and a match
  is worked out from them when it's asked for, so it can't be stale or outlive its generation.
- **Is a number used up by an approval that a crash cut off?** Only if the approval survived. If it
  didn't, nobody was ever shown that number, and the next approval gets it.
- **May a model's last active generation be retired?** Yes, since a bad baseline has to be
  withdrawable. Its devices then have no match until another is approved.
- **Should a read answer when the disk is full or read-only?** It needs to write to the store's
  folder, to confirm that the log is safe. So it may exit with 3 and no answer, and after a crash it
  does until there's room for a copy of the log. It could answer with a warning instead, but might
  then name a generation that a power cut takes away.
- **Must numbers stay used after a restore?** They don't. A store that's restored from an older
  backup, or made again by `init` after its logs were deleted, gives out the lost numbers again.
  Preventing that needs a record outside the store, or a command that skips numbers.

## Rules that must always hold
1. I'm never shown a generation, or sent toward one, that a crash or a power cut could take away.
2. A model's generation numbers only go up, and no number is ever given to two generations.
3. Once I've approved a generation, its settings never change.
4. A device is matched to a generation of its own model that isn't retired. No other such generation
   is closer, and a tie goes to the newer one.
5. A match's distance is the number of settings that differ.
6. Following a plan puts the device exactly on its generation, and touches nothing that was right.
7. What a command has confirmed is kept. One that's cut off happens whole or not at all.
8. Compacting the log never changes an answer.

## Other rules
- Approving the same settings as the model's newest generation, while that one is active, adds
  nothing and answers with its number. The same settings as any other generation get a new number.
- A generation needs at least one setting. A report may have none.
- Retiring a generation again succeeds, and changes nothing.
- A device may report before its model has any generation.
- A model exists while it has a generation, retired or not, or a device. So one that was only named
  by mistake in a report is gone once its devices have reported another.
- A device's name is unique across the fleet. A report that gives another model moves it to that
  model, and the answer says so.
- A name can't be empty, though a value can. A setting that's given twice is refused, and so is a
  device that's in one `load` file twice.
- Names and values have to be UTF-8 to be saved.
- In a `load` file, values are JSON strings, unknown fields are refused and blank lines are skipped.
- Models, devices and settings are listed in byte order, and `load` answers in the file's order.
- A name or value that's empty, or has a space, `"`, `\`, `=`, or a control or invisible character,
  is printed in quotes, with escapes. Any space but the ordinary one is escaped too.
- The log reports on standard error when it's created, repaired or rewritten. If the note of its
  length can't be synced, the command says so there too, and still succeeds.
