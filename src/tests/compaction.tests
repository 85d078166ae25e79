// When the log is compacted, and what that frees. crashes.tests cuts compactions off.
import server/scenarios { count_writes_containing, power_loss, set_disk_fault, write_file }
import ../storage/events { Removal, Report }
import ../main {
  add_to_log, ask, log_bytes, run_db, with_discontinued, with_small_fleet, with_store,
}

with scenarios

test "compaction drops replaced reports, and a retired number stays used" {
  with_small_fleet(() => {
    _ = ask("report px well rpm=outdated")
    _ = ask("report px well rpm=2")
    _ = ask("retire px 2")
    expect log_bytes().contains("outdated")
    expect ask("compact") == "the store is compacted\n"
    expect not log_bytes().contains("outdated")
    expect ask("matches") == "well: px generation 1, distance 2\n"
    expect ask("approve px rpm=9") == "px generation 3 is approved\n"
  })
}

test "a compaction frees what a dropped model held" {
  with_discontinued(() => {
    held = ["mode", "cal.*", "well", "limit"]
    if each(false, true) { _ = ask("compact") }
    expect held.all(word => log_bytes().contains(word))
    _ = ask("drop px")
    _ = ask("compact")
    expect not held.any(word => log_bytes().contains(word))
  })
}

pub const long_name: Text = "x".repeat(400)

// The log is compacted once it has grown by this much, so a second record with the long name does
// it.
pub const small_compaction_bytes = 800

// A store that any of the `growing` commands will compact.
pub fn with_compaction_near(scene: fn()) {
  with_store(compaction_bytes: small_compaction_bytes, () => {
    _ = ask("approve px rpm=1")
    _ = ask("approve {long_name} rpm=1")
    _ = ask("report px well rpm=outdated")
    _ = ask("report px well rpm=2")
    expect log_bytes().contains("outdated")
    scene()
  })
}

pub const growing: List<Text> = [
  "approve px rpm=2 note={long_name}",
  "retire {long_name} 1",
  "report {long_name} well rpm=3",
]

test "a command that makes the log grow enough compacts it" {
  with_compaction_near(() => {
    _ = ask(growing[each(0..growing.size)])
    expect not log_bytes().contains("outdated")
  })
}

test "a compaction that comes due writes the fleet once" {
  with_compaction_near(() => {
    _ = ask("approve qx rpm=counted")
    expect count_writes_containing("counted") == 1
    _ = ask(growing[each(0..growing.size)])
    expect count_writes_containing("counted") == 2
  })
}

test "a compaction that fails doesn't fail the command, and the next one tries again" {
  with_compaction_near(() => {
    set_disk_fault(:error_after(6))  // That's enough syncs to save the record, but not to compact.
    ended = run_db(growing[0])
    expect ended.exit_code == 0 and ended.stdout == "px generation 2 is approved\n"
    expect ended.stderr.contains("compaction failed") and log_bytes().contains("outdated")

    set_disk_fault(:ok)
    power_loss()
    expect run_db("matches").stdout == "well: px generation 2, distance 1\n"
    expect not log_bytes().contains("outdated")
  })
}

// A store that dropping the model with the long name will compact.
pub fn with_compacting_drop(scene: fn()) {
  with_store(compaction_bytes: small_compaction_bytes, () => {
    _ = ask("report {long_name} well rpm=scrapped")
    expect log_bytes().contains("scrapped")
    scene()
  })
}

test "a drop that makes the log grow enough frees its own model's space" {
  with_compacting_drop(() => {
    _ = ask("drop {long_name}")
    expect not log_bytes().contains("scrapped")
  })
}

// The log library frees a small old log at once, but one of this size only a step at a time.
const large_bytes = 3_000_000

// Writes a file for `load` that has one device, with a setting of about this size.
fn write_large_report(model: Str, word: Str, size: Size) {
  settings = "\{\"note\": \"{word}{"x".repeat(size)}\"}"
  write_file(
    "reports",
    "\{\"device\": \"{model}-1\", \"model\": \"{model}\", \"settings\": {settings}}",
  )
}

test "a load that compacts a large log frees the old one" {
  set_time_limit(120s)
  with_store(() => {
    write_large_report("PX", "scrapped", large_bytes)
    _ = ask("load reports")
    _ = ask("drop PX")
    write_large_report("QX", "live", large_bytes)
    expect run_db("load reports").exit_code == 0
    expect log_bytes().size < large_bytes + 1000
  })
}

// If a crash leaves a compaction due, the next command makes it, however that's answered.
test "any command that compacts a large log has freed the old one when it ends" {
  set_time_limit(120s)
  (command, exit_code) =
    each(("init", 0), ("matches", 0), ("approve px a=1", 0), ("retire px 9", 1), ("compact", 0))
  with_store(() => {
    settings: Map<Text, Text> = Map.of_pairs([("scrapped", "x".repeat(2 * large_bytes))])
    add_to_log(:reported([Report { device: "PX-1", model: "PX", settings }]))
    add_to_log(:dropped(Removal { model: "PX", last_number: 0 }))

    ended = run_db(command)
    expect ended.exit_code == exit_code
    expect log_bytes().size < 1000 and not log_bytes().contains("scrapped")
  })
}
