// Logs whose records were damaged after they were confirmed.
import server/scenarios { power_loss, read_file_bytes, write_file }
import ../storage/events { Approval, Event, Retirement }
import ../main { add_to_log, all_views, ask, expect_error, run_db, with_small_fleet }

with scenarios

test "damage to the newest approval stops the store, so that its number isn't reused" {
  with_small_fleet(() => {
    _ = ask("approve px rpm=newest")
    var log = read_file_bytes("db/log.0") else panic("a new store uses its first file")
    at = log.find_bytes("newest") else panic("the log holds the value")
    harm = each("damaged", "cut short")
    if harm == "damaged" { log[at] = 'N' } else { log.truncate(at) }
    write_file("db/log.0", log)

    for command in ["approve px rpm=9", "matches", "init"] {
      refused = run_db(command)
      expect refused.exit_code == 3 and refused.stdout == "" and refused.stderr.contains(harm)
    }
  })
}

// Approves generation 3, runs `meanwhile`, cuts the power, and then damages that approval's record.
fn check_damage_after_power_cut(meanwhile: fn()) {
  with_small_fleet(() => {
    expect ask("approve px rpm=newest") == "px generation 3 is approved\n"
    meanwhile()
    power_loss()
    for path in ["db/log.0", "db/log.1"] {
      var log = read_file_bytes(path) else panic("a log has two files")
      at = log.find_bytes("newest") else continue
      log[at] = 'N'
      write_file(path, log)
    }

    refused = run_db("approve px rpm=9")
    expect refused.stdout == "" and refused.exit_code == 3
    expect refused.stderr.contains("is damaged") or refused.stderr.contains("is cut short")
  })
}

test "a damaged approval isn't taken for an unfinished write after a refusal and a power cut" {
  check_damage_after_power_cut(() => expect_error("retire px 9", 1, "there's no px generation 9"))
}

test "however the next command ends, a confirmed approval never passes for an unfinished write" {
  set_time_limit(120s)
  command = each("init", "matches", "retire px 9", "retire px 1", "report px well", "compact")
  check_damage_after_power_cut(() => simulate(() => { _ = run_db(command) }))
}

const damaged_bytes = 400  // The rest of so small a log is padding.

test "damage to any byte of the log stops the store, or changes no answer" {
  set_time_limit(120s)
  is_compacted = each(false, true)
  with_small_fleet(() => {
    if is_compacted { _ = ask("compact") }
    _ = ask("retire px 1")
    before = all_views()
    path = if is_compacted { "db/log.1" } else { "db/log.0" }
    var log = read_file_bytes(path) else panic("a log has two files")
    expect log[damaged_bytes..].all(byte => byte == 0)
    log[each(0..damaged_bytes)] ^= 1
    write_file(path, log)

    now = all_views()
    expect now == before or now.all(view => view == (3, ""))
  })
}

test "a log with good checksums stops the store if its events don't fit together" {
  event: Event = each(
    :approved(Approval { model: "px", number: 2, settings: Map() }),
    :approved(Approval { model: "px", number: 4, settings: Map() }),
    :retired(Retirement { model: "px", number: 3 }),
  )
  with_small_fleet(() => {
    add_to_log(event)
    for command in ["approve px rpm=9", "matches", "compact", "init"] {
      refused = run_db(command)
      expect refused.exit_code == 3
        and refused.stdout == ""
        and refused.stderr.contains("can't open the store")
    }
  })
}
