// Pins and protected settings.
import server/scenarios { CommandResult, count_writes_containing }
import ../main { ask, expect_error, run_db, with_small_fleet, with_store }

with scenarios

test "pin and unpin answer with all of the device's pins" {
  with_small_fleet(() => {
    expect ask("pin well rpm=1 'a b=' 'r*=2'")
      == "well: 3 pinned\n  \"a b\"=\"\"\n  r*=2\n  rpm=1\n"
    expect ask("unpin well 'r*' 'a b' absent") == "well: 1 pinned\n  rpm=1\n"
    expect ask("pin well rpm=2 Z=1") == "well: 2 pinned\n  Z=1\n  rpm=2\n"
    expect ask("unpin well rpm Z") == "well: 0 pinned\n"
    expect_error(each("pin dam rpm=1", "unpin dam rpm"), 1, "dam hasn't reported")
  })
}

test "pins decide which generation is nearest, and their steps are marked" {
  with_small_fleet(() => {
    // The mode was all that made the older generation nearer.
    _ = ask("pin well mode=auto limit=9")
    expect ask("matches") == "well: px generation 2, distance 2, 2 pinned\n"
    expect ask("plan well") == """
      well: px generation 2, distance 2, 2 pinned
        set limit=9 (missing) [pinned]
        set rpm=2 (now 3)

      """
    expect ask("report px well rpm=1 mode=auto limit=9")
      == "well: px generation 1, distance 0, 2 pinned\n"

    for number in [1, 2] { _ = ask("retire px {number}") }
    expect ask("matches") == "well: px has no active generation\n"
  })
}

test "pins last until the device moves to another model, and don't come back" {
  with_small_fleet(() => {
    _ = ask("pin well rpm=7 limit=9")
    for command in ["report px well", "approve px rpm=9", "retire px 1", "compact"] {
      _ = ask(command)
      expect ask("unpin well absent") == "well: 2 pinned\n  limit=9\n  rpm=7\n"
    }

    expect ask("report qx well")
      == "well: model changed from px to qx, 2 unpinned\nwell: qx has no active generation\n"
    expect ask("report px well").starts_with("well: model changed from qx to px\n")
    if each(false, true) { _ = ask("compact") }
    expect ask("unpin well absent") == "well: 0 pinned\n"
  })
}

test "protect and unprotect answer with all of the model's patterns, which may overlap" {
  with_small_fleet(() => {
    expect ask("protect px ip 'cal.*' 'a b'") == "px: 3 protected\n  \"a b\"\n  cal.*\n  ip\n"
    expect ask("unprotect px 'a b' cal.flow 'i*'") == "px: 2 protected\n  cal.*\n  ip\n"
    expect ask("protect px cal.flow ip") == "px: 3 protected\n  cal.*\n  cal.flow\n  ip\n"
    expect ask("unprotect px 'cal.*' ip") == "px: 1 protected\n  cal.flow\n"
    expect ask("unprotect px cal.flow") == "px: 0 protected\n"

    _ = ask("report qx dam")
    for model in ["qx", "zx"] {
      expect_error("protect {model} ip", 1, "{model} has no generation")
      expect_error("unprotect {model} ip", 1, "{model} has no generation")
    }
  })
}

test "a protected setting doesn't count until it's unprotected, and only for its own model" {
  with_small_fleet(() => {
    _ = ask("protect px ip")
    _ = ask("approve qx rpm=1")
    expect ask("report qx dam rpm=1 ip=2") == "dam: qx generation 1, distance 1\n"
    expect ask("report px well rpm=1 mode=auto ip=7") == "well: px generation 1, distance 0\n"
    expect ask("plan well") == "well: px generation 1, distance 0\n"
    if each(false, true) { _ = ask("compact") }
    _ = ask("unprotect px ip")
    expect ask("plan well") == "well: px generation 1, distance 1\n  remove ip (now 7)\n"
  })
}

test "what an active generation or a pin requires can't be protected" {
  with_small_fleet(() => {
    _ = ask("report px dam")
    for device in ["well", "dam"] { _ = ask("pin {device} limit=9 level=1") }
    if each(false, true) { _ = ask("compact") }
    expect_error("protect px ip '*'", 1, "can't protect mode: px generation 1 sets it")
    expect_error("protect px ip 'l*'", 1, "can't protect level: it's pinned on dam")
    _ = ask("retire px 1")
    expect_error("protect px rpm", 1, "can't protect rpm: px generation 2 sets it")

    // Neither a retired generation nor another model's device stands in the way.
    _ = ask("retire px 2")
    for device in ["well", "dam"] { _ = ask("report qx {device}") }
    _ = ask("pin well limit=9")
    expect ask("protect px '*'") == "px: 1 protected\n  *\n"
    _ = ask("compact")
    expect ask("show px 1") == "px generation 1: retired, 2 settings\n  mode=auto\n  rpm=1\n"
    expect_error("approve px rpm=1", 1, "rpm is protected for px")
  })
}

test "a protected setting can't be approved or pinned, and the refusal uses no number" {
  with_small_fleet(() => {
    _ = ask("protect px 'cal.*'")
    expect_error("approve px rpm=9 cal.flow=1", 1, "cal.flow is protected for px")
    expect_error("pin well rpm=9 cal.flow=1", 1, "cal.flow is protected for px")
    expect ask("unpin well cal.flow") == "well: 0 pinned\n"
    expect ask("approve px calm=1") == "px generation 3 is approved\n"
    expect ask("approve qx cal.flow=1") == "qx generation 1 is approved\n"
  })
}

test "exceptions lists each model's patterns and then its devices' pins, unless they're empty" {
  with_small_fleet(() => {
    expect ask("exceptions") == "" and ask("exceptions px") == ""
    for report in ["px 'north dam'", "px tank", "Qx weir"] { _ = ask("report {report}") }
    for device in ["well", "weir", "'north dam'"] { _ = ask("pin {device} rpm=7") }
    _ = ask("protect px ip")
    expect ask("exceptions Qx") == "weir: 1 pinned\n  rpm=7\n"
    expect ask("exceptions") == """
      weir: 1 pinned
        rpm=7
      px: 1 protected
        ip
      "north dam": 1 pinned
        rpm=7
      well: 1 pinned
        rpm=7

      """
    expect_error("exceptions zx", 1, "there's no model zx")
  })
}

test "adding what's there, or removing what isn't, writes nothing" {
  with_small_fleet(() => {
    expect ask("pin well rpm=counted") == ask("pin well rpm=counted")
    _ = ask("unpin well absent")
    expect count_writes_containing("counted") == 1

    expect ask("protect px tallied") == ask("protect px tallied")
    _ = ask("unprotect px absent")
    expect count_writes_containing("tallied") == 1
  })
}

const well_7: Text = `{"device": "well-7", "model": "PX", "settings": {"rpm": "1400", "mode": "manual", "ip": "10.0.0.7", "cal.flow": "1.02", "calm": "on"}}`
const well_7_moved: Text = `{"device": "well-7", "model": "QX", "settings": {"rpm": "1200"}}`
const dam_2: Text = `{"device": "dam-2", "model": "PX", "settings": {"rpm": "1400", "mode": "auto", "ip": "10.0.0.2", "cal.flow": "0.98", "cal.level": "-3"}}`

test "a site keeps its own address, calibration and speed" {
  with_store(() => {
    expect ask("approve PX rpm=1400 mode=auto") == "PX generation 1 is approved\n"
    expect run_db("load -", input: "{well_7}\n{dam_2}\n") == CommandResult {
      stdout: "well-7: PX generation 1, distance 4\ndam-2: PX generation 1, distance 3\n",
    }

    expect ask("protect PX ip 'cal.*'") == "PX: 2 protected\n  cal.*\n  ip\n"
    expect ask("pin well-7 rpm=1200") == "well-7: 1 pinned\n  rpm=1200\n"
    expect ask("plan well-7") == """
      well-7: PX generation 1, distance 3, 1 pinned
        remove calm (now on)
        set mode=auto (now manual)
        set rpm=1200 (now 1400) [pinned]

      """
    expect_error("approve PX rpm=1500 cal.flow=1", 1, "cal.flow is protected for PX")
    expect run_db("load -", input: "{well_7_moved}\n{dam_2}\n") == CommandResult {
      stdout: """
        well-7: model changed from PX to QX, 1 unpinned
        well-7: QX has no active generation
        dam-2: PX generation 1, distance 0

        """,
    }
  })
}
