// Reports, and the matches and plans that follow from them.
import server/scenarios
import ../main { ask, expect_error, with_store }

with scenarios

test "a device's match and plan follow approvals, retirements and its own reports" {
  with_store(() => {
    expect_error("plan well", 1, "well hasn't reported")
    expect ask("report px well rpm=1 mode=auto debug=on") == "well: px has no active generation\n"
    expect_error("plan well", 1, "px has no active generation")

    _ = ask("approve px rpm=1 mode=auto")
    _ = ask("approve px rpm=2 mode=auto limit=9")
    expect ask("matches") == "well: px generation 1, distance 1\n"

    _ = ask("retire px 1")
    expect ask("plan well") == """
      well: px generation 2, distance 3
        remove debug (now on)
        set limit=9 (missing)
        set rpm=2 (now 1)

      """

    _ = ask("report px well rpm=2 mode=auto limit=9")
    expect ask("plan well") == "well: px generation 2, distance 0\n"
  })
}

test "a plan shows a difference that's only an invisible character" {
  with_store(() => {
    _ = ask("approve px 'mode=auto\u{200b}'")
    _ = ask("report px well mode=auto")
    expect ask("plan well").ends_with("  set mode=\"auto\\u\{200b}\" (now auto)\n")
  })
}

test "a report with another model moves the device, and says so" {
  with_store(() => {
    _ = ask("approve px rpm=1")
    _ = ask("approve qx rpm=2")
    _ = ask("report px well rpm=1")
    expect ask("report qx well rpm=1")
      == "well: model changed from px to qx\nwell: qx generation 1, distance 1\n"
    expect ask("matches px") == ""
    expect_error("matches zx", 1, "there's no model zx")
  })
}

test "a model with no generation goes with its last device, compacted or not" {
  with_store(() => {
    _ = ask("report PX-20 w rpm=1")
    expect ask("matches PX-20") == "w: PX-20 has no active generation\n"
    expect ask("generations PX-20") == ""
    _ = ask("report PX-200 w rpm=1")
    if each(false, true) { _ = ask("compact") }
    expect_error("matches PX-20", 1, "there's no model PX-20")
    expect_error("generations PX-20", 1, "there's no model PX-20")
  })
}
