// Approving, retiring and listing generations.
import server/scenarios
import ../main { ask, expect_error, with_store }

with scenarios

test "approvals are numbered for each model, and outlast another init" {
  with_store(() => {
    expect ask("approve qx rpm=1") == "qx generation 1 is approved\n"
    expect ask("approve px rpm=1 mode=auto") == "px generation 1 is approved\n"
    expect ask("approve px rpm=2") == "px generation 2 is approved\n"
    _ = ask("init")
    expect ask("generations qx") == "qx generation 1: active, 1 setting\n"
    expect ask("generations") == """
      px generation 1: active, 2 settings
      px generation 2: active, 1 setting
      qx generation 1: active, 1 setting

      """
    expect_error("generations zx", 1, "there's no model zx")
  })
}

test "repeating the newest approval adds nothing, but going back to an older one does" {
  with_store(() => {
    _ = ask("approve px a=1 b=1")
    expect ask("approve px b=1 a=1") == "px generation 1 is approved\n"
    _ = ask("approve px a=2")
    expect ask("approve px a=1 b=1") == "px generation 3 is approved\n"
  })
}

test "a retired generation keeps its settings and its number" {
  with_store(() => {
    _ = ask("approve px rpm=1 note= 'url=a?b=c'")
    for _ in 0..2 { expect ask("retire px 1") == "px generation 1 is retired\n" }
    expect ask("approve px rpm=1 note= 'url=a?b=c'") == "px generation 2 is approved\n"
    expect ask("show px 1") == """
      px generation 1: retired, 3 settings
        note=""
        rpm=1
        url="a?b=c"

      """
  })
}

test "a generation that doesn't exist can't be retired or shown" {
  with_store(() => {
    _ = ask("approve px rpm=1")
    for command in ["retire", "show"] {
      for number in [0, 2, Int.min_value(), Int.max_value()] {
        expect_error("{command} px {number}", 1, "there's no px generation {number}")
      }

      expect_error("{command} qx 1", 1, "there's no qx generation 1")
    }
  })
}
