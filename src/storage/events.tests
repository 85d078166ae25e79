fn approval(number: Int) -> List<u8> {
  bytes.encode(Event.approved(Approval { model: "px", number, settings: Map() }))
}

test "a log that repeats a number, skips one or retires an unknown one is refused" {
  var fleet = Fleet.new()
  expect replay(edit fleet, approval(1))
  expect not replay(edit fleet, approval(each(0, 1, 3)))
  expect not apply(edit fleet, :retired(Retirement { model: "px", number: 2 }))
  expect not replay(edit fleet, "not an event")
  expect fleet.last_number("px") == 1
}

test "a log that would leave a required setting protected is refused" {
  var fleet = Fleet.new()
  ip: Settings = Map.of_pairs([("ip", "1")])
  _ = fleet.approve("px", Map.of_pairs([("rpm", "1")]))
  fleet.report("well", "px", Map())
  expect fleet.set_pins("well", Map.of_pairs([("mode", "off")]))
  expect fleet.set_patterns("px", Set.of(["ip"]))
  expect not apply(
    edit fleet,
    each(
      :approved(Approval { model: "px", number: 2, settings: ip }),
      :pinned(Pinning { device: "well", pins: ip }),
      :protected(Protection { model: "px", patterns: Set.of(["r*"]) }),
      :protected(Protection { model: "px", patterns: Set.of(["mode"]) }),
    ),
  )
}

fn removal(last_number: Size) -> List<u8> {
  bytes.encode(Event.dropped(Removal { model: "px", last_number }))
}

test "a log that drops a live model, or goes back on a dropped one's numbers, is refused" {
  var fleet = Fleet.new()
  expect replay(edit fleet, removal(2))  // A snapshot begins a model that was dropped like this.
  expect not replay(edit fleet, approval(each(1, 2, 4)))
  expect replay(edit fleet, approval(3))
  expect not replay(edit fleet, removal(3))
  expect fleet.retire("px", 3)
  expect not replay(edit fleet, removal(each(0, 2, 4)))
  expect replay(edit fleet, removal(3))
  expect not apply(edit fleet, :retired(Retirement { model: "px", number: 3 }))
  expect fleet.last_number("px") == 3
}
