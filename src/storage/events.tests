fn approval(number: Int) -> List<u8> {
  bytes.encode(Event.approved(Approval { model: "px", number, settings: Map() }))
}

test "a log that repeats a number, skips one or retires an unknown one is refused" {
  var fleet = Fleet.new()
  expect replay(edit fleet, approval(1))
  expect not replay(edit fleet, approval(each(0, 1, 3)))
  expect not apply(edit fleet, :retired(Retirement { model: "px", number: 2 }))
  expect not replay(edit fleet, "not an event")
  expect fleet.last_number("px") == 1
}
