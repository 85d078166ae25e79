fn at_rpm(rpm: Int) -> Settings { Map.of_pairs([("rpm", "{rpm}")]) }

test "each model numbers its own generations, and a retired number isn't reused" {
  var fleet = Fleet.new()
  expect fleet.approve("px", at_rpm(1)) == 1
  expect fleet.approve("px", at_rpm(2)) == 2
  expect fleet.approve("qx", at_rpm(3)) == 1
  expect fleet.retire("px", 2)
  expect fleet.approve("px", at_rpm(4)) == 3
  expect fleet.generation("px", 2) is some(second)
    and second.is_retired
    and second.settings == at_rpm(2)
}

test "only a generation that exists can be retired" {
  var fleet = Fleet.new()
  _ = fleet.approve("px", at_rpm(1))
  expect not fleet.retire("px", each(Int.min_value(), -1, 0, 2, Int.max_value()))
  expect not fleet.retire("qx", 1)
}
