fn at_rpm(rpm: Int) -> Settings { Map.of_pairs([("rpm", "{rpm}")]) }

test "each model numbers its own generations, and a retired number isn't reused" {
  var fleet = Fleet.new()
  expect fleet.approve("px", at_rpm(1)) == 1
  expect fleet.approve("px", at_rpm(2)) == 2
  expect fleet.approve("qx", at_rpm(3)) == 1
  expect fleet.retire("px", 2)
  expect fleet.approve("px", at_rpm(4)) == 3
  expect fleet.generation("px", 2) is some(second)
    and second.is_retired
    and second.settings == at_rpm(2)
}

test "only a generation that exists can be retired" {
  var fleet = Fleet.new()
  _ = fleet.approve("px", at_rpm(1))
  expect not fleet.retire("px", each(Int.min_value(), -1, 0, 2, Int.max_value()))
  expect not fleet.retire("qx", 1)
}

fn tuned(rpm: Int, mode: Str) -> Settings { Map.of_pairs([("rpm", "{rpm}"), ("mode", "{mode}")]) }

test "the closest generation wins, however old, until it's retired" {
  var fleet = Fleet.new()
  fleet.report("well", "px", tuned(1, "auto"))
  expect fleet.nearest("well") is none

  _ = fleet.approve("px", tuned(1, "auto"))
  _ = fleet.approve("px", tuned(2, "auto"))
  expect fleet.nearest("well") == Match { number: 1, distance: 0 }

  expect fleet.retire("px", 1)
  expect fleet.nearest("well") == Match { number: 2, distance: 1 }
  expect fleet.plan_for("well") == Map.of_pairs([("rpm", settings.Step.set("2"))])

  expect fleet.retire("px", 2)
  expect fleet.nearest("well") is none and fleet.plan_for("well") is none
}

test "a tie goes to the newer generation" {
  var fleet = Fleet.new()
  _ = fleet.approve("px", tuned(1, "manual"))
  _ = fleet.approve("px", tuned(2, "auto"))
  _ = fleet.approve("px", tuned(3, "off"))
  fleet.report("well", "px", tuned(1, "auto"))
  expect fleet.nearest("well") == Match { number: 2, distance: 1 }
}

test "a device belongs to the model in its latest report" {
  var fleet = Fleet.new()
  _ = fleet.approve("qx", at_rpm(2))
  _ = fleet.approve("px", at_rpm(1))
  for device in ["well", "dam", "tank"] { fleet.report(device, "px", at_rpm(1)) }
  fleet.report("well", "qx", at_rpm(1))
  expect fleet.nearest("well") == Match { number: 1, distance: 1 }
  expect fleet.model_names() == ["px", "qx"]
  expect fleet.device_names("px") == ["dam", "tank"] and fleet.device_names("qx") == ["well"]
}
