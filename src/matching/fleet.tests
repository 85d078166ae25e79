fn at_rpm(rpm: Int) -> Settings { Map.of_pairs([("rpm", "{rpm}")]) }

test "each model numbers its own generations, and a retired number isn't reused" {
  var fleet = Fleet.new()
  expect fleet.approve("px", at_rpm(1)) == 1
  expect fleet.approve("px", at_rpm(2)) == 2
  expect fleet.approve("qx", at_rpm(3)) == 1
  expect fleet.retire("px", 2)
  expect fleet.approve("px", at_rpm(4)) == 3
  expect fleet.generation("px", 2) is some(second)
    and second.is_retired
    and second.settings == at_rpm(2)
}

test "only a generation that exists can be retired" {
  var fleet = Fleet.new()
  _ = fleet.approve("px", at_rpm(1))
  expect not fleet.retire("px", each(Int.min_value(), -1, 0, 2, Int.max_value()))
  expect not fleet.retire("qx", 1)
}

fn tuned(rpm: Int, mode: Str) -> Settings { Map.of_pairs([("rpm", "{rpm}"), ("mode", "{mode}")]) }

test "the closest generation wins, however old, until it's retired" {
  var fleet = Fleet.new()
  fleet.report("well", "px", tuned(1, "auto"))
  expect fleet.nearest("well") is none

  _ = fleet.approve("px", tuned(1, "auto"))
  _ = fleet.approve("px", tuned(2, "auto"))
  expect fleet.nearest("well") == Match { number: 1, distance: 0 }

  expect fleet.retire("px", 1)
  expect fleet.nearest("well") == Match { number: 2, distance: 1 }
  expect fleet.plan_for("well") == Map.of_pairs([("rpm", settings.Step.set("2"))])

  expect fleet.retire("px", 2)
  expect fleet.nearest("well") is none and fleet.plan_for("well") is none
}

test "a tie goes to the newer generation" {
  var fleet = Fleet.new()
  _ = fleet.approve("px", tuned(1, "manual"))
  _ = fleet.approve("px", tuned(2, "auto"))
  _ = fleet.approve("px", tuned(3, "off"))
  fleet.report("well", "px", tuned(1, "auto"))
  expect fleet.nearest("well") == Match { number: 2, distance: 1 }
}

test "a device belongs to the model in its latest report" {
  var fleet = Fleet.new()
  _ = fleet.approve("qx", at_rpm(2))
  _ = fleet.approve("px", at_rpm(1))
  for device in ["well", "dam", "tank"] { fleet.report(device, "px", at_rpm(1)) }
  fleet.report("well", "qx", at_rpm(1))
  expect fleet.nearest("well") == Match { number: 1, distance: 1 }
  expect fleet.model_names() == ["px", "qx"]
  expect fleet.device_names("px") == ["dam", "tank"] and fleet.device_names("qx") == ["well"]
}

test "a model is only dropped once it's all retired, and with its own last number" {
  var fleet = Fleet.new()
  for rpm in 1..=3 { _ = fleet.approve("px", at_rpm(rpm)) }
  expect fleet.retire("px", 1)
  expect fleet.oldest_active("px") == 2 and not fleet.drop("px", 3)
  expect fleet.retire("px", 2) and fleet.retire("px", 3)
  expect not fleet.drop("px", each(0, 2, 4))
  expect fleet.generation_count("px") == 3
  expect fleet.drop("px", 3)
}

test "a dropped model leaves nothing but its last number, and takes nothing of another's" {
  var fleet = Fleet.new()
  for model in ["px", "qx"] {
    _ = fleet.approve(model, at_rpm(1))
    expect fleet.set_patterns(model, Set.of(["ip"]))
  }

  for device in ["well", "dam", "tank"] { fleet.report(device, "px", at_rpm(1)) }
  fleet.report("dam", "qx", at_rpm(2))
  for device in ["well", "dam"] { expect fleet.set_pins(device, at_rpm(2)) }
  expect fleet.retire("px", 1) and fleet.drop("px", 1)

  expect fleet.model_names() == ["qx"] and fleet.patterns("px").is_empty()
  expect fleet.generations.size() == 1 and fleet.devices.by_id.size() == 1
  expect fleet.latest_report("well") is none and fleet.pins("well").is_empty()
  expect fleet.nearest("dam") == Match { number: 1, distance: 0 }
  expect fleet.patterns("qx") == Set.of(["ip"])
  expect not fleet.set_patterns("px", Set.of(["ip"]))

  expect fleet.approve("px", at_rpm(1)) == 2
  expect fleet.generations_of("px").map(generation => generation.number) == [2]
  expect fleet.generation("px", 1) is none and not fleet.retire("px", 1)
  fleet.report("well", "px", at_rpm(1))
  expect fleet.nearest("well") == Match { number: 2, distance: 0 }
}
