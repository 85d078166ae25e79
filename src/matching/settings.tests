test "a setting differs if it's changed, missing or extra" {
  running: Settings = Map.of_pairs([("rpm", "1400"), ("mode", "auto"), ("debug", "on")])
  baseline: Settings = Map.of_pairs([("limit", "9"), ("mode", "auto"), ("rpm", "1500")])
  expected: Plan = Map.of_pairs([("rpm", :set("1500")), ("limit", :set("9")), ("debug", :remove)])
  expect plan(running, baseline, Map()) == expected
  expect distance(running, baseline, Map()) == 3
}

test "an empty value isn't a missing one, and numbers are compared as text" {
  expect distance(Map.of_pairs([("note", "")]), Map(), Map()) == 1
  expect distance(Map.of_pairs([("rpm", "50")]), Map.of_pairs([("rpm", "50.0")]), Map()) == 1
}

test "the order of the settings doesn't matter" {
  expect distance(
    Map.of_pairs([("a", "1"), ("b", "2")]),
    Map.of_pairs([("b", "2"), ("a", "1")]),
    Map(),
  ) == 0
}

test "an override takes the baseline's place, even where that lacks the setting" {
  running: Settings = Map.of_pairs([("rpm", "1200"), ("mode", "auto"), ("debug", "on")])
  baseline: Settings = Map.of_pairs([("rpm", "1400"), ("mode", "auto")])
  overrides: Settings =
    Map.of_pairs([("rpm", "1200"), ("mode", "off"), ("debug", "on"), ("limit", "9")])
  expected: Plan = Map.of_pairs([("mode", :set("off")), ("limit", :set("9"))])
  expect plan(running, baseline, overrides) == expected
  expect distance(running, baseline, overrides) == 2
}
