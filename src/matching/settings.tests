test "a setting differs if it's changed, missing or extra" {
  running: Settings = Map.of_pairs([("rpm", "1400"), ("mode", "auto"), ("debug", "on")])
  wanted: Settings = Map.of_pairs([("limit", "9"), ("mode", "auto"), ("rpm", "1500")])
  expected: Plan = Map.of_pairs([("rpm", :set("1500")), ("limit", :set("9")), ("debug", :remove)])
  expect plan(running, wanted) == expected
  expect distance(running, wanted) == 3
}

test "an empty value isn't a missing one, and numbers are compared as text" {
  expect distance(Map.of_pairs([("note", "")]), Map()) == 1
  expect distance(Map.of_pairs([("rpm", "50")]), Map.of_pairs([("rpm", "50.0")])) == 1
}

test "the order of the settings doesn't matter" {
  expect distance(Map.of_pairs([("a", "1"), ("b", "2")]), Map.of_pairs([("b", "2"), ("a", "1")]))
    == 0
}
