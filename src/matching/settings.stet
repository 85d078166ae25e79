// Sets of settings, and how two of them differ.
pub module

// Each setting's value, by its name. Both are compared exactly, as text.
pub type Settings = Map<Text, Text>

// What to do to each setting that differs, by its name.
pub type Plan = Map<Text, Step>
pub type Step = set(Text) | remove

// Returns the settings with `top` laid over them.
pub fn overlaid(take settings: Settings, top: Settings) -> Settings {
  claim every name: Text {
    result.get(name) == (top.get(name) else (old settings).get(name))
  }

  for name, value in top { settings[name] = value }
  settings
}

// Returns what has to change for a device that runs `running` to run `baseline`, with `overrides`
// laid over it.
pub fn plan(running: Settings, baseline: Settings, overrides: Settings) -> Plan {
  // It has a step for each setting that differs, and for no other.
  claim every name: Text {
    result.has(name) == (running.get(name) != wanted(baseline, overrides, name))
  }

  // A device that follows it ends up with exactly the wanted settings.
  claim every name: Text {
    after_plan(running, result, name) == wanted(baseline, overrides, name)
  }

  claim result.size == distance(running, baseline, overrides)

  var steps: Plan = Map()
  for name, value in overrides {
    invariant every other: Text {
      steps.get(other)
        == if overrides.has(other) and not _rest.has(other) {
          step_for(running, baseline, overrides, other)
        } else {
          none
        }
    }

    invariant steps.size + _rest.entry_list().count(entry => running.get(entry.key) != entry.value)
      == overrides.count((k, v) => running.get(k) != v)

    if running.get(name) != value { steps[name] = :set(value) }
  }

  spec after_overrides = steps.size
  for name, value in baseline {
    invariant every other: Text {
      steps.get(other)
        == if overrides.has(other) or (baseline.has(other) and not _rest.has(other)) {
          step_for(running, baseline, overrides, other)
        } else {
          none
        }
    }

    invariant steps.size + _rest.entry_list()
        .count(entry => running.get(entry.key) != entry.value and not overrides.has(entry.key))
      == after_overrides + baseline.count((k, v) => running.get(k) != v and not overrides.has(k))

    if running.get(name) != value and not overrides.has(name) { steps[name] = :set(value) }
  }

  prove if overrides.is_empty() {
    baseline.count((k, v) => running.get(k) != v and not overrides.has(k))
      == baseline.count((k, v) => running.get(k) != v)
  }

  prove if overrides.is_empty() {
    running.count((k, _) => not baseline.has(k) and not overrides.has(k))
      == running.count((k, _) => not baseline.has(k))
  }

  for name, _ in running {
    invariant every other: Text {
      steps.get(other)
        == if overrides.has(other) or baseline.has(other) or not _rest.has(other) {
          step_for(running, baseline, overrides, other)
        } else {
          none
        }
    }

    invariant steps.size + _rest.entry_list()
        .count(entry => not baseline.has(entry.key) and not overrides.has(entry.key))
      == distance(running, baseline, overrides)

    if not baseline.has(name) and not overrides.has(name) { steps[name] = :remove }
  }

  steps
}

// Returns how many settings differ. It builds no plan and copies no settings, since matching calls
// it for every generation.
pub fn distance(running: Settings, baseline: Settings, overrides: Settings) -> Int {
  // Most devices have no overrides, and this spares them a lookup for each setting that differs.
  if overrides.is_empty() {
    return baseline.count((name, value) => running.get(name) != value)
      + running.count((name, _) => not baseline.has(name))
  }

  off_override = overrides.count((name, value) => running.get(name) != value)
  off_baseline =
    baseline.count((name, value) => running.get(name) != value and not overrides.has(name))
  extra = running.count((name, _) => not baseline.has(name) and not overrides.has(name))
  off_override + off_baseline + extra
}

spec fn wanted(baseline: Settings, overrides: Settings, name: Text) -> Text? {
  if overrides.has(name) { overrides.get(name) } else { baseline.get(name) }
}

spec fn step_for(running: Settings, baseline: Settings, overrides: Settings, name: Text) -> Step? {
  if running.get(name) == wanted(baseline, overrides, name) { return none }
  if wanted(baseline, overrides, name) is some(value) { Step.set(value) } else { Step.remove }
}

// The value that a setting has once the device has followed the plan.
pub spec fn after_plan(running: Settings, steps: Plan, name: Text) -> Text? {
  match steps.get(name) {
    some(:set(value)) => value
    some(:remove) => none
    none => running.get(name)
  }
}
