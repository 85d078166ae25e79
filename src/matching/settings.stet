// Sets of settings, and how two of them differ.
pub module

// Each setting's value, by its name. Both are compared exactly, as text.
pub type Settings = Map<Text, Text>

// What to do to each setting that differs, by its name.
pub type Plan = Map<Text, Step>
pub type Step = set(Text) | remove

// Returns the settings with `top` laid over them.
pub fn overlaid(take settings: Settings, top: Settings) -> Settings {
  claim every name: Text {
    result.get(name) == (top.get(name) else (old settings).get(name))
  }

  for name, value in top { settings[name] = value }
  settings
}

// Returns what has to change for a device that runs `running` to run `wanted`.
pub fn plan(running: Settings, wanted: Settings) -> Plan {
  // It has a step for each setting that differs, and for no other.
  claim every name: Text { result.has(name) == (running.get(name) != wanted.get(name)) }

  // A device that follows it ends up with exactly the wanted settings.
  claim every name: Text {
    match result.get(name) {
      some(:set(value)) => wanted.get(name) == value
      some(:remove) => not wanted.has(name)
      none => wanted.get(name) == running.get(name)
    }
  }

  claim result.size == distance(running, wanted)

  var steps: Plan = Map()
  for name, value in wanted {
    invariant every other: Text {
      steps.get(other)
        == if _rest.has(other) or not wanted.has(other) {
          none
        } else {
          step_for(running, wanted, other)
        }
    }

    invariant steps.size + _rest.entry_list().count(entry => running.get(entry.key) != entry.value)
      == wanted.count((k, v) => running.get(k) != v)

    if running.get(name) != value { steps[name] = :set(value) }
  }

  for name, _ in running {
    invariant every other: Text {
      steps.get(other)
        == if _rest.has(other) and not wanted.has(other) {
          none
        } else {
          step_for(running, wanted, other)
        }
    }

    invariant steps.size + _rest.entry_list().count(entry => not wanted.has(entry.key))
      == distance(running, wanted)

    if not wanted.has(name) { steps[name] = :remove }
  }

  steps
}

// Returns how many settings differ. It builds no plan, since matching calls it for every
// generation.
pub fn distance(running: Settings, wanted: Settings) -> Int {
  changed_or_missing = wanted.count((name, value) => running.get(name) != value)
  extra = running.count((name, _) => not wanted.has(name))
  changed_or_missing + extra
}

spec fn step_for(running: Settings, wanted: Settings, name: Text) -> Step? {
  if running.get(name) == wanted.get(name) { return none }
  if wanted.get(name) is some(value) { Step.set(value) } else { Step.remove }
}
