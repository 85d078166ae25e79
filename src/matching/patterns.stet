// The patterns that say which of a model's settings are protected.
pub module

import ./settings { Settings, overlaid }

pub type Patterns = Set<Text>

// Only a `*` at the end is special, and stands for any text.
pub fn covers(pattern: Str, name: Str) -> Bool {
  claim result
    == (name == pattern
      or (pattern.ends_with("*") and name.bytes.starts_with(pattern.bytes[..pattern.size - 1])))

  prefix = pattern.strip_suffix("*") else return name == pattern
  name.starts_with(prefix)
}

pub fn is_protected(patterns: Patterns, name: Text) -> Bool {
  claim result == any pattern: Text { patterns.has(pattern) and covers(pattern, name) }

  patterns.any(pattern => covers(pattern, name))
}

pub fn protects_none(patterns: Patterns, settings: Settings) -> Bool {
  claim result == every name: Text { not (settings.has(name) and is_protected(patterns, name)) }

  settings.all((name, _) => not is_protected(patterns, name))
}

// Returns the first protected name in byte order, if there's any.
pub fn first_protected(patterns: Patterns, settings: Settings) -> Text? {
  claim (result is none) == protects_none(patterns, settings)
  claim if result is some(name) { settings.has(name) and is_protected(patterns, name) }

  settings.filter((name, _) => is_protected(patterns, name)).keys().sorted().first()
}

// Returns what's laid over each generation for a device: its pins, and its protected settings at
// the values that it runs. Those then never differ, and the patterns are only tried once a device.
pub fn overrides(running: Settings, patterns: Patterns, pins: Settings) -> Settings {
  claim every name: Text {
    result.get(name)
      == if pins.has(name) {
        pins.get(name)
      } else if is_protected(patterns, name) {
        running.get(name)
      } else {
        none
      }
  }

  overlaid(running.filter((name, _) => is_protected(patterns, name)), pins)
}
