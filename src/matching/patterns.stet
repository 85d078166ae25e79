// The patterns that say which of a model's settings are protected.
pub module

import ./settings { Settings }

pub type Patterns = Set<Text>

// Only a `*` at the end is special, and stands for any text.
pub fn covers(pattern: Str, name: Str) -> Bool {
  prefix = pattern.strip_suffix("*") else return name == pattern
  name.starts_with(prefix)
}

pub fn is_protected(patterns: Patterns, name: Text) -> Bool {
  patterns.any(pattern => covers(pattern, name))
}

pub fn protects_none(patterns: Patterns, settings: Settings) -> Bool {
  settings.all((name, _) => not is_protected(patterns, name))
}

// Returns the first protected name in byte order, if there's any.
pub fn first_protected(patterns: Patterns, settings: Settings) -> Text? {
  claim (result is none) == protects_none(patterns, settings)
  claim if result is some(name) { settings.has(name) and is_protected(patterns, name) }

  settings.filter((name, _) => is_protected(patterns, name)).keys().sorted().first()
}
