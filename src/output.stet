// The lines that the commands print.
import unicode
import matching/fleet { Generation, Match }
import matching/patterns { Patterns }
import matching/settings { Plan, Settings }

// Returns a name or a value as one word. Anything that could be misread, or could forge a line of a
// report, is put in quotes and escaped.
pub fn shown(text: Str) -> Text {
  is_plain = not text.is_empty()
    and text.chars.all(c => not (c is '"' | '\\' | '=' | ' ' or needs_escape(c)))
  if is_plain { return text }

  var quoted = "\""
  for c in text.chars {
    if needs_escape(c) {
      quoted.add("\\u\{{Int(c).hex(1)}}")
    } else {
      if c is '"' | '\\' { quoted.push('\\') }
      quoted.push_char(c)
    }
  }

  quoted + "\""
}

// Returns true for a character that's unsafe to print, can't be seen, or could pass for a space.
fn needs_escape(c: Char) -> Bool {
  c.is_unsafe_to_print() or unicode.is_default_ignorable(c) or (c.is_space() and c != ' ')
}

pub fn title(model: Str, number: Int) -> Text { "{shown(model)} generation {number}" }

pub fn generation_line(model: Str, generation: Generation) -> Text {
  status = if generation.is_retired { "retired" } else { "active" }
  "{title(model, generation.number)}: {status}, {generation.settings.size.with_noun("setting", "settings")}\n"
}

pub fn setting_lines(settings: Settings) -> Text {
  entries = settings.entry_list().sorted_by(entry => entry.key[..])
  entries.map(entry => "  {shown(entry.key)}={shown(entry.value)}\n").join("")
}

pub fn pattern_lines(model: Str, patterns: Patterns) -> Text {
  lines = patterns.keys().sorted().map(pattern => "  {shown(pattern)}\n")
  "{shown(model)}: {patterns.size} protected\n" + lines.join("")
}

pub fn pin_lines(device: Str, pins: Settings) -> Text {
  "{shown(device)}: {pins.size} pinned\n" + setting_lines(pins)
}

pub fn match_line(device: Str, model: Str, nearest: Match?, pin_count: Int) -> Text {
  found = nearest else return "{shown(device)}: {shown(model)} has no active generation\n"
  pinned = if pin_count > 0 { ", {pin_count} pinned" } else { "" }
  "{shown(device)}: {title(model, found.number)}, distance {found.distance}{pinned}\n"
}

pub fn moved_line(device: Str, old_model: Str, new_model: Str, pin_count: Int) -> Text {
  unpinned = if pin_count > 0 { ", {pin_count} unpinned" } else { "" }
  "{shown(device)}: model changed from {shown(old_model)} to {shown(new_model)}{unpinned}\n"
}

pub fn dropped_line(model: Str, generation_count: Int, device_count: Int) -> Text {
  counts = "{counted(generation_count, "generation")}, {counted(device_count, "device")}"
  "{shown(model)} is dropped: {counts}\n"
}

// `with_noun` would write 1,200, which is easy to misread where a comma also separates the counts.
fn counted(count: Int, noun: Str) -> Text {
  if count == 1 { "1 {noun}" } else { "{count} {noun}s" }
}

pub fn plan_lines(steps: Plan, running: Settings, pins: Settings) -> Text {
  var lines = ""
  for name in steps.keys().sorted() {
    action = match steps[name] {
      :set(value) => "set {shown(name)}={shown(value)}"
      :remove => "remove {shown(name)}"
    }

    now = if running.get(name) is some(value) { "now {shown(value)}" } else { "missing" }
    mark = if pins.has(name) { " [pinned]" } else { "" }
    lines.add("  {action} ({now}){mark}\n")
  }

  lines
}
