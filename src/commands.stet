// What each command does. Each returns its answer, which it takes from a fleet that's safe on disk.
import matching/fleet { Fleet, Generation, LatestReport, has_report }
import matching/patterns { Patterns, first_protected }
import matching/settings { Settings, overlaid }
import storage/events { Approval, Pinning, Protection, Removal, Report, Retirement }
import storage/store { Store }
import ./output { shown, title }

pub data Refusal { message: Text }

pub fn init(db: Store) -> Text {
  store.create(db)
  "the store is ready\n"
}

pub fn approve(db: Store, model: Text, settings: Settings) -> Text {
  // The generation that it names is active, and has the settings that were asked for.
  claim if succeeds { title called }
  claim before title(named, number) {
    named == model
      and last store.change returned saved
      and saved.generation(model, number) is some(approved)
      and approved.settings == settings
      and not approved.is_retired
  }

  if settings.is_empty() {
    fail Refusal { message: "a generation needs at least one setting" }
  }

  fleet = store.change(db, before => {
    check_unprotected(before, model, settings)

    // An approval that was cut off may have been saved, so running it again mustn't add a twin.
    last = before.last_number(model)
    if before.generation(model, last) is some(newest)
        and not newest.is_retired
        and newest.settings == settings {
      return none
    }

    :approved(Approval { model, number: last + 1, settings })
  })

  "{title(model, fleet.last_number(model))} is approved\n"
}

pub fn retire(db: Store, model: Text, number: Int) -> Text {
  claim if succeeds {
    last store.change returned saved
      and saved.generation(model, number) is some(retired)
      and retired.is_retired
  }

  _ = store.change(db, before => {
    if find_generation(before, model, number).is_retired { return none }
    :retired(Retirement { model, number })
  })

  "{title(model, number)} is retired\n"
}

pub fn show(db: Store, model: Text, number: Int) -> Text {
  fleet = store.load(db)
  generation = find_generation(fleet, model, number)
  output.generation_line(model, generation) + output.setting_lines(generation.settings)
}

pub fn generations(db: Store, only_model: Text?) -> Text {
  fleet = store.load(db)
  var lines = ""
  for model in chosen_models(fleet, only_model) {
    for generation in fleet.generations_of(model) {
      lines.add(output.generation_line(model, generation))
    }
  }

  lines
}

// Saves all of the reports or none, and answers with each one's match.
pub fn report(db: Store, reports: [Report]) -> Text {
  claim if succeeds {
    last store.change returned saved and every device: Text {
      if reports.last_where(given => given.device == device) is some(latest) {
        has_report(saved, device, latest.model, latest.settings)
      }
    }
  }

  // Only the fleet before the change shows what moved. `store.change` edits that fleet in place, as
  // it's too large to copy, so these lines have to be made inside the closure.
  var lines = ""
  fleet = store.change(db, before => {
    lines = moved_lines(before, reports)
    :reported(reports)
  })

  for each_report in reports { lines.add(match_line(fleet, each_report.device)) }
  lines
}

// Returns a line for each device that these reports will move to another model.
fn moved_lines(before: Fleet, reports: [Report]) -> Text {
  var lines = ""
  for each_report in reports {
    earlier = before.latest_report(each_report.device) else continue
    if earlier.model != each_report.model {
      pin_count = before.pins(each_report.device).size
      lines.add(output.moved_line(each_report.device, earlier.model, each_report.model, pin_count))
    }
  }

  lines
}

pub fn matches(db: Store, only_model: Text?) -> Text {
  fleet = store.load(db)
  var lines = ""
  for model in chosen_models(fleet, only_model) {
    for device in fleet.device_names(model) { lines.add(match_line(fleet, device)) }
  }

  lines
}

pub fn plan(db: Store, device: Text) -> Text {
  fleet = store.load(db)
  latest = find_report(fleet, device)
  steps = fleet.plan_for(device)
    else fail Refusal { message: "{shown(latest.model)} has no active generation" }
  match_line(fleet, device) + output.plan_lines(steps, latest.settings, fleet.pins(device))
}

pub fn protect(db: Store, model: Text, added: Patterns) -> Text {
  claim if succeeds {
    last store.change returned saved and saved.patterns(model).has_all(added)
  }

  change_patterns(db, model, before => {
    check_not_required(before, model, added)
    before.patterns(model).union(added)
  })
}

pub fn unprotect(db: Store, model: Text, removed: Patterns) -> Text {
  claim if succeeds {
    last store.change returned saved and not saved.patterns(model).has_any(removed)
  }

  change_patterns(db, model, before => before.patterns(model).difference(removed))
}

// Gives the model the patterns that `revised` returns, and answers with all of them.
fn change_patterns(db: Store, model: Text, revised: fn(Fleet) -> Patterns fails Refusal) -> Text {
  fleet = store.change(db, before => {
    check_has_generation(before, model)
    patterns = revised(before)
    if patterns == before.patterns(model) { return none }
    :protected(Protection { model, patterns })
  })

  output.pattern_lines(model, fleet.patterns(model))
}

pub fn pin(db: Store, device: Text, added: Settings) -> Text {
  claim if succeeds {
    last store.change returned saved
      and every name, value in added { saved.pins(device).get(name) == value }
  }

  change_pins(db, device, (before, model) => {
    check_unprotected(before, model, added)
    overlaid(before.pins(device), added)
  })
}

pub fn unpin(db: Store, device: Text, names: Set<Text>) -> Text {
  claim if succeeds {
    last store.change returned saved and every name in names { not saved.pins(device).has(name) }
  }

  change_pins(
    db,
    device,
    (before, _) => before.pins(device).filter((name, _) => not names.has(name)),
  )
}

// Gives the device the pins that `revised` returns, and answers with all of them. `revised` is
// passed the fleet and the device's model.
fn change_pins(
  db: Store,
  device: Text,
  revised: fn(Fleet, Text) -> Settings fails Refusal,
) -> Text {
  fleet = store.change(db, before => {
    pins = revised(before, find_report(before, device).model)
    if pins == before.pins(device) { return none }
    :pinned(Pinning { device, pins })
  })

  output.pin_lines(device, fleet.pins(device))
}

pub fn exceptions(db: Store, only_model: Text?) -> Text {
  fleet = store.load(db)
  var lines = ""
  for model in chosen_models(fleet, only_model) {
    patterns = fleet.patterns(model)
    if not patterns.is_empty() { lines.add(output.pattern_lines(model, patterns)) }
    for device in fleet.device_names(model) {
      pins = fleet.pins(device)
      if not pins.is_empty() { lines.add(output.pin_lines(device, pins)) }
    }
  }

  lines
}

pub fn drop(db: Store, model: Text) -> Text {
  claim if succeeds {
    last store.change returned saved
      and saved.generation_count(model) == 0
      and saved.patterns(model).is_empty()
      and every device: Text {
        not (saved.latest_report(device) is some(left) and left.model == model)
      }
  }

  // The answer counts what's dropped, which is gone from the fleet that `store.change` returns. So
  // it's made inside the closure, and only returned once the drop is safe on disk.
  var answer = ""
  _ = store.change(db, before => {
    check_has_model(before, model)
    if before.oldest_active(model) is some(number) {
      fail Refusal { message: "can't drop {shown(model)}: generation {number} is active" }
    }

    answer =
      output.dropped_line(model, before.generation_count(model), before.device_names(model).size)
    last_number = Size.of(before.last_number(model)) else panic("no model has had 2^56 generations")
    :dropped(Removal { model, last_number })
  })

  answer
}

pub fn compact(db: Store) -> Text {
  store.compact(db)
  "the store is compacted\n"
}

fn match_line(fleet: Fleet, device: Text) -> Text {
  latest = fleet.latest_report(device) else panic("only a device that has reported is matched")
  output.match_line(device, latest.model, fleet.nearest(device), fleet.pins(device).size)
}

fn chosen_models(fleet: Fleet, only_model: Text?) -> List<Text> {
  model = only_model else return fleet.model_names()
  check_has_model(fleet, model)
  [model]
}

fn find_generation(fleet: Fleet, model: Text, number: Int) -> read Generation {
  fleet.generation(model, number) else fail Refusal { message: "there's no {title(model, number)}" }
}

fn find_report(fleet: Fleet, device: Text) -> LatestReport {
  fleet.latest_report(device) else fail Refusal { message: "{shown(device)} hasn't reported" }
}

fn check_has_model(fleet: Fleet, model: Text) {
  if not fleet.has_model(model) { fail Refusal { message: "there's no model {shown(model)}" } }
}

fn check_has_generation(fleet: Fleet, model: Text) {
  if fleet.generation_count(model) == 0 {
    fail Refusal { message: "{shown(model)} has no generation" }
  }
}

fn check_unprotected(fleet: Fleet, model: Text, settings: Settings) {
  if first_protected(fleet.patterns(model), settings) is some(name) {
    fail Refusal { message: "{shown(name)} is protected for {shown(model)}" }
  }
}

// This is the rule of `Fleet.can_protect`, with a message for the user. If it let through what that
// refuses, `store.append` would panic. Of several clashes, it names the first in the order of the
// lists, which a compaction can't change.
fn check_not_required(fleet: Fleet, model: Text, patterns: Patterns) {
  claim if fleet.generation_count(model) > 0 { succeeds == fleet.can_protect(model, patterns) }

  for generation in fleet.generations_of(model) {
    if not generation.is_retired and first_protected(patterns, generation.settings) is some(name) {
      fail Refusal {
        message: "can't protect {shown(name)}: {title(model, generation.number)} sets it",
      }
    }
  }

  for device in fleet.device_names(model) {
    if first_protected(patterns, fleet.pins(device)) is some(name) {
      fail Refusal { message: "can't protect {shown(name)}: it's pinned on {shown(device)}" }
    }
  }
}
