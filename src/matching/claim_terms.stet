// The terms in which claims describe the fleet. None of them is built into the program.
part of fleet

pub spec fn is_empty(fleet: Fleet) -> Bool {
  every name: Text {
    fleet.last_number(name) == 0
      and fleet.latest_report(name) is none
      and fleet.patterns(name).is_empty()
      and fleet.pins(name).is_empty()
  }
}

pub spec fn has_report(fleet: Fleet, device: Text, model: Text, settings: Settings) -> Bool {
  fleet.latest_report(device) is some(report)
    and report.model == model
    and identical(report.settings, settings)
}

spec fn Fleet.required(self, device: Text, generation: Generation, name: Text) -> Text? {
  if @pins(device).has(name) { @pins(device).get(name) } else { generation.settings.get(name) }
}

spec fn Fleet.differs(
  self,
  device: Text,
  report: LatestReport,
  generation: Generation,
  name: Text,
) -> Bool {
  not is_protected(@patterns(report.model), name)
    and report.settings.get(name) != @required(device, generation, name)
}

spec fn Fleet.distance_to(self, device: Text, report: LatestReport, generation: Generation) -> Int {
  distance(
    report.settings,
    generation.settings,
    overrides(report.settings, @patterns(report.model), @pins(device)),
  )
}

pub spec fn spares_generations(fleet: Fleet, model: Text, patterns: Patterns) -> Bool {
  every number: Int {
    if fleet.generation(model, number) is some(generation) {
      generation.is_retired or protects_none(patterns, generation.settings)
    }
  }
}

pub spec fn spares_pins(fleet: Fleet, model: Text, patterns: Patterns) -> Bool {
  every device: Text {
    if fleet.latest_report(device) is some(report) and report.model == model {
      protects_none(patterns, fleet.pins(device))
    }
  }
}

// Numbers only go up, and one that was dropped never names a generation again. Every generation
// keeps its number and its settings, and a retired one stays retired, until it's dropped.
pub spec fn keeps_history(before: Fleet, after: Fleet) -> Bool {
  every model: Text {
    after.last_number(model) >= before.last_number(model)
      and after.last_dropped(model) >= before.last_dropped(model)
      and every number: Int {
        if before.generation(model, number) is some(was) {
          if after.generation(model, number) is some(now) {
            identical(now.settings, was.settings) and (now.is_retired or not was.is_retired)
          } else {
            was.is_retired and after.last_dropped(model) >= before.last_number(model)
          }
        }
      }
  }
}

pub spec fn has_same_generations(before: Fleet, after: Fleet) -> Bool {
  every model: Text { keeps_generations_of(before, after, model) }
}

spec fn keeps_generations_of(before: Fleet, after: Fleet, model: Text) -> Bool {
  after.last_number(model) == before.last_number(model)
    and after.last_dropped(model) == before.last_dropped(model)
    and every number: Int {
      identical(after.generation(model, number), before.generation(model, number))
    }
}

// Every generation but this one is as it was, and no other has been added.
pub spec fn keeps_other_generations(before: Fleet, after: Fleet, model: Text, number: Int) -> Bool {
  every other: Text {
    (other == model or after.last_number(other) == before.last_number(other))
      and after.last_dropped(other) == before.last_dropped(other)
      and every other_number: Int {
        (other == model and other_number == number)
          or identical(
            after.generation(other, other_number),
            before.generation(other, other_number),
          )
      }
  }
}

pub spec fn has_same_reports(before: Fleet, after: Fleet) -> Bool {
  every device: Text {
    identical(after.latest_report(device), before.latest_report(device))
  }
}

pub spec fn has_same_patterns(before: Fleet, after: Fleet) -> Bool {
  every model: Text { identical(after.patterns(model), before.patterns(model)) }
}

pub spec fn keeps_other_patterns(before: Fleet, after: Fleet, model: Text) -> Bool {
  every other: Text {
    other == model or identical(after.patterns(other), before.patterns(other))
  }
}

pub spec fn has_same_pins(before: Fleet, after: Fleet) -> Bool {
  every device: Text { identical(after.pins(device), before.pins(device)) }
}

pub spec fn keeps_other_pins(before: Fleet, after: Fleet, device: Text) -> Bool {
  every other: Text {
    other == device or identical(after.pins(other), before.pins(other))
  }
}

// Nothing is left of the model or its devices but its last number, and all else is as it was.
pub spec fn drops_model(before: Fleet, after: Fleet, model: Text, last_number: Int) -> Bool {
  after.last_dropped(model) == last_number
    and after.last_number(model) == last_number
    and after.patterns(model).is_empty()
    and keeps_other_patterns(before, after, model)
    and every other: Text { other == model or keeps_generations_of(before, after, other) }
    and every device: Text {
      if before.latest_report(device) is some(report) and report.model == model {
        after.latest_report(device) is none and after.pins(device).is_empty()
      } else {
        identical(after.latest_report(device), before.latest_report(device))
          and identical(after.pins(device), before.pins(device))
      }
    }
}

spec fn is_without(
  before: NamedIdMap<Text, Device>,
  ids: [Id<Device>],
  after: NamedIdMap<Text, Device>,
) -> Bool {
  every id: Id<Device> {
    if ids.has(id) {
      not after.has(id)
    } else {
      after.has(id) == before.has(id) and identical(after.get(id), before.get(id))
    }
  }
    and every name: Text {
      after.find(name)
        == if before.find(name) is some(id) and ids.has(id) { none } else { before.find(name) }
    }
}
