// The steps of the proof that a snapshot rebuilds the fleet.
part of snapshot

// The models that have been written in full, and how much of the next one has.
spec data Progress {
  models: List<Text>,
  model: Text = "",
  approvals: Int = 0,
  retirements: Int = 0,
  has_patterns: Bool = false,
  devices: List<Text> = [],
  pinned_devices: List<Text> = [],
}

spec fn Progress.after(self, number: Int) -> Progress {
  Progress { ..self, approvals: number, retirements: number }
}

spec fn Progress.with_devices(self, devices: List<Text>, pinned_devices: List<Text>) -> Progress {
  Progress { ..self, devices, pinned_devices }
}

spec fn has_written(written: [Event], fleet: Fleet, progress: Progress) -> Bool {
  every part: Fleet {
    if builds(written, part) { is_part(fleet, part, progress) }
  }
}

spec fn is_part(fleet: Fleet, part: Fleet, progress: Progress) -> Bool {
  has_baselines(fleet, part, progress)
    and has_reports(fleet, part, progress)
    and has_patterns(fleet, part, progress)
    and has_pins(fleet, part, progress)
}

spec fn has_baselines(fleet: Fleet, part: Fleet, progress: Progress) -> Bool {
  every model: Text {
    if progress.models.has(model) {
      has_all_generations(fleet, part, model)
    } else if model == progress.model {
      has_generations(fleet, part, model, progress.approvals, progress.retirements)
    } else {
      part.last_number(model) == 0
    }
  }
}

spec fn has_reports(fleet: Fleet, part: Fleet, progress: Progress) -> Bool {
  every device: Text {
    if progress.devices.has(device)
        or (fleet.latest_report(device) is some(latest) and progress.models.has(latest.model)) {
      identical(part.latest_report(device), fleet.latest_report(device))
    } else {
      part.latest_report(device) is none
    }
  }
}

spec fn has_patterns(fleet: Fleet, part: Fleet, progress: Progress) -> Bool {
  every model: Text {
    if progress.models.has(model) or (model == progress.model and progress.has_patterns) {
      is_same_patterns(part.patterns(model), fleet.patterns(model))
    } else {
      part.patterns(model).is_empty()
    }
  }
}

spec fn has_pins(fleet: Fleet, part: Fleet, progress: Progress) -> Bool {
  every device: Text {
    if progress.pinned_devices.has(device)
        or (fleet.latest_report(device) is some(latest) and progress.models.has(latest.model)) {
      is_same_pins(part.pins(device), fleet.pins(device))
    } else {
      part.pins(device).is_empty()
    }
  }
}

// The event is accepted, and takes the snapshot from one point to the next.
spec fn advances(fleet: Fleet, from: Progress, event: Event, to: Progress) -> Bool {
  every was: Fleet {
    if is_part(fleet, was, from) { can_follow(was, event) }
  }
    and every was: Fleet {
      every now: Fleet {
        if is_part(fleet, was, from) and leads_to(was, event, now) { is_part(fleet, now, to) }
      }
    }
}

// Nothing has to be written to get from one point to the next.
spec fn skips(fleet: Fleet, from: Progress, to: Progress) -> Bool {
  every part: Fleet {
    if is_part(fleet, part, from) { is_part(fleet, part, to) }
  }
}

proof fn removal_advances(fleet: Fleet, from: Progress, removal: Removal) {
  require not from.models.has(removal.model)
  require from == Progress { models: from.models, model: removal.model }
  require removal.last_number == fleet.last_dropped(removal.model)
  claim advances(fleet, from, :dropped(removal), from.after(removal.last_number))
}

proof fn approval_advances(fleet: Fleet, from: Progress, approval: Approval) {
  require not from.models.has(approval.model), from.model == approval.model, not from.has_patterns
  require from.approvals == approval.number - 1, from.retirements == approval.number - 1
  require fleet.generation(approval.model, approval.number) is some(generation)
    and identical(generation.settings, approval.settings)
  claim advances(fleet, from, :approved(approval), Progress { ..from, approvals: approval.number })
}

proof fn retirement_advances(fleet: Fleet, from: Progress, retirement: Retirement) {
  require not from.models.has(retirement.model), from.model == retirement.model
  require from.approvals == retirement.number, from.retirements == retirement.number - 1
  require fleet.generation(retirement.model, retirement.number) is some(generation)
    and generation.is_retired
  claim advances(fleet, from, :retired(retirement), from.after(retirement.number))
}

proof fn protection_advances(fleet: Fleet, from: Progress, protection: Protection) {
  require not from.models.has(protection.model), from.model == protection.model
  require from.approvals == fleet.last_number(from.model), from.retirements == from.approvals
  require not from.has_patterns, from.devices.is_empty(), from.pinned_devices.is_empty()
  require identical(protection.patterns, fleet.patterns(from.model))

  spec to = Progress { ..from, has_patterns: true }
  claim if protection.patterns.is_empty() {
    skips(fleet, from, to)
  } else {
    advances(fleet, from, :protected(protection), to)
  }

  hides_no_drift(fleet, from.model)
}

proof fn report_advances(fleet: Fleet, from: Progress, report: Report, to: Progress) {
  require not from.models.has(report.model), not from.pinned_devices.has(report.device)
  require has_report(fleet, report.device, report.model, report.settings)
  require from.pinned_devices == from.devices
  require to == Progress { ..from, devices: from.devices + [report.device] }
  claim advances(fleet, from, :reported([report]), to)
}

proof fn pinning_advances(fleet: Fleet, from: Progress, pinning: Pinning) {
  require not from.models.has(from.model), from.has_patterns
  require from.devices == from.pinned_devices + [pinning.device]
  require fleet.latest_report(pinning.device) is some(latest) and latest.model == from.model
  require identical(pinning.pins, fleet.pins(pinning.device))

  spec to = Progress { ..from, pinned_devices: from.devices }
  claim if pinning.pins.is_empty() {
    skips(fleet, from, to)
  } else {
    advances(fleet, from, :pinned(pinning), to)
  }

  hides_no_drift(fleet, from.model)
}

proof fn model_is_done(fleet: Fleet, from: Progress, to: Progress) {
  require from.approvals == fleet.last_number(from.model), from.retirements == from.approvals
  require from.has_patterns, from.pinned_devices == from.devices
  require every device: Text {
    from.devices.has(device)
      == (fleet.latest_report(device) is some(latest) and latest.model == from.model)
  }

  require to == Progress { models: from.models + [from.model] }
  claim skips(fleet, from, to)
}

proof fn all_is_done(fleet: Fleet, progress: Progress) {
  require progress == Progress { models: fleet.remembered_models() }
  claim every part: Fleet {
    if is_part(fleet, part, progress) { is_same_fleet(fleet, part) }
  }
}

// Two empty Maps or Sets may have different hash tables, which no code can see.
proof fn same_pins_are_identical(first: Settings, second: Settings) {
  require is_same_pins(first, second)
  claim identical(first, second)

  maps_go_by_entries()
}

proof fn same_patterns_are_identical(first: Patterns, second: Patterns) {
  require is_same_patterns(first, second)
  claim identical(first, second)

  maps_go_by_entries()
}
