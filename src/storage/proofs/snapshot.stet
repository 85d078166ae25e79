// The steps of the proof that a snapshot rebuilds the fleet.
part of snapshot

// The models that have been written in full, and how much of the next one has.
spec data Progress {
  models: List<Text>,
  model: Text = "",
  approvals: Int = 0,
  retirements: Int = 0,
  devices: List<Text> = [],
}

spec fn Progress.after(self, number: Int) -> Progress {
  Progress { ..self, approvals: number, retirements: number }
}

spec fn has_written(written: [Event], fleet: Fleet, progress: Progress) -> Bool {
  every part: Fleet {
    if builds(written, part) { is_part(fleet, part, progress) }
  }
}

spec fn is_part(fleet: Fleet, part: Fleet, progress: Progress) -> Bool {
  every model: Text {
    if progress.models.has(model) {
      has_all_generations(fleet, part, model)
    } else if model == progress.model {
      has_generations(fleet, part, model, progress.approvals, progress.retirements)
    } else {
      part.last_number(model) == 0
    }
  }
    and every device: Text {
      if progress.devices.has(device)
          or (fleet.latest_report(device) is some(latest) and progress.models.has(latest.model)) {
        identical(part.latest_report(device), fleet.latest_report(device))
      } else {
        part.latest_report(device) is none
      }
    }
}

spec fn advances(fleet: Fleet, from: Progress, event: Event, to: Progress) -> Bool {
  every was: Fleet {
    every now: Fleet {
      if is_part(fleet, was, from) and leads_to(was, event, now) { is_part(fleet, now, to) }
    }
  }
}

proof fn approval_advances(fleet: Fleet, from: Progress, approval: Approval) {
  require not from.models.has(approval.model), from.model == approval.model
  require from.approvals == approval.number - 1, from.retirements == approval.number - 1
  require fleet.generation(approval.model, approval.number) is some(generation)
    and identical(generation.settings, approval.settings)
  claim advances(fleet, from, :approved(approval), Progress { ..from, approvals: approval.number })
}

proof fn retirement_advances(fleet: Fleet, from: Progress, retirement: Retirement) {
  require not from.models.has(retirement.model), from.model == retirement.model
  require from.approvals == retirement.number, from.retirements == retirement.number - 1
  require fleet.generation(retirement.model, retirement.number) is some(generation)
    and generation.is_retired
  claim advances(fleet, from, :retired(retirement), from.after(retirement.number))
}
