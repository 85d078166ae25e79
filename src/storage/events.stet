// The records of the log. Applying them in order rebuilds the fleet.
pub module

import bytes { Bytes }
import matching/fleet {
  Fleet, drops_model, has_report, has_same_generations, has_same_patterns, has_same_pins,
  has_same_reports, keeps_history, keeps_other_generations, keeps_other_patterns, keeps_other_pins,
}
import matching/patterns { Patterns, protects_none }
import matching/settings { Settings }

// A command writes at most one event, so a crash keeps all of its work or none. Matches aren't
// saved: they're worked out from the fleet, so that none can outlive its generation.
pub type Event =
  | approved(Approval)
  | retired(Retirement)
  | reported(List<Report>)
  | pinned(Pinning)
  | protected(Protection)
  | dropped(Removal)

pub data Approval { model: Text, number: Int, settings: Settings }
pub data Retirement { model: Text, number: Int }
pub data Report { device: Text, model: Text, settings: Settings }

// Each of these holds the whole list, which takes the place of the old one.
pub data Pinning { device: Text, pins: Settings }
pub data Protection { model: Text, patterns: Patterns }

// It holds the model's last number so that a snapshot can keep that, without the generations.
pub data Removal { model: Text, last_number: Size }

pub Event is Bytes { is_saved = true }

claim every event: Event { bytes.try_decode<Event>(bytes.encode(event)) == event }

// An approval has to take its model's next number, and a retirement has to name a generation. Pins
// need a device, patterns need a generation, and no event may leave a required setting protected.
// A drop can't take an active generation, or change a number that the model has reached.
pub fn can_follow(fleet: Fleet, event: Event) -> Bool {
  match event {
    :approved(approval) => approval.number == fleet.last_number(approval.model) + 1
      and protects_none(fleet.patterns(approval.model), approval.settings)
    :retired(retirement) => fleet.generation(retirement.model, retirement.number) is not none
    :reported(_) => true
    :pinned(pinning) => fleet.can_pin(pinning.device, pinning.pins)
    :protected(protection) => fleet.can_protect(protection.model, protection.patterns)
    :dropped(removal) => fleet.can_drop(removal.model, removal.last_number)
  }
}

// Says all that an event does to the fleet, and all that it leaves alone.
pub spec fn leads_to(before: Fleet, event: Event, after: Fleet) -> Bool {
  match event {
    :approved(Approval { model, number, settings }) => after.generation(model, number)
        is some(added)
      and identical(added.settings, settings)
      and not added.is_retired
      and keeps_other_generations(before, after, model, number)
      and has_same_reports(before, after)
      and has_same_pins(before, after)
      and has_same_patterns(before, after)
    :retired(Retirement { model, number }) => before.generation(model, number) is some(was)
      and after.generation(model, number) is some(now)
      and identical(now.settings, was.settings)
      and now.is_retired
      and keeps_other_generations(before, after, model, number)
      and has_same_reports(before, after)
      and has_same_pins(before, after)
      and has_same_patterns(before, after)
    :reported(reports) => records_reports(before, reports, after)
      and drops_moved_pins(before, reports, after)
      and has_same_generations(before, after)
      and has_same_patterns(before, after)
    :pinned(Pinning { device, pins }) => identical(after.pins(device), pins)
      and keeps_other_pins(before, after, device)
      and has_same_generations(before, after)
      and has_same_reports(before, after)
      and has_same_patterns(before, after)
    :protected(Protection { model, patterns }) => identical(after.patterns(model), patterns)
      and keeps_other_patterns(before, after, model)
      and has_same_generations(before, after)
      and has_same_reports(before, after)
      and has_same_pins(before, after)
    :dropped(Removal { model, last_number }) => drops_model(before, after, model, last_number)
  }
}

// Each device has the last of these reports that names it, or else what it had before.
pub spec fn records_reports(before: Fleet, reports: [Report], after: Fleet) -> Bool {
  every device: Text {
    if reports.last_where(report => report.device == device) is some(last) {
      has_report(after, device, last.model, last.settings)
    } else {
      identical(after.latest_report(device), before.latest_report(device))
    }
  }
}

// A device loses its pins if any of these reports gives it a new model, and otherwise keeps them.
spec fn drops_moved_pins(before: Fleet, reports: [Report], after: Fleet) -> Bool {
  every device: Text {
    if before.latest_report(device) is some(earlier)
        and reports.all(report => report.device != device or report.model == earlier.model) {
      identical(after.pins(device), before.pins(device))
    } else {
      after.pins(device).is_empty()
    }
  }
}

// Returns false, and changes nothing, if the event can't follow those that built the fleet.
pub fn apply(edit fleet: Fleet, take event: Event) -> Bool {
  claim result == can_follow(old fleet, event)
  claim if result { leads_to(old fleet, event, fleet) } else { identical(fleet, old fleet) }
  claim keeps_history(old fleet, fleet)

  match take event {
    :approved(approval) => {
      if approval.number != fleet.last_number(approval.model) + 1 { return false }
      if not protects_none(fleet.patterns(approval.model), approval.settings) { return false }
      _ = fleet.approve(approval.model, approval.settings)
    }
    :retired(retirement) => return fleet.retire(retirement.model, retirement.number)
    :reported(reports) => record_reports(edit fleet, reports)
    :pinned(pinning) => return fleet.set_pins(pinning.device, pinning.pins)
    :protected(protection) => return fleet.set_patterns(protection.model, protection.patterns)
    :dropped(removal) => return fleet.drop(removal.model, removal.last_number)
  }

  true
}

fn record_reports(edit fleet: Fleet, take reports: List<Report>) {
  claim records_reports(old fleet, reports, fleet) and has_same_generations(old fleet, fleet)
  claim drops_moved_pins(old fleet, reports, fleet) and has_same_patterns(old fleet, fleet)

  for report in take reports { fleet.report(report.device, report.model, report.settings) }
}

// Returns false if the record isn't an event, or can't be applied.
internal fn replay(edit fleet: Fleet, record: [u8]) -> Bool {
  spec decoded = bytes.try_decode<Event>(record)
  claim result == (decoded is some(event) and can_follow(old fleet, event))
  claim if result { decoded is some(event) and leads_to(old fleet, event, fleet) }
  claim keeps_history(old fleet, fleet)

  event = bytes.try_decode<Event>(record) else return false
  apply(edit fleet, event)
}
