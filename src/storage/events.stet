// The records of the log. Applying them in order rebuilds the fleet.
pub module

import bytes { Bytes }
import matching/fleet { Fleet }
import matching/settings { Settings }

// A command writes at most one event, so a crash keeps all of its work or none. Matches aren't
// saved: they're worked out from the fleet, so that none can outlive its generation.
pub type Event = approved(Approval) | retired(Retirement) | reported(List<Report>)

pub data Approval { model: Text, number: Int, settings: Settings }
pub data Retirement { model: Text, number: Int }
pub data Report { device: Text, model: Text, settings: Settings }

pub Event is Bytes { is_saved = true }

claim every event: Event { bytes.try_decode<Event>(bytes.encode(event)) == event }

// Returns false, and changes nothing, if the event can't follow those that built the fleet.
pub fn apply(edit fleet: Fleet, take event: Event) -> Bool {
  claim result or identical(fleet, old fleet)

  // An approval only ever takes the model's next number, and comes back under that number.
  claim if old event is :approved(approval) {
    result == (approval.number == (old fleet).last_number(approval.model) + 1)
      and (not result
        or (fleet.generation(approval.model, approval.number) is some(added)
          and identical(added.settings, approval.settings)))
  }

  match take event {
    :approved(approval) => {
      if approval.number != fleet.last_number(approval.model) + 1 { return false }
      _ = fleet.approve(approval.model, approval.settings)
    }
    :retired(retirement) => return fleet.retire(retirement.model, retirement.number)
    :reported(reports) => for report in take reports {
      fleet.report(report.device, report.model, report.settings)
    }
  }

  true
}

// Returns false if the record isn't an event, or can't be applied.
internal fn replay(edit fleet: Fleet, record: [u8]) -> Bool {
  event = bytes.try_decode<Event>(record) else return false
  apply(edit fleet, event)
}

// Passes `put` the events that rebuild the fleet. Retired generations are among them, since they
// hold their numbers.
internal fn snapshot(fleet: Fleet, put: fn(Event)) {
  for model in fleet.model_names() {
    for number in 1..=fleet.last_number(model) {
      generation = fleet.generation(model, number) else panic("numbers have no gaps")
      put(:approved(Approval { model, number, settings: generation.settings }))
      if generation.is_retired { put(:retired(Retirement { model, number })) }
    }

    for device in fleet.device_names(model) {
      latest = fleet.latest_report(device) else panic("a listed device has reported")
      put(:reported([Report { device, model, settings: latest.settings }]))
    }
  }
}
