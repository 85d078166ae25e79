// The events that take the place of the whole log when it's compacted.
part proofs/snapshot

import matching/fleet { Fleet, has_report, hides_no_drift, is_empty }
import matching/patterns { Patterns }
import matching/settings { Settings }
import ./events {
  Approval, Event, Pinning, Protection, Removal, Report, Retirement, can_follow, leads_to,
}

// The events that have been put so far. Only the proof keeps them.
type Written = ProofOnly<List<Event>>

// Passes `put` the events that rebuild the fleet. Retired generations are among them, but of those
// that were dropped there's only the last number.
internal fn write(fleet: Fleet, put: fn(Event)) -> Written {
  claim every rebuilt: Fleet {
    if builds(result, rebuilt) { is_same_fleet(fleet, rebuilt) }
  }

  var written: Written = proof_only([])
  models = fleet.remembered_models()
  for done, model in models {
    invariant has_written(written, fleet, Progress { models: models[..done] })

    spec start = Progress { models: models[..done], model }
    last_dropped = fleet.last_dropped(model)
    removal = Removal { model, last_number: last_dropped }
    proof removal_advances(fleet, start, removal)
    if last_dropped > 0 { emit(edit written, :dropped(removal), put) }

    for older, generation in fleet.generations_of(model) {
      invariant has_written(written, fleet, start.after(last_dropped + older))

      number = generation.number
      approval = Approval { model, number, settings: generation.settings }
      proof approval_advances(fleet, start.after(number - 1), approval)
      emit(edit written, :approved(approval), put)

      spec approved = Progress { ..start.after(number - 1), approvals: number }
      if generation.is_retired {
        proof retirement_advances(fleet, approved, Retirement { model, number })
        emit(edit written, :retired(Retirement { model, number }), put)
      }
    }

    // These come after the generations, since a retired one may have settings that they cover.
    spec last = fleet.last_number(model)
    patterns = fleet.patterns(model)
    proof protection_advances(fleet, start.after(last), Protection { model, patterns })
    if not patterns.is_empty() {
      emit(edit written, :protected(Protection { model, patterns }), put)
    }

    spec protected = Progress { ..start.after(last), has_patterns: true }
    devices = fleet.device_names(model)
    for at, device in devices {
      invariant has_written(written, fleet, protected.with_devices(devices[..at], devices[..at]))

      latest = fleet.latest_report(device) else panic("a listed device has reported")
      report = Report { device, model, settings: latest.settings }
      spec waiting = protected.with_devices(devices[..at], devices[..at])
      spec reported = protected.with_devices(devices[..at + 1], devices[..at])
      proof report_advances(fleet, waiting, report, reported)
      emit(edit written, :reported([report]), put)

      prove has_written(written, fleet, reported)
      pins = fleet.pins(device)
      proof pinning_advances(fleet, reported, Pinning { device, pins })
      if not pins.is_empty() { emit(edit written, :pinned(Pinning { device, pins }), put) }
    }

    proof model_is_done(fleet, protected.with_devices(devices, devices), Progress {
      models: models[..done + 1],
    })
  }

  proof all_is_done(fleet, Progress { models })
  written
}

// A fleet that's rebuilt from a snapshot lists the same models and devices, with the same matches.
pub proof fn gives_same_answers(fleet: Fleet, rebuilt: Fleet, model: Text, device: Text) {
  require is_same_fleet(fleet, rebuilt)
  claim rebuilt.has_model(model) == fleet.has_model(model)
  claim rebuilt.last_number(model) == fleet.last_number(model)
  claim rebuilt.model_names() == fleet.model_names()
  claim rebuilt.device_names(model) == fleet.device_names(model)
  claim rebuilt.nearest(device) == fleet.nearest(device)
  claim rebuilt.plan_for(device) == fleet.plan_for(device)

  same_pins_are_identical(rebuilt.pins(device), fleet.pins(device))
  if fleet.latest_report(device) is some(latest) {
    same_patterns_are_identical(rebuilt.patterns(latest.model), fleet.patterns(latest.model))
  }

  prove every name: Text { rebuilt.device_names(name) == fleet.device_names(name) } by {
    same_members_sorted(rebuilt.device_names(name), fleet.device_names(name), (a, b) => a < b)
  }

  same_members_sorted(rebuilt.model_names(), fleet.model_names(), (a, b) => a < b)
}

// The proof only sees the events that go through here, so nothing else may call `put`.
fn emit(edit written: Written, event: Event, put: fn(Event)) {
  // Replaying a snapshot never refuses one of its events.
  proved require every was: Fleet {
    if builds(written, was) { can_follow(was, event) }
  }

  claim every now: Fleet {
    builds(written, now)
      == any was: Fleet { builds(old written, was) and leads_to(was, event, now) }
  }

  put(event)
  written = proof_only(written + [event])
}

// Says whether applying these events in order to an empty fleet can give this one.
spec fn builds(written: [Event], now: Fleet) -> Bool {
  opaque
  last = written.last() else return is_empty(now)
  any was: Fleet {
    builds(written[..written.size - 1], was) and leads_to(was, last, now)
  }
}

spec fn is_same_fleet(fleet: Fleet, other: Fleet) -> Bool {
  every model: Text {
    has_all_generations(fleet, other, model)
      and is_same_patterns(other.patterns(model), fleet.patterns(model))
  }
    and every device: Text {
      identical(other.latest_report(device), fleet.latest_report(device))
        and is_same_pins(other.pins(device), fleet.pins(device))
    }
}

// An empty list isn't written, so its rebuilt copy is only known to be empty too.
spec fn is_same_patterns(first: Patterns, second: Patterns) -> Bool {
  identical(first, second) or (first.is_empty() and second.is_empty())
}

spec fn is_same_pins(first: Settings, second: Settings) -> Bool {
  identical(first, second) or (first.is_empty() and second.is_empty())
}

spec fn has_all_generations(fleet: Fleet, other: Fleet, model: Text) -> Bool {
  has_generations(fleet, other, model, fleet.last_number(model), fleet.last_number(model))
}

// The other fleet has the model's generations up to the number `approvals`, and their retirements
// up to the number `retirements`. Ids are left out, since it gives out its own.
spec fn has_generations(
  fleet: Fleet,
  other: Fleet,
  model: Text,
  approvals: Int,
  retirements: Int,
) -> Bool {
  other.last_number(model) == approvals
    and other.last_dropped(model) == min(fleet.last_dropped(model), approvals)
    and every number in fleet.last_dropped(model) + 1..=approvals {
      fleet.generation(model, number) is some(was)
        and other.generation(model, number) is some(now)
        and identical(now.settings, was.settings)
        and now.is_retired == (was.is_retired and number <= retirements)
    }
}
