// Matching a device to its nearest generation, and planning the move there.
part of fleet

// A device's nearest generation.
pub data Match { number: Int, distance: Int }

// Returns none if the device hasn't reported, or if its model has no active generation.
pub fn Fleet.nearest(self, device: Text) -> Match? {
  // The match is an active generation of the device's own model, at the distance that it states.
  claim if result is some(found) {
    @latest_report(device) is some(report)
      and @generation(report.model, found.number) is some(chosen)
      and not chosen.is_retired
      and found.distance == @distance_to(device, report, chosen)
  }

  // If there's any active generation, there's a match that's closer, or as close and no older.
  claim every number: Int {
    if @latest_report(device) is some(report)
        and @generation(report.model, number) is some(rival)
        and not rival.is_retired {
      result is some(found)
        and found.distance <= @distance_to(device, report, rival)
        and (found.distance < @distance_to(device, report, rival) or found.number >= number)
    }
  }

  report = try @latest_report(device)
  own = @overrides_for(device, report)
  generations = @generations_of(report.model)
  var best: Match? = none
  for done, generation in generations {
    invariant if best is some(found) {
      found.number <= @last_dropped(report.model) + done
        and @generation(report.model, found.number) is some(chosen)
        and not chosen.is_retired
        and found.distance == @distance_to(device, report, chosen)
    }

    invariant every at in 0..done {
      generations[at].is_retired
        or (best is some(found)
          and found.distance <= @distance_to(device, report, generations[at])
          and (found.distance < @distance_to(device, report, generations[at])
            or found.number >= generations[at].number))
    }

    if generation.is_retired { continue }
    candidate = Match {
      number: generation.number,
      distance: distance(report.settings, generation.settings, own),
    }

    if best is some(found) and found.distance < candidate.distance { continue }
    best = candidate
  }

  best
}

// Returns the steps that would move the device onto its nearest generation.
pub fn Fleet.plan_for(self, device: Text) -> Plan? {
  claim (result is none) == (@nearest(device) is none)
  claim if result is some(steps) {
    @nearest(device) is some(found)
      and @latest_report(device) is some(report)
      and @generation(report.model, found.number) is some(target)
      and steps == plan(
        report.settings,
        target.settings,
        overrides(report.settings, @patterns(report.model), @pins(device)),
      )
      and steps.size == found.distance
  }

  // It has a step for each setting that differs, which it puts right, and for no other.
  claim every name: Text {
    if result is some(steps)
        and @nearest(device) is some(found)
        and @latest_report(device) is some(report)
        and @generation(report.model, found.number) is some(target) {
      steps.has(name) == @differs(device, report, target, name)
        and (not steps.has(name)
          or after_plan(report.settings, steps, name) == @required(device, target, name))
    }
  }

  // It never cuts a device off by touching a protected setting, or undoes a pin.
  claim every name: Text {
    if result is some(steps) and @latest_report(device) is some(report) {
      not (steps.has(name) and is_protected(@patterns(report.model), name))
        and (not @pins(device).has(name)
          or after_plan(report.settings, steps, name) == @pins(device).get(name))
    }
  }

  found = try @nearest(device)
  report = @latest_report(device) else panic("a matched device has reported")
  target = @generation(report.model, found.number) else panic("a match's generation exists")
  plan(report.settings, target.settings, @overrides_for(device, report))
}

// Returns what's laid over each generation when the device is compared with it. Claims spell this
// out for themselves, so that they would catch a slip here.
fn Fleet.overrides_for(self, device: Text, report: LatestReport) -> Settings {
  overrides(report.settings, @patterns(report.model), @pins(device))
}
