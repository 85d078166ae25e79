// Lemmas: what follows from the claims of the fleet and its methods.
part of fleet

// The distance to any active generation, and not only the nearest, is the number of settings that
// differ.
pub proof fn distance_counts_differences(fleet: Fleet, device: Text, number: Int) {
  claim if fleet.latest_report(device) is some(report)
      and fleet.generation(report.model, number) is some(rival)
      and not rival.is_retired {
    spec steps = plan(
      report.settings,
      rival.settings,
      overrides(report.settings, fleet.patterns(report.model), fleet.pins(device)),
    )
    fleet.distance_to(device, report, rival) == steps.size and every name: Text {
      steps.has(name) == fleet.differs(device, report, rival, name)
    }
  }
}

// What the fleet's own claims say about patterns, in terms that other modules can use.
pub proof fn hides_no_drift(fleet: Fleet, model: Text) {
  claim spares_generations(fleet, model, fleet.patterns(model))
  claim spares_pins(fleet, model, fleet.patterns(model))
  claim fleet.patterns(model).is_empty() or fleet.generation_count(model) > 0
}

// Dropping a model changes no answer about another, or about a device that isn't its own.
pub proof fn drop_changes_no_other_answer(
  before: Fleet,
  after: Fleet,
  dropped: Text,
  last_number: Int,
  model: Text,
  device: Text,
) {
  require drops_model(before, after, dropped, last_number), model != dropped
  require before.latest_report(device) is some(report) and report.model == model
  claim after.nearest(device) == before.nearest(device)
  claim after.plan_for(device) == before.plan_for(device)
}

// It leaves the lists of models and devices too with nothing of that model, and all of the others.
pub proof fn drop_changes_no_other_list(
  before: Fleet,
  after: Fleet,
  dropped: Text,
  last_number: Int,
  model: Text,
) {
  require drops_model(before, after, dropped, last_number)
  claim after.has_model(model) == (model != dropped and before.has_model(model))
  claim model == dropped or after.device_names(model) == before.device_names(model)

  if model != dropped {
    same_members_sorted(after.device_names(model), before.device_names(model), (a, b) => a < b)
  }
}
