// The changes that can be made to the fleet, and when each is allowed.
part of fleet

// Adds a generation, and returns its number.
pub fn Fleet.approve(edit self, model: Text, take settings: Settings) -> Int {
  require protects_none(@patterns(model), settings)
  claim result == (old self).last_number(model) + 1 and @last_number(model) == result
  claim @generation(model, result) is some(added)
    and identical(added.settings, old settings)
    and not added.is_retired
  claim keeps_other_generations(old self, self, model, result)
  claim has_same_reports(old self, self) and has_same_pins(old self, self)
  claim has_same_patterns(old self, self)

  number = @last_number(model) + 1
  model_id = @models.find_or_add_by(model, _ => Model { name: model })
  id = @generations.add(Generation { model: model_id, number, settings })
  @models.at(model_id).generations.push(id)
  number
}

// Returns false if there's no such generation. Retiring one again changes nothing.
pub fn Fleet.retire(edit self, model: Text, number: Int) -> Bool {
  claim result == ((old self).generation(model, number) is not none)
  claim if result {
    @generation(model, number) is some(retired) and retired.is_retired
  }

  claim keeps_other_generations(old self, self, model, number)
  claim has_same_reports(old self, self) and has_same_pins(old self, self)
  claim has_same_patterns(old self, self)

  id = @generation_id(model, number) else return false
  @generations.at(id).is_retired = true
  true
}

// Records what a device runs, in place of anything that it reported before.
pub fn Fleet.report(edit self, device: Text, model: Text, take settings: Settings) {
  claim has_report(self, device, model, old settings)
  claim every other: Text {
    other == device or identical(@latest_report(other), (old self).latest_report(other))
  }

  // Its pins last until it moves to another model.
  claim if (old self).latest_report(device) is some(earlier) and earlier.model == model {
    identical(@pins(device), (old self).pins(device))
  } else {
    @pins(device).is_empty()
  }

  claim has_same_generations(old self, self) and keeps_other_pins(old self, self, device)
  claim has_same_patterns(old self, self)

  model_id = @models.find_or_add_by(model, _ => Model { name: model })
  id = @devices.find_or_add_by(device, _ => Device { settings: Map() })
  @devices.at(id).settings = settings
  if @device_models.owner_of(id) != model_id { @devices.at(id).pins = Map() }
  @device_models.put(model_id, id)
}

pub fn Fleet.can_pin(self, device: Text, pins: Settings) -> Bool {
  @latest_report(device) is some(report) and protects_none(@patterns(report.model), pins)
}

// Replaces all of a device's pins. Returns false, and changes nothing, if it can't have these.
pub fn Fleet.set_pins(edit self, device: Text, take pins: Settings) -> Bool {
  claim result == (old self).can_pin(device, old pins)
  claim if result { identical(@pins(device), old pins) } else { identical(self, old self) }
  claim keeps_other_pins(old self, self, device)
  claim has_same_generations(old self, self) and has_same_reports(old self, self)
  claim has_same_patterns(old self, self)

  if not @can_pin(device, pins) { return false }
  id = @devices.find(device) else panic("a device that can be pinned has reported")
  @devices.at(id).pins = pins
  true
}

// The model needs a generation, and the patterns mustn't cover anything that's required. The
// `protect` command tests the same rule first, in `check_not_required`, which is proved to agree.
pub fn Fleet.can_protect(self, model: Text, patterns: Patterns) -> Bool {
  claim result
    == (@generation_count(model) > 0
      and spares_generations(self, model, patterns)
      and spares_pins(self, model, patterns))

  id = @models.find(model) else return false
  prove every device in @device_models.members_of(id) {
    @latest_report(@devices.name_of(device)) is some(report)
      and report.model == model
      and identical(@pins(@devices.name_of(device)), @devices.at(device).pins)
  }

  generations = @models.at(id).generations
  not generations.is_empty()
    and generations.all(
      each_id => @generations.at(each_id).is_retired
        or protects_none(patterns, @generations.at(each_id).settings)
    )
    and @device_models.members_of(id)
      .all(device => protects_none(patterns, @devices.at(device).pins))
}

// Replaces all of a model's patterns. Returns false, and changes nothing, if it can't have these.
pub fn Fleet.set_patterns(edit self, model: Text, take patterns: Patterns) -> Bool {
  claim result == (old self).can_protect(model, old patterns)
  claim if result { identical(@patterns(model), old patterns) } else { identical(self, old self) }
  claim keeps_other_patterns(old self, self, model)
  claim has_same_generations(old self, self) and has_same_reports(old self, self)
  claim has_same_pins(old self, self)

  if not @can_protect(model, patterns) { return false }
  id = @models.find(model) else panic("a model that can be protected has a generation")
  @models.at(id).patterns = patterns
  true
}

// No generation may be active, and the number has to be the model's last. But any number fits a
// model that has given out none, which is how a snapshot hands on the numbers that were dropped.
pub fn Fleet.can_drop(self, model: Text, last_number: Size) -> Bool {
  @oldest_active(model) is none and (@last_number(model) == last_number or @last_number(model) == 0)
}

// Removes a model's generations, patterns and devices. Its next generation will follow
// `last_number`. Returns false, and changes nothing, if it can't be dropped.
pub fn Fleet.drop(edit self, model: Text, last_number: Size) -> Bool {
  claim result == (old self).can_drop(model, last_number)
  claim if result {
    drops_model(old self, self, model, last_number)
  } else {
    identical(self, old self)
  }

  if not @can_drop(model, last_number) { return false }
  id = @models.find_or_add_by(model, _ => Model { name: model })
  remove_devices(edit @devices, @device_models.remove_owner(id))
  remove_generations(edit @generations, @models.at(id).generations)
  @models.at(id) = Model { name: model, last_dropped: last_number }
  true
}

fn remove_devices(edit devices: NamedIdMap<Text, Device>, ids: [Id<Device>]) {
  claim is_without(old devices, ids, devices)

  for done, id in ids {
    invariant is_without(old devices, ids[..done], devices)

    _ = devices.remove(id)
  }
}

fn remove_generations(edit generations: IdMap<Generation>, ids: [Id<Generation>]) {
  claim every id: Id<Generation> {
    ids.has(id) or identical(generations.get(id), (old generations).get(id))
  }

  for id in ids { _ = generations.remove(id) }
}
