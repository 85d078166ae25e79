// The models, their generations and their devices, in memory.
pub module

part nearest, claim_terms, proofs/fleet

import idmap { Groups, Id, IdMap, NamedIdMap }
import ./patterns { Patterns, is_protected, overrides, protects_none }
import ./settings { Plan, Settings, after_plan, distance, plan }

pub data Generation { model: Id<Model>, number: Int, settings: Settings, is_retired: Bool = false }

// Its generations are numbered in order from `last_dropped + 1`. A model that's dropped is emptied
// but keeps its entry, so that its numbers can't be given out again.
pub type Model {
  name: Text,
  last_dropped: Size = 0,
  generations: List<Id<Generation>> = [],
  patterns: Patterns = Set(),
}

// Its pins say what it should run, whatever its generation says.
pub data Device { settings: Settings, pins: Settings = Map() }

const no_patterns: Patterns = Set()
const no_pins: Settings = Map()

pub data LatestReport { model: read Text, settings: read Settings }

pub type Fleet {
  models: NamedIdMap<Text, Model> = NamedIdMap.new(),
  generations: IdMap<Generation> = IdMap.new(),
  devices: NamedIdMap<Text, Device> = NamedIdMap.new(),
  device_models: Groups<Model, Device> = Groups.new(),
}
  claim @device_models.joins(@models.by_id, @devices.by_id)
  claim every id: Id<Device> {
    if @devices.has(id) { @device_models.owner_of(id) is not none }
  }
  claim every name: Text {
    if @models.find(name) is some(id) { @models.at(id).name == name }
  }
  claim every id: Id<Model> {
    if @models.get(id) is some(model) { @models.find(model.name) == id }
  }
  claim every id: Id<Model> {
    if @models.get(id) is some(model) {
      every position in 0..model.generations.size {
        @generations.get(model.generations[position]) is some(generation)
          and generation.model == id
          and generation.number == model.last_dropped + position + 1
      }
    }
  }
  // Nothing that an active generation or a pin requires is protected, so drift is never hidden.
  claim every id: Id<Model> {
    if @models.get(id) is some(model) {
      every position in 0..model.generations.size {
        if @generations.get(model.generations[position]) is some(generation) {
          generation.is_retired or protects_none(model.patterns, generation.settings)
        }
      }
    }
  }
  claim every id: Id<Device> {
    if @devices.get(id) is some(device)
        and @device_models.owner_of(id) is some(owner)
        and @models.get(owner) is some(model) {
      protects_none(model.patterns, device.pins)
    }
  }
  // Only a model with a generation has patterns, so they're never lost with its last device.
  claim every id: Id<Model> {
    if @models.get(id) is some(model) {
      model.patterns.is_empty() or not model.generations.is_empty()
    }
  }
  claim every method { keeps_history(old self, self) }

pub fn Fleet.new() -> Fleet {
  claim is_empty(result)

  Fleet {}
}

// Returns the last number that the model gave out, even if that generation has been retired or
// dropped, or 0 if it never had one.
pub fn Fleet.last_number(self, model: Text) -> Int {
  @last_dropped(model) + @generation_count(model)
}

// Returns the last number that the model had when it was last dropped, or 0 if it never was.
pub fn Fleet.last_dropped(self, model: Text) -> Size {
  id = @models.find(model) else return 0
  @models.at(id).last_dropped
}

// Returns how many generations the model has, retired or not.
pub fn Fleet.generation_count(self, model: Text) -> Size {
  id = @models.find(model) else return 0
  @models.at(id).generations.size
}

pub fn Fleet.generation(self, model: Text, number: Int) -> read Generation? {
  claim (result is not none) == (@last_dropped(model) < number <= @last_number(model))

  @generations.at(try @generation_id(model, number))
}

// Returns all of the model's generations, retired or not, oldest first.
pub fn Fleet.generations_of(self, model: Text) -> List<read Generation> {
  claim result.size == @generation_count(model)
  claim every at in 0..result.size { result[at].number == @last_dropped(model) + at + 1 }
  claim every at in 0..result.size {
    @generation(model, result[at].number) is some(generation) and identical(generation, result[at])
  }

  claim every number: Int {
    if @generation(model, number) is some(generation) {
      identical(generation, result[number - @last_dropped(model) - 1])
    }
  }

  id = @models.find(model) else return []
  @models.at(id).generations.map(each_id => @generations.at(each_id))
}

fn Fleet.generation_id(self, model: Text, number: Int) -> Id<Generation>? {
  entry = @models.at(try @models.find(model))
  if number <= entry.last_dropped { return none }
  entry.generations.get(number - entry.last_dropped - 1)
}

// Adds a generation, and returns its number.
pub fn Fleet.approve(edit self, model: Text, take settings: Settings) -> Int {
  require protects_none(@patterns(model), settings)
  claim result == (old self).last_number(model) + 1 and @last_number(model) == result
  claim @generation(model, result) is some(added)
    and identical(added.settings, old settings)
    and not added.is_retired
  claim keeps_other_generations(old self, self, model, result)
  claim has_same_reports(old self, self) and has_same_pins(old self, self)
  claim has_same_patterns(old self, self)

  number = @last_number(model) + 1
  model_id = @models.find_or_add_by(model, _ => Model { name: model })
  id = @generations.add(Generation { model: model_id, number, settings })
  @models.at(model_id).generations.push(id)
  number
}

// Returns false if there's no such generation. Retiring one again changes nothing.
pub fn Fleet.retire(edit self, model: Text, number: Int) -> Bool {
  claim result == ((old self).generation(model, number) is not none)
  claim if result {
    @generation(model, number) is some(retired) and retired.is_retired
  }

  claim keeps_other_generations(old self, self, model, number)
  claim has_same_reports(old self, self) and has_same_pins(old self, self)
  claim has_same_patterns(old self, self)

  id = @generation_id(model, number) else return false
  @generations.at(id).is_retired = true
  true
}

// Records what a device runs, in place of anything that it reported before.
pub fn Fleet.report(edit self, device: Text, model: Text, take settings: Settings) {
  claim has_report(self, device, model, old settings)
  claim every other: Text {
    other == device or identical(@latest_report(other), (old self).latest_report(other))
  }

  // Its pins last until it moves to another model.
  claim if (old self).latest_report(device) is some(earlier) and earlier.model == model {
    identical(@pins(device), (old self).pins(device))
  } else {
    @pins(device).is_empty()
  }

  claim has_same_generations(old self, self) and keeps_other_pins(old self, self, device)
  claim has_same_patterns(old self, self)

  model_id = @models.find_or_add_by(model, _ => Model { name: model })
  id = @devices.find_or_add_by(device, _ => Device { settings: Map() })
  @devices.at(id).settings = settings
  if @device_models.owner_of(id) != model_id { @devices.at(id).pins = Map() }
  @device_models.put(model_id, id)
}

pub fn Fleet.latest_report(self, device: Text) -> LatestReport? {
  id = try @devices.find(device)
  model_id = @device_models.owner_of(id) else panic("every device has a model")
  LatestReport { model: @models.at(model_id).name, settings: @devices.at(id).settings }
}

pub fn Fleet.pins(self, device: Text) -> read Settings {
  claim result.is_empty() or @latest_report(device) is not none

  id = @devices.find(device) else return no_pins
  @devices.at(id).pins
}

pub fn Fleet.can_pin(self, device: Text, pins: Settings) -> Bool {
  @latest_report(device) is some(report) and protects_none(@patterns(report.model), pins)
}

// Replaces all of a device's pins. Returns false, and changes nothing, if it can't have these.
pub fn Fleet.set_pins(edit self, device: Text, take pins: Settings) -> Bool {
  claim result == (old self).can_pin(device, old pins)
  claim if result { identical(@pins(device), old pins) } else { identical(self, old self) }
  claim keeps_other_pins(old self, self, device)
  claim has_same_generations(old self, self) and has_same_reports(old self, self)
  claim has_same_patterns(old self, self)

  if not @can_pin(device, pins) { return false }
  id = @devices.find(device) else panic("a device that can be pinned has reported")
  @devices.at(id).pins = pins
  true
}

pub fn Fleet.patterns(self, model: Text) -> read Patterns {
  id = @models.find(model) else return no_patterns
  @models.at(id).patterns
}

// The model needs a generation, and the patterns mustn't cover anything that's required.
pub fn Fleet.can_protect(self, model: Text, patterns: Patterns) -> Bool {
  claim result
    == (@generation_count(model) > 0
      and spares_generations(self, model, patterns)
      and spares_pins(self, model, patterns))

  id = @models.find(model) else return false
  prove every device in @device_models.members_of(id) {
    @latest_report(@devices.name_of(device)) is some(report)
      and report.model == model
      and identical(@pins(@devices.name_of(device)), @devices.at(device).pins)
  }

  generations = @models.at(id).generations
  not generations.is_empty()
    and generations.all(
      each_id => @generations.at(each_id).is_retired
        or protects_none(patterns, @generations.at(each_id).settings)
    )
    and @device_models.members_of(id)
      .all(device => protects_none(patterns, @devices.at(device).pins))
}

// Replaces all of a model's patterns. Returns false, and changes nothing, if it can't have these.
pub fn Fleet.set_patterns(edit self, model: Text, take patterns: Patterns) -> Bool {
  claim result == (old self).can_protect(model, old patterns)
  claim if result { identical(@patterns(model), old patterns) } else { identical(self, old self) }
  claim keeps_other_patterns(old self, self, model)
  claim has_same_generations(old self, self) and has_same_reports(old self, self)
  claim has_same_pins(old self, self)

  if not @can_protect(model, patterns) { return false }
  id = @models.find(model) else panic("a model that can be protected has a generation")
  @models.at(id).patterns = patterns
  true
}

// Returns the number of the model's oldest generation that isn't retired, if there's any.
pub fn Fleet.oldest_active(self, model: Text) -> Int? {
  claim if result is some(oldest) {
    @generation(model, oldest) is some(generation) and not generation.is_retired
  }

  claim every number: Int {
    if @generation(model, number) is some(generation) and not generation.is_retired {
      result is some(oldest) and oldest <= number
    }
  }

  @generations_of(model).first_where(generation => not generation.is_retired)?.number
}

// No generation may be active, and the number has to be the model's last. But any number fits a
// model that has given out none, which is how a snapshot hands on the numbers that were dropped.
pub fn Fleet.can_drop(self, model: Text, last_number: Size) -> Bool {
  @oldest_active(model) is none and (@last_number(model) == last_number or @last_number(model) == 0)
}

// Removes a model's generations, patterns and devices. Its next generation will follow
// `last_number`. Returns false, and changes nothing, if it can't be dropped.
pub fn Fleet.drop(edit self, model: Text, last_number: Size) -> Bool {
  claim result == (old self).can_drop(model, last_number)
  claim if result {
    drops_model(old self, self, model, last_number)
  } else {
    identical(self, old self)
  }

  if not @can_drop(model, last_number) { return false }
  id = @models.find_or_add_by(model, _ => Model { name: model })
  remove_devices(edit @devices, @device_models.remove_owner(id))
  remove_generations(edit @generations, @models.at(id).generations)
  @models.at(id) = Model { name: model, last_dropped: last_number }
  true
}

fn remove_devices(edit devices: NamedIdMap<Text, Device>, ids: [Id<Device>]) {
  claim is_without(old devices, ids, devices)

  for done, id in ids {
    invariant is_without(old devices, ids[..done], devices)

    _ = devices.remove(id)
  }
}

fn remove_generations(edit generations: IdMap<Generation>, ids: [Id<Generation>]) {
  claim every id: Id<Generation> {
    ids.has(id) or identical(generations.get(id), (old generations).get(id))
  }

  for id in ids { _ = generations.remove(id) }
}

// Returns whether the model has a generation or a device. One that was dropped is still in
// `models`, and so is one that had only devices, which have all moved to other models. Neither may
// show.
pub fn Fleet.has_model(self, model: Text) -> Bool {
  claim result == (@generation_count(model) > 0 or not @device_names(model).is_empty())

  id = @models.find(model) else return false
  not @models.at(id).generations.is_empty() or not @device_models.members_of(id).is_empty()
}

// Returns the name of every model that has a generation or a device, sorted.
pub fn Fleet.model_names(self) -> List<Text> {
  claim every model: Text { result.has(model) == @has_model(model) }
  claim every i in 0..result.size {
    every j in 0..i { result[j] < result[i] }
  }

  @remembered_models().filter(name => @has_model(name))
}

// Like `model_names`, with those too that have nothing left but the numbers that they used.
pub fn Fleet.remembered_models(self) -> List<Text> {
  claim every model: Text {
    result.has(model) == (@has_model(model) or @last_dropped(model) > 0)
  }

  claim every i in 0..result.size {
    every j in 0..i { result[j] < result[i] }
  }

  names = @models.by_id.values.map(model => model.name)
  prove every i in 0..names.size { @models.find(names[i]) == @models.by_id.id_at(i) }
  prove every i in 0..names.size {
    every j in 0..i { names[j] != names[i] }
  }

  names.filter(name => @has_model(name) or @last_dropped(name) > 0).sorted()
}

// Returns the names of the model's devices, sorted.
pub fn Fleet.device_names(self, model: Text) -> List<Text> {
  claim every device: Text {
    result.has(device) == (@latest_report(device) is some(report) and report.model == model)
  }

  claim every i in 0..result.size {
    every j in 0..i { result[j] < result[i] }
  }

  model_id = @models.find(model) else return []
  @device_models.members_of(model_id).map(id => copy @devices.name_of(id)).sorted()
}
