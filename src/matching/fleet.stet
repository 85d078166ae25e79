// The models, their generations and their devices, in memory. This file has the fleet and the ways
// to look things up in it. Matching is in nearest.stet, and all that changes it is in changes.stet.
pub module

part nearest, changes, claim_terms, proofs/fleet

import idmap { Groups, Id, IdMap, NamedIdMap }
import ./patterns { Patterns, is_protected, overrides, protects_none }
import ./settings { Plan, Settings, after_plan, distance, plan }

pub data Generation { model: Id<Model>, number: Int, settings: Settings, is_retired: Bool = false }

// Its generations are numbered in order from `last_dropped + 1`. A model that's dropped is emptied
// but keeps its entry, so that its numbers can't be given out again.
pub type Model {
  name: Text,
  last_dropped: Size = 0,
  generations: List<Id<Generation>> = [],
  patterns: Patterns = Set(),
}

// Its pins say what it should run, whatever its generation says.
pub data Device { settings: Settings, pins: Settings = Map() }

const no_patterns: Patterns = Set()
const no_pins: Settings = Map()

pub data LatestReport { model: read Text, settings: read Settings }

pub type Fleet {
  models: NamedIdMap<Text, Model> = NamedIdMap.new(),
  generations: IdMap<Generation> = IdMap.new(),
  devices: NamedIdMap<Text, Device> = NamedIdMap.new(),
  device_models: Groups<Model, Device> = Groups.new(),
}
  claim @device_models.joins(@models.by_id, @devices.by_id)
  claim every id: Id<Device> {
    if @devices.has(id) { @device_models.owner_of(id) is not none }
  }
  claim every name: Text {
    if @models.find(name) is some(id) { @models.at(id).name == name }
  }
  claim every id: Id<Model> {
    if @models.get(id) is some(model) { @models.find(model.name) == id }
  }
  claim every id: Id<Model> {
    if @models.get(id) is some(model) {
      every position in 0..model.generations.size {
        @generations.get(model.generations[position]) is some(generation)
          and generation.model == id
          and generation.number == model.last_dropped + position + 1
      }
    }
  }
  // Nothing that an active generation or a pin requires is protected, so drift is never hidden.
  claim every id: Id<Model> {
    if @models.get(id) is some(model) {
      every position in 0..model.generations.size {
        if @generations.get(model.generations[position]) is some(generation) {
          generation.is_retired or protects_none(model.patterns, generation.settings)
        }
      }
    }
  }
  claim every id: Id<Device> {
    if @devices.get(id) is some(device)
        and @device_models.owner_of(id) is some(owner)
        and @models.get(owner) is some(model) {
      protects_none(model.patterns, device.pins)
    }
  }
  // Only a model with a generation has patterns, so they're never lost with its last device.
  claim every id: Id<Model> {
    if @models.get(id) is some(model) {
      model.patterns.is_empty() or not model.generations.is_empty()
    }
  }
  claim every method { keeps_history(old self, self) }

pub fn Fleet.new() -> Fleet {
  claim is_empty(result)

  Fleet {}
}

// Returns the last number that the model gave out, even if that generation has been retired or
// dropped, or 0 if it never had one.
pub fn Fleet.last_number(self, model: Text) -> Int {
  @last_dropped(model) + @generation_count(model)
}

// Returns the last number that the model had when it was last dropped, or 0 if it never was.
pub fn Fleet.last_dropped(self, model: Text) -> Size {
  id = @models.find(model) else return 0
  @models.at(id).last_dropped
}

// Returns how many generations the model has, retired or not.
pub fn Fleet.generation_count(self, model: Text) -> Size {
  id = @models.find(model) else return 0
  @models.at(id).generations.size
}

pub fn Fleet.generation(self, model: Text, number: Int) -> read Generation? {
  claim (result is not none) == (@last_dropped(model) < number <= @last_number(model))

  @generations.at(try @generation_id(model, number))
}

// Returns all of the model's generations, retired or not, oldest first.
pub fn Fleet.generations_of(self, model: Text) -> List<read Generation> {
  claim result.size == @generation_count(model)
  claim every at in 0..result.size { result[at].number == @last_dropped(model) + at + 1 }
  claim every at in 0..result.size {
    @generation(model, result[at].number) is some(generation) and identical(generation, result[at])
  }

  claim every number: Int {
    if @generation(model, number) is some(generation) {
      identical(generation, result[number - @last_dropped(model) - 1])
    }
  }

  id = @models.find(model) else return []
  @models.at(id).generations.map(each_id => @generations.at(each_id))
}

// Returns the number of the model's oldest generation that isn't retired, if there's any.
pub fn Fleet.oldest_active(self, model: Text) -> Int? {
  claim if result is some(oldest) {
    @generation(model, oldest) is some(generation) and not generation.is_retired
  }

  claim every number: Int {
    if @generation(model, number) is some(generation) and not generation.is_retired {
      result is some(oldest) and oldest <= number
    }
  }

  @generations_of(model).first_where(generation => not generation.is_retired)?.number
}

fn Fleet.generation_id(self, model: Text, number: Int) -> Id<Generation>? {
  entry = @models.at(try @models.find(model))
  if number <= entry.last_dropped { return none }
  entry.generations.get(number - entry.last_dropped - 1)
}

pub fn Fleet.latest_report(self, device: Text) -> LatestReport? {
  id = try @devices.find(device)
  model_id = @device_models.owner_of(id) else panic("every device has a model")
  LatestReport { model: @models.at(model_id).name, settings: @devices.at(id).settings }
}

pub fn Fleet.pins(self, device: Text) -> read Settings {
  claim result.is_empty() or @latest_report(device) is not none

  id = @devices.find(device) else return no_pins
  @devices.at(id).pins
}

pub fn Fleet.patterns(self, model: Text) -> read Patterns {
  id = @models.find(model) else return no_patterns
  @models.at(id).patterns
}

// Returns whether the model has a generation or a device. One that was dropped is still in
// `models`, and so is one that had only devices, which have all moved to other models. Neither may
// show.
pub fn Fleet.has_model(self, model: Text) -> Bool {
  claim result == (@generation_count(model) > 0 or not @device_names(model).is_empty())

  id = @models.find(model) else return false
  not @models.at(id).generations.is_empty() or not @device_models.members_of(id).is_empty()
}

// Returns the name of every model that has a generation or a device, sorted.
pub fn Fleet.model_names(self) -> List<Text> {
  claim every model: Text { result.has(model) == @has_model(model) }
  claim every i in 0..result.size {
    every j in 0..i { result[j] < result[i] }
  }

  @remembered_models().filter(name => @has_model(name))
}

// Like `model_names`, with those too that have nothing left but the numbers that they used.
pub fn Fleet.remembered_models(self) -> List<Text> {
  claim every model: Text {
    result.has(model) == (@has_model(model) or @last_dropped(model) > 0)
  }

  claim every i in 0..result.size {
    every j in 0..i { result[j] < result[i] }
  }

  names = @models.by_id.values.map(model => model.name)
  prove every i in 0..names.size { @models.find(names[i]) == @models.by_id.id_at(i) }
  prove every i in 0..names.size {
    every j in 0..i { names[j] != names[i] }
  }

  names.filter(name => @has_model(name) or @last_dropped(name) > 0).sorted()
}

// Returns the names of the model's devices, sorted.
pub fn Fleet.device_names(self, model: Text) -> List<Text> {
  claim every device: Text {
    result.has(device) == (@latest_report(device) is some(report) and report.model == model)
  }

  claim every i in 0..result.size {
    every j in 0..i { result[j] < result[i] }
  }

  model_id = @models.find(model) else return []
  @device_models.members_of(model_id).map(id => copy @devices.name_of(id)).sorted()
}
