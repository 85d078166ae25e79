// The models and their generations, in memory.
pub module

import idmap { Id, IdMap, NamedIdMap }
import ./settings { Settings }

pub data Generation { model: Id<Model>, number: Int, settings: Settings, is_retired: Bool = false }

// Generation n is at position n - 1. None is ever removed, so its number can't be given out again.
pub type Model { name: Text, generations: List<Id<Generation>> = [] }

pub type Fleet {
  models: NamedIdMap<Text, Model> = NamedIdMap.new(),
  generations: IdMap<Generation> = IdMap.new(),
}
  claim every name: Text {
    if @models.find(name) is some(id) { @models.at(id).name == name }
  }
  claim every id: Id<Model> {
    if @models.get(id) is some(model) {
      every position in 0..model.generations.size {
        @generations.get(model.generations[position]) is some(generation)
          and generation.model == id
          and generation.number == position + 1
      }
    }
  }
  claim every method { keeps_history(old self, self) }

// Every generation keeps its number and its settings, and a retired one stays retired.
spec fn keeps_history(before: Fleet, after: Fleet) -> Bool {
  every model: Text {
    every number: Int {
      if before.generation(model, number) is some(was) {
        after.generation(model, number) is some(now)
          and identical(now.settings, was.settings)
          and (now.is_retired or not was.is_retired)
      }
    }
  }
}

pub fn Fleet.new() -> Fleet { Fleet {} }

// Returns the number of the model's newest generation, retired or not, or 0 if it has none.
pub fn Fleet.last_number(self, model: Text) -> Int {
  id = @models.find(model) else return 0
  @models.at(id).generations.size
}

pub fn Fleet.generation(self, model: Text, number: Int) -> read Generation? {
  claim (result is not none) == (1 <= number <= @last_number(model))

  @generations.at(try @generation_id(model, number))
}

fn Fleet.generation_id(self, model: Text, number: Int) -> Id<Generation>? {
  if number < 1 { return none }
  @models.at(try @models.find(model)).generations.get(number - 1)
}

// Adds a generation, and returns its number.
pub fn Fleet.approve(edit self, model: Text, take settings: Settings) -> Int {
  claim result == (old self).last_number(model) + 1 and @last_number(model) == result
  claim @generation(model, result) is some(added)
    and identical(added.settings, old settings)
    and not added.is_retired
  claim every other: Text {
    every number: Int {
      (other == model and number == result)
        or identical(@generation(other, number), (old self).generation(other, number))
    }
  }

  model_id = @models.find_or_add_by(model, _ => Model { name: model })
  number = @models.at(model_id).generations.size + 1
  id = @generations.add(Generation { model: model_id, number, settings })
  @models.at(model_id).generations.push(id)
  number
}

// Returns false if there's no such generation. Retiring one again changes nothing.
pub fn Fleet.retire(edit self, model: Text, number: Int) -> Bool {
  claim result == ((old self).generation(model, number) is not none)
  claim if result {
    @generation(model, number) is some(retired) and retired.is_retired
  }

  claim every other: Text {
    every other_number: Int {
      (other == model and other_number == number)
        or identical(@generation(other, other_number), (old self).generation(other, other_number))
    }
  }

  id = @generation_id(model, number) else return false
  @generations.at(id).is_retired = true
  true
}
