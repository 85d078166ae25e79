import bytes
import matching/patterns { protects_none }
import matching/settings { Settings }
import ./events { replay }

type Name = a | b | c

type Action =
  | approve(Name, Settings)
  | retire(Name, u8)
  | report(Name, Name, Settings)
  | pin(Name, Settings)
  | protect(Name, Set<Text>)
  | drop(Name)

test "a snapshot rebuilds every model, generation, report, pin, pattern and number" (
  actions: List<Action>,
) {
  var fleet = Fleet.new(), rebuilt = Fleet.new()
  for action in actions {
    match action {
      :approve(model, settings) => if protects_none(fleet.patterns(model.name), settings) {
        _ = fleet.approve(model.name, settings)
      }
      :retire(model, number) => _ = fleet.retire(model.name, number % 4)
      :report(device, model, settings) => fleet.report(device.name, model.name, settings)
      :pin(device, pins) => _ = fleet.set_pins(device.name, pins)
      :protect(model, patterns) => _ = fleet.set_patterns(model.name, patterns)
      :drop(model) => {
        last = fleet.last_number(model.name)
        for number in 1..=last { _ = fleet.retire(model.name, number) }
        expect fleet.drop(model.name, last)
      }
    }
  }

  _ = write(fleet, event => { expect replay(edit rebuilt, bytes.encode(event)) })
  expect rebuilt.model_names() == fleet.model_names()
  for each_name in Name.all {
    name: Text = each_name.name
    expect rebuilt.device_names(name) == fleet.device_names(name)
    expect rebuilt.nearest(name) == fleet.nearest(name)
    expect rebuilt.latest_report(name) == fleet.latest_report(name)
    expect rebuilt.pins(name) == fleet.pins(name)
    expect rebuilt.patterns(name) == fleet.patterns(name)
    expect rebuilt.last_number(name) == fleet.last_number(name)
    expect rebuilt.last_dropped(name) == fleet.last_dropped(name)
    for number in fleet.last_dropped(name) + 1..=fleet.last_number(name) {
      expect fleet.generation(name, number) is some(was)
        and rebuilt.generation(name, number) is some(now)
        and now.settings == was.settings
        and now.is_retired == was.is_retired
    }
  }
}
