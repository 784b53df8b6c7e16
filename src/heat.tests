// Zones that hold 100 for each degree, and are cooled to 20 degrees.
fn model_with(loads: [Int], links: [Link], coolers: [Cooler]) -> Model {
  zones = loads.map(load => Zone { start: 20, setpoint: 20, mass: 100, load })
  Model { steps_per_second: 10, zones, links, coolers }
}

test "temperatures are rounded up, on both sides of zero" {
  model = model_with([0, 0, 0, 0], [], [])
  expect temperatures(model.zones, [2000, 2001, -2000, -2099]) == [20, 21, -20, -20]
}

test "air carries heat from the warmer zone to the cooler one" {
  links = [Link { from: 0, to: 1, conductance: 2 }, Link { from: 1, to: 2, conductance: 3 }]
  expect after_step(model_with([0, 0, 7], links, []), 0, [3000, 2000, 2500]) == [2980, 2035, 2492]
}

test "a unit cools up to its capacity, down to the setpoint, and never heats" {
  model = model_with([10], [], [Cooler { zone: 0, capacity: 30, first_step: 0 }])
  expect after_step(model, 0, [2500]) == [2480]
  expect after_step(model, 0, [2005]) == [2000]
  expect after_step(model, 0, [1500]) == [1510]
}

test "a standby unit does nothing before its first step" {
  model = model_with([10], [], [Cooler { zone: 0, capacity: 30, first_step: 5 }])
  expect after_step(model, 4, [2500]) == [2510]
  expect after_step(model, 5, [2500]) == [2480]
}

test "a standby unit does nothing once it has run out" {
  model = model_with([10], [], [Cooler { zone: 0, capacity: 30, first_step: 5, end_step: 7 }])
  expect after_step(model, each(5, 6), [2500]) == [2480]
  expect after_step(model, each(4, 7, 8), [2500]) == [2510]
}
