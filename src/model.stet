// A room with one unit failed, in the simulation's own units.
//
// They're whole numbers, so that heat can be moved without losing any. Temperatures are in
// billionths of a degree, and power is in picowatts. Heat is in picowatts times steps, so one step
// adds a zone's net power to its heat, with nothing to multiply or round.
import ./room { Celsius, Kilowatts, Room, Unit }

pub type Temperature = i128
pub type Power = i128
pub type Heat = i128

pub const degree = 1_000_000_000
pub const kilowatt = 1_000_000_000_000_000

// A cubic meter of air holds 1.2 kJ for each degree, so a liter a second carries 1,200 mW.
const conductance_of_a_liter = 1200
const millijoules_in_a_joule = 1000

// A step may replace no more than a hundredth of a zone's heat with its neighbors'. Longer ones
// would be inaccurate, and much longer ones would swing back and forth.
const steps_per_exchange = 100
const max_steps_per_second = 1000

pub data Zone {
  start: Temperature,
  setpoint: Temperature,
  mass: i128,  // The heat that raises its Temperature by 1.
  load: Power,
} where mass > 0

// `conductance` is the power that flows for each 1 of difference in Temperature.
pub data Link { from: Size, to: Size, conductance: Size }

pub data Cooler { zone: Size, capacity: Power, first_step: Int } where capacity >= 0

// Where a rack takes in its air, and the hottest that the air may be.
pub data Inlet { zone: Size, limit: Temperature }

pub data Model {
  steps_per_second: Size,
  zones: List<Zone>,
  links: List<Link>,
  coolers: List<Cooler>,
}
  where links.all(link => link.from < zones.size and link.to < zones.size),
    coolers.all(cooler => cooler.zone < zones.size)

// The zone would follow its neighbors within a tenth of a second, which not even bare air does.
pub data TooLittleMass { zone: Text }

pub fn temperature_of(celsius: Celsius) -> Temperature { i128(celsius.units) * (degree / 100) }
fn power_of(kilowatts: Kilowatts) -> Power { i128(kilowatts.units) * (kilowatt / 1000) }

// Whether `cooler` stands for `unit`, and begins with the first step that's wholly after its delay.
spec fn stands_for(cooler: Cooler, unit: Unit, steps_per_second: Int) -> Bool {
  delay_ms = if unit.duty is :standby(delay) { delay.units } else { 0 }
  cooler.zone == unit.zone
    and cooler.capacity == unit.capacity.units * 1_000_000_000_000  // Watts, as picowatts.
    and (cooler.first_step - 1) * 1000 < delay_ms * steps_per_second <= cooler.first_step * 1000
}

// Builds the model of `room` after the unit at position `failed` has stopped.
pub fn Model.after_failure(room: Room, failed: Size) -> Model {
  require failed < room.units.size

  // Every unit but the failed one is there, once, and none starts before its delay has passed.
  claim if succeeds {
    result.coolers.size == room.units.size - 1 and every at, unit in room.units.without(failed) {
      stands_for(result.coolers[at], unit, result.steps_per_second)
    }
  }

  links = room.airflows.filter(airflow => airflow.flow > 0).map(airflow => Link {
    from: airflow.from,
    to: airflow.to,
    conductance: airflow.flow.units * conductance_of_a_liter,
  })

  steps_per_second = choose_steps_per_second(room, links)
  var zones = List<Zone>()
  for at, zone in room.zones {
    zones.push(Zone {
      start: temperature_of(zone.start),
      setpoint: temperature_of(zone.setpoint),
      mass: i128(zone.mass.units) * millijoules_in_a_joule * steps_per_second,
      load: room.racks.sum(rack => if rack.zone == at { power_of(rack.heat) } else { 0 }),
    })
  }

  var survivors = copy room.units
  _ = survivors.remove(failed)
  coolers = survivors.map(unit => cooler_of(unit, steps_per_second))
  Model { steps_per_second, zones, links, coolers }
}

// A delay that ends partway through a step is rounded up, so that a unit never starts early.
fn cooler_of(unit: Unit, steps_per_second: Size) -> Cooler {
  claim stands_for(result, unit, steps_per_second)

  first_step = match unit.duty {
    :running => 0
    :standby(delay) => (delay.units * steps_per_second).ceil_div(1000)
  }

  Cooler { zone: unit.zone, capacity: power_of(unit.capacity), first_step }
}

// The result is a multiple of 10, so that a delay in tenths of a second ends exactly on a step.
fn choose_steps_per_second(room: Room, links: [Link]) -> Size {
  var steps = 10
  for at, zone in room.zones {
    exchanged = total_conductance(links, at) * steps_per_exchange
    needed = exchanged.ceil_div(zone.mass.units * millijoules_in_a_joule)
    if needed > max_steps_per_second { fail TooLittleMass { zone: zone.name } }
    steps = max(steps, needed)
  }

  steps.round_up(10)
}

pub fn total_conductance(links: [Link], zone: Int) -> Int {
  links.sum(link => if link.from == zone or link.to == zone { link.conductance } else { 0 })
}
