// A room with one unit or supply failed, or nothing, in the simulation's own units.
//
// They're whole numbers, so that heat can be moved without losing any. Temperatures are in
// billionths of a degree, and power is in picowatts. Heat is in picowatts times steps, so one step
// adds a zone's net power to its heat, with nothing to multiply or round.
import ./physics
import ./room { Airflow, Celsius, Kilowatts, Rack, Room, Supply, Thousandths, Unit }

part proofs/model

pub type Temperature = i128
pub type Power = i128
pub type Heat = i128
pub type StepsPerSecond = Int where 10 <= it <= max_steps_per_second

pub const degree = 1_000_000_000
pub const kilowatt = 1_000_000_000_000_000

// A cubic meter of air holds 1.2 kJ for each degree, so a liter a second carries 1,200 mW.
const conductance_of_a_liter = 1200
const millijoules_in_a_joule = 1000

// A step may replace no more than a hundredth of a zone's heat with its neighbors'. Longer ones
// would be inaccurate, and much longer ones would swing back and forth.
const steps_per_exchange = 100
const max_steps_per_second = 1000

pub data Zone {
  start: Temperature,
  setpoint: Temperature,
  mass: i128,  // The heat that raises its Temperature by 1.
  load: Power,
} where mass > 0

// `conductance` is the power that flows for each 1 of difference in Temperature.
pub data Link { from: Size, to: Size, conductance: Size }

// It cools from `first_step` up to, but not in, `end_step`. If it has none, it never runs out.
pub data Cooler { zone: Size, capacity: Power, first_step: Int, end_step: Int? = none }
  where capacity >= 0

// Where a rack takes in its air, and the hottest that the air may be.
pub data Inlet { zone: Size, limit: Temperature }

pub data Model {
  steps_per_second: StepsPerSecond,
  zones: List<Zone>,
  links: List<Link>,
  coolers: List<Cooler>,
}
  where links.all(link => link.from < zones.size and link.to < zones.size),
    coolers.all(cooler => cooler.zone < zones.size)

// What fails in one run of the room, by its position there.
pub type Failed = nothing | unit(Size) | supply(Size)

pub fn Failed.is_in(self, room: Room) -> Bool {
  match self {
    :nothing => true
    :unit(at) => at < room.units.size
    :supply(at) => at < room.supplies.size
  }
}

// The zone would follow its neighbors within a tenth of a second, which not even bare air does.
pub data TooLittleMass { zone: Text }

pub fn temperature_of(celsius: Celsius) -> Temperature { i128(celsius.units) * (degree / 100) }
fn power_of(kilowatts: Kilowatts) -> Power { i128(kilowatts.units) * (kilowatt / 1000) }

// Whether `cooler` stands for `unit`, begins with the first step that's wholly after its delay, and
// ends with the last that's wholly before it runs out, if it does.
spec fn stands_for(cooler: Cooler, unit: Unit, steps_per_second: Int) -> Bool {
  delay_ms = if unit.duty is :standby(delay, _) { delay.units } else { 0 }
  ends_on_time = if unit.duty is :standby(_, some(lasts)) {
    cooler.end_step is some(end_step)
      and end_step * 1000 <= (delay_ms + lasts.units) * steps_per_second < (end_step + 1) * 1000
  } else {
    cooler.end_step is none
  }

  cooler.zone == unit.zone
    and cooler.capacity == unit.capacity.units * 1_000_000_000_000  // Watts, as picowatts.
    and (cooler.first_step - 1) * 1000 < delay_ms * steps_per_second <= cooler.first_step * 1000
    and ends_on_time
}

spec fn watts_in(racks: [Rack], zone: Int) -> Int {
  racks.sum(rack => if rack.zone == zone { rack.heat.units } else { 0 })
}

spec fn running_watts(units: [Unit], zone: Int) -> Int {
  units.sum(unit => if unit.zone == zone and unit.duty is :running(_) {
    unit.capacity.units
  } else {
    0
  })
}

// Whether the unit at position `at` cools in `step`, after `supply` has failed. It does so in every
// step that begins once its whole wait is over, and ends by the time that it runs out.
spec fn cools_in(step: Int, steps_per_second: Int, unit: Unit, at: Int, supply: Supply) -> Bool {
  is_cut_off = supply.units.any(fed => fed == at)
  if is_cut_off and supply.outage is none { return false }
  outage_ms = if is_cut_off and supply.outage is some(outage) { outage.units } else { 0 }
  match unit.duty {
    :running(restart) =>
      not is_cut_off or (outage_ms + restart.units) * steps_per_second <= step * 1000
    :standby(delay, none) => (outage_ms + delay.units) * steps_per_second <= step * 1000
    :standby(delay, some(lasts)) => (outage_ms + delay.units) * steps_per_second <= step * 1000
      and (step + 1) * 1000 <= (outage_ms + delay.units + lasts.units) * steps_per_second
  }
}

spec fn cooling_watts(
  units: [Unit],
  supply: Supply,
  zone: Int,
  step: Int,
  steps_per_second: Int,
) -> Int {
  range_list(0, units.size)
    .sum(
      at => if units[at].zone == zone and cools_in(step, steps_per_second, units[at], at, supply) {
        units[at].capacity.units
      } else {
        0
      }
    )
}

// Whether `zone` stands for the room's zone at position `at`, with the heat of just its own racks.
spec fn is_zone_of(zone: Zone, room: Room, at: Int, steps_per_second: Int) -> Bool {
  given = room.zones.get(at) else return false
  zone.start == given.start.units * 10_000_000  // Hundredths of a degree, as billionths.
    and zone.setpoint == given.setpoint.units * 10_000_000
    // A joule for each degree is 1,000 picojoules for each billionth.
    and zone.mass == given.mass.units * 1000 * steps_per_second
    and zone.load == watts_in(room.racks, at) * 1_000_000_000_000
}

// A liter a second carries 1.2 W for each degree, which is 1,200 picowatts for each billionth.
spec fn is_link_of(link: Link, airflow: Airflow) -> Bool {
  link.from == airflow.from
    and link.to == airflow.to
    and link.conductance == airflow.flow.units * 1200
}

// Whether every airflow that moves any air has its link, and there's no other.
spec fn are_links_of(links: [Link], airflows: [Airflow]) -> Bool {
  moving = airflows.filter(airflow => airflow.flow.units != 0)
  links.size == moving.size and every at, link in links { is_link_of(link, moving[at]) }
}

spec fn liters_shared(airflows: [Airflow], zone: Int) -> Int {
  airflows.sum(air => if air.from == zone or air.to == zone { air.flow.units } else { 0 })
}

// Whether a zone has under 0.12 kJ/K for each m3/s, which is 0.12 J/K for each liter a second.
pub spec fn has_too_little_mass(room: Room) -> Bool {
  any at, zone in room.zones {
    zone.mass.units * 100 < liters_shared(room.airflows, at) * 12
  }
}

// Builds the model of `room` from the moment that `failed` stops.
pub fn Model.for_trial(room: Room, failed: Failed) -> Model {
  require failed.is_in(room)

  // Every unit but the failed one is there, once, and none starts before its delay has passed.
  claim if succeeds and failed is :unit(stopped) {
    result.coolers.size == room.units.size - 1 and every at, unit in room.units.without(stopped) {
      stands_for(result.coolers[at], unit, result.steps_per_second)
    }
  }

  // A standby that runs out cools in just the steps that lie wholly between its start and its end.
  // So it's never credited with more time than it has.
  claim if succeeds and failed is :unit(stopped) {
    every at, unit in room.units.without(stopped) {
      if unit.duty is :standby(delay, some(lasts)) {
        every step: Size {
          physics.is_cooling(result.coolers[at], step)
            == (delay.units * result.steps_per_second <= step * 1000
              and (step + 1) * 1000 <= (delay.units + lasts.units) * result.steps_per_second)
        }
      }
    }
  }

  // With nothing failed, a zone has its running units' capacity at every step, and no standby's.
  claim if succeeds and failed is :nothing {
    every zone in 0..room.zones.size {
      every step: Size {
        physics.capacity(result.coolers, step, zone)
          == running_watts(room.units, zone) * 1_000_000_000_000
      }
    }
  }

  // After a supply fails, a zone has no capacity from a unit that's waiting or has run out, and all
  // of the others'.
  claim if succeeds and failed is :supply(cut) {
    every zone in 0..room.zones.size {
      every step: Size {
        physics.capacity(result.coolers, step, zone)
          == cooling_watts(room.units, room.supplies[cut], zone, step, result.steps_per_second)
            * 1_000_000_000_000
      }
    }
  }

  claim if succeeds {
    result.zones.size == room.zones.size
      and every at, zone in result.zones { is_zone_of(zone, room, at, result.steps_per_second) }
  }

  // No rack's heat is lost, or counted twice.
  claim if succeeds {
    result.zones.sum(zone => zone.load)
      == room.racks.sum(rack => rack.heat.units) * 1_000_000_000_000
  }

  claim if succeeds { are_links_of(result.links, room.airflows) }

  // No step exchanges more than a hundredth of a zone's heat.
  claim if succeeds {
    every at, zone in result.zones { liters_shared(room.airflows, at) * 1200 * 100 <= zone.mass }
  }

  claim if succeeds {
    every at, zone in result.zones { physics.conductance(result.links, at) * 100 <= zone.mass }
  }

  claim fails == has_too_little_mass(room)

  links = room.airflows.filter(airflow => airflow.flow > 0).map(airflow => Link {
    from: airflow.from,
    to: airflow.to,
    conductance: airflow.flow.units * conductance_of_a_liter,
  })

  steps_per_second = choose_steps_per_second(room, links)
  var zones = List<Zone>()
  for at, zone in room.zones {
    zones.push(Zone {
      start: temperature_of(zone.start),
      setpoint: temperature_of(zone.setpoint),
      mass: i128(zone.mass.units) * millijoules_in_a_joule * steps_per_second,
      load: room.racks.sum(rack => if rack.zone == at { power_of(rack.heat) } else { 0 }),
    })
  }

  proof each_rack_is_in_one_zone(room, zones, steps_per_second)

  Model { steps_per_second, zones, links, coolers: coolers_of(room, failed, steps_per_second) }
}

fn coolers_of(room: Room, failed: Failed, steps_per_second: Size) -> List<Cooler> {
  proved require failed.is_in(room)

  var coolers = List<Cooler>()
  for at, unit in room.units {
    invariant if failed is :unit(stopped) {
      coolers.size == (if at > stopped { at - 1 } else { at }) and every i, cooler in coolers {
        stands_for(cooler, room.units[if i < stopped { i } else { i + 1 }], steps_per_second)
      }
    }

    invariant if failed is :nothing {
      every zone in 0..room.zones.size {
        every step: Size {
          physics.capacity(coolers, step, zone)
            == running_watts(room.units[..at], zone) * 1_000_000_000_000
        }
      }
    }

    invariant if failed is :supply(cut) {
      every zone in 0..room.zones.size {
        every step: Size {
          physics.capacity(coolers, step, zone)
            == cooling_watts(room.units[..at], room.supplies[cut], zone, step, steps_per_second)
              * 1_000_000_000_000
        }
      }
    }

    wait = seconds_without_cooling(room, failed, at) else continue

    // A wait that ends partway through a step is rounded up, so that a unit never starts early.
    first_step = (wait.units * steps_per_second).ceil_div(1000)

    // Its end counts from its exact start, and is rounded down, so that it never stops late.
    end_step = if unit.duty is :standby(_, some(lasts)) {
      ((wait + lasts).units * steps_per_second).floor_div(1000)
    } else {
      none
    }

    coolers.push(Cooler {
      zone: unit.zone,
      capacity: power_of(unit.capacity),
      first_step,
      end_step,
    })
  }

  coolers
}

// How long the unit at position `at` waits before it cools, or none if it never does.
fn seconds_without_cooling(room: Room, failed: Failed, at: Size) -> Thousandths? {
  match (failed, room.units[at].duty) {
    (:nothing, :standby(_, _)) => none  // Only a failure starts the standbys.
    (:unit(stopped), _) if stopped == at => none
    (:supply(cut), :running(wait) | :standby(wait, _)) if room.supplies[cut].units.has(at) =>
      (try room.supplies[cut].outage) + wait
    (_, :standby(delay, _)) => delay
    (_, :running(_)) => 0
  }
}

// The result is a multiple of 10, so that a delay in tenths of a second ends exactly on a step.
fn choose_steps_per_second(room: Room, links: [Link]) -> StepsPerSecond {
  proved require are_links_of(links, room.airflows)
  claim fails == has_too_little_mass(room)
  claim if succeeds {
    every at, zone in room.zones {
      liters_shared(room.airflows, at) * 120 <= zone.mass.units * result
    }
  }

  var steps = 10
  for at, zone in room.zones {
    invariant 10 <= steps <= 1000
    invariant every i in 0..at {
      liters_shared(room.airflows, i) * 120 <= room.zones[i].mass.units * steps
    }

    proof links_carry_the_shared_air(links, room.airflows, at)
    exchanged = total_conductance(links, at) * steps_per_exchange
    needed = exchanged.ceil_div(zone.mass.units * millijoules_in_a_joule)
    if needed > max_steps_per_second { fail TooLittleMass { zone: zone.name } }
    steps = max(steps, needed)
  }

  steps.round_up(10)
}

pub fn total_conductance(links: [Link], zone: Int) -> Int {
  links.sum(link => if link.from == zone or link.to == zone { link.conductance } else { 0 })
}
