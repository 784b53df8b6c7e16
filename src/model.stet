// A room with one unit or supply failed, or nothing, in the simulation's own units.
//
// They're whole numbers, so that heat can be moved without losing any. Temperatures are in
// billionths of a degree, and power is in picowatts. Heat is in picowatts times steps, so one step
// adds a zone's net power to its heat, with nothing to multiply or round.
import ./physics
import ./room { Airflow, Celsius, Kilowatts, Rack, Room, Thousandths, Unit }

part proofs/model

pub type Temperature = i128
pub type Power = i128
pub type Heat = i128
pub type StepsPerSecond = Int where 10 <= it <= max_steps_per_second

pub const degree = 1_000_000_000
pub const kilowatt = 1_000_000_000_000_000

// A cubic meter of air holds 1.2 kJ for each degree, so a liter a second carries 1,200 mW.
const conductance_of_a_liter = 1200
const millijoules_in_a_joule = 1000

// A step may replace no more than a hundredth of a zone's heat with its neighbors'. Longer ones
// would be inaccurate, and much longer ones would swing back and forth.
const steps_per_exchange = 100
const max_steps_per_second = 1000

pub data Zone {
  start: Temperature,
  setpoint: Temperature,
  mass: i128,  // The heat that raises its Temperature by 1.
  load: Power,
} where mass > 0

// `conductance` is the power that flows for each 1 of difference in Temperature.
pub data Link { from: Size, to: Size, conductance: Size }

// It cools from `first_step` up to, but not in, `end_step`. If it has none, it never runs out.
pub data Cooler { zone: Size, capacity: Power, first_step: Int, end_step: Int? = none }
  where capacity >= 0

// Where a rack takes in its air, and the hottest that the air may be.
pub data Inlet { zone: Size, limit: Temperature }

pub data Model {
  steps_per_second: StepsPerSecond,
  zones: List<Zone>,
  links: List<Link>,
  coolers: List<Cooler>,
}
  where links.all(link => link.from < zones.size and link.to < zones.size),
    coolers.all(cooler => cooler.zone < zones.size)

// What fails in one run of the room, by its position there.
pub type Failed = nothing | unit(Size) | supply(Size)

pub fn Failed.is_in(self, room: Room) -> Bool {
  match self {
    :nothing => true
    :unit(at) => at < room.units.size
    :supply(at) => at < room.supplies.size
  }
}

// The zone would follow its neighbors within a tenth of a second, which not even bare air does.
pub data TooLittleMass { zone: Text }

// Divides and rounds up, as `Int.ceil_div` does. An i128 has no such method, and its `div_round`
// would add 3% to the work of every step. This is inline for the same reason.
pub inline fn ceil_div(amount: i128, divisor: i128) -> i128 { -(-amount).floor_div(divisor) }

pub fn temperature_of(celsius: Celsius) -> Temperature { i128(celsius.units) * (degree / 100) }
fn power_of(kilowatts: Kilowatts) -> Power { i128(kilowatts.units) * (kilowatt / 1000) }

// How many milliseconds into the run the unit at position `at` starts, or none if it never does.
spec fn start_ms(room: Room, failed: Failed, at: Int) -> Int? {
  unit = try room.units.get(at)
  if failed is :unit(stopped) and stopped == at { return none }
  if failed is :nothing and unit.duty is :standby(_, _) { return none }

  delay_ms = if unit.duty is :standby(delay, _) { delay.units } else { 0 }
  if failed is :supply(cut)
      and room.supplies.get(cut) is some(supply)
      and supply.units.any(fed => fed == at) {
    outage = try supply.outage
    restart_ms = if unit.duty is :running(restart) { restart.units } else { 0 }
    return outage.units + restart_ms + delay_ms
  }

  delay_ms
}

// Whether `step` lies wholly between the unit's start and its end, if it has one.
spec fn cools_in(step: Int, steps_per_second: Int, unit: Unit, start: Int) -> Bool {
  runs_out = unit.duty is :standby(_, some(lasts))
    and (start + lasts.units) * steps_per_second < (step + 1) * 1000
  start * steps_per_second <= step * 1000 and not runs_out
}

// Whether `cooler` has the zone and capacity of the unit at position `at`, in just the right steps.
spec fn stands_for(
  cooler: Cooler,
  room: Room,
  failed: Failed,
  at: Int,
  steps_per_second: Int,
) -> Bool {
  unit = room.units.get(at) else return false
  start = start_ms(room, failed, at) else return false
  cooler.zone == unit.zone
    and cooler.capacity == unit.capacity.units * 1_000_000_000_000  // Watts, as picowatts.
    and every step: Int {
      physics.is_cooling(cooler, step) == cools_in(step, steps_per_second, unit, start)
    }
}

// Whether each of the first `count` units that ever starts has its cooler, and there's no other.
spec fn are_coolers_of(
  coolers: [Cooler],
  room: Room,
  failed: Failed,
  count: Int,
  steps_per_second: Int,
) -> Bool {
  starting = range_list(0, count).filter(at => start_ms(room, failed, at) is not none)
  coolers.size == starting.size and every i, cooler in coolers {
    stands_for(cooler, room, failed, starting[i], steps_per_second)
  }
}

spec fn watts_in(racks: [Rack], zone: Int) -> Int {
  racks.sum(rack => if rack.zone == zone { rack.heat.units } else { 0 })
}

// Whether `zone` stands for the room's zone at position `at`, with the heat of just its own racks.
spec fn is_zone_of(zone: Zone, room: Room, at: Int, steps_per_second: Int) -> Bool {
  given = room.zones.get(at) else return false
  zone.start == given.start.units * 10_000_000  // Hundredths of a degree, as billionths.
    and zone.setpoint == given.setpoint.units * 10_000_000
    // A joule for each degree is 1,000 picojoules for each billionth.
    and zone.mass == given.mass.units * 1000 * steps_per_second
    and zone.load == watts_in(room.racks, at) * 1_000_000_000_000
}

// A liter a second carries 1.2 W for each degree, which is 1,200 picowatts for each billionth.
spec fn is_link_of(link: Link, airflow: Airflow) -> Bool {
  link.from == airflow.from
    and link.to == airflow.to
    and link.conductance == airflow.flow.units * 1200
}

// Whether every airflow that moves any air has its link, and there's no other.
spec fn are_links_of(links: [Link], airflows: [Airflow]) -> Bool {
  moving = airflows.filter(airflow => airflow.flow.units != 0)
  links.size == moving.size and every at, link in links { is_link_of(link, moving[at]) }
}

spec fn liters_shared(airflows: [Airflow], zone: Int) -> Int {
  airflows.sum(air => if air.from == zone or air.to == zone { air.flow.units } else { 0 })
}

// Whether a zone has under 0.12 kJ/K for each m3/s, which is 0.12 J/K for each liter a second.
pub spec fn has_too_little_mass(room: Room) -> Bool {
  any at, zone in room.zones {
    zone.mass.units * 100 < liters_shared(room.airflows, at) * 12
  }
}

// Builds the model of `room` from the moment that `failed` stops.
pub fn Model.for_trial(room: Room, failed: Failed) -> Model {
  require failed.is_in(room)
  claim fails == has_too_little_mass(room)
  claim if succeeds { are_links_of(result.links, room.airflows) }
  claim if succeeds {
    are_coolers_of(result.coolers, room, failed, room.units.size, result.steps_per_second)
  }

  claim if succeeds {
    result.zones.size == room.zones.size
      and every at, zone in result.zones { is_zone_of(zone, room, at, result.steps_per_second) }
  }

  // No rack's heat is lost, or counted twice.
  claim if succeeds {
    result.zones.sum(zone => zone.load)
      == room.racks.sum(rack => rack.heat.units) * 1_000_000_000_000
  }

  // No step exchanges more than a hundredth of a zone's heat.
  claim if succeeds {
    every at, zone in result.zones { physics.conductance(result.links, at) * 100 <= zone.mass }
  }

  links = room.airflows.filter(airflow => airflow.flow > 0).map(airflow => Link {
    from: airflow.from,
    to: airflow.to,
    conductance: airflow.flow.units * conductance_of_a_liter,
  })

  steps_per_second = choose_steps_per_second(room, links)
  var zones = List<Zone>()
  for at, zone in room.zones {
    zones.push(Zone {
      start: temperature_of(zone.start),
      setpoint: temperature_of(zone.setpoint),
      mass: i128(zone.mass.units) * millijoules_in_a_joule * steps_per_second,
      load: room.racks.sum(rack => if rack.zone == at { power_of(rack.heat) } else { 0 }),
    })
  }

  proof each_rack_is_in_one_zone(room, zones, steps_per_second)

  Model { steps_per_second, zones, links, coolers: coolers_of(room, failed, steps_per_second) }
}

fn coolers_of(room: Room, failed: Failed, steps_per_second: Size) -> List<Cooler> {
  proved require failed.is_in(room)

  var coolers = List<Cooler>()
  for at, unit in room.units {
    invariant are_coolers_of(coolers, room, failed, at, steps_per_second)

    wait = seconds_without_cooling(room, failed, at) else continue

    // A wait that ends partway through a step is rounded up, so that a unit never starts early.
    first_step = (wait.units * steps_per_second).ceil_div(1000)

    // Its end counts from its exact start, and is rounded down, so that it never stops late.
    end_step = if unit.duty is :standby(_, some(lasts)) {
      ((wait + lasts).units * steps_per_second).floor_div(1000)
    } else {
      none
    }

    coolers.push(Cooler {
      zone: unit.zone,
      capacity: power_of(unit.capacity),
      first_step,
      end_step,
    })
  }

  coolers
}

// How long the unit at position `at` waits before it cools, or none if it never does.
fn seconds_without_cooling(room: Room, failed: Failed, at: Size) -> Thousandths? {
  match (failed, room.units[at].duty) {
    (:nothing, :standby(_, _)) => none  // Only a failure starts the standbys.
    (:unit(stopped), _) if stopped == at => none
    (:supply(cut), :running(wait) | :standby(wait, _)) if room.supplies[cut].units.has(at) =>
      (try room.supplies[cut].outage) + wait
    (_, :standby(delay, _)) => delay
    (_, :running(_)) => 0
  }
}

// The result is a multiple of 10, so that a delay in tenths of a second ends exactly on a step.
fn choose_steps_per_second(room: Room, links: [Link]) -> StepsPerSecond {
  proved require are_links_of(links, room.airflows)
  claim fails == has_too_little_mass(room)

  var steps = 10
  for at, zone in room.zones {
    invariant 10 <= steps <= 1000
    invariant every i in 0..at {
      physics.conductance(links, i) * 100 <= room.zones[i].mass.units * 1000 * steps
    }

    proof links_carry_the_shared_air(links, room.airflows, at)
    exchanged = total_conductance(links, at) * steps_per_exchange
    needed = exchanged.ceil_div(zone.mass.units * millijoules_in_a_joule)
    if needed > max_steps_per_second { fail TooLittleMass { zone: zone.name } }
    steps = max(steps, needed)
  }

  steps.round_up(10)
}

pub fn total_conductance(links: [Link], zone: Int) -> Int {
  links.sum(link => if link.from == zone or link.to == zone { link.conductance } else { 0 })
}
