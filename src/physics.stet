// What the simulation means, in exact arithmetic. None of this runs. The claims in other modules
// compare the code with it.
import ./model { Cooler, Inlet, Link, Model, Zone }

// Temperatures are rounded up, so rounding can't hide a crossing.
pub spec fn temperature(zone: Zone, heat: Int) -> Int { heat.ceil_div(zone.mass) }

pub spec fn temperatures(zones: [Zone], heats: [Int]) -> [Int] {
  claim result.size == zones.size
  claim every at in 0..zones.size { result[at] == temperature(zones[at], heats.get(at) else 0) }

  range_list(0, zones.size).map(at => temperature(zones[at], heats.get(at) else 0))
}

// The power that one link brings to a zone, which is negative if the zone is the warmer of the two.
pub spec fn inflow(link: Link, temperatures: [Int], zone: Int) -> Int {
  from = temperatures.get(link.from) else 0
  to = temperatures.get(link.to) else 0
  if link.to == zone {
    link.conductance * (from - to)
  } else if link.from == zone {
    link.conductance * (to - from)
  } else {
    0
  }
}

pub spec fn air_gain(links: [Link], temperatures: [Int], zone: Int) -> Int {
  links.sum(link => inflow(link, temperatures, zone))
}

// The power that a zone loses for each 1 that it's warmer than all of its neighbors.
pub spec fn conductance(links: [Link], zone: Int) -> Int {
  links.sum(link => if link.from == zone or link.to == zone { link.conductance } else { 0 })
}

pub spec fn is_cooling(cooler: Cooler, step: Int) -> Bool {
  match cooler.end_step {
    none => cooler.first_step <= step
    some(end_step) => cooler.first_step <= step < end_step
  }
}

// Only the units that have started, and haven't run out, count.
pub spec fn capacity(coolers: [Cooler], step: Int, zone: Int) -> Int {
  claim result >= 0

  coolers.sum(cooler => if cooler.zone == zone and is_cooling(cooler, step) {
    cooler.capacity
  } else {
    0
  })
}

// Units remove the heat above the setpoint, as far as their capacity goes.
pub spec fn cooled(zone: Zone, heat: Int, capacity: Int) -> Int {
  max(min(heat, zone.setpoint * zone.mass), heat - capacity)
}

pub spec fn next_heat(model: Model, step: Int, heats: [Int], at: Int) -> Int {
  zone = model.zones.get(at) else return 0
  from_air = air_gain(model.links, temperatures(model.zones, heats), at)
  cooled(zone, (heats.get(at) else 0) + zone.load + from_air, capacity(model.coolers, step, at))
}

pub spec fn heats_after(model: Model, steps: Int) -> [Int] {
  decreases steps
  claim result.size == model.zones.size

  if steps <= 0 { return model.zones.map(zone => zone.start * zone.mass) }
  before = heats_after(model, steps - 1)
  range_list(0, model.zones.size).map(at => next_heat(model, steps - 1, before, at))
}

pub spec fn heat_after(model: Model, zone: Int, steps: Int) -> Int {
  heats_after(model, steps).get(zone) else 0
}

// The most heat that a zone holds, at the start or after any of the first `steps` steps.
pub spec fn peak_heat(model: Model, zone: Int, steps: Int) -> Int {
  decreases steps
  claim every step in 0..=steps { heat_after(model, zone, step) <= result }
  claim if steps >= 0 {
    any step in 0..=steps { heat_after(model, zone, step) == result }
  }

  now = heat_after(model, zone, steps)
  if steps <= 0 { now } else { max(peak_heat(model, zone, steps - 1), now) }
}

pub spec fn is_over_limit(model: Model, inlet: Inlet, steps: Int) -> Bool {
  zone = model.zones.get(inlet.zone) else return false
  heats_after(model, steps)[inlet.zone] > inlet.limit * zone.mass
}
