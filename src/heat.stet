// One time step: racks add heat, shared air moves it, and cooling units remove it.
import ./model { Cooler, Heat, Link, Model, Power, Temperature, Zone, ceil_div }
import ./physics

// Rounds up, so that rounding can't hide a crossing.
pub fn temperatures(zones: [Zone], heats: [Heat]) -> List<Temperature> {
  require heats.size == zones.size
  claim result == physics.temperatures(zones, heats)

  List.filled_by(zones.size, at => ceil_div(heats[at], zones[at].mass))
}

// Returns the power that each zone gets through shared air.
pub fn air_gains(links: [Link], temperatures: [Temperature]) -> List<Power> {
  claim result.size == temperatures.size
  claim every at, gain in result { gain == physics.air_gain(links, temperatures, at) }
  claim result.sum() == 0  // What leaves one zone arrives in another.

  var gains = List.filled(temperatures.size, i128(0))
  for link in links {
    flow = (temperatures[link.from] - temperatures[link.to]) * link.conductance
    gains[link.from] -= flow
    gains[link.to] += flow
  }

  gains
}

// Returns the most that each zone's units can remove during this step.
pub fn capacities(model: Model, step: Int) -> List<Power> {
  claim result.size == model.zones.size
  claim every at, capacity in result { capacity == physics.capacity(model.coolers, step, at) }

  var totals = List.filled(model.zones.size, i128(0))
  for cooler in model.coolers {
    if cooler.end_step is some(end_step) and step >= end_step { continue }
    if step >= cooler.first_step { totals[cooler.zone] += cooler.capacity }
  }

  totals
}

// Returns each zone's heat at the end of this step.
pub fn after_step(model: Model, step: Int, heats: [Heat]) -> List<Heat> {
  require heats.size == model.zones.size
  claim result.size == heats.size
  claim every at, heat in result { heat == physics.next_heat(model, step, heats, at) }

  // The room keeps all of its racks' heat, apart from what the units that are cooling can remove.
  spec uncooled = heats.sum() + model.zones.sum(zone => zone.load)
  spec removable = range_list(0, heats.size).sum(at => physics.capacity(model.coolers, step, at))
  claim uncooled - removable <= result.sum() <= uncooled

  // A zone whose units are all still waiting, or have run out, gets no cooling.
  claim every at, zone in model.zones {
    if model.coolers.all(cooler => cooler.zone != at or not physics.is_cooling(cooler, step)) {
      result[at]
        == heats[at]
          + zone.load
          + physics.air_gain(model.links, physics.temperatures(model.zones, heats), at)
    }
  }

  gains = air_gains(model.links, temperatures(model.zones, heats))
  available = capacities(model, step)
  var next = List<Heat>()
  next.reserve(heats.size)
  for at, zone in model.zones {
    invariant next.size == at
    invariant next.sum()
      <= heats[..at].sum() + model.zones[..at].sum(each_zone => each_zone.load) + gains[..at].sum()
    invariant next.sum() + range_list(0, at).sum(i => physics.capacity(model.coolers, step, i))
      >= heats[..at].sum() + model.zones[..at].sum(each_zone => each_zone.load) + gains[..at].sum()

    warmed = heats[at] + zone.load + gains[at]
    cooling = (warmed - zone.setpoint * zone.mass).clamp(0, available[at])
    next.push(warmed - cooling)
  }

  next
}
