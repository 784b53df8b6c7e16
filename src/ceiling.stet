// Finds temperatures that the zones can never pass, however long the run goes on.
//
// A zone that's steady now may only be waiting for a neighbor's heat to reach it. But suppose that
// a group of zones shares no air with the rest, and that none would gain heat if all were at their
// ceilings. Then none can be the first to pass its own, since its neighbors are no hotter than
// that.
import ./heat
import ./model { Cooler, Heat, Link, Model, Power, Temperature, Zone, total_conductance }
import ./physics

part proofs/ceiling

// Returns a ceiling for each zone, or none if `max_rounds` of searching didn't find one. `heats` is
// the state after `steps` steps. A standby unit that hasn't started by then isn't counted on, and
// nor is one that will ever run out.
pub fn find(model: Model, steps: Int, heats: [Heat], max_rounds: Int) -> List<Temperature?> {
  require steps >= 0, heats.size == model.zones.size
  proved require heats == physics.heats_after(model, steps)
  claim result.size == heats.size
  claim every at, zone in model.zones {
    if result[at] is some(ceiling) {
      every later: Int {
        if later >= steps { physics.heats_after(model, later)[at] <= ceiling * zone.mass }
      }
    }
  }

  proposed = propose(model, steps, heats, max_rounds)
  holds = check(model, steps, heats, proposed)
  proof holds_for_good(model, steps, proposed, holds)
  List.filled_by(heats.size, at => if holds[at] { proposed[at] } else { none })
}

// Returns the capacity that each zone can count on, in this step and every later one.
fn lasting_capacities(model: Model, step: Int) -> List<Power> {
  claim result.size == model.zones.size
  claim every at, capacity in result { capacity == lasting_capacity(model.coolers, step, at) }

  var totals = List.filled(model.zones.size, i128(0))
  for cooler in model.coolers {
    if step >= cooler.first_step and cooler.end_step is none {
      totals[cooler.zone] += cooler.capacity
    }
  }

  totals
}

// The power that a zone would go on gaining if it were held at `temperature`.
fn excess(zone: Zone, temperature: Temperature, air_gain: Power, capacity: Power) -> Power {
  zone.load + air_gain - if temperature >= zone.setpoint { capacity } else { 0 }
}

// Begins at the present temperatures, and keeps raising each zone that would gain heat until it
// wouldn't. Nothing rests on this being right, since `check` decides.
fn propose(model: Model, step: Int, heats: [Heat], max_rounds: Int) -> List<Temperature> {
  capacities = lasting_capacities(model, step)
  conductances = List.filled_by(heats.size, at => total_conductance(model.links, at))
  var ceilings = heat.temperatures(model.zones, heats)
  for _ in 0..max_rounds {
    gains = heat.air_gains(model.links, ceilings)
    var is_raised = false
    for at, zone in model.zones {
      surplus = excess(zone, ceilings[at], gains[at], capacities[at])
      higher = raised(zone, ceilings[at], surplus, conductances[at])
      if higher != ceilings[at] { is_raised = true }
      ceilings[at] = higher
    }

    if not is_raised { break }
  }

  ceilings
}

// Returns the temperature at which shared air would carry off the surplus, or the setpoint if that
// comes first, since the zone's units begin to help there.
fn raised(zone: Zone, ceiling: Temperature, surplus: Power, conductance: Int) -> Temperature {
  if surplus <= 0 { return ceiling }
  if conductance == 0 { return max(ceiling, zone.setpoint) }
  balanced = ceiling + (surplus + conductance - 1) / conductance
  if ceiling < zone.setpoint { min(balanced, zone.setpoint) } else { balanced }
}

// Returns which zones' ceilings hold.
fn check(model: Model, step: Int, heats: [Heat], ceilings: [Temperature]) -> List<Bool> {
  require heats.size == model.zones.size, ceilings.size == heats.size
  claim is_closed_group(model, step, ceilings, result)
  claim every at, zone in model.zones {
    if result[at] { heats[at] <= ceilings[at] * zone.mass }
  }

  capacities = lasting_capacities(model, step)
  gains = heat.air_gains(model.links, ceilings)

  // A search that failed may leave a ceiling so high that its heat would overflow, so this compares
  // temperatures.
  temperatures = heat.temperatures(model.zones, heats)
  var holds = List<Bool>()
  for at, zone in model.zones {
    holds.push(
      temperatures[at] <= ceilings[at]
        and excess(zone, ceilings[at], gains[at], capacities[at]) <= 0
        // With more air than this, one step could overshoot the ceiling.
        and total_conductance(model.links, at) <= zone.mass
    )
  }

  // A zone can't have a ceiling if a neighbor has none.
  while model.links.first_where(each_link => holds[each_link.from] != holds[each_link.to])
      is some(link) {
    holds[link.from] = false
    holds[link.to] = false
  }

  holds
}
