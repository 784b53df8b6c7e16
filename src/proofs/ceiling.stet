// Why ceilings that pass the check hold for good.
part of ceiling

// Only the units that have started, and never run out, count.
spec fn lasting_capacity(coolers: [Cooler], step: Int, zone: Int) -> Int {
  coolers.sum(
    cooler => if cooler.zone == zone and cooler.first_step <= step and cooler.end_step is none {
      cooler.capacity
    } else {
      0
    }
  )
}

spec fn is_balanced(model: Model, step: Int, ceilings: [Int], at: Int) -> Bool {
  zone = model.zones.get(at) else return false
  ceiling = ceilings.get(at) else return false
  cooling = if ceiling >= zone.setpoint { lasting_capacity(model.coolers, step, at) } else { 0 }
  zone.load + physics.air_gain(model.links, ceilings, at) <= cooling
    and physics.conductance(model.links, at) <= zone.mass
}

// The zones in `holds` share air only with each other, and none gains heat at the ceilings.
spec fn is_closed_group(model: Model, step: Int, ceilings: [Int], holds: [Bool]) -> Bool {
  holds.size == model.zones.size
    and ceilings.size == holds.size
    and (every link in model.links { holds[link.from] == holds[link.to] })
    and (every at in 0..holds.size {
      if holds[at] { is_balanced(model, step, ceilings, at) }
    })
}

spec fn is_under(zones: [Zone], heats: [Int], ceilings: [Int], holds: [Bool]) -> Bool {
  heats.size == zones.size
    and ceilings.size == zones.size
    and holds.size == zones.size
    and every at in 0..zones.size {
      if holds[at] { heats[at] <= ceilings[at] * zones[at].mass }
    }
}

// A zone gains more through the air than it would at the ceilings only by being cooler itself.
proof fn air_gain_is_bounded(links: [Link], now: [Int], ceilings: [Int], holds: [Bool], at: Int) {
  decreases links.size
  require now.size == holds.size, ceilings.size == holds.size, 0 <= at < holds.size, holds[at]
  require every link in links {
    link.from < holds.size and link.to < holds.size and holds[link.from] == holds[link.to]
  }

  require every i in 0..holds.size {
    if holds[i] { now[i] <= ceilings[i] }
  }

  claim physics.air_gain(links, now, at)
    <= physics.air_gain(links, ceilings, at)
      + physics.conductance(links, at) * (ceilings[at] - now[at])

  if links.last() is some(link) {
    air_gain_is_bounded(links[..links.size - 1], now, ceilings, holds, at)
    prove physics.inflow(link, now, at)
      <= physics.inflow(link, ceilings, at)
        + (if link.from == at or link.to == at { link.conductance } else { 0 })
          * (ceilings[at] - now[at])
  }
}

proof fn holds_for_one_step(
  model: Model,
  step: Int,
  later: Int,
  heats: [Int],
  ceilings: [Int],
  holds: [Bool],
  at: Int,
) {
  require step <= later, is_closed_group(model, step, ceilings, holds)
  require is_under(model.zones, heats, ceilings, holds), 0 <= at < holds.size, holds[at]
  claim physics.next_heat(model, later, heats, at) <= ceilings[at] * model.zones[at].mass

  now = physics.temperatures(model.zones, heats)
  mass = model.zones[at].mass

  air_gain_is_bounded(model.links, now, ceilings, holds, at)

  // The extra heat that a cooler zone draws in fits in the room that's left under its ceiling.
  prove physics.conductance(model.links, at) * (ceilings[at] - now[at])
    <= mass * (ceilings[at] - now[at])
}

proof fn holds_until(model: Model, step: Int, later: Int, ceilings: [Int], holds: [Bool]) {
  decreases later - step
  require 0 <= step <= later, is_closed_group(model, step, ceilings, holds)
  require is_under(model.zones, physics.heats_after(model, step), ceilings, holds)
  claim is_under(model.zones, physics.heats_after(model, later), ceilings, holds)

  if later > step {
    holds_until(model, step, later - 1, ceilings, holds)
    before = physics.heats_after(model, later - 1)
    prove every at in 0..holds.size {
      if holds[at] {
        physics.next_heat(model, later - 1, before, at) <= ceilings[at] * model.zones[at].mass
      }
    } by {
      if holds[at] {
        holds_for_one_step(model, step, later - 1, before, ceilings, holds, at)
      }
    }
  }
}

proof fn holds_for_good(model: Model, step: Int, ceilings: [Int], holds: [Bool]) {
  require step >= 0, is_closed_group(model, step, ceilings, holds)
  require is_under(model.zones, physics.heats_after(model, step), ceilings, holds)
  claim every later: Int {
    if later >= step {
      is_under(model.zones, physics.heats_after(model, later), ceilings, holds)
    }
  } by {
    if later >= step { holds_until(model, step, later, ceilings, holds) }
  }
}
