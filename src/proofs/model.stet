// Why the model's totals are the room's.
part of model

spec fn watts_before(racks: [Rack], zone: Int) -> Int {
  racks.sum(rack => if rack.zone < zone { rack.heat.units } else { 0 })
}

proof fn each_rack_is_in_one_zone(room: Room, zones: [Zone], steps_per_second: Int) {
  decreases zones.size
  require every at, zone in zones { is_zone_of(zone, room, at, steps_per_second) }
  claim zones.sum(zone => zone.load) == watts_before(room.racks, zones.size) * 1_000_000_000_000

  if zones.size > 0 {
    last = zones.size - 1
    each_rack_is_in_one_zone(room, zones[..last], steps_per_second)
  }
}

proof fn links_carry_the_shared_air(links: [Link], airflows: [Airflow], zone: Int) {
  decreases airflows.size
  require are_links_of(links, airflows)
  claim physics.conductance(links, zone) == liters_shared(airflows, zone) * 1200

  if airflows.last() is some(last) {
    earlier = airflows[..airflows.size - 1]
    if last.flow.units == 0 {
      links_carry_the_shared_air(links, earlier, zone)
    } else {
      links_carry_the_shared_air(links[..links.size - 1], earlier, zone)
    }
  }
}
