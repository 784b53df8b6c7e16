import ./room { Airflow, Celsius, CubicMetersPerSecond, Duty, KilojoulesPerDegree, Kilowatts }
import ./room { Rack, Room, Seconds, Supply, Unit, Zone }

// Generated rooms have three zones, and numbers of the size that makes things happen in a minute.
pub type Small = Int where 0 <= it <= 12
pub type Place = Int where 0 <= it <= 2

pub data SomeZone {
  start: Small,
  setpoint: Small,
  mass: Small,
  flow: Small,
  heat: Small,
  limit: Small,
}

pub data SomeUnit { zone: Place, capacity: Small, delay: Small?, lasts: Small?, restart: Small }
pub data SomeSupply { feeds: [Bool; 3], outage: Small? }

pub fn room_of(
  some_zones: [SomeZone],
  some_units: [SomeUnit],
  some_supplies: [SomeSupply] = [],
) -> Room {
  var zones = List<Zone>(), airflows = List<Airflow>(), racks = List<Rack>()
  for at, zone in some_zones {
    zones.push(Zone {
      name: "zone-{at}",
      start: Celsius(18 + zone.start),
      setpoint: Celsius(18 + zone.setpoint),
      mass: KilojoulesPerDegree(40 + 10 * zone.mass),
    })

    airflows.push(Airflow { from: at, to: (at + 1) % 3, flow: CubicMetersPerSecond(zone.flow / 3) })
    racks.push(Rack {
      name: "rack-{at}",
      zone: at,
      heat: Kilowatts(zone.heat),
      limit: Celsius(24 + zone.limit),
    })
  }

  var units = List<Unit>()
  for at, unit in some_units {
    units.push(Unit {
      name: "unit-{at}",
      zone: unit.zone,
      capacity: Kilowatts(3 * unit.capacity),
      duty: if unit.delay is some(delay) {
        Duty.standby(Seconds(4 * delay), unit.lasts.map(lasts => Seconds(5 * lasts)))
      } else {
        Duty.running(Seconds(3 * unit.restart))
      },
    })
  }

  var supplies = List<Supply>()
  for at, supply in some_supplies {
    supplies.push(Supply {
      name: "feed-{at}",
      units: List.filled_by(units.size, unit => Size(unit)).filter(unit => supply.feeds[unit]),
      outage: supply.outage.map(outage => Seconds(2 * outage)),
    })
  }

  Room { zones, airflows, units, supplies, racks }
}
