// A server room, in the units that an engineer uses. The ranges are far wider than any real room
// needs, and are there to keep the simulation's arithmetic from overflowing.
pub type Hundredths = Decimal(2)
pub type Thousandths = Decimal(3)

pub type Celsius = Hundredths where -100 <= it <= 1000
pub type Kilowatts = Thousandths where 0 <= it <= 1_000_000
pub type KilojoulesPerDegree = Thousandths where 0 < it <= 1_000_000_000
pub type CubicMetersPerSecond = Thousandths where 0 <= it <= 100_000
pub type Seconds = Thousandths where 0 <= it <= 1_000_000

pub data Zone {
  name: Text,
  start: Celsius,
  setpoint: Celsius,  // The zone's units don't cool it below this.
  mass: KilojoulesPerDegree,
}

// Two zones swap this much air, in each direction.
pub data Airflow { from: Size, to: Size, flow: CubicMetersPerSecond }

// A running unit takes `restart` to cool again, once a supply that it needs is back. A standby
// cools for `lasts` once it has started, or for good if that's none.
pub type Duty = running(restart: Seconds) | standby(delay: Seconds, lasts: Seconds?)

pub data Unit { name: Text, zone: Size, capacity: Kilowatts, duty: Duty }
pub data Rack { name: Text, zone: Size, heat: Kilowatts, limit: Celsius }

// A feed or a loop that all of `units` need. If it has no outage, it never comes back.
pub data Supply { name: Text, units: List<Size>, outage: Seconds? }

// The report calls it this when no unit or supply has failed, so no running unit may have the name.
pub const name_of_no_failure = "nothing"

// The other parts name a zone by its position in `zones`, and a unit by its position in `units`.
pub data Room {
  zones: List<Zone>,
  airflows: List<Airflow>,
  units: List<Unit>,
  supplies: List<Supply>,
  racks: List<Rack>,
}
  where airflows.all(airflow => airflow.from < zones.size and airflow.to < zones.size),
    units.all(unit => unit.zone < zones.size),
    supplies.all(supply => supply.units.all(unit => unit < units.size)),
    racks.all(rack => rack.zone < zones.size)
