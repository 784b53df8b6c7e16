// Reads a room file. README.md describes the format.
import ./entry { Entry, Mistake }
import ./room { Airflow, Duty, Rack, Room, Supply, Unit, Zone }

// Each zone's or unit's position in the room, by its name.
type ZoneIndex = Map<Text, Size>
type UnitIndex = Map<Text, Size>

pub fn parse(text: Str) -> Room {
  var entries = List<Entry>()
  for index, line in text.trim_prefix("\u{feff}").lines() {
    if Entry.read(index + 1, line) is some(entry) { entries.push(entry) }
  }

  // Zones are read first, so that a line can name one that's further down.
  var zones = List<Zone>(), index = ZoneIndex()
  for entry in entries {
    if entry.kind != "zone" { continue }
    zone = read_zone(entry)
    if index.has(zone.name) {
      fail entry.mistake("there's already a zone named {zone.name}")
    }

    index[zone.name] = zones.size
    zones.push(zone)
  }

  var airflows = List<Airflow>(), units = List<Unit>(), racks = List<Rack>()
  var seen = Set<Text>()
  for entry in entries {
    match entry.kind {
      "zone" | "supply" => {}
      "air" => {
        airflow = read_airflow(entry, index)
        pair = "{zones[airflow.from].name} and {zones[airflow.to].name}"
        add_once(edit seen, entry, "an airflow between {pair}")
        airflows.push(airflow)
      }
      "unit" | "standby" => {
        units.push(read_unit(entry, index))
        add_once(edit seen, entry, "a unit named {entry.name()}")
      }
      "rack" => {
        racks.push(read_rack(entry, index))
        add_once(edit seen, entry, "a rack named {entry.name()}")
      }
      else =>
        fail entry.mistake("expected zone, air, unit, standby, supply or rack, not {entry.kind}")
    }
  }

  // Supplies are read last, so that one can name a unit that's further down.
  var supplies = List<Supply>(), unit_index = UnitIndex()
  for at, unit in units { unit_index[unit.name] = at }
  for entry in entries {
    if entry.kind != "supply" { continue }
    supply = read_supply(entry, units, unit_index)
    add_once(edit seen, entry, "a supply named {supply.name}")
    supplies.push(supply)
  }

  // An empty study would look like a clean bill of health.
  if racks.is_empty() {
    fail Mistake { line: none, message: "the room has no racks" }
  }

  if not units.any(unit => unit.duty is :running(_)) {
    fail Mistake { line: none, message: "the room has no running unit to fail" }
  }

  Room { zones, airflows, units, supplies, racks }
}

fn add_once(edit seen: Set<Text>, entry: Entry, description: Str) {
  if seen.has(description) { fail entry.mistake("there's already {description}") }
  seen.add(description)
}

fn find_zone(entry: Entry, index: ZoneIndex, name: Str) -> Size {
  index.get(name) else fail entry.mistake("there's no zone named {name}")
}

fn read_zone(entry: Entry) -> Zone {
  entry.allow_only(["start", "mass", "setpoint"])
  name = entry.name()
  start = entry.celsius("start")
  setpoint = if entry.has("setpoint") { entry.celsius("setpoint") } else { start }
  Zone { name, start, setpoint, mass: entry.thermal_mass("mass") }
}

// The earlier zone always comes first, so that a pair can't be counted once in each direction.
fn read_airflow(entry: Entry, index: ZoneIndex) -> Airflow {
  entry.allow_only(["flow"])
  (first_name, second_name) = entry.two_names()
  first = find_zone(entry, index, first_name)
  second = find_zone(entry, index, second_name)
  if first == second { fail entry.mistake("a zone can't share air with itself") }
  Airflow { from: min(first, second), to: max(first, second), flow: entry.airflow("flow") }
}

fn read_unit(entry: Entry, index: ZoneIndex) -> Unit {
  is_standby = entry.kind == "standby"
  if is_standby {
    entry.allow_only(["zone", "capacity", "delay", "lasts"])
  } else {
    entry.allow_only(["zone", "capacity", "restart"])
    if entry.name() == "nothing" {
      fail entry.mistake(
        "a running unit can't be named nothing, which the report uses for no failure"
      )
    }
  }

  Unit {
    name: entry.name(),
    zone: find_zone(entry, index, entry.text("zone")),
    capacity: entry.kilowatts("capacity"),
    duty: if is_standby {
      Duty.standby(entry.seconds("delay"), entry.optional_seconds("lasts"))
    } else {
      Duty.running(entry.optional_seconds("restart") else 0)
    },
  }
}

fn read_supply(entry: Entry, units: [Unit], index: UnitIndex) -> Supply {
  // No unit that the line names goes on cooling when the supply fails, even if it's the first word.
  claim if succeeds {
    every word in entry.names {
      if index.get(word) is some(named) { result.units.has(named) }
    }
  }

  entry.allow_only(["outage"])
  (name, unit_names) = entry.name_and_others()
  if index.has(name) and not unit_names.has(name) {
    fail entry.mistake("{name} is a unit, but a supply's own name comes first, and then its units")
  }

  outage = entry.optional_seconds("outage")
  if unit_names.is_empty() { return Supply { name, units: index.values(), outage } }

  var fed = Set<Size>()
  for unit_name in unit_names {
    unit = index.get(unit_name) else fail entry.mistake("there's no unit named {unit_name}")
    if fed.has(unit) { fail entry.mistake("{unit_name} is named twice") }
    fed.add(unit)
  }

  if fed.all(unit => units[unit].duty is :standby(_, _)) {
    fail entry.mistake("supply {name} names only standbys, and needs a running unit")
  }

  Supply { name, units: fed.keys(), outage }
}

fn read_rack(entry: Entry, index: ZoneIndex) -> Rack {
  entry.allow_only(["zone", "heat", "limit"])
  Rack {
    name: entry.name(),
    zone: find_zone(entry, index, entry.text("zone")),
    heat: entry.kilowatts("heat"),
    limit: entry.celsius("limit"),
  }
}
