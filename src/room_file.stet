// Reads a room file. README.md describes the format.
import ./entry { Entry, Mistake }
import ./room { Airflow, Rack, Room, Supply, Unit, Zone, name_of_no_failure }

// Each zone's or unit's position in the room, by its name.
type ZonePositions = Map<Text, Size>
type UnitPositions = Map<Text, Size>

// Zones are read first and supplies last, so that a line can name a zone or a unit that's further
// down. Of several mistakes, the one that's given is the first that these passes come to.
pub fn parse(text: Str) -> Room {
  entries = read_entries(text)
  zones = read_zones(entries)
  (airflows, units, racks) = read_contents(entries, zones)
  supplies = read_supplies(entries, units)
  check_something_to_study(units, racks)
  Room { zones, airflows, units, supplies, racks }
}

fn read_entries(text: Str) -> List<Entry> {
  var entries = List<Entry>()
  for at, line in text.trim_prefix("\u{feff}").lines() {
    entry = Entry.split(at + 1, line) else continue

    // This comes first, so that even a control character in the name is given by its code.
    if entry.kind == "supply" { check_supply_name(entry) }
    entry.check_writing()
    entries.push(entry)
  }

  entries
}

fn read_zones(entries: [Entry]) -> List<Zone> {
  var zones = List<Zone>(), seen = Set<Text>()
  for entry in entries {
    if entry.kind != "zone" { continue }
    zones.push(read_zone(entry))
    add_once(edit seen, entry, "a zone named {entry.name()}")
  }

  zones
}

// Reads what's in the zones, or between them.
fn read_contents(entries: [Entry], zones: [Zone]) -> (List<Airflow>, List<Unit>, List<Rack>) {
  var zone_positions = ZonePositions()
  for at, zone in zones { zone_positions[zone.name] = at }

  var airflows = List<Airflow>(), units = List<Unit>(), racks = List<Rack>(), seen = Set<Text>()
  for entry in entries {
    match entry.kind {
      "zone" | "supply" => {}
      "air" => {
        airflow = read_airflow(entry, zone_positions)
        pair = "{zones[airflow.from].name} and {zones[airflow.to].name}"
        add_once(edit seen, entry, "an airflow between {pair}")
        airflows.push(airflow)
      }
      "unit" => {
        units.push(read_running_unit(entry, zone_positions))
        add_once(edit seen, entry, "a unit named {entry.name()}")
      }
      "standby" => {
        units.push(read_standby(entry, zone_positions))
        add_once(edit seen, entry, "a unit named {entry.name()}")
      }
      "rack" => {
        racks.push(read_rack(entry, zone_positions))
        add_once(edit seen, entry, "a rack named {entry.name()}")
      }
      else =>
        fail entry.mistake("expected zone, air, unit, standby, supply or rack, not {entry.kind}")
    }
  }

  (airflows, units, racks)
}

fn read_supplies(entries: [Entry], units: [Unit]) -> List<Supply> {
  var unit_positions = UnitPositions()
  for at, unit in units { unit_positions[unit.name] = at }

  var supplies = List<Supply>(), seen = Set<Text>()
  for entry in entries {
    if entry.kind != "supply" { continue }
    supply = read_supply(entry, units, unit_positions)
    add_once(edit seen, entry, "a supply named {supply.name}")
    supplies.push(supply)
  }

  supplies
}

// An empty study would look like a clean bill of health.
fn check_something_to_study(units: [Unit], racks: [Rack]) {
  if racks.is_empty() {
    fail Mistake { line: none, message: "the room has no racks" }
  }

  if not units.any(unit => unit.duty is :running(_)) {
    fail Mistake { line: none, message: "the room has no running unit to fail" }
  }
}

fn add_once(edit seen: Set<Text>, entry: Entry, description: Str) {
  if seen.has(description) { fail entry.mistake("there's already {description}") }
  seen.add(description)
}

fn find_zone(entry: Entry, zone_positions: ZonePositions, name: Str) -> Size {
  zone_positions.get(name) else fail entry.mistake("there's no zone named {name}")
}

fn read_zone(entry: Entry) -> Zone {
  entry.allow_only(["start", "mass", "setpoint"])
  name = entry.name()
  start = entry.celsius("start")
  setpoint = if entry.has("setpoint") { entry.celsius("setpoint") } else { start }
  Zone { name, start, setpoint, mass: entry.thermal_mass("mass") }
}

// The earlier zone always comes first, so that a pair can't be counted once in each direction.
fn read_airflow(entry: Entry, zone_positions: ZonePositions) -> Airflow {
  entry.allow_only(["flow"])
  (first_name, second_name) = entry.two_names()
  first = find_zone(entry, zone_positions, first_name)
  second = find_zone(entry, zone_positions, second_name)
  if first == second { fail entry.mistake("a zone can't share air with itself") }
  Airflow { from: min(first, second), to: max(first, second), flow: entry.airflow("flow") }
}

fn read_running_unit(entry: Entry, zone_positions: ZonePositions) -> Unit {
  entry.allow_only(["zone", "capacity", "restart"])
  if entry.name() == name_of_no_failure {
    fail entry.mistake(
      "a running unit can't be named {name_of_no_failure}, which the report uses for no failure"
    )
  }

  Unit {
    name: entry.name(),
    zone: find_zone(entry, zone_positions, entry.text("zone")),
    capacity: entry.kilowatts("capacity"),
    duty: :running(entry.optional_seconds("restart") else 0),
  }
}

fn read_standby(entry: Entry, zone_positions: ZonePositions) -> Unit {
  entry.allow_only(["zone", "capacity", "delay", "lasts"])
  Unit {
    name: entry.name(),
    zone: find_zone(entry, zone_positions, entry.text("zone")),
    capacity: entry.kilowatts("capacity"),
    duty: :standby(entry.seconds("delay"), entry.optional_seconds("lasts")),
  }
}

fn read_rack(entry: Entry, zone_positions: ZonePositions) -> Rack {
  entry.allow_only(["zone", "heat", "limit"])
  Rack {
    name: entry.name(),
    zone: find_zone(entry, zone_positions, entry.text("zone")),
    heat: entry.kilowatts("heat"),
    limit: entry.celsius("limit"),
  }
}

// Any other character could pass for the gap before a unit, or make two names look the same.
fn check_supply_name(entry: Entry) {
  name = entry.names.first() else return
  for char in name.chars {
    if char is 'A'..='Z' | 'a'..='z' | '0'..='9' | '-' | '_' | '.' { continue }
    rule = "a supply's own name comes first, and may have only ASCII letters, digits, -, _ and ."
    fail entry.mistake("{rule} (found U+{Int(char).hex(4).upper_ascii()})")
  }
}

fn read_supply(entry: Entry, units: [Unit], unit_positions: UnitPositions) -> Supply {
  // No unit that the line names goes on cooling when the supply fails, even if it's the first word.
  claim if succeeds {
    every word in entry.names {
      if unit_positions.get(word) is some(named) { result.units.has(named) }
    }
  }

  entry.allow_only(["outage"])
  (name, unit_names) = entry.name_and_others()
  if unit_positions.has(name) and not unit_names.has(name) {
    fail entry.mistake("{name} is a unit, but a supply's own name comes first, and then its units")
  }

  outage = entry.optional_seconds("outage")
  if unit_names.is_empty() {
    return Supply { name, units: unit_positions.values(), outage }
  }

  var fed = Set<Size>()
  for unit_name in unit_names {
    unit =
      unit_positions.get(unit_name) else fail entry.mistake("there's no unit named {unit_name}")
    if fed.has(unit) { fail entry.mistake("{unit_name} is named twice") }
    fed.add(unit)
  }

  if fed.all(unit => units[unit].duty is :standby(_, _)) {
    fail entry.mistake("supply {name} names only standbys, and needs a running unit")
  }

  Supply { name, units: fed.keys(), outage }
}
