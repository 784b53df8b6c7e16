import ./room { Celsius, CubicMetersPerSecond, Duty, KilojoulesPerDegree, Kilowatts, Seconds }
import ./small_rooms { Place }

const sample = """
  # A line may name a zone or a unit that's further down.
  supply feed-a crac-2 crac-1 outage=30.5s
  rack a1 zone=west heat=12.5kW limit=27C
  zone west start=22C mass=3000kJ/K
  zone east mass=900.5kJ/K setpoint=18C start=-1.25C  # Fields come in any order.

  air east west flow=0.472m3/s
  unit crac-1 zone=east capacity=60kW
  standby crac-2 zone=west capacity=40kW delay=90s
  """

test "reads every kind of line" {
  expect parse(sample) == Room {
    zones: [
      Zone { name: "west", start: 22, setpoint: 22, mass: 3000 },
      Zone { name: "east", start: -1.25, setpoint: 18, mass: 900.5 },
    ],
    airflows: [Airflow { from: 0, to: 1, flow: 0.472 }],
    units: [
      Unit { name: "crac-1", zone: 1, capacity: 60, duty: :running(0) },
      Unit { name: "crac-2", zone: 0, capacity: 40, duty: :standby(90, none) },
    ],
    supplies: [Supply { name: "feed-a", units: [1, 0], outage: 30.5 }],
    racks: [Rack { name: "a1", zone: 0, heat: 12.5, limit: 27 }],
  }
}

test "a supply that names no units feeds every one, standbys too" {
  expect parse("supply mains\n{sample}").supplies[0]
    == Supply { name: "mains", units: [0, 1], outage: none }
}

test "a supply may share a unit's name, and its units with another supply" {
  expect parse("{sample}\nsupply crac-1 outage=0s crac-1").supplies[1]
    == Supply { name: "crac-1", units: [0], outage: 0 }
}

// What each kind of line can say. These come from the whole of each number's range.
data AnyZone {
  start: Celsius,
  setpoint: Celsius?,
  mass: KilojoulesPerDegree,
  flow: CubicMetersPerSecond,
}

data AnyUnit { zone: Place, capacity: Kilowatts, duty: Duty }
data AnySupply { feeds: [Bool; 4], outage: Seconds? }
data AnyRack { zone: Place, heat: Kilowatts, limit: Celsius }

test "reads back any room that's written, wherever its zones' lines are" (
  any_zones: [AnyZone; 3],
  any_units: List<AnyUnit>,
  any_supplies: List<AnySupply>,
  any_racks: [AnyRack; 4],
  are_zones_last: Bool,
) {
  var zones = List<Zone>(), airflows = List<Airflow>(), zone_lines = "", other_lines = ""
  for at, zone in any_zones {
    zones.push(Zone {
      name: "z{at}",
      start: zone.start,
      setpoint: zone.setpoint else zone.start,
      mass: zone.mass,
    })

    setpoint = if zone.setpoint is some(given) { " setpoint={given}C" } else { "" }
    zone_lines += "zone z{at} start={zone.start}C mass={zone.mass}kJ/K{setpoint}\n"

    next = (at + 1) % 3
    airflows.push(Airflow { from: min(at, next), to: max(at, next), flow: zone.flow })
    other_lines += "air z{at} z{next} flow={zone.flow}m3/s\n"
  }

  var units = List<Unit>()
  for at, unit in any_units + [AnyUnit { zone: 0, capacity: 1, duty: :running(0) }] {
    units.push(Unit { name: "u{at}", zone: unit.zone, capacity: unit.capacity, duty: unit.duty })
    fields = "u{at} zone=z{unit.zone} capacity={unit.capacity}kW"
    other_lines += match unit.duty {
      :running(restart) => "unit {fields} restart={restart}s\n"
      :standby(delay, none) => "standby {fields} delay={delay}s\n"
      :standby(delay, some(lasts)) => "standby {fields} delay={delay}s lasts={lasts}s\n"
    }
  }

  // Each supply also feeds the last unit, which is a running one.
  var supplies = List<Supply>()
  for at, supply in any_supplies {
    fed = List
      .filled_by(units.size, unit => Size(unit))
      .filter(unit => supply.feeds[unit % 4] or unit == any_units.size)
    supplies.push(Supply { name: "s{at}", units: fed, outage: supply.outage })
    outage = if supply.outage is some(given) { " outage={given}s" } else { "" }
    other_lines += "supply s{at} {fed.map(unit => "u{unit}").join(" ")}{outage}\n"
  }

  var racks = List<Rack>()
  for at, rack in any_racks {
    racks.push(Rack { name: "r{at}", zone: rack.zone, heat: rack.heat, limit: rack.limit })
    other_lines += "rack r{at} zone=z{rack.zone} heat={rack.heat}kW limit={rack.limit}C\n"
  }

  text = if are_zones_last { other_lines + zone_lines } else { zone_lines + other_lines }
  expect parse(text) == Room { zones, airflows, units, supplies, racks }
}

test "reads a file with a byte-order mark, CR LF and tabs" {
  expect parse("\u{feff}" + sample.replace("\n", "\r\n").replace(" ", "\t")) == parse(sample)
}

// These are all that Unicode counts as ending a line.
const line_breaks: List<Text> = [
  "\n",
  "\r\n",
  "\r",
  "\u{b}",
  "\u{c}",
  "\u{85}",
  "\u{2028}",
  "\u{2029}",
]

test "however a line ends, the file is read whole or refused at that line" {
  lines = sample.lines()
  count = each(1..lines.size)
  ending = each("", " # A note.") + line_breaks[each(0..line_breaks.size)]
  room = parse(lines[..count].join("\n") + ending + lines[count..].join("\n")) catch mistake {
    expect mistake.line == count and not ending.ends_with("\n")
    return
  }

  expect room == parse(sample)
}

fn room_or_bad_line(lines: [Text]) -> (Room?, Int?) {
  room = parse(lines.join("\n")) catch mistake { return (none, mistake.line) }
  (room, none)
}

test "a # put anywhere in a file drops only whole words, or is refused at its line" {
  lines = sample.lines().map(line => "{line}")
  for at, line in lines {
    for column in 0..=line.size {
      before = line[..column]
      var marked = copy lines, shortened = copy lines
      marked[at] = "{before}#{line[column..]}"
      shortened[at] = before
      if before == "" or before.ends_with(" ") or before.has('#') {
        expect room_or_bad_line(marked) == room_or_bad_line(shortened)
      } else {
        expect room_or_bad_line(marked) == (none, at + 1)
      }
    }
  }
}

fn check_before_comment(char: Char) {
  if char is '\n' | '#' { return }  // Either would make this another case.
  for start in ["", "supply feed", "rack b zone=west heat=1kW limit=27C"] {
    expect (refusal("{start}{char}# A note.") == "accepted") == (char is ' ' | '\t')
  }
}

test "a comment may follow a space or a tab, and no other character" (char: Char) {
  check_before_comment(char)
}

test "no other kind of space may come before a comment" {
  check_before_comment(each(' ', '\t', '\r', '\u{b}', '\u{c}', '\u{a0}', '\u{2009}', '\u{feff}'))
}

// Returns the complaint about one more line after the sample.
fn refusal(line: Str) -> Text {
  _ = parse("{sample}\n{line}") catch mistake {
    expect mistake.line == 10
    return mistake.message
  }

  "accepted"
}

test "refuses a line of the wrong shape" {
  expect refusal("fan f") == "expected zone, air, unit, standby, supply or rack, not fan"
  expect refusal("rack b 1 zone=west") == "rack needs one name, with no spaces"
  expect refusal("air west flow=1m3/s") == "air needs the names of two zones"
  expect refusal("rack b zone=west heat=1kW") == "rack needs limit="
  expect refusal("standby s zone=west capacity=1kW") == "standby needs delay="
  expect refusal("unit u zone=west capacity=1kW delay=5s") == "unit has no field delay="
  expect refusal("zone z start=1C mass=1kJ/K setpiont=0C") == "zone has no field setpiont="
  expect refusal("air west east flow=1m3/s delay=5s") == "air has no field delay="
  expect refusal("rack b zone=west heat=1kW limit=27C count=9") == "rack has no field count="
  expect refusal("standby s zone=west capacity=1kW delay=5s setpoint=9C")
    == "standby has no field setpoint="
  expect refusal("standby s zone=west capacity=1kW delay=5s restart=0s")
    == "standby has no field restart="
  expect refusal("zone z start=1C start=2C") == "start= is given twice"
  expect refusal("zone \u{1b}[2J start=1C mass=1kJ/K") == "the line has a control character"
}

// Many editors show a lone CR as a line's end, so the rack doesn't look like part of the comment.
test "refuses a rack that a comment would hide" {
  expect refusal("# New in May\rrack b zone=west heat=9kW limit=27C")
    == "the line has a line break that isn't LF or CR LF"
}

test "refuses a name that's unknown or used twice" {
  expect refusal("rack b zone=north heat=1kW limit=27C") == "there's no zone named north"
  expect refusal("zone west start=1C mass=1kJ/K") == "there's already a zone named west"
  expect refusal("rack a1 zone=east heat=1kW limit=27C") == "there's already a rack named a1"
  expect refusal("standby crac-1 zone=east capacity=1kW delay=1s")
    == "there's already a unit named crac-1"
  expect refusal("unit crac-2 zone=east capacity=1kW") == "there's already a unit named crac-2"
  expect refusal("air west east flow=1m3/s") == "there's already an airflow between west and east"
  expect refusal("air west west flow=1m3/s") == "a zone can't share air with itself"
}

test "the name nothing is refused only for a running unit, and only as it's spelled" {
  expect refusal("unit nothing zone=west capacity=1kW")
    == "a running unit can't be named nothing, which the report uses for no failure"
  line = each(
    "unit Nothing zone=west capacity=1kW",
    "unit nothing-1 zone=west capacity=1kW",
    "standby nothing zone=west capacity=1kW delay=5s",
    "supply nothing",
    "zone nothing start=22C mass=1kJ/K",
    "rack nothing zone=west heat=1kW limit=27C",
  )
  expect refusal(line) == "accepted"
}

test "refuses a mistake in a supply" {
  expect refusal(each("supply", "supply outage=30s")) == "supply needs a name"
  expect refusal("supply feed-a crac-1") == "there's already a supply named feed-a"
  expect refusal("supply feed-b crac-1 crac-9") == "there's no unit named crac-9"
  expect refusal("supply feed-b feed-a") == "there's no unit named feed-a"
  expect refusal("supply feed-b crac-1 crac-2 crac-1") == "crac-1 is named twice"
  expect refusal("supply feed-b crac-2")
    == "supply feed-b names only standbys, and needs a running unit"
  expect refusal("supply feed-b restart=5s") == "supply has no field restart="
  expect refusal("supply feed-b outage=1000000.001s") == "outage= must be 0s to 1000000s"
  expect refusal("supply feed-b outage=5m")
    == "outage= needs a number of up to 3 decimal places, followed by s"
}

test "a supply may have a standby's name only if it lists that standby" {
  expect refusal(each("supply crac-2", "supply crac-2 crac-1"))
    == "crac-2 is a unit, but a supply's own name comes first, and then its units"
  expect parse("{sample}\nsupply crac-2 crac-1 crac-2").supplies[1].units == [0, 1]
}

// All but the last are units, and the third is a standby.
const supply_words: List<Text> = ["crac-1", "crac-2", "spare", "feed"]

type SupplyWord = Int where 0 <= it <= 3
type SupplyLine = List<SupplyWord> where 1 <= it.size <= 4

test "a supply that's accepted feeds every unit that its line names" (
  named: SupplyLine,
  outage_at: SupplyWord,
  is_above_units: Bool,
) {
  others = """
    zone hall start=22C mass=600kJ/K
    unit crac-1 zone=hall capacity=20kW
    unit crac-2 zone=hall capacity=20kW
    standby spare zone=hall capacity=20kW delay=60s
    rack a zone=hall heat=10kW limit=27C
    """
  var words = named.map(word => supply_words[word])
  if outage_at <= words.size { words.insert(outage_at, "outage=30s") }
  line = "supply {words.join(" ")}"
  room = parse(if is_above_units { "{line}\n{others}" } else { "{others}\n{line}" }) catch mistake {
    expect mistake.line == if is_above_units { 1 } else { 6 }
    return
  }

  for at, unit in room.units {
    if words.has(unit.name) { expect room.supplies[0].units.has(at) }
  }
}

const name_characters = "ABCDEFGHIJKLMNOPQRSTUVWXYZabcdefghijklmnopqrstuvwxyz0123456789-_."

fn check_in_supply_name(char: Char) {
  // These end a word, or make it a field, and so are never part of a name.
  if char is ' ' | '\t' | '\n' | '\r' | '\u{c}' | '#' | '=' { return }

  is_allowed = name_characters.contains("{char}")
  for name in ["{char}feed", "feed{char}crac-2", "feed-a{char}"] {
    for line in ["supply {name} crac-1", "supply outage=5s {name}"] {
      if is_allowed {
        expect parse("{sample}\n{line}").supplies[1].name == name
      } else {
        (_, code) = refusal(line).cut_text("(found U+")
        expect code?.trim_suffix(")").parse_digits(16) == Int(char)
      }
    }
  }
}

test "a supply's name is refused for any character but the plain ones" (char: Char) {
  check_in_supply_name(char)
}

test "only plain characters pass in a supply's name, of Latin-1 and Unicode's spaces and marks" {
  for code in 0..0x100 {
    for first in [0, 0x2000, 0xfe00, 0xe0000] {
      check_in_supply_name(Char.of(u32(first + code)) else panic("it isn't a surrogate"))
    }
  }
}

test "the first character that a supply's name can't have is the one that's given" {
  expect refusal("supply feed\u{1f50c}:a crac-1").ends_with("(found U+1F50C)")
}

test "refuses a mistake in how long a standby lasts" {
  standby = "standby s zone=west capacity=1kW"
  expect refusal("unit u zone=west capacity=1kW lasts=300s") == "unit has no field lasts="
  expect refusal("{standby} lasts=300s") == "standby needs delay="
  expect refusal("{standby} delay=5s lasts={each("-1s", "1000000.001s")}")
    == "lasts= must be 0s to 1000000s"
  expect refusal("{standby} delay=5s lasts={each("", "300", "5m", "0.0001s")}")
    == "lasts= needs a number of up to 3 decimal places, followed by s"
}

test "refuses a number that's malformed, or in another unit" {
  heat = each("5", "5W", "kW", "nankW", "1.0001kW", "1,5kW", "99999999999999999999kW")
  expect refusal("rack b zone=west heat={heat} limit=27C")
    == "heat= needs a number of up to 3 decimal places, followed by kW"
}

test "refuses a number that's out of range" {
  expect refusal("zone z start=1000.01C mass=1kJ/K") == "start= must be -100C to 1000C"
  expect refusal("zone z start=20C mass=0kJ/K") == "mass= must be 0.001kJ/K to 1000000000kJ/K"
  expect refusal("unit u zone=west capacity=-1kW") == "capacity= must be 0kW to 1000000kW"
  expect refusal("air west east flow=-1m3/s") == "flow= must be 0m3/s to 100000m3/s"
  expect refusal("standby s zone=west capacity=1kW delay=-1s") == "delay= must be 0s to 1000000s"
  expect refusal("unit u zone=west capacity=1kW restart=-1s") == "restart= must be 0s to 1000000s"
}

test "refuses a room with nothing to study" {
  expect parse("") fails Mistake { line: none, message: "the room has no racks" }
  expect parse(sample.replace("unit crac-1", "# ").replace("supply", "#")) fails Mistake {
    line: none,
    message: "the room has no running unit to fail",
  }
}

test "of several mistakes in how a line is written, the same one is always given" {
  expect refusal("supply a=1 a=2 \u{1b} b:#\rx").ends_with("(found U+001B)")
  expect refusal("supply a=1 a=2 b \u{1b}#\rx").contains("a line break")
  expect refusal("supply a=1 a=2 b \u{1b}#").starts_with("# begins a comment")
  expect refusal("supply a=1 a=2 b \u{1b}") == "the line has a control character"
  expect refusal("supply a=1 b=1 b=2 a=2") == "b= is given twice"
}

test "a unit's fields are checked in the same order, wherever they are in its line" {
  expect refusal("unit nothing delay=1s") == "unit has no field delay="
  expect refusal("unit nothing zone=north").starts_with("a running unit can't be named nothing")
  line = each("unit crac-1 restart=x", "standby crac-1 lasts=x")
  expect refusal("{line} zone=north") == "there's no zone named north"
  expect refusal("{line} zone=west").ends_with("needs capacity=")
  expect not refusal("{line} zone=west capacity=1kW").contains("already")
}

test "of several bad lines, badly written ones come first, then zones, the rest and supplies" {
  lines = ["supply feed crac-9", "rack b", "fan f", "zone z", "rack c a=1 a=2", "supply a:b"]
  var left = lines.map(line => "{line}")
  for at in [4, 5, 3, 1, 2, 0] {
    expect room_or_bad_line(left) == (none, at + 1)
    left[at] = ""
  }

  expect room_or_bad_line(left) == (none, none)  // Only now is it refused for having no racks.
}

test "a damaged file is read or refused, and never panics" (position: u16, new_byte: u8?) {
  var input = copy sample.bytes
  index = Int(position) % input.size
  if new_byte is some(byte) { input[index] = byte } else { input.truncate(index) }
  _ = parse(input.utf8_lossy()) catch _ { return }
}
