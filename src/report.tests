import ./room { Hundredths, Rack, Seconds, Unit }
import ./room_file
import ./small_rooms { Small, SomeSupply, SomeUnit, SomeZone, room_of }
import ./study { Finding }

test "temperatures are rounded up to a hundredth" {
  expect temperature_text(27 * degree) == "27.00C"
  expect temperature_text(27 * degree + 1) == "27.01C"
  expect temperature_text(-1) == "0.00C"
  expect temperature_text(-degree / 2 - 1) == "-0.50C"
}

test "times are rounded down to a second" {
  expect time_text(999ms) == "0s"
  expect time_text(59.999s) == "59s"
  expect time_text(60s) == "1m 00s"
  expect time_text(25h + 2m + 3s) == "25h 02m 03s"
}

test "a supply's heading has its outage, written like any other time" {
  room = room_file.parse("""
    zone hall start=22C mass=2000kJ/K
    unit crac zone=hall capacity=40kW
    rack a1 zone=hall heat=20kW limit=35C
    supply feed-a
    supply mains outage=3723.999s
    supply blink outage=0s
    """)
  expect words_for(room, :supply(0)).heading == "If supply feed-a fails:"
  expect words_for(room, :supply(1)).heading == "If supply mains fails for 1h 02m 03s:"
  expect words_for(room, :supply(2)).heading == "If supply blink fails for 0s:"
}

// Returns none if the file is refused. Its rack overheats in every run, so that each is shown.
fn report_with_names(unit: Str, supply: Str) -> Text? {
  room = room_file.parse("""
    zone hall start=22C mass=60kJ/K
    unit {unit} zone=hall capacity=5kW
    rack a zone=hall heat=10kW limit=23C
    supply {supply}
    """) catch _ {
    return none
  }

  render(room, study.run_trials(room, 20) catch _ { panic("no air is shared") }, 20s)
}

test "no word of the report, taken as a name, makes two runs look the same" {
  punctuation = ascii_set(":,.")
  plain = report_with_names("crac", "mains") else panic("those names are good")
  for word in plain.words() {
    name = word.trim_chars(punctuation)
    for (unit, supply) in [(name, "mains"), ("crac", name)] {
      report = report_with_names(unit, supply) else continue
      headings = report.lines().filter(line => line.starts_with("If ") and line.ends_with(":"))
      expect headings.size == 3 and Set.of(headings).size == 3
    }
  }
}

test "a zone's rise is judged before it's rounded, below freezing too" {
  zones = [Zone { name: "dock", start: -0.5, setpoint: 5, mass: 100 }]
  expect drift_warnings(zones, [each(-9_000_000_000, -500_000_000, -400_000_000)]) == ""
  expect drift_warnings(zones, [-399_999_999]).contains(" dock warms from -0.50C to -0.39C, ")
}

// Reads the words of a time, such as 1h 02m 03s.
fn read_time(words: [Str]) -> Duration {
  var time = 0s
  for word in words {
    count = word[..word.size - 1].to_int() else panic("it begins with a number")
    time += count * if word.ends_with("h") { 1h } else if word.ends_with("m") { 1m } else { 1s }
  }

  time
}

fn is_shown_as(time: Duration, words: [Str]) -> Bool {
  not words.is_empty() and read_time(words) <= time < read_time(words) + 1s
}

fn read_temperature(word: Str) -> Temperature {
  digits = word.strip_suffix("C") else panic("it has its unit")
  i128((Hundredths.read(digits) else panic("it's a number")).units) * 10_000_000
}

fn is_rounded_up_to(temperature: Temperature, word: Str) -> Bool {
  0 <= read_temperature(word) - temperature < 10_000_000
}

type TimeInRun = Duration where 0s <= it <= 720h

test "a time never reads as longer than it is, or a second shorter" (time: TimeInRun) {
  expect is_shown_as(time, time_text(time).words().list())
}

test "a temperature never reads as cooler than it is, or a hundredth warmer" (billionths: Int) {
  expect is_rounded_up_to(billionths, temperature_text(billionths))
}

fn check_rack_line(line: Str, room: Room, trial: Trial, finding: Finding) {
  rack = room.racks[finding.rack]
  words = line.words().list()
  expect words[0] == rack.name and words[1] == room.zones[rack.zone].name
  expect read_temperature(words[2]) == model.temperature_of(rack.limit)
  expect is_rounded_up_to(finding.outcome.peak, words[3])
  expect is_rounded_up_to(trial.at_end[rack.zone], words[4])
  match finding.outcome.verdict {
    :overheats(_) if room.zones[rack.zone].start > rack.limit =>
      expect line.ends_with("  OVERHEATS from the start")
    :overheats(crossing) =>
      expect words[5..7].join(" ") == "OVERHEATS after" and is_shown_as(crossing.time, words[7..])
    :still_warming => expect line.ends_with("  undecided: still warming")
    :may_warm_later => expect line.ends_with("  undecided: may warm later")
    :safe => expect words[5..].join(" ") == "safe"
  }
}

// The summary has to agree with the racks' own lines, which is all that a reader has to go by.
fn check_summary_line(line: Str, label: Str, rack_lines: [Str]) {
  top = rack_lines[0].words().list()
  first = if top[5] != "OVERHEATS" {
    "- -"
  } else if top[6] == "after" {
    "{top[0]} {top[7..].join(" ")}"
  } else {
    "{top[0]} 0s"
  }

  counts = ["OVERHEATS", "undecided", "safe"].map(
    word => "{rack_lines.count(each_line => each_line.contains(word))}"
  )
  expect line.words().list().join(" ") == "{label} {first} {counts.join(" ")}"
}

type SupplyCount = Int where 0 <= it <= 2

test "the tables read back as the study" (
  zones: [SomeZone; 3],
  units: [SomeUnit; 3],
  supplies: [SomeSupply; 2],
  count: SupplyCount,
) {
  set_time_limit(120s)

  // The racks are reversed, so that a rack's position isn't its zone's.
  var room = room_of(zones, units, supplies[..count])
  room.racks.reverse()
  studied = study.run_trials(room, 70)
  report = render(room, studied, 70s)
  sections = report.split_text("\n\n").map(section => section.lines())
  verdicts = ordinary_day(room, 70).findings.map(finding => finding.outcome.verdict)
  if verdicts.any(each_one => each_one is :overheats(_)) {
    expect sections[0][2..].join("\n") == "The room overheats even with nothing failed."
  } else if verdicts == [:safe, :safe, :safe] {
    expect sections[0][2..].join("\n") == expected_warnings(room, 70)
  } else {
    expect sections[0].size == 2
  }

  shown = studied.trials[if verdicts == [:safe, :safe, :safe] { 1 } else { 0 }..]
  expect sections[1].size == 1 + shown.size
  for at, trial in shown {
    (label, title) = match trial.failed {
      :nothing => ("no failure", "If nothing fails:")
      :unit(unit) => ("unit-{unit}", "If unit-{unit} fails:")
      :supply(supply) => {
        length = supplies[supply].outage.map(outage => " for {2 * outage}s") else ""
        ("supply feed-{supply}", "If supply feed-{supply} fails{length}:")
      }
    }

    lines = sections[2 + at]
    expect lines[0] == title and lines.size == 2 + room.racks.size
    for row, finding in trial.findings { check_rack_line(lines[2 + row], room, trial, finding) }
    check_summary_line(sections[1][1 + at], label, lines[2..])
  }

  has_advice = report.contains("\nAn undecided rack may yet overheat.")
  expect has_advice == report.contains("undecided: ")
  expect sections.size == 2 + shown.size + if has_advice { 1 } else { 0 }
}

// What happens with nothing failed, found another way: take out the standbys, and fail an extra
// unit that never cooled anything.
fn ordinary_day(room: Room, seconds: Int) -> Trial {
  var units: List<Unit> = [Unit { name: "idle", zone: 0, capacity: 0, duty: :running(0) }]
  units.append(room.units.filter(unit => unit.duty is :running(_)))
  study.run_trials(Room { ..room, units, supplies: [] }, seconds).trials[1]
}

test "a room is called safe just when it is, with nothing failed and after each failure" (
  zones: [SomeZone; 3],
  units: [SomeUnit; 3],
  supplies: [SomeSupply; 2],
  count: SupplyCount,
  delay: Small,
) {
  set_time_limit(120s)

  // A large standby in each zone rides through most failures, whatever the running units can do.
  var room = room_of(zones, units, supplies[..count])
  room.units[0].duty = :running(0)  // A file has to have one.
  for at in 0..3 {
    room.units.push(Unit {
      name: "spare",
      zone: at,
      capacity: 99,
      duty: :standby(Seconds(delay), none),
    })
  }

  studied = study.run_trials(room, 70)
  findings = ordinary_day(room, 70).findings + studied.trials[1..].flat_map(trial => trial.findings)
  is_safe = findings.all(finding => finding.outcome.verdict is :safe)
  expect render(room, studied, 70s).starts_with("Every rack is safe") == is_safe
  expect (conclude(studied) is :all_safe) == is_safe
}

// Each zone's last temperature with nothing failed, once each has a rack that gives off no heat.
fn probe_zones(room: Room, seconds: Int) -> List<Temperature> {
  probes = List.filled_by(room.zones.size, zone => Rack { name: "probe", zone, heat: 0, limit: 0 })
  ordinary_day(Room { ..room, racks: probes + room.racks }, seconds).at_end
}

fn expected_warnings(room: Room, seconds: Int) -> Text {
  var warnings = List<Text>()
  for at, at_end in probe_zones(room, seconds) {
    zone = room.zones[at]
    if at_end <= read_temperature("{zone.start + 0.1}C") { continue }
    rise = "zone {zone.name} warms from {zone.start}C to {temperature_text(at_end)}"
    warnings.push("With nothing failed, {rise}, so a later failure may be worse.")
  }

  warnings.join("\n")
}

test "a report has the run with nothing failed, or else names just the zones that warm in it" (
  zones: [SomeZone; 3],
  units: [SomeUnit; 3],
  has_rack: [Bool; 3],
  length: Small,
) {
  set_time_limit(120s)

  // The first zone is held at its start, so that many rooms are safe while the other zones drift.
  var room = room_of(zones, units)
  room.zones[0].setpoint = room.zones[0].start
  room.units.push(Unit { name: "large", zone: 0, capacity: 200, duty: :running(0) })
  room.units.push(Unit { name: "spare", zone: 0, capacity: 200, duty: :standby(1, none) })
  room.racks.retain(rack => rack.zone == 0 or has_rack[rack.zone])

  seconds = 1 + length * length
  report = render(room, study.run_trials(room, seconds), seconds * 1s)
  if report.contains("\nIf nothing fails:\n") {
    expect not report.contains(" warms from ")
  } else {
    (top, _) = report.cut_text("\n\n")
    expect top.lines()[2..].join("\n") == expected_warnings(room, seconds)
  }
}

fn crossing_times(findings: [Finding]) -> List<Duration> {
  findings.filter_map(finding => {
    :overheats(crossing) = finding.outcome.verdict else return none
    crossing.time
  })
}

test "a unit is blamed just when its failure brings a crossing sooner than any without it" (
  zones: [SomeZone; 3],
  units: [SomeUnit; 3],
) {
  set_time_limit(120s)
  room = room_of(zones, units)
  studied = study.run_trials(room, 70)
  anyway = crossing_times(ordinary_day(room, 70).findings)
  is_to_blame = studied.trials[1..].any(
    trial => crossing_times(trial.findings).any(time => anyway.all(other => time < other))
  )
  expect render(room, studied, 70s).lines()[0].contains(" after unit-") == is_to_blame
}

test "the headline goes to the earliest row that has the soonest crossing" (
  zones: [SomeZone; 3],
  units: [SomeUnit; 3],
  supplies: [SomeSupply; 2],
) {
  set_time_limit(120s)
  room = room_of(zones, units, supplies)
  studied = study.run_trials(room, 70)
  soonest = studied.trials.flat_map(trial => crossing_times(trial.findings)).min() else return
  first = studied.trials.first_where(trial => crossing_times(trial.findings).has(soonest))
    else panic("it's in one of them")
  expect render(room, studied, 70s).lines()[0].ends_with(match first.failed {
    :nothing => ", with nothing failed."
    :unit(unit) => " after unit-{unit} fails."
    :supply(supply) => " after supply feed-{supply} fails."
  })
}
