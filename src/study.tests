import ./room { Airflow, Celsius, CubicMetersPerSecond, Duty, KilojoulesPerDegree, Kilowatts }
import ./room { Seconds, Supply, Unit, Zone }
import ./room_file
import ./run { Crossing }
import ./small_rooms { Place, Small, SomeSupply, SomeUnit, SomeZone, room_of }

test "each running unit fails alone, and racks come in the order they overheat" {
  room = room_file.parse("""
    zone west start=22C mass=600kJ/K
    zone east start=22C mass=600kJ/K
    unit west-crac zone=west capacity=20kW
    standby spare zone=east capacity=20kW delay=30s
    unit east-crac zone=east capacity=20kW
    rack east-1 zone=east heat=10kW limit=27C
    rack hardy zone=west heat=0kW limit=90C
    rack west-1 zone=west heat=5kW limit=27C
    rack west-2 zone=west heat=5kW limit=27C
    rack delicate zone=west heat=0kW limit=24C
    """)

  trials = run_trials(room, 600).trials
  expect trials.map(trial => trial.failed) == [:nothing, :unit(0), :unit(2)]
  expect trials[1].findings.map(finding => (finding.rack, finding.outcome.verdict)) == [
    (4, :overheats(Crossing { step: 1201, time: 120s })),
    (2, :overheats(Crossing { step: 3001, time: 300s })),
    (3, :overheats(Crossing { step: 3001, time: 300s })),
    (1, :still_warming),
    (0, :safe),
  ]
  expect trials[each(0, 2)].findings.all(finding => finding.outcome.verdict is :safe)
}

test "a rack that starts over its limit comes before one that starts at it" {
  room = room_file.parse("""
    zone closet start=27C mass=600kJ/K
    unit crac zone=closet capacity=20kW
    rack at-limit zone=closet heat=5kW limit=27C
    rack over zone=closet heat=5kW limit=26C
    """)
  expect run_trials(room, 1).trials[1].findings.map(finding => finding.rack) == [1, 0]
}

// Whether the unit at position `at` is cooling, this many seconds into the run. It's the rule in
// NOTES.md in continuous time, and shares nothing with the code that it checks.
fn is_cooling(room: Room, failed: Failed, at: Size, seconds: F64) -> Bool {
  if failed == :unit(at) { return false }
  if failed is :supply(cut) and room.supplies[cut].units.has(at) {
    outage = room.supplies[cut].outage else return false
    since_return = seconds - F64(outage)
    return match room.units[at].duty {
      :running(restart) => since_return >= F64(restart)
      :standby(delay, lasts) => is_within(since_return - F64(delay), lasts)
    }
  }

  :standby(delay, lasts) = room.units[at].duty else return true
  failed is not :nothing and is_within(seconds - F64(delay), lasts)
}

fn is_within(since_start: F64, lasts: Seconds?) -> Bool {
  has_run_out = lasts is some(length) and since_start >= F64(length)
  since_start >= 0.0 and not has_run_out
}

// The spec's words in plain floats, with a step of its own. Returns the zones' temperatures at each
// hundredth of a second.
fn plain_history(room: Room, failed: Failed, seconds: Int) -> List<List<F64>> {
  var now = room.zones.map(zone => F64(zone.start))
  var history: List<List<F64>> = [now]
  for tick in 0..seconds * 100 {
    var kilowatts = List.filled(now.size, 0.0), cooling = List.filled(now.size, 0.0)
    for rack in room.racks { kilowatts[rack.zone] += F64(rack.heat) }
    for air in room.airflows {
      kilowatts[air.from] += 1.2 * F64(air.flow) * (now[air.to] - now[air.from])
      kilowatts[air.to] += 1.2 * F64(air.flow) * (now[air.from] - now[air.to])
    }

    for at, unit in room.units {
      if is_cooling(room, failed, at, F64(tick) / 100.0) {
        cooling[unit.zone] += F64(unit.capacity)
      }
    }

    for at, zone in room.zones {
      now[at] += kilowatts[at] * 0.01 / F64(zone.mass)
      if now[at] > F64(zone.setpoint) {
        now[at] = max(now[at] - cooling[at] * 0.01 / F64(zone.mass), F64(zone.setpoint))
      }
    }

    history.push(now)
  }

  history
}

// The two take different steps, so they may differ by half a percent of a 12 degree swing.
const tolerance = 0.06

test "agrees with a plain simulation" (
  zones: [SomeZone; 3],
  units: [SomeUnit; 3],
  supplies: [SomeSupply; 2],
) {
  set_time_limit(120s)
  room = room_of(zones, units, supplies)
  for trial in run_trials(room, 60).trials {
    history = plain_history(room, trial.failed, 90)
    for finding in trial.findings {
      rack = room.racks[finding.rack]
      limit = F64(rack.limit)
      inlet = history.map(temperatures => temperatures[rack.zone])
      peak = inlet[..=6000].max() else panic("it isn't empty")
      expect (F64(finding.outcome.peak) / 1e9 - peak).abs() < tolerance
      expect (F64(trial.at_end[rack.zone]) / 1e9 - inlet[6000]).abs() < tolerance
      match finding.outcome.verdict {
        :overheats(crossing) => {
          tick = crossing.time.ms() / 10
          expect inlet[tick] > limit - tolerance
          expect inlet[..tick].all(temperature => temperature < limit + tolerance)
        }
        :safe => expect inlet.all(temperature => temperature < limit + tolerance)
        :still_warming | :may_warm_later => expect peak < limit + tolerance
      }
    }
  }
}

test "each supply is failed once, and changes nothing in the other runs" (
  zones: [SomeZone; 3],
  units: [SomeUnit; 3],
  supplies: [SomeSupply; 2],
) {
  set_time_limit(120s)
  trials = run_trials(room_of(zones, units, supplies), 60).trials
  without =
    run_trials(room_of(zones, units.map(unit => SomeUnit { ..unit, restart: 0 })), 60).trials
  expect trials[..without.size] == without
  expect trials[without.size..].map(trial => trial.failed) == [:supply(0), :supply(1)]
  expect trials.last()?.findings
    == run_trials(room_of(zones, units, supplies[1..]), 60).trials.last()?.findings
}

test "a rack that's called safe while tanks are cooling doesn't overheat once they've run out" (
  zones: [SomeZone; 3],
  units: [SomeUnit; 3],
  seconds_left: Small,
) {
  set_time_limit(120s)
  var room = room_of(zones, units)
  room.units[0].duty = :running(0)  // A file has to have one.
  duty = Duty.standby(0, Seconds(20 + seconds_left))
  for at in 0..3 {
    room.units.push(Unit { name: "tank", zone: at, capacity: 99, duty })
  }

  longer = run_trials(room, 300).trials
  for at, trial in run_trials(room, 20).trials {
    safe = trial.findings
      .filter(finding => finding.outcome.verdict is :safe)
      .map(finding => finding.rack)
    for later in longer[at].findings {
      if safe.has(later.rack) { expect later.outcome.verdict is not :overheats(_) }
    }
  }
}

// The proofs would let a rack be undecided for ever, so this asks that an ordinary room is settled.
test "a room with cooling to spare is shown safe, wherever its units are" (
  some_zones: [SomeZone; 3],
  first: Place,
  second: Place,
) {
  set_time_limit(120s)

  // Either unit can remove 36 kW, and the racks give off at most 33. The air is strong enough to
  // keep every zone under 45C. The slowest room takes 1,440 seconds to reach its setpoint, at 1 kW,
  // and a few minutes more to level off.
  zones = some_zones.map(zone => SomeZone { ..zone, mass: 0, flow: 12, heat: min(zone.heat, 11) })
  var room = room_of(zones, [first, second].map(zone => SomeUnit {
    zone,
    capacity: 12,
    delay: none,
    lasts: none,
    restart: 0,
  }))

  for edit rack in room.racks { rack.limit = 45 }
  trials = run_trials(room, 1800).trials
  expect trials.size == 3
  for trial in trials {
    expect trial.findings.map(finding => finding.outcome.verdict) == [:safe, :safe, :safe]
  }
}

type Scale = Int where 2 <= it <= 10_000
type Minutes = Int where 1 <= it <= 5

// Scaling every mass, airflow, heat and capacity alike leaves all of the temperatures as they were.
test "a room's results don't depend on its size" (
  zones: [SomeZone; 3],
  units: [SomeUnit; 3],
  scale: Scale,
  minutes: Minutes,
) {
  set_time_limit(120s)
  room = room_of(zones, units)
  var larger = copy room
  for edit zone in larger.zones { zone.mass *= scale }
  for edit airflow in larger.airflows { airflow.flow *= scale }
  for edit unit in larger.units { unit.capacity *= scale }
  for edit rack in larger.racks { rack.heat *= scale }
  expect run_trials(larger, minutes * 60) == run_trials(room, minutes * 60)
}

// A zone with an airflow, a rack and a unit. These come from the whole of each number's range.
data AnyEquippedZone {
  start: Celsius,
  setpoint: Celsius,
  mass: KilojoulesPerDegree,
  flow: CubicMetersPerSecond,
  heat: Kilowatts,
  capacity: Kilowatts,
  duty: Duty,
}

test "no room that a file can describe overflows" (
  any_zones: [AnyEquippedZone; 3],
  limit: Celsius,
  outage: Seconds?,
) {
  set_time_limit(120s)
  var zones = List<Zone>(), airflows = List<Airflow>(), units = List<Unit>(), racks = List<Rack>()
  for at, zone in any_zones {
    zones.push(Zone { name: "", start: zone.start, setpoint: zone.setpoint, mass: zone.mass })
    airflows.push(Airflow { from: at, to: (at + 1) % 3, flow: zone.flow })
    units.push(Unit { name: "", zone: at, capacity: zone.capacity, duty: zone.duty })
    racks.push(Rack { name: "", zone: at, heat: zone.heat, limit })
  }

  supplies = [Supply { name: "", units: [0, 1, 2], outage }]
  room = Room { zones, airflows, units, supplies, racks }
  trials = run_trials(room, 2).trials catch model.TooLittleMass(_) {
    // Each zone has its own airflow, and that of the zone before it.
    expect [0, 1, 2].any(at => {
      zones[at].mass * 100 < (airflows[at].flow + airflows[(at + 2) % 3].flow) * 12
    })

    return
  }

  expect trials.size == 2 + units.count(unit => unit.duty is :running(_))
}
