import ./model { degree }
import ./written_rooms { closet, with_first_unit_failed }

fn run_room(text: Str, seconds: Int) -> (Model, Run) {
  (failed, inlets) = with_first_unit_failed(text)
  run = simulate(failed, inlets, seconds * failed.steps_per_second)
  (failed, run)
}

fn crossing_times(text: Str, seconds: Int) -> List<Duration?> {
  run_room(text, seconds).1.crossings.map(crossing => crossing?.time)
}

test "a sealed zone overheats after mass times margin over heat" {
  expect crossing_times(closet, 301) == [300s]
  expect crossing_times(closet.replace("10kW", "7kW"), 600) == [428_571_428us]
}

test "a rack that's exactly at its limit hasn't crossed it" {
  expect crossing_times(closet, 300) == [none]
  expect crossing_times("{closet}\nstandby s zone=closet capacity=20kW delay=300s", 900) == [none]
}

test "a crossing is kept, though it lasts for just one step" {
  (failed, run) = run_room("{closet}\nstandby s zone=closet capacity=900kW delay=300.1s", 900)
  expect run.crossings == [Crossing { step: 3001, time: 300s }]
  expect heat.temperatures(failed.zones, run.peak_heats) == [27_001_666_667]
  expect heat.temperatures(failed.zones, run.last_heats) == [22 * degree]
}

test "a rack that starts over its limit crosses at once, even if the first step cools it" {
  room = """
    zone closet start=27.01C setpoint=20C mass=1kJ/K
    unit crac zone=closet capacity=20kW
    unit other zone=closet capacity=20kW
    rack a1 zone=closet heat=1kW limit=27C
    """
  expect crossing_times(room, 10) == [0s]
}

test "racks that cross in the same step get their own times" {
  room = "{closet}\nrack a2 zone=closet heat=0kW limit=26.99C".replace("600kJ", "1kJ")
  expect crossing_times(room.replace("22C", "22.5C"), 1) == [450ms, 449ms]
}

// Next to a zone that's held at its setpoint, the rise is heat / G * (1 - exp(-G * t / mass)). Here
// G is 1.2 kW/K, so the zone is on its way to 10 degrees warmer, and is halfway at ln 2.
test "a zone beside a cooled one follows the exact solution to within 1%" {
  mass = each(1, 12, 600)
  room = """
    zone hot start=22C mass={mass}kJ/K
    zone cold start=22C mass=1000kJ/K
    air hot cold flow=1m3/s
    unit first zone=hot capacity=20kW
    unit second zone=cold capacity=20kW
    rack a1 zone=hot heat=12kW limit=27C
    """

  [some(time)] = crossing_times(room, mass) else panic("it overheats")
  exact = F64(mass) / 1.2 * F64(2).ln()
  expect (time.float_seconds() - exact).abs() < exact / 100.0
}
