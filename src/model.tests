import ./heat
import ./room_file

fn room_with(lines: Str) -> Room {
  room_file.parse("""
    zone west start=22C mass=3000kJ/K setpoint=20.5C
    unit first zone=west capacity=60kW
    rack a1 zone=west heat=12kW limit=27C
    {lines}
    """)
}

test "converts a room, and leaves out the failed unit" {
  room = room_with("""
    zone east start=-1C mass=1000kJ/K
    air west east flow=2m3/s
    rack a2 zone=west heat=3kW limit=27C
    unit second zone=east capacity=5kW
    standby spare zone=west capacity=7kW delay=90s
    """)

  expect Model.for_trial(room, :unit(0)) == Model {
    steps_per_second: 10,
    zones: [
      Zone {
        start: 22 * degree,
        setpoint: 20_500_000_000,
        mass: 30_000_000_000,
        load: 15 * kilowatt,
      },
      Zone { start: -degree, setpoint: -degree, mass: 10_000_000_000, load: 0 },
    ],
    links: [Link { from: 0, to: 1, conductance: 2_400_000 }],
    coolers: [
      Cooler { zone: 1, capacity: 5 * kilowatt, first_step: 0 },
      Cooler { zone: 0, capacity: 7 * kilowatt, first_step: 900 },
    ],
  }
}

test "with nothing failed, every running unit cools, and no standby does" {
  room = room_with("""
    standby spare zone=west capacity=7kW delay={each("0s", "0.001s", "90s")}
    unit second zone=west capacity=5kW
    """)

  expect Model.for_trial(room, :nothing).coolers == [
    Cooler { zone: 0, capacity: 60 * kilowatt, first_step: 0 },
    Cooler { zone: 0, capacity: 5 * kilowatt, first_step: 0 },
  ]
}

test "a delay that ends inside a step waits for the next one" {
  room = room_with("standby spare zone=west capacity=7kW delay=1.001s")
  expect Model.for_trial(room, :unit(0)).coolers[0].first_step == 11
}

// Fails the supply on this line, and returns the capacity in kW and first step of each unit left.
fn starts_after(supply: Str) -> List<(i128, Int)> {
  room = room_with("""
    unit slow zone=west capacity=5kW restart=20.01s
    standby spare zone=west capacity=7kW delay=90s
    supply other first slow spare outage=999s
    {supply}
    """)
  Model.for_trial(room, :supply(1)).coolers
    .map(cooler => (cooler.capacity / kilowatt, cooler.first_step))
}

test "units on a failed supply wait for its return, and then for their restart or delay" {
  expect starts_after("supply mains outage=30s") == [(60, 300), (5, 501), (7, 1200)]
  expect starts_after("supply mains outage=0s") == [(60, 0), (5, 201), (7, 900)]
}

test "units on a supply with no outage never cool" {
  expect starts_after("supply mains") == []
  expect starts_after("supply feed spare first") == [(5, 0)]
}

test "units that aren't on the failed supply behave as in any failure" {
  expect starts_after("supply feed first outage=30s") == [(60, 300), (5, 0), (7, 900)]
}

test "an outage and a restart are added up before they're rounded" {
  expect starts_after("supply feed slow outage=0.09s")[1] == (5, 201)
  expect starts_after("supply feed slow outage=0.091s")[1] == (5, 202)
}

test "a total wait may be longer than any one number in a file" {
  expect starts_after("supply mains outage=1000000s")[2] == (7, 10_000_900)
}

// Returns which of the first 100 steps have cooling from a standby with these times.
fn steps_cooled(times: Str, failed: Failed = :unit(0), other_lines: Str = "") -> List<Int> {
  room = room_with("""
    zone east start=22C mass=60kJ/K
    standby tank zone=east capacity=7kW {times}
    {other_lines}
    """)
  model = Model.for_trial(room, failed)
  List.filled_by(100, step => Int(step)).filter(step => heat.capacities(model, step)[1] > 0)
}

test "a standby cools in the steps that lie wholly between its exact start and end" {
  expect steps_cooled("delay=0.2s lasts=0.3s") == [2, 3, 4]
  expect steps_cooled("delay=0.2s lasts=0.299s") == [2, 3]
  expect steps_cooled("delay=0.05s lasts=0.2s") == [1]
  expect steps_cooled("delay=0.05s lasts=0.15s") == [1]
  expect steps_cooled("delay=0.05s lasts=0.149s") == []
  expect steps_cooled("delay={each("0s", "0.05s", "0.5s")} lasts=0s") == []
}

test "a standby's end follows the length of the steps" {
  twentieths = "air west east flow=10m3/s"
  expect steps_cooled("delay=0.05s lasts=0.2s", :unit(0), twentieths) == [1, 2, 3, 4]
}

test "a standby's time counts from its start, which waits for its own supply" {
  times = "delay=0.15s lasts=0.2s"
  expect steps_cooled(times, :supply(0), "supply mains outage=3.05s") == [32, 33]
  expect steps_cooled(times, :supply(0), "supply feed first outage=3.05s") == [2]
  expect steps_cooled(times, :supply(0), "supply mains") == []
  expect steps_cooled(times, :nothing) == []
}

fn model_with_duct(mass: Str) -> Model {
  room = room_with("zone duct start=22C mass={mass}kJ/K\nair west duct flow=10m3/s")
  Model.for_trial(room, :unit(0))
}

test "a light zone in a strong airflow gets shorter steps, up to a point" {
  expect model_with_duct("120").steps_per_second == 10
  expect model_with_duct("119").steps_per_second == 20
  expect model_with_duct("1.2").steps_per_second == 1000
  expect model_with_duct("1.199") fails TooLittleMass { zone: "duct" }
}
