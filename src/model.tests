import ./room_file

fn room_with(lines: Str) -> Room {
  room_file.parse("""
    zone west start=22C mass=3000kJ/K setpoint=20.5C
    unit first zone=west capacity=60kW
    rack a1 zone=west heat=12kW limit=27C
    {lines}
    """)
}

test "converts a room, and leaves out the failed unit" {
  room = room_with("""
    zone east start=-1C mass=1000kJ/K
    air west east flow=2m3/s
    rack a2 zone=west heat=3kW limit=27C
    unit second zone=east capacity=5kW
    standby spare zone=west capacity=7kW delay=90s
    """)

  expect Model.for_trial(room, :unit(0)) == Model {
    steps_per_second: 10,
    zones: [
      Zone {
        start: 22 * degree,
        setpoint: 20_500_000_000,
        mass: 30_000_000_000,
        load: 15 * kilowatt,
      },
      Zone { start: -degree, setpoint: -degree, mass: 10_000_000_000, load: 0 },
    ],
    links: [Link { from: 0, to: 1, conductance: 2_400_000 }],
    coolers: [
      Cooler { zone: 1, capacity: 5 * kilowatt, first_step: 0 },
      Cooler { zone: 0, capacity: 7 * kilowatt, first_step: 900 },
    ],
  }
}

test "with nothing failed, every running unit cools, and no standby does" {
  room = room_with("""
    standby spare zone=west capacity=7kW delay={each("0s", "0.001s", "90s")}
    unit second zone=west capacity=5kW
    """)

  expect Model.for_trial(room, :nothing).coolers == [
    Cooler { zone: 0, capacity: 60 * kilowatt, first_step: 0 },
    Cooler { zone: 0, capacity: 5 * kilowatt, first_step: 0 },
  ]
}

test "a delay that ends inside a step waits for the next one" {
  room = room_with("standby spare zone=west capacity=7kW delay=1.001s")
  expect Model.for_trial(room, :unit(0)).coolers[0].first_step == 11
}

fn model_with_duct(mass: Str) -> Model {
  room = room_with("zone duct start=22C mass={mass}kJ/K\nair west duct flow=10m3/s")
  Model.for_trial(room, :unit(0))
}

test "a light zone in a strong airflow gets shorter steps, up to a point" {
  expect model_with_duct("120").steps_per_second == 10
  expect model_with_duct("119").steps_per_second == 20
  expect model_with_duct("1.2").steps_per_second == 1000
  expect model_with_duct("1.199") fails TooLittleMass { zone: "duct" }
}
