import ./model { degree }
import ./written_rooms { with_first_unit_failed }

// Fails the first unit, and returns the ceilings that can be found at once.
fn ceilings_of(text: Str) -> List<Temperature?> {
  (failed, _) = with_first_unit_failed(text)
  find(failed, 0, failed.zones.map(zone => zone.start * zone.mass), 10_000)
}

const pair = """
  zone hot start=22C mass=600kJ/K
  zone cold start=20C mass=600kJ/K
  air hot cold flow=1m3/s
  unit first zone=hot capacity=20kW
  unit second zone=cold capacity=12kW
  rack a1 zone=hot heat=12kW limit=27C
  """

test "the ceiling is where shared air carries off the whole load" {
  expect ceilings_of(pair) == [30 * degree, 20 * degree]
}

test "a group that's one watt short of cooling has no ceiling anywhere" {
  expect ceilings_of(pair.replace("capacity=12kW", "capacity=11.999kW")) == [none, none]
}

test "a zone that shares no air with such a group keeps its ceiling" {
  room = """
    {pair.replace("capacity=12kW", "capacity=1kW")}
    zone apart start=15C setpoint=19C mass=600kJ/K
    air apart hot flow=0m3/s
    unit third zone=apart capacity=5kW
    rack b1 zone=apart heat=5kW limit=27C
    """
  expect ceilings_of(room) == [none, none, 19 * degree]
}

test "a standby unit that hasn't started isn't counted on" {
  room = pair.replace("capacity=12kW", "capacity=0kW")
  expect ceilings_of("{room}\nstandby spare zone=cold capacity=50kW delay=1s") == [none, none]
}

test "a unit that will run out isn't counted on, however late that is" {
  var failed = with_first_unit_failed(pair).0
  failed.coolers[0].end_step = each(1, 1_000_000_000)
  expect find(failed, 0, failed.zones.map(zone => zone.start * zone.mass), 10_000) == [none, none]
}
