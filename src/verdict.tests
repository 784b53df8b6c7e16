import ./written_rooms { closet, with_first_unit_failed }

fn verdicts(text: Str, duration: Duration) -> List<Verdict> {
  (failed, inlets) = with_first_unit_failed(text)
  judge(failed, inlets, duration.seconds() * failed.steps_per_second).outcomes
    .map(each_one => each_one.verdict)
}

test "a rack is safe once its standby has started, and not before" {
  room = "{closet}\nstandby spare zone=closet capacity=20kW delay=60s"
  expect verdicts(room, 59s) == [:still_warming]
  expect verdicts(room, 60s) == [:still_warming]
  expect verdicts(room, 61s) == [:safe]
}

test "a rack isn't safe while it depends on a standby that will run out" {
  room = "{closet}\nstandby tank zone=closet capacity=20kW delay=0s lasts=600s"
  expect verdicts(room, each(1s, 599s, 600s)) == [:may_warm_later]
  expect verdicts(room, 601s) == [:still_warming]
  expect verdicts(room, 1h) == [:overheats(Crossing { step: 9001, time: 900s })]
}

test "a rack is safe once lasting cooling has started, though a standby has yet to run out" {
  room = """
    {closet}
    standby tank zone=closet capacity=20kW delay=0s lasts=600s
    standby spare zone=closet capacity=10kW delay=120s
    """
  expect verdicts(room, 119s) == [:may_warm_later]
  expect verdicts(room, each(120s, 600s, 1h)) == [:safe]
  expect verdicts(room.replace("capacity=10kW", "capacity=9.999kW"), 300s) == [:may_warm_later]
}

test "a rack that has cooled down again still overheated" {
  room = "{closet}\nstandby spare zone=closet capacity=90kW delay=301s"
  expect verdicts(room, 1h) == [:overheats(Crossing { step: 3001, time: 300s })]
}

test "exactly enough cooling is safe, and a watt less is warming, even in the heaviest zone" {
  room = closet.replace("600kJ", "1000000000kJ")
  expect verdicts("{room}\nunit other zone=closet capacity=10kW", 1s) == [:safe]
  expect verdicts("{room}\nunit other zone=closet capacity=9.999kW", 1s) == [:still_warming]
}

test "a steady rack isn't safe while a neighbor's heat is on its way" {
  room = """
    {closet}
    zone hall start=22C mass=600kJ/K
    air closet hall flow=1m3/s
    unit other zone=hall capacity=10kW
    rack b1 zone=hall heat=5kW limit=25C
    """
  expect verdicts(room, 1m) == [:still_warming, :may_warm_later]
  expect verdicts(room, 1h) is [:overheats(_), :overheats(_)]
}

test "a rack that's cooling isn't safe if it will warm up again" {
  room = """
    {closet.replace("10kW", "1kW")}
    zone slab start=10C mass=600kJ/K
    air closet slab flow=1m3/s
    """
  expect verdicts(room, 1m) == [:may_warm_later]
  expect verdicts(room, 4h) is [:overheats(_)]
}

test "a zone that levels off below the limit is safe only when it has stopped warming" {
  room = """
    {closet}
    zone left start=22C mass=300kJ/K
    zone right start=22C mass=300kJ/K
    zone hall start=22C mass=600kJ/K
    air closet left flow=7m3/s
    air closet right flow=7m3/s
    air left hall flow=7m3/s
    air right hall flow=7m3/s
    unit other zone=hall capacity=30kW
    rack b1 zone=hall heat=5kW limit=27C
    """
  expect verdicts(room, 10m) == [:still_warming, :safe]
  expect verdicts(room, 1h + each(0..5) * 1s) == [:safe, :safe]
}

test "the search for a ceiling survives the hottest racks beside the heaviest zone" {
  room = """
    zone light start=1000C mass=0.001kJ/K
    zone heavy start=-100C mass=1000000000kJ/K
    air light heavy flow=0.001m3/s
    unit crac zone=light capacity=1000000kW
    rack a1 zone=light heat=1000000kW limit=1000C
    rack a2 zone=heavy heat=1000000kW limit=1000C
    """
  expect verdicts(room, 1h) is [:overheats(_), :still_warming]
}

test "zones that share their cooling need some to spare before they can be shown safe" {
  room = """
    {closet}
    zone hall start=22C mass=600kJ/K
    air closet hall flow=7m3/s
    unit other zone=hall capacity=10kW
    """
  expect verdicts(room, 1h) == [:may_warm_later]
  expect verdicts(room.replace("capacity=10kW", "capacity=10.001kW"), 1h) == [:safe]
}

// The probe follows the hall, which is gaining nearly 3 degrees an hour. That's under a milliwatt.
test "a very light zone isn't safe while it's warming" {
  room = """
    zone hall start=22C mass=12000kJ/K
    zone east start=22C mass=3000kJ/K
    zone probe start=22C mass=0.001kJ/K
    air hall east flow=1m3/s
    air hall probe flow=0.001m3/s
    unit crac zone=hall capacity=20kW
    unit other zone=east capacity=20kW
    rack a1 zone=hall heat=10kW limit=35C
    rack a2 zone=probe heat=0kW limit=35C
    """
  expect verdicts(room, 10m) == [:still_warming, :still_warming]
}

// West levels off at 24.78C within two hours. Here a billionth of a degree carries 1.8 milliwatts.
test "a very large hall is safe once it has leveled off" {
  room = """
    zone west start=22C mass=300000kJ/K
    zone east start=22C mass=300000kJ/K
    air west east flow=1500m3/s
    unit crac zone=west capacity=12000kW
    unit other zone=east capacity=12000kW
    rack a1 zone=west heat=5000kW limit=27C
    rack b1 zone=east heat=4700kW limit=27C
    """
  expect verdicts(room, 4h + each(0..3) * 1s) == [:safe, :safe]
}
