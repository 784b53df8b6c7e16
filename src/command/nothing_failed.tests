// When the command shows the run with nothing failed, and what it warns of in that run.
import server/scenarios { run_command }
import /src/main { expect_report, with_tool }
import /src/written_rooms { closet }

test "a room that is only cool enough once its standby starts isn't safe" with scenarios {
  room = """
    zone hall start=22C mass=2000kJ/K
    unit crac-1 zone=hall capacity=40kW
    standby crac-2 zone=hall capacity=60kW delay=30s
    rack gpu-1 zone=hall heat=50kW limit=27C
    """
  expected = """
    Worst case: gpu-1 overheats after 16m 40s, with nothing failed.
    Each failure was followed for 30m 00s.
    The room overheats even with nothing failed.

    Failed unit  First to overheat    After  Overheat  Undecided  Safe
    no failure   gpu-1              16m 40s         1          0     0
    crac-1       -                        -         0          0     1

    If nothing fails:
    Rack   Zone   Limit    Peak  At end  Result
    gpu-1  hall  27.00C  31.00C  31.00C  OVERHEATS after 16m 40s

    If crac-1 fails:
    Rack   Zone   Limit    Peak  At end  Result
    gpu-1  hall  27.00C  22.75C  22.00C  safe

    """
  expect_report(room, "--for 30m", exit_code: 1, stdout: expected)
}

test "a standby with no delay still waits for a failure" with scenarios {
  room = "{closet.replace("20kW", "5kW")}\nstandby spare zone=closet capacity=20kW delay=0s"
  with_tool(() => {
    result = run_command("- --for 20m", input: room)
    expect result.exit_code == 1
    expect result.stdout.starts_with("Worst case: a1 overheats after 10m 00s, with nothing failed.")
  })
}

test "a rack that's undecided only with nothing failed exits with 3" with scenarios {
  room = """
    zone hall start=22C mass=2000kJ/K
    unit crac-1 zone=hall capacity=40kW
    standby crac-2 zone=hall capacity=60kW delay=30s
    rack gpu-1 zone=hall heat=50kW limit=27C
    """
  expected = """
    No rack overheated during the run, but some are undecided.
    Each failure was followed for 10m 00s.

    Failed unit  First to overheat  After  Overheat  Undecided  Safe
    no failure   -                      -         0          1     0
    crac-1       -                      -         0          0     1

    If nothing fails:
    Rack   Zone   Limit    Peak  At end  Result
    gpu-1  hall  27.00C  25.00C  25.00C  undecided: still warming

    If crac-1 fails:
    Rack   Zone   Limit    Peak  At end  Result
    gpu-1  hall  27.00C  22.75C  22.00C  safe

    An undecided rack may yet overheat. A longer run (--for) may settle it,
    unless the units that are left have no capacity to spare.

    """
  expect_report(room, "--for 10m", exit_code: 3, stdout: expected)
}

test "a room that only overheats after a failure gets no warning" with scenarios {
  room = """
    zone hall start=22C mass=2000kJ/K
    unit crac-1 zone=hall capacity=40kW
    standby crac-2 zone=hall capacity=60kW delay=300s
    rack gpu-1 zone=hall heat=40kW limit=27C
    """
  expected = """
    Worst case: gpu-1 overheats 4m 10s after crac-1 fails.
    Each failure was followed for 30m 00s.

    Failed unit  First to overheat   After  Overheat  Undecided  Safe
    crac-1       gpu-1              4m 10s         1          0     0

    If crac-1 fails:
    Rack   Zone   Limit    Peak  At end  Result
    gpu-1  hall  27.00C  28.00C  22.00C  OVERHEATS after 4m 10s

    """
  expect_report(room, "--for 30m", exit_code: 1, stdout: expected)
}

test "the run with nothing failed isn't shown if every rack is safe in it" with scenarios {
  room = """
    zone west start=22C mass=2000kJ/K
    zone closet start=22C mass=100kJ/K
    air west closet flow=1m3/s
    unit crac-1 zone=west capacity=40kW
    unit crac-2 zone=west capacity=40kW
    rack web-1 zone=west heat=30kW limit=27C
    rack net-1 zone=closet heat=2kW limit=30C
    """
  expected = """
    Every rack is safe, whichever unit fails.
    Each failure was followed for 4h 00m 00s.
    With nothing failed, zone closet warms from 22.00C to 23.67C, so a later failure may be worse.

    Failed unit  First to overheat  After  Overheat  Undecided  Safe
    crac-1       -                      -         0          0     2
    crac-2       -                      -         0          0     2

    If crac-1 fails:
    Rack   Zone     Limit    Peak  At end  Result
    web-1  west    27.00C  22.00C  22.00C  safe
    net-1  closet  30.00C  23.67C  23.67C  safe

    If crac-2 fails:
    Rack   Zone     Limit    Peak  At end  Result
    web-1  west    27.00C  22.00C  22.00C  safe
    net-1  closet  30.00C  23.67C  23.67C  safe

    """
  expect_report(room, "", exit_code: 0, stdout: expected)
}

const drifting_row = """
  zone hall start=22C mass=600kJ/K
  zone row start=22C mass=600kJ/K
  air hall row flow=4m3/s
  unit crac zone=hall capacity=40kW
  standby spare zone=hall capacity=40kW delay=180s
  rack a zone=row heat=20kW limit=27C
  """

test "an all-clear names a zone that warms with nothing failed" with scenarios {
  expected = """
    Every rack is safe, whichever unit fails.
    Each failure was followed for 4h 00m 00s.
    With nothing failed, zone row warms from 22.00C to 26.17C, so a later failure may be worse.

    Failed unit  First to overheat  After  Overheat  Undecided  Safe
    crac         -                      -         0          0     1

    If crac fails:
    Rack  Zone   Limit    Peak  At end  Result
    a     row   27.00C  26.34C  26.17C  safe

    """
  expect_report(drifting_row, "", exit_code: 0, stdout: expected)
}

test "raising start= shows the later failure that was warned of" with scenarios {
  room = drifting_row.replace("row start=22C", "row start=26.16C setpoint=22C")
  with_tool(() => {
    printed = run_command("-", input: room).stdout
    expect printed.starts_with("Worst case: a overheats 1m 40s after crac fails.")
    expect not printed.contains(" warms from ")
  })
}

test "each zone that gains over 0.1C is named, with racks or without" with scenarios {
  room = """
    zone west start=22C setpoint=24C mass=600kJ/K
    zone void start=23.89C mass=10kJ/K
    zone east start=22C setpoint=22.1C mass=600kJ/K
    zone duct start=25C mass=10kJ/K
    air west void flow=0.5m3/s
    air west duct flow=0.5m3/s
    unit crac-1 zone=west capacity=20kW
    unit crac-2 zone=east capacity=20kW
    standby spare zone=west capacity=20kW delay=60s
    rack a zone=west heat=10kW limit=27C
    rack b zone=east heat=7kW limit=27C
    """
  expected = """
    Worst case: b overheats 7m 08s after crac-2 fails.
    Each failure was followed for 30m 00s.
    With nothing failed, zone west warms from 22.00C to 24.00C, so a later failure may be worse.
    With nothing failed, zone void warms from 23.89C to 24.00C, so a later failure may be worse.

    Failed unit  First to overheat   After  Overheat  Undecided  Safe
    crac-1       -                       -         0          0     2
    crac-2       b                  7m 08s         1          0     1

    If crac-1 fails:
    Rack  Zone   Limit    Peak  At end  Result
    a     west  27.00C  24.00C  24.00C  safe
    b     east  27.00C  22.10C  22.10C  safe

    If crac-2 fails:
    Rack  Zone   Limit    Peak  At end  Result
    b     east  27.00C  43.00C  43.00C  OVERHEATS after 7m 08s
    a     west  27.00C  24.00C  24.00C  safe

    """
  expect_report(room, "--for 30m", exit_code: 1, stdout: expected)
}

test "a zone that warms is named in an undecided report too, and below freezing" with scenarios {
  room = """
    zone dock start=-5C setpoint=-2C mass=600kJ/K
    unit crac zone=dock capacity=20kW
    standby tank zone=dock capacity=20kW delay=0s lasts=1200s
    rack a zone=dock heat=10kW limit=3C
    """
  expected = """
    No rack overheated during the run, but some are undecided.
    Each failure was followed for 10m 00s.
    With nothing failed, zone dock warms from -5.00C to -2.00C, so a later failure may be worse.

    Failed unit  First to overheat  After  Overheat  Undecided  Safe
    crac         -                      -         0          1     0

    If crac fails:
    Rack  Zone  Limit    Peak  At end  Result
    a     dock  3.00C  -2.00C  -2.00C  undecided: may warm later

    An undecided rack may yet overheat. A longer run (--for) may settle it,
    unless the units that are left have no capacity to spare.

    """
  expect_report("{room}\n".replace("\n", "\r\n"), "--for 10m", exit_code: 3, stdout: expected)
}
