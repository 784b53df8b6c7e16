// What the command reports of standbys that run out.
import server/scenarios { run_command }
import /src/main { expect_report, with_tool }

test "a rack overheats after its standby runs out" with scenarios {
  room = """
    zone hall start=22C mass=1000kJ/K
    unit crac-1 zone=hall capacity=60kW
    standby tank zone=hall capacity=60kW delay=20s lasts=300s
    rack gpu-1 zone=hall heat=40kW limit=27.02C
    rack net-1 zone=hall heat=10kW limit=40C
    """
  expected = """
    Worst case: gpu-1 overheats 7m 00s after crac-1 fails.
    Each failure was followed for 10m 00s.

    Failed unit  First to overheat   After  Overheat  Undecided  Safe
    crac-1       gpu-1              7m 00s         1          1     0

    If crac-1 fails:
    Rack   Zone   Limit    Peak  At end  Result
    gpu-1  hall  27.02C  36.00C  36.00C  OVERHEATS after 7m 00s
    net-1  hall  40.00C  36.00C  36.00C  undecided: still warming

    An undecided rack may yet overheat. A longer run (--for) may settle it,
    unless the units that are left have no capacity to spare.

    """
  expect_report(room, "--for 10m", exit_code: 1, stdout: expected)
}

test "a standby that runs out can bridge the gap to another" with scenarios {
  room = """
    zone hall start=22C mass=1000kJ/K
    unit crac-1 zone=hall capacity=60kW
    standby tank zone=hall capacity=60kW delay=0s lasts=120s
    standby spare zone=hall capacity=60kW delay=180s
    rack gpu-1 zone=hall heat=50kW limit=27C
    """
  expected = """
    Every rack is safe, whichever unit fails.
    Each failure was followed for 30m 00s.

    Failed unit  First to overheat  After  Overheat  Undecided  Safe
    crac-1       -                      -         0          0     1

    If crac-1 fails:
    Rack   Zone   Limit    Peak  At end  Result
    gpu-1  hall  27.00C  25.00C  22.00C  safe

    """
  expect_report(room, "--for 30m", exit_code: 0, stdout: expected)
}

test "a neighbor's cooling can take over from a standby that has run out" with scenarios {
  room = """
    zone west start=22C mass=600kJ/K
    zone east start=22C mass=600kJ/K
    air west east flow=5m3/s
    unit crac-1 zone=west capacity=40kW
    unit crac-2 zone=east capacity=40kW
    standby tank zone=west capacity=40kW delay=30s lasts=600s
    rack gpu-1 zone=west heat=25kW limit=27C
    rack net-1 zone=east heat=7kW limit=27C
    """
  expected = """
    Every rack is safe, whichever unit fails.
    Each failure was followed for 4h 00m 00s.

    Failed unit  First to overheat  After  Overheat  Undecided  Safe
    crac-1       -                      -         0          0     2
    crac-2       -                      -         0          0     2

    If crac-1 fails:
    Rack   Zone   Limit    Peak  At end  Result
    gpu-1  west  27.00C  26.17C  26.17C  safe
    net-1  east  27.00C  22.00C  22.00C  safe

    If crac-2 fails:
    Rack   Zone   Limit    Peak  At end  Result
    gpu-1  west  27.00C  22.00C  22.00C  safe
    net-1  east  27.00C  23.17C  23.17C  safe

    """
  expect_report(room, "", exit_code: 0, stdout: expected)
}

test "a standby is full in each run, and may run out before the units restart" with scenarios {
  room = """
    zone hall start=22C mass=1000kJ/K
    unit crac-1 zone=hall capacity=60kW restart=180s
    unit crac-2 zone=hall capacity=60kW restart=180s
    standby tank zone=hall capacity=60kW delay=10s lasts=60.5s
    supply mains crac-1 crac-2 outage=30s
    rack gpu-1 zone=hall heat=40kW limit=27C
    rack net-1 zone=hall heat=10kW limit=35C
    """
  expected = """
    Worst case: gpu-1 overheats 2m 50s after supply mains fails.
    Each failure was followed for 20m 00s.

    Failed unit   First to overheat   After  Overheat  Undecided  Safe
    crac-1        -                       -         0          0     2
    crac-2        -                       -         0          0     2
    supply mains  gpu-1              2m 50s         1          0     1

    If crac-1 fails:
    Rack   Zone   Limit    Peak  At end  Result
    gpu-1  hall  27.00C  22.00C  22.00C  safe
    net-1  hall  35.00C  22.00C  22.00C  safe

    If crac-2 fails:
    Rack   Zone   Limit    Peak  At end  Result
    gpu-1  hall  27.00C  22.00C  22.00C  safe
    net-1  hall  35.00C  22.00C  22.00C  safe

    If supply mains fails for 30s:
    Rack   Zone   Limit    Peak  At end  Result
    gpu-1  hall  27.00C  28.98C  22.00C  OVERHEATS after 2m 50s
    net-1  hall  35.00C  28.98C  22.00C  safe

    """
  expect_report(room, "--for 20m", exit_code: 1, stdout: expected)
}

test "a standby on a failed supply lasts from its late start" with scenarios {
  room = """
    zone hall start=22C mass=1000kJ/K
    unit crac-1 zone=hall capacity=60kW restart=140s
    unit crac-2 zone=hall capacity=60kW restart=140s
    standby tank zone=hall capacity=60kW delay=10s lasts=100s
    supply mains outage=60s
    supply water
    rack gpu-1 zone=hall heat=50kW limit=27C
    """
  expected = """
    Worst case: gpu-1 overheats 1m 40s after supply water fails.
    Each failure was followed for 10m 00s.

    Failed unit   First to overheat   After  Overheat  Undecided  Safe
    crac-1        -                       -         0          0     1
    crac-2        -                       -         0          0     1
    supply mains  -                       -         0          0     1
    supply water  gpu-1              1m 40s         1          0     0

    If crac-1 fails:
    Rack   Zone   Limit    Peak  At end  Result
    gpu-1  hall  27.00C  22.00C  22.00C  safe

    If crac-2 fails:
    Rack   Zone   Limit    Peak  At end  Result
    gpu-1  hall  27.00C  22.00C  22.00C  safe

    If supply mains fails for 1m 00s:
    Rack   Zone   Limit    Peak  At end  Result
    gpu-1  hall  27.00C  26.00C  22.00C  safe

    If supply water fails:
    Rack   Zone   Limit    Peak  At end  Result
    gpu-1  hall  27.00C  52.00C  52.00C  OVERHEATS after 1m 40s

    """
  expect_report(room, "--for 10m", exit_code: 1, stdout: expected)
}

test "a standby cools only in whole steps, and never if it lasts no time" with scenarios {
  room = """
    zone hall start=22C mass=10kJ/K
    unit crac-1 zone=hall capacity=10kW
    standby blip zone=hall capacity=10kW delay=0.05s lasts=0.2s
    standby empty zone=hall capacity=10kW delay=0.5s lasts=0s
    rack gpu-1 zone=hall heat=10kW limit=27C
    """
  expected = """
    No rack overheated during the run, but some are undecided.
    Each failure was followed for 1s.

    Failed unit  First to overheat  After  Overheat  Undecided  Safe
    crac-1       -                      -         0          1     0

    If crac-1 fails:
    Rack   Zone   Limit    Peak  At end  Result
    gpu-1  hall  27.00C  22.90C  22.90C  undecided: still warming

    An undecided rack may yet overheat. A longer run (--for) may settle it,
    unless the units that are left have no capacity to spare.

    """
  expect_report(room, "--for 1s", exit_code: 3, stdout: expected)
}

test "a handover inside a step costs that step's cooling, as README.md warns" with scenarios {
  room = """
    zone cab start=22C mass=3kJ/K
    unit crac zone=cab capacity=40kW
    standby tank zone=cab capacity=40kW delay=0s lasts=30.25s
    standby spare zone=cab capacity=40kW delay=30.25s
    rack a zone=cab heat=30kW limit=27C
    """
  with_tool(() => {
    printed = run_command("- --for 1m", input: room).stdout
    expect printed.ends_with("\na     cab   27.00C  23.00C  22.00C  safe\n")
  })
}

test "a rack that depends on a tank is listed after those still warming" with scenarios {
  room = """
    zone west start=22C mass=600kJ/K
    zone mid start=22C mass=600kJ/K
    zone east start=22C mass=600kJ/K
    unit crac-1 zone=west capacity=20kW
    unit crac-2 zone=mid capacity=20kW
    unit crac-3 zone=east capacity=20kW
    standby tank zone=mid capacity=20kW delay=0s lasts=900s
    supply feed crac-1 crac-2
    rack net zone=east heat=1kW limit=35C
    rack store zone=mid heat=10kW limit=27C
    rack web zone=west heat=4kW limit=35C
    rack gpu zone=west heat=6kW limit=25C
    """
  expected = """
    Worst case: gpu overheats 3m 00s after crac-1 fails.
    Each failure was followed for 5m 00s.

    Failed unit  First to overheat   After  Overheat  Undecided  Safe
    crac-1       gpu                3m 00s         1          1     2
    crac-2       -                       -         0          1     3
    crac-3       -                       -         0          1     3
    supply feed  gpu                3m 00s         1          2     1

    If crac-1 fails:
    Rack   Zone   Limit    Peak  At end  Result
    gpu    west  25.00C  27.00C  27.00C  OVERHEATS after 3m 00s
    web    west  35.00C  27.00C  27.00C  undecided: still warming
    net    east  35.00C  22.00C  22.00C  safe
    store  mid   27.00C  22.00C  22.00C  safe

    If crac-2 fails:
    Rack   Zone   Limit    Peak  At end  Result
    store  mid   27.00C  22.00C  22.00C  undecided: may warm later
    net    east  35.00C  22.00C  22.00C  safe
    web    west  35.00C  22.00C  22.00C  safe
    gpu    west  25.00C  22.00C  22.00C  safe

    If crac-3 fails:
    Rack   Zone   Limit    Peak  At end  Result
    net    east  35.00C  22.50C  22.50C  undecided: still warming
    store  mid   27.00C  22.00C  22.00C  safe
    web    west  35.00C  22.00C  22.00C  safe
    gpu    west  25.00C  22.00C  22.00C  safe

    If supply feed fails:
    Rack   Zone   Limit    Peak  At end  Result
    gpu    west  25.00C  27.00C  27.00C  OVERHEATS after 3m 00s
    web    west  35.00C  27.00C  27.00C  undecided: still warming
    store  mid   27.00C  22.00C  22.00C  undecided: may warm later
    net    east  35.00C  22.00C  22.00C  safe

    An undecided rack may yet overheat. A longer run (--for) may settle it,
    unless the units that are left have no capacity to spare.

    """
  expect_report(room, "--for 5m", exit_code: 1, stdout: expected)
}
