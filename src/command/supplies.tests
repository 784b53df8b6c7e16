// What the command reports when a supply fails, and when its units come back.
import server/scenarios { run_command }
import /src/main { expect_report, with_tool }
import /src/written_rooms { closet }

test "a supply that never comes back is failed after the units" with scenarios {
  room = """
    zone hall start=22C mass=2000kJ/K
    unit crac-1 zone=hall capacity=40kW
    unit crac-2 zone=hall capacity=40kW restart=10s
    unit crac-3 zone=hall capacity=40kW
    supply feed-a crac-1 crac-2
    supply feed-b crac-3
    rack web-1 zone=hall heat=20kW limit=35C
    rack gpu-1 zone=hall heat=50kW limit=27C
    """
  expected = """
    Worst case: gpu-1 overheats 5m 33s after supply feed-a fails.
    Each failure was followed for 10m 00s.

    Failed unit    First to overheat   After  Overheat  Undecided  Safe
    crac-1         -                       -         0          0     2
    crac-2         -                       -         0          0     2
    crac-3         -                       -         0          0     2
    supply feed-a  gpu-1              5m 33s         1          1     0
    supply feed-b  -                       -         0          0     2

    If crac-1 fails:
    Rack   Zone   Limit    Peak  At end  Result
    web-1  hall  35.00C  22.00C  22.00C  safe
    gpu-1  hall  27.00C  22.00C  22.00C  safe

    If crac-2 fails:
    Rack   Zone   Limit    Peak  At end  Result
    web-1  hall  35.00C  22.00C  22.00C  safe
    gpu-1  hall  27.00C  22.00C  22.00C  safe

    If crac-3 fails:
    Rack   Zone   Limit    Peak  At end  Result
    web-1  hall  35.00C  22.00C  22.00C  safe
    gpu-1  hall  27.00C  22.00C  22.00C  safe

    If supply feed-a fails:
    Rack   Zone   Limit    Peak  At end  Result
    gpu-1  hall  27.00C  31.00C  31.00C  OVERHEATS after 5m 33s
    web-1  hall  35.00C  31.00C  31.00C  undecided: still warming

    If supply feed-b fails:
    Rack   Zone   Limit    Peak  At end  Result
    web-1  hall  35.00C  22.00C  22.00C  safe
    gpu-1  hall  27.00C  22.00C  22.00C  safe

    An undecided rack may yet overheat. A longer run (--for) may settle it,
    unless the units that are left have no capacity to spare.

    """
  expect_report(room, "--for 10m", exit_code: 1, stdout: expected)
}

test "a room that rides through a power cut gets the all-clear" with scenarios {
  room = """
    zone hall start=22C mass=2000kJ/K
    unit crac-1 zone=hall capacity=60kW restart=300s
    standby crac-2 zone=hall capacity=60kW delay=45s
    supply mains outage=15s
    rack gpu-1 zone=hall heat=50kW limit=27C
    """
  expected = """
    Every rack is safe, whichever unit or supply fails.
    Each failure was followed for 5m 20s.

    Failed unit   First to overheat  After  Overheat  Undecided  Safe
    crac-1        -                      -         0          0     1
    supply mains  -                      -         0          0     1

    If crac-1 fails:
    Rack   Zone   Limit    Peak  At end  Result
    gpu-1  hall  27.00C  23.13C  22.00C  safe

    If supply mains fails for 15s:
    Rack   Zone   Limit    Peak  At end  Result
    gpu-1  hall  27.00C  23.50C  22.05C  safe

    """
  expect_report(room, "--for 320s", exit_code: 0, stdout: expected)
}

test "a crossing during a restart is reported, though the units then cool the rack" with scenarios {
  room = """
    zone hall start=22C mass=2000kJ/K
    unit crac-1 zone=hall capacity=40kW
    unit crac-2 zone=hall capacity=40kW restart=60s
    unit crac-3 zone=hall capacity=40kW restart=150s
    supply mains outage=30s
    rack web-1 zone=hall heat=20kW limit=35C
    rack gpu-1 zone=hall heat=50kW limit=23.6C
    """
  expected = """
    Worst case: gpu-1 overheats 1m 06s after supply mains fails.
    Each failure was followed for 3m 20s.

    Failed unit   First to overheat   After  Overheat  Undecided  Safe
    crac-1        -                       -         0          0     2
    crac-2        -                       -         0          0     2
    crac-3        -                       -         0          0     2
    supply mains  gpu-1              1m 06s         1          0     1

    If crac-1 fails:
    Rack   Zone   Limit    Peak  At end  Result
    web-1  hall  35.00C  22.00C  22.00C  safe
    gpu-1  hall  23.60C  22.00C  22.00C  safe

    If crac-2 fails:
    Rack   Zone   Limit    Peak  At end  Result
    web-1  hall  35.00C  22.00C  22.00C  safe
    gpu-1  hall  23.60C  22.00C  22.00C  safe

    If crac-3 fails:
    Rack   Zone   Limit    Peak  At end  Result
    web-1  hall  35.00C  22.00C  22.00C  safe
    gpu-1  hall  23.60C  22.00C  22.00C  safe

    If supply mains fails for 30s:
    Rack   Zone   Limit    Peak  At end  Result
    gpu-1  hall  23.60C  23.95C  23.00C  OVERHEATS after 1m 06s
    web-1  hall  35.00C  23.95C  23.00C  safe

    """
  expect_report(room, "--for 200s", exit_code: 1, stdout: expected)
}

test "a run that ends during a restart is undecided" with scenarios {
  room = """
    zone hall start=22C mass=2000kJ/K
    unit crac-1 zone=hall capacity=60kW restart=45s
    unit crac-2 zone=hall capacity=60kW restart=45s
    supply mains outage=20s
    rack gpu-1 zone=hall heat=50kW limit=27C
    """
  expected = """
    No rack overheated during the run, but some are undecided.
    Each failure was followed for 1m 00s.

    Failed unit   First to overheat  After  Overheat  Undecided  Safe
    crac-1        -                      -         0          0     1
    crac-2        -                      -         0          0     1
    supply mains  -                      -         0          1     0

    If crac-1 fails:
    Rack   Zone   Limit    Peak  At end  Result
    gpu-1  hall  27.00C  22.00C  22.00C  safe

    If crac-2 fails:
    Rack   Zone   Limit    Peak  At end  Result
    gpu-1  hall  27.00C  22.00C  22.00C  safe

    If supply mains fails for 20s:
    Rack   Zone   Limit    Peak  At end  Result
    gpu-1  hall  27.00C  23.50C  23.50C  undecided: still warming

    An undecided rack may yet overheat. A longer run (--for) may settle it,
    unless the units that are left have no capacity to spare.

    """
  expect_report(room, "--for 1m", exit_code: 3, stdout: expected)
}

test "a restart changes nothing in a file with no supply" with scenarios {
  room = "{closet}\nunit other zone=closet capacity=5kW"
  with_tool(() => {
    expect run_command("- --for 20m", input: room.replace("capacity=", "restart=30s capacity="))
      == run_command("- --for 20m", input: room)
  })
}

test "a standby waits for its own supply, and for no other" with scenarios {
  room = """
    zone hall start=22C mass=2000kJ/K
    unit crac-1 zone=hall capacity=60kW
    unit crac-2 zone=hall capacity=60kW
    standby crac-3 zone=hall capacity=60kW delay=60s
    supply feed-a crac-3 crac-1
    supply feed-b crac-2
    supply loop crac-1 crac-2 outage=100s
    rack gpu-1 zone=hall heat=105kW limit=27C
    """
  expected = """
    Worst case: gpu-1 overheats 3m 42s after supply feed-a fails.
    Each failure was followed for 5m 00s.

    Failed unit    First to overheat   After  Overheat  Undecided  Safe
    crac-1         -                       -         0          0     1
    crac-2         -                       -         0          0     1
    supply feed-a  gpu-1              3m 42s         1          0     0
    supply feed-b  -                       -         0          0     1
    supply loop    -                       -         0          0     1

    If crac-1 fails:
    Rack   Zone   Limit    Peak  At end  Result
    gpu-1  hall  27.00C  23.35C  22.00C  safe

    If crac-2 fails:
    Rack   Zone   Limit    Peak  At end  Result
    gpu-1  hall  27.00C  23.35C  22.00C  safe

    If supply feed-a fails:
    Rack   Zone   Limit    Peak  At end  Result
    gpu-1  hall  27.00C  28.75C  28.75C  OVERHEATS after 3m 42s

    If supply feed-b fails:
    Rack   Zone   Limit    Peak  At end  Result
    gpu-1  hall  27.00C  23.35C  22.00C  safe

    If supply loop fails for 1m 40s:
    Rack   Zone   Limit    Peak  At end  Result
    gpu-1  hall  27.00C  26.05C  22.00C  safe

    """
  expect_report(room, "--for 5m", exit_code: 1, stdout: expected)
}

test "an outage may be shorter than a second, or longer than an hour" with scenarios {
  room = """
    zone hall start=22C mass=7200kJ/K
    unit crac-1 zone=hall capacity=20kW
    unit crac-2 zone=hall capacity=20kW
    supply blink outage=0.5s
    supply mains outage=4500s
    rack a zone=hall heat=9kW limit=27C
    """
  expected = """
    Worst case: a overheats 1h 06m 40s after supply mains fails.
    Each failure was followed for 4h 00m 00s.

    Failed unit   First to overheat       After  Overheat  Undecided  Safe
    crac-1        -                           -         0          0     1
    crac-2        -                           -         0          0     1
    supply blink  -                           -         0          0     1
    supply mains  a                  1h 06m 40s         1          0     0

    If crac-1 fails:
    Rack  Zone   Limit    Peak  At end  Result
    a     hall  27.00C  22.00C  22.00C  safe

    If crac-2 fails:
    Rack  Zone   Limit    Peak  At end  Result
    a     hall  27.00C  22.00C  22.00C  safe

    If supply blink fails for 0s:
    Rack  Zone   Limit    Peak  At end  Result
    a     hall  27.00C  22.01C  22.00C  safe

    If supply mains fails for 1h 15m 00s:
    Rack  Zone   Limit    Peak  At end  Result
    a     hall  27.00C  27.63C  22.00C  OVERHEATS after 1h 06m 40s

    """
  expect_report(room, "", exit_code: 1, stdout: expected)
}
