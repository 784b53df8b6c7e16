// Which crossing the command's headline names, and what it blames.
import server/scenarios { run_command }
import /src/main { expect_report, with_tool }
import /src/written_rooms { closet }

test "the headline is the soonest of all the failures" with scenarios {
  room = "{closet}\nunit big zone=closet capacity=30kW\nrack a2 zone=closet heat=30kW limit=25C"
  with_tool(() => {
    expect run_command("- --for 10m", input: room).stdout
      .starts_with("Worst case: a2 overheats 1m 30s after big fails.")
  })
}

test "a failure that comes sooner keeps the headline, above the warning" with scenarios {
  room = """
    zone hall start=22C mass=2000kJ/K
    unit crac-1 zone=hall capacity=15kW
    unit crac-2 zone=hall capacity=25kW
    rack web-1 zone=hall heat=20kW limit=35C
    rack gpu-1 zone=hall heat=30kW limit=27C
    """
  expected = """
    Worst case: gpu-1 overheats 4m 45s after crac-2 fails.
    Each failure was followed for 20m 00s.
    The room overheats even with nothing failed.

    Failed unit  First to overheat    After  Overheat  Undecided  Safe
    no failure   gpu-1              16m 40s         1          1     0
    crac-1       gpu-1               6m 40s         2          0     0
    crac-2       gpu-1               4m 45s         2          0     0

    If nothing fails:
    Rack   Zone   Limit    Peak  At end  Result
    gpu-1  hall  27.00C  28.00C  28.00C  OVERHEATS after 16m 40s
    web-1  hall  35.00C  28.00C  28.00C  undecided: still warming

    If crac-1 fails:
    Rack   Zone   Limit    Peak  At end  Result
    gpu-1  hall  27.00C  37.00C  37.00C  OVERHEATS after 6m 40s
    web-1  hall  35.00C  37.00C  37.00C  OVERHEATS after 17m 20s

    If crac-2 fails:
    Rack   Zone   Limit    Peak  At end  Result
    gpu-1  hall  27.00C  43.00C  43.00C  OVERHEATS after 4m 45s
    web-1  hall  35.00C  43.00C  43.00C  OVERHEATS after 12m 22s

    An undecided rack may yet overheat. A longer run (--for) may settle it,
    unless the units that are left have no capacity to spare.

    """
  expect_report(room, "--for 20m", exit_code: 1, stdout: expected)
}

test "no unit is blamed for a rack that no unit cools" with scenarios {
  room = """
    zone west start=22C mass=2000kJ/K
    zone closet start=22C mass=100kJ/K
    unit crac-1 zone=west capacity=40kW
    unit crac-2 zone=west capacity=40kW
    rack web-1 zone=west heat=30kW limit=27C
    rack net-1 zone=closet heat=2kW limit=30C
    """
  expected = """
    Worst case: net-1 overheats after 6m 40s, with nothing failed.
    Each failure was followed for 10m 00s.
    The room overheats even with nothing failed.

    Failed unit  First to overheat   After  Overheat  Undecided  Safe
    no failure   net-1              6m 40s         1          0     1
    crac-1       net-1              6m 40s         1          0     1
    crac-2       net-1              6m 40s         1          0     1

    If nothing fails:
    Rack   Zone     Limit    Peak  At end  Result
    net-1  closet  30.00C  34.00C  34.00C  OVERHEATS after 6m 40s
    web-1  west    27.00C  22.00C  22.00C  safe

    If crac-1 fails:
    Rack   Zone     Limit    Peak  At end  Result
    net-1  closet  30.00C  34.00C  34.00C  OVERHEATS after 6m 40s
    web-1  west    27.00C  22.00C  22.00C  safe

    If crac-2 fails:
    Rack   Zone     Limit    Peak  At end  Result
    net-1  closet  30.00C  34.00C  34.00C  OVERHEATS after 6m 40s
    web-1  west    27.00C  22.00C  22.00C  safe

    """
  expect_report(room, "--for 10m", exit_code: 1, stdout: expected)
}

test "a rack that starts too hot isn't blamed on a unit" with scenarios {
  room = """
    zone hall start=26C mass=1000kJ/K setpoint=20C
    unit crac-1 zone=hall capacity=30kW
    unit crac-2 zone=hall capacity=30kW
    rack tape-1 zone=hall heat=10kW limit=25C
    rack web-1 zone=hall heat=10kW limit=32C
    """
  expected = """
    Worst case: tape-1 overheats after 0s, with nothing failed.
    Each failure was followed for 20m 00s.
    The room overheats even with nothing failed.

    Failed unit  First to overheat  After  Overheat  Undecided  Safe
    no failure   tape-1                0s         1          0     1
    crac-1       tape-1                0s         1          0     1
    crac-2       tape-1                0s         1          0     1

    If nothing fails:
    Rack    Zone   Limit    Peak  At end  Result
    tape-1  hall  25.00C  26.00C  20.00C  OVERHEATS from the start
    web-1   hall  32.00C  26.00C  20.00C  safe

    If crac-1 fails:
    Rack    Zone   Limit    Peak  At end  Result
    tape-1  hall  25.00C  26.00C  20.00C  OVERHEATS from the start
    web-1   hall  32.00C  26.00C  20.00C  safe

    If crac-2 fails:
    Rack    Zone   Limit    Peak  At end  Result
    tape-1  hall  25.00C  26.00C  20.00C  OVERHEATS from the start
    web-1   hall  32.00C  26.00C  20.00C  safe

    """
  expect_report(room, "--for 20m", exit_code: 1, stdout: expected)
}

// a1 crosses at 300.3 seconds with the unit's 10 watts, and at 300 without them.
test "crossings in the same second aren't a tie" with scenarios {
  with_tool(() => {
    printed = run_command("- --for 10m", input: closet.replace("20kW", "0.01kW")).stdout
    expect printed.starts_with("Worst case: a1 overheats 5m 00s after crac fails.")
    expect printed.contains("\nno failure   a1                 5m 00s ")
  })
}

test "a tie between a unit and a supply goes to the earlier row" with scenarios {
  room = """
    supply power outage=80s
    supply crac-1 crac-1
    zone west start=22C mass=1000kJ/K
    zone east start=20C mass=1000kJ/K
    unit crac-1 zone=west capacity=50kW restart=120s
    unit crac-2 zone=east capacity=20kW
    rack net-1 zone=east heat=10kW limit=35C
    rack gpu-1 zone=west heat=30kW limit=27C
    """
  expected = """
    Worst case: gpu-1 overheats 2m 46s after crac-1 fails.
    Each failure was followed for 4m 00s.

    Failed unit    First to overheat   After  Overheat  Undecided  Safe
    crac-1         gpu-1              2m 46s         1          0     1
    crac-2         -                       -         0          1     1
    supply power   gpu-1              2m 46s         1          0     1
    supply crac-1  gpu-1              2m 46s         1          0     1

    If crac-1 fails:
    Rack   Zone   Limit    Peak  At end  Result
    gpu-1  west  27.00C  29.20C  29.20C  OVERHEATS after 2m 46s
    net-1  east  35.00C  20.00C  20.00C  safe

    If crac-2 fails:
    Rack   Zone   Limit    Peak  At end  Result
    net-1  east  35.00C  22.40C  22.40C  undecided: still warming
    gpu-1  west  27.00C  22.00C  22.00C  safe

    If supply power fails for 1m 20s:
    Rack   Zone   Limit    Peak  At end  Result
    gpu-1  west  27.00C  28.00C  27.20C  OVERHEATS after 2m 46s
    net-1  east  35.00C  20.80C  20.00C  safe

    If supply crac-1 fails:
    Rack   Zone   Limit    Peak  At end  Result
    gpu-1  west  27.00C  29.20C  29.20C  OVERHEATS after 2m 46s
    net-1  east  35.00C  20.00C  20.00C  safe

    An undecided rack may yet overheat. A longer run (--for) may settle it,
    unless the units that are left have no capacity to spare.

    """
  expect_report(room, "--for 4m", exit_code: 1, stdout: expected)
}
