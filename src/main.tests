// These tests run the real main on a simulated machine.
import server/scenarios { CommandResult, run_command, start_command, write_file }
import ./written_rooms { closet }

pub fn with_tool(scene: fn()) {
  scenarios.run(main, autostart: false, files: [("closet.room", closet)], scene)
}

pub fn refused(message: Str) -> CommandResult {
  CommandResult { exit_code: 2, stderr: "ride-through: {message}\n" }
}

// Gives the tool `room` on standard input, and checks all that it prints.
pub fn expect_report(room: Str, options: Str, exit_code: Int, stdout: Str) {
  with_tool(() => {
    expect run_command("- {options}", input: room) == CommandResult { exit_code, stdout }
  })
}

// Gives the tool `room` in the file hall.room, and checks that it prints only `message`.
pub fn expect_refusal(room: Str, message: Str) {
  with_tool(() => {
    write_file("hall.room", room)
    expect run_command("hall.room") == refused(message)
  })
}

test "a rack that overheats exits with 1" with scenarios {
  expected = """
    Worst case: a1 overheats 5m 00s after crac fails.
    Each failure was followed for 10m 00s.

    Failed unit  First to overheat   After  Overheat  Undecided  Safe
    crac         a1                 5m 00s         1          0     0

    If crac fails:
    Rack  Zone     Limit    Peak  At end  Result
    a1    closet  27.00C  32.00C  32.00C  OVERHEATS after 5m 00s

    """
  with_tool(() => {
    expect run_command("closet.room --for 10m") == CommandResult { exit_code: 1, stdout: expected }
    expect run_command("- --for 10m", input: closet).stdout == expected
  })
}

test "a rack that's still warming exits with 3, and isn't called safe" with scenarios {
  expected = """
    No rack overheated during the run, but some are undecided.
    Each failure was followed for 1m 00s.

    Failed unit  First to overheat  After  Overheat  Undecided  Safe
    crac         -                      -         0          1     0

    If crac fails:
    Rack  Zone     Limit    Peak  At end  Result
    a1    closet  27.00C  23.00C  23.00C  undecided: still warming

    An undecided rack may yet overheat. A longer run (--for) may settle it,
    unless the units that are left have no capacity to spare.

    """
  with_tool(() => {
    expect run_command("closet.room --for 1m") == CommandResult { exit_code: 3, stdout: expected }
  })
}

test "a room that rides through exits with 0" with scenarios {
  room = "{closet}\nstandby spare zone=closet capacity=20kW delay=90s"
  expected = """
    Every rack is safe, whichever unit fails.
    Each failure was followed for 4h 00m 00s.

    Failed unit  First to overheat  After  Overheat  Undecided  Safe
    crac         -                      -         0          0     1

    If crac fails:
    Rack  Zone     Limit    Peak  At end  Result
    a1    closet  27.00C  23.50C  22.00C  safe

    """
  expect_report(room, "", exit_code: 0, stdout: expected)
}

test "the headline is the soonest of all the failures" with scenarios {
  room = "{closet}\nunit big zone=closet capacity=30kW\nrack a2 zone=closet heat=30kW limit=25C"
  with_tool(() => {
    expect run_command("- --for 10m", input: room).stdout
      .starts_with("Worst case: a2 overheats 1m 30s after big fails.")
  })
}

test "a rack that starts too hot, and one that may warm later, are told apart" with scenarios {
  room = """
    {closet.replace("27C", "21C")}
    zone hall start=22C mass=600kJ/K
    air closet hall flow=1m3/s
    unit other zone=hall capacity=5kW
    rack b1 zone=hall heat=1kW limit=27C
    """
  with_tool(() => {
    printed = run_command("- --for 1m", input: room).stdout
    expect printed.contains("\na1    closet  21.00C  22.95C  22.95C  OVERHEATS from the start\n")
    expect printed.contains("\nb1    hall    27.00C  22.00C  22.00C  undecided: may warm later\n")
  })
}

test "no unit is blamed for a rack that no unit cools" with scenarios {
  room = """
    zone west start=22C mass=2000kJ/K
    zone closet start=22C mass=100kJ/K
    unit crac-1 zone=west capacity=40kW
    unit crac-2 zone=west capacity=40kW
    rack web-1 zone=west heat=30kW limit=27C
    rack net-1 zone=closet heat=2kW limit=30C
    """
  expected = """
    Worst case: net-1 overheats after 6m 40s, with nothing failed.
    Each failure was followed for 10m 00s.
    The room overheats even with nothing failed.

    Failed unit  First to overheat   After  Overheat  Undecided  Safe
    no failure   net-1              6m 40s         1          0     1
    crac-1       net-1              6m 40s         1          0     1
    crac-2       net-1              6m 40s         1          0     1

    If nothing fails:
    Rack   Zone     Limit    Peak  At end  Result
    net-1  closet  30.00C  34.00C  34.00C  OVERHEATS after 6m 40s
    web-1  west    27.00C  22.00C  22.00C  safe

    If crac-1 fails:
    Rack   Zone     Limit    Peak  At end  Result
    net-1  closet  30.00C  34.00C  34.00C  OVERHEATS after 6m 40s
    web-1  west    27.00C  22.00C  22.00C  safe

    If crac-2 fails:
    Rack   Zone     Limit    Peak  At end  Result
    net-1  closet  30.00C  34.00C  34.00C  OVERHEATS after 6m 40s
    web-1  west    27.00C  22.00C  22.00C  safe

    """
  expect_report(room, "--for 10m", exit_code: 1, stdout: expected)
}

test "a failure that comes sooner keeps the headline, above the warning" with scenarios {
  room = """
    zone hall start=22C mass=2000kJ/K
    unit crac-1 zone=hall capacity=15kW
    unit crac-2 zone=hall capacity=25kW
    rack web-1 zone=hall heat=20kW limit=35C
    rack gpu-1 zone=hall heat=30kW limit=27C
    """
  expected = """
    Worst case: gpu-1 overheats 4m 45s after crac-2 fails.
    Each failure was followed for 20m 00s.
    The room overheats even with nothing failed.

    Failed unit  First to overheat    After  Overheat  Undecided  Safe
    no failure   gpu-1              16m 40s         1          1     0
    crac-1       gpu-1               6m 40s         2          0     0
    crac-2       gpu-1               4m 45s         2          0     0

    If nothing fails:
    Rack   Zone   Limit    Peak  At end  Result
    gpu-1  hall  27.00C  28.00C  28.00C  OVERHEATS after 16m 40s
    web-1  hall  35.00C  28.00C  28.00C  undecided: still warming

    If crac-1 fails:
    Rack   Zone   Limit    Peak  At end  Result
    gpu-1  hall  27.00C  37.00C  37.00C  OVERHEATS after 6m 40s
    web-1  hall  35.00C  37.00C  37.00C  OVERHEATS after 17m 20s

    If crac-2 fails:
    Rack   Zone   Limit    Peak  At end  Result
    gpu-1  hall  27.00C  43.00C  43.00C  OVERHEATS after 4m 45s
    web-1  hall  35.00C  43.00C  43.00C  OVERHEATS after 12m 22s

    An undecided rack may yet overheat. A longer run (--for) may settle it,
    unless the units that are left have no capacity to spare.

    """
  expect_report(room, "--for 20m", exit_code: 1, stdout: expected)
}

test "a rack that starts too hot isn't blamed on a unit" with scenarios {
  room = """
    zone hall start=26C mass=1000kJ/K setpoint=20C
    unit crac-1 zone=hall capacity=30kW
    unit crac-2 zone=hall capacity=30kW
    rack tape-1 zone=hall heat=10kW limit=25C
    rack web-1 zone=hall heat=10kW limit=32C
    """
  expected = """
    Worst case: tape-1 overheats after 0s, with nothing failed.
    Each failure was followed for 20m 00s.
    The room overheats even with nothing failed.

    Failed unit  First to overheat  After  Overheat  Undecided  Safe
    no failure   tape-1                0s         1          0     1
    crac-1       tape-1                0s         1          0     1
    crac-2       tape-1                0s         1          0     1

    If nothing fails:
    Rack    Zone   Limit    Peak  At end  Result
    tape-1  hall  25.00C  26.00C  20.00C  OVERHEATS from the start
    web-1   hall  32.00C  26.00C  20.00C  safe

    If crac-1 fails:
    Rack    Zone   Limit    Peak  At end  Result
    tape-1  hall  25.00C  26.00C  20.00C  OVERHEATS from the start
    web-1   hall  32.00C  26.00C  20.00C  safe

    If crac-2 fails:
    Rack    Zone   Limit    Peak  At end  Result
    tape-1  hall  25.00C  26.00C  20.00C  OVERHEATS from the start
    web-1   hall  32.00C  26.00C  20.00C  safe

    """
  expect_report(room, "--for 20m", exit_code: 1, stdout: expected)
}

// a1 crosses at 300.3 seconds with the unit's 10 watts, and at 300 without them.
test "crossings in the same second aren't a tie" with scenarios {
  with_tool(() => {
    printed = run_command("- --for 10m", input: closet.replace("20kW", "0.01kW")).stdout
    expect printed.starts_with("Worst case: a1 overheats 5m 00s after crac fails.")
    expect printed.contains("\nno failure   a1                 5m 00s ")
  })
}

test "a tie between a unit and a supply goes to the earlier row" with scenarios {
  room = """
    supply power outage=80s
    supply crac-1 crac-1
    zone west start=22C mass=1000kJ/K
    zone east start=20C mass=1000kJ/K
    unit crac-1 zone=west capacity=50kW restart=120s
    unit crac-2 zone=east capacity=20kW
    rack net-1 zone=east heat=10kW limit=35C
    rack gpu-1 zone=west heat=30kW limit=27C
    """
  expected = """
    Worst case: gpu-1 overheats 2m 46s after crac-1 fails.
    Each failure was followed for 4m 00s.

    Failed unit    First to overheat   After  Overheat  Undecided  Safe
    crac-1         gpu-1              2m 46s         1          0     1
    crac-2         -                       -         0          1     1
    supply power   gpu-1              2m 46s         1          0     1
    supply crac-1  gpu-1              2m 46s         1          0     1

    If crac-1 fails:
    Rack   Zone   Limit    Peak  At end  Result
    gpu-1  west  27.00C  29.20C  29.20C  OVERHEATS after 2m 46s
    net-1  east  35.00C  20.00C  20.00C  safe

    If crac-2 fails:
    Rack   Zone   Limit    Peak  At end  Result
    net-1  east  35.00C  22.40C  22.40C  undecided: still warming
    gpu-1  west  27.00C  22.00C  22.00C  safe

    If supply power fails for 1m 20s:
    Rack   Zone   Limit    Peak  At end  Result
    gpu-1  west  27.00C  28.00C  27.20C  OVERHEATS after 2m 46s
    net-1  east  35.00C  20.80C  20.00C  safe

    If supply crac-1 fails:
    Rack   Zone   Limit    Peak  At end  Result
    gpu-1  west  27.00C  29.20C  29.20C  OVERHEATS after 2m 46s
    net-1  east  35.00C  20.00C  20.00C  safe

    An undecided rack may yet overheat. A longer run (--for) may settle it,
    unless the units that are left have no capacity to spare.

    """
  expect_report(room, "--for 4m", exit_code: 1, stdout: expected)
}

const readme: [u8] = embed "../README.md"
const hall: [u8] = embed "../examples/hall.room"

test "the example prints what README.md shows" with scenarios {
  with_tool(() => {
    write_file("hall.room", hall)
    lines = run_command("hall.room").stdout
      .lines()
      .map(line => if line == "" { "" } else { "    {line}" })
    expect readme.contains("The first run prints:\n\n{lines.join("\n")}\n\n|")
  })
}

test "a closed pipe ends it with 141, even for a safe room" with scenarios {
  with_tool(() => {
    write_file("safe.room", "{closet}\nunit other zone=closet capacity=20kW")
    expect run_command("safe.room --for 1s").exit_code == 0
    tool = start_command("safe.room --for 1s", has_piped_output: true)
    tool.close_output()
    expect tool.wait_for_exit(1s) == 141
  })
}
