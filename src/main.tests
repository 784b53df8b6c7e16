// These tests run the real main on a simulated machine, for each result and exit code. Those in
// command/ use the same helpers, and have a file for each group of rules.
import server/scenarios { CommandResult, run_command, start_command, write_file }
import ./written_rooms { closet }

pub fn with_tool(scene: fn()) {
  scenarios.run(main, autostart: false, files: [("closet.room", closet)], scene)
}

pub fn refused(message: Str) -> CommandResult {
  CommandResult { exit_code: 2, stderr: "ride-through: {message}\n" }
}

// Gives the tool `room` on standard input, and checks all that it prints.
pub fn expect_report(room: Str, options: Str, exit_code: Int, stdout: Str) {
  with_tool(() => {
    expect run_command("- {options}", input: room) == CommandResult { exit_code, stdout }
  })
}

// Gives the tool `room` in the file hall.room, and checks that it prints only `message`.
pub fn expect_refusal(room: Str, message: Str) {
  with_tool(() => {
    write_file("hall.room", room)
    expect run_command("hall.room") == refused(message)
  })
}

test "a rack that overheats exits with 1" with scenarios {
  expected = """
    Worst case: a1 overheats 5m 00s after crac fails.
    Each failure was followed for 10m 00s.

    Failed unit  First to overheat   After  Overheat  Undecided  Safe
    crac         a1                 5m 00s         1          0     0

    If crac fails:
    Rack  Zone     Limit    Peak  At end  Result
    a1    closet  27.00C  32.00C  32.00C  OVERHEATS after 5m 00s

    """
  with_tool(() => {
    expect run_command("closet.room --for 10m") == CommandResult { exit_code: 1, stdout: expected }
    expect run_command("- --for 10m", input: closet).stdout == expected
  })
}

test "a rack that's still warming exits with 3, and isn't called safe" with scenarios {
  expected = """
    No rack overheated during the run, but some are undecided.
    Each failure was followed for 1m 00s.

    Failed unit  First to overheat  After  Overheat  Undecided  Safe
    crac         -                      -         0          1     0

    If crac fails:
    Rack  Zone     Limit    Peak  At end  Result
    a1    closet  27.00C  23.00C  23.00C  undecided: still warming

    An undecided rack may yet overheat. A longer run (--for) may settle it,
    unless the units that are left have no capacity to spare.

    """
  with_tool(() => {
    expect run_command("closet.room --for 1m") == CommandResult { exit_code: 3, stdout: expected }
  })
}

test "a room that rides through exits with 0" with scenarios {
  room = "{closet}\nstandby spare zone=closet capacity=20kW delay=90s"
  expected = """
    Every rack is safe, whichever unit fails.
    Each failure was followed for 4h 00m 00s.

    Failed unit  First to overheat  After  Overheat  Undecided  Safe
    crac         -                      -         0          0     1

    If crac fails:
    Rack  Zone     Limit    Peak  At end  Result
    a1    closet  27.00C  23.50C  22.00C  safe

    """
  expect_report(room, "", exit_code: 0, stdout: expected)
}

test "a rack that starts too hot, and one that may warm later, are told apart" with scenarios {
  room = """
    {closet.replace("27C", "21C")}
    zone hall start=22C mass=600kJ/K
    air closet hall flow=1m3/s
    unit other zone=hall capacity=5kW
    rack b1 zone=hall heat=1kW limit=27C
    """
  with_tool(() => {
    printed = run_command("- --for 1m", input: room).stdout
    expect printed.contains("\na1    closet  21.00C  22.95C  22.95C  OVERHEATS from the start\n")
    expect printed.contains("\nb1    hall    27.00C  22.00C  22.00C  undecided: may warm later\n")
  })
}

const readme: [u8] = embed "../README.md"
const hall: [u8] = embed "../examples/hall.room"

fn indented(text: Str) -> Text {
  text.lines().map(line => if line == "" { "" } else { "    {line}" }).join("\n")
}

test "README.md shows the example's room, and what the command prints for it" with scenarios {
  expect readme.contains("This is examples/hall.room:\n\n{indented(hall.utf8_lossy())}\n\nA zone")
  with_tool(() => {
    write_file("hall.room", hall)
    printed = run_command("hall.room").stdout
    expect readme.contains("It prints:\n\n{indented(printed)}\n\nThe first line")
  })
}

test "a closed pipe ends it with 141, even for a safe room" with scenarios {
  with_tool(() => {
    write_file("safe.room", "{closet}\nunit other zone=closet capacity=20kW")
    expect run_command("safe.room --for 1s").exit_code == 0
    tool = start_command("safe.room --for 1s", has_piped_output: true)
    tool.close_output()
    expect tool.wait_for_exit(1s) == 141
  })
}
