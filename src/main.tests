// These tests run the real main on a simulated machine.
import server/scenarios { CommandResult, run_command, write_file }

const closet = """
  zone closet start=22C mass=600kJ/K
  unit crac zone=closet capacity=20kW
  rack a1 zone=closet heat=10kW limit=27C
  """

fn with_tool(scene: fn()) {
  scenarios.run(main, autostart: false, files: [("closet.room", closet)], scene)
}

fn refused(message: Str) -> CommandResult {
  CommandResult { exit_code: 2, stderr: "ride-through: {message}\n" }
}

test "reads a file or standard input" with scenarios {
  with_tool(() => {
    expect run_command("closet.room") == CommandResult { stdout: "1 rack\n" }
    expect run_command("-", input: closet) == run_command("closet.room")
  })
}

test "bad input exits with 2, and says where" with scenarios {
  with_tool(() => {
    expect run_command("missing") == refused("\"missing\": no such file or folder")
    write_file("typo.room", "{closet}\nrack a2 zone=closet heat=1kW")
    expect run_command("typo.room") == refused("typo.room:4: rack needs limit=")
    write_file("empty.room", "")
    expect run_command("empty.room") == refused("empty.room: the room has no racks")
    write_file("binary.room", [u8(255)])
    expect run_command("binary.room") == refused("binary.room: the file isn't UTF-8")
  })
}
