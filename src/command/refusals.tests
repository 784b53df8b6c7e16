// What the command refuses, and how it says so. room_file.tests has each of a file's mistakes.
import server/scenarios { run_command, write_file }
import /src/main { expect_refusal, expect_report, refused, with_tool }
import /src/written_rooms { closet }

test "a run's length is checked" with scenarios {
  length = each("0s", "1.5s", "721h")
  with_tool(() => {
    result = run_command("closet.room --for {length}")
    expect result.exit_code == 2
      and result.stderr.contains("must be whole seconds, from 1s to 720h")
  })
}

test "bad input exits with 2, and says where" with scenarios {
  with_tool(() => {
    expect run_command("missing") == refused("\"missing\": no such file or folder")
    write_file("typo.room", "{closet}\nrack a2 zone=closet heat=1kW")
    expect run_command("typo.room") == refused("typo.room:4: rack needs limit=")
    write_file("empty.room", "")
    expect run_command("empty.room") == refused("empty.room: the room has no racks")
    write_file("binary.room", [u8(255)])
    expect run_command("binary.room") == refused("binary.room: the file isn't UTF-8")
    write_file("duct.room", "{closet}\nzone duct start=22C mass=1kJ/K\nair duct closet flow=9m3/s")
    expect run_command("duct.room") == refused(
      "duct.room: zone duct has too little mass for its airflow: it needs 0.12kJ/K for each m3/s"
    )
  })
}

test "a zone that's a joule too light for its airflow is refused" with scenarios {
  expect_refusal(
    "{closet}\nzone duct start=22C mass=1.199kJ/K\nair closet duct flow=10m3/s\n",
    "hall.room: zone duct has too little mass for its airflow: it needs 0.12kJ/K for each m3/s",
  )
}

test "a rack's mistake is given before a supply's that's above it" with scenarios {
  room = "supply feed crac-9\n{closet}\nrack b zone=closet heat=1kW\n"
  expect_refusal(room, "hall.room:5: rack needs limit=")
}

test "a comment can't hide a rack behind a lone CR" with scenarios {
  room = "{closet}\n# New in May\rrack b zone=closet heat=9kW limit=27C\n"
  expect_refusal(room, "hall.room:4: the line has a line break that isn't LF or CR LF")
}

test "a mistake in lasts= exits with 2, and says where" with scenarios {
  on_a_unit = """
    zone hall start=22C mass=1000kJ/K
    unit crac-1 zone=hall capacity=60kW lasts=300s
    rack gpu-1 zone=hall heat=50kW limit=27C
    """
  negative = """
    zone hall start=22C mass=1000kJ/K
    unit crac-1 zone=hall capacity=60kW
    standby tank zone=hall capacity=60kW delay=20s lasts=-1s
    rack gpu-1 zone=hall heat=50kW limit=27C
    """
  expect_refusal(on_a_unit, "hall.room:2: unit has no field lasts=")
  expect_refusal(negative, "hall.room:3: lasts= must be 0s to 1000000s")
}

test "a running unit named nothing is refused" with scenarios {
  room = """
    zone hall start=22C mass=600kJ/K
    unit nothing zone=hall capacity=5kW
    rack a zone=hall heat=10kW limit=27C
    """
  with_tool(() => {
    write_file("hall.room", room)
    expect run_command("--for 20m hall.room") == refused(
      "hall.room:2: a running unit can't be named nothing, which the report uses for no failure"
    )
  })
}

// Either unit is enough for the rack, which overheats after five minutes with neither.
const twin_units = """
  zone hall start=22C mass=600kJ/K
  unit crac-1 zone=hall capacity=20kW
  unit crac-2 zone=hall capacity=20kW
  rack a zone=hall heat=10kW limit=27C
  """

test "a # inside a word can't swallow the rest of its line" with scenarios {
  with_tool(() => {
    write_file("hall.room", "{twin_units}\nsupply feed#1 crac-1 outage=30s\n")
    expect run_command("hall.room") == refused(
      "hall.room:5: # begins a comment, and must start the line or follow a space or a tab"
    )
    write_file("hall.room", "{twin_units}\nsupply feed1 crac-1 outage=30s\n")
    expect run_command("hall.room").exit_code == 0
  })
}

test "a mistake in a supply exits with 2, and says where" with scenarios {
  room = """
    zone hall start=22C mass=2000kJ/K
    unit crac-1 zone=hall capacity=60kW
    standby crac-2 zone=hall capacity=60kW delay=45s
    supply feed-a crac-1 crac-9
    rack gpu-1 zone=hall heat=50kW limit=27C
    """
  expect_refusal(room, "hall.room:4: there's no unit named crac-9")
  expect_refusal(
    room.replace("crac-1 crac-9", "crac-2 outage=30s"),
    "hall.room:4: supply feed-a names only standbys, and needs a running unit",
  )
}

test "a supply whose name was forgotten is refused" with scenarios {
  words = each("crac-1 crac-2", "crac-1", "outage=30s crac-1 crac-2", "crac-1 crac-2 # crac-1")
  expect_refusal(
    "{twin_units}\nsupply {words}\n",
    "hall.room:5: crac-1 is a unit, but a supply's own name comes first, and then its units",
  )
}

const supply_name_rule =
  "a supply's own name comes first, and may have only ASCII letters, digits, -, _ and ."

test "a supply's name can't swallow its first unit" with scenarios {
  (gap, code) = each(
    ("\u{a0}", "U+00A0"),
    ("\u{2009}", "U+2009"),
    ("\u{3000}", "U+3000"),
    (":", "U+003A"),
    (",", "U+002C"),
  )
  room = "{twin_units}\nsupply feed-a{gap}crac-1 crac-2\n"
  expect_refusal(room, "hall.room:5: {supply_name_rule} (found {code})")
}

test "a control character in a supply's name is given by its code" with scenarios {
  room = "{closet}\nsupply feed\u{1b}-a crac\n"
  expect_refusal(room, "hall.room:4: {supply_name_rule} (found U+001B)")
}

test "a supply can't be repeated under a name that only looks the same" with scenarios {
  (first, second, line, code) =
    each(("f", "f\u{200b}", 6, "U+200B"), ("r\u{e9}seau", "re\u{301}seau", 5, "U+00E9"))
  with_tool(() => {
    write_file("hall.room", "{twin_units}\nsupply {first} crac-1\nsupply {second} crac-2\n")
    result = run_command("hall.room")
    expect result.exit_code == 2 and result.stdout == ""
    expect result.stderr.contains("hall.room:{line}: ") and result.stderr.contains(code)
  })
}

test "only a supply's name has to be plain, and a comment may hold a #" with scenarios {
  room = """
    \u{feff}# Hall #2, feed#1
    zone café start=22C mass=600kJ/K\t# measured
    unit crac:1 zone=café capacity=20kW #old#unit
    unit crac-2 zone=café capacity=20kW
    rack gpu/a,1 zone=café heat=9kW limit=27C
    supply Feed_A-1.2 crac:1 crac-2
    supply crac-2 crac-2 # crac:1
    """
  expected = """
    Worst case: gpu/a,1 overheats 5m 33s after supply Feed_A-1.2 fails.
    Each failure was followed for 10m 00s.

    Failed unit        First to overheat   After  Overheat  Undecided  Safe
    crac:1             -                       -         0          0     1
    crac-2             -                       -         0          0     1
    supply Feed_A-1.2  gpu/a,1            5m 33s         1          0     0
    supply crac-2      -                       -         0          0     1

    If crac:1 fails:
    Rack     Zone   Limit    Peak  At end  Result
    gpu/a,1  café  27.00C  22.00C  22.00C  safe

    If crac-2 fails:
    Rack     Zone   Limit    Peak  At end  Result
    gpu/a,1  café  27.00C  22.00C  22.00C  safe

    If supply Feed_A-1.2 fails:
    Rack     Zone   Limit    Peak  At end  Result
    gpu/a,1  café  27.00C  31.00C  31.00C  OVERHEATS after 5m 33s

    If supply crac-2 fails:
    Rack     Zone   Limit    Peak  At end  Result
    gpu/a,1  café  27.00C  22.00C  22.00C  safe

    """
  expect_report(room, "--for 10m", exit_code: 1, stdout: expected)
}
