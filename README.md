# ride-through

Fails each running cooling unit in a server room in turn, and then each supply that units share, and
reports which racks overheat first, and how soon. It also checks the room with nothing failed.

    stet build                                # writes tmp/main
    tmp/main examples/hall.room               # follows each failure for 4 hours
    tmp/main --for 10m - < examples/hall.room # for 10 minutes, from standard input

The first run prints:

    Worst case: gpu-1 overheats 2m 31s after crac-1 fails.
    Each failure was followed for 4h 00m 00s.

    Failed unit  First to overheat   After  Overheat  Undecided  Safe
    crac-1       gpu-1              2m 31s         1          0     3
    crac-2       -                       -         0          0     4

    If crac-1 fails:
    Rack     Zone   Limit    Peak  At end  Result
    gpu-1    west  25.00C  26.37C  22.00C  OVERHEATS after 2m 31s
    web-1    west  32.00C  26.37C  22.00C  safe
    store-1  east  27.00C  22.00C  22.00C  safe
    net-1    east  35.00C  22.00C  22.00C  safe

    If crac-2 fails:
    Rack     Zone   Limit    Peak  At end  Result
    gpu-1    west  25.00C  22.00C  22.00C  safe
    web-1    west  32.00C  22.00C  22.00C  safe
    store-1  east  27.00C  25.75C  25.75C  safe
    net-1    east  35.00C  25.75C  25.75C  safe

| Result | Meaning |
|-|-|
| `OVERHEATS` | Its zone went over the rack's limit, however briefly. |
| `undecided: still warming` | It's within its limit so far, but its zone was warming when the run ended. |
| `undecided: may warm later` | It isn't warming now, but it couldn't be shown to stay within its limit, as when a neighbor's heat is on its way, or it depends on a standby that will run out. |
| `safe` | It wasn't warming when the run ended, and would stay within its limit however long the run. It may still warm later, past the peak that's shown. |

The room is also followed with nothing failed, from the same temperatures and for as long. Every
running unit runs, and no standby starts. If every rack is safe in that run, as above, the report
leaves it out. Otherwise it comes first, as the row `no failure` and the table `If nothing fails:`,
and counts just as a failure does. If a rack overheats in it, the report's third line says so. It
has the headline unless a failure brings a crossing sooner:

    Worst case: gpu-1 overheats after 16m 40s, with nothing failed.
    Each failure was followed for 30m 00s.
    The room overheats even with nothing failed.

Where the report leaves that run out, it still names each zone, with racks or without, that ends the
run more than 0.1C above its `start`. That's judged before rounding, and the lines follow the
report's second, in the order of the file:

    With nothing failed, zone row warms from 22.00C to 26.17C, so a later failure may be worse.

Failures begin from the file's temperatures, so this changes neither the results nor the exit code.
To see a later failure, raise the zone's `start=`, keep its old setpoint with `setpoint=`, and run
again. Here that's `zone row start=26.17C setpoint=22C mass=600kJ/K`. Without `setpoint=`, the
setpoint would rise with the start.

The exit code is 0 if every rack is safe in every run, 1 if any overheats, 3 if none does but some
are undecided, 2 for a mistake in the file or the command line, and 4 if the report couldn't be
written. If the reader closes the pipe early, as `head` may, it stops quietly with 141, like other
commands.

## The room file
Each line describes one thing, in any order, and `#` begins a comment. Numbers need their units.

A line is refused unless its first `#` begins the line or follows a space or a tab. So
`supply feed#1` is refused, and `supply feed #1` ends in a comment. The file may open with a byte
order mark, and a comment may follow that directly.

| Line | Meaning |
|-|-|
| `zone NAME start=22C mass=3000kJ/K` | A zone, with its starting temperature and the energy that warms it one degree. Its units cool it no further than `start`, or than `setpoint=18C` if you add that. |
| `air ZONE ZONE flow=4m3/s` | Two zones swap this much air, in each direction. |
| `unit NAME zone=ZONE capacity=60kW` | A running cooling unit, which can't be named `nothing`. With `restart=120s`, it takes that long to cool again once its supply is back. Otherwise it takes no time. |
| `standby NAME zone=ZONE capacity=60kW delay=90s` | A unit that starts this long after any failure, or after its own supply's return if that's what failed. With `lasts=300s`, it cools for that long from its start, and then stops. Otherwise it keeps running. |
| `supply NAME UNIT UNIT outage=30s` | An electrical feed or a chilled-water loop, and the units that need it, running or standby. If it names none, it feeds every one. Without `outage=`, it never comes back. |
| `rack NAME zone=ZONE heat=12kW limit=27C` | A rack, with the hottest air it may take in. |

Temperatures may have two decimal places, and the other numbers three.

## Supplies
    supply feed-a crac-1 crac-2
    supply mains outage=30s
    unit crac-1 zone=hall capacity=60kW restart=120s

A supply's name may have only ASCII letters, digits, `-`, `_` and `.`. Any other character is
refused, and the message gives its code, such as U+00A0 for a no-break space. Zones, units and racks
don't have this limit.

The supply's own name comes first. It may be the name of a unit, running or standby, only if that
unit is listed after it. So `supply crac-1 crac-2` and `supply crac-1` are refused, and
`supply crac-1 crac-1` is good.

After the units, each supply is failed once, alone, from the file's temperatures. A unit may be on
several supplies, and needs them all.
- A running unit on the supply stops at once, and cools again after the outage plus its restart. A
  unit that fails by itself never comes back.
- A standby on the supply counts its delay from the supply's return, so it never starts if there's
  none.
- Other units behave as in any failure. A standby that has started keeps running, unless it runs
  out.

These runs follow the units' in the report, as the row `supply mains` and the table
`If supply mains fails for 30s:`, and count just as they do. If the file has a supply, the all-clear
reads `Every rack is safe, whichever unit or supply fails.`

## Standbys that run out
    standby tank zone=hall capacity=60kW delay=20s lasts=300s

This one cools from 20s to 320s after a failure, in the steps that lie wholly between the two. Its
time runs down whether or not its zone needs the cooling. Each run begins with it full, and nothing
refills it.

A rack is never called safe on the strength of such a standby. If the run ends while the rack still
depends on one, it's undecided, and a longer `--for` shows what happens next.

## The model
Each zone has one temperature, which is also its racks' inlet temperature. Racks give off their full
heat throughout, and none leaves through walls. A cubic meter of air carries 1.2 kJ for each degree.
Time moves in steps of a tenth of a second, or shorter ones if a zone is light for its airflow, and
every rack is held against its limit at every step. A room of 100 zones, 100 units and 2,000 racks
takes about 10 seconds on four cores. The lightest zone sets the step for all of them, so one zone
of bare air can make that two minutes. Each supply adds one run, as a running unit does.

Verdicts have no margin for the error of stepping, so a rack that only grazes its limit may be
judged either way. That error is roughly a hundredth of a degree. It's more where light zones share
air across a wide gap in temperature, such as 0.04 degrees across a gap of 20.

## What's proved, and what's tested
The proofs are about the stepped simulation that src/physics.stet defines. They begin with the room
as it was read, and cover the runs that finish. Every run starts from the file's temperatures, so
"safe" says nothing of a failure that comes after the room has drifted warmer.

These are proved for every room.

What's simulated:
- The room is run once with nothing failed, then once for each running unit, and then once for each
  supply, in the order of the file. No standby is failed by itself. Each run lasts as long as
  `--for` asks.
- Every run has each zone's temperatures and mass, every airflow, and each rack's heat, once and in
  its own zone. Each rack is held against its own zone's temperature and its own limit.
- Heat that leaves one zone through shared air arrives in another, exactly. Only the units that are
  cooling take heat out of the room, and never more than their capacity.
- In one step, shared air takes a zone no more than a hundredth of the way to its neighbors'
  temperature.

Which units cool:
- With nothing failed, every running unit has its full capacity throughout, and no standby cools.
- A unit that fails by itself gives no cooling. A running unit that's neither failed nor on the
  failed supply has its full capacity throughout.
- After a failure, a standby waits for its delay. A unit on the failed supply, running or standby,
  waits for the outage and then for its restart or delay, or for good if the supply never comes
  back.
- A unit gives no cooling while it waits. It has its full capacity in every step that begins once
  the wait is over, unless it runs out.
- After a failure, a standby with `lasts=` has its full capacity in every step that lies wholly
  between its start and its end, and gives no cooling in any other.

Each rack's result:
- A rack "overheats" exactly when it's over its limit at the start or after some step, even if it
  then cools down. Its time is when it first passes the limit, to the microsecond, rounded down. The
  rise during a step is taken as steady.
- Its peak is its zone's highest temperature of the run, and is over its limit exactly when it
  overheats. Its temperature at the end is that of the last step.
- A "safe" rack wasn't warming in the last step, apart from rounding, which is always under a
  ten-thousandth of a degree an hour.
- A "safe" rack would stay within its limit in a run of any length, even after standbys have run
  out. The program searches for temperatures that the zones can never pass, and checks what it finds
  every time. The proof is that this check is enough.

The conclusion:
- Each run's results have every rack once: those that overheat, soonest first, then the undecided,
  then the safe.
- The headline names the rack that overheats soonest in any run, and what failed in that run. A tie,
  to the microsecond, goes to the earlier run. So no failure is blamed if a rack overheats as soon
  with nothing failed.
- The headline says that every rack is safe exactly when every rack's result is "safe" in every run.
- An all-clear has a warning for every zone, with racks or without, that ends the run with nothing
  failed more than 0.1C above its start. The warning's words, which name the zone, are only tested.
- The exit code is 0, 1 or 3 only once the whole report has been printed, and then it follows the
  results as described above. (`--help` exits with 0 too.)

These are only tested:
- Reading the file and the command line, and the errors for them. Generated rooms are written out
  and read back. One part is proved: given a supply's words and a table of the units' names, it's
  refused or feeds every unit that a word names, even the first. Splitting the line into words,
  making that table, and that a supply feeds no other unit, are only tested.
- That a rack in no danger is called "safe", and isn't left undecided. This is tested on rooms with
  cooling to spare. With none to spare, a rack may stay undecided however long the run.
- That a well-formed room is refused only if a zone has under 0.12kJ/K of mass for each m3/s that it
  shares.
- How closely the steps follow continuous time. In one two-zone room, the time is within 1% of the
  exact solution's. In generated three-zone rooms, a minute's temperatures are within 0.06 degrees
  of a separate simulation's. Other rooms may be further off.
- How the results are printed: the tables and their headings, when the run with nothing failed is
  shown, the warning that the room overheats even then, and the rounding and wording of every time
  and temperature, the headline's too. Generated reports are read back and compared with the
  results.
- That the warnings about zones that warm are also in other reports that leave that run out, that
  they're in the right place and order, and that no other zone gets one.
- The exit codes for a report that can't be written.
- That the arithmetic doesn't overflow, at the ends of each number's range. An overflow would stop
  the program, and not give a wrong answer.

The proofs take it from Stet's library that doing the runs on several cores gives the same results
as doing them in turn.
