# ride-through

How long does a server room have when a cooling unit quits? This command works that out for a
facilities engineer. You describe the room in a text file. It simulates the failure of each running
cooling unit in turn, and then of each supply that units share, such as an electrical feed. For each
failure, it reports which racks overheat, and how soon.

## A first run
A room is made of zones, which are areas whose air has one temperature. Racks heat their zone,
cooling units cool it, and neighboring zones share air. This is examples/hall.room:

    # Two rows of racks that share some air, with one standby unit between them.
    zone west start=22C mass=2400kJ/K
    zone east start=22C mass=1800kJ/K
    air west east flow=4m3/s

    unit    crac-1 zone=west capacity=70kW
    unit    crac-2 zone=east capacity=45kW
    standby crac-3 zone=west capacity=70kW delay=240s

    rack gpu-1   zone=west heat=35kW limit=25C
    rack web-1   zone=west heat=20kW limit=32C
    rack store-1 zone=east heat=12kW limit=27C
    rack net-1   zone=east heat=6kW  limit=35C

A zone's `mass` is the energy that warms it one degree, and a rack's `limit` is the hottest air that
it may take in. Two units are running, and the standby starts 240 seconds after either one fails.

Build the program, and give it that file:

    stet build
    tmp/main examples/hall.room

It prints:

    Worst case: gpu-1 overheats 2m 31s after crac-1 fails.
    Each failure was followed for 4h 00m 00s.

    Failed unit  First to overheat   After  Overheat  Undecided  Safe
    crac-1       gpu-1              2m 31s         1          0     3
    crac-2       -                       -         0          0     4

    If crac-1 fails:
    Rack     Zone   Limit    Peak  At end  Result
    gpu-1    west  25.00C  26.37C  22.00C  OVERHEATS after 2m 31s
    web-1    west  32.00C  26.37C  22.00C  safe
    store-1  east  27.00C  22.00C  22.00C  safe
    net-1    east  35.00C  22.00C  22.00C  safe

    If crac-2 fails:
    Rack     Zone   Limit    Peak  At end  Result
    gpu-1    west  25.00C  22.00C  22.00C  safe
    web-1    west  32.00C  22.00C  22.00C  safe
    store-1  east  27.00C  25.75C  25.75C  safe
    net-1    east  35.00C  25.75C  25.75C  safe

The first line is the headline, which names the rack that overheats soonest. Here, when crac-1
fails, the west zone passes gpu-1's limit before the standby starts. The summary under it has a row
for each failure, and counts the racks by their results. Then each failure has a table of its racks,
with the worst at the top.

Each failure is followed for 4 hours, unless you give another length with `--for`. To read the room
from standard input, write `-` in place of the file:

    tmp/main --for 10m - < examples/hall.room

## What the results mean
| Result | Meaning |
|-|-|
| `OVERHEATS` | Its zone went over the rack's limit, however briefly. |
| `undecided: still warming` | It's within its limit so far, but its zone was warming when the run ended. |
| `undecided: may warm later` | It isn't warming now, but it couldn't be shown to stay within its limit, as when a neighbor's heat is on its way, or it depends on a standby that will run out. |
| `safe` | It wasn't warming when the run ended, and would stay within its limit however long the run. It may still warm later, past the peak that's shown. |

The exit code is 0 if every rack is safe in every run, 1 if any overheats, 3 if none does but some
are undecided, 2 for a mistake in the file or the command line, and 4 if the report couldn't be
written. If the reader closes the pipe early, as `head` may, it stops quietly with 141, like other
commands.

## The room file
Each line describes one thing, in any order, and `#` begins a comment. Numbers need their units.

| Line | Meaning |
|-|-|
| `zone NAME start=22C mass=3000kJ/K` | A zone, with its starting temperature and the energy that warms it one degree. Its units cool it no further than `start`, or than `setpoint=18C` if you add that. |
| `air ZONE ZONE flow=4m3/s` | Two zones swap this much air, in each direction. |
| `unit NAME zone=ZONE capacity=60kW` | A running cooling unit, which can't be named `nothing`. With `restart=120s`, it takes that long to cool again once its supply is back. Otherwise it takes no time. |
| `standby NAME zone=ZONE capacity=60kW delay=90s` | A unit that starts this long after any failure, or after its own supply's return if that's what failed. With `lasts=300s`, it cools for that long from its start, and then stops. Otherwise it keeps running. |
| `supply NAME UNIT UNIT outage=30s` | An electrical feed or a chilled-water loop, and the units that need it, running or standby. If it names none, it feeds every one. Without `outage=`, it never comes back. |
| `rack NAME zone=ZONE heat=12kW limit=27C` | A rack, with the hottest air it may take in. |

Temperatures may have two decimal places, and the other numbers three.

### Supplies
A supply's line has its own name first, and then the units that need it. Here two units share a
feed, and all of them depend on the mains, which come back after 30 seconds:

    supply feed-a crac-1 crac-2
    supply mains outage=30s
    unit crac-1 zone=hall capacity=60kW restart=120s

After the units, each supply is failed once, alone, from the file's temperatures. A unit may be on
several supplies, and needs them all.
- A running unit on the supply stops at once, and cools again after the outage plus its restart. A
  unit that fails by itself never comes back.
- A standby on the supply counts its delay from the supply's return, so it never starts if there's
  none.
- Other units behave as in any failure. A standby that has started keeps running, unless it runs
  out.

These runs follow the units' in the report, as the row `supply mains` and the table
`If supply mains fails for 30s:`, and count just as they do. If the file has a supply, the all-clear
reads `Every rack is safe, whichever unit or supply fails.`

### Standbys that run out
Some standbys can cool only for a while, such as a tank of chilled water:

    standby tank zone=hall capacity=60kW delay=20s lasts=300s

This one cools from 20s to 320s after a failure, in the steps that lie wholly between the two. Its
time runs down whether or not its zone needs the cooling. Each run begins with it full, and nothing
refills it.

A rack is never called safe on the strength of such a standby. If the run ends while the rack still
depends on one, it's undecided, and a longer `--for` shows what happens next.

## The run with nothing failed
The room is also followed with nothing failed, from the same temperatures and for as long. Every
running unit runs, and no standby starts. If every rack is safe in that run, as in the example, the
report leaves it out. Otherwise it comes first, as the row `no failure` and the table
`If nothing fails:`, and counts just as a failure does. If a rack overheats in it, the report's
third line says so. It has the headline unless a failure brings a crossing sooner:

    Worst case: gpu-1 overheats after 16m 40s, with nothing failed.
    Each failure was followed for 30m 00s.
    The room overheats even with nothing failed.

Where the report leaves that run out, it still names each zone, with racks or without, that ends the
run more than 0.1C above its `start`. That's judged before rounding, and the lines follow the
report's second, in the order of the file:

    With nothing failed, zone row warms from 22.00C to 26.17C, so a later failure may be worse.

Failures begin from the file's temperatures, so this changes neither the results nor the exit code.
To see a later failure, raise the zone's `start=`, keep its old setpoint with `setpoint=`, and run
again. Here that's `zone row start=26.17C setpoint=22C mass=600kJ/K`. Without `setpoint=`, the
setpoint would rise with the start.

## Fine points of the file
A line is refused unless its first `#` begins the line or follows a space or a tab. So
`supply feed#1` is refused, and `supply feed #1` ends in a comment. The file may open with a byte
order mark, and a comment may follow that directly.

A supply's name may have only ASCII letters, digits, `-`, `_` and `.`. Any other character is
refused, and the message gives its code, such as U+00A0 for a no-break space. Zones, units and racks
don't have this limit.

A supply may have the name of a unit, running or standby, only if that unit is listed after it. So
`supply crac-1 crac-2` and `supply crac-1` are refused, and `supply crac-1 crac-1` is good.

## The model and its accuracy
Each zone has one temperature, which is also its racks' inlet temperature. Racks give off their full
heat throughout, and none leaves through walls. A cubic meter of air carries 1.2 kJ for each degree.
Time moves in steps of a tenth of a second, or shorter ones if a zone is light for its airflow, and
every rack is held against its limit at every step. One that's exactly at its limit hasn't
overheated.

Results have no margin for the error of stepping, so a rack that only grazes its limit may be
judged either way. That error is roughly a hundredth of a degree. It's more where light zones share
air across a wide gap in temperature, such as 0.04 degrees across a gap of 20.

Rounded waits can cost far more than that, on the side of caution. A unit cools only in whole steps,
so it may start a little late or stop a little early. Take a 3kJ/K zone with a 30kW rack, whose tank
ends at 30.25s, just as a standby starts. Neither cools in that step, so the zone gains a whole
degree.

## How long it takes
A room of 100 zones, 100 units and 2,000 racks takes about 10 seconds on four cores. The lightest
zone sets the step for all of them, so one zone of bare air can make that two minutes.

Each running unit and each supply adds a run of the whole room, so the time can grow with the square
of the room. On four cores, one zone with 250 units takes about 8 seconds, and with 500 about 32.

## What's proved, and what's tested
What's proved holds for every room, and `stet prove` checks it. What's only tested has been tried on
chosen and generated rooms, by `stet test --scripts`. In short, the simulation, each rack's result,
the choice of the headline and the exit code are proved. Reading the file, printing the report and
how closely the steps follow continuous time are only tested.

The proofs are about the stepped simulation that src/physics.stet defines. They begin with the room
as it was read, and cover the runs that finish. Every run starts from the file's temperatures, so
"safe" says nothing of a failure that comes after the room has drifted warmer.

### Proved
The simulation is of the room that was read:
- The room is run once with nothing failed, then once for each running unit, and then once for each
  supply, in the order of the file. No standby is failed by itself. Each run lasts as long as
  `--for` asks.
- Every run has each zone's temperatures and mass, every airflow, and each rack's heat, once and in
  its own zone. Each rack is held against its own zone's temperature and its own limit.
- Heat that leaves one zone through shared air arrives in another, exactly. Only the units that are
  cooling take heat out of the room, and never more than their capacity.
- In one step, shared air takes a zone no more than a hundredth of the way to its neighbors'
  temperature.

The right units cool, at the right times:
- With nothing failed, every running unit has its full capacity throughout, and no standby cools.
- A unit that fails by itself gives no cooling. A running unit that's neither failed nor on the
  failed supply has its full capacity throughout.
- After a failure, a standby waits for its delay. A unit on the failed supply, running or standby,
  waits for the outage and then for its restart or delay, or for good if the supply never comes
  back.
- A unit gives no cooling while it waits. It has its full capacity in every step that begins once
  the wait is over, unless it runs out.
- After a failure, a standby with `lasts=` has its full capacity in every step that lies wholly
  between its start and its end, and gives no cooling in any other.

Each rack's result is true of the simulation:
- A rack "overheats" exactly when it's over its limit at the start or after some step, even if it
  then cools down. Its time is when it first passes the limit, to the microsecond, rounded down. The
  rise during a step is taken as steady.
- Its peak is its zone's highest temperature of the run, and is over its limit exactly when it
  overheats. Each zone's temperature at the end is that of the last step.
- A "safe" rack wasn't warming in the last step, apart from rounding, which is always under a
  ten-thousandth of a degree an hour.
- A "safe" rack would stay within its limit in a run of any length, even after standbys have run
  out. The program searches for temperatures that the zones can never pass, and checks what it finds
  every time. The proof is that this check is enough.

The conclusion follows from the results:
- Each run's results have every rack once: those that overheat, soonest first, then the undecided,
  then the safe.
- The headline names the rack that overheats soonest in any run, and what failed in that run. A tie,
  to the microsecond, goes to the earlier run. So no failure is blamed if a rack overheats as soon
  with nothing failed.
- The headline says that every rack is safe exactly when every rack's result is "safe" in every run.
- An all-clear has a warning for every zone, with racks or without, that ends the run with nothing
  failed more than 0.1C above its start. The warning's words, which name the zone, are only tested.
- The exit code is 0, 1 or 3 only once the whole report has been printed, and then it follows the
  results as described above. (`--help` exits with 0 too.)

The proofs take it from Stet's library that doing the runs on several cores gives the same results
as doing them in turn.

### Only tested
- Reading the file and the command line is tested, and so are the errors for them. Generated rooms
  are written out and read back. One part is proved: given a supply's words and a table of the
  units' names, it's refused or feeds every unit that a word names, even the first. Splitting the
  line into words, making that table, and that a supply feeds no other unit, are only tested.
- A rack in no danger is called "safe", and isn't left undecided, in generated rooms with cooling to
  spare. With none to spare, a rack may stay undecided however long the run.
- A well-formed room is refused only if a zone has under 0.12kJ/K of mass for each m3/s that it
  shares.
- The steps follow continuous time closely. In one two-zone room, the time is within 1% of the exact
  solution's. In generated three-zone rooms, a minute's temperatures are within 0.06 degrees of a
  separate simulation's. Other rooms may be further off.
- Generated reports are read back and compared with the results. That tests the tables and their
  headings, that a rack's row has its own zone's temperature at the end, when the run with nothing
  failed is shown, and the warning that the room overheats even then. It also tests the rounding and
  wording of every time and temperature, the headline's too.
- The warnings about zones that warm are also in other reports that leave that run out. They're in
  the right place and order, and no other zone gets one.
- A report that can't be written gives the exit codes described above.
- The arithmetic doesn't overflow at the ends of each number's range. An overflow would stop the
  program, and not give a wrong answer.
