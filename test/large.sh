#!/bin/sh
# Runs the built program, $PROGRAM, on a large room.
set -eu

expect_equal() {
  [ "$1" = "$2" ] || { echo "expected '$2', but got '$1'"; exit 1; }
}

# A 10 by 10 grid of zones, each with one unit and 20 racks.
awk 'BEGIN {
  for (z = 0; z < 100; z++) {
    print "zone z" z " start=22C mass=2000kJ/K"
    print "unit u" z " zone=z" z " capacity=220kW"
    if (z % 10 > 0) print "air z" z " z" z - 1 " flow=8m3/s"
    if (z >= 10) print "air z" z " z" z - 10 " flow=8m3/s"
    for (r = 0; r < 20; r++) print "rack r" z "-" r " zone=z" z " heat=8kW limit=" 27 + r "C"
  }
}' > grid.room
code=0
"$PROGRAM" grid.room --for 1h > out || code=$?
expect_equal "$code" 1
expect_equal "$(grep -c '^If u' out)" 100
expect_equal "$(grep -c '^r[0-9]' out)" 200000

# A corner has two neighbors, so it reaches 27C after -2000 / 19.2 * ln(1 - 5 * 19.2 / 160) = 95.4
# seconds if they stay at 22C. They warm a little, which brings it just under that.
expect_equal "$(head -n 1 out)" 'Worst case: r0-0 overheats 1m 35s after u0 fails.'

# The same room with a feed for each row of the grid, and the mains for all of it.
awk 'BEGIN {
  for (z = 0; z < 100; z++) printf "%s u%d", z % 10 == 0 ? "\nsupply row" z / 10 : "", z
  print "\nsupply mains outage=30s"
}' | cat grid.room - | sed 's/^unit .*/& restart=60s/' > supplied.room
code=0
"$PROGRAM" supplied.room --for 10m > out || code=$?
expect_equal "$code" 1
expect_equal "$(grep -c '^If supply' out)" 11
expect_equal "$(grep -c '^r[0-9]' out)" 222000

# With every unit off, no air carries heat, and each zone reaches 27C after 2000 * 5 / 160 = 62.5
# seconds. The units are back at 90, when it's 29.2C, so three racks in each zone overheat.
expect_equal "$(head -n 1 out)" 'Worst case: r0-0 overheats 1m 02s after supply mains fails.'
expect_equal "$(grep '^supply mains' out | tr -s ' ')" 'supply mains r0-0 1m 02s 300 0 1700'

# The first room again, with a tank in each zone. It holds the zone at 22C until it runs out, and so
# puts every crossing off by its five minutes.
awk 'BEGIN {
  for (z = 0; z < 100; z++) print "standby t" z " zone=z" z " capacity=160kW delay=0s lasts=300s"
}' | cat grid.room - > tanks.room
code=0
"$PROGRAM" tanks.room --for 10m > out || code=$?
expect_equal "$code" 1
expect_equal "$(head -n 1 out)" 'Worst case: r0-0 overheats 6m 35s after u0 fails.'
