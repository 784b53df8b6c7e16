#!/bin/sh
# Runs the built program, $PROGRAM, on the widest numbers for the longest time. It takes up to a
# minute. Start it in an empty folder.
set -eu

expect_equal() {
  [ "$1" = "$2" ] || { echo "expected '$2', but got '$1'"; exit 1; }
}

cat > extreme.room <<'END'
zone light start=1000C mass=0.001kJ/K
zone heavy start=-100C mass=1000000000kJ/K
zone windy start=-100C mass=1000000000kJ/K
zone sealed start=0C mass=0.001kJ/K
air light heavy flow=0.001m3/s
air heavy windy flow=100000m3/s
unit crac zone=light capacity=1000000kW
standby spare zone=windy capacity=1000000kW delay=1000000s
standby tank zone=windy capacity=1000000kW delay=1000000s lasts=1000000s
rack a zone=light heat=1000000kW limit=1000C
rack b zone=heavy heat=1000000kW limit=1000C
rack c zone=sealed heat=1000000kW limit=-100C
END
code=0
"$PROGRAM" extreme.room --for 720h > out || code=$?
expect_equal "$code" 1

# All three racks overheat, both with nothing failed and when crac fails.
expect_equal "$(grep -c 'OVERHEATS' out)" 6
expect_equal "$(grep -c ' 2592000000000000.00C ' out)" 2
