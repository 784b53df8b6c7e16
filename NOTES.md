# Notes

## Rules that must always hold
1. Heat that leaves one zone through shared air arrives in another.
2. A unit has its full capacity in every step that lies wholly between its start and its end, and
   gives no cooling in any other. Only a standby with `lasts=` has an end, which is that long after
   its exact start.
   - A running unit starts at once, and a standby when its delay has passed.
   - With nothing failed, no standby starts, however short its delay.
   - A unit that fails by itself never starts.
   - A unit on the failed supply, running or standby, starts when the supply is back and its own
     restart or delay has passed after that.
3. A rack that crosses its limit is reported, even if it soon cools down again. Its time is never
   later than its crossing in the simulation, and its peak is the highest temperature of the run.
4. A rack is never called safe if it's still warming when the run ends, or if it would overheat in a
   longer run, even once a standby has run out.
5. Every running unit is failed in turn, and then every supply, once. Each time every rack is
   listed, soonest to overheat first.
6. What's simulated is the room in the file, for as long as was asked. No airflow or rack's heat is
   dropped, or moved to another zone.
7. The headline and the exit code agree with the racks' results in every run, including the one with
   nothing failed. So the report says that every rack is safe, and exits with 0, only if that's so
   in all of them. The headline is the soonest crossing of all, and never blames a unit or a supply
   for one that comes as soon with nothing failed.
8. An all-clear names every zone that ends the run with nothing failed more than 0.1C above its
   start.
9. In a file that's accepted, a supply feeds every unit that its line names before any comment,
   whether as its first word or a later one.

## Other rules that a user would notice
- A zone is warming when it gains more in the last step than rounding can explain, which is what its
  shared air carries for two billionths of a degree.
- The report rounds temperatures up to a hundredth of a degree, and times down to a second. So an
  outage of 0.5s reads `fails for 0s`, though it's simulated in full, and a row above the headline's
  may show the same time.
- Among the undecided racks, those still warming come before those that may warm later. Racks that
  tie stay in the order of the file.
- Zones that depend on each other's cooling need only one watt to spare to be shown safe, in a run
  that's long enough.
- An outage of 0s is still a failure: its units take their restart, and the standbys start.
- A run lasts a whole number of seconds, from 1s to 720h.
- A file is refused if it has no rack or no running unit, if two zones, two units, two supplies or
  two racks have the same name, or if a pair of zones has two `air` lines.
- A supply is refused if it has no name, or names a unit that doesn't exist, a unit twice, or only
  standbys. So is `restart=` on a standby.
- Lines end with LF or CR LF. Any other line break, such as a lone CR, is refused inside a line or a
  comment, since it could hide what follows it.
- A zone needs 0.12 kJ/K of mass for each m3/s that it shares. A lighter one would have all its air
  replaced in under a tenth of a second, so it's refused as a mistake.
- Numbers have wide ranges that keep the arithmetic exact: -100C to 1000C, and up to 1000000kW,
  1000000000kJ/K, 100000m3/s and 1000000s.
