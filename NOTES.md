# Notes

## Open questions about the spec
None.

## Rules that must always hold
1. Heat that leaves one zone through shared air arrives in another.
2. A standby unit gives no cooling until its delay has passed, and a unit that fails by itself gives
   none at all.
3. A rack that crosses its limit is reported, even if it soon cools down again, as when units come
   back after an outage or a restart.
4. A rack that's still warming when the run ends is never called safe.
5. A rack that's called safe wouldn't overheat in a longer run either, even once a standby has run
   out.
6. Every running unit is failed in turn, and then every supply, once. Each time every rack is
   listed, soonest to overheat first.
7. What's simulated is the room in the file, for as long as was asked. No airflow or rack's heat is
   dropped, or moved to another zone.
8. A rack's time is never later than its crossing in the simulation, and its peak is the highest
   temperature of the run.
9. The headline is the soonest crossing of all, and it and the exit code agree with the racks'
   results.
10. The report says that every rack is safe, and exits with 0, only if every rack is safe with
    nothing failed as well as after each failure, of a unit or of a supply.
11. With nothing failed, every running unit cools, and no standby gives any cooling, however short
    its delay.
12. The headline never blames a unit or a supply for a crossing that comes as soon with nothing
    failed.
13. A unit on a failed supply, running or standby, gives no cooling until the supply is back and its
    own restart or delay has passed after that. From then on it has its full capacity, until it runs
    out if it's a standby with `lasts=`.
14. A standby with `lasts=` has its full capacity in every step that lies wholly between its start
    and its end, and gives no cooling in any other.
15. An all-clear names every zone that ends the run with nothing failed more than 0.1C above its
    start.
16. In a file that's accepted, a supply feeds every unit that its line names before any comment,
    whether as its first word or a later one.

## Other rules that a user would notice
- Units cool a zone no further than its setpoint, which is its starting temperature unless the file
  gives another.
- A zone is warming when it gains more in the last step than rounding can explain, which is what its
  shared air carries for two billionths of a degree.
- A safe rack may warm later, within its limit. Its peak is that of the run.
- Verdicts have no margin for the error of stepping.
- Every standby starts on any failure, and then keeps running unless it has `lasts=`. Its delay
  counts from the failure, or from the supply's return if it's on the one that failed. It's never
  the unit that's failed.
- A rack is only called safe if it can do without every standby that has `lasts=` from the end of
  the run on, however much time they have left. One that still depends on them is undecided.
- Each failure begins from the file's starting temperatures, even if the room wouldn't stay at them
  with nothing failed.
- A rack that's exactly at its limit hasn't overheated. One that starts over it overheats at once.
- The report rounds times down to a second, and temperatures up to a hundredth of a degree.
- An outage is shown rounded down too, so one of 0.5s reads `fails for 0s`. It's simulated in full.
- Ties for the headline are judged to the microsecond, and go to the earlier row. So a failure that
  brings a crossing forward by under a second gets the headline, though an earlier row may show the
  same time.
- After the racks that overheat come those still warming, those that may warm later, and the safe
  ones. Ties stay in the order of the file, and so do the failures.
- If zones depend on each other's cooling, and what's left equals their heat to the watt, their racks
  usually stay undecided however long the run is. One watt to spare is enough to settle it.
- A wait that ends inside a step is rounded up to the next step. An outage and the restart or delay
  after it are added up first, and rounded once. A standby's end is its exact start plus `lasts=`,
  rounded down to a step.
- An outage of 0s is still a failure: its units take their restart, and the standbys start.
- A run lasts a whole number of seconds, from 1s to 720h.
- A file is refused if it has no rack or no running unit, if two zones, two units, two supplies or
  two racks have the same name, or if a pair of zones has two `air` lines.
- A supply is refused if it has no name, or names a unit that doesn't exist, a unit twice, or only
  standbys. So is `restart=` on a standby.
- Lines end with LF or CR LF. Any other line break, such as a lone CR, is refused inside a line or a
  comment, since it could hide what follows it.
- A zone needs 0.12 kJ/K of mass for each m3/s that it shares. A lighter one would have all its air
  replaced in under a tenth of a second, so it's refused as a mistake.
- Numbers have wide ranges that keep the arithmetic exact: -100C to 1000C, and up to 1000000kW,
  1000000000kJ/K, 100000m3/s and 1000000s.
