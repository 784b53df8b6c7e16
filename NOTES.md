# Notes

## Open questions about the spec
- **How far does a unit cool?** The spec gives only a capacity. A unit that always ran flat out
  would chill its zone without end, and hide its neighbors' trouble. So units cool a zone no further
  than its setpoint, which is its starting temperature unless the file gives another.
- **When has a zone stopped warming?** In exact arithmetic, a zone that levels off never quite
  stops. Here it's still warming if it gained a milliwatt or more in the last step. A rack that
  passes that test must still be shown to stay within its limit for good before it's called safe.
- **Which standby units start?** All of them, whichever unit fails. Their delays count from the
  failure, and they never fail themselves.

## Rules that must always hold
1. Heat that leaves one zone through shared air arrives in another.
2. A standby unit gives no cooling until its delay has passed, and a failed unit gives none at all.
3. A rack that crosses its limit is reported, even if it soon cools down again.
4. A rack that's still warming when the run ends is never called safe.
5. A rack that's called safe wouldn't overheat in a longer run either.
6. Every running unit is failed in turn, and each time every rack is listed, soonest to overheat
   first.
