# Reviews
The bug below is fixed, and the owner has answered all nine questions. README.md has the rules that
came of 1, 2, 4 and 7. The others are settled as built.

## 2027-01-06, of f6fe40b
One bug, in reading the file. None in the simulation or the report.

### What I tried
- 1,500 random rooms with supplies, restarts and `lasts=`, against a separate simulation with steps
  of 5ms. Of 30,034 verdicts, five differed, all from one exact tie (question 5). Peaks agreed
  within 0.04C, and no rack that was called safe overheated in an 11-hour run.
- 300 rooms that share their cooling, with as little as a watt to spare. All were shown safe, 178 of
  them at the default 4h.
- Odd numbers, names, spaces, line endings, encodings and `--for` values. An empty file, a file
  given twice over, a link, a pipe, the report as input, closed streams and a full disk.
- Size, on four cores: 100 zones and units took 17 s with 2,000 racks, and 21 s with 20,000. Two
  zones with 100,000 racks took 3 s, and the example for 720h took 3 s.

### Bug: a no-break space after a supply's name drops a unit, and gives a false all-clear
    printf '%s\n' 'zone hall start=22C mass=600kJ/K' \
      'unit crac-1 zone=hall capacity=20kW' 'unit crac-2 zone=hall capacity=20kW' \
      'rack a zone=hall heat=10kW limit=27C' > hall.room
    printf 'supply feed-a\302\240crac-1 crac-2\n' >> hall.room
    tmp/main hall.room

The last line shows as `supply feed-a crac-1 crac-2`. Its second space is U+00A0, as in text that's
pasted from a web page or a document.

- **Right answer:** what an ordinary space gives, since both units are on the feed. That's exit 1,
  and `Worst case: a overheats 5m 00s after supply feed-a fails.` Or else refuse the line with exit
  2, as happens when that space is between the two units.
- **What it did:** `Every rack is safe, whichever unit or supply fails.` and exit 0, with no
  warning. crac-1 went on cooling. The only hint is that the supply is shown as
  `supply feed-a crac-1`. U+202F, U+2009 and U+3000 do the same.

### For the owner to decide
README.md or NOTES.md allows each of these, but each could hurt a user. The first three can give a
false all-clear.

1. **Should a failure start from where an ordinary day settles?** It starts from the file's
   temperatures, and nothing says when the room wouldn't stay at them.

       zone hall start=22C setpoint=26C mass=600kJ/K
       unit crac zone=hall capacity=20kW
       standby spare zone=hall capacity=20kW delay=120s
       rack a zone=hall heat=10kW limit=27C

   This gets the all-clear. But the room is at 26C after four ordinary minutes, and with `start=26C`
   the rack overheats 1m 00s after crac fails.
2. **Should a supply be allowed a unit's name?** In the bug's room, `supply crac-1 crac-2`, with the
   name forgotten, feeds crac-2 alone and gets the all-clear.
3. **Should a rack within the error of stepping be undecided?** This gets the all-clear, though the
   exact solution takes `a` to 22.613C:

       zone hot start=22C mass=300kJ/K
       zone cold start=22C mass=300kJ/K
       air hot cold flow=25m3/s
       unit u1 zone=hot capacity=300kW
       unit u2 zone=cold capacity=300kW
       standby s zone=hot capacity=300kW delay=0s
       rack g zone=hot heat=200kW limit=60C
       rack a zone=cold heat=0kW limit=22.61C
       supply mains outage=5s
4. **Should `#` inside a word begin a comment?** In the bug's room,
   `supply feed#1 crac-1 outage=30s` is read as `supply feed`, which feeds every unit and never
   comes back. That's a false alarm (exit 1), where `feed1` gets the all-clear.
5. **Should exact ties be settled?** Round numbers make them easy to write. All three err on the
   side of caution.
   - Two zones that share 4m3/s, each with a 20kW unit and a 10kW rack, are undecided even at 720h,
     though they level off at 24.09C or less, against limits of 35C.
   - Of 39 rooms whose rack levels off exactly at its limit, 16 were undecided at 12h.
   - Here uc's load only approaches its 40kW, so rc stays at 22C with nothing failed. The report has
     it overheat after 32m 51s, and says `The room overheats even with nothing failed.`

         zone a start=24.5C mass=200kJ/K
         zone b start=22C mass=600kJ/K
         zone c start=22C mass=600kJ/K
         air a b flow=2m3/s
         air b c flow=4m3/s
         unit ua zone=a capacity=150kW
         unit uc zone=c capacity=40kW
         rack ra zone=a heat=14kW limit=45C
         rack rc zone=c heat=36kW limit=22C
6. **Is one light zone worth ten times the wait?** Adding a duct of 36kJ/K that shares 30m3/s took
   the 2,000-rack room from 17 s to 167 s, with the same headline.

## 2027-01-06, a second review, of d5f7082
No new bug. The code is as it was for the first review, and its bug is still there.

### What I tried
- 2,000 one-zone rooms with a power cut, a restart and a tank, against the exact solution. Every
  crossing's time, peak and last temperature matched as printed.
- 500 random rooms, some below 0C and with waits to the millisecond, against altered copies of
  themselves. Shuffling the lines or adding a tank with `lasts=0s` changed no rack's row, and a
  working tank raised no peak. From `--for 1s` to `3h`, no crossing moved and no safe rack
  overheated. Some went from safe to still warming, as README.md allows.
- 1,000 rooms that mix the ends of every number's range. None panicked.
- Chains of 5 and 20 zones with one watt to spare. All were shown safe at 240h.
- The 38 cases given so far, with those of earlier tickets. Their reports and exit codes match.
- The example cut short at every byte, slips in a supply's line, and names that look alike.
- Rooms with many zones or units (question 9).

A first sitting of this review was cut off. Its notes report no bug from odd paths, a slow FIFO,
nonblocking pipes, one core against four, or signals during a run. I didn't repeat those.

### For the owner to decide
These go on from the six above. Note that earlier tickets accepted the rules behind questions 1, 2,
3 and 6, and the first tie in 5.

7. **Should a supply's name be allowed to hold `:` or `,`?** In the first review's `hall.room`,
   `supply feed-a:crac-1 crac-2` and `supply feed-a,crac-1, crac-2` both feed crac-2 alone, and get
   a false all-clear. With spaces, the rack overheats in 5m 00s. README.md allows this, but the harm
   is that of the bug, and refusing odd spaces wouldn't stop it. Nor does the report say which units
   a supply fed, so none of these slips is easy to see.

   Names that only look alike do the same harm. `supply f crac-1` and then `supply f crac-2` are
   refused as a repeat. With a zero-width or no-break space after one `f`, they're two supplies, and
   get the all-clear. So do the two Unicode spellings of `réseau`.
8. **Should README.md's size for the error of stepping cover rounded waits?** It says roughly a
   hundredth of a degree, or more where zones share air. Here there's no shared air, and the standby
   takes over just as the tank ends, so the exact answer is 22C throughout:

       zone cab start=22C mass=3kJ/K
       unit u zone=cab capacity=40kW
       standby tank zone=cab capacity=40kW delay=0s lasts=30.25s
       standby s zone=cab capacity=40kW delay=30.25s
       rack a zone=cab heat=30kW limit=22.9C

   Neither cools in the step of the handover, as the ticket asks, so the peak is 23.00C and `a`
   overheats. It gets the all-clear with 30.2s for both times, or if the file also has two
   unconnected 60kJ/K zones that share 10m3/s, since they shorten the step. This errs on the side of
   caution.
9. **Are rooms of several hundred units meant to be quick?** The time grows with the square of the
   room, and nothing is printed meanwhile. These are for the default 4h, on four cores:

   | Room | Time |
   |-|-|
   | A grid of 100 zones, each with a unit | 12 s |
   | A grid of 400 | 148 s |
   | One zone with 500 units, which never leaves 22C | 31 s |
