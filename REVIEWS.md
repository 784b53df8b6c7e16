# Reviews

## 2027-01-06, of f6fe40b
One bug, in reading the file. None in the simulation or the report.

### What I tried
- 1,500 random rooms with supplies, restarts and `lasts=`, against a separate simulation with steps
  of 5ms. Of 30,034 verdicts, five differed, all from one exact tie (question 5). Peaks agreed
  within 0.04C, and no rack that was called safe overheated in an 11-hour run.
- 300 rooms that share their cooling, with as little as a watt to spare. All were shown safe, 178 of
  them at the default 4h.
- Odd numbers, names, spaces, line endings, encodings and `--for` values. An empty file, a file
  given twice over, a link, a pipe, the report as input, closed streams and a full disk.
- Size, on four cores: 100 zones and units took 17 s with 2,000 racks, and 21 s with 20,000. Two
  zones with 100,000 racks took 3 s, and the example for 720h took 3 s.

### Bug: a no-break space after a supply's name drops a unit, and gives a false all-clear
    printf '%s\n' 'zone hall start=22C mass=600kJ/K' \
      'unit crac-1 zone=hall capacity=20kW' 'unit crac-2 zone=hall capacity=20kW' \
      'rack a zone=hall heat=10kW limit=27C' > hall.room
    printf 'supply feed-a\302\240crac-1 crac-2\n' >> hall.room
    tmp/main hall.room

The last line shows as `supply feed-a crac-1 crac-2`. Its second space is U+00A0, as in text that's
pasted from a web page or a document.

- **Right answer:** what an ordinary space gives, since both units are on the feed. That's exit 1,
  and `Worst case: a overheats 5m 00s after supply feed-a fails.` Or else refuse the line with exit
  2, as happens when that space is between the two units.
- **What it did:** `Every rack is safe, whichever unit or supply fails.` and exit 0, with no
  warning. crac-1 went on cooling. The only hint is that the supply is shown as
  `supply feed-a crac-1`. U+202F, U+2009 and U+3000 do the same.

### For the owner to decide
README.md or NOTES.md allows each of these, but each could hurt a user. The first three can give a
false all-clear.

1. **Should a failure start from where an ordinary day settles?** It starts from the file's
   temperatures, and nothing says when the room wouldn't stay at them.

       zone hall start=22C setpoint=26C mass=600kJ/K
       unit crac zone=hall capacity=20kW
       standby spare zone=hall capacity=20kW delay=120s
       rack a zone=hall heat=10kW limit=27C

   This gets the all-clear. But the room is at 26C after four ordinary minutes, and with `start=26C`
   the rack overheats 1m 00s after crac fails.
2. **Should a supply be allowed a unit's name?** In the bug's room, `supply crac-1 crac-2`, with the
   name forgotten, feeds crac-2 alone and gets the all-clear.
3. **Should a rack within the error of stepping be undecided?** This gets the all-clear, though the
   exact solution takes `a` to 22.613C:

       zone hot start=22C mass=300kJ/K
       zone cold start=22C mass=300kJ/K
       air hot cold flow=25m3/s
       unit u1 zone=hot capacity=300kW
       unit u2 zone=cold capacity=300kW
       standby s zone=hot capacity=300kW delay=0s
       rack g zone=hot heat=200kW limit=60C
       rack a zone=cold heat=0kW limit=22.61C
       supply mains outage=5s
4. **Should `#` inside a word begin a comment?** In the bug's room,
   `supply feed#1 crac-1 outage=30s` is read as `supply feed`, which feeds every unit and never
   comes back. That's a false alarm (exit 1), where `feed1` gets the all-clear.
5. **Should exact ties be settled?** Round numbers make them easy to write. All three err on the
   side of caution.
   - Two zones that share 4m3/s, each with a 20kW unit and a 10kW rack, are undecided even at 720h,
     though they level off at 24.09C or less, against limits of 35C.
   - Of 39 rooms whose rack levels off exactly at its limit, 16 were undecided at 12h.
   - Here uc's load only approaches its 40kW, so rc stays at 22C with nothing failed. The report has
     it overheat after 32m 51s, and says `The room overheats even with nothing failed.`

         zone a start=24.5C mass=200kJ/K
         zone b start=22C mass=600kJ/K
         zone c start=22C mass=600kJ/K
         air a b flow=2m3/s
         air b c flow=4m3/s
         unit ua zone=a capacity=150kW
         unit uc zone=c capacity=40kW
         rack ra zone=a heat=14kW limit=45C
         rack rc zone=c heat=36kW limit=22C
6. **Is one light zone worth ten times the wait?** Adding a duct of 36kJ/K that shares 30m3/s took
   the 2,000-rack room from 17 s to 167 s, with the same headline.
