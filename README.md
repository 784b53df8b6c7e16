# ride-through

Fails each running cooling unit in a server room in turn, and reports which racks overheat first,
and how soon.

## The room file
Each line describes one thing, in any order, and `#` begins a comment. Numbers need their units.

| Line | Meaning |
|-|-|
| `zone NAME start=22C mass=3000kJ/K` | A zone, with its starting temperature and the energy that warms it one degree. Its units cool it no further than `start`, or than `setpoint=18C` if you add that. |
| `air ZONE ZONE flow=4m3/s` | Two zones swap this much air, in each direction. |
| `unit NAME zone=ZONE capacity=60kW` | A running cooling unit. |
| `standby NAME zone=ZONE capacity=60kW delay=90s` | A unit that starts this long after any failure. |
| `rack NAME zone=ZONE heat=12kW limit=27C` | A rack, with the hottest air it may take in. |
