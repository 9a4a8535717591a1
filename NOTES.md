# Notes

## Rules that must always hold
1. Nothing but a lamp uses the energy that's kept for my lights.
2. Neither an order from the supplier nor sun that hasn't come can take my battery below its protective floor.
3. Every cutoff is recorded once, with its time and the reading that caused it, and the record never changes.
4. My outlets aren't cut without a reason, and never while a less important one runs.
5. A request that arrives twice, or late, doesn't count twice or undo a newer one.
6. What the box has confirmed survives a crash, and only the supplier can read or change it.
7. The box never counts on more than three quarters of the least that the remembered days gave in the time left, or on any sun at night. The time left takes each hour's sun as evenly spread.
8. No order changes the sun that's counted on or the lighting reserve, not even one that switches a lamp off.
9. If an optional outlet last ran in a minute between 08:00 and 18:00, the sun counted on then arrives, and no lamp is used meanwhile, my night begins with its reserve whole or the battery full.
10. A timed order lapses in the same minute however the feed splits the time into RUNs, and then has no more say over my outlet's priority.
11. A lamp that asks for power doesn't stay off with half an hour's `load` to spare, unless it's switched off or a more important lamp is being refused.
12. If my reserve is whole at dusk, and my lamps share a priority that isn't `off`, optional outlets never leave them short of a usual night's light, whatever hours I use it.

## Other rules
- A new box has a full battery and a clean panel. The phone is `high`, the fan `low` and the rest `normal`.
- A new box assumes seven nights on which each lamp took 3 W from 18:00 to 23:00 and from 05:00 to 06:00. It also assumes seven sunless days and seven lampless mornings, as does one whose data is from a release that didn't learn those. It learns from its next minute, so part of a day or a morning counts as a whole one.
- A day with no sun is remembered like any other, and so is a morning with no lamp. So after one sunless day, the box counts on no sun for a week.
- Each fraction is rounded down to a milliwatt-minute. Replies show the nearest tenth, so a very small `counted` is shown as 0.0, and WHY adds up what's kept before it rounds.
- The clock moves only as far as it's fed, and can't be corrected. A gap in the feed has to be filled with RUNs.
- Cutoffs and days never expire.
- An outlet is cut only when something asks it for power, even if it's `off`. It stays cut if that's then unplugged, and its cutoff keeps its first cause until the power comes back, even if the reason changes meanwhile.
- A PRIORITY is a repeat only if its level, revision and MINUTES are all those of the outlet's latest order. A repeat doesn't start the minutes again. It's `OK` even after the order has lapsed, and gives the present setting.
- Each midnight, dust takes another 0.4% of the light, up to 40%. The battery loses 0.01% of its first capacity, and 0.04% for each 240 Wh that it gave, down to 30%. Charging loses nothing, and the box itself uses nothing.
- The panel is dusty if it gave under 85% of what a clean one would, over the fewest recent days in which that comes to 100 Wh. With under 100 Wh of sun in the week, its verdict is `unknown`.
- The battery is worn if a week's discharges show under 80% of its first capacity. With a fall of under 20% on the gauge, its verdict is `unknown`. Its `since` is the oldest day examined, even if that day's discharge was left out.
- WHY explains a cutoff that an earlier release saved without its evidence by the evidence of its whole day.
