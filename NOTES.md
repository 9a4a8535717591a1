# Notes

## Rules that must always hold
1. Nothing but a lamp uses the energy that's kept for my lights.
2. Neither an order from the supplier nor sun that hasn't come can take my battery below its protective floor.
3. Every cutoff is recorded once, with its time and the reading that caused it, and the record never changes.
4. My outlets aren't cut without a reason, and never while a less important one runs.
5. A request that arrives twice, or late, doesn't count twice or undo a newer one.
6. What the box has confirmed survives a crash, and only the supplier can read or change it.
7. The box never counts on more than three quarters of the least that the remembered days gave in the time left, or on any sun at night. The time left takes each hour's sun as evenly spread.
8. No order changes the sun that's counted on or the lighting reserve, not even one that switches a lamp off.
9. If an optional outlet last ran in a minute between 08:00 and 18:00, the sun counted on then arrives, and no lamp is used meanwhile, my night begins with its reserve whole or the battery full.
10. Once a timed order's minutes are up, it has no more say over my outlet's priority.
11. An order lapses in the same minute however the feed splits the time into RUNs.
12. If my reserve is whole at dusk, and my lamps share a priority that isn't `off`, optional outlets never leave them short of a usual night's light, whatever hours I use it.
13. A lamp that asks for power doesn't stay off with half an hour's `load` to spare, unless it's switched off or a more important lamp is being refused.

## Other rules
- A new box has a full battery and a clean panel. The phone is `high`, the fan `low` and the rest `normal`.
- The night is from 18:00 to 06:00, and the morning from 06:00 to 08:00. The box keeps enough for the rest of the night and the morning after it. By day that's the whole of the coming night and morning, less the sun that it counts on.
- What's left of this morning's lights is kept whatever sun is counted on. Nothing is kept for a lamp that's used between 08:00 and 18:00.
- At 18:00 the day's sun replaces the oldest of seven, even if there was none. At 08:00 the morning does, even if no lamp was asked for. So after one sunless day, the box counts on no sun for a week.
- A new box, or one with an earlier release's data, starts with seven sunless days and seven lampless mornings. It learns from its next minute, so part of a day or a morning counts as a whole one.
- Each fraction is rounded down to a milliwatt-minute. Replies show the nearest tenth, so a very small `counted` is shown as 0.0.
- A lamp's `held` goes by the hour, and doesn't give way when the light is used at other hours or from the other lamp. The box can't know that the more important lamp won't be wanted.
- Until it has learned otherwise, a box assumes that each lamp takes 3 W from 18:00 to 23:00 and from 05:00 to 06:00.
- The box learns from what was asked for, even of an outlet that was off. A night with under 2 Wh of light is ignored for every outlet, but one that an earlier release remembered stays until it's replaced.
- The clock moves only as far as it's fed, and can't be corrected. A gap in the feed has to be filled with RUNs.
- Cutoffs and days never expire.
- Outlets of one rank are judged together, by what they all ask for, even those that are off. So a radio goes off with the television.
- An outlet is cut only when something asks it for power, even if it's `off`. It stays cut if that's then unplugged.
- A cutoff keeps its first cause until the power comes back, even if the reason changes meanwhile.
- What WHY says is kept from an outlet is added up before it's rounded. It leaves out the wait for a restart, so an outlet can be off with more than that in the battery.
- What's to spare is what the minute's own `load` would leave, above all that's kept from the outlet.
- An outlet whose priority isn't the one that it was cut under doesn't wait for anything to spare, whether an order or a lapse changed it.
- A PRIORITY is a repeat only if its level, revision and MINUTES are all those of the outlet's latest order. A repeat doesn't start the minutes again. It's `OK` even after the order has lapsed, and gives the present setting.
- Each midnight, dust takes another 0.4% of the light, up to 40%. The battery loses 0.01% of its first capacity, and 0.04% for each 240 Wh that it gave, down to 30%. Charging loses nothing, and the box itself uses nothing.
- The panel is dusty if it gave under 85% of what a clean one would, over the fewest recent days in which that comes to 100 Wh. The battery is worn if a week's discharges show under 80% of its first capacity. With under 100 Wh of sun in the week, or a fall of under 20% on the gauge, the verdict is `unknown`.
- The battery's `since` is the oldest of the days that were examined, even if that day's discharge was left out after an upgrade.
- WHY explains a cutoff that an earlier release saved without its evidence by the evidence of its whole day.
