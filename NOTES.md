# Notes

## Open questions
- **May an order let the television use the lighting reserve?** The spec says that optional outlets are cut before it's touched, and names no exception. So no order can, and none can make an appliance count as a lamp.
- **Where do sunshine, usage and time come from?** The spec says only that they're given. Here a caller feeds them in, and the box's clock moves only as far as it has been fed.
- **Who may call?** The spec doesn't say. Here the support tools have one token and the feed has another. They travel in the clear, so the box belongs on a private network.
- **Should the feed be able to correct the clock?** It can't now. If the first RUN had the wrong date, the only cure is an empty data folder, and a gap in the feed has to be filled with RUNs. A correction would have to say what becomes of the saved cutoffs' times.
- **Should old records expire?** Cutoffs and days are kept for good, so memory and the time to start grow with them. A household has a few cutoffs a day, but an overloaded outlet can have hundreds.
- **Should a small load be cut along with a big one of its rank?** An outlet is judged together with the demand of the others of its rank, even those that are off. So a radio goes off with the television, though it could have run for longer, and WHY gives only the radio's own demand. The alternative is to cut the biggest first.

## Rules that must always hold
1. Nothing but a lamp uses the energy that's kept for my lights.
2. No order from the supplier can drain my battery below its protective floor.
3. Every cutoff is recorded once, with its time and the reading that caused it, and the record never changes.
4. My outlets aren't cut without a reason, and never while a less important one runs.
5. A request that arrives twice, or late, doesn't count twice or undo a newer one.
6. What the box has confirmed survives a crash, and only the supplier can read or change it.

## Other rules
- A new box has a full battery and a clean panel. The phone is `high`, the fan `low` and the rest `normal`.
- The night is from 18:00 to 06:00. By day, the box keeps enough for the whole of the coming night.
- Until it has learned otherwise, a box assumes that each lamp takes 3 W from 18:00 to 23:00 and from 05:00 to 06:00.
- The box learns from what was asked for, even of an outlet that was off. A night on which no lamp was asked for is ignored.
- No order shrinks the lighting reserve, not even one that switches a lamp off.
- An outlet is cut only when something asks it for power, even if it's `off`. It stays cut if that's then unplugged.
- A cutoff keeps its first cause until the power comes back, even if the reason changes meanwhile.
- An outlet whose priority has changed since it was cut doesn't wait for the spare 5%.
- Each midnight, dust takes another 0.4% of the light, up to 40%. The battery loses 0.01% of its first capacity, and 0.04% for each 240 Wh that it gave, down to 30%. Charging loses nothing, and the box itself uses nothing.
- The panel is dusty if it gave under 85% of what a clean one would, over the fewest recent days in which that comes to 100 Wh. The battery is worn if a week's discharges show under 80% of its first capacity. With under 100 Wh of sun in the week, or a fall of under 20% on the gauge, the verdict is `unknown`.
- WHY explains a cutoff that an earlier release saved without its evidence by the evidence of its whole day.
