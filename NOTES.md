# Notes

## Open questions
- **May an order let the television use the lighting reserve?** The spec says that optional outlets are cut before it's touched, and names no exception. So no order can, and none can make an appliance count as a lamp.
- **Where do sunshine, usage and time come from?** The spec says only that they're given. Here a caller feeds them in, and the box's clock moves only as far as it has been fed.
- **Who may call?** The spec doesn't say. Here the support tools have one token and the feed has another. They travel in the clear, so the box belongs on a private network.

## Rules that must always hold
1. Nothing but a lamp uses the energy that's kept for my lights.
2. No order from the supplier can drain my battery below its protective floor.
3. Every cutoff is recorded once, with its time and the reading that caused it, and the record never changes.
4. My outlets aren't cut without a reason, and never while a less important one runs.
5. A request that arrives twice, or late, doesn't count twice or undo a newer one.
6. What the box has confirmed survives a crash, and only the supplier can read or change it.
