# Solar home control box
A UDP server that plays a household's solar controller, with a 50 W panel, a 240 Wh battery that ages, and six outlets. It learns what the household needs and how much sun to count on, cuts other outlets so that the lights last through the night and the morning, and tells a support agent why.

## Try it
In bash:

    stet build
    export SUPPORT_TOKEN=support-0123456789 FEED_TOKEN=feed-0123456789abc
    tmp/main --listen 127.0.0.1:7000 --data data &
    sleep 1

    send() { (exec 3<>/dev/udp/127.0.0.1/7000; echo "$*" >&3; timeout 2 dd bs=1200 count=1 status=none <&3); }
    send $FEED_TOKEN 1 RUN 2027-01-06T18:00 240 lamp1=3 lamp2=3 tv=50
    send $SUPPORT_TOKEN 2 WHY tv
    kill $!

The box answers:

    1 OK clock=2027-01-06T22:00
    2 OK cause=reserve
    The tv outlet was cut at 2027-01-06T21:04, to keep 19.4 Wh for the lights, above the battery's floor of 48.0 Wh.
    The battery had 68.3 Wh, the panel gave 0.0 W, and the outlet asked for 50.0 W.
    With the outlets of its rank or higher, the load was 56.0 W.
    It's still off, and its priority is normal.

Real tokens should be random. The box won't start unless they differ, and each has 16 to 1,000 bytes of UTF-8 and no white space. Nothing is encrypted, so keep the box on a private network.

## How it rations
The outlets are `lamp1` and `lamp2`, and the optional `phone`, `radio`, `tv` and `fan`. Each has a priority of `high`, `normal`, `low` or `off`, and any lamp that isn't `off` outranks every optional outlet. Each minute, an outlet runs only if that leaves all of these in the battery, or leaves it full:

| | What it is | Kept from |
|-|-|-|
| `floor` | a fifth of the battery's present capacity | every outlet |
| `reserve` | `this_morning`, plus whatever of `night` + `morning` isn't covered by `counted` | optional outlets |
| `held` | what outlets of a higher priority usually need in the dark until dawn, less the sun that's left for them | lower priorities of the same kind |

Those come from what the box has learned:

| | What it is |
|-|-|
| `night` | what the lamps usually need from now until 06:00, or by day from 18:00 to 06:00. Light that hasn't been used in its usual hours stays in it until 06:00 |
| `morning` | what they usually need from 06:00 to 08:00 |
| `this_morning` | what's still to come of that today. Outside those hours it's 0 |
| `counted` | three quarters of the least that the panel gave from the end of this minute until 18:00, on any of the last seven days. The present hour counts by its minutes left. At night it's 0 |

The usual need is the second highest of the last seven nights or mornings, plus a tenth. Any `counted` that's left after covering `night` + `morning` comes off each optional outlet's `held`, and all of it comes off a lamp's.

**A night on which the lamps together asked for under 2 Wh is ignored,** so that someone who looks in doesn't erase the habits of a family that's away. A visitor who uses more still does, and a household that always uses less teaches the box nothing about its nights.

**A day that's duller than the one counted on can leave the night short,** since the outlets may already have used what the sun was to put back.

An outlet that was cut comes back once there's 5% of the battery to spare. In a minute in which a lamp asks for power, 30 minutes of that minute's `load` is enough too. At 18:00 a lamp doesn't wait at all, so it can use whatever the day has saved. NOTES.md has the finer rules.

## The protocol
A request is one datagram, `TOKEN TAG COMMAND`, and its reply is one too, `TAG OK …` or `TAG ERR word`. Each has at most 1,200 bytes. The tag is any number of up to 12 digits. A datagram of another shape gets no reply. If a reply doesn't come, send the same request again, which is always safe.

Times are local, as in `2027-01-06T18:00`, and dates are as in `2027-01-06`. Power is in watts, and energy in watt-hours.

**With FEED_TOKEN**

`RUN TIME MINUTES [sun=N] [OUTLET=WATTS]… [wiped]` runs the box for 1 to 1,440 minutes. `sun` is in W/m², up to 1,500, and an outlet may ask for up to 500 W, with up to three decimals. What's left out is 0. `wiped` says that the panel was just cleaned. The first RUN sets the clock, and each later one has to start where the last one ended.

**With SUPPORT_TOKEN**

| Command | What it does |
|-|-|
| `STATUS` | Shows the clock, the battery, the reserve, and each outlet's power, priority and revision |
| `OUTLOOK` | Shows the figures behind STATUS's reserve, as in `OK night=22.0 morning=3.3 this_morning=3.3 counted=90.0 reserve=3.3` |
| `PRIORITY OUTLET LEVEL REVISION [MINUTES]` | Sets a priority, from the next minute that's run. REVISION is the outlet's present one plus 1. Without MINUTES, the order has no end |
| `WHY OUTLET [TIME]` | Explains the latest cutoff up to that time, and any dust or wear that had shown by then. If there was none, the reply is `OK cause=none` |
| `CUTOFFS OUTLET [TIME]` | Lists up to six cutoffs with their readings, newest first, or as many as fit in the datagram |
| `HISTORY [DATE]` | Lists up to seven days, newest first |
| `HEALTH [DATE]` | Calls the panel `good`, `dusty` or `unknown`, and the battery `good`, `worn` or `unknown`, with the evidence |

With MINUTES, from 1 to 1,440, a PRIORITY holds for that many of the minutes that are run, whether or not the outlet asks for power. Then it lapses, even in the middle of a RUN, and the outlet goes back to its last priority that had no end. The revision stays as it is. A newer order for the outlet replaces a timed one. While a priority is timed, its line of STATUS and the replies to PRIORITY end with the minutes still to run, and the priority that follows:

    fan power=cut priority=off revision=1 held=0.0 left=120 then=low

**An outlet that's raised to `high` shares the phone's rank, and is cut with it.** So raising the television for a match can cost the phone the rest of its evening.

If a list goes on, its first line has `next=`, which is the TIME or DATE to ask for next. These are lines of CUTOFFS, HISTORY and HEALTH:

    2027-01-06T21:04 cause=reserve back=no priority=normal demand=50.0 load=56.0 solar=0.0 charge=68.3 capacity=240.0 floor=48.0 reserve=19.4 held=0.0
    2027-01-06 minutes=360 solar=0.0 used=179.3 unmet=46.7 battery=25-100% cut=tv:1
    panel verdict=good percent=99 since=2027-01-08 gave=398.4 expected=400.0
    battery verdict=good percent=100 since=2027-01-06 gave=60.0 gauge_fell=25% holds=240.0

A cutoff's `cause` is `floor`, `reserve`, `priority` (it would have used what's `held`), `outranked` (by the outlet that `waiting=` names) or `order`. Its `demand` is the outlet's own, and `load` adds the others of its rank or higher. If the box was counting on any sun, the line ends with that, as in `counted=90.0`. Unless the cause is `order`, WHY gives that too, and the load if it was more than the demand. A day's `solar` includes what a full battery spilled, and `unmet` is what was asked of outlets that were off.

If an order cut an outlet that's still off, and its priority is no longer `off`, WHY ends with the figures behind STATUS. What's kept is `floor` + `reserve` + `held`, and for a lamp the reserve is left out:

    That order no longer holds. The battery now has 52.3 Wh, and keeps 54.6 Wh from this outlet, including 6.6 Wh for the lights.

| Error | Meaning |
|-|-|
| `syntax` | It isn't a command, or a value is out of range |
| `denied` | The token isn't the one for this command |
| `turn` | The RUN doesn't start at the box's clock, which the reply gives |
| `stale` | The PRIORITY has the wrong revision. The reply gives the present setting |
| `down` | The box has a fault, such as a full disk. A change may or may not have been saved, so send it again |

## Upgrades and backups
Data from every earlier release opens. What release fc1d50f or an earlier one measured of the battery's discharge isn't evidence of wear, since its gauge was too coarse. So after such an upgrade, the battery is `unknown` until the gauge has fallen by 20% in all.

**Two things from before this release can still call a good battery worn.** One is evidence that's already saved with a cutoff, which WHY gives for good. The other is a day of fc1d50f or earlier that a release in between has saved again, by running more of that day or by rewriting its journal. Such a day can't be told apart, so it counts for as long as it's one of the seven that are examined.

**Stop the box before you restore a backup.** If its folder is replaced while it runs, it can confirm a change and then lose it.

## What's proved
For any sunshine, usage and priorities:

**The lights and the floor**
- The battery never goes below a fifth of its capacity, and whatever the outlets get comes out of it or the panel.
- A minute in which an optional outlet runs ends with the lighting reserve whole, or the battery full.
- The reserve and `held` follow from `night`, `morning`, `this_morning` and `counted` as described above.
- If the reserve is whole at dusk, and the lamps share a priority that isn't `off`, they get all that they ask for until that comes to more than a usual night's light. That's so at any hours, and whatever the optional outlets do, as long as the battery can hold that much above its floor. A usual night is the second highest of the seven.
- A remembered night's need *by the hour* is what was asked for from this hour until dawn. What an outlet has already asked for in this hour is taken off its share of the hour. By day, it covers the whole night.
- For `night`, each remembered night counts as the larger of the lamps' need by the hour, and all that they asked for on that night less all that they've asked for tonight. `night` is the second highest of those seven, plus a tenth.
- The need behind `held` goes just by the hour, for the outlets of a higher priority. So do `this_morning` and `morning`, from the seven remembered mornings, and `morning` is always the whole of one. Each is the second highest of seven, plus a tenth.
- `counted` is three quarters of the least that the seven remembered days gave in the time left, taking each hour's sun as evenly spread. It's 0 at night.
- The box learns from what every outlet asks for at night and the lamps ask for in the morning, even if they're off, and from all that the panel gives by day. So no order changes `counted` or the reserve, then or later.
- Each day and each morning replaces the oldest that's remembered. A night does so only if the lamps together asked for at least 2 Wh.
- If an optional outlet last ran in a minute between 08:00 and 18:00, the sun counted on then arrives, and no lamp is used meanwhile, the night begins with its reserve whole or the battery full.

**Cutoffs**
- An outlet gets all that it asks for unless it's cut, and none runs while a more important one is refused.
- An outlet is off only while it's switched off, or energy is short, or a more important one is being refused. It never runs in those cases.
- Energy is short if there's too little for the outlet together with all others of its rank or higher, even those that are cut. So a small radio goes off with the television.
- For an outlet that's cut, energy stays short until there's 5% of the battery to spare, or the battery would be left full. For a lamp that asks for power, 30 minutes of the `load` is enough too. That wait is waived for a lamp at 18:00, and for an outlet whose priority isn't the one that it was cut under.
- A lamp that asks for power is never refused with half an hour's `load` to spare above the floor and its `held`, unless it's switched off or a more important lamp is being refused.
- A cutoff is added to the record in just the minute that the outlet goes off, under that outlet and minute. Every figure of its reading is that minute's, and its cause agrees with them.
- No request changes or removes the record of a cutoff, or the evidence that was saved with it.
- An outlet that's on has as many restarts on record as cutoffs, and one that's off has one fewer. That each restart is shown with the right cutoff and time is only tested.

**Timed orders**
- Unless a newer order replaces it, a timed order holds for exactly its minutes, and then the outlet has its last priority that had no end. That's so however the feed splits, repeats or reorders its RUNs.
- Once its minutes are up, a timed order's level has no more say over the outlet's priority, whatever orders came since. If it replaced an earlier timed order, that one doesn't resume, even if it had minutes left.

**Requests**
- The first RUN is accepted, and so is any that starts at the box's clock. Each of its minutes is run once, with its sun and usage, and the priorities in force in that minute.
- A PRIORITY with the next revision is saved, and changes nothing else.
- Any other RUN or PRIORITY, whether repeated, late or early, leaves all of the saved data as it was.
- A wipe cleans the panel, and changes nothing else in the box. That it comes before its RUN's first minute is only tested.
- No request sets the clock back, skips a minute or a revision, or miscounts the minutes that are run. Only a RUN of the next minutes changes the battery, what the box has learned, or its records.
- The saved data is read or changed only for a RUN whose token matched the feed's, or another command whose token matched the support tools'. What anyone else is told doesn't depend on it.

### Where the proofs stop
- They cover who may make a request, and what it does to the saved data. Reading a request and passing it on to those rules is only tested. So is what a reply says, including which records it lists.
- They take the store on trust, and say nothing of how long a reply takes.
- They're about requests that finish, and don't rule out a panic. One that panics saves nothing.
- **The lights are proved to last only for a usual night that begins with its reserve.** A lamp can still go dark if the day was duller, if a lamp was used by day, if the lights need more than usual, or if energy is `held` for the other lamp. In the morning, each hour's share of the reserve is given up when that hour ends, even if it wasn't used.

## What's checked or tested
Six of the proved rules are also checked at every change, and nothing is saved if one is broken. They are that a cutoff's record never changes, that the restarts add up, that the clock never goes back, that each minute is counted once, that only the next RUN changes the battery and the records, and that no revision is skipped.

The rest is only tested:
- that the usual lights last at their usual hours if the lamps have different priorities, that the morning's lamp is kept, and what a new box assumes
- that a page of cutoffs has as many as fit
- what the panel gives, and how fast dust gathers and the battery ages
- the `left=` and `then=` of replies, that STATUS and WHY go by the priority in force, and what WHY adds once an order has ended
- the histories, the evidence of dust and wear, that the first releases' discharges are left out of it, and that WHY uses the evidence that there was at the cutoff
- that confirmed changes survive crashes and power failures, and that requests can arrive at the same time
- reading the tokens at startup and refusing unfit or equal ones, and that other users of the machine can't read the data
