# Solar home control box
When a customer says that the television went off early, a solar supplier's support agent asks the household's control box why. This program is a UDP server that plays that box, with a 50 W panel, a 240 Wh battery that ages, and six outlets.

A *feed* tells the box how much sun there was and what each outlet asked for. The box learns what the household needs, and cuts other outlets so that the lights last through the night and the morning. The *support tools* change the outlets' priorities, and ask about cutoffs, past days, dust and wear.

## Try it
This starts a box, feeds it an evening with two lamps and a television, and asks why the television went off. Run it in bash, from the top of the project. The first build takes about a minute.

    stet build
    export SUPPORT_TOKEN=support-0123456789 FEED_TOKEN=feed-0123456789abc
    tmp/main --listen 127.0.0.1:7000 --data data &
    sleep 1

    send() { (exec 3<>/dev/udp/127.0.0.1/7000; echo "$*" >&3; timeout 2 dd bs=1200 count=1 status=none <&3); }
    send $FEED_TOKEN 1 RUN 2027-01-06T18:00 240 lamp1=3 lamp2=3 tv=50
    send $SUPPORT_TOKEN 2 WHY tv
    kill $!

After the build's own report, the box prints two warnings on standard error. One says that the data folder has no store yet, and the other that it knows of no backup. Both are harmless here. It then prints `ready` on standard output, which means that it's listening, and logs that it has made a new journal. The two replies follow:

    1 OK clock=2027-01-06T22:00
    2 OK cause=reserve
    The tv outlet was cut at 2027-01-06T21:04, to keep 19.4 Wh for the lights, above the battery's floor of 48.0 Wh.
    The battery had 68.3 Wh, the panel gave 0.0 W, and the outlet asked for 50.0 W.
    With the outlets of its rank or higher, the load was 56.0 W.
    It's still off, and its priority is normal.

## Running a box
`--listen` gives the address where requests arrive, and `--data` gives the folder in which the box saves everything, which is `data` by default. Only one box can use a folder at a time. A folder that any earlier release saved still opens.

| Environment variable | What it does |
|-|-|
| `SUPPORT_TOKEN`, `FEED_TOKEN` | They're the two callers' tokens, and should be random. The box won't start unless they differ, and each has 16 to 1,000 bytes of UTF-8 and no white space |
| `DATA_THERE=1` | It makes the box refuse to start if its data is missing. Set it after the first start |
| `BACKUP_SENT` | It names the folder for the receipts of backups (`stet doc BACKUPS`). If the data needs no backup, `none` ends the warning |

| Exit code | Meaning |
|-|-|
| 0 | The box was told to stop, by SIGTERM or SIGINT |
| 2 | An option or an environment variable is missing or wrong |
| 3 | Another box is using the data folder |
| 4 | The data is damaged, or can't be read |
| 1 | Something else failed. For example, the port is in use |

Stet's runtime adds 101 for a panic outside any request, 102 for running out of memory, and 143 for a stop that interrupted a write.

## How it rations
The outlets are `lamp1` and `lamp2`, and the optional `phone`, `radio`, `tv` and `fan`. Each has a priority of `high`, `normal`, `low` or `off`. An outlet's *rank* goes by its priority, except that any lamp that isn't `off` outranks every optional outlet.

### What it learns
The box remembers seven nights (18:00 to 06:00), seven mornings (06:00 to 08:00) and seven days of sun (06:00 to 18:00). It learns from what every outlet asks for at night and the lamps ask for in the morning, even if they're off, and from all that the panel gives. As each night, morning or day ends, it replaces the oldest. But a night on which the lamps together asked for under 2 Wh is ignored, so that someone who looks in doesn't erase the habits of a family that's away.

A *usual* need is the second highest of the seven, plus a tenth. A need *by the hour* is what was asked for in the present hour and those still to come, less what each outlet has already asked for of its share of this hour. From those the box works out four figures, which OUTLOOK shows:

- `night` is the lamps' usual need from now until 06:00, or by day for all of the coming night. Light that isn't used in its usual hours stays in it. That is, each remembered night counts as its need by the hour, or as all of its light less what the lamps have asked for tonight, whichever is more.
- `morning` is the lamps' usual need for a whole morning.
- `this_morning` is their usual need by the hour for the rest of this morning. Outside the morning it's 0.
- `counted` is the sun that the box counts on. It's three quarters of the least that the panel gave, on any of the seven days, from the end of this minute until 18:00. The present hour counts by its minutes left. At night it's 0.

### What it keeps
The box keeps three amounts of energy in the battery, which STATUS shows:

- The `floor` is a fifth of the battery's present capacity. It's kept from every outlet.
- The `reserve` is for the lights, and is kept from the optional outlets. It's `this_morning`, plus whatever of `night` + `morning` isn't covered by `counted`.
- What's `held` from an outlet is for those of its own kind, lamps or optional, that have a higher priority. It's their usual need by the hour for the rest of the night, or by day for all of it. All of `counted` comes off a lamp's `held`, and what's left of it after covering `night` + `morning` comes off an optional outlet's.

### When an outlet is cut
Each minute, an outlet gets all that it asks for or nothing. It's judged by its `load`, which is what all the outlets of its rank or higher ask for, even those that are cut. So a small radio goes off with the television. An outlet that asks for power is cut if any of these is true, and for no other reason:

- Its priority is `off`.
- The load would leave the battery neither full nor with all that's kept from the outlet.
- An outlet of a higher rank asks for power and is refused.

So that it doesn't flicker, an outlet that was cut comes back only once the load would also leave 5% of the battery to spare, or leave it full. For a lamp that asks for power, 30 minutes of the load to spare is enough too. There's no such wait for a lamp at 18:00, or for an outlet whose priority isn't the one that it was cut under.

NOTES.md has the finer rules.

## The protocol
A request is one datagram, `TOKEN TAG COMMAND`, and its reply is one too, `TAG OK …` or `TAG ERR word`. Each has at most 1,200 bytes. The tag is any number of up to 12 digits. A datagram of another shape gets no reply. If a reply doesn't come, send the same request again, which is always safe.

Times are local, as in `2027-01-06T18:00`, and dates are as in `2027-01-06`. Power is in watts, and energy in watt-hours.

**With FEED_TOKEN**

`RUN TIME MINUTES [sun=N] [OUTLET=WATTS]… [wiped]` runs the box for 1 to 1,440 minutes. `sun` is in W/m², up to 1,500, and an outlet may ask for up to 500 W, with up to three decimals. What's left out is 0. `wiped` says that the panel was cleaned just before the first minute. The first RUN sets the clock, and each later one has to start where the last one ended.

**With SUPPORT_TOKEN**

| Command | What it does |
|-|-|
| `STATUS` | Shows the clock, the battery, the reserve, and each outlet's power, priority and revision |
| `OUTLOOK` | Shows the figures behind STATUS's reserve, as in `OK night=22.0 morning=3.3 this_morning=3.3 counted=90.0 reserve=3.3` |
| `PRIORITY OUTLET LEVEL REVISION [MINUTES]` | Sets a priority, from the next minute that's run. REVISION is the outlet's present one plus 1. Without MINUTES, the order has no end |
| `WHY OUTLET [TIME]` | Explains the latest cutoff up to that time, and any dust or wear that had shown by then. If there was none, the reply is `OK cause=none` |
| `CUTOFFS OUTLET [TIME]` | Lists up to six cutoffs with their readings, newest first, or as many as fit in the datagram |
| `HISTORY [DATE]` | Lists up to seven days, newest first |
| `HEALTH [DATE]` | Calls the panel `good`, `dusty` or `unknown`, and the battery `good`, `worn` or `unknown`, with the evidence |

With MINUTES, from 1 to 1,440, a PRIORITY holds for that many of the minutes that are run, whether or not the outlet asks for power. Then it lapses, even in the middle of a RUN, and the outlet goes back to its last priority that had no end. The revision stays as it is. A newer order for the outlet replaces a timed one, which never resumes. While a priority is timed, its line of STATUS and the replies to PRIORITY end with the minutes still to run, and the priority that follows:

    fan power=cut priority=off revision=1 held=0.0 left=120 then=low

If a list goes on, its first line has `next=`, which is the TIME or DATE to ask for next. These are lines of CUTOFFS, HISTORY and HEALTH:

    2027-01-06T21:04 cause=reserve back=no priority=normal demand=50.0 load=56.0 solar=0.0 charge=68.3 capacity=240.0 floor=48.0 reserve=19.4 held=0.0
    2027-01-06 minutes=360 solar=0.0 used=179.3 unmet=46.7 battery=25-100% cut=tv:1
    panel verdict=good percent=99 since=2027-01-08 gave=398.4 expected=400.0
    battery verdict=good percent=100 since=2027-01-06 gave=60.0 gauge_fell=25% holds=240.0

A cutoff's `cause` is `floor`, `reserve`, `priority` (it would have used what's `held`), `outranked` (by the outlet that `waiting=` names) or `order`. Its `demand` is what the outlet itself asked for. If the box was counting on any sun, the line ends with that, as in `counted=90.0`. Unless the cause is `order`, WHY gives that too, and the load if it was more than the demand. A day's `solar` includes what a full battery spilled, and `unmet` is what was asked of outlets that were off.

If an order cut an outlet that's still off, and its priority is no longer `off`, WHY ends with the figures behind STATUS. What's kept is `floor` + `reserve` + `held`, and for a lamp the reserve is left out:

    That order no longer holds. The battery now has 52.3 Wh, and keeps 54.6 Wh from this outlet, including 6.6 Wh for the lights.

| Error | Meaning |
|-|-|
| `syntax` | It isn't a command, or a value is out of range |
| `denied` | The token isn't the one for this command |
| `turn` | The RUN doesn't start at the box's clock, which the reply gives |
| `stale` | The PRIORITY has the wrong revision. The reply gives the present setting |
| `down` | The box has a fault, such as a full disk. A change may or may not have been saved, so send it again |

## Limits that an agent should know
**A lamp can still go dark.**
- A day that's duller than the one counted on can leave the night short, since the outlets may already have used what the sun was to put back.
- Nothing is kept for a lamp that's used between 08:00 and 18:00, or for more light than usual. In the morning, each hour's share of the reserve is given up when that hour ends, even if it wasn't used.
- If the lamps have different priorities, one can be cut for the other's usual hours, since the box can't know that the other won't be wanted. Say that lamp1 is `high` and usually takes 5 W from 18:00 to 22:00, and that tonight lamp2 does so instead, beside a 60 W television. Then lamp2 is dark from 20:57 to 21:00, while 11 Wh is `held` for lamp1.
- A late night that comes once a week is never learned, since the highest of the seven doesn't count.
- A household that always uses under 2 Wh of light teaches the box nothing about its nights. A visitor who uses more than that can erase the habits of a family that's away.

**An order or an answer can surprise you.**
- An optional outlet that's raised to `high` shares the phone's rank, and is cut with it. So raising the television for a match can cost the phone the rest of its evening.
- What WHY says is kept from an outlet leaves out the wait to come back, so an outlet can be off with more than that in the battery.

**Old data can misjudge the battery.** The gauge of release fc1d50f and those before it was too coarse, so from release dbc64cb on, what they measured isn't evidence of wear.
- After an upgrade from one of them, the battery is `unknown` until the gauge has fallen by 20% in all.
- Evidence that a release before dbc64cb saved with a cutoff can call a good battery worn, and WHY goes on giving it.
- So can a day with the coarse gauge that a release between those two saved again, by running more of that day or by rewriting its journal. Such a day can't be told apart, so it counts for as long as it's one of the seven that are examined.

**The box depends on its surroundings.**
- Nothing is encrypted, so keep the box on a private network.
- Stop the box before you restore a backup. If its folder is replaced while it runs, it can confirm a change and then lose it.
- If the journal in its data folder has been cut short, the box can start without changes that it had confirmed, and only its log says so.

## What's proved
`stet prove` proves these for any sunshine, usage and priorities.

**The battery and the lights**
- The box learns, keeps energy and gives or refuses power just as "How it rations" says. So the battery never goes below its floor, and an optional outlet never runs unless it leaves the reserve whole or the battery full.
- Whatever the outlets get comes out of the battery or the panel.
- No order changes the reserve or the sun that's counted on, then or later.
- If an optional outlet last ran in a minute between 08:00 and 18:00, the sun counted on then arrives, and no lamp is used meanwhile, the night begins with its reserve whole or the battery full.
- If the reserve is whole at dusk, and the lamps share a priority that isn't `off`, they get all that they ask for, up to the light of the second highest of the seven nights. That's so at any hours, and whatever the optional outlets do, as long as the battery can hold that much above its floor.

**The records**
- A cutoff is recorded once, under the outlet and the minute in which it went off. Every figure of its reading is that minute's, and its cause agrees with them.
- No request changes or removes the record of a cutoff, or the evidence that was saved with it.
- An outlet that's on has as many restarts on record as cutoffs, and one that's off has one fewer.

**Requests**
- A RUN that's the first, or starts at the box's clock, has each of its minutes run once, with its sun and usage and the priorities then in force. Nothing else changes the clock, the battery, what the box has learned, or its records. A wipe only cleans the panel.
- A PRIORITY with the next revision is saved, and changes nothing else. Any other RUN or PRIORITY, whether repeated, late or early, leaves all of the saved data as it was.
- Unless a newer order replaces it, a timed order holds for exactly its minutes, however the feed splits, repeats or reorders its RUNs. The outlet then has its last priority that had no end, and the order has no more say.
- The saved data is read or changed only for a request that has the right token. What anyone else is told doesn't depend on it.

The proofs take the store on trust, and say nothing of how long a reply takes. They're about requests that finish, and don't rule out a panic. A request that panics saves nothing.

Six of the proved rules are also checked at every change, and nothing is saved if one is broken. They are that a cutoff's record never changes, that the restarts add up, that the clock never goes back, that each minute is counted once, that only the next RUN changes the battery and the records, and that no revision is skipped.

## What's only tested
`stet test --scripts` tests the rest, which isn't proved:
- **Requests and replies.** That covers reading a request and passing it on to the proved rules, and that a wipe comes before its RUN's first minute. It also covers all that a reply says, such as which records it lists, how many fit on a page, which restart goes with a cutoff, and what STATUS and WHY say of orders.
- **The rest of the rationing.** The tests check that the usual lights last at their usual hours if the lamps have different priorities, and that the morning's lamp lasts. They also check what a new box assumes, and that a cut outlet waits to come back even while it asks for nothing.
- **The panel and the battery.** The tests check what the panel gives, and how fast dust gathers and the battery ages.
- **Histories and evidence.** The tests check each day's figures and the evidence of dust and wear, that the coarse gauge is left out of it, and that WHY uses the evidence that there was at the cutoff.
- **Failures and races.** The tests check that confirmed changes survive crashes and power failures, and that requests can arrive at the same time.
- **Starting.** The tests check that unfit or equal tokens are refused, that a second box can't use the same folder, and that other users of the machine can't read the data.
