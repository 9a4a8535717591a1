# Reviews

## 2027-01-07, of 8f8acf6
**No bug was found.**

### What was tried
All of it was on the built box, over UDP.
- A separate model of the rules in README.md and NOTES.md, for 32 boxes of 20 random days, with timed, replaced and repeated orders, and kills. STATUS and OUTLOOK agreed after each of 14,539 RUNs. So did all 4,927 cutoffs and every day of HISTORY, page by page.
- The edges of numbers, dates and tokens, the years 1970 and 9999, wrong tokens, and datagrams that were empty, too long or not UTF-8.
- 40 orders racing 40 RUNs, 30 times: one of each won. A stranger's flood of 200,000 datagrams. 60 kills timed to land in or near a RUN, which was then sent again and counted once.
- Folders of 100 days from three earlier releases. They opened with the same figures, and took timed orders.
- 20 years of overload. The slowest RUN took 14 ms, memory came to about 90 MB, and a restart took 2 s.
- A second box on the same folder, a link to the folder, and writes that fail. Files that were removed, damaged or cut short, and a folder that was replaced while in use (see 7).

### For the owner to decide
These could hurt a user. The first six follow the written rules. Each starts from a new box. A *usual week* starts at 2027-01-06T06:00, and is seven times 720 minutes of `sun=400`, 240 of `lamp1=5` and 480 of nothing.

1. **Lights that come later than usual can go dark, though they need no more.** After a usual week and 720 minutes of `sun=400`, run 60 minutes of `tv=50` and 240 of `lamp1=5 tv=50`. The television runs until 21:31, and the lamp is cut at 22:11, with 49 minutes to go. The same 240 minutes from 18:00 lose no light. Should an hour's unused share stay in the reserve?
2. **A late night that comes every week is never learned.** Make each seventh evening 360 minutes of `lamp1=5 tv=50`. The lamp was cut between 22:06 and 22:13 in each of four weeks. Is the second highest of seven nights enough?
3. **A dull day, or a lamp that's on by day, can take the whole evening.** After a usual week, run 720 minutes of `tv=50` with no sun. The television takes the battery to its floor by 09:26, and `lamp1=5` is cut at 18:02. Or from 2027-01-06T08:00, run 600 minutes of `lamp1=5 tv=50` and 300 of `lamp1=3 lamp2=3`. The lamps are cut at 18:36.
4. **WHY still blames an order that has lapsed.** Give `PRIORITY tv off 1 240`, and from 2027-01-06T18:00 run 300 minutes of `lamp1=4 lamp2=4 tv=50 fan=45`. Since 22:00 the television has been off to keep the reserve. Yet `WHY tv` gives only `cause=order` and "It's still off, and its priority is normal", and CUTOFFS has nothing else. Should WHY also say what keeps an outlet off now?
5. **A short timed order ends a longer one for good.** Give `PRIORITY tv high 1 600` and `PRIORITY tv off 2 10`, and run 10 minutes. The television is `normal`, with 590 minutes of its match to go. The ticket says that it "goes back to the priority that it had before". This is the first open question in NOTES.md. README.md's list of what's proved implied `high`, which its claim doesn't say.
6. **A lamp waits for its 5% in the morning, though the panel could light it.** From 2027-01-06T18:00, run 720 minutes of `lamp1=10 lamp2=10` and 120 of `sun=200 lamp1=3`. The panel gives 10 W from 06:00, and the 3 W lamp stays dark for over an hour. Should the morning waive the wait, as dusk does?
7. **Tampering with the data folder can lose confirmed changes.** With its journal cut in half, the box started five days back, and said so only in its log. With the folder swapped for a copy while it ran, one more order got `OK` and was gone after a restart, and the next got `ERR down`. Both are the store's own behavior. Stop the box before you restore a backup.

## 2027-01-07, of 38cdf54
**No bug was found.** Case 8 is the nearest to one.

### What was tried
This review looked where the one above didn't. All of it was on the built box, over UDP.
- HEALTH and the sentences of WHY, for six boxes of 900 random days, with wipes, orders, and dull or bright weather. All 90,778 reports on the panel matched a separate model of its dust, and the battery's `holds` was never more than 0.4 Wh out. All 19,435 explanations, of all five causes, matched their CUTOFFS line and the dust and wear at that minute.
- A year that was fed a minute at a time, which is 525,600 RUNs. It gave the same replies as the same year fed by the hour. The folder stayed near 6 MB or under, and memory under 8 MB.
- 400 stops by KILL, TERM, INT or HUP during a busy feed, in which the journal was rewritten 188 times. No confirmed RUN was lost, and the box ended like one that was never stopped.
- One folder that was taken through four earlier releases in turn, 40 days in each. It kept every cutoff, and WHY answered for each. Going back a release was refused, with or without a timed order, and the data was unharmed.
- IPv6, `localhost` and a second loopback address. `--data` as a file, a missing path, a folder with other files and one inside another box's. Tokens with Unicode spaces, only digits, or 1,000 bytes.

### For the owner to decide
The numbers go on from those above, and a *usual week* is the same. Each starts from a new box.

8. **Data from the first releases can make a new battery look worn, with no warning.** On fc1d50f, from 2027-01-06T06:00, run 1 minute of `sun=800 radio=4` and 1 of `radio=4`, 360 times over. Upgrade, and run 300 minutes of `lamp1=3 tv=60`. The battery holds all of its 240.0 Wh, but HEALTH says `verdict=worn percent=76`, and `WHY tv` says "The battery looked worn: it held 75% of what a new one does." Without the older release, it's `good`. A week of clouds that last about five minutes gave `worn` too. HEALTH comes right within a week, but this WHY never does, though the present release recorded the cutoff. It isn't counted as a bug, since 3170205 chose to let old days "keep the error that they had", but neither README.md nor NOTES.md tells an agent. Should those days be left out of the evidence of wear?
9. **A lamp that's cut in the evening can stay dark beside its own reserve.** The 5% that it waits for is about 12 Wh, which may be more than the whole reserve. After a usual week and 720 minutes of `sun=400`, run 180 minutes of `lamp1=5 tv=65`, 1 of `lamp1=5 lamp2=500` and 59 of `lamp1=5`. The big load gets nothing, but lamp1 is cut with it at 21:00. It stays dark, with 6.7 Wh above the floor and 5 Wh needed. Should a lamp wait at all in the dark?
10. **An `off` order that covers 18:00 takes away a lamp's restart at dusk.** Run a usual week with `lamp1=2`, and then 720 minutes of `sun=400`, 720 of `lamp1=20 tv=50` and 660 of `sun=20`. At 17:00, give `PRIORITY lamp1 off 1 61`. Run 60 minutes of nothing and 240 of `lamp1=2`. The order lapses at 18:01, but the lamp is dark all evening, with its reserve whole. That follows the written rule, since it's back at the priority that it was cut under. Without the order, it's lit from 18:00 to 22:00. Should every change of priority waive the wait?
11. **Raising the television for a match can cut the phone.** Run a usual week with `lamp1=5 phone=5`, and 720 minutes of `sun=400`. Give `PRIORITY tv high 1 240`, and run 240 minutes of `lamp1=5 phone=5 tv=65`. The two now share a rank, so both go off at 20:26. Without the order, the television goes off at 20:18 and the phone never does. So the order buys 8 minutes of television with 94 of the phone's. Should README.md warn agents?
12. **A few minutes of light each night erase the habits of a family that's away.** After a usual week, run six days of 720 minutes of `sun=400`, 5 of `lamp1=5` and 715 of nothing, as when a neighbor looks in. `night` falls from 22.0 to 0.5. Then run usual days with `lamp1=5 tv=60`. On each of the first two evenings, the lamp is cut by 21:08. With no lamp at all while they're away, it's never cut. Should a night with so little light be ignored too?
